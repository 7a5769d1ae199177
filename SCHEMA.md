# Today's tables and rules

This is what the database has once every migration in src/database.stet has run. To see a rule's SQL,
search that file for its name. src/schema.tests checks the tables, the columns and the rules' names
against a real database. The library keeps a few tables of its own, for migrations, rules and
idempotency keys.

The rules hold at each commit, whoever writes. One about adding or changing a row doesn't recheck what
was saved before its migration. A period is the time between two closings, and has the later one's id.

## account
A shop, a driver, a center, a producer or an operator. Account 1 is the admin. Only a shop's limit is used.

Columns: id, name, role, token_hash, advance_limit_cents
- `admin_has_no_stored_token`: The admin's token is only a setting.

## container_type
A kind of container. Its name is unique, and its deposit is more than 0.

Columns: id, name, deposit_cents
- `deposit_is_final`: A deposit never changes.

## books
One row, which names the open period. Every write locks it.

Columns: id, next_closing_id
- `open_period_follows_last_closing`: The open period is the one after the last closing.
- `periods_advance_by_one`: No period is skipped or opened again.

## load
One truck's trip to a center.

Columns: id, driver_id, center_id, opened_at, delivered_at, finished_at
- `finished_load_is_delivered`: Only a delivered load is finished.
- `finish_is_final`: A finished load keeps that time.

## sack
A declared sack, and where its money stands. Its tag is unique, its advance is no more than was
declared, and it has at most one count. Its status is worked out from the other columns.

Columns: id, tag, shop_id, contents, declared_cents, declared_at, load_id, collected_at, advance_status, advance_cents, counted_cents, count_id, written_off_in, status
- `sack_keeps_its_shop`: Its id and its shop never change.
- `collected_sack_is_final`: Once it's collected, nor do its tag, its time of pickup, its declared value and its advance.
- `only_declared_sack_is_withdrawn`: It's only removed while its status is `declared`.
- `only_missing_sack_is_moved`: It only changes loads while it has no count.
- `write_off_is_in_open_period`: A write-off is dated to the open period, and is final.
- `sack_adds_up`: Its entries add up to its count, or else to any advance that's outstanding.
- `sack_has_its_advance`: A pickup brings one advance. That's deducted in full once the sack has had a count or been written off, and not before.
- `sack_and_count_agree`: The count that it names is matched to it.
- `missing_sack_ends_elimination`: No pickup or lost count leaves it missing from a load that has a match to the last missing sack.
- `moved_sack_ends_elimination`: Nor does a move.

## sack_count
What a center reported for one sack. A center uses each reference once. A count has a sack just if it's matched.

Columns: id, load_id, center_id, reference, tag, cents, status, reason, sack_id, reported_at
- `new_count_is_held`: It's added as held, so the rules on updates see every match.
- `count_is_final`: Its load, its tag and its value never change, and a void one stays void.
- `count_is_kept`: It's never removed.
- `count_adds_up`: It's worth the sum of its lines.
- `count_is_credited_once`: Its entries add up to its value if it's matched, and otherwise to 0.
- `sack_holds_its_count`: Its sack names it, with the same value.
- `match_has_its_evidence`: Any match but an operator's is to a sack on the count's own load.
  - By tag, the sack has the count's tag.
  - Otherwise the count had no tag and was held as `untagged`, and no count has named the sack's tag.
  - As the last missing sack, no other sack there is missing, and no other count there is held.
  - By contents, the load is finished and the count fits the sack. This doesn't look for a second fit.
- `automatic_match_is_within_limit`: Any match but an operator's is within the cap on matches.
- `read_tag_ends_untagged_match`: A new count's tag leaves its sack with no untagged count, unless an operator assigned that.

## count_line
How many containers of one type and one producer a count has.

Columns: count_id, producer_id, container_type_id, quantity, deposit_cents
- `line_has_types_deposit`: Its deposit is its container type's.
- `line_is_final`: It never changes.
- `line_is_kept`: It's never removed.

## entry
An advance, a deduction, a credit or a reversal on a shop's account. The last two name their count.
An entry has no foreign key to its sack, since it stays when that's withdrawn.

Columns: id, closing_id, shop_id, sack_id, kind, cents, posted_at, count_id
- `entry_is_for_sacks_shop`: It's only added for a sack that exists, and for that sack's shop.
- `entry_is_in_open_period`: It's only added to the open period.
- `entry_is_for_whole_count`: A credit or a reversal is for its count's whole value.
- `advance_moves_once`: A sack has at most one advance and one deduction.
- `advance_fits_shops_limit`: An advance of more than 0 leaves its shop's outstanding total within its advance limit.
- `entry_is_final`: It never changes.
- `entry_is_kept`: It's never removed.

## closing
One closing's totals.

Columns: id, closed_at, credited_cents, payout_cents, billed_cents, uncounted_sacks, held_counts
- `closing_balances`: The producers are billed just what the shops are credited.
- `closing_bills_each_producer`: For each producer, container type and deposit, it bills the containers that were credited in its period, less those taken back.
- `closing_settles_every_entry`: Its payouts less its new debts equal its entries less the old debts.
- `closing_settles_shop_by_shop`: A shop has a settlement just if it has an entry or a debt, and that holds its own.
- `closing_lists_each_lost_sack`: It lists just the collected sacks that have no count, apart from those that were written off in an earlier period and lost no count in this one.
- `closing_totals_its_settlements`: Its credits and its payouts are the sums of its settlements'.
- `closing_totals_its_invoices`: What it billed is the sum of its invoices.
- `closing_totals_its_list`: Its number of uncounted sacks is the length of its list.
- `closing_is_final`: It never changes.
- `closing_is_kept`: It's never removed.

## settlement
What a closing pays one shop.

Columns: closing_id, shop_id, advanced_cents, credited_cents, deducted_cents, debt_before_cents, payout_cents, debt_after_cents
- `settlement_adds_up`: Its balance is either paid or carried as a debt.
- `settlement_is_in_new_closing`: It's only added with its closing.
- `settlement_is_final`: It never changes.
- `settlement_is_kept`: It's never removed.

## invoice
What a closing bills one producer. Its lines' foreign key keeps it from being removed.

Columns: id, closing_id, producer_id, total_cents
- `invoice_adds_up`: Its total is the sum of its lines, and it has at least one.
- `invoice_is_in_new_closing`: It's only added with its closing.
- `invoice_is_final`: It never changes.

## invoice_line
The containers of one type on an invoice.

Columns: closing_id, producer_id, container_type_id, quantity, deposit_cents, cents
- `invoice_line_bills_something`: Its quantity isn't 0.
- `invoice_line_is_in_new_closing`: It's only added with its closing.
- `invoice_line_is_final`: It never changes.
- `invoice_line_is_kept`: It's never removed.

## uncounted_sack
One sack on a closing's list.

Columns: closing_id, sack_id, is_written_off, is_load_finished, load_id
- `sack_is_listed_with_its_load`: It's added with the load that the sack is then on.
- `uncounted_sack_is_in_new_closing`: It's only added with its closing.
- `listed_sack_is_final`: It never changes.
- `uncounted_sack_is_kept`: It's never removed.
