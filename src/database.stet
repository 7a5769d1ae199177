// The migrations, oldest first. SCHEMA.md has what they add up to, table by table.
//
// Every rule that's written out here is in force, whichever route writes. Those that a later step
// drops are in dropped_rules.stet. If a constraint or an index is dropped, a comment says so.
import server/db
import server/db_rules
import server/idempotency_sql
import ./dropped_rules

pub type Migrations {}

// At startup the server runs any of these that it hasn't run before. To change a table, add a step
// at the end, and never edit one that has run. Then bring SCHEMA.md up to date.
pub Migrations is db.Schema {
  steps = [
    db.app_id("054e2b609f0e6188"),
    idempotency_sql.create_table,
    db.step(
      "create_account",
      """
        create table account (
          id bigserial primary key,
          name text not null,
          role text not null check (role in ('shop', 'driver', 'center', 'producer', 'operator')),
          token_hash bytea unique);
        insert into account (name, role) values ('admin', 'operator')
        """,
    ),
    db.step(
      "create_container_type",
      """
        create table container_type (
          id bigserial primary key,
          name text not null unique,
          deposit_cents bigint not null check (deposit_cents > 0))
        """,
    ),
    db_rules.on_update(
      "deposit_is_final",
      "container_type",
      "new.deposit_cents = old.deposit_cents",
    ),
    db.step(
      "create_books",
      """
        create table books (id bigint primary key check (id = 1), next_closing_id bigint not null);
        insert into books values (1, 1)
        """,
    ),

    // `create_entry` drops the index `sack_by_shop`.
    db.step(
      "create_sack",
      """
        create table sack (
          id bigserial primary key,
          tag text not null unique,
          shop_id bigint not null references account,
          contents jsonb not null,
          declared_cents bigint not null check (declared_cents > 0),
          declared_at timestamptz not null default now());
        create index sack_by_shop on sack (shop_id, id)
        """,
    ),
    db.step(
      "create_load",
      """
        create table load (
          id bigserial primary key,
          driver_id bigint not null references account,
          center_id bigint not null references account,
          opened_at timestamptz not null default now(),
          delivered_at timestamptz);
        create index load_by_driver on load (driver_id, id);
        create index load_by_center on load (center_id, id);
        alter table sack
          add load_id bigint references load,
          add collected_at timestamptz,
          add check ((load_id is null) = (collected_at is null));
        create index sack_by_load on sack (load_id, id)
        """,
    ),
    dropped_rules.pickup_is_final,

    // The foreign key to sacks is no longer in force. `drop_entry_sack_key` drops it, and the rule
    // that's now called `entry_is_for_sacks_shop` comes just before that.
    db.step(
      "create_entry",
      """
        alter table sack
          add advance_status text not null default 'unpaid',
          add advance_cents bigint not null default 0,
          add counted_cents bigint,
          add check (advance_cents between 0 and declared_cents),
          add unique (shop_id, id);
        drop index sack_by_shop;
        create table entry (
          id bigserial primary key,
          closing_id bigint not null,
          shop_id bigint not null,
          sack_id bigint not null,
          kind text not null,
          cents bigint not null,
          posted_at timestamptz not null default now(),
          constraint entry_is_for_sacks_shop
            foreign key (shop_id, sack_id) references sack (shop_id, id));
        create unique index advance_moves_once on entry (sack_id, kind)
          where kind in ('advance', 'deduction');
        create index entry_by_sack on entry (sack_id);
        create index entry_by_shop on entry (shop_id, id);
        create index entry_by_closing on entry (closing_id, id)
        """,
    ),
    db_rules.on_update("entry_is_final", "entry", "false"),
    db_rules.on_delete("entry_is_kept", "entry", "false"),
    db_rules.always(
      "sack_adds_up",
      "sack",
      """
        (select coalesce(sum(cents), 0) from entry where sack_id = sack.id)
          = coalesce(counted_cents, case when advance_status = 'outstanding' then advance_cents else 0 end)
        """,
    ),
    db.step(
      "create_count",
      """
        alter table container_type add unique (id, deposit_cents);
        create table sack_count (
          id bigserial primary key,
          load_id bigint not null references load,
          center_id bigint not null references account,
          reference text not null,
          tag text,
          cents bigint not null,
          status text not null,
          reason text not null,
          sack_id bigint unique references sack,
          reported_at timestamptz not null default now(),
          unique (center_id, reference),
          check ((status = 'matched') = (sack_id is not null)));
        create index count_by_load on sack_count (load_id, id);
        create index count_by_status on sack_count (status, id);
        create index count_by_tag on sack_count (tag);
        create table count_line (
          count_id bigint not null references sack_count,
          producer_id bigint not null references account,
          container_type_id bigint not null,
          quantity bigint not null check (quantity > 0),
          deposit_cents bigint not null,
          primary key (count_id, producer_id, container_type_id),
          constraint line_has_types_deposit foreign key (container_type_id, deposit_cents)
            references container_type (id, deposit_cents));
        alter table entry
          add count_id bigint references sack_count,
          add check ((kind in ('credit', 'reversal')) = (count_id is not null));
        create index entry_by_count on entry (count_id)
        """,
    ),
    db_rules.on_update("line_is_final", "count_line", "false"),
    db_rules.always(
      "count_adds_up",
      "sack_count",
      """
        cents = (
          select coalesce(sum(line.quantity * line.deposit_cents), 0) from count_line line
          where line.count_id = sack_count.id)
        """,
    ),
    db_rules.always(
      "count_is_credited_once",
      "sack_count",
      """
        (select coalesce(sum(entry.cents), 0) from entry where entry.count_id = sack_count.id)
          = case when status = 'matched' then cents else 0 end
        """,
    ),

    // A sack names its count too, so that one index finds a shop's latest counted sacks.
    db.step(
      "link_sack_to_count",
      """
        alter table sack_count add unique (id, sack_id);
        alter table sack
          add count_id bigint unique,
          add check ((count_id is null) = (counted_cents is null)),
          add constraint sack_and_count_agree foreign key (count_id, id)
            references sack_count (id, sack_id) deferrable initially deferred;
        create index sack_by_shop_and_count on sack (shop_id, count_id)
        """,
    ),
    db.step(
      "add_sack_status",
      """
        alter table sack
          add written_off_in bigint,
          add status text not null generated always as (case
            when count_id is not null then 'counted'
            when written_off_in is not null then 'written_off'
            when load_id is not null then 'collected'
            else 'declared' end) stored;
        create index sack_by_status on sack (status, id)
        """,
    ),
    db.step(
      "create_closing",
      """
        create table closing (
          id bigint primary key,
          closed_at timestamptz not null default now(),
          credited_cents bigint not null,
          payout_cents bigint not null);
        create table settlement (
          closing_id bigint not null references closing deferrable initially deferred,
          shop_id bigint not null references account,
          advanced_cents bigint not null,
          credited_cents bigint not null,
          deducted_cents bigint not null,
          debt_before_cents bigint not null,
          payout_cents bigint not null,
          debt_after_cents bigint not null,
          primary key (closing_id, shop_id));
        create index settlement_by_shop on settlement (shop_id, closing_id)
        """,
    ),
    db_rules.on_update("closing_is_final", "closing", "false"),
    db_rules.on_update("settlement_is_final", "settlement", "false"),
    db_rules.on_delete("settlement_is_kept", "settlement", "false"),
    db_rules.on_insert(
      "entry_is_in_open_period",
      "entry",
      "new.closing_id = (select next_closing_id from books)",
    ),
    db_rules.on_insert(
      "closing_settles_every_entry",
      "closing",
      """
        (select coalesce(sum(cents), 0) from entry where closing_id = new.id)
          - (select coalesce(sum(debt_after_cents), 0) from settlement where closing_id = new.id - 1)
          = (select coalesce(sum(payout_cents - debt_after_cents), 0) from settlement where closing_id = new.id)
        """,
    ),
    db.step(
      "create_invoice",
      """
        alter table closing
          add billed_cents bigint not null,
          add constraint closing_balances check (billed_cents = credited_cents);
        create table invoice (
          id bigserial primary key,
          closing_id bigint not null references closing deferrable initially deferred,
          producer_id bigint not null references account,
          total_cents bigint not null,
          unique (closing_id, producer_id));
        create index invoice_by_producer on invoice (producer_id, id);
        create table invoice_line (
          closing_id bigint not null,
          producer_id bigint not null,
          container_type_id bigint not null references container_type,
          quantity bigint not null,
          deposit_cents bigint not null,
          cents bigint not null generated always as (quantity * deposit_cents) stored,
          primary key (closing_id, producer_id, container_type_id),
          foreign key (closing_id, producer_id) references invoice (closing_id, producer_id)
            deferrable initially deferred)
        """,
    ),
    db_rules.on_update("invoice_is_final", "invoice", "false"),
    db_rules.on_update("invoice_line_is_final", "invoice_line", "false"),
    db_rules.on_delete("invoice_line_is_kept", "invoice_line", "false"),

    // `drop_uncounted_by_sack` drops this index, for `listed_by_sack`.
    db.step(
      "create_uncounted_sack",
      """
        alter table closing
          add uncounted_sacks bigint not null default 0,
          add held_counts bigint not null default 0;
        create table uncounted_sack (
          closing_id bigint not null references closing deferrable initially deferred,
          sack_id bigint not null references sack,
          is_written_off boolean not null,
          primary key (closing_id, sack_id));
        create index uncounted_by_sack on uncounted_sack (sack_id)
        """,
    ),

    // A closing is written whole, by one transaction. `now()` is when this transaction began, so
    // only its own closing has that time.
    db_rules.on_insert(
      "settlement_is_in_new_closing",
      "settlement",
      "(select closed_at from closing where id = new.closing_id) = now()",
    ),
    db_rules.on_insert(
      "invoice_is_in_new_closing",
      "invoice",
      "(select closed_at from closing where id = new.closing_id) = now()",
    ),
    db_rules.on_insert(
      "invoice_line_is_in_new_closing",
      "invoice_line",
      "(select closed_at from closing where id = new.closing_id) = now()",
    ),
    db_rules.on_insert(
      "uncounted_sack_is_in_new_closing",
      "uncounted_sack",
      "(select closed_at from closing where id = new.closing_id) = now()",
    ),
    db_rules.on_delete("closing_is_kept", "closing", "false"),
    dropped_rules.uncounted_sack_is_final,
    db_rules.on_delete("uncounted_sack_is_kept", "uncounted_sack", "false"),

    // A past list of uncounted sacks reads these columns from the sack.
    db_rules.on_update(
      "collected_sack_is_final",
      "sack",
      """
        old.load_id is null or (
          new.tag = old.tag and new.shop_id = old.shop_id and new.collected_at = old.collected_at
          and new.declared_cents = old.declared_cents and new.advance_cents = old.advance_cents)
        """,
    ),

    // Otherwise a period could be opened again after its closing, or skipped with its entries.
    db_rules.always(
      "open_period_follows_last_closing",
      "books",
      "next_closing_id = (select coalesce(max(closing.id), 0) + 1 from closing)",
    ),
    db_rules.on_update(
      "periods_advance_by_one",
      "books",
      "new.next_closing_id = old.next_closing_id + 1",
    ),

    // Producers are billed from a count's lines, and shops are paid its entries' cents. These keep
    // the two equal, and the money with the count's own sack.
    db_rules.on_update(
      "count_is_final",
      "sack_count",
      """
        new.load_id = old.load_id and new.cents = old.cents and new.tag is not distinct from old.tag
          and (old.status <> 'void' or new.status = 'void')
        """,
    ),
    db_rules.on_delete("count_is_kept", "sack_count", "false"),
    db_rules.on_delete("line_is_kept", "count_line", "false"),
    db_rules.on_insert(
      "entry_is_for_whole_count",
      "entry",
      """
        new.count_id is null or new.cents = case when new.kind = 'credit' then 1 else -1 end
          * (select sack_count.cents from sack_count where sack_count.id = new.count_id)
        """,
    ),
    db.step(
      "index_sack_by_count",
      """
        create unique index concurrently if not exists sack_by_count
          on sack (count_id, id, counted_cents)
        """,
    ),
    db.step(
      "add_sack_holds_its_count",
      """
        alter table sack_count add constraint sack_holds_its_count foreign key (id, sack_id, cents)
          references sack (count_id, id, counted_cents) deferrable initially deferred not valid
        """,
    ),
    db.step(
      "validate_sack_holds_its_count",
      "alter table sack_count validate constraint sack_holds_its_count",
    ),

    // The rules on a closing compare two sets of rows by grouping their union. A join could be
    // planned as a nested loop, since the planner has no statistics on the new closing's rows.
    db_rules.on_insert(
      "closing_bills_each_producer",
      "closing",
      """
        not exists (
          select 1 from (
            select line.producer_id, line.container_type_id, line.deposit_cents,
              line.quantity * sign(entry.cents)::bigint as quantity
            from entry join count_line line on line.count_id = entry.count_id
            where entry.closing_id = new.id
            union all
            select producer_id, container_type_id, deposit_cents, -quantity from invoice_line
            where closing_id = new.id) item
          group by item.producer_id, item.container_type_id, item.deposit_cents
          having sum(item.quantity) <> 0)
        """,
    ),
    db_rules.on_insert("invoice_line_bills_something", "invoice_line", "new.quantity <> 0"),
    db_rules.on_insert(
      "invoice_adds_up",
      "invoice",
      """
        new.total_cents = (
          select sum(cents) from invoice_line
          where closing_id = new.closing_id and producer_id = new.producer_id)
        """,
    ),
    db_rules.on_insert(
      "closing_totals_its_invoices",
      "closing",
      "new.billed_cents = (select coalesce(sum(total_cents), 0) from invoice where closing_id = new.id)",
    ),

    // A shop has a settlement just if it has an entry or a debt, and that holds its own.
    db_rules.on_insert(
      "closing_settles_shop_by_shop",
      "closing",
      """
        not exists (
          select 1 from (
            select shop_id, true as is_due,
              case when kind = 'advance' then cents else 0 end as advanced,
              case when count_id is not null then cents else 0 end as credited,
              case when kind = 'deduction' then -cents else 0 end as deducted,
              0::bigint as debt
            from entry where closing_id = new.id
            union all
            select shop_id, true, 0, 0, 0, debt_after_cents from settlement
            where closing_id = new.id - 1 and debt_after_cents > 0
            union all
            select shop_id, false, -advanced_cents, -credited_cents, -deducted_cents, -debt_before_cents
            from settlement where closing_id = new.id) item
          group by item.shop_id
          having bool_and(item.is_due) or not bool_or(item.is_due)
            or sum(item.advanced) <> 0 or sum(item.credited) <> 0
            or sum(item.deducted) <> 0 or sum(item.debt) <> 0)
        """,
    ),
    db.step(
      "add_settlement_adds_up",
      """
        alter table settlement add constraint settlement_adds_up check (
          payout_cents - debt_after_cents
            = advanced_cents + credited_cents - deducted_cents - debt_before_cents
          and least(payout_cents, debt_after_cents) = 0) not valid
        """,
    ),
    db.step(
      "validate_settlement_adds_up",
      "alter table settlement validate constraint settlement_adds_up",
    ),
    db_rules.on_insert(
      "closing_totals_its_settlements",
      "closing",
      """
        new.credited_cents = (select coalesce(sum(credited_cents), 0) from settlement where closing_id = new.id)
          and new.payout_cents = (select coalesce(sum(payout_cents), 0) from settlement where closing_id = new.id)
        """,
    ),

    // A pickup brings one advance. That's deducted in full once the sack has had a count or been
    // written off, and not before. The entries are picked by `sack_id` alone, since the planner may
    // otherwise walk another column's whole index at each write.
    db_rules.always(
      "sack_has_its_advance",
      "sack",
      """
        (select
          string_agg(entry.kind || ' ' || entry.cents, ', ' order by entry.kind)
            filter (where entry.count_id is null)
          is not distinct from case sack.advance_status
            when 'outstanding' then 'advance ' || sack.advance_cents
            when 'deducted' then 'advance ' || sack.advance_cents || ', deduction ' || -sack.advance_cents
          end
          and (sack.advance_status = 'unpaid') = (sack.load_id is null)
          and case sack.advance_status
            when 'unpaid' then sack.written_off_in is null
            when 'outstanding' then sack.count_id is null and sack.written_off_in is null
            when 'deducted' then count(entry.count_id) > 0 or sack.written_off_in is not null
          end
        from entry where entry.sack_id = sack.id)
        """,
    ),
    dropped_rules.closing_lists_each_missing_sack,
    db_rules.on_insert(
      "closing_totals_its_list",
      "closing",
      "new.uncounted_sacks = (select count(*) from uncounted_sack where closing_id = new.id)",
    ),

    // A sack that's written off in any other period would leave the list with no last notice.
    db_rules.on_update(
      "write_off_is_in_open_period",
      "sack",
      """
        new.written_off_in is not distinct from old.written_off_in
          or (old.written_off_in is null and new.written_off_in = (select next_closing_id from books))
        """,
    ),

    // With this, a count is only matched by an update, which `match_has_its_evidence` judges.
    db_rules.on_insert("new_count_is_held", "sack_count", "new.status = 'held'"),
    dropped_rules.match_leaves_no_doubt,
    dropped_rules.missing_sack_reopens_its_load,

    // The admin's token is a setting, and no route could revoke a second one.
    db.step("clear_admins_stored_token", "update account set token_hash = null where id = 1"),
    db.step(
      "add_admin_has_no_stored_token",
      """
        alter table account add constraint admin_has_no_stored_token
          check (id <> 1 or token_hash is null) not valid
        """,
    ),

    // A written-off sack is listed in the period of its write-off, and in any in which it had a
    // count, unless it still has one.
    db_rules.on_insert(
      "closing_lists_each_lost_sack",
      "closing",
      """
        not exists (
          select 1 from (
            select id as sack_id, written_off_in is not null as is_written_off from sack
            where status in ('collected', 'written_off') and coalesce(written_off_in, new.id) = new.id
            union
            select sack_id, true from entry
            where closing_id = new.id and kind = 'reversal'
              and (select sack.status from sack where sack.id = entry.sack_id) = 'written_off'
            union all
            select sack_id, is_written_off from uncounted_sack where closing_id = new.id) item
          group by item.sack_id, item.is_written_off having count(*) <> 2)
        """,
    ),
    db_rules.drop("closing_lists_each_missing_sack"),

    // Only a shop's limit is ever used.
    db.step(
      "add_advance_limit",
      """
        alter table account add advance_limit_cents bigint not null default 100000
          check (advance_limit_cents between 0 and 100000000)
        """,
    ),
    db.step(
      "index_outstanding_advances",
      """
        create index concurrently if not exists outstanding_by_shop on sack (shop_id)
          where advance_status = 'outstanding'
        """,
    ),

    // This isn't an `always`, since a total may stay above a limit that was lowered.
    db_rules.on_insert(
      "advance_fits_shops_limit",
      "entry",
      """
        case when new.kind <> 'advance' or new.cents = 0 then true else
          (select sum(sack.advance_cents) from sack
            where sack.shop_id = new.shop_id and sack.advance_status = 'outstanding')
          <= (select account.advance_limit_cents from account where account.id = new.shop_id)
        end
        """,
    ),

    // A finished load takes no more pickups, since it has been delivered.
    db.step(
      "add_load_finished_at",
      """
        alter table load
          add finished_at timestamptz,
          add constraint finished_load_is_delivered
            check (finished_at is null or delivered_at is not null) not valid
        """,
    ),
    db_rules.on_update(
      "finish_is_final",
      "load",
      "old.finished_at is null or new.finished_at = old.finished_at",
    ),
    db.step(
      "add_is_load_finished",
      "alter table uncounted_sack add is_load_finished boolean not null default false",
    ),

    // This judges a match from the tables themselves, so it checks the queries that feed
    // matching.stet. It doesn't look for a second fit, which would compare every count with every
    // sack again while all writes wait. An older build can't read a match by contents, and wouldn't
    // undo it.
    db_rules.on_update(
      "match_has_its_evidence",
      "sack_count",
      """
        case when new.status <> 'matched' or new.reason = 'operator' then true else exists (
          select 1 from sack where sack.id = new.sack_id and sack.load_id = new.load_id
            and case new.reason
              when 'tag' then sack.tag = new.tag
              when 'only_missing_sack' then new.tag is null and old.reason = 'untagged'
                and not exists (
                  select 1 from sack other where other.load_id = new.load_id and other.count_id is null)
                and not exists (
                  select 1 from sack_count other
                  where other.tag = sack.tag or (other.load_id = new.load_id and other.status = 'held'))
              when 'contents' then new.tag is null and old.reason = 'untagged'
                and (select load.finished_at is not null from load where load.id = new.load_id)
                and not exists (select 1 from sack_count other where other.tag = sack.tag)
                and not exists (
                  select 1 from (
                    select line.container_type_id, line.quantity as counted, 0 as declared
                    from count_line line where line.count_id = new.id
                    union all
                    select (part ->> 'container_type_id')::bigint, 0, (part ->> 'quantity')::bigint
                    from jsonb_array_elements(sack.contents) part) item
                  group by item.container_type_id
                  having abs(sum(item.counted - item.declared)) > greatest(5, div(sum(item.declared), 10)))
            end)
        end
        """,
    ).block_rollback(),
    db_rules.drop("match_leaves_no_doubt"),

    // A match to the last missing sack only stands while no other sack on its load is missing. One
    // that has another count by the commit, as when a tag takes a guess's place, hasn't gone
    // missing. This isn't an `always`, since older builds left matches that break it.
    db_rules.on_update(
      "missing_sack_ends_elimination",
      "sack",
      """
        case when new.count_id is not null or (old.count_id is null and old.load_id is not null) then true
          else (select sack.count_id is not null from sack where sack.id = new.id) or not exists (
            select 1 from sack_count
            where sack_count.load_id = new.load_id and sack_count.reason = 'only_missing_sack')
        end
        """,
    ),
    db_rules.drop("missing_sack_reopens_its_load"),

    // A list keeps each sack's load, so that the sack can be moved. No build before this step could
    // move one, so its lists are filled in from the sacks. Such a build can neither write nor read
    // a list afterward.
    db_rules.drop("uncounted_sack_is_final"),
    db.step(
      "add_uncounted_sack_load",
      """
        alter table uncounted_sack add load_id bigint;
        update uncounted_sack set load_id = sack.load_id from sack where sack.id = uncounted_sack.sack_id;
        alter table uncounted_sack alter load_id set not null, add foreign key (load_id) references load
        """,
    ).block_rollback(),
    db_rules.on_update("listed_sack_is_final", "uncounted_sack", "false"),
    db_rules.on_insert(
      "sack_is_listed_with_its_load",
      "uncounted_sack",
      "new.load_id = (select sack.load_id from sack where sack.id = new.sack_id)",
    ),

    // A sack that has a count stays on its load, which its match may rest on.
    db_rules.on_update(
      "only_missing_sack_is_moved",
      "sack",
      """
        old.load_id is null or new.load_id = old.load_id
          or (new.load_id is not null and old.count_id is null and new.count_id is null)
        """,
    ),

    // A moved sack is missing from its new load, unless it has a count by the commit.
    db_rules.on_update(
      "moved_sack_ends_elimination",
      "sack",
      """
        case when old.load_id is null or new.load_id = old.load_id then true
          else (select sack.count_id is not null from sack where sack.id = new.id) or not exists (
            select 1 from sack_count
            where sack_count.load_id = new.load_id and sack_count.reason = 'only_missing_sack')
        end
        """,
    ),
    db_rules.drop("pickup_is_final"),

    // This isn't an `always`, since older builds' matches stay. Those builds can't read a count
    // that's held as `over_declared`.
    db_rules.on_update(
      "automatic_match_is_within_limit",
      "sack_count",
      """
        case when new.status <> 'matched' or new.reason = 'operator' then true else
          new.cents <= (select 2 * sack.declared_cents + 500 from sack where sack.id = new.sack_id)
        end
        """,
    ).block_rollback(),

    // `match_has_its_evidence` keeps an untagged count from a sack whose tag has been read, and
    // this covers a tag that's read afterward. It isn't an `always` either.
    db_rules.on_insert(
      "read_tag_ends_untagged_match",
      "sack_count",
      """
        not exists (
          select 1 from sack where sack.tag = new.tag
            and (select other.reason from sack_count other where other.id = sack.count_id)
              in ('only_missing_sack', 'contents'))
        """,
    ),

    // The foreign key needs an index by sack. With `nulls first`, a page can't take its order from
    // it, which would walk through every other closing's list too.
    db.step(
      "index_listed_by_sack",
      "create index concurrently if not exists listed_by_sack on uncounted_sack (sack_id nulls first)",
    ),
    db.step("drop_uncounted_by_sack", "drop index concurrently if exists uncounted_by_sack"),

    // An entry may outlive its sack, so these take the place of its foreign key. A withdrawn sack
    // had no advance and no count, so its entries add up to nothing.
    db_rules.on_insert(
      "entry_is_for_sacks_shop",
      "entry",
      "new.shop_id = (select sack.shop_id from sack where sack.id = new.sack_id)",
    ),
    db_rules.on_update(
      "sack_keeps_its_shop",
      "sack",
      "new.id = old.id and new.shop_id = old.shop_id",
    ),
    db_rules.on_delete("only_declared_sack_is_withdrawn", "sack", "old.status = 'declared'"),
    db.step("drop_entry_sack_key", "alter table entry drop constraint entry_is_for_sacks_shop"),
  ]
}
