// Writes what a faulty route might, and checks that the database refuses it.
import json
import keys
import sql
import server/scenarios
import ./harness {
  admin, assign_count, bottle, can, close_books, refusal_of, refusal_of_all, release_count,
  void_count, with_network, write_off_sack,
}

with scenarios, Keys, keys.KeyChecks = harness.secrets()

const add_entry: Sql = "insert into entry (closing_id, shop_id, sack_id, kind, cents) values"

const add_count_entry: Sql =
  "insert into entry (closing_id, shop_id, sack_id, count_id, kind, cents) values"

// ## Past closings

test "nothing is added to a past closing, even the latest" {
  with_network(net => {
    load = net.haul([(net.ann, "A-1", 100), (net.ann, "A-2", 100)])
    _ = (net.count(load, "r1", "A-1", 80), close_books())
    for _ in 0..2 {
      expect refusal_of("insert into settlement values (1, {net.bo.id}, 0, 0, 0, 0, 0, 0)")
        .contains("settlement_is_in_new_closing")
      expect refusal_of("insert into invoice values (default, 1, {net.beer.id}, 0)")
        .contains("invoice_is_in_new_closing")
      expect refusal_of("insert into invoice_line values (1, {net.cola.id}, 2, 5, 8)")
        .contains("invoice_line_is_in_new_closing")
      expect refusal_of("insert into uncounted_sack values (1, 1, false, false, {load})")
        .contains("uncounted_sack_is_in_new_closing")
      expect close_books().status() == 201
    }
  })
}

test "nothing of a past closing is edited or removed" {
  with_network(net => {
    load = net.haul([(net.ann, "A-1", 100), (net.ann, "A-2", 100)])
    _ = (net.count(load, "r1", "A-1", 80), close_books())
    refusals: List<(Sql, Text)> = [
      ("update closing set payout_cents = 0", "closing_is_final"),
      ("update uncounted_sack set is_written_off = true", "listed_sack_is_final"),
      ("update uncounted_sack set load_id = {net.open_load()}", "listed_sack_is_final"),
      ("delete from uncounted_sack", "uncounted_sack_is_kept"),
      ("delete from settlement", "settlement_is_kept"),
      ("delete from invoice", "invoice_line_closing_id_producer_id_fkey"),
      ("delete from invoice_line", "invoice_line_is_kept"),
      ("update sack set tag = 'A-3' where id = 2", "collected_sack_is_final"),
      ("update sack set declared_cents = 9999 where id = 2", "collected_sack_is_final"),
      ("update sack set collected_at = now() where id = 2", "collected_sack_is_final"),
    ]
    for (statement, rule) in refusals { expect refusal_of(statement).contains(rule) }
  })
}

test "a past settlement keeps its shop, and a past period gets no entry" {
  with_network(net => {
    _ = (net.haul([(net.ann, "A-1", 100)]), close_books())
    expect refusal_of("update settlement set shop_id = {net.bo.id}").contains("settlement_is_final")
    expect refusal_of("""
      insert into entry (closing_id, shop_id, sack_id, kind, cents)
      values (1, {net.ann.id}, 1, 'deduction', 0)
      """)
      .contains("entry_is_in_open_period")
  })
}

test "a past invoice isn't changed" {
  with_network(net => {
    _ = (net.count(net.haul([(net.ann, "A-1", 100)]), "r1", "A-1", 80), close_books())
    expect refusal_of("update invoice set total_cents = 1").contains("invoice_is_final")
    expect refusal_of("update invoice_line set quantity = 1").contains("invoice_line_is_final")
  })
}

test "a period is neither opened again nor skipped" {
  with_network(_ => {
    _ = close_books()
    for next in [1, 3] {
      expect refusal_of("update books set next_closing_id = {next}")
        .contains("open_period_follows_last_closing")
    }

    expect refusal_of_all(["delete from closing", "update books set next_closing_id = 1"])
      .contains("closing_is_kept")
    expect refusal_of_all([
      "insert into closing (id, credited_cents, billed_cents, payout_cents) values (3, 0, 0, 0)",
      "update books set next_closing_id = 4",
    ]).contains("periods_advance_by_one")
  })
}

// ## Deposits and loads

test "a deposit doesn't change" {
  with_network(_ => {
    expect refusal_of("update container_type set deposit_cents = 15").contains("deposit_is_final")
  })
}

test "a pickup isn't undone" {
  with_network(net => {
    _ = (net.ann.declare("A-1", 100), net.driver.pick_up(net.open_load(), net.ann, "A-1"))
    expect refusal_of("update sack set load_id = null, collected_at = null")
      .contains("collected_sack_is_final")
  })
}

test "a load is only finished once it's delivered, and then stays so" {
  with_network(net => {
    (load, open) = (net.haul([(net.ann, "A-1", 100)]), net.open_load())
    _ = net.center.finish(load)
    expect refusal_of("update load set finished_at = null").contains("finish_is_final")
    expect refusal_of("update load set finished_at = now() where id = {open}")
      .contains("finished_load_is_delivered")
  })
}

// ## Counts

test "a count's producers and value stay as they were reported" {
  with_network(net => {
    load = net.haul([(net.ann, "A-1", 100)])
    _ = (net.count(load, "r1", "A-1", 80), net.center.report(load, "r2", "X", []))
    _ = void_count(2)

    // This would have billed Cola, and given a later credit note to Beer.
    expect refusal_of_all([
      "delete from count_line",
      "insert into count_line values (1, {net.beer.id}, 1, 80, 25)",
    ]).contains("line_is_kept")
    expect refusal_of_all([
      "insert into count_line values (2, {net.beer.id}, 1, 1, 25)",
      "update sack_count set cents = 25 where id = 2",
    ]).contains("count_is_final")

    changes: List<Sql> = [
      "tag = null",
      "load_id = {net.open_load()}",
      "status = 'held', reason = 'released'",
    ]
    for change in changes {
      expect refusal_of("update sack_count set {change} where id = 2").contains("count_is_final")
    }

    expect refusal_of("delete from sack_count where id = 2").contains("count_is_kept")
  })
}

test "a count's lines and its credit stay equal" {
  with_network(net => {
    _ = net.count(net.haul([(net.ann, "A-1", 100)]), "r1", "A-1", 80)
    expect refusal_of("insert into count_line values (1, {net.beer.id}, 1, 1, 25)")
      .contains("count_adds_up")
    expect refusal_of("insert into count_line values (1, {net.beer.id}, 1, 1, 0)")
      .contains("line_has_types_deposit")
    expect refusal_of("update count_line set producer_id = {net.beer.id}").contains("line_is_final")
    expect refusal_of("update sack_count set sack_id = null, status = 'held'")
      .contains("sack_and_count_agree")

    // These leave the sack's total right, but would bill a held count's producers in place of its
    // own.
    _ = net.count(net.haul([]), "r2", none, 80)
    expect refusal_of("""
      insert into entry (closing_id, shop_id, sack_id, count_id, kind, cents)
      values (1, {net.ann.id}, 1, 1, 'reversal', -2000), (1, {net.ann.id}, 1, 2, 'credit', 2000)
      """)
      .contains("count_is_credited_once")
  })
}

test "a count is credited whole, and its sack is paid just that" {
  with_network(net => {
    load = net.haul([(net.ann, "A-1", 100), (net.bo, "B-1", 100)])
    _ = (net.count(load, "r1", "A-1", 80), net.count(load, "r2", "B-1", 10))

    // Both of these leave each sack and each count adding up. The first would bill Cola twice, and
    // the second would pay Bo for Ann's count.
    expect refusal_of("{add_count_entry} (1, {net.ann.id}, 1, 1, 'credit', 0)")
      .contains("entry_is_for_whole_count")
    expect refusal_of_all([
      "{add_count_entry} (1, {net.ann.id}, 1, 1, 'reversal', -2000), (1, {net.bo.id}, 2, 1, 'credit', 2000)",
      "update sack set counted_cents = case id when 1 then 0 else 2250 end",
    ]).contains("sack_holds_its_count")
  })
}

test "a sack knows of its count, even one that's worth nothing" {
  with_network(net => {
    _ = net.center.report(net.haul([(net.ann, "A-1", 100)]), "r1", "X", [])
    expect refusal_of("update sack_count set sack_id = 1, status = 'matched', reason = 'operator'")
      .contains("sack_holds_its_count")
  })
}

// ## Matching

// Returns the statements that match count 1 to Ann's sack 1, which is advanced 1250 cents, and pay
// her. The count has to be worth `cents`.
fn first_match(reason: Str, cents: Int = 2000) -> List<Sql> {
  [
    "update sack_count set sack_id = 1, status = 'matched', reason = {reason} where id = 1",
    "update sack set count_id = 1, counted_cents = {cents}, advance_status = 'deducted' where id = 1",
    """
      insert into entry (closing_id, shop_id, sack_id, count_id, kind, cents)
      values (1, 2, 1, 1, 'credit', {cents}), (1, 2, 1, null, 'deduction', -1250)
      """,
  ]
}

type Doubt = other_sack | written_off_sack | other_count | tag_read | tag_read_and_voided | released

test "an untagged count isn't assigned automatically while there's a doubt" {
  doubt = each(Doubt.all)
  with_network(net => {
    load = net.haul([(net.ann, "A-1", 100), (net.bo, "B-1", 100)])
    _ = net.count(load, "r1", none, 80)
    match doubt {
      :other_sack => {}
      :written_off_sack => _ = write_off_sack(2)
      :other_count => _ = net.count(load, "r2", "MISREAD", 80)
      :tag_read => _ = net.count(net.haul([]), "r2", "A-1", 80)
      :tag_read_and_voided => {
        _ = (net.count(net.haul([]), "r2", "A-1", 80), void_count(2))
      }
      :released => { _ = (assign_count(1, 2), release_count(1)) }
    }

    // That leaves Ann's as the only missing sack.
    if doubt is not :other_sack | :written_off_sack { _ = net.count(load, "r3", "B-1", 80) }

    expect refusal_of_all(first_match("only_missing_sack")).contains("match_has_its_evidence")
    expect refusal_of_all(first_match("operator")) == ""
  })
}

test "a count is only matched automatically on its own load, and not against its tag" {
  (is_same_load, tag, reason) = each<(Bool, Str?, Str)>(
    (false, none, "only_missing_sack"),
    (false, "A-1", "tag"),
    (true, "MISREAD", "only_missing_sack"),
    (true, "MISREAD", "tag"),
    (true, "MISREAD", "untagged"),
  )
  with_network(net => {
    (own, other) = (net.haul([(net.ann, "A-1", 100)]), net.haul([]))
    _ = net.count(if is_same_load { own } else { other }, "r1", tag, 80)

    // The rule mustn't go by the reason alone.
    expect refusal_of("update sack_count set reason = 'untagged'") == ""
    expect refusal_of_all(first_match(reason)).contains("match_has_its_evidence")
  })
}

type Flaw = unfinished | other_load | tagged | released | tag_read | too_many | too_few | bottles

// Ann's sack is 100 cans. Tries to match a count to it by contents, and returns why that's refused.
fn refusal_by_contents(net: harness.Network, cans: Int, flaw: Flaw?) -> Text {
  own = net.haul([(net.ann, "A-1", 100), (net.bo, "B-1", 1), (net.bo, "B-2", 1)])
  other = net.haul([])
  bottles = if flaw == :bottles { 6 } else { 5 }
  count = net.center.report(
    if flaw == :other_load { other } else { own },
    "r1",
    if flaw == :tagged { "MISREAD" } else { none },
    [(net.cola.id, can, cans - 1), (net.beer.id, can, 1), (net.beer.id, bottle, bottles)],
  )
  if flaw == :tag_read { _ = net.count(other, "r2", "A-1", 1) }

  // The route would make the match itself.
  reason = if flaw == :released { "released" } else { "untagged" }
  expect refusal_of("update sack_count set reason = {reason} where id = 1") == ""
  if flaw != :unfinished {
    expect refusal_of("update load set finished_at = now()") == ""
  }

  refusal_of_all(first_match("contents", count.int_at("cents")))
}

test "a count is only matched by contents on its own finished load, to a sack that it fits" {
  flaw = each(Flaw.all)
  cans = match flaw {
    :too_many => 111
    :too_few => 89
    else => 100
  }

  with_network(net => {
    expect refusal_by_contents(net, cans, flaw).contains("match_has_its_evidence")
  })
}

test "a match by contents is accepted at either end of what fits" {
  cans = each(90, 110)
  with_network(net => { expect refusal_by_contents(net, cans, none) == "" })
}

test "only an operator gives a sack a count of more than twice its declaration and 5 euros" {
  (reason, extra_cents) = (each("tag", "only_missing_sack", "contents", "operator"), each(0, 1))
  with_network(net => {
    // With a keg, the count still fits Ann's 100 cans, and is worth 5500 cents or one more.
    keg = json.object().put("name", "keg").put("deposit_cents", 3_000 + extra_cents).finish()
    keg_id = admin().post("/container-types", keg).int_at("id")
    load = net.haul([(net.ann, "A-1", 100)])
    tag: Str? = if reason == "tag" { "A-1" } else { none }

    // The route would make the match itself.
    add: List<Sql> = [
      "update load set finished_at = now()",
      """
        insert into sack_count (load_id, center_id, reference, tag, cents, status, reason)
        values ({load}, {net.center.id}, 'r1', {tag}, {5_500 + extra_cents}, 'held', 'untagged')
        """,
      """
        insert into count_line
        values (1, {net.cola.id}, {can}, 100, 25), (1, {net.cola.id}, {keg_id}, 1, {3_000 + extra_cents})
        """,
    ]
    refusal = refusal_of_all(add + first_match(reason, 5_500 + extra_cents))
    expect if extra_cents == 0 or reason == "operator" {
      refusal == ""
    } else {
      refusal.contains("automatic_match_is_within_limit")
    }
  })
}

test "a count can't skip the rule on doubts by being added as matched" {
  with_network(net => {
    load = net.haul([(net.ann, "A-1", 100), (net.bo, "B-1", 100)])
    add: List<Sql> = [
      """
        insert into sack_count (load_id, center_id, reference, cents, status, reason, sack_id)
        values ({load}, {net.center.id}, 'r1', 2000, 'matched', 'only_missing_sack', 1)
        """,
      "insert into count_line values (1, {net.cola.id}, 1, 80, 25)",
    ]
    expect refusal_of_all(add + first_match("")[1..]).contains("new_count_is_held")
  })
}

test "no sack goes missing from a load while an untagged count is assigned automatically there" {
  with_network(net => {
    load = net.haul([(net.ann, "A-1", 100), (net.bo, "B-1", 100)])
    _ = (
      net.count(load, "r1", none, 80),
      net.count(load, "r2", "B-1", 80),
      net.bo.declare("B-2", 1),
    )
    release: List<Sql> = [
      "update sack_count set sack_id = null, status = 'held', reason = 'released' where id = 2",
      "update sack set count_id = null, counted_cents = null where id = 2",
      "{add_count_entry} (1, {net.bo.id}, 2, 2, 'reversal', -2000)",
    ]
    late_pickup: List<Sql> = [
      "update sack set load_id = {load}, collected_at = now(), advance_status = 'outstanding' where id = 3",
      "{add_count_entry} (1, {net.bo.id}, 3, null, 'advance', 0)",
    ]
    for statements in [release, late_pickup] {
      expect refusal_of_all(statements).contains("missing_sack_ends_elimination")
    }

    expect refusal_of("update sack_count set reason = 'operator' where id = 1") == ""
    expect refusal_of_all(release + late_pickup) == ""
  })
}

test "no count names the tag of a sack that keeps an untagged count, unless an operator gave it that" {
  (is_finished, is_on_own_load) = (each(true, false), each(true, false))
  with_network(net => {
    (own, other) = (net.haul([(net.ann, "A-1", 100)]), net.haul([]))
    if is_finished { _ = net.center.finish(own) }
    expect net.count(own, "r1", none, 96)
      == if is_finished { "contents" } else { "only_missing_sack" }

    load = if is_on_own_load { own } else { other }
    add: Sql = """
      insert into sack_count (load_id, center_id, reference, tag, cents, status, reason)
      values ({load}, {net.center.id}, 'r2', 'A-1', 0, 'held', 'tag_not_on_load')
      """
    expect refusal_of(add).contains("read_tag_ends_untagged_match")
    expect refusal_of("update sack_count set reason = 'operator'") == ""
    expect refusal_of(add) == ""
  })
}

// ## Moves

test "a sack is only moved while it has no count" {
  with_network(net => {
    (load, other) = (net.haul([(net.ann, "A-1", 100), (net.bo, "B-1", 100)]), net.haul([]))
    _ = net.count(load, "r1", "A-1", 80)
    expect refusal_of("update sack set load_id = {other} where id = 1")
      .contains("only_missing_sack_is_moved")
    expect refusal_of("update sack set load_id = {other} where id = 2") == ""
  })
}

test "no sack is moved to a load while a count is with its last missing sack" {
  with_network(net => {
    (load, _) = (net.haul([(net.ann, "A-1", 100)]), net.haul([(net.bo, "B-1", 100)]))
    _ = net.count(load, "r1", none, 80)
    move: Sql = "update sack set load_id = {load} where id = 2"
    expect refusal_of(move).contains("moved_sack_ends_elimination")
    expect refusal_of("update sack_count set reason = 'operator'") == ""
    expect refusal_of(move) == ""
  })
}

// ## Withdrawals

test "a sack is only removed while it's declared, and then gets no more entries" {
  with_network(net => {
    load = net.haul([(net.ann, "A-1", 100), (net.ann, "A-2", 100)])
    _ = (write_off_sack(2), net.ann.declare("A-3", 100))
    _ = (net.count(load, "r1", "A-3", 80), assign_count(1, 3))
    for id in [1, 2] {
      expect refusal_of("delete from sack where id = {id}")
        .contains("only_declared_sack_is_withdrawn")
    }

    expect refusal_of("delete from sack where id = 3").contains("sack_count_sack_id_fkey")
    _ = release_count(1)
    changes: List<Sql> = ["shop_id = {net.bo.id}", "id = 9"]
    for change in changes {
      expect refusal_of("update sack set {change} where id = 3").contains("sack_keeps_its_shop")
    }

    remove: Sql = "delete from sack where id = 3"
    pay: Sql = """
      insert into entry (closing_id, shop_id, sack_id, kind, cents) values (1, {net.ann.id}, 3, 'advance', 1)
      """
    expect refusal_of_all([pay, remove]).contains("entry_is_for_sacks_shop")
    expect refusal_of(remove) == ""
    expect refusal_of(pay).contains("entry_is_for_sacks_shop")
  })
}

// ## Entries and advances

test "an entry has to fit its sack, and doesn't change" {
  with_network(net => {
    _ = net.ann.declare("A-1", 100)
    _ = net.driver.pick_up(net.open_load(), net.ann, "A-1")
    expect refusal_of("{add_entry} (1, {net.ann.id}, 1, 'advance', 0)")
      .contains("advance_moves_once")
    expect refusal_of("{add_entry} (1, {net.ann.id}, 1, 'deduction', -1250)")
      .contains("sack_adds_up")
    expect refusal_of_all([
      "update sack set advance_status = 'deducted', written_off_in = 1",
      "{add_entry} (1, {net.bo.id}, 1, 'deduction', -1250)",
    ]).contains("entry_is_for_sacks_shop")
    expect refusal_of("update entry set closing_id = 2").contains("entry_is_final")
  })
}

test "an advance is deducted when its sack is counted or written off, and not before" {
  with_network(net => {
    _ = net.haul([(net.ann, "A-1", 100)])
    deduct: List<Sql> = [
      "{add_entry} (1, {net.ann.id}, 1, 'deduction', -1250)",
      "update sack set advance_status = 'deducted'",
    ]
    write_off: List<Sql> = ["update sack set written_off_in = 1"]
    expect refusal_of_all(deduct).contains("sack_has_its_advance")
    expect refusal_of_all(write_off).contains("sack_has_its_advance")
    expect refusal_of_all(deduct + write_off) == ""
  })
}

test "a sack has an advance just if it was picked up, and no entries of another kind" {
  with_network(net => {
    (ann, load) = (net.ann.id, net.open_load())
    _ = net.ann.declare("A-1", 100)
    pick_up: Sql = "update sack set load_id = {load}, collected_at = now()"
    advance: Sql = "update sack set advance_status = 'outstanding', advance_cents = 1250"
    wrong: List<List<Sql>> = [
      [pick_up],
      [advance, "{add_entry} (1, {ann}, 1, 'advance', 1250)"],
      [advance, pick_up, "{add_entry} (1, {ann}, 1, 'bonus', 1250)"],
      [
        advance,
        pick_up,
        "{add_entry} (1, {ann}, 1, 'advance', 1300), (1, {ann}, 1, 'deduction', -50)",
      ],
    ]
    for statements in wrong {
      expect refusal_of_all(statements).contains("sack_has_its_advance")
    }

    expect refusal_of("update sack set advance_cents = 2501").contains("sack_check")
    expect refusal_of_all([advance, pick_up, "{add_entry} (1, {ann}, 1, 'advance', 1250)"]) == ""
  })
}

test "an advance doesn't take its shop's total past its limit" {
  // Ann's limit, her second sack's advance, and whether that fits beside her first one's 1250.
  (limit, cents, fits) =
    each((2000, 750, true), (2000, 751, false), (1000, 0, true), (1000, 1, false))
  with_network(net => {
    load = net.haul([(net.ann, "A-1", 100), (net.ann, "COUNTED", 100), (net.bo, "B-1", 100)])
    _ = (net.count(load, "r1", "COUNTED", 100), net.ann.declare("A-2", 100))
    _ = harness.set_limit(net.ann, limit)
    refusal = refusal_of_all([
      """
        update sack set load_id = {load}, collected_at = now(), advance_status = 'outstanding',
          advance_cents = {cents}
        where id = 4
        """,
      """
        insert into entry (closing_id, shop_id, sack_id, kind, cents)
        values (1, {net.ann.id}, 4, 'advance', {cents})
        """,
    ])
    expect if fits { refusal == "" } else { refusal.contains("advance_fits_shops_limit") }
  })
}

// ## A new closing

// Runs a scene just before closing 3. Ann and Bo are accounts 2 and 3, and Cola and Beer are 6
// and 7.
// - Ann owes 1000 cents for sack 1. Her sack 4 is missing, and sack 5 is still in her shop.
// - Bo's sack 2 has just been counted, and sack 3 has just been written off.
fn before_third_closing(scene: fn()) {
  with_network(net => {
    load = net.haul([(net.ann, "A-1", 100), (net.bo, "B-1", 100), (net.bo, "B-2", 100)])
    _ = (close_books(), net.count(load, "r1", "A-1", 10), close_books())

    (cola, beer) = (net.cola.id, net.beer.id)
    _ = net.center.report(load, "r2", "B-1", [(cola, can, 80), (beer, can, 30), (beer, bottle, 25)])
    _ = write_off_sack(3)
    _ = (net.haul([(net.ann, "A-2", 100)]), net.ann.declare("A-3", 100))
    scene()
  })
}

// Closing 3, written by hand. The defaults are right, so a test only gives what's wrong.
data Draft {
  // shop, advanced, credited, deducted, debt before, payout, debt after
  settlements: Sql = "(2, 250, 0, 0, 1000, 0, 750), (3, 0, 2950, 2500, 0, 450, 0)",
  // producer, container type, quantity, deposit
  lines: Sql = "(6, 1, 80, 25), (7, 1, 30, 25), (7, 2, 25, 8)",
  // producer, total
  invoices: Sql = "(6, 2000), (7, 950)",
  // sack, whether it's written off
  uncounted: Sql = "(3, true), (4, false)",
  // a listed sack's load, given its id
  load: Sql = "case id when 4 then 2 else 1 end",
  // credited, billed, payout, uncounted sacks, held counts
  totals: Sql = "2950, 2950, 450, 2, 0",
}

fn Draft.refusal(self) -> Text {
  refusal_of_all([
    "insert into settlement select 3, * from (values {@settlements}) item",
    "insert into invoice_line select 3, * from (values {@lines}) item",
    "insert into invoice (closing_id, producer_id, total_cents) select 3, * from (values {@invoices}) item",
    "insert into uncounted_sack select 3, *, false, {@load} from (values {@uncounted}) item (id)",
    """
      insert into closing (id, credited_cents, billed_cents, payout_cents, uncounted_sacks, held_counts)
      values (3, {@totals})
      """,
    "update books set next_closing_id = 4",
  ])
}

test "a closing that's right is accepted" {
  before_third_closing(() => { expect Draft {}.refusal() == "" })
}

test "a closing leaves no entry unsettled" {
  with_network(net => {
    _ = net.haul([(net.ann, "A-1", 100)])
    expect refusal_of(
      "insert into closing (id, credited_cents, billed_cents, payout_cents) values (1, 0, 0, 0)"
    ).contains("closing_settles_every_entry")
  })
}

test "a closing bills just what it credits" {
  with_network(net => {
    _ = (net.count(net.haul([(net.ann, "A-1", 100)]), "r1", "A-1", 80), close_books())
    expect refusal_of(
      "insert into closing (id, credited_cents, billed_cents, payout_cents) values (2, 1, 0, 0)"
    ).contains("closing_balances")
  })
}

test "a closing bills each producer for its own containers, at their deposit" {
  before_third_closing(() => {
    // Each of these has the right grand total.
    for draft in [
      // Cola is billed for one of Beer's cans.
      Draft {
        lines: "(6, 1, 81, 25), (7, 1, 29, 25), (7, 2, 25, 8)",
        invoices: "(6, 2025), (7, 925)",
      },
      // Beer's 25 bottles are billed as 8 cans.
      Draft { lines: "(6, 1, 80, 25), (7, 1, 38, 25)" },
      // Cola's cans are billed at another deposit.
      Draft { lines: "(6, 1, 40, 50), (7, 1, 30, 25), (7, 2, 25, 8)" },
    ] {
      expect draft.refusal().contains("closing_bills_each_producer")
    }

    expect Draft { invoices: "(6, 950), (7, 2000)" }.refusal().contains("invoice_adds_up")
    expect Draft { invoices: "(6, 2000), (7, 950), (5, 0)" }.refusal().contains("invoice_adds_up")
    expect Draft { lines: "{Draft {}.lines}, (6, 2, 0, 8)" }.refusal()
      .contains("invoice_line_bills_something")
    expect Draft { totals: "0, 0, 450, 2, 0" }.refusal().contains("closing_totals_its_invoices")
  })
}

test "a closing gives each shop its own entries and its own debt" {
  before_third_closing(() => {
    // In each of these, the payouts less the debts have the right grand total.
    wrong: List<Sql> = [
      // Ann and Bo have each other's settlement.
      "(3, 250, 0, 0, 1000, 0, 750), (2, 0, 2950, 2500, 0, 450, 0)",
      // Ann has a cent of Bo's credit, or of his deduction. Bo has a cent of her advance, or her
      // debt.
      "(2, 250, 1, 0, 1000, 0, 749), (3, 0, 2949, 2500, 0, 449, 0)",
      "(2, 250, 0, 1, 1000, 0, 751), (3, 0, 2950, 2499, 0, 451, 0)",
      "(2, 249, 0, 0, 1000, 0, 751), (3, 1, 2950, 2500, 0, 451, 0)",
      "(2, 250, 0, 0, 999, 0, 749), (3, 0, 2950, 2500, 1, 449, 0)",
      // Ann has none, and Bo has hers too.
      "(3, 250, 2950, 2500, 1000, 0, 300)",
      // The driver has one.
      "{Draft {}.settlements}, (4, 0, 0, 0, 0, 0, 0)",
    ]
    for settlements in wrong {
      expect Draft { settlements }.refusal().contains("closing_settles_shop_by_shop")
    }

    // Bo's payout goes toward Ann's debt, or Ann is paid while she's in debt.
    misdirected: List<Sql> = [
      "(2, 250, 0, 0, 1000, 0, 300), (3, 0, 2950, 2500, 0, 0, 0)",
      "(2, 250, 0, 0, 1000, 250, 1000), (3, 0, 2950, 2500, 0, 450, 0)",
    ]
    for settlements in misdirected {
      expect Draft { settlements }.refusal().contains("settlement_adds_up")
    }

    expect Draft { totals: "2950, 2950, 451, 2, 0" }.refusal()
      .contains("closing_totals_its_settlements")
  })
}

test "a closing lists just the sacks that are missing or were written off since the last" {
  before_third_closing(() => {
    wrong: List<(Sql, Int)> = [
      ("(3, true)", 1),
      ("(4, false)", 1),
      ("(3, false), (4, false)", 2),
      ("(3, true), (4, true)", 2),
      ("(3, true), (5, false)", 2),
      ("(3, true), (4, false), (2, false)", 3),
    ]
    for (uncounted, size) in wrong {
      expect Draft { uncounted, totals: "2950, 2950, 450, {size}, 0" }.refusal()
        .contains("closing_lists_each_lost_sack")
    }

    expect Draft { totals: "2950, 2950, 450, 1, 0" }.refusal().contains("closing_totals_its_list")
  })
}

test "a closing lists each sack with the load that it's on" {
  before_third_closing(() => {
    expect Draft { load: "1" }.refusal().contains("sack_is_listed_with_its_load")
  })
}

test "a closing lists a sack that was written off before the last just if it has lost a count since" {
  with_network(net => {
    load = net.haul([(net.ann, "A-1", 100), (net.ann, "A-2", 100), (net.ann, "A-3", 100)])
    for id in 1..=3 { _ = write_off_sack(id) }

    // Sack 1 loses its count, sack 2 is counted again, and sack 3 never has one. The counts are
    // worth nothing, so no money shows it.
    _ = (net.center.report(load, "r1", "A-1", []), net.center.report(load, "r2", "A-2", []))
    _ = (close_books(), void_count(1), void_count(2))
    _ = net.center.report(load, "r3", "A-2", [])

    lists: List<List<Int>> = [[], [1, 2], [1, 3], [1]]
    for listed in lists {
      refusal = refusal_of_all([
        "insert into settlement values (2, {net.ann.id}, 0, 0, 0, 0, 0, 0)",
        "insert into uncounted_sack select 2, id, true, false, load_id from sack where id = any({listed})",
        """
          insert into closing (id, credited_cents, billed_cents, payout_cents, uncounted_sacks)
          values (2, 0, 0, 0, {listed.size})
          """,
        "update books set next_closing_id = 3",
      ])
      expect if listed == [1] {
        refusal == ""
      } else {
        refusal.contains("closing_lists_each_lost_sack")
      }
    }
  })
}

test "a write-off isn't dated to another period" {
  before_third_closing(() => {
    expect refusal_of("update sack set written_off_in = 2 where id = 3")
      .contains("write_off_is_in_open_period")
    for period in [2, 4] {
      expect refusal_of_all([
        "insert into entry (closing_id, shop_id, sack_id, kind, cents) values (3, 2, 4, 'deduction', -250)",
        "update sack set advance_status = 'deducted', written_off_in = {period} where id = 4",
      ]).contains("write_off_is_in_open_period")
    }
  })
}
