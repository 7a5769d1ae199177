// Writes what a faulty route might, and checks that the database refuses it.
import keys
import sql
import server/scenarios
import ./harness { admin, close_books, refusal_of, refusal_of_all, with_network }

with scenarios, Keys, keys.KeyChecks = harness.secrets()

// ## Past closings

test "nothing is added to a past closing, even the latest" {
  with_network(net => {
    load = net.haul([(net.ann, "A-1", 100), (net.ann, "A-2", 100)])
    _ = (net.count(load, "r1", "A-1", 80), close_books())
    for _ in 0..2 {
      expect refusal_of("insert into settlement values (1, {net.bo.id}, 0, 0, 0, 0, 0, 0)")
        .contains("settlement_is_in_new_closing")
      expect refusal_of("insert into invoice values (default, 1, {net.beer.id}, 0)")
        .contains("invoice_is_in_new_closing")
      expect refusal_of("insert into invoice_line values (1, {net.cola.id}, 2, 5, 8)")
        .contains("invoice_line_is_in_new_closing")
      expect refusal_of("insert into uncounted_sack values (1, 1, false)")
        .contains("uncounted_sack_is_in_new_closing")
      expect close_books().status() == 201
    }
  })
}

test "nothing of a past closing is edited or removed" {
  with_network(net => {
    load = net.haul([(net.ann, "A-1", 100), (net.ann, "A-2", 100)])
    _ = (net.count(load, "r1", "A-1", 80), close_books())
    refusals: List<(Sql, Text)> = [
      ("update closing set payout_cents = 0", "closing_is_final"),
      ("update uncounted_sack set is_written_off = true", "uncounted_sack_is_final"),
      ("delete from uncounted_sack", "uncounted_sack_is_kept"),
      ("delete from settlement", "settlement_is_kept"),
      ("delete from invoice", "invoice_line_closing_id_producer_id_fkey"),
      ("delete from invoice_line", "invoice_line_is_kept"),
      ("update sack set tag = 'A-3' where id = 2", "collected_sack_is_final"),
      ("update sack set declared_cents = 9999 where id = 2", "collected_sack_is_final"),
      ("update sack set collected_at = now() where id = 2", "collected_sack_is_final"),
    ]
    for (statement, rule) in refusals { expect refusal_of(statement).contains(rule) }
  })
}

test "a period is neither opened again nor skipped" {
  with_network(_ => {
    _ = close_books()
    for next in [1, 3] {
      expect refusal_of("update books set next_closing_id = {next}")
        .contains("open_period_follows_last_closing")
    }

    expect refusal_of_all(["delete from closing", "update books set next_closing_id = 1"])
      .contains("closing_is_kept")
    expect refusal_of_all([
      "insert into closing (id, credited_cents, billed_cents, payout_cents) values (3, 0, 0, 0)",
      "update books set next_closing_id = 4",
    ]).contains("periods_advance_by_one")
  })
}

// ## Counts

test "a count's producers and value stay as they were reported" {
  with_network(net => {
    load = net.haul([(net.ann, "A-1", 100)])
    _ = (net.count(load, "r1", "A-1", 80), net.center.report(load, "r2", "X", []))
    _ = admin().post("/counts/2/void", "")

    // This would have billed Cola, and given a later credit note to Beer.
    expect refusal_of_all([
      "delete from count_line",
      "insert into count_line values (1, {net.beer.id}, 1, 80, 25)",
    ]).contains("line_is_kept")
    expect refusal_of_all([
      "insert into count_line values (2, {net.beer.id}, 1, 1, 25)",
      "update sack_count set cents = 25 where id = 2",
    ]).contains("count_is_final")

    changes: List<Sql> = [
      "tag = null",
      "load_id = {net.open_load()}",
      "status = 'held', reason = 'released'",
    ]
    for change in changes {
      expect refusal_of("update sack_count set {change} where id = 2").contains("count_is_final")
    }

    expect refusal_of("delete from sack_count where id = 2").contains("count_is_kept")
  })
}

test "a count is credited whole, and only to its own sack" {
  with_network(net => {
    (ann, bo) = (net.ann.id, net.bo.id)
    load = net.haul([(net.ann, "A-1", 100), (net.bo, "B-1", 100)])
    _ = (net.count(load, "r1", "A-1", 80), net.count(load, "r2", "B-1", 80))
    add: Sql = "insert into entry (closing_id, shop_id, sack_id, count_id, kind, cents) values"

    // Each of these leaves every sack's and every count's total as it was. The first would bill
    // Cola twice.
    expect refusal_of("{add} (1, {ann}, 1, 1, 'credit', 0)").contains("entry_is_for_whole_count")
    expect refusal_of("""
      {add} (1, {ann}, 1, 1, 'reversal', -2000), (1, {bo}, 2, 1, 'credit', 2000),
        (1, {bo}, 2, 2, 'reversal', -2000), (1, {ann}, 1, 2, 'credit', 2000)
      """)
      .contains("count_is_credited_to_its_sack")
  })
}

test "a sack knows of its count, even one that's worth nothing" {
  with_network(net => {
    _ = net.center.report(net.haul([(net.ann, "A-1", 100)]), "r1", "X", [])
    expect refusal_of("update sack_count set sack_id = 1, status = 'matched', reason = 'operator'")
      .contains("count_is_credited_to_its_sack")
  })
}
