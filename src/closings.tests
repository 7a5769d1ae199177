import keys
import tasks
import server/scenarios
import ./harness {
  Settled, admin, close_books, finished_on_list, listed_by, release_count, tags_on_list, void_count,
  with_network, write_off_sack,
}

with scenarios, Keys, keys.KeyChecks = harness.secrets()

test "one closing pays the advance, and the next pays the rest" {
  with_network(net => {
    load = net.haul([(net.ann, "A-1", 100)])
    expect net.ann.client.post("/closings", "").status() == 403
    expect close_books().int_at("payout_cents") == 1250

    _ = net.count(load, "r1", "A-1", 90)
    expect close_books().int_at("credited_cents") == 2250
    expect close_books().int_at("payout_cents") == 0
    expect net.ann.settlement(1) == Settled { advanced: 1250, payout: 1250 }
    expect net.ann.settlement(2) == Settled { credited: 2250, deducted: 1250, payout: 1000 }
    expect net.ann.settlement(3) is none and net.bo.settlement(1) is none
    expect admin().get("/closings").int_at("items.size") == 3
  })
}

test "an advance that was too large is carried as a debt, through idle closings too" {
  with_network(net => {
    (first, _) = (net.haul([(net.ann, "A-1", 100)]), close_books())
    _ = (net.count(first, "r1", "A-1", 10), close_books(), close_books())
    _ = (net.count(net.haul([(net.ann, "A-2", 100)]), "r2", "A-2", 100), close_books())
    expect net.ann.settlement(2) == Settled { credited: 250, deducted: 1250, debt_after: 1000 }
    expect net.ann.settlement(3) == Settled { debt_before: 1000, debt_after: 1000 }
    expect net.ann.settlement(4)
      == Settled { advanced: 250, credited: 2500, deducted: 250, debt_before: 1000, payout: 1500 }
  })
}

test "a collected sack is on each closing's list until it's counted or written off" {
  with_network(net => {
    _ = net.ann.declare("IN-SHOP", 100)
    load = net.haul([(net.ann, "LATE", 100), (net.bo, "LOST", 100), (net.bo, "FINE", 100)])
    _ = (net.count(load, "r1", "FINE", 100), net.count(load, "r2", "STRAY", 100))
    first = close_books()
    expect first.int_at("uncounted_sacks") == 2 and first.int_at("held_counts") == 1

    _ = (net.count(load, "r3", "LATE", 100), close_books())
    _ = (write_off_sack(3), close_books(), close_books())
    expect [1, 2, 3, 4].map(id => tags_on_list(id))
      == ["LATE, LOST", "LOST", "LOST written off", ""]
    expect tags_on_list(1, net.bo.client) == "LOST"
    expect admin().get("/closings/5/uncounted-sacks").status() == 404
  })
}

// Runs a closing, and returns its list.
fn next_list() -> Text {
  closing = close_books()
  expect closing.int_at("uncounted_sacks") == listed_by(closing.int_at("id"), admin()).size
  tags_on_list(closing.int_at("id"))
}

test "a written-off sack that had a count at its first closing is listed once it loses that" {
  with_network(net => {
    load = net.haul([(net.ann, "A-1", 100)])
    _ = write_off_sack(1)
    expect net.count(load, "r1", none, 80) == "only_missing_sack"
    expect next_list() == ""
    expect net.ann.settlement(1)
      == Settled { advanced: 1250, credited: 2000, deducted: 1250, payout: 2000 }

    _ = release_count(1)
    expect next_list() == "A-1 written off"
    expect net.ann.settlement(2) == Settled { credited: -2000, debt_after: 2000 }
    expect next_list() == ""
    expect tags_on_list(1) == ""
  })
}

test "a written-off sack is listed again when it loses a count, unless it has another by then" {
  with_network(net => {
    load = net.haul([(net.ann, "A-1", 100)])
    _ = write_off_sack(1)
    expect [next_list(), next_list()] == ["A-1 written off", ""]

    _ = (net.count(load, "r1", "A-1", 80), void_count(1))
    expect net.count(load, "r2", "A-1", 90) == "tag"
    expect next_list() == ""

    _ = void_count(2)
    expect [next_list(), next_list()] == ["A-1 written off", ""]
  })
}

test "a written-off sack is listed again when its tag takes back a count that was paid" {
  with_network(net => {
    load = net.haul([(net.ann, "A-1", 40)])
    _ = write_off_sack(1)
    expect next_list() == "A-1 written off" and net.ann.payout(1) == 0
    expect net.count(load, "torn", none, 90) == "only_missing_sack"
    expect next_list() == "" and net.ann.payout(2) == 2_250

    _ = net.count(net.haul([]), "tagged", "A-1", 40)
    expect next_list() == "A-1 written off"
    expect net.ann.settlement(3) == Settled { credited: -2_250, debt_after: 2_250 }
    expect next_list() == ""
    expect net.ann.entries() == "advance 500, deduction -500, credit 2250, reversal -2250"
  })
}

test "a list says whether each sack's load was finished at that closing" {
  with_network(net => {
    load = net.haul([(net.ann, "A-1", 100), (net.ann, "A-2", 100)])
    _ = (net.haul([(net.bo, "B-1", 100)]), write_off_sack(2), close_books())
    _ = (net.center.finish(load), net.count(load, "r1", "A-2", 90))
    _ = (void_count(1), close_books())
    expect finished_on_list(1) == "1 false, 2 false, 3 false"
    expect finished_on_list(2) == "1 true, 2 true, 3 false"
  })
}

test "closings that race each other and a count pay everything once" {
  with_network(net => {
    load = net.haul([(net.ann, "A-1", 100)])
    simulate(only: [], () => {
      _ = tasks.map_index(3, i => {
        if i == 1 {
          expect net.count(load, "r1", "A-1", 90) == "tag"
        } else {
          expect close_books().status() == 201
        }
      })
    })

    expect close_books().int_at("id") == 3
    expect [1, 2, 3].sum(id => net.ann.settlement(id)?.payout else 0) == 2250
  })
}

test "a closing that's retried after any failure is done once" {
  with_network(net => {
    _ = net.count(net.haul([(net.ann, "A-1", 100)]), "r1", "A-1", 90)
    operator = admin().with_header("idempotency-key", "march")
    _ = simulate(() => operator.post("/closings", ""))
    expect operator.post("/closings", "").int_at("payout_cents") == 2250
    expect admin().get("/closings").int_at("items.size") == 1
  })
}
