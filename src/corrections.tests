import keys
import tasks
import server/scenarios
import ./harness {
  add_party, admin, assign_count, bottle, can, reasons_on, release_count, void_count, with_network,
  write_off_sack,
}

with scenarios, Keys, keys.KeyChecks = harness.secrets()

// Sacks and counts are numbered from 1, in the order they were made.

test "an operator assigns one of two untagged sacks, which settles the other" {
  with_network(net => {
    load = net.haul([(net.ann, "A-1", 100), (net.bo, "B-1", 40), (net.bo, "B-2", 10)])
    _ = (
      net.count(load, "r1", none, 98),
      net.count(load, "r2", none, 40),
      net.count(load, "r3", "B-2", 10),
    )
    candidates = admin().get("/counts/1/candidates")
    expect candidates.int_at("items.size") == 2 and not candidates.contains("B-2")

    expect net.center.client.post("/counts/1/assignment", `{"sack_id":1}`).status() == 403
    expect assign_count(1, 3).text_at("code") == "already_counted"
    expect assign_count(1, 9).text_at("code") == "unknown_sack"
    expect assign_count(1, 1).int_at("sack_id") == 1
    expect assign_count(1, 2).text_at("code") == "not_held"
    expect reasons_on(load) == "operator, only_missing_sack, tag"
  })
}

test "each candidate says whether the count fits it" {
  with_network(net => {
    cy = add_party("cy", :shop)
    load = net.haul([(net.ann, "A-1", 20), (net.bo, "B-1", 109), (cy, "C-1", 500)])
    _ = admin().post("/container-types", `{"name":"large bottle","deposit_cents":25}`)
    (cola, beer, large_bottle) = (net.cola.id, net.beer.id, 3)

    // Each has a count's lines, and the ids of the sacks that it fits.
    cases: List<(List<(Int, Int, Int)>, List<Int>)> = [
      ([(cola, can, 15)], [1]),
      ([(cola, can, 25)], [1]),
      ([(cola, can, 14)], []),
      ([(cola, can, 26)], []),
      ([(cola, can, 99)], [2]),
      ([(cola, can, 119)], [2]),
      ([(cola, can, 98)], []),
      ([(cola, can, 120)], []),
      ([(cola, can, 300), (beer, can, 200), (beer, bottle, 5)], [3]),
      ([(cola, can, 300), (beer, can, 200), (beer, bottle, 6)], []),
      ([(cola, can, 500), (cola, bottle, 3), (beer, bottle, 3)], []),
      ([(cola, large_bottle, 500)], []),
      ([], []),
    ]
    for i, (lines, fitting) in cases {
      count = net.center.report(load, "r{i}", none, lines).int_at("id")
      page = admin().get("/counts/{count}/candidates")
      for id in 1..=3 {
        expect page.json_at("items.{id - 1}.fits") == "{fitting.has(id)}"
      }
    }

    // The rest of a candidate is the sack, and the list still comes in pages.
    next = admin().get("/counts/5/candidates?limit=1").text_at("next")
    expect admin().get("/counts/5/candidates?limit=1&after={next}").json_at("items.0")
      == admin().get("/sacks/2").body.trim_suffix("}") + `,"fits":true}`
    for other in [net.center, net.bo] {
      expect other.client.get("/counts/5/candidates").status() == 403
    }
  })
}

test "assigning a sack that rode on another truck narrows its own load down" {
  with_network(net => {
    (first, second) = (net.haul([(net.ann, "A-1", 100), (net.bo, "B-1", 40)]), net.haul([]))
    _ = (net.count(first, "r1", none, 40), net.count(second, "r2", "A-1", 100))
    _ = assign_count(2, 1)
    expect net.bo.entries() == "advance 500, credit 1000, deduction -500"
  })
}

test "a sack whose pickup wasn't recorded is credited with no advance, and gets none later" {
  with_network(net => {
    _ = (net.ann.declare("A-1", 100), net.count(net.haul([]), "r1", "A-1", 100), assign_count(1, 1))
    expect net.driver.pick_up(net.open_load(), net.ann, "A-1").text_at("code")
      == "already_collected"
    expect net.ann.entries() == "credit 2500"
  })
}

test "a sack that was wrongly given a count in its shop is still advanced at its pickup" {
  with_network(net => {
    _ = (net.ann.declare("A-1", 100), net.count(net.haul([]), "r1", none, 40), assign_count(1, 1))
    _ = release_count(1)
    expect net.driver.pick_up(net.open_load(), net.ann, "A-1").status() == 201
    expect net.ann.entries() == "credit 1000, reversal -1000, advance 1250"
  })
}

test "a released count stays held, even with one sack missing" {
  with_network(net => {
    load = net.haul([(net.ann, "A-1", 100), (net.bo, "B-1", 40)])
    _ = (net.count(load, "r1", none, 40), assign_count(1, 1))
    expect release_count(1).text_at("status") == "held"
    expect release_count(1).text_at("code") == "not_matched"

    _ = net.count(load, "r2", "A-1", 100)
    expect reasons_on(load) == "released, tag"
    expect net.ann.entries()
      == "advance 1250, credit 1000, deduction -1250, reversal -1000, credit 2500"
  })
}

test "a voided count is reversed once, and makes way for a recount" {
  with_network(net => {
    load = net.haul([(net.ann, "A-1", 100)])
    _ = net.count(load, "r1", "A-1", 200)
    for _ in 0..2 { expect void_count(1).text_at("status") == "void" }

    expect void_count(9).status() == 404
    expect assign_count(1, 1).text_at("code") == "not_held"

    expect net.count(load, "r2", "A-1", 100) == "tag"
    expect net.ann.entries()
      == "advance 1250, credit 5000, deduction -1250, reversal -5000, credit 2500"
  })
}

test "undoing an assignment undoes the automatic match that followed from it" {
  with_network(net => {
    load = net.haul([(net.ann, "A-1", 200), (net.bo, "B-1", 400)])

    // Bo's sack is reported twice. An operator gives him one count, and then voids it as the copy.
    _ = (net.count(load, "r1", none, 400), net.count(load, "r2", none, 400), assign_count(1, 2))
    _ = void_count(1)

    // This is Ann's sack, but nothing says so. Either count could be either sack.
    _ = net.count(load, "r3", none, 200)
    expect reasons_on(load) == "voided, untagged, untagged"
    expect net.ann.entries() == "advance 2500, credit 10000, deduction -2500, reversal -10000"

    _ = assign_count(2, 2)
    expect reasons_on(load) == "voided, operator, only_missing_sack"
    expect net.ann.client.get("/sacks/1").int_at("counted_cents") == 5_000
  })
}

test "a written-off sack has its advance deducted, and may still be the untagged one" {
  with_network(net => {
    load = net.haul([(net.ann, "A-1", 100), (net.bo, "B-1", 40)])
    for _ in 0..2 { expect write_off_sack(1).text_at("status") == "written_off" }

    expect net.ann.client.get("/sacks?status=written_off").int_at("items.size") == 1
    expect net.count(load, "r1", none, 100) == "untagged"

    _ = net.count(load, "r2", "B-1", 40)
    expect net.ann.entries() == "advance 1250, deduction -1250, credit 2500"
    expect write_off_sack(1).text_at("code") == "already_counted"
    _ = net.ann.declare("A-2", 1)
    expect write_off_sack(3).text_at("code") == "not_collected"
  })
}

test "when two operators give one count to two sacks at once, one shop is credited" {
  with_network(net => {
    _ = net.count(net.haul([(net.ann, "A-1", 100), (net.bo, "B-1", 100)]), "r1", none, 100)
    expect tasks.map_index(2, i => assign_count(1, i + 1).status()).sorted() == [200, 409]
    expect [net.ann, net.bo].count(shop => shop.entries().contains("credit")) == 1
  })
}

test "a sack that's counted, written off and closed at once is deducted once, and listed until then" {
  with_network(net => {
    load = net.haul([(net.ann, "A-1", 100)])
    var statuses = List<Int>()
    simulate(only: [], () => {
      statuses = tasks.map_index(3, i => match i {
        0 => net.center.report(load, "r1", "A-1", [(net.cola.id, harness.can, 90)]).status()
        1 => write_off_sack(1).status()
        else => harness.close_books().status()
      })
    })

    // The write-off is refused if the count came first.
    expect (statuses, net.ann.entries()) is (
      [201, 409, 201],
      "advance 1250, credit 2250, deduction -1250",
    ) | ([201, 200, 201], "advance 1250, deduction -1250, credit 2250")

    first = admin().get("/closings")
    expect (first.int_at("items.0.uncounted_sacks"), first.int_at("items.0.credited_cents")) is (
      1,
      0,
    ) | (0, 2250)
  })
}
