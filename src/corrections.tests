import keys
import tasks
import server/scenarios
import ./harness { admin, assign_count, reasons_on, with_network }

with scenarios, Keys, keys.KeyChecks = harness.secrets()

// Sacks and counts are numbered from 1, in the order they were made.

test "an operator assigns one of two untagged sacks, which settles the other" {
  with_network(net => {
    load = net.haul([(net.ann, "A-1", 100), (net.bo, "B-1", 40), (net.bo, "B-2", 10)])
    _ = (
      net.count(load, "r1", none, 98),
      net.count(load, "r2", none, 40),
      net.count(load, "r3", "B-2", 10),
    )
    candidates = admin().get("/counts/1/candidates")
    expect candidates.int_at("items.size") == 2 and not candidates.contains("B-2")

    expect net.center.client.post("/counts/1/assignment", `{"sack_id":1}`).status() == 403
    expect assign_count(1, 3).text_at("code") == "already_counted"
    expect assign_count(1, 9).text_at("code") == "unknown_sack"
    expect assign_count(1, 1).int_at("sack_id") == 1
    expect assign_count(1, 2).text_at("code") == "not_held"
    expect reasons_on(load) == "operator, only_missing_sack, tag"
  })
}

test "assigning a sack that rode on another truck narrows its own load down" {
  with_network(net => {
    (first, second) = (net.haul([(net.ann, "A-1", 100), (net.bo, "B-1", 40)]), net.haul([]))
    _ = (net.count(first, "r1", none, 40), net.count(second, "r2", "A-1", 100))
    _ = assign_count(2, 1)
    expect net.bo.entries() == "advance 500, credit 1000, deduction -500"
  })
}

test "a sack whose pickup wasn't recorded is credited with no advance, and gets none later" {
  with_network(net => {
    _ = (net.ann.declare("A-1", 100), net.count(net.haul([]), "r1", "A-1", 100), assign_count(1, 1))
    expect net.driver.pick_up(net.open_load(), net.ann, "A-1").text_at("code")
      == "already_collected"
    expect net.ann.entries() == "credit 2500"

    _ = admin().delete("/counts/1/assignment")
    expect net.ann.client.delete("/sacks/1").text_at("code") == "already_collected"
  })
}

test "a sack that was wrongly given a count in its shop is still advanced at its pickup" {
  with_network(net => {
    _ = (net.ann.declare("A-1", 100), net.count(net.haul([]), "r1", none, 40), assign_count(1, 1))
    _ = admin().delete("/counts/1/assignment")
    expect net.driver.pick_up(net.open_load(), net.ann, "A-1").status() == 201
    expect net.ann.entries() == "credit 1000, reversal -1000, advance 1250"
  })
}

test "a released count stays held, even with one sack missing" {
  with_network(net => {
    load = net.haul([(net.ann, "A-1", 100), (net.bo, "B-1", 40)])
    _ = (net.count(load, "r1", none, 40), assign_count(1, 1))
    expect admin().delete("/counts/1/assignment").text_at("status") == "held"
    expect admin().delete("/counts/1/assignment").text_at("code") == "not_matched"

    _ = net.count(load, "r2", "A-1", 100)
    expect reasons_on(load) == "released, tag"
    expect net.ann.entries()
      == "advance 1250, credit 1000, deduction -1250, reversal -1000, credit 2500"
  })
}

test "a voided count is reversed once, and makes way for a recount" {
  with_network(net => {
    load = net.haul([(net.ann, "A-1", 100)])
    _ = net.count(load, "r1", "A-1", 1000)
    for _ in 0..2 {
      expect admin().post("/counts/1/void", "").text_at("status") == "void"
    }

    expect admin().post("/counts/9/void", "").status() == 404
    expect assign_count(1, 1).text_at("code") == "not_held"

    expect net.count(load, "r2", "A-1", 100) == "tag"
    expect net.ann.entries()
      == "advance 1250, credit 25000, deduction -1250, reversal -25000, credit 2500"
  })
}

test "undoing an assignment undoes the automatic match that followed from it" {
  with_network(net => {
    load = net.haul([(net.ann, "A-1", 10), (net.bo, "B-1", 400)])

    // Bo's sack is reported twice. An operator gives him one count, and then voids it as the copy.
    _ = (net.count(load, "r1", none, 400), net.count(load, "r2", none, 400), assign_count(1, 2))
    _ = admin().post("/counts/1/void", "")

    // This is Ann's sack, but nothing says so. Either count could be either sack.
    _ = net.count(load, "r3", none, 10)
    expect reasons_on(load) == "voided, untagged, untagged"
    expect net.ann.entries() == "advance 125, credit 10000, deduction -125, reversal -10000"

    _ = assign_count(2, 2)
    expect reasons_on(load) == "voided, operator, only_missing_sack"
    expect net.ann.client.get("/sacks/1").int_at("counted_cents") == 250
  })
}

test "a written-off sack has its advance deducted, and may still be the untagged one" {
  with_network(net => {
    load = net.haul([(net.ann, "A-1", 100), (net.bo, "B-1", 40)])
    for _ in 0..2 {
      expect admin().post("/sacks/1/write-off", "").text_at("status") == "written_off"
    }

    expect net.ann.client.get("/sacks?status=written_off").int_at("items.size") == 1
    expect net.count(load, "r1", none, 100) == "untagged"

    _ = net.count(load, "r2", "B-1", 40)
    expect net.ann.entries() == "advance 1250, deduction -1250, credit 2500"
    expect admin().post("/sacks/1/write-off", "").text_at("code") == "already_counted"
    _ = net.ann.declare("A-2", 1)
    expect admin().post("/sacks/3/write-off", "").text_at("code") == "not_collected"
  })
}

test "when two operators give one count to two sacks at once, one shop is credited" {
  with_network(net => {
    _ = net.count(net.haul([(net.ann, "A-1", 100), (net.bo, "B-1", 100)]), "r1", none, 100)
    expect tasks.map_index(2, i => assign_count(1, i + 1).status()).sorted() == [200, 409]
    expect [net.ann, net.bo].count(shop => shop.entries().contains("credit")) == 1
  })
}

test "a sack that's counted, written off and closed at once is deducted once, and listed until then" {
  with_network(net => {
    load = net.haul([(net.ann, "A-1", 100)])
    var statuses = List<Int>()
    simulate(only: [], () => {
      statuses = tasks.map_index(3, i => match i {
        0 => net.center.report(load, "r1", "A-1", [(net.cola.id, harness.can, 90)]).status()
        1 => admin().post("/sacks/1/write-off", "").status()
        else => harness.close_books().status()
      })
    })

    // The write-off is refused if the count came first.
    expect (statuses, net.ann.entries()) is (
      [201, 409, 201],
      "advance 1250, credit 2250, deduction -1250",
    ) | ([201, 200, 201], "advance 1250, deduction -1250, credit 2250")

    first = admin().get("/closings")
    expect (first.int_at("items.0.uncounted_sacks"), first.int_at("items.0.credited_cents")) is (
      1,
      0,
    ) | (0, 2250)
  })
}
