import keys
import tasks
import server/scenarios
import ./harness {
  Network, add_party, admin, assign_count, close_books, finished_on_list, loads_on_list, matches_on,
  paid_and_billed, reasons_on, release_count, void_count, with_network, write_off_sack,
}

with scenarios, Keys, keys.KeyChecks = harness.secrets()

// Sacks and counts are numbered from 1, in the order they were made.

fn Network.count_untagged(self, load: Int, counts: [Int]) {
  for cans in counts { expect @count(load, "{cans} cans", none, cans) == "untagged" }
}

// ## The last missing sack

test "an untagged sack goes to its load's only missing sack, whatever other loads miss" {
  with_network(net => {
    _ = net.haul([(net.bo, "B-1", 100)])
    expect net.count(net.haul([(net.ann, "A-1", 100)]), "r1", none, 90) == "only_missing_sack"
    expect net.ann.entries() == "advance 1250, credit 2250, deduction -1250"
    expect net.bo.entries() == "advance 1250"
  })
}

test "an untagged sack waits until the other candidates have been counted" {
  with_network(net => {
    load = net.haul([(net.ann, "A-1", 100), (net.bo, "B-1", 10), (net.bo, "B-2", 10)])
    expect net.count(load, "r1", none, 100) == "untagged"
    _ = net.count(load, "r2", "B-1", 10)
    expect net.ann.entries() == "advance 1250"

    _ = net.count(load, "r3", "B-2", 10)
    expect reasons_on(load) == "only_missing_sack, tag, tag"
    expect net.ann.entries() == "advance 1250, credit 2500, deduction -1250"
  })
}

test "when two counts could be the one missing sack, neither is assigned" {
  with_network(net => {
    load = net.haul([(net.ann, "A-1", 100), (net.bo, "B-1", 100)])
    _ = net.count(load, "r1", none, 100)
    _ = net.count(load, "r2", each<Str?>(none, "MISREAD"), 100)
    _ = net.count(load, "r3", "B-1", 100)
    expect net.ann.entries() == "advance 1250"
  })
}

test "a sack whose tag was read on another load isn't the untagged one" {
  with_network(net => {
    (first, second) = (net.haul([(net.ann, "A-1", 100)]), net.haul([]))
    expect net.count(second, "r1", "A-1", 100) == "tag_not_on_load"
    expect net.count(first, "r2", none, 40) == "untagged"
    expect net.ann.entries() == "advance 1250"
  })
}

// ## Matching by contents

test "finishing a load matches its untagged counts by their contents" {
  with_network(net => {
    (load, shops) = net.haul_from_new_shops([40, 400])
    net.count_untagged(load, [39, 396])
    _ = close_books()
    expect shops.map(shop => shop.payout(1)) == [500, 5_000]
    expect finished_on_list(1) == "1 false, 2 false"
    first_list = admin().get("/closings/1/uncounted-sacks").body

    expect net.center.finish(load).status() == 200
    expect matches_on(load) == "contents 1, contents 2"
    expect close_books().int_at("billed_cents") == 10_875
    expect shops.map(shop => shop.payout(2)) == [475, 4_900]
    expect finished_on_list(2) == ""
    expect admin().get("/closings/1/uncounted-sacks").body == first_list
  })
}

test "a count that fits two sacks holds up both, until an operator assigns it" {
  with_network(net => {
    (load, _) = net.haul_from_new_shops([100, 115, 300])
    net.count_untagged(load, [96, 107, 290])
    _ = net.center.finish(load)
    expect matches_on(load) == "untagged, untagged, contents 3"

    _ = assign_count(2, 2)
    expect matches_on(load) == "contents 1, operator 2, contents 3"
  })
}

test "any held count that fits is a rival, and a written-off sack is a candidate" {
  with_network(net => {
    (load, _) = net.haul_from_new_shops([40, 200, 400])
    net.count_untagged(load, [39, 198])
    _ = (net.count(load, "stray", "STRAY", 42), write_off_sack(2))
    finished = net.center.finish(load)
    expect matches_on(load) == "untagged, contents 2, tag_not_on_load"
    _ = close_books()
    expect finished_on_list(1) == "1 true, 3 true"

    _ = void_count(3)
    expect matches_on(load) == "untagged, contents 2, voided"
    scenarios.wait(1h)
    expect net.center.finish(load).json_at("finished_at") == finished.json_at("finished_at")
    expect matches_on(load) == "contents 1, contents 2, voided"
  })
}

test "a sack whose tag was read gets no count by contents, but still leaves a doubt" {
  with_network(net => {
    (load, _) = net.haul_from_new_shops([100, 115, 300])
    _ = net.count(net.haul([]), "stray", "S-1", 100)
    net.count_untagged(load, [each(96, 107), 290])
    _ = net.center.finish(load)
    expect matches_on(load) == "untagged, contents 3"
  })
}

test "assigning a count from another truck matches by contents on the sack's own load" {
  with_network(net => {
    (load, _) = net.haul_from_new_shops([100, 115, 300])
    net.count_untagged(load, [107])
    _ = (net.center.finish(load), net.count(net.haul([]), "stray", "S-1", 100), assign_count(2, 1))
    expect matches_on(load) == "contents 2"
  })
}

test "a count with no lines goes to the one sack that's small enough to fit it" {
  with_network(net => {
    (load, shops) = net.haul_from_new_shops([5, 6, 400])
    _ = (net.center.finish(load), net.center.report(load, "empty", none, []))
    expect matches_on(load) == "contents 1"
    expect shops[0].entries() == "advance 62, credit 0, deduction -62"
  })
}

// ## The cap on matches

test "a tagged count far above the declaration waits for an operator, and a recount is matched" {
  with_network(net => {
    load = net.haul([(net.ann, "A-1", 100)])
    expect net.count(load, "slip", "A-1", 10_000) == "over_declared"
    expect admin().get("/counts/1").text_at("status") == "held"
    candidates = admin().get("/counts/1/candidates")
    expect candidates.int_at("items.size") == 1 and candidates.int_at("items.0.id") == 1
    expect paid_and_billed() == (1_250, 0)
    expect loads_on_list(1) == "1 on 1"

    _ = net.count(load, "recount", "A-1", 100)
    expect matches_on(load) == "over_declared, tag 1"
    expect paid_and_billed() == (1_250, 2_500)
    expect net.count(load, "second slip", "A-1", 10_000) == "tag_already_counted"
  })
}

test "an untagged count far above the last missing sack's declaration stays held, and is a doubt" {
  with_network(net => {
    load = net.haul([(net.ann, "A-1", 40)])
    net.count_untagged(load, [900, 40])
    _ = net.center.finish(load)
    expect matches_on(load) == "untagged, contents 1"
    expect paid_and_billed() == (1_000, 1_000)
  })
}

test "a count is matched up to twice the declaration and 5 euros, and then only by an operator" {
  with_network(net => {
    shops = List.filled_by(4, i => add_party("shop {i + 1}", :shop))
    loads = List.filled_by(4, i => net.haul([(shops[i], "S-{i + 1}", 40)]))
    expect net.count(loads[0], "r1", "S-1", 100) == "tag"
    expect net.count(loads[1], "r2", none, 100) == "only_missing_sack"
    expect net.count(loads[2], "r3", "S-3", 101) == "over_declared"
    expect net.count(loads[3], "r4", none, 101) == "untagged"

    for id in [3, 4] { expect assign_count(id, id).text_at("reason") == "operator" }
    _ = close_books()
    expect shops.map(shop => shop.payout(1)) == [2_500, 2_500, 2_525, 2_525]
  })
}

test "a count that fits a sack but is worth far more stays held, and is still a rival" {
  with_network(net => {
    (load, _) = net.haul_from_new_shops([40, 400])
    keg = admin().post("/container-types", `{"name":"keg","deposit_cents":3000}`).int_at("id")
    _ = net.center.report(load, "r1", none, [(net.cola.id, harness.can, 40), (net.beer.id, keg, 1)])
    _ = net.center.finish(load)
    expect matches_on(load) == "untagged"
    expect admin().get("/counts/1/candidates").json_at("items.0.fits") == "true"
    expect net.count(load, "r2", none, 40) == "untagged"
  })
}

test "a count that's held as over the declaration leaves a doubt, as any with a tag does" {
  with_network(net => {
    (load, _) = net.haul_from_new_shops([40, 400])
    _ = (net.count(load, "slip", "S-1", 400), net.count(load, "recount", "S-1", 40))
    net.count_untagged(load, [398])
    _ = net.center.finish(load)
    expect matches_on(load) == "over_declared, tag 1, untagged"

    _ = (void_count(1), net.center.finish(load))
    expect matches_on(load) == "voided, tag 1, contents 2"
  })
}

test "the cap on matches goes by deposits, and not by how many containers there are" {
  with_network(net => {
    load = net.open_load()
    for (shop, tag) in [(net.ann, "A-1"), (net.bo, "B-1")] {
      bottles = `[{"container_type_id":2,"quantity":100}]`
      _ = shop.client.post("/sacks", "\{\"tag\":\"{tag}\",\"contents\":{bottles}}")
      _ = net.driver.pick_up(load, shop, tag)
    }

    _ = net.driver.deliver(load)
    expect net.count(load, "r1", "A-1", 84) == "tag"
    _ = close_books()
    expect net.ann.payout(1) == 2_100
    expect net.count(load, "r2", "B-1", 85) == "over_declared"
    expect net.bo.entries() == "advance 400"
  })
}

// ## A tag that displaces a guess

test "a tag that turns up later displaces the untagged sack, with no second deduction" {
  with_network(net => {
    load = net.haul([(net.ann, "A-1", 100)])
    _ = net.count(load, "r1", none, 40)
    _ = net.count(load, "r2", "A-1", 100)
    expect reasons_on(load) == "displaced, tag"
    expect net.ann.entries()
      == "advance 1250, credit 1000, deduction -1250, reversal -1000, credit 2500"
  })
}

test "a tag displaces a match by contents, and the load's other matches stay" {
  with_network(net => {
    (load, shops) = net.haul_from_new_shops([40, 400, 900])
    net.count_untagged(load, [39, 396])
    _ = net.center.finish(load)
    expect matches_on(load) == "contents 1, contents 2"

    _ = net.count(load, "tagged", "S-1", 41)
    expect matches_on(load) == "displaced, contents 2, tag 1"
    _ = void_count(3)
    expect matches_on(load) == "displaced, contents 2, voided"
    expect shops[1].entries() == "advance 5000, credit 9900, deduction -5000"
    expect shops[0].entries()
      == "advance 500, credit 975, deduction -500, reversal -975, credit 1025, reversal -1025"
  })
}

test "displacing either kind of match leaves those that its sack would undo if it went missing" {
  (tag, expected) = each(
    ("S-1", "displaced, contents 2, only_missing_sack 3, tag 1"),
    ("S-3", "contents 1, contents 2, displaced, tag 3"),
  )
  with_network(net => {
    (load, shops) = net.haul_from_new_shops([100, 115, 900])
    _ = net.center.finish(load)

    // The 107 fits the first sack too, but that has a count by then.
    _ = [96, 107, 300].map(cans => net.count(load, "{cans} cans", none, cans))
    expect matches_on(load) == "contents 1, contents 2, only_missing_sack 3"
    _ = net.count(load, "tagged", tag, 100)
    expect matches_on(load) == expected
    expect not shops[1].entries().contains("reversal")
  })
}

test "a sack loses its untagged count when its tag is read on another load" {
  with_network(net => {
    (own, other) = (net.haul([(net.ann, "A-1", 40)]), net.haul([]))
    expect net.count(own, "torn", none, 90) == "only_missing_sack"
    expect net.count(other, "tagged", "A-1", 40) == "tag_not_on_load"
    expect matches_on(own) == "displaced"
    expect paid_and_billed() == (0, 0)
    expect loads_on_list(1) == "1 on 1"

    expect harness.move_sack(1, other).status() == 200
    expect assign_count(2, 1).status() == 200
    expect paid_and_billed() == (1_000, 1_000)
    expect net.ann.entries()
      == "advance 500, credit 2250, deduction -500, reversal -2250, credit 1000"
  })
}

test "an operator's assignment stays wherever the sack's tag is read" {
  with_network(net => {
    (own, other) = (net.haul([(net.ann, "A-1", 40)]), net.haul([]))
    _ = (net.count(own, "torn", none, 90), release_count(1))
    _ = assign_count(1, 1)
    expect net.count(other, "elsewhere", "A-1", 40) == "tag_not_on_load"
    _ = [40, 4_000].map(cans => net.count(own, "{cans} cans", "A-1", cans))
    expect matches_on(own) == "operator 1, tag_already_counted, tag_already_counted"
  })
}

test "a tag that leaves its sack missing undoes the matches that could be that sack" {
  is_on_own_load = each(true, false)
  with_network(net => {
    (load, _) = net.haul_from_new_shops([40, 400, 900])
    net.count_untagged(load, [41, 398, 700])
    _ = net.center.finish(load)
    expect matches_on(load) == "contents 1, contents 2, only_missing_sack 3"

    if is_on_own_load {
      _ = net.count(load, "tagged", "S-1", 4_000)
      expect matches_on(load) == "displaced, contents 2, untagged, over_declared"
    } else {
      expect net.count(net.haul([]), "tagged", "S-1", 40) == "tag_not_on_load"
      expect matches_on(load) == "displaced, contents 2, untagged"
    }
  })
}

test "a tag on another load tries no matches on its sack's load, until that's finished again" {
  with_network(net => {
    (load, _) = net.haul_from_new_shops([40, 400, 900])
    _ = net.center.finish(load)
    expect net.count(load, "torn", none, 41) == "contents"
    expect net.count(load, "stray", "STRAY", 400) == "tag_not_on_load"
    net.count_untagged(load, [398])

    _ = (void_count(2), net.count(net.haul([]), "tagged", "S-1", 40))
    expect matches_on(load) == "displaced, voided, untagged"
    _ = net.center.finish(load)
    expect matches_on(load) == "displaced, voided, contents 2"
  })
}

// ## Undoing guesses when a sack goes missing

test "the last missing sack is tried after contents, and is undone by any missing sack" {
  with_network(net => {
    (load, _) = net.haul_from_new_shops([40, 400])
    net.count_untagged(load, [39, 300])
    _ = net.center.finish(load)
    expect matches_on(load) == "contents 1, only_missing_sack 2"

    _ = release_count(1)
    expect matches_on(load) == "released, untagged"
    _ = net.center.finish(load)
    expect matches_on(load) == "released, untagged"
  })
}

test "a sack that loses its count undoes the matches that fit it, and those that fit their sacks" {
  with_network(net => {
    (load, shops) = net.haul_from_new_shops([100, 115, 130])
    _ = net.count(load, "first", "S-1", 100)
    net.count_untagged(load, [107])
    _ = net.center.finish(load)
    expect matches_on(load) == "tag 1, contents 2"
    expect net.count(load, "late", none, 120) == "contents"
    expect matches_on(load) == "tag 1, contents 2, contents 3"

    _ = void_count(1)
    expect matches_on(load) == "voided, untagged, untagged"
    _ = net.count(load, "recount", "S-1", 100)
    expect matches_on(load) == "voided, untagged, untagged, tag 1"
    expect shops.map(shop => shop.entries()) == [
      "advance 1250, credit 2500, deduction -1250, reversal -2500, credit 2500",
      "advance 1437, credit 2675, deduction -1437, reversal -2675",
      "advance 1625, credit 3000, deduction -1625, reversal -3000",
    ]
  })
}

test "a match by contents outlasts a missing sack that it doesn't fit, and a further count" {
  with_network(net => {
    (load, _) = net.haul_from_new_shops([40, 400, 900])
    net.count_untagged(load, [39, 396])
    _ = (net.center.finish(load), release_count(1))
    net.count_untagged(load, [400])
    expect matches_on(load) == "released, contents 2, untagged"
  })
}

test "a match by contents is undone on the load of the sack that loses a count from another truck" {
  with_network(net => {
    (load, _) = net.haul_from_new_shops([100, 115, 300])
    _ = (net.count(net.haul([]), "stray", none, 100), assign_count(1, 1), net.center.finish(load))
    expect net.count(load, "late", none, 107) == "contents"
    _ = release_count(1)
    expect matches_on(load) == "untagged"
  })
}

// ## Races and retries

test "counts that arrive together still narrow the load down" {
  with_network(net => {
    load = net.haul([(net.ann, "A-1", 100), (net.bo, "B-1", 50), (net.bo, "B-2", 50)])
    tags: List<Text?> = [none, "B-1", "B-2"]
    _ = tasks.map_index(3, i => net.count(load, "r{i}", tags[i], 50 + i))
    expect net.ann.entries() == "advance 1250, credit 1250, deduction -1250"
  })
}

test "a pickup that races the delivery and an untagged count is a candidate, or is refused" {
  with_network(net => {
    load = net.open_load()
    _ = (
      net.ann.declare("A-1", 100),
      net.bo.declare("B-1", 100),
      net.driver.pick_up(load, net.ann, "A-1"),
    )
    var outcomes = List<Text>()
    simulate(only: [], () => {
      outcomes = tasks.map_index(2, i => {
        if i == 0 { return "{net.driver.pick_up(load, net.bo, "B-1").status()}" }
        _ = net.center.deliver(load)
        net.count(load, "r1", none, 90)
      })
    })

    expect outcomes.join(" ") is "201 untagged" | "409 only_missing_sack"
  })
}

test "a tag that's read on another load as an untagged count comes in leaves the sack missing" {
  with_network(net => {
    (own, other) = (net.haul([(net.ann, "A-1", 40)]), net.haul([]))
    simulate(only: [], () => {
      _ = tasks.all(
        () => net.count(own, "torn", none, 90),
        () => net.count(other, "tagged", "A-1", 40),
      )
    })

    expect (matches_on(own), net.ann.entries()) is ("untagged", "advance 500")
      | ("displaced", "advance 500, credit 2250, deduction -500, reversal -2250")
  })
}

test "two finishes that race a late count and a closing match each count once" {
  with_network(net => {
    (load, shops) = net.haul_from_new_shops([40, 400, 900])
    net.count_untagged(load, [39, 396])
    var statuses = List<Int>()
    simulate(only: [], () => {
      statuses = tasks.map_index(4, i => match i {
        0 => net.center.finish(load).status()
        1 => admin().post("/loads/{load}/finish", "").status()
        2 => net.center.report(load, "late", none, [(net.cola.id, harness.can, 41)]).status()
        else => close_books().status()
      })
    })

    // The 41 holds up the 39 if it came before both finishes. Otherwise it's the last sack.
    expect statuses == [200, 200, 201, 201]
    is_held_up = matches_on(load) == "untagged, contents 2, untagged"
    expect is_held_up or matches_on(load) == "contents 1, contents 2, only_missing_sack 3"
    expect shops[0].entries()
      == if is_held_up { "advance 500" } else { "advance 500, credit 975, deduction -500" }
    expect shops[1].entries() == "advance 5000, credit 9900, deduction -5000"

    // The closing either listed every sack on an unfinished load, or paid for the second.
    (paid, listed) = (shops[1].payout(1), finished_on_list(1))
    if listed != "1 false, 2 false, 3 false" {
      expect paid == 9_900
      expect if is_held_up { listed == "1 true, 3 true" } else { listed is "3 true" | "" }
    } else {
      expect paid == 5_000
    }
  })
}

test "a finish that races a void leaves no count with a sack while it fits a missing one" {
  with_network(net => {
    (load, shops) = net.haul_from_new_shops([100, 115, 900])
    _ = (net.count(load, "first", "S-1", 100), net.count(load, "torn", none, 107))
    simulate(only: [], () => {
      (finished, voided) = tasks.all(() => net.center.finish(load), () => void_count(1))
      expect finished.status() == 200 and voided.status() == 200
    })

    expect matches_on(load) == "voided, untagged"
    expect shops[1].entries() is "advance 1437"
      | "advance 1437, credit 2675, deduction -1437, reversal -2675"
  })
}

test "a finish that's retried after any failure credits each sack once" {
  with_network(net => {
    (load, shops) = net.haul_from_new_shops([40, 400])
    net.count_untagged(load, [39, 396])
    _ = simulate(() => net.center.finish(load))
    expect net.center.finish(load).status() == 200
    expect shops.map(shop => shop.entries())
      == ["advance 500, credit 975, deduction -500", "advance 5000, credit 9900, deduction -5000"]
  })
}
