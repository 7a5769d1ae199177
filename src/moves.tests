// An operator moves a missing sack to the load that it was really on.
import keys
import tasks
import server/scenarios
import ./harness {
  Network, Party, add_party, admin, assign_count, can, close_books, finished_on_list, items_of,
  loads_on_list, matches_on, move_sack, void_count, with_network, write_off_sack,
}

with scenarios, Keys, keys.KeyChecks = harness.secrets()

// Sacks and counts are numbered from 1, in the order they were made.

fn Party.tags_on(self, load: Int) -> Text {
  items_of(@client.get("/loads/{load}/pickups")).map(pickup => pickup.text_at("tag")).join(" ")
}

test "a sack is moved to another driver's load for another center, and counted there" {
  with_network(net => {
    other = Network {
      ..copy net,
      driver: add_party("dora", :driver),
      center: add_party("north", :center),
    }

    (first, second) = (net.haul([(net.ann, "A-1", 100)]), other.open_load())
    before = admin().get("/sacks/1")
    expect before.int_at("advance_cents") == 1250

    scenarios.wait(1h)
    moved = move_sack(1, second)
    expect moved.status() == 200 and moved.int_at("load_id") == second
    expect moved.body == before.body.replace("\"load_id\":{first}", "\"load_id\":{second}")
    expect [other.driver, other.center].map(party => party.tags_on(second)) == ["A-1", "A-1"]
    expect [net.driver, net.center].map(party => party.tags_on(first)) == ["", ""]

    _ = other.driver.deliver(second)
    expect other.count(second, "r1", "A-1", 96) == "tag"
    expect close_books().int_at("payout_cents") == 2400
    expect net.ann.entries() == "advance 1250, credit 2400, deduction -1250"
  })
}

test "each closing lists a moved sack with the load that it was on then" {
  with_network(net => {
    (first, second) = (net.haul([(net.ann, "A-1", 100)]), net.haul([]))
    _ = (close_books(), net.center.finish(second))
    first_list = net.ann.client.get("/closings/1/uncounted-sacks").body
    _ = (move_sack(1, second), close_books(), move_sack(1, first), close_books())
    expect [1, 2, 3].map(id => loads_on_list(id)) == ["1 on 1", "1 on 2", "1 on 1"]
    expect [1, 2, 3].map(id => finished_on_list(id)) == ["1 false", "1 true", "1 false"]
    expect net.ann.client.get("/closings/1/uncounted-sacks").body == first_list
    expect net.ann.settlement(2) is none and net.ann.entries() == "advance 1250"
  })
}

test "a written-off sack that's moved isn't listed again, and is still credited if it turns up" {
  with_network(net => {
    (_, second) = (net.haul([(net.ann, "A-1", 100)]), net.haul([]))
    _ = (write_off_sack(1), close_books())
    expect admin().get("/closings/1/uncounted-sacks").json_at("items.0.is_written_off") == "true"
    expect move_sack(1, second).text_at("status") == "written_off"
    expect close_books().int_at("uncounted_sacks") == 0

    expect net.count(second, "r1", "A-1", 96) == "tag"
    _ = close_books()
    expect net.ann.payout(3) == 2400
    expect net.ann.entries() == "advance 1250, deduction -1250, credit 2400"
  })
}

test "a count that's held with a sack's tag stays held when the sack is moved to its load" {
  with_network(net => {
    (first, second) = (net.haul([(net.ann, "A-1", 100)]), net.haul([]))
    expect net.count(second, "r1", "A-1", 96) == "tag_not_on_load"
    expect admin().get("/counts/1/candidates").int_at("items.size") == 0

    expect move_sack(1, second).status() == 200
    expect matches_on(second) == "tag_not_on_load"
    candidates = admin().get("/counts/1/candidates")
    expect candidates.int_at("items.size") == 1 and candidates.int_at("items.0.id") == 1

    expect net.count(first, "r2", "A-1", 96) == "tag_not_on_load"
    _ = assign_count(1, 1)
    expect matches_on(second) == "operator 1"
  })
}

test "a move gets the first refusal that applies, and changes nothing" {
  with_network(net => {
    (first, second) = (net.haul([(net.ann, "A-1", 100), (net.bo, "B-1", 100)]), net.haul([]))

    // Sack 2 is counted, sack 3 is only declared, and sack 4 is counted with no pickup.
    _ = (net.count(first, "r1", "B-1", 96), net.ann.declare("A-2", 1), net.ann.declare("A-3", 1))
    _ = (net.count(second, "r2", "A-3", 1), assign_count(2, 4))
    before = admin().get("/sacks").body

    for other in [net.ann, net.driver, net.center, net.cola] {
      for sack in [1, 9] {
        expect other.client.post("/sacks/{sack}/move", `{"load_id":2}`).status() == 403
      }
    }

    for load in [second, 9] { expect move_sack(9, load).status() == 404 }
    for (sack, load, expected) in [
      (1, 9, "400 unknown_load"),
      (2, 9, "400 unknown_load"),
      (3, 9, "400 unknown_load"),
      (2, second, "409 already_counted"),
      (2, first, "409 already_counted"),
      (4, first, "409 already_counted"),
      (3, first, "409 not_collected"),
    ] {
      reply = move_sack(sack, load)
      expect "{reply.status()} {reply.text_at("code")}" == expected
    }

    expect admin().get("/sacks").body == before
  })
}

// Gives Bo that many sacks on the load, since so many requests would be slow.
fn Network.fill(self, load: Int, sacks: Int) {
  expect harness.refusal_of("""
    with added as (
      insert into sack (tag, shop_id, contents, declared_cents, load_id, collected_at, advance_status)
      select 'FULL-' || n, {@bo.id}, '[]', 25, {load}, now(), 'outstanding'
      from generate_series(1, {sacks}) n returning *)
    insert into entry (closing_id, shop_id, sack_id, kind, cents)
    select 1, shop_id, id, 'advance', 0 from added
    """)
    == ""
}

test "a full load takes no other load's sack, until one of its own has been moved off" {
  with_network(net => {
    (first, full) = (net.open_load(), net.open_load())
    _ = (net.ann.declare("A-1", 100), net.driver.pick_up(first, net.ann, "A-1"))
    _ = net.ann.declare("A-2", 100)
    net.fill(full, 1_000)

    refused = move_sack(1, full)
    expect refused.status() == 409 and refused.text_at("code") == "load_full"
    expect net.driver.tags_on(first) == "A-1"
    expect move_sack(2, full).text_at("code") == "not_collected"
    expect [move_sack(3, full), move_sack(3, first), move_sack(1, full)].map(
      reply => reply.status()
    ) == [200, 200, 200]
    expect net.driver.pick_up(full, net.ann, "A-2").text_at("code") == "load_full"
  })
}

test "a moved sack undoes its new load's match to the last missing sack" {
  with_network(net => {
    (load, _) = (net.haul([(net.ann, "A-1", 100)]), net.haul([(net.bo, "B-1", 900)]))
    expect net.count(load, "r1", none, 96) == "only_missing_sack"
    expect move_sack(2, load).status() == 200
    expect matches_on(load) == "untagged"
    expect net.ann.entries() == "advance 1250, credit 2400, deduction -1250, reversal -2400"
  })
}

test "a moved sack undoes the matches by contents that fit it, and those that fit their sacks" {
  with_network(net => {
    (load, shops) = net.haul_from_new_shops([115, 130, 400])
    _ = (net.haul([(net.ann, "A-1", 100)]), net.center.finish(load))
    _ = [107, 120, 396].map(cans => net.count(load, "{cans} cans", none, cans))
    expect matches_on(load) == "contents 1, contents 2, contents 3"

    _ = move_sack(4, load)
    expect matches_on(load) == "untagged, untagged, contents 3"
    expect shops.map(shop => shop.entries().contains("reversal")) == [true, true, false]
  })
}

test "moving a sack off a load leaves its untagged count to the last missing sack" {
  with_network(net => {
    (load, _) = net.haul_from_new_shops([40, 400])
    expect net.count(load, "r1", none, 39) == "untagged"
    _ = move_sack(2, net.open_load())
    expect matches_on(load) == "only_missing_sack 1"
  })
}

test "a sack that's moved to a finished load gets the untagged count that fits it" {
  with_network(net => {
    (load, _) = net.haul_from_new_shops([40, 900])
    _ = (net.center.finish(load), net.haul([(net.ann, "A-1", 200)]))
    expect net.count(load, "r1", none, 198) == "untagged"
    moved = move_sack(3, load)
    expect matches_on(load) == "contents 3"
    expect moved.text_at("status") == "counted" and moved.body == admin().get("/sacks/3").body
    expect net.ann.entries() == "advance 2500, credit 4950, deduction -2500"
  })
}

test "a count that a move takes back is tried again, and may go to the moved sack" {
  // The moved sack's cans, and the load's matches afterward.
  (cans, expected) =
    each((300, "contents 2, only_missing_sack 1"), (200, "only_missing_sack 1, contents 2"))
  with_network(net => {
    (load, _) = (net.haul([(net.ann, "A-1", 900)]), net.haul([(net.bo, "B-1", cans)]))
    _ = (
      net.center.finish(load),
      net.count(load, "r1", none, 300),
      net.count(load, "r2", none, 198),
    )
    expect matches_on(load) == "only_missing_sack 1, untagged"
    expect move_sack(2, load).status() == 200
    expect matches_on(load) == expected
  })
}

test "moving a sack to the load that it's on tries no matches" {
  with_network(net => {
    load = net.haul([(net.ann, "A-1", 100)])
    _ = (net.count(load, "r1", "STRAY", 96), net.count(load, "r2", none, 96))
    _ = void_count(1)
    before = admin().get("/sacks/1").body
    expect move_sack(1, load).body == before
    expect matches_on(load) == "voided, untagged"
  })
}

test "a move that races a count and a closing leaves no guess beside the moved sack" {
  with_network(net => {
    (load, _) = (net.haul([(net.ann, "A-1", 100)]), net.haul([(net.bo, "B-1", 100)]))
    simulate(only: [], () => {
      expect tasks.map_index(3, i => match i {
        0 => move_sack(2, load).status()
        1 => net.center.report(load, "r1", none, [(net.cola.id, can, 96)]).status()
        else => close_books().status()
      }) == [200, 201, 201]
    })

    // Ann only has the count at a closing that comes after it, and before the move.
    expect (loads_on_list(1), net.ann.payout(1)) is ("1 on 1, 2 on 1", 1250)
      | ("1 on 1, 2 on 1", 0)
      | ("1 on 1, 2 on 2", 1250)
      | ("2 on 2", 2400)
    expect matches_on(load) == "untagged"
    expect net.bo.entries() == "advance 1250"
  })
}

test "a sack that's moved as its tag is read is counted on one load, and deducted once" {
  with_network(net => {
    (first, second) = (net.haul([(net.ann, "A-1", 100)]), net.haul([]))
    var outcomes = List<Text>()
    simulate(only: [], () => {
      outcomes = tasks.map_index(2, i => {
        if i == 0 { "{move_sack(1, second).status()}" } else { net.count(first, "r1", "A-1", 96) }
      })
    })

    expect (outcomes.join(" "), net.count(second, "r2", "A-1", 96)) is (
      "200 tag_not_on_load",
      "tag",
    ) | ("409 tag", "tag_not_on_load")
    expect net.ann.entries() == "advance 1250, credit 2400, deduction -1250"
  })
}

test "of two moves and a pickup that race for a load's last place, one gets it" {
  with_network(net => {
    _ = (net.haul([(net.ann, "A-1", 100), (net.ann, "A-2", 100)]), net.ann.declare("A-3", 100))
    load = net.open_load()
    net.fill(load, 999)
    statuses = tasks.map_index(3, i => {
      if i < 2 {
        move_sack(i + 1, load).status()
      } else {
        net.driver.pick_up(load, net.ann, "A-3").status()
      }
    })

    expect statuses.sorted() is [200 | 201, 409, 409]
  })
}

test "a move that's retried after any failure is done once" {
  with_network(net => {
    (first, second) = (net.haul([(net.ann, "A-1", 100), (net.bo, "B-1", 40)]), net.haul([]))
    _ = (net.count(first, "r1", none, 40), net.count(second, "r2", none, 96))
    operator = admin().with_header("idempotency-key", "breakdown")
    _ = simulate(() => operator.post("/sacks/1/move", `{"load_id":2}`))
    expect operator.post("/sacks/1/move", `{"load_id":2}`).int_at("count_id") == 2
    expect net.ann.entries() == "advance 1250, credit 2400, deduction -1250"
    expect net.bo.entries() == "advance 500, credit 1000, deduction -500"
  })
}
