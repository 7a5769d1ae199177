import keys
import tasks
import server/scenarios
import ./harness {
  Network, Party, add_party, admin, assign_count, reasons_on, void_count, with_network,
}

with scenarios, Keys, keys.KeyChecks = harness.secrets()

test "a driver records a pickup, which the shop and the center then see" {
  with_network(net => {
    sack = "/sacks/{net.ann.declare("A-1", 100).int_at("id")}"
    load = net.open_load()
    expect net.driver.pick_up(load, net.ann, "A-1").status() == 201
    expect net.ann.client.get(sack).int_at("load_id") == load
    expect net.ann.client.delete(sack).text_at("code") == "already_collected"

    manifest = net.center.client.get("/loads/{load}/pickups")
    expect manifest.text_at("items.0.tag") == "A-1" and not manifest.contains("cents")
    expect add_party("rival", :center).client.get("/loads/{load}/pickups").status() == 404
    expect net.ann.client.get("/loads").status() == 403
  })
}

test "a pickup needs a declared sack, and an open load of the driver's own" {
  with_network(net => {
    _ = net.ann.declare("A-1", 100)
    load = net.open_load()
    expect net.driver.client.post("/loads", "\{\"center_id\":{net.ann.id}}").status() == 400
    expect net.driver.pick_up(load, net.ann, "A-2").text_at("code") == "not_declared"
    expect net.driver.pick_up(load, net.bo, "A-1").text_at("code") == "not_declared"
    expect add_party("dora", :driver).pick_up(load, net.ann, "A-1").status() == 404
    expect net.center.pick_up(load, net.ann, "A-1").status() == 403

    for stranger in [add_party("dan", :driver), add_party("rival", :center)] {
      expect stranger.deliver(load).status() == 404
    }

    delivered = net.driver.deliver(load)
    scenarios.wait(1h)
    expect delivered.status() == 200 and net.center.deliver(load).body == delivered.body
    expect net.driver.pick_up(load, net.ann, "A-1").text_at("code") == "load_delivered"
  })
}

test "a sack goes on one load, even if two take it at once" {
  with_network(net => {
    _ = net.ann.declare("A-1", 100)
    trips = [net.open_load(), net.open_load()]
    statuses = tasks.map_index(2, i => net.driver.pick_up(trips[i], net.ann, "A-1").status())
    expect statuses.sorted() == [201, 409]
  })
}

test "only its center or an operator finishes a load, once it's delivered" {
  with_network(net => {
    (delivered, open) = (net.haul([(net.ann, "A-1", 100)]), net.open_load())
    for other in [net.driver, add_party("dora", :driver), net.ann, net.cola] {
      expect other.finish(delivered).status() == 403
    }

    rival = add_party("rival", :center)
    expect [delivered, open, 9].all(load => rival.finish(load).status() == 404)

    early = net.center.finish(open)
    expect early.status() == 409 and early.text_at("code") == "load_not_delivered"
    expect admin().get("/loads").json_at("items.1.finished_at") == "null"

    finished = admin().post("/loads/{delivered}/finish", "")
    expect finished.status() == 200 and finished.json_at("finished_at") != "null"
    loads = admin().get("/loads")
    expect loads.json_at("items.0.finished_at") == "null"
    expect loads.json_at("items.1") == finished.body
  })
}

test "a finished load keeps its first time, and still takes counts and corrections" {
  with_network(net => {
    load = net.haul([(net.ann, "A-1", 100)])
    finished = net.center.finish(load)
    scenarios.wait(1h)
    expect finished.status() == 200 and net.center.finish(load).body == finished.body
    expect net.count(load, "r1", "A-1", 90) == "tag"
    expect void_count(1).status() == 200
  })
}

// Hauls and counts a sack that's declared as 100 cans, and returns what it was advanced.
fn advance_when_counted_as(net: Network, shop: Party, tag: Str, cans: Int) -> Int {
  _ = net.count(net.haul([(shop, tag, 100)]), tag, tag, cans)
  shop.client.get("/sacks?tag={tag}").int_at("items.0.advance_cents")
}

test "an advance follows the shop's own last ten counted sacks" {
  with_network(net => {
    _ = net.haul([(net.ann, "NEVER-COUNTED", 100)])
    expect advance_when_counted_as(net, net.ann, "SHORT", 10) == 1250

    advances = List.filled_by(11, i => advance_when_counted_as(net, net.ann, "A-{i}", 100))
    expect advances == [250, 1250, 1750, 1937, 2050, 2125, 2178, 2218, 2250, 2275, 2500]
    expect advance_when_counted_as(net, net.bo, "B-1", 100) == 1250
  })
}

test "a held count is no part of a shop's record until an operator assigns it" {
  with_network(net => {
    load = net.haul([(net.ann, "A-1", 40), (net.ann, "A-2", 40), (net.ann, "A-3", 40)])
    for (tag, cans) in [("A-1", 101), ("A-2", 20), ("A-3", 40)] {
      _ = net.count(load, tag, tag, cans)
    }

    expect reasons_on(load) == "over_declared, tag, tag"

    _ = (net.haul([(net.ann, "A-4", 120)]), assign_count(1, 1), net.haul([(net.ann, "A-5", 120)]))
    expect net.ann.advances()[3..] == [1_500, 2_500]
  })
}
