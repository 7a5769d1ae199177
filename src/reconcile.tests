import keys
import tasks
import server/scenarios
import ./harness { reasons_on, with_network }

with scenarios, Keys, keys.KeyChecks = harness.secrets()

test "an untagged sack goes to its load's only missing sack, whatever other loads miss" {
  with_network(net => {
    _ = net.haul([(net.bo, "B-1", 100)])
    expect net.count(net.haul([(net.ann, "A-1", 100)]), "r1", none, 90) == "only_missing_sack"
    expect net.ann.entries() == "advance 1250, credit 2250, deduction -1250"
    expect net.bo.entries() == "advance 1250"
  })
}

test "an untagged sack waits until the other candidates have been counted" {
  with_network(net => {
    load = net.haul([(net.ann, "A-1", 100), (net.bo, "B-1", 10), (net.bo, "B-2", 10)])
    expect net.count(load, "r1", none, 100) == "untagged"
    _ = net.count(load, "r2", "B-1", 10)
    expect net.ann.entries() == "advance 1250"

    _ = net.count(load, "r3", "B-2", 10)
    expect reasons_on(load) == "only_missing_sack, tag, tag"
    expect net.ann.entries() == "advance 1250, credit 2500, deduction -1250"
  })
}

test "when two counts could be the one missing sack, neither is assigned" {
  with_network(net => {
    load = net.haul([(net.ann, "A-1", 100), (net.bo, "B-1", 100)])
    _ = net.count(load, "r1", none, 100)
    _ = net.count(load, "r2", each<Str?>(none, "MISREAD"), 100)
    _ = net.count(load, "r3", "B-1", 100)
    expect net.ann.entries() == "advance 1250"
  })
}

test "a sack whose tag was read on another load isn't the untagged one" {
  with_network(net => {
    (first, second) = (net.haul([(net.ann, "A-1", 100)]), net.haul([]))
    expect net.count(second, "r1", "A-1", 100) == "tag_not_on_load"
    expect net.count(first, "r2", none, 40) == "untagged"
    expect net.ann.entries() == "advance 1250"
  })
}

test "a tag that turns up later displaces the untagged sack, with no second deduction" {
  with_network(net => {
    load = net.haul([(net.ann, "A-1", 100)])
    _ = net.count(load, "r1", none, 40)
    _ = net.count(load, "r2", "A-1", 100)
    expect reasons_on(load) == "displaced, tag"
    expect net.ann.entries()
      == "advance 1250, credit 1000, deduction -1250, reversal -1000, credit 2500"
  })
}

test "counts that arrive together still narrow the load down" {
  with_network(net => {
    load = net.haul([(net.ann, "A-1", 100), (net.bo, "B-1", 10), (net.bo, "B-2", 10)])
    tags: List<Text?> = [none, "B-1", "B-2"]
    _ = tasks.map_index(3, i => net.count(load, "r{i}", tags[i], 50 + i))
    expect net.ann.entries() == "advance 1250, credit 1250, deduction -1250"
  })
}

test "a pickup that races the delivery and an untagged count is a candidate, or is refused" {
  with_network(net => {
    load = net.open_load()
    _ = (
      net.ann.declare("A-1", 100),
      net.bo.declare("B-1", 100),
      net.driver.pick_up(load, net.ann, "A-1"),
    )
    var outcomes = List<Text>()
    simulate(only: [], () => {
      outcomes = tasks.map_index(2, i => {
        if i == 0 { return "{net.driver.pick_up(load, net.bo, "B-1").status()}" }
        _ = net.center.deliver(load)
        net.count(load, "r1", none, 90)
      })
    })

    expect outcomes.join(" ") is "201 untagged" | "409 only_missing_sack"
  })
}
