import keys
import tasks
import server/scenarios
import ./harness { add_party, admin, bottle, can, with_network }

with scenarios, Keys, keys.KeyChecks = harness.secrets()

test "a count weeks later credits the shop, and deducts its advance" {
  with_network(net => {
    load = net.haul([(net.ann, "A-1", 100)])
    scenarios.wait(scenarios.day * 30)
    count = net.center.report(load, "r1", "A-1", [(net.cola.id, can, 90), (net.beer.id, bottle, 5)])
    expect count.text_at("status") == "matched" and count.int_at("cents") == 2290
    expect net.ann.entries() == "advance 1250, credit 2290, deduction -1250"

    path = "/counts/{count.int_at("id")}"
    expect net.ann.client.get(path).int_at("lines.1.quantity") == 5
    expect net.bo.client.get(path).status() == 404
    expect add_party("rival", :center).client.get(path).status() == 404
  })
}

test "a sack with nothing of value in it is counted as nothing" {
  with_network(net => {
    _ = net.center.report(net.haul([(net.ann, "A-1", 100)]), "r1", "A-1", [])
    expect net.ann.entries() == "advance 1250, credit 0, deduction -1250"
  })
}

test "a count whose tag doesn't fit is kept, and pays nobody" {
  with_network(net => {
    (load, _) = (net.haul([(net.ann, "A-1", 100)]), net.haul([(net.bo, "B-1", 100)]))
    expect net.count(load, "r1", "A-1", 100) == "tag"
    expect net.count(load, "r2", "A-1", 100) == "tag_already_counted"
    expect net.count(load, "r3", "B-1", 100) == "tag_not_on_load"
    expect net.count(load, "r4", "X-9", 100) == "tag_not_on_load"
    expect admin().get("/counts?status=held").int_at("items.size") == 3
    expect net.ann.entries() == "advance 1250, credit 2500, deduction -1250"
    expect net.bo.entries() == "advance 1250"
  })
}

test "a report that makes no sense is refused" {
  with_network(net => {
    (load, cola) = (net.haul([(net.ann, "A-1", 100)]), net.cola.id)
    refusals: List<(List<(Int, Int, Int)>, Text)> = [
      ([(net.ann.id, can, 1)], "unknown_producer"),
      ([(cola, 9, 1)], "unknown_container_type"),
      ([(cola, can, 1), (cola, can, 2)], "repeated_line"),
      ([(cola, can, 10_000), (cola, bottle, 1)], "too_many_containers"),
    ]
    for (lines, code) in refusals {
      expect net.center.report(load, "r1", "A-1", lines).text_at("code") == code
    }

    expect net.center.client.post("/loads/{load}/counts", `{"reference":"r1","lines":[]}`).status()
      == 400
    expect net.center.report(net.open_load(), "r1", none, []).text_at("code")
      == "load_not_delivered"
    expect add_party("rival", :center).report(load, "r1", "A-1", []).status() == 404
    expect net.ann.report(load, "r1", "A-1", []).status() == 403
  })
}

test "a sack that's reported three times at once is credited once" {
  with_network(net => {
    (load, references) = (net.haul([(net.ann, "A-1", 100)]), ["r1", "r1", "r2"])
    replies = tasks.map_index(3, i => net.center.report(load, references[i], "A-1", [
      (net.cola.id, can, 80),
    ]))
    expect replies.map(reply => reply.status()).sorted() == [201, 201, 409]
    expect net.ann.entries() == "advance 1250, credit 2000, deduction -1250"
  })
}
