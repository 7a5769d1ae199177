import keys
import tasks
import server/scenarios
import ./harness {
  Settled, admin, assign_count, close_books, release_count, void_count, with_network,
}

with scenarios, Keys, keys.KeyChecks = harness.secrets()

test "a shop declares a sack, and only it and the operators see it" {
  with_network(net => {
    sack = net.ann.client.post(
      "/sacks",
      """
        \{"tag":"A-1","contents":[\{"container_type_id":1,"quantity":100},\{"container_type_id":2,"quantity":3}]}
        """,
    )
    expect sack.status() == 201 and sack.int_at("declared_cents") == 2524
    expect sack.int_at("contents.1.quantity") == 3

    path = "/sacks/{sack.int_at("id")}"
    expect net.ann.client.get(path).body == sack.body and admin().get(path).body == sack.body
    expect net.bo.client.get(path).status() == 404
    expect net.bo.client.get("/sacks?tag=A-1").int_at("items.size") == 0
    expect net.center.client.get(path).status() == 403
    expect net.driver.declare("D-1", 1).status() == 403
  })
}

test "a declaration that makes no sense is refused" {
  with_network(net => {
    for (contents, code) in [
      (`[]`, "empty_sack"),
      (`[{"container_type_id":9,"quantity":1}]`, "unknown_container_type"),
      (
        `[{"container_type_id":1,"quantity":1},{"container_type_id":1,"quantity":2}]`,
        "repeated_line",
      ),
      (
        `[{"container_type_id":1,"quantity":10000},{"container_type_id":2,"quantity":1}]`,
        "too_many_containers",
      ),
    ] {
      reply = net.ann.client.post("/sacks", `{"tag":"A-1","contents":` + contents + `}`)
      expect reply.status() == 400 and reply.text_at("code") == code
    }

    for tag in ["", "a-1", "A 1", "A".repeat(41)] { expect net.ann.declare(tag, 1).status() == 400 }
    for cans in [-1, 0, 10_001] { expect net.ann.declare("A-1", cans).status() == 400 }
  })
}

test "when two shops declare a tag at once, one gets it" {
  with_network(net => {
    shops = [net.ann, net.bo]
    expect tasks.map_index(2, i => shops[i].declare("A-1", 10).status()).sorted() == [201, 409]
  })
}

test "withdrawing a sack frees its tag" {
  with_network(net => {
    path = "/sacks/{net.ann.declare("A-1", 10).int_at("id")}"
    expect net.bo.client.delete(path).status() == 404
    expect net.ann.client.delete(path).status() == 204
    expect net.bo.declare("A-1", 12).status() == 201
  })
}

test "a sack that was given a count in its shop is withdrawn once that's released" {
  is_by_shop = each(true, false)
  with_network(net => {
    caller = if is_by_shop { net.ann.client } else { admin() }
    _ = (net.ann.declare("A-1", 100), net.count(net.haul([]), "r1", none, 96), assign_count(1, 1))
    expect caller.delete("/sacks/1").text_at("code") == "already_collected"
    expect close_books().int_at("payout_cents") == 2_400

    _ = release_count(1)
    expect caller.delete("/sacks/1").status() == 204
    expect caller.get("/sacks/1").status() == 404 and caller.delete("/sacks/1").status() == 404
    expect caller.get("/sacks").int_at("items.size") == 0
    refused = assign_count(1, 1)
    expect refused.status() == 400 and refused.text_at("code") == "unknown_sack"
    expect net.ann.entries() == "credit 2400, reversal -2400"

    expect close_books().int_at("uncounted_sacks") == 0
    expect net.ann.settlement(2) == Settled { credited: -2_400, debt_after: 2_400 }
    expect net.cola.client.get("/invoices?closing_id=2").int_at("items.0.total_cents") == -2_400

    expect net.ann.declare("A-1", 90).int_at("id") == 2
    expect net.driver.pick_up(net.open_load(), net.ann, "A-1").int_at("id") == 2
    expect net.ann.entries() == "credit 2400, reversal -2400, advance 1125"
  })
}

test "a repeated withdrawal spares a new sack with the same tag, and that tag stays read" {
  with_network(net => {
    _ = (net.ann.declare("A-1", 40), net.count(net.haul([]), "r1", "A-1", 40), void_count(1))
    keyed = net.ann.client.with_header("idempotency-key", "mistyped")
    expect keyed.delete("/sacks/1").status() == 204
    expect net.ann.declare("A-1", 40).int_at("id") == 2
    expect [keyed, net.ann.client].map(client => client.delete("/sacks/1").status()) == [204, 404]
    expect net.ann.client.get("/sacks/2").text_at("status") == "declared"

    load = net.open_load()
    _ = (net.driver.pick_up(load, net.ann, "A-1"), net.driver.deliver(load))
    expect net.count(load, "r2", none, 40) == "untagged"
    expect net.count(load, "r3", "A-1", 40) == "tag"
  })
}

test "a withdrawal that races an assignment leaves no count with a sack that's gone" {
  with_network(net => {
    _ = (net.ann.declare("A-1", 100), net.count(net.haul([]), "r1", none, 96), assign_count(1, 1))
    _ = release_count(1)
    var statuses = List<Int>()
    simulate(only: [], () => {
      statuses = tasks.map_index(3, i => match i {
        0 => net.ann.client.delete("/sacks/1").status()
        1 => assign_count(1, 1).status()
        else => close_books().status()
      })
    })

    expect (statuses, net.ann.entries()) is ([204, 400, 201], "credit 2400, reversal -2400")
      | ([409, 200, 201], "credit 2400, reversal -2400, credit 2400")
  })
}
