import keys
import server/access_test { Customer }
import server/request_search
import server/scenarios
import ./harness {
  Network, add_party, admin, assign_count, close_books, refusal_of, release_count, with_server,
  write_off_sack,
}

with scenarios, Keys, keys.KeyChecks = harness.secrets()

// The access test knows whose a row is by its id, so each table gets ids of its own.
const separate_ids: Sql = """
  select setval('sack_id_seq', 1000), setval('load_id_seq', 2000), setval('sack_count_id_seq', 3000),
    setval('entry_id_seq', 4000), setval('invoice_id_seq', 5000)
  """

fn with_container_types(scene: fn()) {
  with_server(() => {
    harness.add_container_types()
    expect refusal_of(separate_ids) == ""
    scene()
  })
}

// A customer here is a shop with a driver, a center and a producer that deal with no one else.
fn set_up_customer(name: Str) -> Customer {
  (shop, producer) = (add_party("{name} shop", :shop), add_party("{name} producer", :producer))
  (driver, center) = (add_party("{name} driver", :driver), add_party("{name} center", :center))
  branch = add_party("{name} branch", :shop)
  net = Network { ann: shop, bo: branch, driver, center, cola: producer, beer: producer }
  tags = List.filled_by(8, n => "{name.upper_ascii()}-{n}")

  // The shop's first three sacks fill this limit.
  _ = (harness.set_limit(shop, 3_000), shop.limit())

  // The test repeats the release and the write-off, so both have to work when this is done.
  load = net.haul([(shop, tags[0], 100), (shop, tags[1], 100), (shop, tags[2], 100)])
  _ = net.count(load, "{name} 1", tags[0], 90)
  untagged = center.report(load, "{name} 2", none, [(producer.id, harness.can, 80)]).int_at("id")
  sack = shop.client.get("/sacks?tag={tags[1]}").int_at("items.0.id")
  _ = (assign_count(untagged, sack), release_count(untagged))
  _ = (assign_count(untagged, sack), write_off_sack(sack + 1))
  _ = net.count(load, "{name} 3", "STRAY", 70)
  _ = net.haul([(shop, tags[3], 100), (branch, tags[4], 100)])
  _ = harness.move_sack(sack + 2, load)

  // One sack waits in the shop, one is on a load that's still open, and one will be withdrawn.
  _ = (shop.declare(tags[5], 10), shop.declare(tags[6], 10))
  unwanted = shop.declare(tags[7], 10).int_at("id")
  _ = driver.pick_up(net.open_load(), shop, tags[6])

  // This leaves a load to finish. If the set-up finishes one, the test only tries an open one.
  _ = net.haul([])

  // No money may move after this, or the other customer's closing would settle it.
  closing = close_books().int_at("id")

  // The test only tries a cursor on a route where the set-up has sent one.
  for path in [
    "/sacks",
    "/counts",
    "/entries",
    "/settlements",
    "/closings/{closing}/uncounted-sacks",
  ] {
    _ = shop.client.get("{path}?after={admin().get("{path}?limit=1").text_at("next")}")
  }

  // This only works once, so the others can only try it first if it comes last.
  _ = shop.client.delete("/sacks/{unwanted}")
  Customer {
    people: [shop.client, driver.client, center.client, producer.client],
    staff: [admin()],
    staff_only: [
      "/accounts/:id/token",
      "POST /accounts",
      "POST /accounts/:id/advance-limit",
      "POST /container-types",
      "/closings",
      "/counts/:id/assignment",
      "/counts/:id/candidates",
      "/counts/:id/void",
      "/sacks/:id/move",
      "/sacks/:id/write-off",
    ],
    refused: [
      (shop.client, "/loads/*"),
      (shop.client, "/invoices/*"),
      (driver.client, "/* except /loads/* /accounts /container-types"),
      (driver.client, "/loads/:id/finish"),
      (center.client, "/* except /loads/* /counts/* /accounts /container-types"),
      (producer.client, "/* except /invoices/* /accounts /container-types"),
    ],
  }
}

test "each route keeps the parties apart" {
  set_time_limit(5m)
  access_test.run(with_container_types, set_up_customer, [
    :shared("/container-types"),

    // There's one network. Everyone has the same closings, any driver may go to any center, and any
    // center may find any producer's containers.
    :shared_input("GET /closings/:id/uncounted-sacks", "id"),
    :shared_input("POST /loads", "center_id"),
    :shared_input("POST /loads/:id/counts", "producer_id"),

    // It can't make up a tag that's both valid and new. The scene on declarations, below, stands
    // in.
    :untested("POST /sacks"),
  ])
}

// Each seed takes about 25 seconds, so all 128 would take most of an hour.
type FewSeeds = request_search.Seed where it < 8

test "no sequence of requests breaks a rule of the database, or gets a 500" (seed: FewSeeds) {
  set_time_limit(5m)
  request_search.run(with_container_types, seed, set_up_customer, requests: 300)
}

test "only a shop declares a sack, and only as its own" {
  harness.with_network(net => {
    body = `{"tag":"A-1","contents":[{"container_type_id":1,"quantity":10}]}`
    expect scenarios.anonymous().post("/sacks", body).status() == 401
    expect harness.with_token("forger", "0".repeat(64)).post("/sacks", body).status() == 401
    for other in [net.driver.client, net.center.client, net.cola.client, admin()] {
      expect other.post("/sacks", body).status() == 403
    }

    for_bo = body.replace(`{"tag"`, "\{\"shop_id\":{net.bo.id},\"tag\"")
    expect net.ann.client.post("/sacks", for_bo).status() == 400

    sack = net.ann.client.with_header("idempotency-key", "1").post("/sacks", body)
    expect sack.int_at("shop_id") == net.ann.id

    // Neither her tag nor her key lets Bo see her sack or replace it.
    for bo in [net.bo.client, net.bo.client.with_header("idempotency-key", "1")] {
      expect bo.post("/sacks", body).body
        == `{"error":"That tag has been used.","code":"tag_taken"}`
    }

    expect admin().get("/sacks").json_at("items") == "[{sack.body}]"
  })
}

// The generated tests can't try all of this, since these requests only work once.
test "a sack is only withdrawn by its shop or an operator, and only picked up by a driver" {
  harness.with_network(net => {
    _ = net.ann.declare("A-1", 10)
    for other in [net.driver, net.center, net.cola] {
      expect other.client.delete("/sacks/1").status() == 403
    }

    expect net.ann.pick_up(net.open_load(), net.ann, "A-1").status() == 403
    expect admin().delete("/sacks/1").status() == 204
  })
}

test "an operator's cursor shows a shop nothing of another's" {
  harness.with_network(net => {
    load = net.haul([(net.ann, "A-1", 10), (net.ann, "A-2", 10), (net.ann, "A-3", 10)])
    _ = (
      net.count(load, "r1", "A-1", 10),
      close_books(),
      net.count(load, "r2", "A-2", 10),
      close_books(),
    )
    for path in ["/sacks", "/counts", "/entries", "/settlements", "/closings/1/uncounted-sacks"] {
      second_page = "{path}?after={admin().get("{path}?limit=1").text_at("next")}"
      expect net.ann.client.get(second_page).int_at("items.size") > 0
      expect net.bo.client.get(second_page).int_at("items.size") == 0
    }
  })
}
