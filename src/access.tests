import keys
import server/access_test { Customer }
import server/request_search
import server/scenarios
import ./harness { Network, add_party, admin, assign_count, close_books, with_server }

with scenarios, Keys, keys.KeyChecks = harness.secrets()

fn with_container_types(scene: fn()) {
  with_server(() => {
    harness.add_container_types()
    scene()
  })
}

// A customer here is a shop with a driver, a center and a producer that deal with no one else.
fn set_up_customer(name: Str) -> Customer {
  (shop, producer) = (add_party("{name} shop", :shop), add_party("{name} producer", :producer))
  (driver, center) = (add_party("{name} driver", :driver), add_party("{name} center", :center))
  net = Network { ann: shop, bo: shop, driver, center, cola: producer, beer: producer }
  tags = [1, 2, 3, 4, 5].map(n => "{name.upper_ascii()}-{n}")

  load = net.haul([(shop, tags[0], 100), (shop, tags[1], 100), (shop, tags[2], 100)])
  _ = net.count(load, "{name} 1", tags[0], 90)
  untagged = center.report(load, "{name} 2", none, [(producer.id, harness.can, 80)]).int_at("id")
  sack = shop.client.get("/sacks?tag={tags[1]}").int_at("items.0.id")
  _ = (assign_count(untagged, sack), admin().delete("/counts/{untagged}/assignment"))
  _ = admin().post("/sacks/{sack}/write-off", "")

  // One sack is withdrawn, one waits in the shop, and one is on a load that's still open.
  _ = shop.client.delete("/sacks/{shop.declare(tags[3], 10).int_at("id")}")
  _ = (shop.declare(tags[3], 10), shop.declare(tags[4], 10))
  _ = driver.pick_up(net.open_load(), shop, tags[4])
  _ = close_books()
  Customer {
    people: [shop.client, driver.client, center.client, producer.client],
    staff: [admin()],
    staff_only: [
      "/accounts/:id/token",
      "POST /accounts",
      "POST /container-types",
      "/closings",
      "/counts/:id/assignment",
      "/counts/:id/candidates",
      "/counts/:id/void",
      "/sacks/:id/write-off",
    ],
    refused: [
      (shop.client, "/loads/*"),
      (shop.client, "/invoices/*"),
      (driver.client, "/* except /loads/* /accounts /container-types"),
      (center.client, "/* except /loads/* /counts/* /accounts /container-types"),
      (producer.client, "/* except /invoices/* /accounts /container-types"),
    ],
  }
}

test "each route keeps the parties apart" {
  set_time_limit(5m)
  access_test.run(with_container_types, set_up_customer, [
    :shared("/container-types"),

    // There's one network. Everyone has the same closings, any driver may go to any center, and any
    // center may find any producer's containers.
    :shared_input("GET /closings/:id/uncounted-sacks", "id"),
    :shared_input("POST /loads", "center_id"),
    :shared_input("POST /loads/:id/counts", "producer_id"),
  ])
}

// Each seed takes about 25 seconds, so all 128 would take most of an hour.
type FewSeeds = request_search.Seed where it < 8

test "no sequence of requests breaks a rule of the database, or gets a 500" (seed: FewSeeds) {
  set_time_limit(5m)
  request_search.run(with_container_types, seed, set_up_customer, requests: 300)
}

// The tests above can't try these, since they only work once or need a second page.
test "a sack is only withdrawn by its shop or an operator, and only picked up by a driver" {
  harness.with_network(net => {
    _ = net.ann.declare("A-1", 10)
    for other in [net.driver, net.center, net.cola] {
      expect other.client.delete("/sacks/1").status() == 403
    }

    expect net.ann.pick_up(net.open_load(), net.ann, "A-1").status() == 403
    expect admin().delete("/sacks/1").status() == 204
  })
}

test "an operator's cursor shows a shop nothing of another's" {
  harness.with_network(net => {
    load = net.haul([(net.ann, "A-1", 10), (net.ann, "A-2", 10), (net.ann, "A-3", 10)])
    _ = (
      net.count(load, "r1", "A-1", 10),
      close_books(),
      net.count(load, "r2", "A-2", 10),
      close_books(),
    )
    for path in ["/sacks", "/counts", "/entries", "/settlements", "/closings/1/uncounted-sacks"] {
      second_page = "{path}?after={admin().get("{path}?limit=1").text_at("next")}"
      expect net.ann.client.get(second_page).int_at("items.size") > 0
      expect net.bo.client.get(second_page).int_at("items.size") == 0
    }
  })
}
