import keys
import tasks
import server/scenarios
import ./harness {
  Network, Settled, add_party, admin, close_books, release_count, set_limit, with_network,
  write_off_sack,
}

with scenarios, Keys, keys.KeyChecks = harness.secrets()

// Ann and Bo are accounts 2 and 3.
const anns_limit: Str = "/accounts/2/advance-limit"

test "only an operator or the shop itself reads its limit" {
  with_network(net => {
    for reader in [net.ann.client, admin()] {
      expect reader.get(anns_limit).body
        == `{"shop_id":2,"limit_cents":100000,"outstanding_cents":0}`
    }

    (hers, unknown) =
      (net.bo.client.get(anns_limit), net.bo.client.get("/accounts/99/advance-limit"))
    expect (hers.status(), unknown.status()) == (404, 404) and hers.body == unknown.body
    for other in [net.driver, net.center, net.cola] {
      for id in [net.ann.id, other.id, 99] {
        expect other.client.get("/accounts/{id}/advance-limit").status() == 403
      }
    }
  })
}

test "only an operator sets a limit, to a whole number from 0 to 100,000,000" {
  with_network(net => {
    for other in [net.ann, net.bo, net.driver, net.center, net.cola] {
      expect other.client.post(anns_limit, `{"limit_cents":5}`).status() == 403
    }

    for wrong in ["-1", "2.5", "100000001", "99999999999999999999", `"5"`, "null", "true"] {
      expect admin().post(anns_limit, "\{\"limit_cents\":{wrong}}").status() == 400
    }

    expect admin().post(anns_limit, `{}`).status() == 400
    expect net.ann.limit() == (100_000, 0)

    for cents in [0, 100_000_000] {
      reply = set_limit(net.ann, cents)
      expect reply.status() == 200 and reply.body == admin().get(anns_limit).body
      expect (net.ann.limit(), net.bo.limit()) == ((cents, 0), (100_000, 0))
    }
  })
}

test "an account that isn't a shop has no limit" {
  with_network(net => {
    for id in [1, net.driver.id, net.center.id, net.cola.id, 99] {
      expect admin().get("/accounts/{id}/advance-limit").status() == 404
      expect admin().post("/accounts/{id}/advance-limit", `{"limit_cents":5}`).status() == 404
    }
  })
}

test "an advance is outstanding until it's deducted, paid or not, and a debt never is" {
  with_network(net => {
    load = net.haul([(net.ann, "A-1", 100), (net.ann, "A-2", 40), (net.bo, "B-1", 8)])
    expect (net.ann.limit(), net.bo.limit()) == ((100_000, 1750), (100_000, 100))
    _ = close_books()
    expect net.ann.limit() == (100_000, 1750)

    _ = (write_off_sack(1), close_books())
    expect net.ann.client.get("/settlements").int_at("items.0.debt_after_cents") == 1250
    expect net.ann.limit() == (100_000, 500)

    _ = net.count(load, "r1", "A-2", 40)
    expect net.ann.limit() == (100_000, 0)
  })
}

// ## Pickups

// Hauls some of Ann's sacks, which are tagged NAME-0 and so on. Returns the load's id.
fn Network.haul_many(self, name: Str, sacks: Int, cans: Int) -> Int {
  tags = List.filled_by(sacks, i => "{name}-{i}")
  @haul(tags.map(tag => (@ann, tag[..], cans)))
}

test "three accurate cans earn a shop no more than its limit, even after write-offs" {
  with_network(net => {
    load = net.haul_many("SMALL", 3, 1)
    for i in 0..3 { _ = net.count(load, "r{i}", "SMALL-{i}", 1) }
    expect close_books().int_at("payout_cents") == 75

    _ = net.haul_many("LARGE", 20, 10_000)
    expect net.ann.advances()[3..] == [100_000] + List.filled(19, 0)
    expect close_books().int_at("payout_cents") == 100_000

    for id in 4..24 { expect write_off_sack(id).status() == 200 }

    _ = (net.haul_many("MORE", 40, 10_000), close_books())
    expect net.ann.advances()[23..] == [100_000] + List.filled(39, 0)
    expect net.ann.settlement(3) == Settled { advanced: 100_000, deducted: 100_000 }
  })
}

test "a count makes room for the next pickup, and the shop is still paid what was counted" {
  with_network(net => {
    _ = set_limit(net.ann, 3000)
    first = net.haul_many("A", 3, 100)
    expect net.ann.advances() == [1250, 1250, 500]

    _ = net.count(first, "r0", "A-0", 100)
    expect net.ann.limit() == (3000, 1750)
    second = net.haul([(net.ann, "B", 200)])
    expect net.ann.advances() == [1250, 1250, 500, 1250]

    for i in 1..3 { _ = net.count(first, "r{i}", "A-{i}", 100) }
    _ = net.count(second, "r3", "B", 200)
    expect close_books().int_at("payout_cents") == 12_500
    expect net.ann.limit() == (3000, 0)
  })
}

test "a lowered limit cuts no advance, and a released count restores none" {
  with_network(net => {
    load = net.haul([(net.ann, "A-1", 400)])
    expect set_limit(net.ann, 1000).body
      == `{"shop_id":2,"limit_cents":1000,"outstanding_cents":5000}`
    _ = net.haul([(net.ann, "A-2", 100)])

    _ = (net.count(load, "r1", "A-1", 400), release_count(1))
    expect net.ann.limit() == (1000, 0)
    _ = net.haul([(net.ann, "A-3", 100)])
    expect net.ann.advances() == [5000, 0, 1000]
  })
}

test "ten drivers who collect from a shop at once share its room" {
  set_time_limit(2m)
  with_network(net => {
    _ = set_limit(net.ann, 3000)
    drivers = List.filled_by(10, i => add_party("driver {i}", :driver))
    trips = drivers.map(driver => Network { ..net, driver }.open_load())
    for i in 0..10 { _ = net.ann.declare("A-{i}", 100) }

    simulate(only: [], () => {
      statuses = tasks.map_index(10, i => drivers[i].pick_up(trips[i], net.ann, "A-{i}").status())
      expect statuses == List.filled(10, 201)
    })

    expect net.ann.advances().sorted() == List.filled(7, 0) + [500, 1250, 1250]
  })
}

test "a pickup that races a lower limit falls wholly before or after it" {
  with_network(net => {
    (load, _) = (net.open_load(), net.ann.declare("A-1", 100))
    var outstanding = -1
    simulate(only: [], () => {
      (_, lowered) =
        tasks.all(() => net.driver.pick_up(load, net.ann, "A-1"), () => set_limit(net.ann, 300))
      outstanding = lowered.int_at("outstanding_cents")
    })

    expect (outstanding, net.ann.advances()) is (1250, [1250]) | (0, [300])
  })
}
