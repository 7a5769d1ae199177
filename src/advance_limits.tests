import keys
import server/scenarios
import ./harness { admin, close_books, set_limit, with_network }

with scenarios, Keys, keys.KeyChecks = harness.secrets()

// Ann and Bo are accounts 2 and 3.
const anns_limit: Str = "/accounts/2/advance-limit"

test "only an operator or the shop itself reads its limit" {
  with_network(net => {
    for reader in [net.ann.client, admin()] {
      expect reader.get(anns_limit).body
        == `{"shop_id":2,"limit_cents":100000,"outstanding_cents":0}`
    }

    (hers, unknown) =
      (net.bo.client.get(anns_limit), net.bo.client.get("/accounts/99/advance-limit"))
    expect (hers.status(), unknown.status()) == (404, 404) and hers.body == unknown.body
    for other in [net.driver, net.center, net.cola] {
      for id in [net.ann.id, other.id, 99] {
        expect other.client.get("/accounts/{id}/advance-limit").status() == 403
      }
    }
  })
}

test "only an operator sets a limit, to a whole number from 0 to 100,000,000" {
  with_network(net => {
    for other in [net.ann, net.bo, net.driver, net.center, net.cola] {
      expect other.client.post(anns_limit, `{"limit_cents":5}`).status() == 403
    }

    for wrong in ["-1", "2.5", "100000001", "99999999999999999999", `"5"`, "null", "true"] {
      expect admin().post(anns_limit, "\{\"limit_cents\":{wrong}}").status() == 400
    }

    expect admin().post(anns_limit, `{}`).status() == 400
    expect net.ann.limit() == (100_000, 0)

    for cents in [0, 100_000_000] {
      reply = set_limit(net.ann, cents)
      expect reply.status() == 200 and reply.body == admin().get(anns_limit).body
      expect (net.ann.limit(), net.bo.limit()) == ((cents, 0), (100_000, 0))
    }
  })
}

test "an account that isn't a shop has no limit" {
  with_network(net => {
    for id in [1, net.driver.id, net.center.id, net.cola.id, 99] {
      expect admin().get("/accounts/{id}/advance-limit").status() == 404
      expect admin().post("/accounts/{id}/advance-limit", `{"limit_cents":5}`).status() == 404
    }
  })
}

test "an advance is outstanding until it's deducted, paid or not, and a debt never is" {
  with_network(net => {
    load = net.haul([(net.ann, "A-1", 100), (net.ann, "A-2", 40), (net.bo, "B-1", 8)])
    expect (net.ann.limit(), net.bo.limit()) == ((100_000, 1750), (100_000, 100))
    _ = close_books()
    expect net.ann.limit() == (100_000, 1750)

    _ = (admin().post("/sacks/1/write-off", ""), close_books())
    expect net.ann.client.get("/settlements").int_at("items.0.debt_after_cents") == 1250
    expect net.ann.limit() == (100_000, 500)

    _ = net.count(load, "r1", "A-2", 40)
    expect net.ann.limit() == (100_000, 0)
  })
}
