import keys
import tasks
import server/scenarios { Call, Reply, anonymous, wait }
import server/test_db
import ./access { Role }
import ./harness { add_party, admin, hold_books, with_server }

with scenarios, Keys, keys.KeyChecks = harness.secrets()

test "the admin adds an account" {
  with_server(() => {
    kiosk = `{"name":"Kiosk am Eck","role":"shop"}`
    expect anonymous().post("/accounts", kiosk).status() == 401
    expect admin().post("/accounts", kiosk).body == `{"id":2,"name":"Kiosk am Eck","role":"shop"}`
    expect admin().post("/accounts", `{"name":"Bo","role":"baker"}`).status() == 400
  })
}

test "only operators hand out tokens, and a replaced or revoked one stops working" {
  with_server(() => {
    (ann, olga) = (add_party("ann", :shop), add_party("olga", :operator))
    expect ann.client.get("/accounts").status() == 200
    expect ann.client.post("/accounts/{ann.id}/token", "").status() == 403
    expect olga.client.post("/accounts/{ann.id}/token", "").status() == 201
    expect ann.client.get("/accounts").status() == 401
    expect admin().delete("/accounts/{olga.id}/token").status() == 204
    expect olga.client.get("/accounts").status() == 401
  })
}

test "the admin's token is a setting, so revoking or replacing it is refused" {
  with_server(() => {
    olga = add_party("olga", :operator).client
    for reply in [olga.delete("/accounts/1/token"), olga.post("/accounts/1/token", "")] {
      expect reply.status() == 409 and reply.text_at("code") == "token_is_a_setting"
    }
  })
}

test "any account's token stops working just if its revocation or replacement succeeds" {
  ending = each("DELETE", "POST")
  with_server(() => {
    for party in Role.all.map(role => add_party(role.name, role))
        + [harness.Party { id: 1, client: admin() }] {
      has_ended = admin().call(ending, "/accounts/{party.id}/token", "").status() is 201 | 204
      expect party.client.get("/accounts").status() == if has_ended { 401 } else { 200 }
    }
  })
}

// Holds up writes, so that both requests are signed in before the first is saved.
fn overlap(first: Call, second: Call) -> (Reply, Reply) {
  (_, early, late) = tasks.all(
    () => hold_books(900ms),
    () => {
      wait(300ms)
      first.send()
    },
    () => {
      wait(600ms)
      second.send()
    },
  )
  (early, late)
}

test "an operator who renews her own token as it's revoked is left with none" {
  with_server(() => {
    olga = add_party("olga", :operator)
    path = "/accounts/{olga.id}/token"
    (revoked, renewed) =
      overlap(admin().new_request("DELETE", path, ""), olga.client.new_request("POST", path, ""))
    expect test_db.rows("select id from account where token_hash is not null").is_empty()
    expect (revoked.status(), renewed.status()) == (204, 401)
  })
}

// Who may send each write, and its body. Ann and the center are accounts 2 and 5.
fn sample_write(route: Str) -> (Role, Text) {
  match route {
    "POST /accounts" => (:operator, `{"name":"spare","role":"operator"}`)
    "POST /accounts/:id/advance-limit" => (:operator, `{"limit_cents":0}`)
    "POST /container-types" => (:operator, `{"name":"crate","deposit_cents":150}`)
    "POST /counts/:id/assignment" => (:operator, `{"sack_id":1}`)
    "POST /sacks" => (:shop, `{"tag":"NEW","contents":[{"container_type_id":1,"quantity":1}]}`)
    "POST /sacks/:id/move" => (:operator, `{"load_id":1}`)
    "POST /loads" => (:driver, `{"center_id":5}`)
    "POST /loads/:id/pickups" => (:driver, `{"shop_id":2,"tag":"A-1"}`)
    "POST /loads/:id/counts" => (:center, `{"reference":"r1","tag":null,"lines":[]}`)
    else => (:operator, "")
  }
}

test "every write is refused if its token is revoked or replaced while it waits" {
  ending = each("DELETE", "POST")
  harness.with_network(_ => {
    writes = scenarios.served_routes().filter(((method, _)) => method != "GET")
    expect not writes.is_empty()
    for (method, pattern) in writes {
      (role, body) = sample_write("{method} {pattern}")
      leaver = add_party("leaver", role)
      (_, reply) = overlap(
        admin().new_request(ending, "/accounts/{leaver.id}/token", ""),
        leaver.client.new_request(method, pattern.replace(":id", "2"), body),
      )
      expect (method, pattern, reply.status()) == (method, pattern, 401)
    }
  })
}

test "each role sees the accounts that it has to name" {
  with_server(() => {
    parties = Role.all.map(role => add_party(role.name, role))
    expect parties.map(party => party.client.get("/accounts").int_at("items.size"))
      == [1, 3, 2, 1, 6]

    center = parties[Int(Role.center)].client
    expect center.get("/accounts?role=producer").text_at("items.0.name") == "producer"
    expect center.get("/accounts?role=shop").int_at("items.size") == 0
  })
}
