import keys
import server/scenarios { anonymous }
import ./access { Role }
import ./harness { add_party, admin, with_server }

with scenarios, Keys, keys.KeyChecks = harness.secrets()

test "the admin adds an account" {
  with_server(() => {
    kiosk = `{"name":"Kiosk am Eck","role":"shop"}`
    expect anonymous().post("/accounts", kiosk).status() == 401
    expect admin().post("/accounts", kiosk).body == `{"id":2,"name":"Kiosk am Eck","role":"shop"}`
    expect admin().post("/accounts", `{"name":"Bo","role":"baker"}`).status() == 400
  })
}

test "only operators hand out tokens, and a replaced or revoked one stops working" {
  with_server(() => {
    (ann, olga) = (add_party("ann", :shop), add_party("olga", :operator))
    expect ann.client.get("/accounts").status() == 200
    expect ann.client.post("/accounts/{ann.id}/token", "").status() == 403
    expect olga.client.post("/accounts/{ann.id}/token", "").status() == 201
    expect ann.client.get("/accounts").status() == 401
    expect admin().delete("/accounts/{olga.id}/token").status() == 204
    expect olga.client.get("/accounts").status() == 401
  })
}

test "each role sees the accounts that it has to name" {
  with_server(() => {
    parties = Role.all.map(role => add_party(role.name, role))
    expect parties.map(party => party.client.get("/accounts").int_at("items.size"))
      == [1, 3, 2, 1, 6]

    center = parties[Int(Role.center)].client
    expect center.get("/accounts?role=producer").text_at("items.0.name") == "producer"
    expect center.get("/accounts?role=shop").int_at("items.size") == 0
  })
}
