import keys
import server/scenarios
import ./harness { add_party, admin, with_server }

with scenarios, Keys, keys.KeyChecks = harness.secrets()

const can: Str = `{"name":"can","deposit_cents":25}`

test "an operator adds container types, and everyone lists them" {
  with_server(() => {
    ann = add_party("ann", :shop).client
    expect ann.post("/container-types", can).status() == 403
    expect admin().post("/container-types", can).status() == 201
    expect admin().post("/container-types", can).text_at("code") == "name_taken"
    expect admin().post("/container-types", `{"name":"jar","deposit_cents":0}`).status() == 400
    expect ann.get("/container-types").json_at("items")
      == `[{"id":1,"name":"can","deposit_cents":25}]`
  })
}
