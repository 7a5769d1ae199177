import keys
import server/scenarios { anonymous }
import ./harness { admin, with_server }

with scenarios, Keys, keys.KeyChecks = harness.secrets()

test "the admin adds an account" {
  with_server(() => {
    kiosk = `{"name":"Kiosk am Eck","role":"shop"}`
    expect anonymous().post("/accounts", kiosk).status() == 401
    expect admin().post("/accounts", kiosk).body == `{"id":2,"name":"Kiosk am Eck","role":"shop"}`
    expect admin().post("/accounts", `{"name":"Bo","role":"baker"}`).status() == 400
  })
}
