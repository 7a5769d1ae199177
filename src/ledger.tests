import keys
import server/scenarios
import ./harness { with_network }

with scenarios, Keys, keys.KeyChecks = harness.secrets()

test "a pickup earns the shop an advance" {
  with_network(net => {
    sack = net.ann.declare("A-1", 100).int_at("id")
    expect net.ann.entries() == ""
    _ = net.driver.pick_up(net.open_load(), net.ann, "A-1")
    expect net.ann.entries() == "advance 1250" and net.bo.entries() == ""
    expect net.ann.client.get("/sacks/{sack}").text_at("advance_status") == "outstanding"
    expect net.driver.client.get("/entries").status() == 403
  })
}
