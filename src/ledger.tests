import keys
import server/scenarios
import ./harness { refusal_of, with_network }

with scenarios, Keys, keys.KeyChecks = harness.secrets()

test "a pickup earns the shop an advance" {
  with_network(net => {
    sack = net.ann.declare("A-1", 100).int_at("id")
    expect net.ann.entries() == ""
    _ = net.driver.pick_up(net.open_load(), net.ann, "A-1")
    expect net.ann.entries() == "advance 1250" and net.bo.entries() == ""
    expect net.ann.client.get("/sacks/{sack}").text_at("advance_status") == "outstanding"
    expect net.driver.client.get("/entries").status() == 403
  })
}

test "the database refuses entries that don't fit their sack" {
  with_network(net => {
    _ = net.ann.declare("A-1", 100)
    _ = net.driver.pick_up(net.open_load(), net.ann, "A-1")
    add: Sql = "insert into entry (closing_id, shop_id, sack_id, kind, cents) values"
    expect refusal_of("{add} (1, {net.ann.id}, 1, 'advance', 0)").contains("advance_moves_once")
    expect refusal_of("{add} (1, {net.ann.id}, 1, 'deduction', -1250)").contains("sack_adds_up")
    expect harness.refusal_of_all([
      "update sack set advance_status = 'deducted', written_off_in = 1",
      "{add} (1, {net.bo.id}, 1, 'deduction', -1250)",
    ]).contains("entry_is_for_sacks_shop")
    expect refusal_of("update entry set closing_id = 2").contains("entry_is_final")
  })
}
