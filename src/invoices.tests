import keys
import server/scenarios
import ./harness { assign_count, bottle, can, close_books, release_count, void_count, with_network }

with scenarios, Keys, keys.KeyChecks = harness.secrets()

test "each producer is billed for its own containers, at the deposit that the shops got" {
  with_network(net => {
    load = net.haul([(net.ann, "A-1", 100), (net.bo, "B-1", 100)])
    _ = net.center.report(load, "r1", "A-1", [(net.cola.id, can, 60), (net.beer.id, can, 30)])
    _ = net.center.report(load, "r2", "B-1", [(net.cola.id, can, 40), (net.cola.id, bottle, 5)])
    closing = close_books()
    expect closing.int_at("credited_cents") == 3290 and closing.int_at("billed_cents") == 3290

    invoice = net.cola.client.get("/invoices/1")
    expect invoice.int_at("total_cents") == 2540
    expect invoice.json_at("lines.0")
      == `{"container_type_id":1,"quantity":100,"deposit_cents":25,"cents":2500}`
    expect invoice.json_at("lines.1")
      == `{"container_type_id":2,"quantity":5,"deposit_cents":8,"cents":40}`
    expect net.beer.client.get("/invoices").int_at("items.0.total_cents") == 750
    expect net.beer.client.get("/invoices/1").status() == 404
    expect net.ann.client.get("/invoices").status() == 403
  })
}

test "a held count is billed when it's matched, and only once if it moves to another shop" {
  with_network(net => {
    _ = net.count(net.haul([(net.ann, "A-1", 100), (net.bo, "B-1", 100)]), "r1", none, 80)
    expect close_books().int_at("billed_cents") == 0
    _ = assign_count(1, 1)
    expect close_books().int_at("billed_cents") == 2000
    _ = (release_count(1), assign_count(1, 2), close_books())
    expect net.cola.client.get("/invoices").int_at("items.size") == 1
  })
}

test "voiding a billed count leaves its invoice alone, and makes a credit note" {
  with_network(net => {
    _ = (net.count(net.haul([(net.ann, "A-1", 100)]), "r1", "A-1", 80), close_books())
    before = net.cola.client.get("/invoices/1").body
    _ = (void_count(1), close_books())
    expect net.cola.client.get("/invoices/1").body == before
    expect net.cola.client.get("/invoices/2").int_at("lines.0.quantity") == -80
    expect net.cola.client.get("/invoices?closing_id=2").int_at("items.0.total_cents") == -2000
  })
}
