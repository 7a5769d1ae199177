// Plays each scene in two worlds that differ only in a secret. The outsiders then call every route,
// and have to be sent the same bytes in both.
import keys
import server/scenarios { TestClient }
import server/two_worlds
import ./harness {
  Network, Party, add_network, assign_count, bottle, can, close_books, release_count, with_server,
  write_off_sack,
}

with scenarios, Keys, keys.KeyChecks = harness.secrets()

fn clients(parties: [Party]) -> List<TestClient> { parties.map(party => party.client) }

// The library can't make this request up, since it only works once.
fn try_to_withdraw(sack_id: Int, parties: [Party]) {
  for party in parties {
    expect party.client.delete("/sacks/{sack_id}").status() is 403 | 404
  }
}

// Gives Bo and both producers something to read. One of Bo's sacks is counted, and one is missing.
fn trade_with_bo(net: Network, name: Str) {
  load = net.haul([(net.bo, "{name}-1", 60), (net.bo, "{name}-2", 70)])
  _ = net.center.report(load, name, "{name}-1", [(net.cola.id, can, 50), (net.beer.id, bottle, 9)])
}

test "no other party can tell what a shop declared or was advanced" {
  set_time_limit(5m)
  two_worlds.run(with_server, worlds => {
    net = add_network()
    outsiders = [net.bo, net.driver, net.center, net.cola]
    _ = worlds.secretly_either(
      owner: net.ann.client,
      outsiders: clients(outsiders),
      () => net.ann.declare("A-1", 100),
      () => net.ann.declare("A-1", 9_000),
    )
    try_to_withdraw(1, outsiders)

    // These refusals need several inputs to agree, so the library wouldn't find them.
    load = net.open_load()
    expect net.bo.declare("A-1", 100).status() == 409
    expect [net.bo, net.ann, net.ann].map(shop => net.driver.pick_up(load, shop, "A-1").status())
      == [409, 201, 409]
    expect net.center.report(load, "r1", "A-1", []).status() == 409
    _ = (net.driver.deliver(load), close_books())

    // Its tag is torn off, and its count fits only one of the declarations. The other ends in debt.
    // Then the tag is read after all, twice.
    expect net.count(load, "r1", none, 100) == "only_missing_sack"
    expect net.count(load, "r2", "A-1", 100) == "tag"
    expect net.count(load, "r3", "A-1", 100) == "tag_already_counted"
    trade_with_bo(net, "B")
    _ = (close_books(), net.haul([(net.ann, "A-2", 100)]), close_books())

    // Her second sack turns out to have been on Bo's load.
    expect harness.move_sack(5, 2).text_at("tag") == "A-2"
  })
}

// Which counts are matched may hint at a declaration (README.md), so these fit the same counts.
test "a match by contents shows no other party what was declared" {
  set_time_limit(5m)
  two_worlds.run(with_server, worlds => {
    net = add_network()
    outsiders = [net.bo, net.driver, net.center, net.cola]
    _ = worlds.secretly_either(
      owner: net.ann.client,
      outsiders: clients(outsiders),
      () => net.ann.declare("A-1", 4_000),
      () => net.ann.declare("A-1", 4_100),
    )
    try_to_withdraw(1, outsiders)

    load = net.open_load()
    _ = (net.bo.declare("B-1", 60), net.bo.declare("B-2", 700))
    for (shop, tag) in [(net.ann, "A-1"), (net.bo, "B-1"), (net.bo, "B-2")] {
      _ = net.driver.pick_up(load, shop, tag)
    }

    _ = (net.driver.deliver(load), net.count(load, "r1", none, 4_050), net.center.finish(load))
    expect net.center.client.get("/counts/1").text_at("reason") == "contents"
    expect net.count(load, "r2", none, 61) == "contents"
    expect net.count(load, "r3", none, 300) == "only_missing_sack"
    _ = (release_count(1), close_books())
  })
}

test "no other party can tell what a shop's limit is, or that it has no room" {
  set_time_limit(5m)
  two_worlds.run(with_server, worlds => {
    net = add_network()
    outsiders = [net.bo, net.driver, net.center, net.cola]
    _ = worlds.secretly_either(
      owner: net.ann.client,
      outsiders: clients(outsiders),
      () => harness.set_limit(net.ann, 0),
      () => harness.set_limit(net.ann, 5_000),
    )
    _ = (net.haul([(net.ann, "A-1", 100), (net.bo, "B-1", 100)]), close_books())
    try_to_withdraw(1, outsiders)
  })
}

test "another shop, another producer and a driver can't tell what was counted in a sack" {
  set_time_limit(5m)
  two_worlds.run(with_server, worlds => {
    net = add_network()
    outsiders = [net.bo, net.beer, net.driver]
    load = net.haul([(net.ann, "A-1", 100), (net.bo, "B-0", 100)])
    _ = close_books()
    _ = worlds.secretly_either(
      owner: net.ann.client,
      outsiders: clients(outsiders),
      () => net.center.report(load, "r1", "A-1", [(net.cola.id, can, 100)]),
      () => net.center.report(load, "r1", "A-1", [(net.cola.id, can, 1), (net.cola.id, bottle, 7)]),
    )
    try_to_withdraw(1, outsiders)
    trade_with_bo(net, "B")
    _ = (close_books(), net.haul([(net.ann, "A-2", 100), (net.bo, "B-3", 100)]), close_books())
  })
}

test "a producer can't tell which shop its containers came from" {
  set_time_limit(5m)
  two_worlds.run(with_server, worlds => {
    net = add_network()
    _ = net.count(
      net.haul([(net.ann, "A-1", 100), (net.bo, "B-1", 10), (net.bo, "B-2", 10)]),
      "r1",
      none,
      80,
    )
    _ = worlds.secretly_either(
      owner: net.ann.client,
      outsiders: [net.cola.client],
      () => assign_count(1, 1),
      () => assign_count(1, 2),
    )
    try_to_withdraw(1, [net.cola])
    _ = close_books()
  })
}

// Ids are numbered across the network and a tag is used once, so Bo's next declaration would tell
// him something (NOTES.md). That's why Ann's sacks come last, and that route is left out.
test "another shop and another producer can't read that a shop has any sacks" {
  set_time_limit(5m)
  two_worlds.run(
    with_server,
    worlds => {
      net = add_network()
      outsiders = [net.bo, net.beer]
      trade_with_bo(net, "B")
      _ = worlds.secretly(owner: net.ann.client, outsiders: clients(outsiders), () => {
        load = net.haul([(net.ann, "A-1", 100), (net.ann, "A-2", 100), (net.ann, "A-3", 100)])
        _ = (net.count(load, "r1", "A-1", 90), write_off_sack(4))
        net.ann.declare("A-4", 100)
      })

      for sack_id in 3..=6 { try_to_withdraw(sack_id, outsiders) }
      _ = close_books()
      worlds.also_get([
        "/sacks?limit=2", "/counts?limit=1", "/entries?limit=4", "/settlements?limit=1",
        "/closings/1/uncounted-sacks?limit=1",
      ])
    },
    except: ["POST /sacks"],
  )
}
