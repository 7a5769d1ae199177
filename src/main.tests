import keys
import tasks
import server/scenarios { anonymous, becomes_true, set_peer, wait }
import ./harness { close_books, hold_books, with_network }

with scenarios, Keys, keys.KeyChecks = harness.secrets()

fn health() -> Int { anonymous().get("/healthz").status() }

test "the health check fails while the database refuses connections, and needs no restart" {
  with_network(_ => {
    expect health() == 200
    set_peer("sql", :down)
    expect becomes_true(10s, () => health() == 503)
    set_peer("sql", :ok)
    expect becomes_true(10s, () => health() == 200)
  })
}

type Fault = refused | dropped | silent
type Seconds = Int where 1 <= it <= 90
type Callers = Int where 0 <= it <= 20
data Outage { fault: Fault, seconds: Seconds, callers: Callers }

// Expects this status within 10 s, and then for that many seconds more.
fn expect_health(status: Int, seconds: Int) {
  start = Clock.monotonic()
  expect becomes_true(10s, () => health() == status)
  expect Clock.monotonic() - start <= 10s
  while Clock.monotonic() - start < 10s + 1s * seconds {
    expect health() == status
    wait(2s)
  }
}

test "the health check follows the database through any outages" (outages: [Outage; 3]) {
  set_time_limit(5m)
  with_network(net => {
    for i, outage in outages {
      set_peer("sql", match outage.fault {
        :refused => :down
        :dropped => :drop
        :silent => :stall
      })

      _ = tasks.all(
        () => expect_health(503, outage.seconds),
        () => tasks.map_index(outage.callers, n => net.ann.declare("A-{i}-{n}", 1)),
      )

      set_peer("sql", :ok)
      expect_health(200, 1)
      expect net.ann.declare("A-{i}", 1).status() == 201
    }
  })
}

test "the health check passes while twenty writes wait for a closing" {
  with_network(net => {
    (_, statuses, _) = tasks.all(
      () => hold_books(20s),
      () => tasks.map_index(21, i => {
        wait(500ms)
        if i == 0 { close_books().status() } else { net.ann.declare("A-{i}", 1).status() }
      }),
      () => {
        for _ in 0..15 {
          wait(1s)
          expect health() == 200
        }

        expect net.ann.client.get("/sacks").int_at("items.size") == 0
      },
    )
    expect statuses.all(status => status == 201)
  })
}
