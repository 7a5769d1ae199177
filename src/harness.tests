// Helpers for tests that run the real server beside an empty database, on a simulated network.
import json
import keys { FakeKeys }
import sql
import server/db { Schema }
import server/scenarios { Reply, TestClient, as_user, wait }
import server/test_db
import ./access { Role }
import ./database
import ./main as server

const admin_token: Str = "the admin's token for tests"

// The test database accepts any client, so its password is empty.
pub fn secrets() -> FakeKeys {
  FakeKeys.with_keys([("DATABASE_URL", "".bytes), ("ADMIN_TOKEN", admin_token.bytes)])
}

pub fn with_server(scene: fn()) { test_db.run(server.main, database.Migrations.steps, scene) }

pub fn with_token(name: Str, token: Str) -> TestClient {
  as_user(name).with_header("authorization", "Bearer {token}")
}

pub fn admin() -> TestClient { with_token("admin", admin_token) }

pub data Party { id: Int, client: TestClient }

pub fn add_party(name: Str, role: Role) -> Party {
  body = json.object().put("name", name).put("role", role.name).finish()
  sign_in(name, admin().post("/accounts", body).int_at("id"))
}

// Issues a token to an account that already exists.
pub fn sign_in(name: Str, id: Int) -> Party {
  Party { id, client: with_token(name, admin().post("/accounts/{id}/token", "").text_at("token")) }
}

// Returns each of a page's items as if it were a reply of its own.
pub fn items_of(page: Reply) -> List<Reply> {
  List.filled_by(page.int_at("items.size"), i => {
    Reply { end: page.end, body: page.json_at("items.{i}") }
  })
}

// Sends a statement straight to the database, as a faulty route might, and returns why it was
// refused. That's empty if it wasn't.
pub fn refusal_of(statement: Sql) -> Text { refusal_of_all([statement]) }

// The same, for the statements of one transaction.
pub fn refusal_of_all(statements: [Sql]) -> Text {
  with db.Pool = db.new_pool(), db.Db = test_db.of_scene() {
    db.transaction(tx => {
      for statement in statements { tx.execute(db.unchecked(statement)) }
    }) catch e {
      return e.operator_message()
    }
  }

  ""
}

// A statement takes no time here, so this holds up writes as a long closing would. It locks the
// accounts too, so that a change of token would wait even if it didn't lock the books. The database
// ends a transaction that falls silent, so the statement is sent again each second.
pub fn hold_books(time: Duration) {
  with db.Pool = db.new_pool(), db.Db = test_db.of_scene() {
    db.transaction_no_retry(tx => {
      var left = time
      while left > 0s {
        _ = tx.execute_and_count(db.unchecked("select 1 from books, account for update"))
        wait(min(left, 1s))
        left -= 1s
      }
    })
  }
}

// ## A small network

// The ids of its container types. A can is worth 25 cents, and a bottle 8.
pub const can = 1
pub const bottle = 2

// Ann and Bo are shops, and Cola and Beer are producers.
pub data Network { ann: Party, bo: Party, driver: Party, center: Party, cola: Party, beer: Party }

pub fn add_container_types() {
  _ = admin().post("/container-types", `{"name":"can","deposit_cents":25}`)
  _ = admin().post("/container-types", `{"name":"bottle","deposit_cents":8}`)
}

pub fn add_network() -> Network {
  add_container_types()
  Network {
    ann: add_party("ann", :shop),
    bo: add_party("bo", :shop),
    driver: add_party("dirk", :driver),
    center: add_party("center", :center),
    cola: add_party("cola", :producer),
    beer: add_party("beer", :producer),
  }
}

pub fn with_network(scene: fn(Network)) { with_server(() => scene(add_network())) }

data Item is json.Json { container_type_id: Int, quantity: Int }

pub fn Party.declare(self, tag: Str, cans: Int) -> Reply {
  contents = [Item { container_type_id: can, quantity: cans }]
  @client.post("/sacks", json.object().put("tag", tag).put("contents", contents).finish())
}

pub fn Network.open_load(self) -> Int {
  @driver.client.post("/loads", json.object().put("center_id", @center.id).finish()).int_at("id")
}

pub fn Party.pick_up(self, load: Int, shop: Party, tag: Str) -> Reply {
  @client.post(
    "/loads/{load}/pickups",
    json.object().put("shop_id", shop.id).put("tag", tag).finish(),
  )
}

pub fn Party.deliver(self, load: Int) -> Reply { @client.post("/loads/{load}/delivery", "") }

pub fn Party.finish(self, load: Int) -> Reply { @client.post("/loads/{load}/finish", "") }

// Returns the shop's entries, as in "advance 1250, credit 2400".
pub fn Party.entries(self) -> Text {
  items_of(@client.get("/entries"))
    .map(entry => "{entry.text_at("kind")} {entry.int_at("cents")}")
    .join(", ")
}

// Has each shop declare a sack of cans, and takes them all to the center. Returns the load's id.
pub fn Network.haul(self, sacks: [(Party, Str, Int)]) -> Int {
  load = @open_load()
  for (shop, tag, cans) in sacks {
    expect shop.declare(tag, cans).status() == 201
    expect @driver.pick_up(load, shop, tag).status() == 201
  }

  expect @driver.deliver(load).status() == 200
  load
}

// The same, for sacks that each come from a new shop. They're tagged S-1, S-2 and so on.
pub fn Network.haul_from_new_shops(self, cans: [Int]) -> (Int, List<Party>) {
  shops = List.filled_by(cans.size, i => add_party("shop {i + 1}", :shop))
  tags = List.filled_by(cans.size, i => "S-{i + 1}")
  (@haul(List.filled_by(cans.size, i => (copy shops[i], tags[i][..], cans[i]))), shops)
}

data Line is json.Json { producer_id: Int, container_type_id: Int, quantity: Int }
data Report { reference: Text, tag: Text?, lines: List<Line> }
Report is json.Json { writes_null = true }

// Each line is a producer, a container type and a quantity.
pub fn Party.report(self, load: Int, reference: Str, tag: Str?, lines: [(Int, Int, Int)]) -> Reply {
  @client.post("/loads/{load}/counts", json.encode(Report {
    reference,
    tag,
    lines: lines.map(line => Line {
      producer_id: line.0,
      container_type_id: line.1,
      quantity: line.2,
    }),
  }))
}

// Reports a sack of Cola's cans, and returns the reason for the count's status.
pub fn Network.count(self, load: Int, reference: Str, tag: Str?, cans: Int) -> Text {
  @center.report(load, reference, tag, [(@cola.id, can, cans)]).text_at("reason")
}

fn counts_on(load: Int) -> List<Reply> { items_of(admin().get("/counts?load_id={load}")) }

// Returns the reason for the status of each of a load's counts, in the order they were reported.
pub fn reasons_on(load: Int) -> Text {
  counts_on(load).map(count => count.text_at("reason")).join(", ")
}

// The same, with each matched count's sack, as in "contents 2, untagged".
pub fn matches_on(load: Int) -> Text {
  counts_on(load)
    .map(count => "{count.text_at("reason")} {count.json_at("sack_id")}".replace(" null", ""))
    .join(", ")
}

pub fn assign_count(count_id: Int, sack_id: Int) -> Reply {
  admin().post("/counts/{count_id}/assignment", json.object().put("sack_id", sack_id).finish())
}

pub fn release_count(count_id: Int) -> Reply { admin().delete("/counts/{count_id}/assignment") }
pub fn void_count(count_id: Int) -> Reply { admin().post("/counts/{count_id}/void", "") }
pub fn write_off_sack(sack_id: Int) -> Reply { admin().post("/sacks/{sack_id}/write-off", "") }

pub fn move_sack(sack_id: Int, load: Int) -> Reply {
  admin().post("/sacks/{sack_id}/move", json.object().put("load_id", load).finish())
}

pub fn close_books() -> Reply { admin().post("/closings", "") }

// Runs a closing, and returns what it paid the shops and billed the producers.
pub fn paid_and_billed() -> (Int, Int) {
  closing = close_books()
  (closing.int_at("payout_cents"), closing.int_at("billed_cents"))
}

// Returns a closing's list of uncounted sacks, as this reader sees it.
pub fn listed_by(closing_id: Int, reader: TestClient) -> List<Reply> {
  items_of(reader.get("/closings/{closing_id}/uncounted-sacks"))
}

// Returns each listed sack's id and whether its load was finished, as in "1 true, 2 false".
pub fn finished_on_list(closing_id: Int) -> Text {
  listed_by(closing_id, admin())
    .map(sack => "{sack.int_at("sack_id")} {sack.json_at("is_load_finished")}")
    .join(", ")
}

// Returns each listed sack's id and its load, as in "1 on 1, 2 on 3".
pub fn loads_on_list(closing_id: Int) -> Text {
  listed_by(closing_id, admin())
    .map(sack => "{sack.int_at("sack_id")} on {sack.int_at("load_id")}")
    .join(", ")
}

// Returns each listed sack's tag, and marks those that were written off, as in "A-1 written off,
// A-2".
pub fn tags_on_list(closing_id: Int, reader: TestClient = admin()) -> Text {
  sacks = listed_by(closing_id, reader).map(sack => {
    mark = match sack.json_at("is_written_off") {
      "true" => " written off"
      "false" => ""
      else => panic("is_written_off is a Bool")
    }

    "{sack.text_at("tag")}{mark}"
  })

  sacks.join(", ")
}

// A settlement's cents. A test leaves out those that are 0.
pub data Settled {
  advanced: Int = 0,
  credited: Int = 0,
  deducted: Int = 0,
  debt_before: Int = 0,
  payout: Int = 0,
  debt_after: Int = 0,
}

pub fn settled_by(settlement: Reply) -> Settled {
  Settled {
    advanced: settlement.int_at("advanced_cents"),
    credited: settlement.int_at("credited_cents"),
    deducted: settlement.int_at("deducted_cents"),
    debt_before: settlement.int_at("debt_before_cents"),
    payout: settlement.int_at("payout_cents"),
    debt_after: settlement.int_at("debt_after_cents"),
  }
}

pub fn Party.settlement(self, closing_id: Int) -> Settled? {
  settled_by(try items_of(@client.get("/settlements?closing_id={closing_id}")).first())
}

pub fn Party.payout(self, closing_id: Int) -> Int {
  @settlement(closing_id)?.payout else panic("the shop has no settlement")
}

// Returns what each of the shop's sacks was advanced, in the order they were declared.
pub fn Party.advances(self) -> List<Int> {
  items_of(@client.get("/sacks?limit=100")).map(sack => sack.int_at("advance_cents"))
}

pub fn set_limit(shop: Party, cents: Int) -> Reply {
  admin()
    .post("/accounts/{shop.id}/advance-limit", json.object().put("limit_cents", cents).finish())
}

// Returns the shop's advance limit and its outstanding total, as it reads them.
pub fn Party.limit(self) -> (Int, Int) {
  reply = @client.get("/accounts/{@id}/advance-limit")
  (reply.int_at("limit_cents"), reply.int_at("outstanding_cents"))
}
