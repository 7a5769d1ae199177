// Starts today's server on a database that an older build wrote.
import keys
import sql
import server/db { Schema }
import server/scenarios
import server/test_db
import ./database
import ./harness {
  Network, admin, close_books, finished_on_list, items_of, loads_on_list, matches_on, move_sack,
  paid_and_billed, sign_in,
}
import ./main as server

with scenarios, Keys, keys.KeyChecks = harness.secrets()

// How many of today's migrations each older build had, and the first that it lacked. A test can't
// find a step by its name, so `upgraded_from` checks that the two agree.
table OldBuild          | steps: Int | first_lacked: Str {
  before_advance_limits | 64         | "closing_lists_each_lost_sack"
  before_finished_loads | 69         | "add_load_finished_at"
  before_moves          | 76         | "stet/drop_rule_uncounted_sack_is_final"
  before_match_cap      | 83         | "automatic_match_is_within_limit"
}

// The harness's network, with accounts 2 to 7, and its delivered loads 1 and 2.
const old_network: Sql = """
  with
    parties as (
      insert into account (name, role) values ('ann', 'shop'), ('bo', 'shop'), ('dirk', 'driver'),
        ('center', 'center'), ('cola', 'producer'), ('beer', 'producer')),
    kinds as (insert into container_type (name, deposit_cents) values ('can', 25), ('bottle', 8))
  insert into load (driver_id, center_id, delivered_at) values (4, 5, now()), (4, 5, now())
  """

// Runs a scene once that network, and these rows, have been upgraded.
fn upgraded_from(build: OldBuild, rows: [Sql], scene: fn(Network)) {
  steps = database.Migrations.steps[..build.steps]
  note_steps: Sql = "create table old_steps as select max(n) as n from st_step"
  test_db.run(server.main, steps, inserts: [note_steps, old_network][..] + rows, () => {
    first_run = test_db.rows("select name from st_step where n = (select n + 1 from old_steps)")
    expect first_run[0][0] == build.first_lacked

    scene(Network {
      ann: sign_in("ann", 2),
      bo: sign_in("bo", 3),
      driver: sign_in("dirk", 4),
      center: sign_in("center", 5),
      cola: sign_in("cola", 6),
      beer: sign_in("beer", 7),
    })
  })
}

// Adds a sack of Ann's that has been picked up.
fn old_pickup(tag: Str, load: Int, declared_cents: Int, advance_cents: Int = 0) -> Sql {
  """
    with collected as (
      insert into sack (tag, shop_id, contents, declared_cents, load_id, collected_at, advance_status, advance_cents)
      values ({tag}, 2, '[]', {declared_cents}, {load}, now(), 'outstanding', {advance_cents})
      returning *)
    insert into entry (closing_id, shop_id, sack_id, kind, cents)
    select 1, shop_id, id, 'advance', advance_cents from collected
    """
}

// Adds closing 1, which pays nothing and lists every sack.
const old_closing: Sql = """
  with
    settled as (insert into settlement values (1, 2, 0, 0, 0, 0, 0, 0)),
    listed as (insert into uncounted_sack select 1, id, false from sack),
    closed as (
      insert into closing (id, credited_cents, billed_cents, payout_cents, uncounted_sacks)
      select 1, 0, 0, 0, count(*) from sack)
  update books set next_closing_id = 2
  """

test "a shop from before there were limits gets one, and keeps an advance that's above it" {
  upgraded_from(:before_advance_limits, [old_pickup("OLD", 1, 250_000, 125_000)], net => {
    expect net.ann.limit() == (100_000, 125_000)

    _ = net.haul([(net.ann, "NEW", 100)])
    expect net.ann.advances() == [125_000, 0]
    expect close_books().int_at("payout_cents") == 125_000
  })
}

test "an older load is unfinished until it's finished, and stays so on an older list" {
  upgraded_from(:before_finished_loads, [old_pickup("OLD", 1, 2_500), old_closing], _ => {
    expect items_of(admin().get("/loads")).map(load => load.json_at("finished_at"))
      == ["null", "null"]
    _ = (admin().post("/loads/1/finish", ""), close_books())
    expect [1, 2].map(id => finished_on_list(id)) == ["1 false", "1 true"]
  })
}

test "a list from before sacks could be moved keeps each sack's load" {
  rows = [old_pickup("OLD-1", 2, 2_500), old_pickup("OLD-2", 1, 2_500), old_closing]
  upgraded_from(:before_moves, rows, _ => {
    _ = (move_sack(1, 1), close_books())
    expect [1, 2].map(id => loads_on_list(id)) == ["1 on 2, 2 on 1", "1 on 1, 2 on 1"]
  })
}

// Gives sack 1 an untagged 900 cans on load 1. Its tag, OLD, is then read on load 2.
const old_match: List<Sql> = [
  """
    with counted as (
      insert into sack_count (load_id, center_id, reference, cents, status, reason)
      values (1, 5, 'torn', 22500, 'held', 'untagged'))
    insert into count_line values (1, 6, 1, 900, 25)
    """,
  """
    with
      matched as (update sack_count set sack_id = 1, status = 'matched', reason = 'only_missing_sack'),
      credited as (update sack set count_id = 1, counted_cents = 22500, advance_status = 'deducted')
    insert into entry (closing_id, shop_id, sack_id, count_id, kind, cents)
    values (1, 2, 1, 1, 'credit', 22500), (1, 2, 1, null, 'deduction', 0)
    """,
  """
    insert into sack_count (load_id, center_id, reference, tag, cents, status, reason)
    values (2, 5, 'tagged', 'OLD', 0, 'held', 'tag_not_on_load')
    """,
]

test "an upgrade undoes no match, but the next count with its sack's tag does" {
  upgraded_from(:before_match_cap, [old_pickup("OLD", 1, 1_000)][..] + old_match, net => {
    _ = (net.center.finish(1), net.center.report(1, "stray", "STRAY", []))
    expect matches_on(1) == "only_missing_sack 1, tag_not_on_load"
    expect paid_and_billed() == (22_500, 22_500)

    _ = net.center.report(2, "recount", "OLD", [])
    expect matches_on(1) == "displaced, tag_not_on_load"
    expect paid_and_billed() == (0, -22_500)
  })
}
