// A clearing service for bottle deposits, on Postgres. Any number of copies can share the database.
// SCHEMA.md has the tables, access.stet says who may do what, and NOTES.md lists the rules.

import cores
import keys
import settings
import system
import tasks
import server/config
import server/db { Db }
import server/http
import ./access { Bearer, Role }
import ./accounts
import ./advance
import ./advance_limits
import ./closings
import ./container_types
import ./corrections
import ./counts
import ./database
import ./invoices
import ./ledger
import ./loads
import ./matching
import ./reconcile
import ./sacks
import ./uncounted_sacks

// These claims hold for every route.

// A write locks the books before it reads them, or it could act on a row that has since changed.
// `Books` is the only other way to these tables. This names each handler that locks, and not
// `db.change`, since that may run a handler again.
claim before access.lock_books(_, _) inside accounts.add_account,
    accounts.replace_token,
    accounts.revoke_token,
    advance_limits.change_limit,
    container_types.add_type,
    sacks.declare,
    sacks.withdraw,
    loads.open_load,
    loads.record_pickup,
    loads.deliver,
    loads.finish,
    counts.report,
    corrections.assign,
    corrections.release,
    corrections.void,
    corrections.write_off,
    corrections.move,
    closings.close {
  not (access.sacks_seen_by called
    or access.loads_seen_by called
    or access.counts_seen_by called
    or access.entries_seen_by called
    or access.advance_limits_seen_by called
    or access.settlements_seen_by called
    or access.invoices_seen_by called
    or access.all_closings called
    or access.has_closing called)
}

// Only a count's tag, its contents, elimination or an operator matches it to a sack.
claim never uses reconcile.credit except [
  reconcile.place_new_count,
  reconcile.narrow_down,
  corrections.assign,
]

// A match by elimination is the one that `by_elimination` has just found.
claim before reconcile.credit(_, _, count_id, sack_id, reason) inside db.change {
  if reason == :only_missing_sack {
    last matching.by_elimination(_, _) returned some(found)
      and found.count_id == count_id
      and found.sack_id == sack_id
  }
}

// A match by contents is one of those that `by_contents` has just found.
claim before reconcile.credit(_, _, count_id, sack_id, reason) inside db.change {
  if reason == :contents {
    last matching.by_contents(_, _) returned found
      and any pair in found { pair.count_id == count_id and pair.sack_id == sack_id }
  }
}

// An advance is the one that `advance_for` has just worked out, cut to the limit that was just
// read.
claim before ledger.post(_, _, _, event, _) inside db.change {
  if event is :collected(cents) {
    last advance.advance_for(_, _) returned earned
      and last advance_limits.of_shop(_, _, _) returned found
      and last advance.within_limit(wanted, limit) returned advanced
      and wanted == earned
      and limit == found
      and advanced == cents
  }
}

fn add_routes(edit router: http.Router<Bearer>) {
  accounts.add_routes(edit router)
  advance_limits.add_routes(edit router)
  container_types.add_routes(edit router)
  sacks.add_routes(edit router)
  loads.add_routes(edit router)
  ledger.add_routes(edit router)
  counts.add_routes(edit router)
  corrections.add_routes(edit router)
  closings.add_routes(edit router)
  uncounted_sacks.add_routes(edit router)
  invoices.add_routes(edit router)
  router.health("/healthz", has_database)
}

// The pool keeps connections for statements outside a transaction, so this doesn't wait behind
// writes that wait for a closing.
fn has_database() -> Bool {
  tasks.limit_waits(3s, () => db.one<Int>("select 1") is not none) catch _ { false }
}

// HOSTS lists the names that the server answers to, and DATABASE_URL names the database.
pub fn main() {
  system.private_file_modes()  // so that this machine's other users can't read what it saves
  host = settings.host("HOST") else "127.0.0.1"
  port = settings.port("PORT") else 8080
  admin_token = Keys.get("ADMIN_TOKEN") else fail config.invalid("ADMIN_TOKEN", "it isn't set")
  if not keys.has_min_size(admin_token, 16) {
    fail config.invalid("ADMIN_TOKEN", "it's under 16 bytes, so it could be guessed")
  }

  http_config = http.Config { max_body: 65_536, staff_role: Int(Role.operator) }

  // Check the settings first, since a migration can't be undone.
  http_config.validate(host)

  // Writes take turns by `access.lock_books`. At the serializable level, a long closing would
  // instead lose to each short write that overlapped it, and might never finish.
  var opened = db.open_from_settings(db.all_read_committed())
  opened.migrate<database.Migrations>()

  // Up to four cores serve requests. They share what's created above, and the database's
  // connections.
  cores.each(config.core_count(port), _ => {
    with Db = opened {
      http.serve(
        host,
        port,
        http_config,
        request => access.sign_in(request, admin_token),
        http.json_errors,
        add_routes,
      )
    }
  })
}
