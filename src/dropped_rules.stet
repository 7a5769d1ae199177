// Rules that are no longer in force. Each is still a step of database.stet's migrations, where a
// later step drops it, so it can't be edited or removed.
import server/db
import server/db_rules

// `only_missing_sack_is_moved` took its place, so that a sack can be moved.
pub const pickup_is_final: db.Step =
  db_rules.on_update("pickup_is_final", "sack", "old.load_id is null or new.load_id = old.load_id")

// It was dropped to fill in the old lists' loads, and came back as `listed_sack_is_final`.
pub const uncounted_sack_is_final: db.Step =
  db_rules.on_update("uncounted_sack_is_final", "uncounted_sack", "false")

// `closing_lists_each_lost_sack` took its place, to list a written-off sack that loses a count.
pub const closing_lists_each_missing_sack: db.Step = db_rules.on_insert(
  "closing_lists_each_missing_sack",
  "closing",
  """
    not exists (
      select 1 from (
        select id as sack_id, written_off_in is not null as is_written_off from sack
        where status in ('collected', 'written_off') and coalesce(written_off_in, new.id) = new.id
        union all
        select sack_id, is_written_off from uncounted_sack where closing_id = new.id) item
      group by item.sack_id, item.is_written_off having count(*) <> 2)
    """,
)

// `match_has_its_evidence` took its place, to allow matches by contents.
pub const match_leaves_no_doubt: db.Step = db_rules.on_update(
  "match_leaves_no_doubt",
  "sack_count",
  """
    case when new.status <> 'matched' or new.reason = 'operator' then true else exists (
      select 1 from sack where sack.id = new.sack_id and sack.load_id = new.load_id
        and case new.reason
          when 'tag' then sack.tag = new.tag
          when 'only_missing_sack' then new.tag is null and old.reason = 'untagged'
            and not exists (
              select 1 from sack other where other.load_id = new.load_id and other.count_id is null)
            and not exists (
              select 1 from sack_count other
              where other.tag = sack.tag or (other.load_id = new.load_id and other.status = 'held'))
        end)
    end
    """,
)

// `missing_sack_ends_elimination` took its place, to let a tag displace one of several guesses.
pub const missing_sack_reopens_its_load: db.Step = db_rules.on_update(
  "missing_sack_reopens_its_load",
  "sack",
  """
    case when new.count_id is not null or (old.count_id is null and old.load_id is not null) then true
      else not exists (
        select 1 from sack_count
        where sack_count.load_id = new.load_id and sack_count.reason = 'only_missing_sack')
    end
    """,
)
