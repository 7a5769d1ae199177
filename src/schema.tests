// Keeps SCHEMA.md true as migrations are added.
import keys
import sql
import server/scenarios
import server/test_db
import ./harness { with_server }

with scenarios, Keys, keys.KeyChecks = harness.secrets()

const page: Str = embed "../SCHEMA.md"

// Returns each table's columns and each of its rules, as in "books: periods_advance_by_one".
fn described() -> List<Text> {
  var found = List<Text>(), table_name = ""
  for line in page.lines() {
    if line.strip_prefix("## ") is some(name) { table_name = name }
    if line.strip_prefix("Columns: ") is some(columns) { found.push("{table_name}: {columns}") }
    if line.strip_prefix("- `") is some(rule) { found.push("{table_name}: {rule.cut('`').0}") }
  }

  found
}

// The same, from the catalog. A rule's first trigger is on its own table. Constraints that Postgres
// named are left out, and so are the library's tables.
const in_force: Sql = """
  select owner || ': ' || item from (
    select table_name::text, string_agg(column_name, ', ' order by ordinal_position)
    from information_schema.columns where table_schema = 'public' group by table_name
    union all
    select tgrelid::regclass::text, substring(tgname from '^st_rule_(.*)_1$') from pg_trigger
    union all
    select conrelid::regclass::text, conname from pg_constraint
    where connamespace = 'public'::regnamespace and contype in ('c', 'f')
      and conname !~ '_(check[0-9]*|fkey)$'
    union all
    select tablename, indexname from pg_indexes
    where schemaname = 'public' and indexdef like 'CREATE UNIQUE % WHERE %') found (owner, item)
  where item is not null and owner not in ('acted_once', 'st_step', 'st_rule_turns')
  """

test "SCHEMA.md has just the tables, columns and rules that are in force" {
  with_server(() => {
    expect described().sorted() == test_db.rows(in_force).filter_map(row => row[0]).sorted()
  })
}
