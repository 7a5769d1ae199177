#!/usr/bin/env python3
"""Reads each closing's list of uncounted sacks on a long history. It needs psql.

To try another size, pass the number of sacks in a period:

    stet build
    PROGRAM=tmp/main PORT=8391 DATA=$(mktemp -d) kit/bin/with-database test/old_lists.py 50000
"""
import sys
import time

from harness import ADMIN, all_items, issue_token, send_sql, serving

PERIODS = 12
SACKS_PER_PERIOD = int(sys.argv[1]) if sys.argv[1:] else 10_000
SACKS = PERIODS * SACKS_PER_PERIOD
CLOSINGS = range(1, PERIODS + 1)

# Account 1 is the admin, and the rest are shops. The first has a seventh of the sacks, and the
# second about a hundredth. The others share the rest.
SHOPS = 2_000
LARGE_SHOP, MIDDLING_SHOP, SMALL_SHOP = 2, 3, 4


def shop_of(sack):
    return LARGE_SHOP if sack % 7 == 0 else MIDDLING_SHOP if sack % 97 == 0 else SMALL_SHOP + sack % SHOPS


def listed_by(closing):
    """A sack is counted in the period after its pickup, but every 101st never is."""
    last = closing * SACKS_PER_PERIOD
    return [sack for sack in range(1, last + 1) if sack > last - SACKS_PER_PERIOD or sack % 101 == 0]


def add_history():
    """Saves just what the lists show, so the rules on money have to be off."""
    send_sql("""
        alter table sack disable trigger user, set (autovacuum_enabled = false);
        alter table closing disable trigger user;
        alter table uncounted_sack disable trigger user, set (autovacuum_enabled = false);
    """)
    sacks = "".join(f"S-{sack}\t{shop_of(sack)}\t[]\t2500\t1\t2027-01-01\n" for sack in range(1, SACKS + 1))
    lists = "".join(f"{closing}\t{sack}\tf\t1\n" for closing in CLOSINGS for sack in listed_by(closing))
    send_sql(f"""
        insert into account (name, role) select 'shop', 'shop' from generate_series(1, {SHOPS + 2});
        insert into load (driver_id, center_id) values (1, 1);
        insert into closing (id, credited_cents, billed_cents, payout_cents)
          select n, 0, 0, 0 from generate_series(1, {PERIODS}) n;
        copy sack (tag, shop_id, contents, declared_cents, load_id, collected_at) from stdin;\n{sacks}\\.
        copy uncounted_sack (closing_id, sack_id, is_written_off, load_id) from stdin;\n{lists}\\.
    """)


def read_list(token, closing):
    return [item["sack_id"] for item in all_items(token, f"/closings/{closing}/uncounted-sacks", limit=100)]


def check_times():
    """The lists take turns, and each has its best of three, since other scripts run meanwhile."""
    seconds = {closing: [] for closing in CLOSINGS}
    with serving():
        for closing in [*CLOSINGS] * 3:
            start = time.monotonic()
            sacks = read_list(ADMIN, closing)
            seconds[closing].append(time.monotonic() - start)
            assert sacks == listed_by(closing), closing

    best = [min(seconds[closing]) for closing in CLOSINGS]
    print("seconds for each closing's list:", *(f"{each:.2f}" for each in best), flush=True)
    assert max(best) <= 3 * best[-1]


def rows_read():
    """Returns how many rows the database has ever looked at. A session adds its own as it ends."""
    others = "from pg_stat_activity where datname = current_database() and pid <> pg_backend_pid()"
    while int(send_sql(f"select count(*) {others} and backend_type = 'client backend'")):
        time.sleep(0.01)
    return int(send_sql("""
        select (select sum(seq_tup_read) from pg_stat_user_tables)
          + (select sum(idx_tup_read) from pg_stat_user_indexes)
    """))


def check_work(tokens):
    """Unlike a time, this shows a cost that grows with the history while that's still small."""
    too_costly = []
    for shop, token in tokens.items():
        for closing in [1, PERIODS // 2, PERIODS - 1, PERIODS]:
            before = rows_read()
            with serving():
                sacks = read_list(token, closing)
            rows = rows_read() - before

            listed = listed_by(closing)
            assert sacks == [sack for sack in listed if shop in (None, shop_of(sack))], (shop, closing)
            print(f"shop {shop}, closing {closing}: {rows} rows read for {len(sacks)}", flush=True)

            # An operator goes through the list once, and a shop through its own sacks. The database
            # may find a larger shop's by one pass over everyone's.
            own = sum(shop == shop_of(sack) for sack in range(1, SACKS + 1))
            needed = len(listed) if shop is None else own
            if rows > 3 * needed + 200 + (SACKS if shop in (LARGE_SHOP, MIDDLING_SHOP) else 0):
                too_costly.append((shop, closing))
    assert not too_costly, too_costly


with serving():
    add_history()
    shops = [LARGE_SHOP, MIDDLING_SHOP, SMALL_SHOP]
    tokens = {None: ADMIN} | {shop: issue_token(shop) for shop in shops}

# The database plans its queries differently once it has statistics.
check_work(tokens)
send_sql("analyze sack, uncounted_sack")
check_work(tokens)
check_times()
