#!/usr/bin/env python3
"""Times two closings of a large network, since every write waits for one, and checks their totals.

It needs psql and an empty database, and takes a few minutes:

    stet build
    PROGRAM=tmp/main PORT=8391 DATA=$(mktemp -d) kit/bin/with-database slow/large_closing.py
"""
import pathlib
import sys
import time

sys.path.insert(0, str(pathlib.Path(__file__).resolve().parent.parent / "test"))
from harness import ADMIN, call, send_sql, serving

MAX_SECONDS = 20

SHOPS = 20_000
PRODUCERS = 100
SACKS_PER_LOAD = 1_000
LOADS_PER_PERIOD = 110

# Every eleventh sack is never counted.
MISSING = LOADS_PER_PERIOD * SACKS_PER_LOAD // 11
COUNTED = LOADS_PER_PERIOD * SACKS_PER_LOAD - MISSING

# Account 1 is the admin. The driver and the center follow, then the producers, and then the shops.
DRIVER, CENTER, FIRST_PRODUCER = 2, 3, 4
FIRST_SHOP = FIRST_PRODUCER + PRODUCERS

NETWORK = f"""
    insert into account (name, role) values ('driver', 'driver'), ('center', 'center');
    insert into account (name, role) select 'producer', 'producer' from generate_series(1, {PRODUCERS});
    insert into account (name, role) select 'shop', 'shop' from generate_series(1, {SHOPS});
    insert into container_type (name, deposit_cents) values ('can', 25), ('bottle', 8);
"""


def counted_load(load, closing):
    """Returns the SQL for what the routes would save, since they'd take too long.

    Each sack is advanced 1250 cents, and counted as 80 cans and 25 bottles, which is 2200.
    """
    counted = f"from sack where load_id = {load} and id % 11 <> 0"
    entry = "insert into entry (closing_id, shop_id, sack_id, count_id, kind, cents)"
    return f"""
        begin;
        insert into load (id, driver_id, center_id, delivered_at) values ({load}, {DRIVER}, {CENTER}, now());
        insert into sack (id, tag, shop_id, contents, declared_cents, load_id, collected_at, advance_status, advance_cents)
          select n, 'S-' || n, {FIRST_SHOP} + n % {SHOPS}, '[]', 2500, {load}, now(), 'outstanding', 1250
          from generate_series({(load - 1) * SACKS_PER_LOAD + 1}, {load * SACKS_PER_LOAD}) n;
        {entry} select {closing}, shop_id, id, null, 'advance', 1250 from sack where load_id = {load};
        commit;
        begin;
        insert into sack_count (id, load_id, center_id, reference, tag, cents, status, reason)
          select id, {load}, {CENTER}, tag, tag, 2200, 'held', 'untagged' {counted};
        update sack_count set status = 'matched', reason = 'tag', sack_id = id where load_id = {load};
        insert into count_line select id, {FIRST_PRODUCER} + id % {PRODUCERS}, 1, 80, 25 {counted};
        insert into count_line select id, {FIRST_PRODUCER} + (id + 1) % {PRODUCERS}, 2, 25, 8 {counted};
        {entry} select {closing}, shop_id, id, id, 'credit', 2200 {counted};
        {entry} select {closing}, shop_id, id, null, 'deduction', -1250 {counted};
        update sack set count_id = id, counted_cents = 2200, advance_status = 'deducted'
          where load_id = {load} and id % 11 <> 0;
        commit;
    """


def run():
    send_sql(NETWORK)
    for period in [1, 2]:
        first = (period - 1) * LOADS_PER_PERIOD + 1
        for load in range(first, first + LOADS_PER_PERIOD):
            send_sql(counted_load(load, period))

        start = time.monotonic()
        closing = call(ADMIN, "POST", "/closings")
        seconds = time.monotonic() - start
        print(f"closing {period}: {seconds:.1f} s for {SHOPS} shops and {COUNTED} counts")
        assert closing["billed_cents"] == COUNTED * 2200, closing
        assert closing["payout_cents"] == COUNTED * 2200 + MISSING * 1250, closing
        assert closing["uncounted_sacks"] == period * MISSING, closing
        assert seconds < MAX_SECONDS


with serving():
    run()
