#!/usr/bin/env python3
"""Times matching by contents on the largest load, since every write waits for it.

Each of its 1,000 sacks is untagged, and only its last container types tell it from the others. The
time limits leave room for a slower machine. To time other sizes, with no limits, pass the numbers
of producers and container types. `100 10` and `1 1000` about fill a request:

    stet build
    PROGRAM=tmp/main PORT=8391 DATA=$(mktemp -d) kit/bin/with-database test/finished_load.py 100 10
"""
import sys
import time

from harness import ADMIN, add_party, call, for_each, serving

SACKS = 1000
PRODUCERS, TYPES = map(int, sys.argv[1:] or [1, 50])
DEPOSIT = 25


def timed(what, max_seconds, *request, status=None):
    start = time.monotonic()
    reply = call(*request, status=status)
    seconds = time.monotonic() - start
    print(f"{what}: {seconds:.2f} s", flush=True)
    assert seconds < max_seconds or sys.argv[1:], what
    return reply


def quantities(n, step):
    """Returns how many there are of each type. The last ten are `step` from 100, by the bits of n.

    Sack 0 has a step of 0, and the others 15. Their counts have 10, so each fits just its own
    sack and sack 0.
    """
    return [8] * (TYPES - 10) + [100 + (step if n >> bit & 1 else -step) for bit in range(10)]


def run():
    shop_id, shop = add_party("shop")
    _, driver = add_party("driver")
    center_id, center = add_party("center")
    producers = [add_party("producer")[0] for _ in range(PRODUCERS)]
    for n in range(TYPES):
        call(ADMIN, "POST", "/container-types", {"name": f"type {n}", "deposit_cents": DEPOSIT})
    load_id, spare_id = (call(driver, "POST", "/loads", {"center_id": center_id})["id"] for _ in range(2))
    load = f"/loads/{load_id}"

    def hand_over(n):
        declared = quantities(n, 15 if n else 0)
        contents = [{"container_type_id": i + 1, "quantity": each} for i, each in enumerate(declared)]
        call(shop, "POST", "/sacks", {"tag": f"S-{n}", "contents": contents})
        return call(driver, "POST", f"{load}/pickups", {"shop_id": shop_id, "tag": f"S-{n}"})["id"]

    def report(reference, counted, tag=None):
        lines = [
            {"producer_id": producer, "container_type_id": i + 1, "quantity": share}
            for i, total in enumerate(counted)
            for place, producer in enumerate(producers)
            if (share := (total + place) // PRODUCERS)
        ]
        return center, "POST", f"{load}/counts", {"reference": reference, "tag": tag, "lines": lines}

    def held_and_missing():
        closing = call(ADMIN, "POST", "/closings")
        return closing["held_counts"], closing["uncounted_sacks"]

    sacks = for_each(range(SACKS), hand_over)
    call(center, "POST", f"{load}/delivery", status=200)
    others = range(1, SACKS)
    counts = for_each(others, lambda n: call(*report(f"r{n}", quantities(n, 10)))["id"])
    middle = call(*report("r0", quantities(0, 0)))["id"]
    call(ADMIN, "POST", f"/counts/{middle}/assignment", {"sack_id": sacks[0]}, status=200)
    assert held_and_missing() == (SACKS - 1, SACKS - 1)

    timed("a finish that matches 999", 15, center, "POST", f"{load}/finish", status=200)
    assert held_and_missing() == (0, 0)
    timed("a count that displaces one", 3, *report("tagged", quantities(1, 10), "S-1"))
    assert held_and_missing() == (1, 0)

    timed("a void that undoes 998", 15, ADMIN, "POST", f"/counts/{middle}/void", status=200)
    assert held_and_missing() == (SACKS - 1, SACKS - 1)
    move = f"/sacks/{sacks[0]}/move"
    timed("a move that matches 998", 15, ADMIN, "POST", move, {"load_id": spare_id}, status=200)
    assert held_and_missing() == (1, 1)
    timed("a move that undoes 998", 15, ADMIN, "POST", move, {"load_id": load_id}, status=200)
    assert held_and_missing() == (SACKS - 1, SACKS - 1)
    timed("a count that's compared with 999", 3, *report("stray", [1]))
    timed("a list of candidates", 3, ADMIN, "GET", f"/counts/{counts[1]}/candidates?limit=100")
    timed("a count that matches 998", 15, *report("recount", quantities(0, 0), "S-0"))
    assert held_and_missing() == (2, 0)

    for n in others[1:]:
        assert call(shop, "GET", f"/sacks/{sacks[n]}")["count_id"] == counts[n - 1]
    counted = sum(quantities(0, 0)) + sum(sum(quantities(n, 10)) for n in others)
    closings = call(ADMIN, "GET", "/closings")["items"]
    assert sum(each["billed_cents"] for each in closings) == counted * DEPOSIT
    assert sum(each["payout_cents"] for each in closings) == counted * DEPOSIT


with serving():
    run()
