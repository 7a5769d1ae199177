#!/usr/bin/env python3
"""Takes the largest load through two copies of the built server, with closings racing the counts."""
from harness import ADMIN, PORT, add_party, all_items, call, for_each, serving

PORTS = [PORT, PORT + 1]
SACKS = 1000
PRODUCERS = 100
TYPES = 10
DEPOSIT = 10_000
LIMIT = 100_000_000


def run():
    shop_id, shop = add_party("shop")
    _, driver = add_party("driver")
    center_id, center = add_party("center")
    producers = [add_party("producer")[0] for _ in range(PRODUCERS)]
    for n in range(TYPES):
        call(ADMIN, "POST", "/container-types", {"name": f"type {n}", "deposit_cents": DEPOSIT})

    def declare(n, status=201):
        contents = [{"container_type_id": 1, "quantity": 10_000}]
        return call(shop, "POST", "/sacks", {"tag": f"S-{n}", "contents": contents}, status, PORTS[n % 2])

    def pick_up(n, status=201):
        body = {"shop_id": shop_id, "tag": f"S-{n}"}
        return call(driver, "POST", f"/loads/{load}/pickups", body, status, PORTS[n % 2])

    def report(n, tag, lines):
        body = {"reference": f"r{n}", "tag": tag, "lines": lines}
        return call(center, "POST", f"/loads/{load}/counts", body, port=PORTS[n % 2])

    def count_or_close(n):
        if n % 100 == 0:
            call(ADMIN, "POST", "/closings", port=PORTS[n // 100 % 2])
        line = {"producer_id": producers[n % PRODUCERS], "container_type_id": 1, "quantity": 9_000}
        report(n, f"S-{n}", [line])

    for_each(range(SACKS), declare)
    assert declare(SACKS, 409)["code"] == "too_many_sacks"
    load = call(driver, "POST", "/loads", {"center_id": center_id})["id"]

    # Two of these sacks fill the highest limit, so the pickups race for its room.
    limit = f"/accounts/{shop_id}/advance-limit"
    call(ADMIN, "POST", limit, {"limit_cents": LIMIT}, 200)
    for_each(range(SACKS), pick_up)
    assert call(shop, "GET", limit)["outstanding_cents"] == LIMIT
    declare(SACKS)
    assert pick_up(SACKS, 409)["code"] == "load_full"
    call(center, "POST", f"/loads/{load}/delivery", status=200)

    assert call(ADMIN, "POST", "/closings")["uncounted_sacks"] == SACKS
    listed = all_items(shop, "/closings/1/uncounted-sacks")
    assert len({sack["tag"] for sack in listed}) == SACKS

    # The untagged sack has the most containers, in about as many lines as fit in a request.
    lines = [
        {"producer_id": producer, "container_type_id": kind + 1, "quantity": 10}
        for producer in producers
        for kind in range(TYPES)
    ]
    untagged = report(0, None, lines)
    assert untagged["status"] == "held"
    for_each(range(1, SACKS), count_or_close)
    assert call(center, "GET", f"/counts/{untagged['id']}")["reason"] == "only_missing_sack"
    assert call(ADMIN, "POST", "/closings")["uncounted_sacks"] == 0

    counted = (10_000 + (SACKS - 1) * 9_000) * DEPOSIT
    settlements = all_items(shop, "/settlements")
    assert sum(each["payout_cents"] for each in settlements) == counted
    assert sum(each["deducted_cents"] for each in settlements) == LIMIT
    assert sum(each["total_cents"] for each in all_items(ADMIN, "/invoices")) == counted


with serving(PORTS):
    run()
