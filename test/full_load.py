#!/usr/bin/env python3
"""Takes the largest load through two copies of the built server, with closings racing the counts."""
import json
import os
import subprocess
import time
import urllib.error
import urllib.request
from concurrent.futures import ThreadPoolExecutor

ADMIN = "a token for this script only"
PORTS = [int(os.environ["PORT"]), int(os.environ["PORT"]) + 1]
SACKS = 1000
PRODUCERS = 100
TYPES = 10
DEPOSIT = 10_000
LIMIT = 100_000_000
OPENER = urllib.request.build_opener(urllib.request.ProxyHandler({}))


def call(token, method, path, body=None, status=None, copy=0):
    request = urllib.request.Request(
        f"http://127.0.0.1:{PORTS[copy % 2]}{path}",
        method=method,
        data=None if body is None else json.dumps(body, separators=(",", ":")).encode(),
        headers={"authorization": f"Bearer {token}", "content-type": "application/json"},
    )
    try:
        reply = OPENER.open(request, timeout=60)
    except urllib.error.HTTPError as refusal:
        reply = refusal
    text = reply.read()
    assert reply.status == (status or (200 if method == "GET" else 201)), (path, reply.status, text)
    return json.loads(text)


def all_items(token, path):
    page = call(token, "GET", path)
    items = page["items"]
    while page.get("next"):
        page = call(token, "GET", f"{path}?after={page['next']}")
        items += page["items"]
    return items


def add_party(role):
    account = call(ADMIN, "POST", "/accounts", {"name": role, "role": role})["id"]
    return account, call(ADMIN, "POST", f"/accounts/{account}/token")["token"]


def for_each(indexes, action):
    with ThreadPoolExecutor(8) as pool:
        return list(pool.map(action, indexes))


def wait_until_ready(port):
    for _ in range(300):
        try:
            return OPENER.open(f"http://127.0.0.1:{port}/healthz", timeout=5)
        except OSError:
            time.sleep(0.1)
    raise SystemExit("the server didn't start")


def run():
    shop_id, shop = add_party("shop")
    _, driver = add_party("driver")
    center_id, center = add_party("center")
    producers = [add_party("producer")[0] for _ in range(PRODUCERS)]
    for n in range(TYPES):
        call(ADMIN, "POST", "/container-types", {"name": f"type {n}", "deposit_cents": DEPOSIT})

    def declare(n, status=201):
        contents = [{"container_type_id": 1, "quantity": 10_000}]
        return call(shop, "POST", "/sacks", {"tag": f"S-{n}", "contents": contents}, status, n)

    def pick_up(n, status=201):
        body = {"shop_id": shop_id, "tag": f"S-{n}"}
        return call(driver, "POST", f"/loads/{load}/pickups", body, status, n)

    def report(n, tag, lines):
        body = {"reference": f"r{n}", "tag": tag, "lines": lines}
        return call(center, "POST", f"/loads/{load}/counts", body, copy=n)

    def count_or_close(n):
        if n % 100 == 0:
            call(ADMIN, "POST", "/closings", copy=n // 100)
        line = {"producer_id": producers[n % PRODUCERS], "container_type_id": 1, "quantity": 9_000}
        report(n, f"S-{n}", [line])

    for_each(range(SACKS), declare)
    assert declare(SACKS, 409)["code"] == "too_many_sacks"
    load = call(driver, "POST", "/loads", {"center_id": center_id})["id"]

    # Two of these sacks fill the highest limit, so the pickups race for its room.
    limit = f"/accounts/{shop_id}/advance-limit"
    call(ADMIN, "POST", limit, {"limit_cents": LIMIT}, 200)
    for_each(range(SACKS), pick_up)
    assert call(shop, "GET", limit)["outstanding_cents"] == LIMIT
    declare(SACKS)
    assert pick_up(SACKS, 409)["code"] == "load_full"
    call(center, "POST", f"/loads/{load}/delivery", status=200)

    assert call(ADMIN, "POST", "/closings")["uncounted_sacks"] == SACKS
    listed = all_items(shop, "/closings/1/uncounted-sacks")
    assert len({sack["tag"] for sack in listed}) == SACKS

    # The untagged sack has the most containers, in about as many lines as fit in a request.
    lines = [
        {"producer_id": producer, "container_type_id": kind + 1, "quantity": 10}
        for producer in producers
        for kind in range(TYPES)
    ]
    untagged = report(0, None, lines)
    assert untagged["status"] == "held"
    for_each(range(1, SACKS), count_or_close)
    assert call(center, "GET", f"/counts/{untagged['id']}")["reason"] == "only_missing_sack"
    assert call(ADMIN, "POST", "/closings")["uncounted_sacks"] == 0

    counted = (10_000 + (SACKS - 1) * 9_000) * DEPOSIT
    settlements = all_items(shop, "/settlements")
    assert sum(each["payout_cents"] for each in settlements) == counted
    assert sum(each["deducted_cents"] for each in settlements) == LIMIT
    assert sum(each["total_cents"] for each in all_items(ADMIN, "/invoices")) == counted


servers = [
    subprocess.Popen(
        [os.environ["PROGRAM"]],
        env={**os.environ, "PORT": str(port), "ADMIN_TOKEN": ADMIN},
        stderr=open(f"server-{port}.log", "w"),
    )
    for port in PORTS
]
try:
    for port in PORTS:
        wait_until_ready(port)
    run()
finally:
    for server in servers:
        server.terminate()
        server.wait()
