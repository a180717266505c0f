#!/usr/bin/env python3
"""Sends records and sales while up to 1,000 tills wait behind a slow late receipt. It takes about two minutes.

After `stet build`, run it on an empty database:

    DATA=$(mktemp -d) PORT=8080 PROGRAM=tmp/main kit/bin/with-database slow/queue_of_tills.py
"""
import os
import pathlib
import resource
import sys
import time
from concurrent.futures import ThreadPoolExecutor

sys.path.append(str(pathlib.Path(__file__).resolve().parent.parent / "test"))
from harness import add_product, call, deliver, exchange, now, past_date, running

OTHERS = [f"other{number}" for number in range(100)]
OLD, FRESH = past_date(0), "2999-01-01"


def add_till():
    account = call("POST", "/accounts", {"name": "till", "role": "till"}, 201)["id"]
    return call("POST", f"/accounts/{account}/token", status=201)["token"]


def waste_500_times(sku):
    for _ in range(500):
        call("POST", f"/products/{sku}/waste", {"date": OLD, "units": 1}, 201)


def count(sku, date, units, copy=0):
    call("POST", f"/products/{sku}/checks", {"counts": [{"date": date, "units": units}]}, 201, copy)


def sell(sku, units, **more):
    call("POST", "/sales", {"receipt": f"{sku} {units}", "lines": [{"sku": sku, "units": units}], **more})


def limits(sku):
    stock = call("GET", f"/products/{sku}/stock")
    assert not stock["needs_full_count"]
    return [(batch["least"], batch["most"]) for batch in stock["batches"]]


def run_queue(tills, long_ago):
    size = len(tills)
    milk, ham, eggs, jam = (f"{name}{size}" for name in ["milk", "ham", "eggs", "jam"])
    for sku, units in [(milk, 10), (ham, 10), (eggs, 2), (jam, 2)]:
        add_product(sku, "fresh")
        deliver(sku, OLD, units)
    deliver(ham, FRESH, 10)
    sell(ham, 10)

    def queue_up(token):
        sale = {"receipt": f"{size} {token}", "lines": [{"sku": OTHERS[0], "units": 1}]}
        assert exchange("POST", "/sales", sale, 0, token)[0] == 200

    late = {"receipt": f"late{size}", "sold_at": long_ago, "lines": [{"sku": sku, "units": 1} for sku in OTHERS]}
    with ThreadPoolExecutor(size + 10) as pool:
        sent = [pool.submit(call, "POST", "/sales", late)]
        time.sleep(0.1)
        sent += [pool.submit(queue_up, token) for token in tills]
        time.sleep(0.2)
        sent += [pool.submit(deliver, milk, FRESH, 10), pool.submit(count, ham, FRESH, 9)]
        sent += [pool.submit(sell, sku, 1) for sku in (eggs, jam)]
        time.sleep(0.5)
        assert not sent[0].done(), "the late receipt was too quick to make a queue"
        sent += [pool.submit(sell, milk, 10, sold_at=now()), pool.submit(sell, ham, 1, sold_at=now())]
        sent += [pool.submit(count, eggs, OLD, 1), pool.submit(count, jam, OLD, 1, copy=1)]
        for request in sent:
            request.result()

    assert limits(milk) == [(0, 10), (0, 10)] and limits(ham) == [(0, 1), (8, 9)]
    assert limits(eggs) == limits(jam) == [(1, 1)]


resource.setrlimit(resource.RLIMIT_NOFILE, (resource.getrlimit(resource.RLIMIT_NOFILE)[1],) * 2)
with running(copies=2, log_folder=os.environ["DATA"]):
    for sku in OTHERS:
        add_product(sku, "dry")
        deliver(sku)
    long_ago = now()
    with ThreadPoolExecutor(8) as pool:
        list(pool.map(waste_500_times, OTHERS))

    # The server only runs 512 requests at once, so the last queue also waits for a turn.
    for size in [20, 100, 1000]:
        run_queue([add_till() for _ in range(size)], long_ago)
