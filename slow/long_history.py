#!/usr/bin/env python3
"""Sends late sales of a product that has 999 arrivals and 3,000 checks. It takes about a minute.

After `stet build`, run it on an empty database:

    DATA=$(mktemp -d) PORT=8080 PROGRAM=tmp/main kit/bin/with-database slow/long_history.py
"""
import os
import pathlib
import sys

sys.path.append(str(pathlib.Path(__file__).resolve().parent.parent / "test"))
from harness import MOST_UNITS, add_product, call, deliver, now, past_date, running

SKUS = ["rice", "salt"]


def check_rice(times):
    for _ in range(times):
        call("POST", "/products/rice/checks", {"counts": [{"date": past_date(1), "units": 0}]}, 201)


def sell_both(sold_at):
    lines = [{"sku": sku, "units": 1} for sku in SKUS]
    return call("POST", "/sales", {"receipt": sold_at, "sold_at": sold_at, "lines": lines})["untracked"]


def totals():
    return [call("GET", f"/products/{sku}/stock")["total"] for sku in SKUS]


with running(copies=1, log_folder=os.environ["DATA"]):
    for sku in SKUS:
        add_product(sku, "dry")
        deliver(sku)
    too_long_ago = now()
    for _ in range(998):
        deliver("rice")
    check_rice(2000)
    just_in_time = now()
    check_rice(1000)

    assert sell_both(too_long_ago) == [0]
    assert totals() == [999 * MOST_UNITS, MOST_UNITS - 1]
    assert sell_both(just_in_time) == []
    assert totals() == [999 * MOST_UNITS - 1, MOST_UNITS - 2]
