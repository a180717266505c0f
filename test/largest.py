#!/usr/bin/env python3
"""Runs two copies of the built server on one database, with racing tills and the largest requests."""
import datetime
import json
import time
from concurrent.futures import ThreadPoolExecutor

from harness import MOST_CENTS, MOST_UNITS, add_product, call, deliver, exchange, now, past_date, running


def racing_tills(pool):
    skus = ["milk", "eggs", "bread"]
    for sku in skus:
        add_product(sku, "fresh")
        deliver(sku)

    def send(turn):  # Each receipt goes to both copies.
        lines = [{"sku": sku, "units": 1} for sku in (skus if turn % 4 < 2 else skus[::-1])]
        return call("POST", "/sales", {"receipt": f"r{turn // 2}", "lines": lines}, copy=turn % 2)

    assert sum(reply["is_repeat"] for reply in pool.map(send, range(400))) == 200
    for sku in skus:
        assert call("GET", f"/products/{sku}/stock")["total"] == MOST_UNITS - 200


def fill_long_aisle(pool):
    """Puts 1,000 products that are due in the aisle "long", and returns their SKUs in order."""
    skus = [str(number).zfill(64) for number in range(1000)]
    list(pool.map(lambda sku: (add_product(sku, "long"), deliver(sku)), skus))
    return skus


def longest_receipt(skus):
    lines = [{"sku": sku, "units": number + 1} for number, sku in enumerate(skus)]
    assert call("POST", "/sales", {"receipt": "long", "lines": lines})["untracked"] == []

    listed = call("GET", "/aisles/long/checklist")["products"]
    assert [item["sku"] for item in listed] == skus
    assert listed[0]["likely_waste_cents"] == (MOST_UNITS - 1) * MOST_CENTS


def oddest_receipts():
    add_product("rye", "fresh")
    deliver("rye")
    many = [{"sku": "\0\ud83d" + "x" * 100, "units": -(10**100 + number)} for number in range(999)]
    for number, odd in enumerate([many, [{"sku": "x" * 260_000, "units": 0.45}]]):
        sale = {"receipt": f"odd{number}", "lines": odd + [{"sku": "rye", "units": 1}]}
        for is_repeat in [False, True]:
            assert call("POST", "/sales", sale) == {"is_repeat": is_repeat, "untracked": list(range(len(odd)))}
    assert call("GET", "/products/rye/stock")["total"] == MOST_UNITS - 2


def most_dates():
    add_product("tins", "tins")
    first = deliver("tins")["record_id"]
    long_ago = now()
    for day in range(1, 1000):
        deliver("tins", past_date(day))
    assert deliver("tins", past_date(1000), status=409)["code"] == "too_many_arrivals"

    # Every later entry has to be worked out again.
    call("POST", "/sales", {"receipt": "late", "sold_at": long_ago, "lines": [{"sku": "tins", "units": 7}]})
    batches = call("GET", "/aisles/tins/checklist")["products"][0]["batches"]
    assert [batch["most"] for batch in batches] == [MOST_UNITS - 7] + [MOST_UNITS] * 999

    # So does each of these changes, and the correction has 1,000 records after it.
    waste = {"date": past_date(0), "units": 3, "happened_at": long_ago}
    wasted = call("POST", "/products/tins/waste", waste, 201)
    assert wasted["batches"][0]["most"] == MOST_UNITS - 10
    stock = call("POST", f"/products/tins/history/{first}/correct", {"date": past_date(0), "units": 20}, 201)
    assert stock["batches"][0]["most"] == 10
    stock = call("POST", f"/products/tins/history/{wasted['record_id']}/cancel", copy=1)
    assert stock["total"] == 13 + 999 * MOST_UNITS and not stock["needs_full_count"]

    counts = [{"date": past_date(day), "units": 1, "wasted": 1} for day in range(500)]
    check = call("POST", "/products/tins/checks", {"counts": counts}, 201)["record_id"]
    stock = call("POST", f"/products/tins/history/{check}/correct", {"counts": counts[::-1]}, 201)
    assert stock["total"] == 500 + 500 * MOST_UNITS
    stock = call("POST", "/products/tins/checks", {"counts": counts, "is_full": True}, 201)
    assert stock["total"] == 500 and not stock["needs_full_count"]


def racing_changes(pool):
    add_product("ham", "fresh")
    deliver("ham")

    def send(turn):  # Each turn leaves one sale, and one unit of waste that was put among earlier sales.
        waste = {"date": past_date(0), "units": 5, "happened_at": now()}
        call("POST", "/sales", {"receipt": f"ham{turn}", "lines": [{"sku": "ham", "units": 1}]}, copy=turn % 2)
        wrong, spare = (call("POST", "/products/ham/waste", waste, 201, copy)["record_id"] for copy in (0, 1))
        call("POST", f"/products/ham/history/{wrong}/correct", {"date": past_date(0), "units": 1}, 201, turn % 2)
        call("POST", f"/products/ham/history/{spare}/cancel", copy=turn % 2)

    list(pool.map(send, range(60)))
    assert call("GET", "/products/ham/stock")["total"] == MOST_UNITS - 120
    history = call("GET", "/products/ham/history?limit=200")["items"]
    assert len(history) == 182 and sum(item["sold_after"] for item in history) == 60


def racing_retirements(pool):
    def send(turn):  # One copy retires the product, while both take deliveries until one is refused.
        if turn == 0:
            time.sleep(0.05)
            return call("POST", "/products/jam/retire")["retired_at"]
        delivery = {"date": past_date(0), "units": 1}
        accepted = 0
        while (reply := exchange("POST", "/products/jam/deliveries", delivery, turn % 2))[0] == 201:
            accepted += 1
        assert reply[0] == 409 and json.loads(reply[1])["code"] == "retired", reply
        return accepted

    add_product("jam", "jars")
    for _ in range(10):
        call("POST", "/products/jam/restore", copy=1)
        retired_at, *accepted = pool.map(send, range(5))
        assert call("GET", "/products/jam/stock")["total"] == sum(accepted)
        latest = call("GET", "/products/jam/history?limit=1")["items"][0]["received_at"]
        assert datetime.datetime.fromisoformat(latest) <= datetime.datetime.fromisoformat(retired_at)
        call("POST", "/products/jam/checks", {"counts": [], "is_full": True}, 201)


def retired_aisle(pool, skus):
    listed = call("GET", "/aisles/long/checklist")["products"]
    list(pool.map(lambda sku: call("POST", f"/products/{sku}/retire"), skus))
    assert call("GET", "/products?aisle=long")["items"] == []
    assert [each["sku"] for each in call("GET", "/products?retired=true&limit=200")["items"]] == skus[:200]
    assert "long" in [each["aisle"] for each in call("GET", "/aisles")["items"]]  # Its goods are still there.
    assert call("GET", "/aisles/long/checklist")["products"] == listed
    assert exchange("PUT", "/aisles/long/stocker", {"account_id": 1}, 0)[0] == 204


def timed(case, *arguments):
    began = time.monotonic()
    result = case(*arguments)
    print(f"{case.__name__}: {time.monotonic() - began:.1f} s")
    return result


def main():
    with running(copies=2), ThreadPoolExecutor(8) as pool:
        timed(racing_tills, pool)
        timed(racing_changes, pool)
        long_aisle = timed(fill_long_aisle, pool)
        timed(longest_receipt, long_aisle)
        timed(racing_retirements, pool)
        timed(retired_aisle, pool, long_aisle)
        timed(oddest_receipts)
        timed(most_dates)

        # These are the aisles in which the cases above left goods that are due.
        assert [each["aisle"] for each in call("GET", "/checklist")["aisles"]] == ["fresh", "long", "tins"]


main()
