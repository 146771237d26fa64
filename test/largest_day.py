#!/usr/bin/env python3
"""Runs the largest day that the limits allow through the built program.

That's 5,000 shops of up to 1,000 packs, each with two years of Mondays. One driver has most of
them, and the other drivers all work at once.
"""
from concurrent.futures import ThreadPoolExecutor

from api import call, running_server, timed
from factories import DAY, SHOPS, SHOPS_PER_SMALL_ROUTE, SMALL_ROUTES, TERMS, open_largest_factory


def work_the_route(driver, token):
    """Loses one pack, drops the rest, and gets two back from each shop."""
    trip = f"/days/{DAY}/drivers/{driver}"
    sheet = call("GET", f"{trip}/sheet", token=token)
    call("PUT", f"{trip}/load", {"packs": sheet["packs"]}, token, 204)
    call("POST", f"{trip}/losses", {"packs": 1, "reason": "crushed"}, token, 201)
    for at, stop in enumerate(sheet["stops"]):
        dropped = stop["planned"] - (1 if at == 0 else 0)
        call("PUT", f"{trip}/drops/{stop['shop_id']}", {"packs": dropped}, token, 204)
        call("PUT", f"{trip}/returns/{stop['shop_id']}", {"packs": 2}, token, 204)

    settled = call("PUT", f"{trip}/check-in", {"packs": 2 * SHOPS_PER_SMALL_ROUTE})
    assert settled["gap"] == 0, settled
    assert settled["sales"] == sheet["packs"] - 1 - 2 * SHOPS_PER_SMALL_ROUTE, settled


def run_the_day():
    # One shop in forty has always sold out, so it has no day with returns to be found.
    big, small = open_largest_factory(1000, "(id + extract(doy from day)::int) % 5 * (id % 40)")

    shop = {"name": "x", "driver_id": big, "opens": "07:00", "closes": "19:00", "first_guess": 1}
    assert call("POST", "/shops", shop, status=409)["code"] == "too_many_shops"
    inactive = call("POST", "/shops", {**shop, "is_active": False}, status=201)["id"]
    call("PATCH", f"/shops/{inactive}", {"is_active": True}, status=409)

    plan = timed("PUT", f"/days/{DAY}/plan")
    assert plan["packs"] > 4_500_000 and plan["spare"] == plan["standing_short"] == 0, plan
    call("PUT", f"/days/{DAY}/production", {"packs": 5})
    assert timed("DELETE", f"/days/{DAY}/production") == plan
    short = timed("PUT", f"/days/{DAY}/production", {"packs": 1_000_001})
    assert sum(load["packs"] for load in short["loads"]) == 1_000_001, short
    assert short["standing_short"] == 0, short

    # The last shop is on the big route, and goes to an account with no sheet and back.
    stop = f"/days/{DAY}/stops/{SHOPS}"
    assert len(timed("PUT", stop, {"driver_id": 1})["loads"]) == len(short["loads"]) + 1
    assert timed("PUT", stop, {"driver_id": big}) == short

    with ThreadPoolExecutor(SMALL_ROUTES) as pool:
        list(pool.map(lambda driver: work_the_route(*driver), small))

    timed("PUT", f"/days/{DAY}/production", {"packs": 100_000_000})
    trip = f"/days/{DAY}/drivers/{big}"
    load = timed("GET", f"{trip}/sheet")["packs"]
    call("PUT", f"{trip}/load", {"packs": load}, status=204)
    call("DELETE", f"{trip}/load", status=204)
    call("PUT", f"{trip}/load", {"packs": load}, status=204)
    for _ in range(100):
        call("POST", f"{trip}/losses", {"packs": 5_000_000, "reason": "ñ" * 200}, status=201)
    call("POST", f"{trip}/losses", {"packs": 1, "reason": "one too many"}, status=409)

    settled = timed("PUT", f"{trip}/check-in", {"packs": 5_000_000})
    assert settled["gap"] == load - 505_000_000
    assert settled["gap_value"] == settled["gap"] * TERMS["price"]


with running_server():
    run_the_day()
