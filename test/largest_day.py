#!/usr/bin/env python3
"""Runs the largest day that the limits allow through the built program.

That's 5,000 shops of up to 1,000 packs, each with two years of Mondays. One driver has most of
them, and the other drivers all work at once.
"""
from concurrent.futures import ThreadPoolExecutor

from api import add_driver, call, running_server, sql, timed

DAY = "2024-06-03"
SHOPS = 5000
WEEKS = 104
SMALL_ROUTES = 16
SHOPS_PER_SMALL_ROUTE = 10
TERMS = {"price": 10000, "cost": 6000, "stale_value": 0}


def open_factory(dropped, returned):
    """Takes each past visit's packs as SQL, and returns the big route's driver and the others.

    The shops and visits go straight to the database, since they would take a million requests.
    """
    call("PUT", "/terms", {**TERMS, "packs_per_batch": 9999, "max_batches": 10000})
    big, _ = add_driver("big")
    small = [add_driver(f"driver {n}") for n in range(SMALL_ROUTES)]
    first_small = small[0][0]
    sql(f"""
        insert into shop (name, driver_id, position, opens, closes, first_guess, monday, tuesday,
            wednesday, thursday, friday, saturday, sunday, closed_on, is_active)
          select repeat('ñ', 100),
            case when n < {SMALL_ROUTES * SHOPS_PER_SMALL_ROUTE}
              then {first_small} + n % {SMALL_ROUTES} else {big} end,
            n, '07:00', '19:00', 1000, n % 3 * 50, 0, 0, 0, 0, 0, 0, '{{}}', true
          from generate_series(0, {SHOPS - 1}) n;
        insert into plan (day, price, cost, stale_value, packs_per_batch, max_batches,
            packs_wanted, batches)
          select date '{DAY}' - 7 * week, 22, 14, 2, 1000, {SHOPS}, {SHOPS * 1000}, {SHOPS}
          from generate_series(1, {WEEKS}) week;
        insert into trip (day, driver_id, loaded) select day, {big}, {SHOPS * 1000} from plan;
        insert into stop (day, shop_id, driver_id, position, opens, closes, standing, planned,
            dropped, returned)
          select day, id, {big}, 0, opens, closes, 0, 1000, {dropped}, {returned}
          from plan, shop;
        """)
    return big, small


def work_the_route(driver, token):
    """Loses one pack, drops the rest, and gets two back from each shop."""
    trip = f"/days/{DAY}/drivers/{driver}"
    sheet = call("GET", f"{trip}/sheet", token=token)
    call("PUT", f"{trip}/load", {"packs": sheet["packs"]}, token, 204)
    call("POST", f"{trip}/losses", {"packs": 1, "reason": "crushed"}, token, 201)
    for at, stop in enumerate(sheet["stops"]):
        dropped = stop["planned"] - (1 if at == 0 else 0)
        call("PUT", f"{trip}/drops/{stop['shop_id']}", {"packs": dropped}, token, 204)
        call("PUT", f"{trip}/returns/{stop['shop_id']}", {"packs": 2}, token, 204)

    settled = call("PUT", f"{trip}/check-in", {"packs": 2 * SHOPS_PER_SMALL_ROUTE})
    assert settled["gap"] == 0, settled
    assert settled["sales"] == sheet["packs"] - 1 - 2 * SHOPS_PER_SMALL_ROUTE, settled


def run_the_day():
    # One shop in forty has always sold out, so it has no day with returns to be found.
    big, small = open_factory(1000, "(id + extract(doy from day)::int) % 5 * (id % 40)")

    shop = {"name": "x", "driver_id": big, "opens": "07:00", "closes": "19:00", "first_guess": 1}
    assert call("POST", "/shops", shop, status=409)["code"] == "too_many_shops"
    inactive = call("POST", "/shops", {**shop, "is_active": False}, status=201)["id"]
    call("PATCH", f"/shops/{inactive}", {"is_active": True}, status=409)

    plan = timed("PUT", f"/days/{DAY}/plan")
    assert plan["packs"] > 4_500_000 and plan["spare"] == plan["standing_short"] == 0, plan
    call("PUT", f"/days/{DAY}/production", {"packs": 5})
    assert timed("DELETE", f"/days/{DAY}/production") == plan
    short = timed("PUT", f"/days/{DAY}/production", {"packs": 1_000_001})
    assert sum(load["packs"] for load in short["loads"]) == 1_000_001, short
    assert short["standing_short"] == 0, short

    # The last shop is on the big route, and goes to an account with no sheet and back.
    stop = f"/days/{DAY}/stops/{SHOPS}"
    assert len(timed("PUT", stop, {"driver_id": 1})["loads"]) == len(short["loads"]) + 1
    assert timed("PUT", stop, {"driver_id": big}) == short

    with ThreadPoolExecutor(SMALL_ROUTES) as pool:
        list(pool.map(lambda driver: work_the_route(*driver), small))

    timed("PUT", f"/days/{DAY}/production", {"packs": 100_000_000})
    trip = f"/days/{DAY}/drivers/{big}"
    load = timed("GET", f"{trip}/sheet")["packs"]
    call("PUT", f"{trip}/load", {"packs": load}, status=204)
    call("DELETE", f"{trip}/load", status=204)
    call("PUT", f"{trip}/load", {"packs": load}, status=204)
    for _ in range(100):
        call("POST", f"{trip}/losses", {"packs": 5_000_000, "reason": "ñ" * 200}, status=201)
    call("POST", f"{trip}/losses", {"packs": 1, "reason": "one too many"}, status=409)

    settled = timed("PUT", f"{trip}/check-in", {"packs": 5_000_000})
    assert settled["gap"] == load - 505_000_000
    assert settled["gap_value"] == settled["gap"] * TERMS["price"]


if __name__ == "__main__":
    with running_server():
        run_the_day()
