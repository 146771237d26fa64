#!/usr/bin/env python3
"""Runs a day of 5,000 shops on many vans through the built program.

Postgres plans a statement by the statistics that it last gathered, and with a long record those are
days or weeks old. So it takes the day that's being worked to have one trip and one stop.
"""
import threading
import time
from concurrent.futures import ThreadPoolExecutor
from contextlib import contextmanager

from api import call, running_server, sql
from factories import DAY, SHOPS, add_past_mondays, add_shops

TOMORROW = "2024-06-04"
FIRST_DRIVER = 2
MOST_ROWS_PER_SHOP = 500  # For all of a day's requests together.


def open_fleet(vans, shops=SHOPS):
    """Shares the shops among the vans, with one past day that's all that the statistics know of."""
    terms = {"price": 22, "cost": 14, "stale_value": 2, "packs_per_batch": 100, "max_batches": 5000}
    call("PUT", "/terms", terms)
    sql(f"""
        alter table trip set (autovacuum_enabled = false);
        alter table stop set (autovacuum_enabled = false);
        insert into account (name, role) select 'driver', 'driver' from generate_series(1, {vans});
        """)
    add_shops(shops, "'shop'", f"{FIRST_DRIVER} + n % {vans}", first_guess=30, standing="n % 3 * 5")
    add_past_mondays(weeks=1, planned=30, dropped=30, returned="id % 4")
    sql("analyze account, shop, plan, trip, stop")


def load(driver):
    """Returns the trip's path and its first shop."""
    trip = f"/days/{DAY}/drivers/{driver}"
    sheet = call("GET", f"{trip}/sheet")
    call("PUT", f"{trip}/load", {"packs": sheet["packs"]}, status=204)
    return trip, sheet["stops"][0]["shop_id"]


def keep_recording(trip, shop, is_done):
    packs = 0
    while not is_done.wait(0.1):
        packs = packs % 30 + 1
        call("PUT", f"{trip}/drops/{shop}", {"packs": packs}, status=204)


@contextmanager
def drivers_recording():
    """Each drop can make the lead's transaction start again, so a slow one might never finish."""
    call("PUT", f"/days/{DAY}/plan")
    under_way = [load(FIRST_DRIVER + van) for van in range(8)]
    is_done = threading.Event()
    with ThreadPoolExecutor(len(under_way)) as pool:
        drivers = [pool.submit(keep_recording, *van, is_done) for van in under_way]
        try:
            yield
        finally:
            is_done.set()
    for driver in drivers:
        driver.result()


def lead_works_while_drivers_record():
    open_fleet(vans=1000)
    with drivers_recording():
        for packs in [60_000, 90_000]:
            short = call("PUT", f"/days/{DAY}/production", {"packs": packs})
            assert sum(load["packs"] for load in short["loads"]) == packs
            assert short["standing_short"] == 0
            assert len(call("PUT", f"/days/{TOMORROW}/plan")["loads"]) == 1000

        # These shops are on vans that are still waiting.
        for shop in range(101, 111):
            handed = call("PUT", f"/days/{DAY}/stops/{shop}", {"driver_id": 1})
            assert sum(load["packs"] for load in handed["loads"]) == 90_000
        assert len(call("GET", f"/days/{DAY}/drivers/1/sheet")["stops"]) == 10


def slow_division_gets_its_turn():
    """A sleep makes a small day take as long as the largest can, on any machine."""
    open_fleet(vans=500, shops=1000)
    sql("""
        create function dawdle() returns trigger language plpgsql
          as 'begin perform pg_sleep(2.5); return null; end';
        create trigger dawdle after update on plan execute function dawdle()
        """)
    with drivers_recording():
        assert call("PUT", f"/days/{DAY}/production", {"packs": 500})["packs"] == 500


def send_each_of_a_days_requests(vans):
    open_fleet(vans)
    day = f"/days/{DAY}"
    for method in ["PUT", "PUT", "GET"]:
        assert len(call(method, f"{day}/plan")["loads"]) == vans
    call("PUT", f"{day}/production", {"packs": 60_000})
    for driver in [1, FIRST_DRIVER]:
        call("PUT", f"{day}/stops/1", {"driver_id": driver})
    trip, _ = load(FIRST_DRIVER)
    call("DELETE", f"{trip}/load", status=204)
    trip, shop = load(FIRST_DRIVER)
    call("PUT", f"{day}/production", {"packs": 90_000})
    call("PUT", f"{trip}/drops/{shop}", {"packs": 5}, status=204)
    call("PUT", f"{trip}/returns/{shop}", {"packs": 1}, status=204)
    loss = call("POST", f"{trip}/losses", {"packs": 1, "reason": "crushed"}, status=201)["id"]
    call("DELETE", f"{trip}/losses/{loss}", status=204)
    call("GET", f"{trip}/settlement")
    call("PUT", f"{trip}/check-in", {"packs": 1})
    call("DELETE", f"{trip}/check-in", status=204)
    call("GET", f"/shops/{shop}/forecast/{DAY}")


def rows_read():
    """Unlike a time, this is the same on any machine. A connection reports its count as it ends."""
    others = """
        select count(*) from pg_stat_activity
        where datname = current_database() and usename = user and pid <> pg_backend_pid()
        """
    while sql(others) != "0":
        time.sleep(0.1)
    return int(sql("""
        select (select sum(seq_tup_read) from pg_stat_user_tables)
          + (select sum(idx_tup_read) from pg_stat_user_indexes)
        """))


def work_is_in_proportion_to_the_shops(vans):
    with running_server():
        send_each_of_a_days_requests(vans)
    per_shop = rows_read() // SHOPS
    print(f"{vans} vans: {per_shop} rows read for each shop")
    assert 0 < per_shop <= MOST_ROWS_PER_SHOP, (vans, per_shop)


def empty_database():
    sql("set client_min_messages = warning; drop schema public cascade; create schema public")


for fleet in [1, 1000, SHOPS]:
    work_is_in_proportion_to_the_shops(fleet)
    empty_database()

for scene in [lead_works_while_drivers_record, slow_division_gets_its_turn]:
    with running_server():
        scene()
    empty_database()
