"""Large factories for the scripts to start from.

Their shops and records go straight to the database, since they would take a million requests.
"""
from api import add_driver, call, sql

DAY = "2024-06-03"  # The Monday that the scripts plan.
SHOPS = 5000  # The most that can be active.


def add_shops(count, name, driver, first_guess, standing):
    """The last four are SQL, in which n counts the shops from 0. The standing order is Monday's."""
    sql(f"""
        insert into shop (name, driver_id, position, opens, closes, first_guess, monday, tuesday,
            wednesday, thursday, friday, saturday, sunday, closed_on, is_active)
          select {name}, {driver}, n, '07:00', '19:00', {first_guess}, {standing},
            0, 0, 0, 0, 0, 0, '{{}}', true
          from generate_series(0, {count - 1}) n
        """)


def add_past_mondays(weeks, planned, dropped, returned, driver="driver_id"):
    """Gives every shop a stop on each. The last three are SQL, on the day and the shop's row."""
    sql(f"""
        insert into plan (day, price, cost, stale_value, packs_per_batch, max_batches,
            packs_wanted, batches)
          select date '{DAY}' - 7 * week, 22, 14, 2, {planned}, {SHOPS}, {SHOPS * planned}, {SHOPS}
          from generate_series(1, {weeks}) week;
        insert into trip (day, driver_id, loaded)
          select day, {driver}, {planned} * count(*) from plan, shop group by 1, 2;
        insert into stop (day, shop_id, driver_id, position, opens, closes, standing, planned,
            dropped, returned)
          select day, id, {driver}, position, opens, closes, monday, {planned},
            {dropped}, {returned}
          from plan, shop
        """)


WEEKS = 104
SMALL_ROUTES = 16
SHOPS_PER_SMALL_ROUTE = 10
TERMS = {"price": 10000, "cost": 6000, "stale_value": 0}


def open_largest_factory(dropped, returned):
    """Takes each past visit's packs as SQL, and returns the big route's driver and the others."""
    call("PUT", "/terms", {**TERMS, "packs_per_batch": 9999, "max_batches": 10000})
    big, _ = add_driver("big")
    small = [add_driver(f"driver {n}") for n in range(SMALL_ROUTES)]
    first_small = small[0][0]
    driver = f"""
        case when n < {SMALL_ROUTES * SHOPS_PER_SMALL_ROUTE}
          then {first_small} + n % {SMALL_ROUTES} else {big} end
        """
    add_shops(SHOPS, "repeat('ñ', 100)", driver, first_guess=1000, standing="n % 3 * 50")
    add_past_mondays(WEEKS, planned=1000, dropped=dropped, returned=returned, driver=big)
    return big, small
