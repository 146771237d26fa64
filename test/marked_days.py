#!/usr/bin/env python3
"""Plans the largest day when every shop is marked on it, and on all of two years of Mondays.

Every shop has always sold out, so the whole of its record has to be checked against the marks.
"""
from api import running_server, sql, timed
from factories import DAY, SHOPS, WEEKS, open_largest_factory


def plan_and_divide(packs_each):
    plan = timed("PUT", f"/days/{DAY}/plan")
    assert plan["packs_wanted"] == SHOPS * packs_each and not plan["marks_changed"], plan
    spare = timed("PUT", f"/days/{DAY}/production", {"packs": SHOPS * 1000})["spare"]
    assert spare == SHOPS * (1000 - packs_each), spare


with running_server():
    open_largest_factory(900, 0)

    # The statistics then say that one shop has all the marks, so that an index looks useless.
    sql(f"""
        alter table mark set (autovacuum_enabled = false);
        update shop set first_guess = 180;
        insert into mark (day, shop_id, is_closed, ordered)
          select date '{DAY}' - 7 * week, 1, true, 0 from generate_series({WEEKS + 1}, 6000) week;
        analyze mark;
        insert into mark (day, shop_id, is_closed, ordered, percent)
          select date '{DAY}' - 7 * week, id, false, 99, 500
          from generate_series(0, {WEEKS}) week, shop;
        """)
    plan_and_divide(5 * 180 + 99)

    sql(f"""
        insert into holiday select date '{DAY}' - days, 50 from generate_series(0, 40000) days;
        analyze mark, holiday;
        """)
    assert timed("GET", f"/days/{DAY}/plan")["marks_changed"]
    plan_and_divide(5 * 180 + 99)

    assert len(timed("GET", f"/days/{DAY}/marks")["shops"]) == SHOPS
    assert timed("GET", f"/shops/1/forecast/{DAY}") == {"past_days": [], "chances": [1] * 900}
