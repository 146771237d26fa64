#!/usr/bin/env python3
"""Plans the largest day when every shop has sold out on every Monday for two years.

Each shop's best day was its first, so none of its record can be skipped.
"""
from api import running_server, sql, timed
from factories import DAY, SHOPS, WEEKS, open_largest_factory

with running_server():
    open_largest_factory(f"case when day = date '{DAY}' - {7 * WEEKS} then 1000 else 900 end", 0)
    for _ in range(2):  # Postgres may read the record another way once it has statistics.
        assert timed("PUT", f"/days/{DAY}/plan")["packs_wanted"] == SHOPS * 1000
        assert timed("PUT", f"/days/{DAY}/production", {"packs": SHOPS * 1000})["spare"] == 0
        sql("analyze stop")
