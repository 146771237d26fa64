// What a driver records at each shop.
import json
import keys
import server/scenarios
import ../forecast_route { PastDay }
import ./helpers {
  Driver, PastDays, change_shop, forecast_of, monday, one_shop, plan, set_off, tuesday, usual_keys,
  with_server,
}

with scenarios, Keys, keys.KeyChecks = usual_keys()

test "drops, returns and the time a shop ran out are shown on the sheet" {
  with_server(() => {
    (ana, first, second) = set_off()
    expect ana.drop(first, 18).status() == 204 and ana.drop(second, 12).status() == 204
    expect ana.collect(first, 3).status() == 204 and ana.collect(second, 0, "14:30").status() == 204

    sheet = ana.sheet()
    expect sheet.int_at("stops.0.dropped") == 18 and sheet.int_at("stops.0.returned") == 3
    expect sheet.text_at("stops.1.ran_out_at") == "14:30:00"
  })
}

test "a drop or a return that can't be true is refused" {
  with_server(() => {
    (ana, first, _) = set_off()
    expect ana.collect(first, 0).text_at("code") == "no_drop"
    expect ana.drop(first, -1).status() == 400 and ana.drop(99, 5).status() == 404
    _ = ana.drop(first, 18)
    expect ana.collect(first, 19).text_at("code") == "more_than_dropped"
    expect ana.collect(first, 1, "14:30").status() == 400

    _ = plan(tuesday)
    expect ana.drop(first, 5, tuesday).text_at("code") == "not_loaded"
  })
}

test "a repeated drop keeps its returns, and a changed one clears them" {
  with_server(() => {
    (ana, first, _) = set_off()
    _ = [ana.drop(first, 18), ana.collect(first, 3), ana.drop(first, 18)]
    expect ana.sheet().int_at("stops.0.returned") == 3
    expect ana.drop(first, 2).status() == 204
    expect ana.sheet().json_at("stops.0.returned") == "null"
  })
}

// ## The time of running out

// It's open from 07:00 to 19:00, and had sold its 20 packs by 14:00.
fn shop_that_ran_out() -> (Driver, Int) {
  (ana, shop) = one_shop(first_guess: 10)
  ana.work_on(monday, shop, 20, 0, "14:00")
  (ana, shop)
}

fn expect_one_day_reaching(shop: Int, reach: Int) {
  expect json.decode<PastDays>(forecast_of(shop, "2026-01-12").body).past_days
    == [PastDay { sold: 20, reach, is_sold_out: true }]
}

test "a shop can't run out before it opens" {
  with_server(() => {
    (ana, shop) = shop_that_ran_out()
    for when in ["02:00", "06:59", "06:59:59.999"] {
      refused = ana.collect(shop, 0, when)
      expect refused.status() == 400 and refused.text_at("error").contains("07:00")
    }

    expect ana.sheet().text_at("stops.0.ran_out_at") == "14:00:00"
    expect_one_day_reaching(shop, 34)
  })
}

test "a shop can run out as it opens, or after it closes" {
  with_server(() => {
    (ana, shop) = shop_that_ran_out()
    for (when, reach) in [("07:00", 40), ("21:00", 21)] {
      expect ana.collect(shop, 0, when).status() == 204
      expect_one_day_reaching(shop, reach)
    }
  })
}

test "a time of running out goes by the hours that the day's plan kept" {
  with_server(() => {
    (ana, shop) = shop_that_ran_out()
    change_shop(shop, `{"opens":"05:00"}`)
    refused = ana.collect(shop, 0, "06:00")
    expect refused.status() == 400 and refused.text_at("error").contains("07:00")

    change_shop(shop, `{"opens":"09:00"}`)
    expect ana.collect(shop, 0, "08:00").status() == 204
  })
}
