// Which of a shop's days count toward its forecast, on records that are written out. The two files
// that share this one's name try drawn records, and follow shops from week to week.
import json
import keys
import server/scenarios
import ../units { certain }
import ./helpers {
  Driver, add_shop, chances_in, change_shop, days_after, days_before_monday, forecast_of, lead,
  monday, next_monday, one_shop, open_shops, packs_body, plan, produce, remove_holiday, remove_mark,
  set_holiday, set_mark, set_terms, shops_a_and_b, tuesday, usual_keys, wanted_on, with_server,
}

with scenarios, Keys, keys.KeyChecks = usual_keys()

// It's given 25 packs each time.
fn shop_that_returned(returns: [Int]) -> (Driver, Int) {
  one_shop(first_guess: 60, record: returns.map(returned => (25, returned)))
}

// ## The last twelve weeks

test "stale returns lower a shop's delivery on that weekday alone" {
  with_server(() => {
    (ana, shop) = one_shop(first_guess: 30)
    for week, returned in [10, 14, 12] { ana.work(shop, 7 * (week + 1), 30, returned) }
    expect plan().int_at("loads.0.packs") == 18
    expect plan(tuesday).int_at("loads.0.packs") == 30

    forecast = lead().get("/shops/{shop}/forecast/{monday}")
    expect forecast.int_at("past_days.0.sold") == 18 and forecast.int_at("chances.size") == 20
    expect forecast.json_at("chances.17") == "0.666666"
  })
}

test "a shop that sold out is sent more, and more still if it ran out early" {
  with_server(() => {
    (ana, shop) = one_shop(first_guess: 20)
    ana.work(shop, 7, 20, 0)
    expect plan().int_at("loads.0.packs") == 21

    // That's judged by the hours that it kept on the day.
    _ = ana.collect(shop, 0, "13:00", days_before_monday(7))
    change_shop(shop, `{"closes":"13:00"}`)
    expect plan().int_at("loads.0.packs") == 28
  })
}

test "a shop that sold out of a short delivery isn't cut back" {
  with_server(() => {
    (ana, shop) = one_shop(first_guess: 30)
    ana.work(shop, 7, 4, 0, "08:00")
    expect plan().int_at("loads.0.packs") == 30
  })
}

test "a forecast leaves out old days, its own day, missed stops and drops with no returns yet" {
  with_server(() => {
    (ana, shop) = one_shop(first_guess: 30)
    for days_ago in [91, 84, 0] { ana.work(shop, days_ago, 30, 29 - days_ago / 7) }
    ana.work(shop, 14, 30, none)
    _ = plan(days_before_monday(7))
    expect lead().get("/shops/{shop}/forecast/{monday}").json_at("past_days")
      == `[{"sold":13,"reach":13,"is_sold_out":false}]`
  })
}

test "a shop that was sent nothing is tried again" {
  with_server(() => {
    (_, shop) = one_shop(first_guess: 0)
    expect plan(days_before_monday(7)).int_at("loads.0.packs") == 0
    expect plan().int_at("loads.0.packs") == 1
    expect lead().get("/shops/{shop + 1}/forecast/{monday}").status() == 404
  })
}

// ## Outgrowing the first guess

// The last of them is 2026-03-30.
const thirteen_mondays: List<Int> = [2, 2, 2, 0, 0, 0, 0, 0, 0, 0, 0, 0, 0]

test "the first guess doesn't come back when a day with returns is over twelve weeks old" {
  with_server(() => {
    (_, shop) = shop_that_returned(thirteen_mondays)
    for first_guess in [60, 0, 1000] {
      change_shop(shop, json.object().put("first_guess", first_guess).finish())
      expect wanted_on("2026-04-06") == 27

      forecast = forecast_of(shop, "2026-04-06")
      expect forecast.int_at("past_days.size") == 12
      expect chances_in(forecast) == List.filled(23, certain) + List.filled(4, 909_090)
    }
  })
}

test "packs to spare aren't sent on the strength of an outgrown guess" {
  with_server(() => {
    (ana, _) = shop_that_returned(thirteen_mondays)
    _ = plan("2026-04-06")
    expect lead().put("/days/2026-04-06/production", packs_body(40)).int_at("spare") == 13
    expect ana.sheet("2026-04-06").int_at("packs") == 27
  })
}

test "the first guess still counts on other weekdays, and up to the third day with returns" {
  with_server(() => {
    (_, shop) = shop_that_returned(thirteen_mondays)
    expect wanted_on("2026-04-07") == 60
    expect chances_in(forecast_of(shop, "2026-01-19"))
      == List.filled(23, certain) + List.filled(37, 333_333)
  })
}

test "two days with returns don't outgrow the first guess, however old they are" {
  with_server(() => {
    _ = shop_that_returned([2, 2])
    expect wanted_on("2026-06-01") == 60
  })
}

test "a corrected record counts as it now stands, once the day is planned or divided again" {
  with_server(() => {
    (ana, shop) = shop_that_returned([2, 2, 5])
    expect wanted_on("2026-06-01") == 20

    _ = ana.collect(shop, 0, day: "2026-01-05")
    expect ana.sheet("2026-06-01").int_at("packs") == 20
    expect wanted_on("2026-06-01") == 60

    _ = [ana.collect(shop, 1, day: "2026-01-05"), ana.collect(shop, 7, day: "2026-01-19")]
    expect ana.sheet("2026-06-01").int_at("packs") == 60
    expect lead().put("/days/2026-06-01/production", packs_body(60)).int_at("spare") == 42

    _ = ana.drop(shop, 24, "2026-01-12")  // This clears that day's returns.
    expect wanted_on("2026-06-01") == 60
  })
}

test "a first guess that came back mostly stale over twelve weeks ago isn't sent again" {
  with_server(() => {
    _ = one_shop(first_guess: 100, record: [(100, 70)])
    expect wanted_on("2026-06-01") == 30
  })
}

// ## Older days

test "a shop with no recent returns goes by what it sold on its latest day with some" {
  with_server(() => {
    (ana, shop) = shop_that_returned([2, 2, 5])
    expect wanted_on("2026-06-01") == 20

    forecast = forecast_of(shop, "2026-06-01")
    expect forecast.int_at("past_days.size") == 0
    expect chances_in(forecast) == List.filled(20, certain)

    ana.work_on("2026-05-25", shop, 4, 0, "08:00")
    expect wanted_on("2026-06-01") == 20
  })
}

// It sold 5 on each of three Mondays, and on the fourth it had sold out of 25 by eight o'clock.
fn shop_that_sold_out_and_shut() -> (Driver, Int) {
  (ana, shop) = one_shop(first_guess: 10, record: [(25, 20), (25, 20), (25, 20)])
  ana.work_on("2026-01-26", shop, 25, 0, "08:00")
  (ana, shop)
}

test "a shop that sold out and then shut for a season reopens on what it sold" {
  with_server(() => {
    (_, shop) = shop_that_sold_out_and_shut()
    for first_guess in [10, 1000] {
      change_shop(shop, json.object().put("first_guess", first_guess).finish())
      expect wanted_on("2026-06-01") == 25

      forecast = forecast_of(shop, "2026-06-01")
      expect forecast.int_at("past_days.size") == 0
      expect chances_in(forecast) == List.filled(25, certain)
    }
  })
}

test "until the first guess is outgrown, the larger of it and an old sell-out counts" {
  with_server(() => {
    (_, shop) = one_shop(first_guess: 10, record: [(25, 20), (25, 20), (25, 0)])
    expect wanted_on("2026-06-01") == 25
    change_shop(shop, `{"first_guess":60}`)
    expect wanted_on("2026-06-01") == 60
  })
}

test "a shop's best older day counts, but none from before its latest one with returns" {
  with_server(() => {
    _ = one_shop(first_guess: 10, record: [(40, 0), (25, 20), (25, 20), (25, 20), (12, 0), (8, 0)])
    expect wanted_on("2026-06-01") == 12
  })
}

test "every older day counts for a shop that never had returns" {
  with_server(() => {
    _ = one_shop(first_guess: 10, record: [(18, 0), (14, 0)])
    expect wanted_on("2026-06-01") == 18
  })
}

test "an old sell-out counts until a recent day has returns" {
  with_server(() => {
    (ana, shop) = shop_that_sold_out_and_shut()
    ana.work_on("2026-05-25", shop, 4, 0)
    expect wanted_on("2026-06-01") == 25

    _ = [ana.drop(shop, 9, "2026-05-25"), ana.collect(shop, 2, day: "2026-05-25")]
    expect ana.sheet("2026-06-01").int_at("packs") == 25
    expect wanted_on("2026-06-01") == 7
  })
}

// ## Trials

fn shop_that_always_sold_out() -> (Driver, Int) {
  one_shop(first_guess: 30, record: List.filled(12, (30, 0)))
}

const after_twelve_mondays: Str = "2026-03-30"

test "twelve sell-outs bring a trial of half as much again, unless the margin is too thin" {
  with_server(() => {
    (_, shop) = shop_that_always_sold_out()
    expect chances_in(forecast_of(shop, after_twelve_mondays))
      == List.filled(31, certain) + List.filled(14, 923_076)

    for (price, batches) in [(15, 31), (16, 45)] {
      set_terms(price: price, packs_per_batch: 1, max_batches: 500)
      expect plan(after_twelve_mondays).int_at("batches") == batches
    }
  })
}

test "a holiday scales a trial, and an order comes on top of it" {
  with_server(() => {
    (_, shop) = shop_that_always_sold_out()
    set_holiday(50, after_twelve_mondays)
    set_mark(shop, `{"order":10}`, after_twelve_mondays)
    expect chances_in(forecast_of(shop, after_twelve_mondays))
      == List.filled(15, certain) + List.filled(7, 923_076)
    expect plan(after_twelve_mondays).int_at("batches") == 32
  })
}

test "in a shortage, the packs on trial give way to a new shop's first guess" {
  with_server(() => {
    (ana, _) = shop_that_always_sold_out()
    _ = add_shop(ana, first_guess: 20)
    expect plan(after_twelve_mondays).int_at("batches") == 65
    _ = produce(55, after_twelve_mondays)
    expect ana.planned(after_twelve_mondays) == [35, 20]
  })
}

test "a missed stop or a marked day doesn't end a run of sell-outs, as a day with returns does" {
  with_server(() => {
    (ana, shop) = one_shop(first_guess: 30, record: [(30, 0)])
    expect ana.load(plan(next_monday).int_at("loads.0.packs"), next_monday).status() == 204
    for (day, returned) in [("2026-01-19", 0), ("2026-01-26", 5), ("2026-02-02", 0)] {
      ana.work_on(day, shop, 30, returned)
    }

    expect chances_in(forecast_of(shop, "2026-02-09"))
      == List.filled(25, certain) + List.filled(6, 800_000)
    set_mark(shop, `{}`, "2026-01-26")
    expect chances_in(forecast_of(shop, "2026-02-09"))
      == List.filled(31, certain) + List.filled(2, 750_000)
  })
}

// Plans each Monday, for shops with a first guess of 0 and 50 packs to a batch, and records
// nothing.
fn batches_from_nothing(shops: Size, mondays: Size) -> List<Int> {
  _ = open_shops(List.filled(shops, 0), packs_per_batch: 50)
  List.filled_by(mondays, week => plan(days_after(monday, 7 * week)).int_at("batches"))
}

test "two shops that are sent nothing are too few to fill a batch of 50 with their trials" {
  with_server(() => {
    expect batches_from_nothing(shops: 2, mondays: 20) == List.filled(20, 0)
  })
}

test "three shops that are sent nothing get a batch of 50 on their twelfth Monday" {
  with_server(() => {
    expect batches_from_nothing(shops: 3, mondays: 12) == List.filled(11, 0) + [1]
  })
}

// ## Marked days

test "a holiday isn't a past day, and doesn't help to outgrow the first guess" {
  with_server(() => {
    (_, shop) = shop_that_returned([5, 5, 5])
    set_holiday(100, "2026-01-19")
    forecast = forecast_of(shop, "2026-01-26")
    expect forecast.int_at("past_days.size") == 2
    expect chances_in(forecast) == List.filled(20, certain) + List.filled(40, 333_333)

    remove_holiday("2026-01-19")
    restored = forecast_of(shop, "2026-01-26")
    expect restored.int_at("past_days.size") == 3
    expect chances_in(restored) == List.filled(20, certain)
  })
}

test "a party isn't learned as usual trade, next week or months later, until it's unmarked" {
  with_server(() => {
    (ana, a, _) = shops_a_and_b()
    set_mark(a, `{"order":80}`)
    ana.work_on(monday, a, 100, 0)
    for day in ["2026-01-12", "2026-06-01"] {
      forecast = forecast_of(a, day)
      expect forecast.int_at("past_days.size") == 0
      expect chances_in(forecast) == List.filled(20, certain)
    }

    remove_mark(a)
    expect chances_in(forecast_of(a, "2026-06-01")) == List.filled(100, certain)
  })
}

test "a holiday scales a forecast, and a settled day can be set aside without changing it" {
  with_server(() => {
    (ana, shop) = one_shop(first_guess: 20, record: [(25, 5), (25, 5), (25, 5), (25, 20)])
    (storm, day) = ("2026-01-26", "2026-02-02")
    expect lead().put(ana.path("check-in", storm), packs_body(20)).status() == 200
    expect chances_in(forecast_of(shop, day)) == List.filled(5, certain) + List.filled(15, 750_000)

    set_holiday(50, day)
    expect chances_in(forecast_of(shop, day)) == List.filled(2, certain) + List.filled(8, 750_000)

    before = (ana.sheet(storm).body, ana.client.get(ana.path("settlement", storm)).body)
    set_mark(shop, `{}`, storm)
    forecast = forecast_of(shop, day)
    expect forecast.int_at("past_days.size") == 3
    expect chances_in(forecast) == List.filled(10, certain)
    expect (ana.sheet(storm).body, ana.client.get(ana.path("settlement", storm)).body) == before
  })
}

test "a forecast goes by a shop's own percent if it has one, and ignores orders and closings" {
  with_server(() => {
    (_, a, b) = shops_a_and_b()
    set_holiday(50)
    set_mark(b, `{"is_closed":true,"order":30,"percent":150}`)
    expect chances_in(forecast_of(a, monday)) == List.filled(10, certain)
    expect chances_in(forecast_of(b, monday)) == List.filled(15, certain)

    set_mark(b, `{"is_closed":true,"order":30}`)
    expect chances_in(forecast_of(b, monday)) == List.filled(5, certain)
  })
}
