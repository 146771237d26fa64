// Forecasts from drawn records of up to ten years, against a plain model of which days count.
import keys
import server/scenarios { Reply }
import ../demand
import ../records { Day }
import ../units
import ./helpers {
  Driver, add_driver, add_shop, chances_in, change_shop, days_before_monday, forecast_of, monday,
  plan, produce, remove_holiday, remove_mark, set_holiday, set_mark, set_terms, usual_keys,
  wanted_on, with_server,
}

with scenarios, Keys, keys.KeyChecks = usual_keys()

type SomePacks = Int where 1 <= it <= 30

type Outcome =
  | missed
  | no_returns_yet(SomePacks)
  | sold_out(SomePacks)
  | one_returned_of(SomePacks)
  | most_returned_of(SomePacks)

// How many days before `monday` a shop's outcomes are, oldest first. All are Mondays but 99 and 90.
const days_drawn = [3640, 700, 182, 105, 99, 98, 91, 90, 84, 7]

data DrawnShop { first_guess: SomePacks, outcomes: [Outcome; 10] }

// The days with returns or a sell-out on the same weekday as a day, from `least` to `most` weeks
// before it.
fn DrawnShop.days_before(self, days_ago: Int, least: Int, most: Int) -> List<Day> {
  var days = List<Day>()
  for at, outcome in @outcomes {
    earlier_by = days_drawn[at] - days_ago
    if earlier_by % 7 != 0 or not (least <= earlier_by / 7 <= most) { continue }
    match outcome {
      :missed | :no_returns_yet(_) => {}
      :sold_out(sold) => days.push(Day { sold, reach: sold + 1, returned: 0 })
      :one_returned_of(dropped) => {
        days.push(Day { sold: dropped - 1, reach: dropped - 1, returned: 1 })
      }
      :most_returned_of(dropped) => {
        days.push(Day { sold: dropped / 3, reach: dropped / 3, returned: dropped - dropped / 3 })
      }
    }
  }

  days
}

// A shop is forecast like a new one that has just its last twelve weeks, and this first guess.
fn DrawnShop.guess_on(self, days_ago: Int) -> units.Packs {
  is_outgrown = @days_before(days_ago, 1, 1000).count(day => not day.is_sold_out()) >= 3
  older = @days_before(days_ago, 13, 1000)
  went_stale =
    older.any(day => day.returned > day.sold and day.sold + day.returned > @first_guess / 2)
  guess = if is_outgrown or went_stale { 0 } else { @first_guess }
  if @days_before(days_ago, 1, 12).any(day => not day.is_sold_out()) { return guess }

  from = older.find_last_where(day => not day.is_sold_out()) else 0
  max(guess, older[from..].map(day => day.sold).max() else 0)
}

fn DrawnShop.chances_on(self, days_ago: Int) -> List<Int> {
  forecast = demand.forecast(@days_before(days_ago, 1, 12), [], @guess_on(days_ago))
  forecast.chances.map(chance => Int(chance))
}

fn Driver.record(self, day: Str, shop: Int, outcome: Outcome) {
  replies: List<Reply> = match outcome {
    :missed => []
    :no_returns_yet(packs) => [@drop(shop, packs, day)]
    :sold_out(packs) => [@drop(shop, packs, day), @collect(shop, 0, day: day)]
    :one_returned_of(packs) => [@drop(shop, packs, day), @collect(shop, 1, day: day)]
    :most_returned_of(packs) => [
      @drop(shop, packs, day),
      @collect(shop, packs - packs / 3, day: day),
    ]
  }

  expect replies.all(reply => reply.status() == 204)
}

// Adds the shops to one driver's route, and enters their records.
fn enter_records(drawn: [DrawnShop]) -> (Driver, List<Int>) {
  set_terms()
  ana = add_driver("ana")

  // With a standing order no stop is planned at none, which would count as selling out.
  ids = drawn.map(shop => add_shop(ana, shop.first_guess))
  for id in ids {
    change_shop(id, `{"standing_orders":{"sunday":1,"monday":1,"tuesday":1}}`)
  }

  for at, days_ago in days_drawn {
    day = days_before_monday(days_ago)
    expect ana.load(plan(day).int_at("loads.0.packs"), day).status() == 204
    for place, shop in drawn { ana.record(day, ids[place], shop.outcomes[at]) }
  }

  (ana, ids)
}

test "forecasts, plans and divisions follow from a whole record" (drawn: [DrawnShop; 3]) {
  set_time_limit(5m)
  with_server(() => {
    (ana, ids) = enter_records(drawn)
    for place, shop in drawn {
      for days_ago in [105, 91, 7, 0, -1, -7, -84] {
        forecast = forecast_of(ids[place], days_before_monday(days_ago))
        expect chances_in(forecast) == shop.chances_on(days_ago)
        expect forecast.int_at("past_days.size") == shop.days_before(days_ago, 1, 12).size
      }
    }

    // With packs to spare, a shop is sent every one that it might sell.
    chances = drawn.map(shop => shop.chances_on(0))
    wanted = chances.sum(packs => max(packs.count(chance => chance > 600_000), 1))
    expect wanted_on(monday) == wanted
    _ = produce(100)
    expect ana.planned() == chances.map(packs => max(packs.count(chance => chance > 0), 1))
  })
}

type DayDrawn = Int where 0 <= it < 10

// Four shops have the same record, apart from one day. This doesn't use the model above.
test "however long ago a shop sold out, it's no worse off than with returns or no record" (
  shop: DrawnShop,
  changed: DayDrawn,
  dropped: SomePacks,
) {
  set_time_limit(5m)
  with_server(() => {
    outcomes: List<Outcome> = [
      :sold_out(dropped),
      :one_returned_of(dropped),
      :most_returned_of(dropped),
      :missed,
    ]
    (_, ids) = enter_records(outcomes.map(outcome => {
      var other = copy shop
      other.outcomes[changed] = outcome
      other
    }))

    for days_ago in [105, 91, 7, 0, -1, -7, -84] {
      chances = ids.map(id => chances_in(forecast_of(id, days_before_monday(days_ago))))
      for other in chances[1..] {
        expect chances[0].size >= other.size
        for at, chance in other { expect chances[0][at] >= chance }
      }
    }
  })
}

// Which of the drawn days are holidays, and which have one shop's own mark.
data DrawnMarks { holidays: [DayDrawn; 2], own: [DayDrawn; 3] }

fn DrawnShop.without(self, days: [DayDrawn]) -> DrawnShop {
  var rest = copy self
  for at in days { rest.outcomes[at] = :missed }
  rest
}

// The first two shops are marked, and their records differ only on marked days. The third has the
// first one's record, and no marks of its own.
test "a marked day counts as no record, whatever was recorded, until it's unmarked" (
  shop: DrawnShop,
  marked: DrawnMarks,
  others: [Outcome; 10],
) {
  set_time_limit(5m)
  with_server(() => {
    set_aside = copy marked.holidays[..] + marked.own[..]
    var twin = copy shop
    for at in set_aside { twin.outcomes[at] = others[at] }
    (_, ids) = enter_records([copy shop, twin, copy shop])

    for at in marked.holidays { set_holiday(100, days_before_monday(days_drawn[at])) }
    for at in marked.own {
      for id in ids[..2] { set_mark(id, `{}`, days_before_monday(days_drawn[at])) }
    }

    for days_ago in [105, 91, 7, 0, -1, -7, -84] {
      forecasts = ids.map(id => forecast_of(id, days_before_monday(days_ago)))
      expect forecasts[0].body == forecasts[1].body
      for (place, model) in [(0, shop.without(set_aside)), (2, shop.without(marked.holidays))] {
        expect chances_in(forecasts[place]) == model.chances_on(days_ago)
        expect forecasts[place].int_at("past_days.size") == model.days_before(days_ago, 1, 12).size
      }
    }

    for at in set_aside {
      remove_holiday(days_before_monday(days_drawn[at]))
      remove_mark(ids[0], days_before_monday(days_drawn[at]))
    }

    expect chances_in(forecast_of(ids[0], monday)) == shop.chances_on(0)
  })
}
