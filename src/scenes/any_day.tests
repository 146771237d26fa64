// Drawn days and races, against the plain model in src/factory.tests.
import json
import keys
import random
import tasks
import server/scenarios
import ../baking
import ../factory { Answer, Factory, Step, View }
import ../forecast_route { PastDay }
import ./helpers {
  Driver, PastDays, add_driver, add_shop, after, change_shop, days_before_monday, forecast_of,
  hand_over, lead, monday, next_monday, plan, produce, put_terms, usual_keys, with_server,
  withdraw_report,
}

with scenarios, Keys, keys.KeyChecks = usual_keys()

// The drivers, by the numbers of their vans in the model.
data Fleet { drivers: List<Driver> }

// Gives the server the model's terms, drivers and shops.
fn open_factory(model: Factory) -> Fleet {
  put_terms(json.encode(model.terms))
  drivers = List.filled_by(factory.vans, van => add_driver("driver {van}"))
  for place, shop in model.shops {
    id = add_shop(drivers[shop.van], shop.first_guess, shop.standing)
    hours = factory.hours_at(place)
    change_shop(id, json.object().put("opens", hours.opens).put("closes", hours.closes).finish())
  }

  Fleet { drivers }
}

fn Fleet.send(self, step: Step, day: Str = monday) -> Answer {
  reply = match step {
    :plan => plan(day)
    :produce(packs) => produce(packs, day)
    :withdraw_report => withdraw_report(day)
    :set_price(pesos) => {
      terms = json.decode<baking.Terms>(lead().get("/terms").body)
      lead().put("/terms", json.encode(baking.Terms {
        ..terms,
        price: baking.Pesos.units(100 * pesos),
      }))
    }
    :change_shop(place, van, standing) => {
      orders = json.object().put("monday", standing)
      changes = json.object().put("driver_id", @drivers[van].id).object("standing_orders", orders)
      lead().patch("/shops/{place + 1}", changes.finish())
    }
    :mark_holiday(none) => lead().delete("/days/{day}/holiday")
    :mark_holiday(some(percent)) => {
      lead().put("/days/{day}/holiday", json.object().put("percent", percent).finish())
    }
    :mark_shop(place, none) => lead().delete("/days/{day}/marks/{place + 1}")
    :mark_shop(place, some(mark)) => lead().put("/days/{day}/marks/{place + 1}", json.encode(mark))
    :hand_over(place, van) => hand_over(place + 1, @drivers[van].id, day)
    :load(van, packs) => @drivers[van].load(packs, day)
    :unload(van) => lead().delete(@drivers[van].path("load", day))
    :drop(van, place, packs) => @drivers[van].drop(place + 1, packs, day)
    :collect(van, place, packs, at) => {
      if at is some(when) {
        @drivers[van].collect(place + 1, packs, "{when}", day)
      } else {
        @drivers[van].collect(place + 1, packs, day: day)
      }
    }
    :lose(van, packs) => @drivers[van].lose(packs, day: day)
    :withdraw_oldest(van) => @drivers[van].withdraw_oldest(day)
    :check_in(van, packs) => @drivers[van].check_in(packs, day)
    :reopen(van) => lead().delete(@drivers[van].path("check-in", day))
  }

  match reply.status() {
    200..=299 => :done
    400 => :before_opening  // The steps have nothing else wrong with them.
    404 => :not_found
    else => Answer.from_name(reply.text_at("code")) else panic("{reply.body} isn't in the model")
  }
}

// What the lead and each driver are shown.
fn Fleet.view(self) -> View {
  var sheets = List<factory.Sheet?>(), settlements = List<factory.Settlement?>()
  for driver in @drivers {
    (sheet, settlement) = (driver.sheet(), driver.settlement())
    sheets.push(if sheet.status() == 404 { none } else { json.decode<factory.Sheet>(sheet.body) })
    settlements.push(match settlement.status() {
      404 | 409 => none
      else => json.decode<factory.Settlement>(settlement.body)
    })
  }

  summary = json.decode<factory.PlanView>(lead().get("/days/{monday}/plan").body)
  View { plan: summary, sheets, settlements }
}

// Has every shop visited on each of the last three Mondays.
fn Fleet.work_past_weeks(self, edit model: Factory, edit rng: random.Rng) {
  for days_ago in [21, 14, 7] {
    day = days_before_monday(days_ago)
    var then = copy model
    expect @send(:plan, day) == then.apply(:plan)
    for place, shop in copy model.shops {
      load = Step.load(shop.van, then.packs_on(shop.van))
      for step in [load] + factory.draw_visit(edit rng, shop.van, place) {
        answer = then.apply(step)
        expect @send(step, day) == answer and answer is :done | :before_opening
      }

      if then.as_day(place) is some(past) { model.shops[place].past.push(past) }
    }
  }
}

// The lines of all the sheets, by shop.
fn all_lines(shown: View) -> List<factory.Line> {
  shown.sheets
    .filter_map(sheet => sheet)
    .flat_map(sheet => sheet.stops)
    .sorted_by(line => line.shop_id)
}

// These are the rules of NOTES.md as a driver or a shop would notice them, without the model.
fn expect_no_harm(before: View, step: Step, after: View) {
  sheets = after.sheets.filter_map(sheet => sheet)
  waiting = sheets.filter(sheet => not sheet.is_loaded).flat_map(sheet => sheet.stops)
  expect sheets.sum(sheet => sheet.stops.sum(line => line.planned)) <= after.plan.packs
  if waiting.any(line => line.planned < max(line.standing, line.order)) {
    expect after.plan.spare == 0 and waiting.all(line => line.planned <= line.standing)
  }

  for line in sheets.flat_map(sheet => sheet.stops) {
    if line.ran_out_at is some(when) { expect when >= factory.hours_at(line.shop_id - 1).opens }
  }

  if step is :hand_over(_, _) {
    expect all_lines(after) == all_lines(before) and after.plan.batches == before.plan.batches
  }

  // Until a van is loaded, a lead can always get back to what the batches hold.
  if step is :withdraw_report and not sheets.any(sheet => sheet.is_loaded) {
    expect after.plan.produced is none and after.plan.batches == before.plan.batches
  }

  for van in 0..factory.vans {
    if before.sheets[van] is some(sheet) and sheet.is_loaded and step != :unload(van) {
      expect after.sheets[van]?.stops.map(line => (line.shop_id, line.planned, line.order))
        == sheet.stops.map(line => (line.shop_id, line.planned, line.order))
    }

    if before.settlements[van] is some(settled) and settled.is_final and step != :reopen(van) {
      expect after.settlements[van] == settled
    }

    if after.settlements[van] is some(shown) {
      expect shown.load == shown.sales + shown.returns + shown.losses + shown.gap
      expect after.sheets[van]?.packs == shown.load
    }
  }
}

// Takes each step on the server and in the model, and compares all that they then show.
fn Fleet.play(self, edit model: Factory, steps: [Step]) {
  for step in steps {
    before = model.view()
    expect (step, @send(step)) == (step, model.apply(step))
    after = @view()
    expect_no_harm(before, step, after)
    expect (step, after) == (step, model.view())
  }
}

test "a day of marks, handovers, shortages, loads, visits and check-ins agrees with a plain model" (
  seed: u64,
) {
  set_time_limit(5m)
  with_server(() => {
    var rng = random.new(seed)
    var model = factory.draw_factory(edit rng)
    fleet = open_factory(model)
    fleet.work_past_weeks(edit model, edit rng)
    for step in factory.draw_first_marks(edit rng) { expect fleet.send(step) == model.apply(step) }
    fleet.play(edit model, [:plan])
    for _ in 0..factory.morning_steps {
      fleet.play(edit model, [model.draw_morning_step(edit rng)])
    }

    for _ in 0..factory.later_steps { fleet.play(edit model, model.draw_later_steps(edit rng)) }

    // The day then counts toward next Monday's forecasts.
    for place, shop in model.shops {
      var days = copy shop.past
      if model.as_day(place) is some(day) { days.push(day) }
      expect json.decode<PastDays>(forecast_of(place + 1, next_monday).body).past_days
        == days.map(day => PastDay {
          sold: day.sold,
          reach: day.reach,
          is_sold_out: day.returned == 0,
        })
    }
  })
}

test "requests that race act as if they came one at a time" (seed: u64) {
  set_time_limit(5m)
  with_server(() => {
    var rng = random.new(seed)
    var model = factory.draw_factory(edit rng)
    fleet = open_factory(model)

    // The shop's change gives planning again something to do.
    for step in [Step.plan, :change_shop(0, 1, 9)] { expect fleet.send(step) == model.apply(step) }
    simulate(only: [], () => {
      for _ in 0..8 {
        racers = model.draw_race(edit rng).map(step => (step, rng.below(30)))
        answered =
          tasks.map(racers, ((step, delay)) => (step, after(delay, () => fleet.send(step))))
        shown = fleet.view()
        model = model.explain(answered, shown) else panic("no order explains {answered}")
      }
    })
  })
}
