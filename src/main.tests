// These tests run the real server beside an empty database, on a simulated network and clock.
import json
import random
import sql
import tasks
import server/access_test { Customer }
import server/db { Schema }
import server/request_search
import server/scenarios
import server/test_db
import server/two_worlds
import ./baking
import ./factory { Answer, Factory, Step, View }
import ./history { PastDay }
import ./scenes/helpers {
  Driver, PastDays, add_driver, add_shop, after, change_shop, days_after, days_before_monday,
  expect_to_break, forecast_of, hand_over, lead, line, loads_in, marks_changed, monday, name_body,
  next_monday, packs_body, plan, produce, put_terms, refusal, remove_holiday, remove_mark,
  set_holiday, set_mark, set_off, set_terms, shop_a, shop_body, shop_c, three_drivers, today,
  totals, tuesday, two_routes, usual_keys, with_server, with_token, withdraw_report,
}

with scenarios, Keys, KeyChecks = usual_keys()

// ## Any day

// The drivers, by the numbers of their vans in the model.
data Fleet { drivers: List<Driver> }

// Gives the server the model's terms, drivers and shops.
fn open_factory(model: Factory) -> Fleet {
  put_terms(json.encode(model.terms))
  drivers = List.filled_by(factory.vans, van => add_driver("driver {van}"))
  for place, shop in model.shops {
    id = add_shop(drivers[shop.van], shop.first_guess, shop.standing)
    hours = factory.hours_at(place)
    change_shop(id, json.object().put("opens", hours.opens).put("closes", hours.closes).finish())
  }

  Fleet { drivers }
}

fn Fleet.send(self, step: Step, day: Str = monday) -> Answer {
  reply = match step {
    :plan => plan(day)
    :produce(packs) => produce(packs, day)
    :withdraw_report => withdraw_report(day)
    :set_price(pesos) => {
      terms = json.decode<baking.Terms>(lead().get("/terms").body)
      lead().put("/terms", json.encode(baking.Terms {
        ..terms,
        price: baking.Pesos.units(100 * pesos),
      }))
    }
    :change_shop(place, van, standing) => {
      orders = json.object().put("monday", standing)
      changes = json.object().put("driver_id", @drivers[van].id).object("standing_orders", orders)
      lead().patch("/shops/{place + 1}", changes.finish())
    }
    :mark_holiday(none) => lead().delete("/days/{day}/holiday")
    :mark_holiday(some(percent)) => {
      lead().put("/days/{day}/holiday", json.object().put("percent", percent).finish())
    }
    :mark_shop(place, none) => lead().delete("/days/{day}/marks/{place + 1}")
    :mark_shop(place, some(mark)) => lead().put("/days/{day}/marks/{place + 1}", json.encode(mark))
    :hand_over(place, van) => hand_over(place + 1, @drivers[van].id, day)
    :load(van, packs) => @drivers[van].load(packs, day)
    :unload(van) => lead().delete(@drivers[van].path("load", day))
    :drop(van, place, packs) => @drivers[van].drop(place + 1, packs, day)
    :collect(van, place, packs, at) => {
      if at is some(when) {
        @drivers[van].collect(place + 1, packs, "{when}", day)
      } else {
        @drivers[van].collect(place + 1, packs, day: day)
      }
    }
    :lose(van, packs) => @drivers[van].lose(packs, day: day)
    :withdraw_oldest(van) => @drivers[van].withdraw_oldest(day)
    :check_in(van, packs) => @drivers[van].check_in(packs, day)
    :reopen(van) => lead().delete(@drivers[van].path("check-in", day))
  }

  match reply.status() {
    200..=299 => :done
    400 => :before_opening  // The steps have nothing else wrong with them.
    404 => :not_found
    else => Answer.from_name(reply.text_at("code")) else panic("{reply.body} isn't in the model")
  }
}

// What the lead and each driver are shown.
fn Fleet.view(self) -> View {
  var sheets = List<factory.Sheet?>(), settlements = List<factory.Settlement?>()
  for driver in @drivers {
    (sheet, settlement) = (driver.sheet(), driver.settlement())
    sheets.push(if sheet.status() == 404 { none } else { json.decode<factory.Sheet>(sheet.body) })
    settlements.push(match settlement.status() {
      404 | 409 => none
      else => json.decode<factory.Settlement>(settlement.body)
    })
  }

  summary = json.decode<factory.PlanView>(lead().get("/days/{monday}/plan").body)
  View { plan: summary, sheets, settlements }
}

// Has every shop visited on each of the last three Mondays.
fn Fleet.work_past_weeks(self, edit model: Factory, edit rng: random.Rng) {
  for days_ago in [21, 14, 7] {
    day = days_before_monday(days_ago)
    var then = copy model
    expect @send(:plan, day) == then.apply(:plan)
    for place, shop in copy model.shops {
      load = Step.load(shop.van, then.packs_on(shop.van))
      for step in [load] + factory.draw_visit(edit rng, shop.van, place) {
        answer = then.apply(step)
        expect @send(step, day) == answer and answer is :done | :before_opening
      }

      if then.as_day(place) is some(past) { model.shops[place].past.push(past) }
    }
  }
}

// The lines of all the sheets, by shop.
fn all_lines(shown: View) -> List<factory.Line> {
  shown.sheets
    .filter_map(sheet => sheet)
    .flat_map(sheet => sheet.stops)
    .sorted_by(line => line.shop_id)
}

// These are the rules of NOTES.md as a driver or a shop would notice them, without the model.
fn expect_no_harm(before: View, step: Step, after: View) {
  sheets = after.sheets.filter_map(sheet => sheet)
  waiting = sheets.filter(sheet => not sheet.is_loaded).flat_map(sheet => sheet.stops)
  expect sheets.sum(sheet => sheet.stops.sum(line => line.planned)) <= after.plan.packs
  if waiting.any(line => line.planned < max(line.standing, line.order)) {
    expect after.plan.spare == 0 and waiting.all(line => line.planned <= line.standing)
  }

  for line in sheets.flat_map(sheet => sheet.stops) {
    if line.ran_out_at is some(when) { expect when >= factory.hours_at(line.shop_id - 1).opens }
  }

  if step is :hand_over(_, _) {
    expect all_lines(after) == all_lines(before) and after.plan.batches == before.plan.batches
  }

  // Until a van is loaded, a lead can always get back to what the batches hold.
  if step is :withdraw_report and not sheets.any(sheet => sheet.is_loaded) {
    expect after.plan.produced is none and after.plan.batches == before.plan.batches
  }

  for van in 0..factory.vans {
    if before.sheets[van] is some(sheet) and sheet.is_loaded and step != :unload(van) {
      expect after.sheets[van]?.stops.map(line => (line.shop_id, line.planned, line.order))
        == sheet.stops.map(line => (line.shop_id, line.planned, line.order))
    }

    if before.settlements[van] is some(settled) and settled.is_final and step != :reopen(van) {
      expect after.settlements[van] == settled
    }

    if after.settlements[van] is some(shown) {
      expect shown.load == shown.sales + shown.returns + shown.losses + shown.gap
      expect after.sheets[van]?.packs == shown.load
    }
  }
}

// Takes each step on the server and in the model, and compares all that they then show.
fn Fleet.play(self, edit model: Factory, steps: [Step]) {
  for step in steps {
    before = model.view()
    expect (step, @send(step)) == (step, model.apply(step))
    after = @view()
    expect_no_harm(before, step, after)
    expect (step, after) == (step, model.view())
  }
}

test "a day of marks, handovers, shortages, loads, visits and check-ins agrees with a plain model" (
  seed: u64,
) {
  set_time_limit(5m)
  with_server(() => {
    var rng = random.new(seed)
    var model = factory.draw_factory(edit rng)
    fleet = open_factory(model)
    fleet.work_past_weeks(edit model, edit rng)
    for step in factory.draw_first_marks(edit rng) { expect fleet.send(step) == model.apply(step) }
    fleet.play(edit model, [:plan])
    for _ in 0..factory.morning_steps {
      fleet.play(edit model, [model.draw_morning_step(edit rng)])
    }

    for _ in 0..factory.later_steps { fleet.play(edit model, model.draw_later_steps(edit rng)) }

    // The day then counts toward next Monday's forecasts.
    for place, shop in model.shops {
      var days = copy shop.past
      if model.as_day(place) is some(day) { days.push(day) }
      expect json.decode<PastDays>(forecast_of(place + 1, next_monday).body).past_days
        == days.map(day => PastDay {
          sold: day.sold,
          reach: day.reach,
          is_sold_out: day.returned == 0,
        })
    }
  })
}

test "requests that race act as if they came one at a time" (seed: u64) {
  set_time_limit(5m)
  with_server(() => {
    var rng = random.new(seed)
    var model = factory.draw_factory(edit rng)
    fleet = open_factory(model)

    // The shop's change gives planning again something to do.
    for step in [Step.plan, :change_shop(0, 1, 9)] { expect fleet.send(step) == model.apply(step) }
    simulate(only: [], () => {
      for _ in 0..8 {
        racers = model.draw_race(edit rng).map(step => (step, rng.below(30)))
        answered =
          tasks.map(racers, ((step, delay)) => (step, after(delay, () => fleet.send(step))))
        shown = fleet.view()
        model = model.explain(answered, shown) else panic("no order explains {answered}")
      }
    })
  })
}

// ## The database's own rules

test "the database itself keeps a loaded sheet and a final settlement as they are" {
  with_server(() => {
    (ana, first, _) = set_off()
    _ = [ana.drop(first, 20), ana.collect(first, 8), ana.lose(1)]
    expect refusal("update stop set planned = 1") is not none
    expect_to_break("loaded_sheet_is_final", "update stop set planned = 30 - planned")
    expect_to_break("returns_were_dropped", "update stop set returned = 21 where dropped = 20")
    expect refusal("update stop set returned = 7 where dropped = 20") is none

    _ = ana.check_in(17)
    expect_to_break("settled_stop_is_final", "update stop set returned = 6 where dropped = 20")
    expect_to_break(
      "settled_trip_gains_no_loss",
      "insert into loss select 9, day, driver_id, packs, reason from loss",
    )
    expect_to_break("loss_is_never_edited", "update loss set packs = 2")
    expect_to_break("settled_loss_stays", "delete from loss")
  })
}

test "the database itself keeps what a stop copied from its shop" {
  with_server(() => {
    (ana, _, _) = set_off()
    other = add_shop(ana, 5)
    rule = "stop_keeps_its_details"
    expect_to_break(rule, "update stop set shop_id = {other} where planned = 20")
    expect_to_break(rule, "update stop set shop_name = 'El Sol'")
    expect_to_break(rule, "update stop set shop_name = null")
    expect_to_break(rule, "update stop set position = 1")
    expect_to_break(rule, "update stop set opens = '08:00'")
    expect_to_break(rule, "update stop set closes = '18:00'")
    expect_to_break(rule, "update stop set standing = 1")
    expect_to_break("stop_keeps_its_occasion", "update stop set is_closed = true")
    expect_to_break("stop_keeps_its_occasion", "update stop set ordered = 1")
    expect_to_break("stop_keeps_its_occasion", "update stop set percent = 50")
  })
}

test "the database itself keeps the count and the price of a final settlement" {
  with_server(() => {
    (ana, _, _) = set_off()
    expect_to_break("loaded_trip_stays", "delete from plan")
    _ = ana.check_in(30)
    expect_to_break("count_is_final", "update trip set counted = 29")
    expect_to_break("price_is_final", "update plan set price = 23")
    expect refusal("update trip set counted = null") is none
    expect refusal("update trip set counted = 29") is none
  })
}

test "the database itself keeps a day's sheets within its batches, or else within what was made" {
  with_server(() => {
    _ = two_routes()
    rule = "sheets_fit_what_was_made"
    expect_to_break(rule, "update stop set planned = 21 where standing = 0")
    expect_to_break(rule, "update plan set batches = 4")
    expect_to_break(rule, "update plan set produced = 49")
    expect refusal("update plan set produced = 51") is none
    expect refusal("update stop set planned = 21 where standing = 0") is none
    expect_to_break(rule, "update stop set planned = 22 where standing = 0")

    // Another day's packs are no help.
    _ = [plan(tuesday), lead().put("/days/{tuesday}/production", packs_body(500))]
    expect_to_break(rule, "update plan set produced = 50 where produced = 51")
  })
}

test "the database itself keeps a signed load equal to its sheet" {
  with_server(() => {
    (ana, beto) = two_routes()
    rule = "load_is_its_sheet"
    for packs in [19, 21] {
      expect_to_break(rule, "update trip set loaded = {packs} where driver_id = {ana.id}")
    }

    expect refusal("update trip set loaded = 20 where driver_id = {ana.id}") is none
    expect_to_break(rule, "delete from stop where driver_id = {ana.id}")
    expect_to_break(rule, "update stop set driver_id = {ana.id} where standing = 5")
    expect_to_break(rule, "update stop set driver_id = {beto.id} where standing = 0")
  })
}

test "the database itself keeps a stop with no packs from leaving or joining a loaded van" {
  with_server(() => {
    (ana, beto, _) = three_drivers()
    _ = produce(5)
    expect refusal("update stop set driver_id = {beto.id} where shop_id = {shop_a}") is none
    expect refusal("update stop set driver_id = {ana.id} where shop_id = {shop_a}") is none

    expect ana.load(5).status() == 204
    rule = "loaded_van_keeps_its_stops"
    expect_to_break(rule, "update stop set driver_id = {beto.id} where shop_id = {shop_a}")
    expect_to_break(rule, "update stop set driver_id = {ana.id} where shop_id = {shop_c}")
  })
}

// The migrations up to index_days_with_returns, from before the rules on sheets and loads.
const early_migrations = 18

// The server starts on a database that has run only those, and has these rows.
fn with_upgraded_server(rows: [Sql], scene: fn()) {
  test_db.run(main, database.Migrations.steps[..early_migrations], inserts: rows, scene)
}

// A day with a final settlement, and a shortage that one van was loaded ahead of.
const day_in_progress: Sql = """
  insert into account (name, role) values ('ana', 'driver'), ('beto', 'driver');
  insert into shop values
    (1, 'Lupita', 2, 0, '07:00', '19:00', 20, 0, 0, 0, 0, 0, 0, 0, '\{}', true),
    (2, 'El Sol', 3, 0, '07:00', '19:00', 0, 15, 0, 0, 0, 0, 0, 0, '\{}', true);
  insert into plan values ('2026-01-05', 22, 14, 2, 10, 50, 35, 4, 32);
  insert into trip values ('2026-01-05', 2, 20, null), ('2026-01-05', 3, null, null);
  insert into stop values
    ('2026-01-05', 1, 2, 0, '07:00', '19:00', 0, 20, 20, 3, null),
    ('2026-01-05', 2, 3, 0, '07:00', '19:00', 15, 12, null, null, null);
  update trip set counted = 3 where driver_id = 2
  """

test "the rules on sheets and loads can be added to a database that's in use" {
  with_upgraded_server([day_in_progress], () => {
    expect totals(lead().get("/days/{monday}/drivers/2/settlement")) == [20, 17, 3, 0, 0]
    expect produce(34).int_at("standing_short") == 1
    expect_to_break("sheets_fit_what_was_made", "update plan set produced = 33")
  })
}

test "a sheet from before stops kept a name goes on showing the one that it did" {
  with_upgraded_server([day_in_progress], () => {
    for shop in [1, 2] { change_shop(shop, `{"name":"La Nueva"}`) }
    expect produce(34).status() == 200
    expect lead().get("/days/{monday}/drivers/2/sheet").text_at("stops.0.name") == "Lupita"
    expect lead().get("/days/{monday}/drivers/3/sheet").text_at("stops.0.name") == "El Sol"
  })
}

test "a stop from before they kept a name can be handed over, and shows the same one" {
  with_upgraded_server([day_in_progress], () => {
    change_shop(2, `{"name":"La Nueva"}`)
    expect loads_in(hand_over(2, access.admin_id)) == [(access.admin_id, 12), (2, 20)]
    expect lead().get("/days/{monday}/drivers/1/sheet").text_at("stops.0.name") == "El Sol"
  })
}

test "a plan from before there were marks kept none, and is divided as an ordinary day" {
  with_upgraded_server([day_in_progress], () => {
    expect not marks_changed()
    set_mark(2, `{"is_closed":true,"order":3}`)
    expect marks_changed() and produce(40).int_at("spare") == 5
    expect Driver { id: 3, client: lead() }.lines() == [line(2, 15, standing: 15)]
  })
}

test "a second token that was once stored for the admin is ended, and can't come back" {
  store_one: Sql = "update account set token_hash = sha256('a second token')"
  with_upgraded_server([store_one], () => {
    expect test_db.rows("select id from account where token_hash is not null").is_empty()
    expect with_token("leaver", "a second token").get("/me").status() == 401
    expect_to_break("admin_has_no_stored_token", "update account set token_hash = sha256('more')")
  })
}

test "losses from before their ids were random keep those ids, and stay first" {
  old_losses: Sql = """
    update trip set counted = null;
    insert into loss (day, driver_id, packs, reason)
      values ('2026-01-05', 2, 1, 'wet'), ('2026-01-05', 2, 2, 'torn')
    """
  with_upgraded_server([day_in_progress, old_losses], () => {
    ana = Driver { id: 2, client: lead() }
    for packs in 3..=8 { _ = ana.lose(packs) }
    expect lead().delete(ana.path("losses/2")).status() == 204

    shown = json.decode<factory.Settlement>(ana.settlement().body)
    expect shown.declared_losses.map(loss => loss.packs) == [1, 3, 4, 5, 6, 7, 8]
  })
}

test "a time before opening that's already stored still shows and counts, and can be corrected" {
  too_early: Sql = """
    update trip set counted = null;
    update stop set returned = 0, ran_out_at = '02:00' where shop_id = 1
    """
  with_upgraded_server([day_in_progress, too_early], () => {
    ana = Driver { id: 2, client: lead() }
    expect produce(34).status() == 200 and ana.drop(1, 20).status() == 204
    expect ana.sheet().text_at("stops.0.ran_out_at") == "02:00:00"
    expect forecast_of(1, next_monday).int_at("past_days.0.reach") == 40

    expect ana.collect(1, 0, "14:00").status() == 204
    expect forecast_of(1, next_monday).int_at("past_days.0.reach") == 34
  })
}

test "a shop or an account that was stored with a blank name can still be used" {
  blank_names: Sql = "update shop set name = '   '; update account set name = '   ' where id = 2"
  with_upgraded_server([day_in_progress, blank_names], () => {
    expect lead().get("/accounts").text_at("items.1.name") == "   "
    token = lead().post("/accounts/2/token", "").text_at("token")
    ana = Driver { id: 2, client: with_token("ana", token) }
    expect ana.client.get("/me").text_at("name") == "   "

    set_terms()
    change_shop(1, `{"first_guess":40}`)
    expect lead().get("/shops").text_at("items.0.name") == "   "
    expect plan(tuesday).status() == 200 and ana.planned(tuesday) == [40]

    change_shop(1, name_body("   "))  // This doesn't rename it.
    change_shop(1, name_body("Lupita"))
  })
}

// ## Every route

// Each driver gets a day of their own, since a day can't be planned again once a van is loaded.
fn set_up_driver(name: Str) -> Customer {
  set_terms()
  driver = add_driver(name)
  shop = add_shop(driver, first_guess: 3, standing: 2, name: "Abarrotes {name}")
  other =
    shop_body("Super {name}", driver.id, 1).trim_suffix("}") + `,"closed_on":["monday","tuesday"]}`
  change_shop(lead().post("/shops", other).int_at("id"), `{"closed_on":["sunday","monday"]}`)

  // No van is loaded on this one, so a search can still plan it again.
  unloaded = days_after(today, driver.id)
  set_holiday(50, unloaded)
  set_mark(shop, `{"is_closed":true,"order":1}`, unloaded)
  _ = [plan(unloaded), produce(1, unloaded), withdraw_report(unloaded)]
  _ = [hand_over(shop, access.admin_id, unloaded), hand_over(shop, driver.id, unloaded)]
  remove_holiday(unloaded)
  remove_mark(shop, unloaded)

  // On this one the van has dropped nothing, so a search can still unload it.
  early = days_after(today, -10 - driver.id)
  _ = plan(early)
  packs = driver.sheet(early).int_at("packs")
  _ = [
    driver.load(packs, early),
    lead().delete(driver.path("load", early)),
    driver.load(packs, early),
  ]

  day = days_after(today, -driver.id)
  set_holiday(150, day)
  set_mark(shop, `{"order":2,"percent":200}`, day)
  _ = [plan(day), lead().put("/days/{day}/production", packs_body(20))]
  _ = driver.load(driver.sheet(day).int_at("packs"), day)
  _ = [driver.drop(shop, 2, day), driver.collect(shop, 0, "12:00", day)]

  loss = json.object().put("packs", 1).put("reason", "{name} dropped it").finish()
  _ = driver.client.post(driver.path("losses", day), loss)
  mistake = driver.client.post(driver.path("losses", day), loss).int_at("id")
  _ = driver.client.delete(driver.path("losses/{mistake}", day))
  _ = lead().put(driver.path("check-in", day), packs_body(0))
  _ = lead().delete(driver.path("check-in", day))
  Customer {
    people: [driver.client],
    staff: [lead()],
    staff_only: [
      "/accounts/*",
      "/terms",
      "/shops/*",
      "/days/:day/holiday",
      "/days/:day/marks/*",
      "/days/:day/plan",
      "/days/:day/production",
      "/days/:day/stops/:shop_id",
      "/days/:day/drivers/:driver_id/check-in",
      "DELETE /days/:day/drivers/:driver_id/load",
    ],
  }
}

// This finds each route by itself, including any that's added later.
test "each route keeps drivers apart, and out of the lead's work" {
  set_time_limit(5m)
  access_test.run(with_server, set_up_driver)
}

// Searching these would take minutes. The test above shows that a driver is refused the lead's, and
// the scene below sends the rest itself. A route that's added later is searched.
const known_writes: [Str] = [
  "POST /accounts",
  "POST /accounts/:id/token",
  "DELETE /accounts/:id/token",
  "PUT /terms",
  "POST /shops",
  "PATCH /shops/:id",
  "PUT /days/:day/holiday",
  "DELETE /days/:day/holiday",
  "PUT /days/:day/marks/:shop_id",
  "DELETE /days/:day/marks/:shop_id",
  "PUT /days/:day/plan",
  "PUT /days/:day/production",
  "PUT /days/:day/drivers/:driver_id/load",
  "DELETE /days/:day/drivers/:driver_id/load",
  "PUT /days/:day/drivers/:driver_id/drops/:shop_id",
  "PUT /days/:day/drivers/:driver_id/returns/:shop_id",
  "POST /days/:day/drivers/:driver_id/losses",
  "DELETE /days/:day/drivers/:driver_id/losses/:id",
  "PUT /days/:day/drivers/:driver_id/check-in",
  "DELETE /days/:day/drivers/:driver_id/check-in",
]

test "a driver can't tell what another has loaded, dropped, collected, lost or settled" {
  set_time_limit(5m)
  two_worlds.run(with_server, except: known_writes, worlds => {
    (ana, beto) = two_routes()
    _ = [beto.load(30), beto.drop(2, 15)]
    settled = worlds.secretly(owner: ana.client, outsiders: [beto.client], () => {
      _ = [
        ana.load(20),
        ana.drop(1, 18),
        ana.collect(1, 0, "15:00"),
        ana.lose(2, "fell in a puddle"),
      ]
      ana.check_in(0)
    })

    // Beto tries each write on his own trip and on Ana's, with her shop and her loss and with his.
    for trip in [beto, Driver { ..ana, client: beto.client }] {
      _ = [trip.load(19), trip.load(20), trip.lose(1), trip.withdraw_oldest()]
      _ = beto.client.delete(trip.path("losses/{settled.int_at("declared_losses.0.id")}"))
      for shop in [1, 2] {
        _ = [trip.collect(shop, 19), trip.drop(shop, 5), trip.collect(shop, 3)]
      }
    }
  })
}

test "no run of requests breaks a rule of the database or gets a 500" (seed: request_search.Seed) {
  set_time_limit(5m)
  request_search.run(with_server, seed, set_up_driver, requests: 100)
}
