// What the scenes share. A scene runs the real server beside an empty database, on a simulated
// network and clock. Each of the other files in this folder has the scenes on one subject.
import json
import keys { FakeKeys }
import sql
import time
import server/db { Schema }
import server/scenarios { Reply, TestClient, as_user, wait }
import server/test_db
import ../database
import ../forecast_route { PastDay }
import ../main

// ## The server

pub const admin_token: Str = "the admin's token for tests"

// The test database accepts any client, so its password is empty.
pub fn usual_keys() -> FakeKeys {
  FakeKeys.with_keys([("DATABASE_URL", "".bytes), ("ADMIN_TOKEN", admin_token.bytes)])
}

pub fn with_server(scene: fn()) { test_db.run(main.main, database.Migrations.steps, scene) }

// ## Days

// Every helper that takes a day defaults to `monday`. It's long past, so a van can be loaded on it
// and on the weeks after it.
pub const monday: Str = "2026-01-05"
pub const tuesday: Str = "2026-01-06"
pub const next_monday: Str = "2026-01-12"

// A scene's clock starts on this day, at 03:00 in Mexico City.
pub const today: Str = "2027-03-01"

pub fn days_after(day: Str, days: Int) -> Text {
  "{time.Date.parse(day)?.plus_days(days) else panic("that's a date")}"
}

pub fn days_before_monday(days: Int) -> Text { days_after(monday, -days) }

// ## Callers

pub fn with_token(name: Str, token: Str) -> TestClient {
  as_user(name).with_header("authorization", "Bearer {token}")
}

pub fn lead() -> TestClient { with_token("admin", admin_token) }

pub data Driver { id: Int, client: TestClient }

pub fn add_driver(name: Str) -> Driver {
  body = json.object().put("name", name).put("role", "driver").finish()
  id = lead().post("/accounts", body).int_at("id")
  token = lead().post("/accounts/{id}/token", "").text_at("token")
  Driver { id, client: with_token(name, token) }
}

// ## Bodies

pub fn packs_body(packs: Int) -> Text { json.object().put("packs", packs).finish() }

pub fn name_body(name: Str) -> Text { json.object().put("name", name).finish() }

pub fn driver_body(driver_id: Int) -> Text { json.object().put("driver_id", driver_id).finish() }

// It's open from 07:00 to 19:00, and has this standing order on Mondays.
pub fn shop_body(name: Str, driver_id: Int, first_guess: Int, standing: Int = 0) -> Text {
  json.object()
    .put("name", name)
    .put("driver_id", driver_id)
    .put("opens", "07:00")
    .put("closes", "19:00")
    .put("first_guess", first_guess)
    .object("standing_orders", json.object().put("monday", standing))
    .finish()
}

// ## A lead's requests

// At the usual price a sale earns 8 and a stale pack loses 12, so a pack needs better than a 60%
// chance.
pub fn set_terms(price: Int = 22, packs_per_batch: Int = 10, max_batches: Int = 50) {
  terms = json.object()
    .put("price", price)
    .put("cost", 14)
    .put("stale_value", 2)
    .put("packs_per_batch", packs_per_batch)
    .put("max_batches", max_batches)
  put_terms(terms.finish())
}

pub fn put_terms(body: Str) { expect lead().put("/terms", body).status() == 200 }

pub fn add_shop(
  driver: Driver,
  first_guess: Int,
  standing: Int = 0,
  name: Str = "La Esquina",
) -> Int {
  lead().post("/shops", shop_body(name, driver.id, first_guess, standing)).int_at("id")
}

pub fn change_shop(id: Int, body: Str) { expect lead().patch("/shops/{id}", body).status() == 204 }

pub fn set_holiday(percent: Int, day: Str = monday) {
  body = json.object().put("percent", percent).finish()
  expect lead().put("/days/{day}/holiday", body).status() == 204
}

pub fn remove_holiday(day: Str = monday) {
  expect lead().delete("/days/{day}/holiday").status() == 204
}

pub fn set_mark(shop: Int, body: Str, day: Str = monday) {
  expect lead().put("/days/{day}/marks/{shop}", body).status() == 204
}

pub fn remove_mark(shop: Int, day: Str = monday) {
  expect lead().delete("/days/{day}/marks/{shop}").status() == 204
}

pub fn plan(day: Str = monday) -> Reply { lead().put("/days/{day}/plan", "") }

pub fn produce(packs: Int, day: Str = monday) -> Reply {
  lead().put("/days/{day}/production", packs_body(packs))
}

pub fn withdraw_report(day: Str = monday) -> Reply { lead().delete("/days/{day}/production") }

pub fn hand_over(shop: Int, driver_id: Int, day: Str = monday) -> Reply {
  lead().put("/days/{day}/stops/{shop}", driver_body(driver_id))
}

pub fn forecast_of(shop: Int, day: Str) -> Reply { lead().get("/shops/{shop}/forecast/{day}") }

// ## Requests on a trip

pub fn Driver.path(self, rest: Str, day: Str = monday) -> Text {
  "/days/{day}/drivers/{@id}/{rest}"
}

pub fn Driver.sheet(self, day: Str = monday) -> Reply { @client.get(@path("sheet", day)) }

pub fn Driver.load(self, packs: Int, day: Str = monday) -> Reply {
  @client.put(@path("load", day), packs_body(packs))
}

pub fn Driver.drop(self, shop: Int, packs: Int, day: Str = monday) -> Reply {
  @client.put(@path("drops/{shop}", day), packs_body(packs))
}

pub fn Driver.collect(
  self,
  shop: Int,
  packs: Int,
  ran_out_at: Str? = none,
  day: Str = monday,
) -> Reply {
  var body = json.object().put("packs", packs)
  if ran_out_at is some(when) { body = body.put("ran_out_at", when) }
  @client.put(@path("returns/{shop}", day), body.finish())
}

pub fn Driver.lose(self, packs: Int, reason: Str = "crushed", day: Str = monday) -> Reply {
  body = json.object().put("packs", packs).put("reason", reason).finish()
  @client.post(@path("losses", day), body)
}

pub fn Driver.withdraw_oldest(self, day: Str = monday) -> Reply {
  shown = @settlement(day)
  has_one = shown.status() == 200 and shown.int_at("declared_losses.size") > 0
  id = if has_one { shown.int_at("declared_losses.0.id") } else { 0 }
  @client.delete(@path("losses/{id}", day))
}

pub fn Driver.settlement(self, day: Str = monday) -> Reply { @client.get(@path("settlement", day)) }

pub fn Driver.check_in(self, packs: Int, day: Str = monday) -> Reply {
  lead().put(@path("check-in", day), packs_body(packs))
}

// ## Reading replies

pub fn wanted_on(day: Str) -> Int { plan(day).int_at("packs_wanted") }

pub fn marks_changed(day: Str = monday) -> Bool {
  json.decode<Bool>(lead().get("/days/{day}/plan").json_at("marks_changed"))
}

// Each driver's id and packs.
pub fn loads_in(summary: Reply) -> List<(Int, Int)> {
  List.filled_by(summary.int_at("loads.size"), at => {
    (summary.int_at("loads.{at}.driver_id"), summary.int_at("loads.{at}.packs"))
  })
}

pub data Line is json.Json { shop_id: Int, planned: Int, standing: Int, order: Int }

pub fn line(shop_id: Int, planned: Int, standing: Int = 0, order: Int = 0) -> Line {
  Line { shop_id, planned, standing, order }
}

// The sheet's stops, in the order of the route.
pub fn Driver.lines(self, day: Str = monday) -> List<Line> {
  json.decode<List<Line>>(@sheet(day).json_at("stops"))
}

pub fn Driver.planned(self, day: Str = monday) -> List<Int> {
  @lines(day).map(stop => stop.planned)
}

pub fn plan_and_sheets(drivers: [Driver], day: Str = monday) -> List<Text> {
  replies = drivers.map(driver => driver.sheet(day)) + [lead().get("/days/{day}/plan")]
  replies.map(reply => "{reply.status()} {reply.body}")
}

// Its load, sales, returns, losses and gap.
pub fn totals(settlement: Reply) -> List<Int> {
  names: List<Text> = ["load", "sales", "returns", "losses", "gap"]
  names.map(name => settlement.int_at(name))
}

pub data PastDays is json.Json { past_days: List<PastDay> }

type Fraction = Decimal(6)

// In millionths.
pub fn chances_in(forecast: Reply) -> List<Int> {
  json.decode<List<Fraction>>(forecast.json_at("chances")).map(chance => chance.units)
}

// ## Factories to start from

// Records a past day at the driver's only shop.
pub fn Driver.work(self, shop: Int, days_ago: Int, dropped: Int, returned: Int?, at: Str? = none) {
  @work_on(days_before_monday(days_ago), shop, dropped, returned, at)
}

pub fn Driver.work_on(self, day: Str, shop: Int, dropped: Int, returned: Int?, at: Str? = none) {
  expect @load(plan(day).int_at("loads.0.packs"), day).status() == 204
  expect @drop(shop, dropped, day).status() == 204
  if returned is some(packs) { expect @collect(shop, packs, at, day).status() == 204 }
}

// Ana drives to a shop for each first guess. With batches of one pack, a plan sends just what's
// wanted.
pub fn open_shops(first_guesses: [Int], packs_per_batch: Int = 1) -> (Driver, List<Int>) {
  set_terms(packs_per_batch: packs_per_batch, max_batches: 500)
  ana = add_driver("ana")
  ids = first_guesses.map(first_guess => add_shop(ana, first_guess))
  (ana, ids)
}

// `record` has the shop's drops and returns on each Monday from `monday`.
pub fn one_shop(first_guess: Int, record: [(Int, Int)] = []) -> (Driver, Int) {
  (ana, ids) = open_shops([first_guess])
  for week, (dropped, returned) in record {
    ana.work_on(days_after(monday, 7 * week), ids[0], dropped, returned)
  }

  (ana, ids[0])
}

// Ana's van is loaded with 30 packs, of which 20 are for the first shop and 10 for the second.
pub fn set_off() -> (Driver, Int, Int) {
  set_terms()
  ana = add_driver("ana")
  (first, second) = (add_shop(ana, 20), add_shop(ana, 10))
  _ = plan()
  expect ana.load(30).status() == 204
  (ana, first, second)
}

// Ana's shop should sell 20. Beto has standing orders of 15 and 5, and the second should sell 15.
pub fn two_routes() -> (Driver, Driver) {
  set_terms()
  (ana, beto) = (add_driver("ana"), add_driver("beto"))
  _ = [add_shop(ana, 20), add_shop(beto, 0, standing: 15), add_shop(beto, 15, standing: 5)]
  expect produce(50).status() == 404
  expect plan().int_at("packs") == 50
  (ana, beto)
}

// Shop A has a first guess of 20. B has one of 10 and a Monday standing order of 8, and is closed
// on Sundays.
pub fn shops_a_and_b() -> (Driver, Int, Int) {
  set_terms(packs_per_batch: 1, max_batches: 5000)
  ana = add_driver("ana")
  (a, b) = (add_shop(ana, 20), add_shop(ana, 10, standing: 8))
  change_shop(b, `{"closed_on":["sunday"]}`)
  (ana, a, b)
}

// The ids that `three_drivers` gives its shops.
pub const shop_a = 1
pub const shop_b = 2
pub const shop_c = 3

// The first Monday is planned. Ana has 20 packs for A and 10 for B, whose standing order is 8. Beto
// has 30 for C, whose position is between theirs. Caro has no shops.
pub fn three_drivers() -> (Driver, Driver, Driver) {
  set_terms(packs_per_batch: 1, max_batches: 500)
  (ana, beto, caro) = (add_driver("ana"), add_driver("beto"), add_driver("caro"))
  change_shop(add_shop(ana, 20, name: "A"), `{"position":1}`)
  change_shop(add_shop(ana, 10, standing: 8, name: "B"), `{"position":3}`)
  change_shop(add_shop(beto, 30, name: "C"), `{"position":2}`)
  expect loads_in(plan()) == [(ana.id, 30), (beto.id, 30)]
  (ana, beto, caro)
}

// ## Races

// How many milliseconds late a racing request is sent, up to about as long as one takes. With these
// as its input, a test gets a new order of tasks in each run, and not just a few in all.
pub type Delay = Int where 0 <= it <= 80

pub fn after<T>(delay: Delay, send: fn() -> T) -> T {
  wait(Duration.from_ms(delay))
  send()
}

// ## The database

// Why the database refused the statement, or none if it was committed.
pub fn refusal(statement: sql.Statement) -> Text? {
  with db.Pool = db.new_pool(), db.Db = test_db.of_scene() {
    db.transaction(tx => tx.execute(statement)) catch e { return "{e.detail()}" }
  }

  none
}

// It names the rule, since a statement could be refused for some other reason.
pub fn expect_to_break(rule: Str, statement: sql.Statement) {
  why = refusal(statement) else "it was committed"
  expect why.contains(rule)
}
