// A day's plan: how many batches to bake, and how their packs are divided among the shops.
import error
import json { Json }
import sql { Row }
import time { Date, TimeOfDay }
import server/db { Tx }
import server/http { Staff }
import server/verbs { Verbs }
import ./access
import ./accounts
import ./baking { Batches, Terms }
import ./calendar { Workday }
import ./division { Need, Supply }
import ./history
import ./marks { Marks }
import ./occasions { Occasion }
import ./shops { Shop }
import ./units { Packs }

// The largest plan weighs five million packs.
pub const dividing = http.Options { cpu: 10s }

pub fn add_routes(edit router: http.Router<Text>) {
  router.query("GET /days/:day/plan", show_plan)
  router.change("PUT /days/:day/stops/:shop_id", hand_over)
  router.with(dividing, group => {
    group.change("PUT /days/:day/plan", make_plan)
    group.change("PUT /days/:day/production", record_production)
    group.change("DELETE /days/:day/production", withdraw_production)
  })
}

// ## Making a plan

data Plan is Row {
  day: Date,
  terms: Terms,
  marks: json.AsText<Marks>,  // As they were when it was made, even those of shops with no stop.
  packs_wanted: Int,
  batches: Batches,
  produced: Supply?,
}

// How many packs there are to divide.
fn Plan.supply(self) -> Supply { @produced else (@batches * @terms.packs_per_batch) }

// One driver's route on one day, before anything is recorded on it.
data NewTrip is Row { day: Date, driver_id: Int }

// A stop keeps its own copy of the shop's details and of what the date's marks meant for it, so
// that changing those doesn't rewrite its past.
data Stop is Row {
  day: Date,
  shop_id: Int,
  shop_name: Text?,  // It's none on a stop from before they kept one.
  driver_id: Int,
  position: Int,
  opens: TimeOfDay,
  closes: TimeOfDay,
  occasion: Occasion,
  standing: Packs,  // This includes any order.
  planned: Packs,
}

data StopWithGuess is Row { stop: Stop, first_guess: Packs }

fn needs_of(lead: Staff<Text>, edit tx: Tx, day: Workday, stops: [StopWithGuess]) -> List<Need> {
  past = history.before(lead, edit tx, day, stops.map(row => row.stop.shop_id))
  stops.map(row => Need {
    standing: row.stop.standing,
    forecast: row.stop.occasion.forecast(past.forecast(row.stop.shop_id, row.first_guess)),
  })
}

fn with_deliveries(stops: [StopWithGuess], deliveries: [Packs]) -> List<Stop> {
  List.filled_by(stops.size, at => Stop { ..stops[at].stop, planned: deliveries[at] })
}

// Replaces any plan that the day already has, until the first van is loaded.
fn make_plan(lead: Staff<Text>, edit tx: Tx, day: Workday) -> Summary {
  check_no_van_is_loaded(lead, edit tx, day)
  terms = tx.one<Terms>("select * from {access.terms(lead)}")
    else fail error.conflict("set the terms first", code: "no_terms")

  marked = marks.on(lead, edit tx, day)
  active = tx.all<Shop>("select * from {access.shops(lead)} where is_active order by id")
  stops = active.filter_map(shop => new_stop(day, shop, marked))
  needs = needs_of(lead, edit tx, day, stops)
  plan = Plan {
    day,
    terms,
    marks: json.AsText(marked),
    packs_wanted: baking.packs_wanted(needs, terms),
    batches: baking.batches_for(needs, terms),
    produced: find_plan(lead, edit tx, day)?.produced,  // Planning again doesn't make more packs.
  }

  deliveries = division.divide(needs, plan.supply())
  replace_plan(lead, edit tx, plan, with_deliveries(stops, deliveries))
  show_plan(lead, edit tx, day)
}

// It has no packs yet. A shop that's closed gets no stop, unless it has an order.
fn new_stop(day: Date, shop: Shop, marked: Marks) -> StopWithGuess? {
  (details, weekday) = (shop.details.value, calendar.weekday_of(day))
  occasion = occasions.occasion_for(
    marked.of_shop(shop.id),
    marked.holiday_percent,
    is_closed_weekly: details.closed_on.has(weekday),
  )
  if not occasion.is_on_sheet() { return none }

  stop = Stop {
    day,
    shop_id: shop.id,
    shop_name: details.name,
    driver_id: details.driver_id,
    position: details.position,
    opens: details.opens,
    closes: details.closes,
    occasion,
    standing: occasion.standing(details.standing_orders.on(weekday)),
    planned: 0,
  }

  StopWithGuess { stop, first_guess: details.first_guess }
}

fn replace_plan(lead: Staff<Text>, edit tx: Tx, plan: Plan, stops: [Stop]) {
  tx.execute("delete from {access.plans(lead)} where day = {plan.day}")  // and its trips and stops
  tx.insert(access.plans(lead), plan)

  drivers = Set.of(stops.map(stop => stop.driver_id))
  trips = drivers.map(driver_id => NewTrip { day: plan.day, driver_id })
  _ = tx.insert_all(access.all_trips(lead), trips)
  _ = tx.insert_all(access.all_stops(lead), stops)
}

// ## When production isn't as planned

data Production is Json { packs: Supply }

// The count is the day's total, including what's already on vans.
fn record_production(lead: Staff<Text>, edit tx: Tx, day: Workday, made: Production) -> Summary {
  tx.must_change("update {access.plans(lead)} set produced = {made.packs} where day = {day}")
  divide_again(lead, edit tx, day)
  show_plan(lead, edit tx, day)
}

// For a count that was reported by mistake. The plan's batches stand for it again.
fn withdraw_production(lead: Staff<Text>, edit tx: Tx, day: Workday) -> Summary {
  if error.found(find_plan(lead, edit tx, day)).produced is not none {
    check_no_van_is_loaded(lead, edit tx, day)
    tx.must_change("update {access.plans(lead)} set produced = null where day = {day}")
    divide_again(lead, edit tx, day)
  }

  show_plan(lead, edit tx, day)
}

// Loaded vans keep what they have. The rest is divided among the other vans' shops.
pub fn divide_again(lead: Staff<Text>, edit tx: Tx, day: Workday) {
  plan = error.found(find_plan(lead, edit tx, day))
  loaded = loaded_vans(lead, edit tx, day)
  gone = loaded.values().sum()
  left = Supply.of(plan.supply() - gone)
    else fail error.conflict("{gone} packs are already on vans", code: "already_loaded")

  stops = tx.all<StopWithGuess>("""
    select stop.*, shop.first_guess
    from {access.all_stops(lead)} join {access.shops(lead)} on shop.id = shop_id
    where day = {day} order by shop_id
    """)
  waiting = stops.filter(row => not loaded.has(row.stop.driver_id))
  deliveries = division.divide(needs_of(lead, edit tx, day, waiting), left)
  _ = tx.insert_all(
    access.all_stops(lead),
    with_deliveries(waiting, deliveries),
    on_conflict: "(day, shop_id) do update set planned = excluded.planned",
  )
}

// ## Handing a stop to another driver

data Handover is Json { driver_id: Int }

// The stop goes over as it is, and nothing is divided again.
fn hand_over(lead: Staff<Text>, edit tx: Tx, day: Workday, shop_id: Int, to: Handover) -> Summary {
  from = error.found(
    tx.one<Int>(
      "select driver_id from {access.all_stops(lead)} where day = {day} and shop_id = {shop_id}"
    )
  )
  accounts.check_driver_id(lead, edit tx, to.driver_id)
  if from == to.driver_id { return show_plan(lead, edit tx, day) }

  // Both sheets would change, even if the stop has no packs.
  loaded = loaded_vans(lead, edit tx, day)
  if loaded.has(from) or loaded.has(to.driver_id) {
    fail error.conflict("one of the two vans is already loaded", code: "already_loaded")
  }

  tx.execute("""
    insert into {access.all_trips(lead)} (day, driver_id) values ({day}, {to.driver_id})
    on conflict (day, driver_id) do nothing
    """)
  tx.must_change("""
    update {access.all_stops(lead)} set driver_id = {to.driver_id}
    where day = {day} and shop_id = {shop_id}
    """)

  // A driver with no stops left has no trip.
  tx.execute("""
    delete from {access.all_trips(lead)} where day = {day} and driver_id = {from} and not exists (
      select 1 from {access.all_stops(lead)} where stop.day = {day} and stop.driver_id = {from})
    """)
  show_plan(lead, edit tx, day)
}

// ## Showing a plan

data Summary is Json {
  batches: Int,
  packs_per_batch: Int,
  packs_wanted: Int,    // What would be baked if dough came by the pack, and there were no limit.
  produced: Int?,       // What the lead has said was made.
  packs: Int,           // What there is to divide.
  spare: Int,           // Packs that no shop has a chance of selling, which stay at the factory.
  standing_short: Int,  // Packs of orders and standing orders that aren't filled.
  marks_changed: Bool,  // The date's marks are no longer the ones that the plan kept.
  loads: List<Load>,
}

data Load is Json { driver_id: Int, packs: Int, standing_short: Int, is_loaded: Bool }
data SheetTotals is Row { driver_id: Int, packs: Int, standing_short: Int }

fn loads_on(lead: Staff<Text>, edit tx: Tx, day: Date) -> List<Load> {
  loaded = loaded_vans(lead, edit tx, day)
  sheets = tx.all<SheetTotals>("""
    select driver_id, sum(planned) as packs, sum(greatest(standing - planned, 0)) as standing_short
    from {access.all_stops(lead)} where day = {day} group by driver_id order by driver_id
    """)
  sheets.map(sheet => Load {
    driver_id: sheet.driver_id,
    packs: sheet.packs,
    standing_short: sheet.standing_short,
    is_loaded: loaded.has(sheet.driver_id),
  })
}

data LoadedVan is Row { driver_id: Int, loaded: Int }

// The packs that each driver has signed for. Don't join a day's trips to its stops in SQL. Postgres
// has no statistics on a new day, expects one of each, and reads all of the stops for every trip.
fn loaded_vans(lead: Staff<Text>, edit tx: Tx, day: Date) -> Map<Int, Int> {
  vans = tx.all<LoadedVan>("""
    select driver_id, loaded from {access.all_trips(lead)} where day = {day} and loaded is not null
    """)
  Map.of(vans, van => (van.driver_id, van.loaded))
}

fn check_no_van_is_loaded(lead: Staff<Text>, edit tx: Tx, day: Date) {
  if not loaded_vans(lead, edit tx, day).is_empty() {
    fail error.conflict("a van is already loaded", code: "already_loaded")
  }
}

fn find_plan(lead: Staff<Text>, edit tx: Tx, day: Date) -> Plan? {
  tx.one<Plan>("select * from {access.plans(lead)} where day = {day}")
}

fn show_plan(lead: Staff<Text>, edit tx: Tx, day: Workday) -> Summary {
  plan = error.found(find_plan(lead, edit tx, day))
  loads = loads_on(lead, edit tx, day)
  Summary {
    batches: plan.batches,
    packs_per_batch: plan.terms.packs_per_batch,
    packs_wanted: plan.packs_wanted,
    produced: plan.produced,
    packs: plan.supply(),
    spare: plan.supply() - loads.sum(load => load.packs),
    standing_short: loads.sum(load => load.standing_short),
    marks_changed: marks.on(lead, edit tx, day) != plan.marks.value,
    loads,
  }
}
