// A plain model of one Monday at a factory with three vans, written from README.md and NOTES.md.
// It uses the proved forecast, its scaling and shifting, the batch count and the division, and has
// its own version of all that's between those and a reply.
import json { Json }
import random { Rng }
import time { TimeOfDay }
import ./baking { Pesos, Terms }
import ./demand
import ./division { Need }
import ./records { Day, Hours }
import ./units { Packs, Percent }

pub const vans = 3
pub const places = 5

// A shop is known by its place in the list, and a van by its number.
pub data Shop { van: Int, standing: Packs, first_guess: Packs, past: List<Day> = [] }

pub data Mark is Json { is_closed: Bool = false, order: Packs = 0, percent: Percent? = none }
pub data Marks { holiday: Percent? = none, shops: List<Mark?> = List.filled(places, none) }

pub data Stop {
  van: Int,
  is_on_sheet: Bool,
  standing: Packs,
  order: Packs,
  planned: Packs = 0,
  dropped: Packs? = none,
  returned: Packs? = none,
  ran_out_at: TimeOfDay? = none,
}

pub data Trip { is_loaded: Bool = false, losses: List<Int> = [], counted: Int? = none }

pub data Factory {
  terms: Terms,
  shops: List<Shop>,
  planned_under: Terms,
  marks: Marks = Marks {},
  kept_marks: Marks = Marks {},
  batches: Int = 0,
  produced: Int? = none,
  stops: List<Stop> = [],  // One for each shop.
  trips: List<Trip> = List.filled(vans, Trip {}),
}

pub type Step =
  | plan
  | produce(Int)
  | withdraw_report
  | set_price(Int)
  | change_shop(place: Int, van: Int, standing: Packs)
  | mark_holiday(Percent?)
  | mark_shop(place: Int, mark: Mark?)
  | hand_over(place: Int, van: Int)
  | load(van: Int, packs: Int)
  | unload(van: Int)
  | drop(van: Int, place: Int, packs: Packs)
  | collect(van: Int, place: Int, packs: Packs, ran_out_at: TimeOfDay?)
  | lose(van: Int, packs: Int)
  | withdraw_oldest(van: Int)
  | check_in(van: Int, packs: Int)
  | reopen(van: Int)

pub type Answer =
  | done
  | not_found
  | already_loaded
  | wrong_load
  | not_loaded
  | under_way
  | no_drop
  | more_than_dropped
  | before_opening
  | awaiting_returns
  | checked_in

fn hour(number: Int) -> TimeOfDay { TimeOfDay.from_ms_since_midnight(number * 1h.ms()) }

// Each shop has its own, so that using another's would show.
pub fn hours_at(place: Int) -> Hours { Hours { opens: hour(5 + place), closes: hour(21 - place) } }

// ## Taking a step

pub fn Factory.apply(edit self, step: Step) -> Answer {
  match step {
    :plan => @plan()
    :produce(packs) => @produce(packs)
    :withdraw_report => @withdraw_report()
    :set_price(pesos) => {
      @terms = Terms { ..@terms, price: Pesos.units(100 * pesos) }
      :done
    }
    :change_shop(place, van, standing) => {
      @shops[place].van = van
      @shops[place].standing = standing
      :done
    }
    :mark_holiday(percent) => {
      @marks.holiday = percent
      :done
    }
    :mark_shop(place, mark) => {
      @marks.shops[place] = mark
      :done
    }
    :hand_over(place, van) => @hand_over(place, van)
    :load(van, packs) => @load(van, packs)
    :unload(van) => @unload(van)
    :drop(van, place, packs) => @refusal_at(van, place) else @drop(place, packs)
    :collect(van, place, packs, at) => @refusal_at(van, place) else @collect(place, packs, at)
    :lose(van, packs) => @refusal_on(van) else @lose(van, packs)
    :withdraw_oldest(van) => @refusal_on(van) else @withdraw_oldest(van)
    :check_in(van, packs) => @check_in(van, packs)
    :reopen(van) => @reopen(van)
  }
}

fn Factory.route(self, van: Int) -> List<Stop> {
  @stops.filter(stop => stop.is_on_sheet and stop.van == van)
}

pub fn Factory.packs_on(self, van: Int) -> Int { @route(van).sum(stop => Int(stop.planned)) }
fn Factory.supply(self) -> Int { @produced else (@batches * @planned_under.packs_per_batch) }

fn Factory.on_vans(self) -> Int {
  @stops.filter(stop => @trips[stop.van].is_loaded).sum(stop => Int(stop.planned))
}

fn Factory.needs(self, at: [Int]) -> List<Need> {
  at.map(place => {
    (shop, mark) = (@shops[place], @kept_marks.shops[place] else Mark {})
    usual = if mark.is_closed {
      demand.forecast([], [], 0)
    } else {
      demand.forecast(shop.past, [], shop.first_guess)
    }

    scaled = usual.at_percent(mark.percent else @kept_marks.holiday else 100)
    Need { standing: @stops[place].standing, forecast: scaled.after_order(mark.order) }
  })
}

fn Factory.waiting(self) -> List<Int> {
  List.filled_by(places, place => place).filter(place => not @trips[@stops[place].van].is_loaded)
}

fn Factory.divide(edit self) {
  waiting = @waiting()
  deliveries = division.divide(@needs(waiting), @supply() - @on_vans())
  for at, place in waiting { @stops[place].planned = deliveries[at] }
}

fn Factory.plan(edit self) -> Answer {
  if @trips.any(trip => trip.is_loaded) { return :already_loaded }
  @planned_under = @terms
  @kept_marks = @marks
  @stops = List.filled_by(places, place => {
    (shop, mark) = (@shops[place], @marks.shops[place] else Mark {})
    Stop {
      van: shop.van,
      is_on_sheet: mark.order > 0 or not mark.is_closed,
      standing: mark.order + if mark.is_closed { 0 } else { shop.standing },
      order: mark.order,
    }
  })

  @batches = baking.batches_for(@needs(@waiting()), @terms)
  @divide()
  :done
}

fn Factory.produce(edit self, packs: Int) -> Answer {
  if packs < @on_vans() { return :already_loaded }
  @produced = packs
  @divide()
  :done
}

fn Factory.withdraw_report(edit self) -> Answer {
  if @produced is none { return :done }
  if @trips.any(trip => trip.is_loaded) { return :already_loaded }
  @produced = none
  @divide()
  :done
}

fn Factory.hand_over(edit self, place: Int, van: Int) -> Answer {
  if not @stops[place].is_on_sheet { return :not_found }
  if @stops[place].van == van { return :done }
  if @trips[@stops[place].van].is_loaded or @trips[van].is_loaded { return :already_loaded }
  @stops[place].van = van
  :done
}

fn Factory.load(edit self, van: Int, packs: Int) -> Answer {
  if @route(van).is_empty() { return :not_found }
  if packs != @packs_on(van) { return :wrong_load }
  @trips[van].is_loaded = true
  :done
}

fn Factory.unload(edit self, van: Int) -> Answer {
  if @refusal_on(van) is some(refusal) {
    return if refusal == :not_loaded { :done } else { refusal }
  }

  if not @trips[van].losses.is_empty() or @route(van).any(stop => (stop.dropped else 0) > 0) {
    return :under_way
  }

  @trips[van] = Trip {}
  for edit stop in @stops {
    if stop.van == van {
      stop = Stop { ..stop, dropped: none, returned: none, ran_out_at: none }
    }
  }

  @divide()
  :done
}

// Why nothing can be recorded on this van's trip.
fn Factory.refusal_on(self, van: Int) -> Answer? {
  if @route(van).is_empty() { return :not_found }
  if not @trips[van].is_loaded { return :not_loaded }
  if @trips[van].counted is none { none } else { :checked_in }
}

fn Factory.refusal_at(self, van: Int, place: Int) -> Answer? {
  if @refusal_on(van) is some(refusal) { return refusal }
  if @stops[place].is_on_sheet and @stops[place].van == van { none } else { :not_found }
}

fn Factory.drop(edit self, place: Int, packs: Packs) -> Answer {
  edit stop = @stops[place]
  if stop.dropped != packs {
    stop = Stop { ..stop, dropped: packs, returned: none, ran_out_at: none }
  }

  :done
}

fn Factory.collect(edit self, place: Int, packs: Packs, ran_out_at: TimeOfDay?) -> Answer {
  edit stop = @stops[place]
  if packs > (stop.dropped else return :no_drop) { return :more_than_dropped }
  if ran_out_at is some(when) and when < hours_at(place).opens { return :before_opening }
  stop = Stop { ..stop, returned: packs, ran_out_at }
  :done
}

fn Factory.lose(edit self, van: Int, packs: Int) -> Answer {
  @trips[van].losses.push(packs)
  :done
}

fn Factory.withdraw_oldest(edit self, van: Int) -> Answer {
  if @trips[van].losses.is_empty() { return :not_found }
  _ = @trips[van].losses.remove(0)
  :done
}

fn Factory.check_in(edit self, van: Int, packs: Int) -> Answer {
  if @trips[van].counted == packs { return :done }
  if @refusal_on(van) is some(refusal) { return refusal }
  if @route(van).any(stop => (stop.dropped else 0) > 0 and stop.returned is none) {
    return :awaiting_returns
  }

  @trips[van].counted = packs
  :done
}

fn Factory.reopen(edit self, van: Int) -> Answer {
  if @route(van).is_empty() { return :not_found }
  @trips[van].counted = none
  :done
}

// ## What the routes show

// A van has no sheet if it has no shops, and no settlement until it's loaded.
pub data View { plan: PlanView, sheets: List<Sheet?>, settlements: List<Settlement?> }

pub data PlanView is Json {
  batches: Int,
  produced: Int?,
  packs: Int,
  spare: Int,
  standing_short: Int,
  marks_changed: Bool,
  loads: List<Load>,
}

pub data Load { packs: Int, standing_short: Int, is_loaded: Bool }
pub data Sheet is Json { packs: Int, is_loaded: Bool, stops: List<Line> }

pub data Line {
  shop_id: Int,
  standing: Int,
  order: Int,
  planned: Int,
  dropped: Packs?,
  returned: Packs?,
  ran_out_at: TimeOfDay?,
}

pub data Settlement is Json {
  is_final: Bool,
  load: Int,
  sales: Int,
  returns: Int,
  losses: Int,
  gap: Int,
  stale: Int,
  amount_due: Pesos,
  gap_value: Pesos,
  awaiting_returns: List<Int>,
  not_visited: List<Int>,
  declared_losses: List<Loss>,
}

pub data Loss { packs: Int }

pub fn Factory.view(self) -> View {
  sheets = List.filled_by(vans, van => @sheet(van))
  plan = PlanView {
    batches: @batches,
    produced: @produced,
    packs: @supply(),
    spare: @supply() - @stops.sum(stop => Int(stop.planned)),
    standing_short: @stops.sum(stop => max(stop.standing - stop.planned, 0)),
    marks_changed: @marks != @kept_marks,
    loads: sheets.filter_map(sheet => sheet).map(sheet => Load {
      packs: sheet.packs,
      standing_short: sheet.stops.sum(line => max(line.standing - line.planned, 0)),
      is_loaded: sheet.is_loaded,
    }),
  }

  View { plan, sheets, settlements: List.filled_by(vans, van => @settlement(van)) }
}

// The first shop that's added gets the id 1.
fn Factory.sheet(self, van: Int) -> Sheet? {
  var stops = List<Line>()
  for place, stop in @stops {
    Stop { van: _, is_on_sheet, standing, order, planned, dropped, returned, ran_out_at } = stop
    if stop.van != van or not is_on_sheet { continue }
    stops.push(Line { shop_id: place + 1, standing, order, planned, dropped, returned, ran_out_at })
  }

  if stops.is_empty() { return none }
  Sheet { packs: @packs_on(van), is_loaded: @trips[van].is_loaded, stops }
}

fn Factory.settlement(self, van: Int) -> Settlement? {
  (trip, sheet) = (@trips[van], try @sheet(van))
  if not trip.is_loaded { return none }

  (collected, open) = (
    sheet.stops.filter(line => line.returned is not none),
    sheet.stops.filter(line => line.returned is none),
  )
  stale = collected.sum(line => Int(line.returned else 0))
  sales = collected.sum(line => Int(line.dropped else 0)) - stale
  returns = trip.counted else stale
  gap = sheet.packs - sales - returns - trip.losses.sum()
  Settlement {
    is_final: trip.counted is not none,
    load: sheet.packs,
    sales,
    returns,
    losses: trip.losses.sum(),
    gap,
    stale,
    amount_due: @planned_under.price * sales,
    gap_value: @planned_under.price * gap,
    awaiting_returns: open.filter(line => (line.dropped else 0) > 0).map(line => line.shop_id),
    not_visited: open
      .filter(line => line.dropped is none and line.planned > 0)
      .map(line => line.shop_id),
    declared_losses: trip.losses.map(packs => Loss { packs }),
  }
}

// The day as it counts toward later forecasts, if it does.
pub fn Factory.as_day(self, place: Int) -> Day? {
  stop = @stops[place]
  if not stop.is_on_sheet or @marks.holiday is not none or @marks.shops[place] is not none {
    return none
  }

  if (stop.dropped else stop.planned) == 0 { return records.observe(0, 0, none, hours_at(place)) }
  records.observe(try stop.dropped, try stop.returned, stop.ran_out_at, hours_at(place))
}

// ## Drawing a day

pub const morning_steps = 15
pub const later_steps = 20

// Its shops have no past yet, and nothing is planned.
pub fn draw_factory(edit rng: Rng) -> Factory {
  (packs_per_batch, max_batches) = (1 + rng.below(8), 3 + rng.below(20))
  terms = Terms { price: 22, cost: 14, stale_value: 2, packs_per_batch, max_batches }
  shops = List.filled_by(places, place => Shop {
    van: place % vans,
    standing: rng.below(2) * rng.below(9),
    first_guess: rng.below(12),
  })

  Factory { terms, shops, planned_under: terms }
}

// A drop, and what came back from it. Half of the shops sell out, at any hour or at none.
pub fn draw_visit(edit rng: Rng, van: Int, place: Int) -> List<Step> {
  dropped = rng.below(13)
  returned = rng.below(2) * rng.below(dropped + 1)
  ran_out_at: TimeOfDay? = if returned == 0 and rng.below(4) > 0 {
    hour(rng.below(24))
  } else {
    none
  }

  [:drop(van, place, dropped), :collect(van, place, returned, ran_out_at)]
}

// It may also take a mark away.
fn draw_mark(edit rng: Rng) -> Step {
  percent: Percent? = if rng.below(2) == 0 { 1 + rng.below(250) } else { none }
  mark = Mark { is_closed: rng.below(3) == 0, order: rng.below(2) * rng.below(12), percent }
  match rng.below(6) {
    0 => :mark_holiday(percent)
    1 => :mark_shop(rng.below(places), none)
    else => :mark_shop(rng.below(places), mark)
  }
}

// Those that are made before the day is first planned.
pub fn draw_first_marks(edit rng: Rng) -> List<Step> {
  List.filled_by(rng.below(5), _ => draw_mark(edit rng))
}

// The lead's and the loaders' work. Most counts leave too few packs for the vans that are waiting.
pub fn Factory.draw_morning_step(self, edit rng: Rng) -> Step {
  van = rng.below(vans)
  match rng.below(24) {
    0..=4 => :produce(max(@on_vans() - 1, 0) + rng.below(8 * @waiting().size + 2))
    5..=8 => :load(van, @packs_on(van))
    9 => :load(van, rng.below(12))
    10..=11 => :unload(van)
    12..=13 => :plan
    14 => :change_shop(rng.below(places), van, rng.below(9))
    15..=16 => draw_mark(edit rng)
    17..=20 => :hand_over(rng.below(places), van)
    21..=22 => :withdraw_report
    else => :set_price(15 + rng.below(30))
  }
}

// Mostly what a driver would do next, but also steps that are out of order or at the wrong shop.
pub fn Factory.draw_later_steps(self, edit rng: Rng) -> List<Step> {
  place = rng.below(places)
  van = if rng.below(10) > 0 { @stops[place].van } else { rng.below(vans) }
  match rng.below(16) {
    0..=4 => [Step.load(van, @packs_on(van))] + draw_visit(edit rng, van, place)
    5 => [:drop(van, place, rng.below(13))]
    6 => [:collect(van, place, rng.below(6), none)]
    7..=8 => [:lose(van, 1 + rng.below(4))]
    9 => [:withdraw_oldest(van)]
    10..=11 => [:check_in(van, rng.below(6))]
    12 => [:reopen(van)]
    else => [@draw_morning_step(edit rng)]
  }
}

// Otherwise a change to the draws could leave the server's test with little but refusals.
test "drawn days often divide a shortage around a loaded van, and reach a final settlement" {
  var shortages = 0, short_orders = 0, outdated = 0, settled = 0, answers = Set<Answer>()
  var handed = 0, held_back = 0, withdrawn = 0, too_late = 0
  for seed in 0..50 {
    var rng = random.new(seed)
    var model = draw_factory(edit rng)
    for step in draw_first_marks(edit rng) + [Step.plan] { _ = model.apply(step) }
    for _ in 0..morning_steps {
      step = model.draw_morning_step(edit rng)
      has_report = model.produced is not none
      answer = model.apply(step)
      answers.add(answer)
      is_short =
        model.waiting().any(place => model.stops[place].planned < model.stops[place].standing)
      if step is :produce(_) and answer == :done and model.on_vans() > 0 and is_short {
        shortages += 1
      }

      if step is :produce(_) and answer == :done {
        if model.stops.any(stop => stop.planned < stop.order) { short_orders += 1 }
        if model.marks != model.kept_marks { outdated += 1 }
      }

      if step is :withdraw_report and has_report {
        if answer == :done { withdrawn += 1 } else { too_late += 1 }
      }

      if step is :hand_over(place, van) {
        if answer == :done and van != model.shops[place].van { handed += 1 }
        if answer == :already_loaded { held_back += 1 }
      }
    }

    for _ in 0..later_steps {
      for step in model.draw_later_steps(edit rng) { answers.add(model.apply(step)) }
    }

    settled += model.view().settlements
      .count(shown => shown is some(day) and day.is_final and day.sales > 0)
  }

  expect shortages >= 15 and settled >= 15
  expect short_orders >= 15 and outdated >= 15
  expect handed >= 15 and held_back >= 15
  expect withdrawn >= 10 and too_late >= 10
  expect Answer.all.all(answer => answers.has(answer))
}

// ## Races

// Up to three steps that would each change something if it came first. Most are about one van, so
// that they get in each other's way.
pub fn Factory.draw_race(self, edit rng: Rng) -> List<Step> {
  place = rng.below(places)
  (van, other) = (@stops[place].van, rng.below(vans))
  var steps: List<Step> = [
    :plan,
    :produce(@on_vans() + rng.below(20)),
    :withdraw_report,
    :mark_shop(place, Mark { order: rng.below(12) }),
    :hand_over(place, other),
    :hand_over(rng.below(places), van),
    :load(van, @packs_on(van)),
    :load(other, @packs_on(other)),
    :unload(van),
    :drop(van, place, 1 + rng.below(12)),
    :collect(van, place, rng.below(2), none),
    :lose(van, 1 + rng.below(4)),
    :withdraw_oldest(van),
    :check_in(van, rng.below(6)),
    :reopen(van),
  ]

  rng.shuffle(edit steps)
  steps.filter(step => @is_changed_by(step)).first_items(3)
}

fn Factory.is_changed_by(self, step: Step) -> Bool {
  var changed = copy self
  changed.apply(step) == :done and changed != self
}

// The model after the steps, if taking them one at a time in some order gets the same answers and
// ends with the same view.
pub fn Factory.explain(self, answered: [(Step, Answer)], shown: View) -> Factory? {
  if answered.is_empty() and @view() == shown { return self }
  for first, (step, answer) in answered {
    var next = copy self, rest = copy answered
    _ = rest.remove(first)
    if next.apply(step) == answer and next.explain(rest, shown) is some(last) { return last }
  }

  none
}
