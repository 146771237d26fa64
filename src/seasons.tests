// Follows simulated shops from one Monday to the next, with no server, to see whether their
// deliveries find what the customers want.
import random
import time { TimeOfDay }
import ./baking { BatchSize, PackPrice, Pesos, Terms }
import ./demand
import ./division { Need }
import ./records { Day, OlderDay }
import ./samples { seven_to_seven }
import ./units { Packs }

// A shop's record has one entry for each Monday, oldest first, which is none if it was shut.
data Simulation {
  packs_per_batch: BatchSize,
  first_guess: Packs,
  has_times: Bool,
  records: List<List<Day?>>,
  price: PackPrice = 22,
}

fn open(
  shops: Size,
  packs_per_batch: BatchSize,
  first_guess: Packs,
  has_times: Bool,
) -> Simulation {
  Simulation { packs_per_batch, first_guess, has_times, records: List.filled(shops, []) }
}

fn Simulation.deliveries(self) -> List<Packs> {
  needs = @records.map(record => {
    recent = record.last_items(12)
    older = record[..record.size - recent.size].reversed()
      .filter_map(day => day)
      .map(day => OlderDay { sold: day.sold, returned: day.returned })
    Need {
      standing: 0,
      forecast: demand.forecast(recent.filter_map(day => day), older, @first_guess),
    }
  })

  terms = Terms {
    price: @price,
    cost: 14,
    stale_value: 2,
    packs_per_batch: @packs_per_batch,
    max_batches: 10_000,
  }

  division.divide(needs, baking.batches_for(needs, terms) * @packs_per_batch)
}

// Each shop's customers want its number of packs, evenly from 07:00 to 19:00.
fn Simulation.record(edit self, deliveries: [Packs], trade: [Packs]) {
  hours = seven_to_seven()
  for at, dropped in deliveries {
    wanted = trade[at]
    ran_out_at: TimeOfDay? = if @has_times and 0 < dropped < wanted {
      hours.opens.plus(12h * dropped / wanted)
    } else {
      none
    }

    @records[at].push(records.observe(dropped, max(dropped - wanted, 0), ran_out_at, hours))
  }
}

// `wanted` is each shop's trade on each Monday. Returns how many packs were sent in all, on each.
fn Simulation.follow_trade(edit self, wanted: [Packs]) -> List<Int> {
  var sent = List<Int>()
  for packs in wanted {
    deliveries = @deliveries()
    @record(deliveries, List.filled(deliveries.size, packs))
    sent.push(deliveries.sum(dropped => Int(dropped)))
  }

  sent
}

fn Simulation.follow(edit self, mondays: Size, wanted: Packs) -> List<Int> {
  @follow_trade(List.filled(mondays, wanted))
}

fn Simulation.shut(edit self, mondays: Size) {
  for edit record in @records { record.grow_by(mondays, none) }
}

// In pesos, at the usual price.
fn earnings(baked: Int, sold: Int) -> Int { 8 * sold - 12 * (baked - sold) }

// ## Steady trade

// Selling exactly 40 of 40 is a sell-out, so now and then the shop is tried with one more.
test "deliveries find a steady demand from a guess that's far too low or too high" {
  var simulation =
    open(shops: 1, packs_per_batch: 1, first_guess: each(0, 10, 40, 200), has_times: true)
  expect simulation.follow(mondays: 30, wanted: 40)[15..].all(packs => packs == 40 or packs == 41)
}

type Trade = Int where 0 <= it <= 60
type Weeks = Int where 0 <= it <= 15
type FewShops = Int where 1 <= it <= 5
type BatchShare = Int where 1 <= it <= 15

data Spell { mondays: Weeks, wanted: Trade }

// A batch is at most 15 packs for each shop. A larger one may never be worth trying.
test "whatever came before, steady trade is met to within a batch" (
  shops: FewShops,
  batch_share: BatchShare,
  first_guess: Trade,
  has_times: Bool,
  spells: [Spell; 2],
  wanted: Trade,
) {
  packs_per_batch = shops * batch_share
  var simulation = open(shops, packs_per_batch, first_guess, has_times)
  for spell in spells { _ = simulation.follow(spell.mondays, spell.wanted) }
  for sent in simulation.follow(mondays: 52, wanted: wanted)[39..] {
    expect sent > shops * wanted - packs_per_batch
  }
}

test "after any break and any first day back, a shop is soon sent nine tenths of what it sells" (
  wanted: Trade,
  has_times: Bool,
  shut_for: Weeks,
  first_day: Trade,
) {
  var simulation = open(shops: 1, packs_per_batch: 1, first_guess: wanted, has_times: has_times)
  _ = simulation.follow(mondays: 12, wanted: wanted)
  simulation.shut(shut_for + 5)
  _ = simulation.follow(mondays: 1, wanted: first_day)
  for sent in simulation.follow(mondays: 26, wanted: wanted)[18..] {
    expect 10 * sent >= 9 * wanted
  }
}

type Price = Int where 15 <= it <= 100
type Excess = Int where 50 <= it <= 400

// The odd figure is either the first guess or one day's sales, which may have left a pack over.
test "one odd figure brings at most one huge delivery, at any price and across any break" (
  wanted: Trade,
  excess: Excess,
  is_guess: Bool,
  is_sold_out: Bool,
  price: Price,
  packs_per_batch: BatchShare,
  has_times: Bool,
  weeks: [Weeks; 3],
) {
  odd = 2 * wanted + excess
  var simulation = open(1, packs_per_batch, if is_guess { odd } else { wanted }, has_times)
  simulation.price = Pesos.units(100 * price)
  if not is_guess {
    _ = simulation.follow(weeks[0], wanted)
    simulation.record([if is_sold_out { odd } else { odd + 1 }], [odd])
  }

  var sent = simulation.follow(weeks[1], wanted)
  simulation.shut(weeks[2])
  sent += simulation.follow(mondays: 16, wanted: wanted)
  expect sent.count(packs => packs > 2 * wanted + 30) <= 1
}

// ## Trade that varies

fn earned_by_one_shop(wanted: [Packs], deliveries: [Int]) -> Int {
  List.filled_by(wanted.size, at => earnings(deliveries[at], min(deliveries[at], wanted[at]))).sum()
}

test "a shop with varying demand earns within 5% of the best fixed delivery in hindsight" {
  var rng = random.new(each(1, 2, 3))
  wanted: List<Packs> = List.filled_by(150, _ => 25 + rng.below(16) + rng.below(16))
  fixed = List.filled_by(60, packs => earned_by_one_shop(wanted, List.filled(150, packs)))
  var simulation = open(shops: 1, packs_per_batch: 1, first_guess: 30, has_times: true)
  sent = simulation.follow_trade(wanted)
  expect earned_by_one_shop(wanted, sent) * 100 >= (fixed.max() else 0) * 95
}

// `before` is what these same Mondays earned when no shop was tried with more than its pace.
test "shops whose trade varies lose under 2% by being tried with more" {
  (packs_per_batch, has_times, before) =
    each((1, true, 165_396), (1, false, 168_268), (50, true, 163_760), (50, false, 167_280))
  var simulation =
    open(shops: 10, packs_per_batch: packs_per_batch, first_guess: 30, has_times: has_times)
  var rng = random.new(1), earned = 0
  for _ in 0..104 {
    trade: List<Packs> = List.filled_by(10, _ => 15 + rng.below(31))
    deliveries = simulation.deliveries()
    simulation.record(deliveries, trade)
    sold = List.filled_by(10, at => Int(min(deliveries[at], trade[at]))).sum()
    baked = deliveries.sum(packs => Int(packs)).round_up(packs_per_batch)
    earned += earnings(baked, sold)
  }

  expect 100 * earned >= 98 * before
}
