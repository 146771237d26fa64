// Follows drawn factories from one Monday to the next, with no server, to see whether their
// deliveries find what the customers want.
import random
import time { TimeOfDay }
import ./baking { BatchSize, PackPrice, Pesos, Terms }
import ./demand { Day, Hours, OlderDay, Packs }
import ./division { Need }

// A shop's record has one entry for each Monday, oldest first, which is none if it was shut.
data Factory {
  packs_per_batch: BatchSize,
  first_guess: Packs,
  has_times: Bool,
  records: List<List<Day?>>,
  price: PackPrice = 22,
}

fn open(shops: Size, packs_per_batch: BatchSize, first_guess: Packs, has_times: Bool) -> Factory {
  Factory { packs_per_batch, first_guess, has_times, records: List.filled(shops, []) }
}

fn Factory.deliveries(self) -> List<Packs> {
  needs = @records.map(record => {
    recent = record.last_items(12)
    older = record[..record.size - recent.size].reversed()
      .filter_map(day => day)
      .map(day => OlderDay { sold: day.sold, returned: day.returned })
    Need {
      standing: 0,
      forecast: demand.forecast(recent.filter_map(day => day), older, @first_guess),
    }
  })

  terms = Terms {
    price: @price,
    cost: 14,
    stale_value: 2,
    packs_per_batch: @packs_per_batch,
    max_batches: 10_000,
  }

  division.divide(needs, baking.batches_for(needs, terms) * @packs_per_batch)
}

// Each shop's customers want its number of packs, evenly from 07:00 to 19:00.
fn Factory.record(edit self, deliveries: [Packs], trade: [Packs]) {
  opens = TimeOfDay.from_ms_since_midnight(7h.ms())
  hours = Hours { opens, closes: opens.plus(12h) }
  for at, dropped in deliveries {
    wanted = trade[at]
    ran_out_at: TimeOfDay? = if @has_times and 0 < dropped < wanted {
      opens.plus(12h * dropped / wanted)
    } else {
      none
    }

    @records[at].push(demand.observe(dropped, max(dropped - wanted, 0), ran_out_at, hours))
  }
}

// Returns how many packs were sent in all, on each Monday.
fn Factory.follow(edit self, mondays: Int, wanted: Packs) -> List<Int> {
  var sent = List<Int>()
  for _ in 0..mondays {
    deliveries = @deliveries()
    @record(deliveries, List.filled(deliveries.size, wanted))
    sent.push(deliveries.sum(packs => Int(packs)))
  }

  sent
}

fn Factory.shut(edit self, mondays: Size) {
  for edit record in @records { record.grow_by(mondays, none) }
}

type Trade = Int where 0 <= it <= 60
type Weeks = Int where 0 <= it <= 15
type FewShops = Int where 1 <= it <= 5
type BatchShare = Int where 1 <= it <= 15

data Spell { mondays: Weeks, wanted: Trade }

// A batch is at most 15 packs for each shop. A larger one may never be worth trying.
test "whatever came before, steady trade is met to within a batch" (
  shops: FewShops,
  batch_share: BatchShare,
  first_guess: Trade,
  has_times: Bool,
  spells: [Spell; 2],
  wanted: Trade,
) {
  packs_per_batch = shops * batch_share
  var factory = open(shops, packs_per_batch, first_guess, has_times)
  for spell in spells { _ = factory.follow(spell.mondays, spell.wanted) }
  for sent in factory.follow(mondays: 52, wanted: wanted)[39..] {
    expect sent > shops * wanted - packs_per_batch
  }
}

test "after any break and any first day back, a shop is soon sent nine tenths of what it sells" (
  wanted: Trade,
  has_times: Bool,
  shut_for: Weeks,
  first_day: Trade,
) {
  var factory = open(shops: 1, packs_per_batch: 1, first_guess: wanted, has_times: has_times)
  _ = factory.follow(mondays: 12, wanted: wanted)
  factory.shut(shut_for + 5)
  _ = factory.follow(mondays: 1, wanted: first_day)
  for sent in factory.follow(mondays: 26, wanted: wanted)[18..] { expect 10 * sent >= 9 * wanted }
}

type Price = Int where 15 <= it <= 100
type Excess = Int where 50 <= it <= 400

// The odd figure is either the first guess or one day's sales, which may have left a pack over.
test "one odd figure brings at most one huge delivery, at any price and across any break" (
  wanted: Trade,
  excess: Excess,
  is_guess: Bool,
  is_sold_out: Bool,
  price: Price,
  packs_per_batch: BatchShare,
  has_times: Bool,
  weeks: [Weeks; 3],
) {
  odd = 2 * wanted + excess
  var factory = open(1, packs_per_batch, if is_guess { odd } else { wanted }, has_times)
  factory.price = Pesos.units(100 * price)
  if not is_guess {
    _ = factory.follow(weeks[0], wanted)
    factory.record([if is_sold_out { odd } else { odd + 1 }], [odd])
  }

  var sent = factory.follow(weeks[1], wanted)
  factory.shut(weeks[2])
  sent += factory.follow(mondays: 16, wanted: wanted)
  expect sent.count(packs => packs > 2 * wanted + 30) <= 1
}

// `before` is what these same Mondays earned when no shop was tried with more than its pace.
test "shops whose trade varies lose under 2% by being tried with more" {
  (packs_per_batch, has_times, before) =
    each((1, true, 165_396), (1, false, 168_268), (50, true, 163_760), (50, false, 167_280))
  var factory =
    open(shops: 10, packs_per_batch: packs_per_batch, first_guess: 30, has_times: has_times)
  var rng = random.new(1), earned = 0
  for _ in 0..104 {
    trade: List<Packs> = List.filled_by(10, _ => 15 + rng.below(31))
    deliveries = factory.deliveries()
    factory.record(deliveries, trade)
    sold = List.filled_by(10, at => Int(min(deliveries[at], trade[at]))).sum()
    baked = deliveries.sum(packs => Int(packs)).round_up(packs_per_batch)
    earned += 8 * sold - 12 * (baked - sold)
  }

  expect 100 * earned >= 98 * before
}
