// Estimates a shop's demand from its past days, as the chance that each successive pack will sell.
//
// This is the Kaplan-Meier estimate, which is made for data in which some values are only minimums.
// A day that left packs over says where demand ended. A sold-out day speaks for the packs that were
// wanted, and says nothing against any further one.
import ./records { Day }
import ./units { Chance, certain, max_packs }

part proofs/estimate

// Each pack's chance is worked out from the one before, so it's carried in much finer units.
// Otherwise rounding would add up, and shops with the same chance wouldn't tie.
const fine_per_millionth = 100_000_000
const fine_certain = certain * fine_per_millionth
type FineChance = Int where 0 <= it <= fine_certain

// A pack is scaled twice at most, and each time loses less than one fine unit.
const most_rounded_off = 2 * max_packs

// The chance that `days`, oldest first, give each successive pack.
pub fn chances(days: [Day]) -> List<Chance> {
  claim result.size <= max_packs
  claim every pack in 1..max_packs + 1 {
    chance_by_rule(days, pack) == (result.get(pack - 1) else 0)
  }

  claim every i in 0..result.size {
    every j in i..result.size { result[i] >= result[j] }
  }

  var furthest = 0
  for at, day in days {
    invariant furthest == furthest_reach(days[..at])

    furthest = max(furthest, day.reach)
  }

  var found = List<Chance>(), chance: FineChance = fine_certain
  for pack in 1..furthest + 1 {
    invariant found.size == pack - 1 and chance == fine_by_rule(days, pack - 1)
    invariant every i in 0..found.size { found[i] == chance_by_rule(days, i + 1) }

    // Of the days that got as far as the pack before, this share went on to want this one.
    wanted = days.count(day => day.reach >= pack)
    ended = days.count(day => not day.is_sold_out() and day.sold == pack - 1)
    chance = scale(chance, wanted, ended)

    // Otherwise every ordinary sell-out would make one huge day's packs look likelier again.
    if wanted == 1 and has_gone_stale(days, pack) {
      prove every further in pack..max_packs + 1 { fine_by_rule(days, further) == 0 } by {
        no_chance_after_none(days, pack, further)
      }

      break
    }

    // Further than one pack past the shop's best day there's only its pace to go on, so the chance
    // fades in a straight line. That one pack is spared, so that a shop that keeps selling out is
    // sent more however thin the margin is.
    if not days.any(day => day.sold >= pack - 1) { chance = scale(chance, furthest + 1 - pack, 1) }
    found.push((chance + most_rounded_off) / fine_per_millionth)
  }

  found
}

// Whether the pack has been in a mostly stale delivery since the last day that reached it.
fn has_gone_stale(days: [Day], pack: Int) -> Bool {
  claim result == stale_by_rule(days, pack)

  for day in reverse days {
    if day.reach >= pack { return false }
    if day.is_mostly_stale() and day.dropped() >= pack { return true }
  }

  false
}

fn scale(chance: FineChance, kept: Size, lost: Size) -> FineChance {
  require kept > 0

  chance * kept / (kept + lost)
}

// ## The rule

pub spec fn chance_by_rule(days: [Day], pack: Int) -> Int {
  (fine_by_rule(days, pack) + most_rounded_off) / fine_per_millionth
}

pub spec fn fine_by_rule(days: [Day], pack: Int) -> Int {
  claim result >= 0

  if pack <= 0 { return fine_certain }
  if pack > furthest_reach(days) { return 0 }
  if days.count(day => day.reach >= pack) == 1 and stale_by_rule(days, pack) { return 0 }

  carried = scaled(
    fine_by_rule(days, pack - 1),
    days.count(day => day.reach >= pack),
    days.count(day => not day.is_sold_out() and day.sold == pack - 1),
  )
  if days.any(day => day.sold >= pack - 1) { return carried }
  scaled(carried, furthest_reach(days) + 1 - pack, 1)
}

spec fn scaled(chance: Int, kept: Int, lost: Int) -> Int {
  if kept <= 0 or lost < 0 { 0 } else { chance * kept / (kept + lost) }
}

spec fn furthest_reach(days: [Day]) -> Int {
  claim 0 <= result <= max_packs and every day in days { day.reach <= result }
  claim result == 0 or any day in days { day.reach == result }

  last = days.last() else return 0
  max(furthest_reach(days[..days.size - 1]), last.reach)
}

pub spec fn stale_by_rule(days: [Day], pack: Int) -> Bool {
  claim if result {
    any day in days { day.returned > 0 and day.sold < pack }
  }

  last = days.last() else return false
  is_stale = last.sold < last.returned and pack <= last.sold + last.returned
  last.reach < pack and (is_stale or stale_by_rule(days[..days.size - 1], pack))
}
