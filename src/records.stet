// What one past day says about a shop's demand.
import time { TimeOfDay }
import ./units { Packs, max_packs }

// ## A recent day

// `reach` is how many packs the shop could have sold, which only a sold-out day leaves open.
pub data Day { sold: Packs, reach: Packs, returned: Packs }
  where sold <= reach and (returned == 0 or reach == sold)

// A shop that returns nothing has sold out, even if nobody noted when.
pub fn Day.is_sold_out(self) -> Bool { @returned == 0 }

// More than half of the delivery came back.
pub fn Day.is_mostly_stale(self) -> Bool { @returned > @sold }

pub fn Day.dropped(self) -> Int { @sold + @returned }

pub data Hours { opens: TimeOfDay, closes: TimeOfDay }

pub fn observe(dropped: Packs, returned: Packs, ran_out_at: TimeOfDay?, hours: Hours) -> Day {
  require returned <= dropped
  claim result.sold == dropped - returned and result.returned == returned
  claim if returned > 0 { result.reach == result.sold } else { result.reach >= result.sold }
  claim if returned == 0 and dropped < max_packs { result.reach > dropped }

  // However early a shop ran out, it's never taken to want over twice what it sold, or one pack if
  // it had none. With no time, or none of the day left, it's tried with just one more.
  claim result.reach <= max(2 * dropped, 1)
  claim if (ran_out_at else hours.closes) >= hours.closes { result.reach <= dropped + 1 }

  // Within those limits, the reach is what a whole day at the same pace would sell.
  claim if returned == 0 and ran_out_at is some(when) and when < hours.closes {
    result.reach == min(max(whole_day_sales(dropped, when, hours), dropped + 1), max_packs)
  }

  sold = dropped - returned
  if returned > 0 { return Day { sold, reach: sold, returned } }

  missed = max(missed_sales(sold, ran_out_at else hours.closes, hours), 1)
  Day { sold, reach: min(sold + missed, max_packs), returned: 0 }
}

// What the shop would have sold by closing time at the same pace. An early rush says little about
// the rest of the day, so this is never more than it did sell.
fn missed_sales(sold: Packs, ran_out_at: TimeOfDay, hours: Hours) -> Packs {
  claim result <= sold
  claim if ran_out_at >= hours.closes {
    result == 0
  } else {
    sold + result == whole_day_sales(sold, ran_out_at, hours)
  }

  stocked = ran_out_at.ms_since_midnight() - hours.opens.ms_since_midnight()
  empty = hours.closes.ms_since_midnight() - ran_out_at.ms_since_midnight()
  if empty <= 0 { 0 } else if empty >= stocked { sold } else { sold * empty / stocked }
}

// A shop that ran out in the first half of its day counts as if it had lasted until the middle.
spec fn whole_day_sales(sold: Int, ran_out_at: TimeOfDay, hours: Hours) -> Int {
  open_for = hours.closes.ms_since_midnight() - hours.opens.ms_since_midnight()
  lasted = ran_out_at.ms_since_midnight() - hours.opens.ms_since_midnight()
  if lasted <= 0 or 2 * lasted <= open_for { 2 * sold } else { sold * open_for / lasted }
}

// It never counts against a shop that it ran out sooner.
pub proof fn running_out_sooner_reaches_further(
  dropped: Packs,
  sooner: TimeOfDay,
  later: TimeOfDay,
  hours: Hours,
) {
  require sooner <= later
  claim observe(dropped, 0, sooner, hours).reach >= observe(dropped, 0, later, hours).reach
}

// ## An older day

// A day from before the recent ones, which goes by packs sold whatever the time of running out.
pub data OlderDay { sold: Packs, returned: Packs }

pub fn OlderDay.is_sold_out(self) -> Bool { @returned == 0 }
pub fn OlderDay.is_mostly_stale(self) -> Bool { @returned > @sold }
pub fn OlderDay.dropped(self) -> Int { @sold + @returned }
