// A forecast is the chance that each successive pack will sell. These methods fit one to a date.
//
// This has to be in the module that makes the promises about `forecast`, or they can't be proved.
part of demand

pub type Forecast { pub readonly chances: List<Chance> }
  claim @chances.size <= max_packs

  // A pack is never likelier to sell than one before it.
  claim every i in 0..@chances.size {
    every j in i..@chances.size { @chances[i] >= @chances[j] }
  }

pub fn no_trade() -> Forecast { Forecast { chances: [] } }

// The chance that the shop sells at least this many packs.
pub fn Forecast.chance_of(self, pack: Int) -> Chance {
  require pack >= 1

  if pack <= @chances.size { @chances[pack - 1] } else { 0 }
}

// The same shop on a day with this much of its usual trade.
pub fn Forecast.at_percent(take self, percent: Percent) -> Forecast {
  claim every pack in 1..max_packs + 1 {
    result.chance_of(pack) == (old self).chance_of((pack * 100 + percent - 1) / percent)
  }

  if percent == 100 { return self }
  size = min(@chances.size * percent / 100, max_packs)
  Forecast { chances: List.filled_by(size, at => @chance_of(((at + 1) * 100).ceil_div(percent))) }
}

// The same shop with an order, whose packs are certain to sell and come ahead of its own trade.
pub fn Forecast.after_order(take self, order: Packs) -> Forecast {
  claim every pack in 1..max_packs + 1 {
    result.chance_of(pack)
      == if pack <= order { certain } else { (old self).chance_of(pack - order) }
  }

  if order == 0 { return self }
  size = min(order + @chances.size, max_packs)
  Forecast {
    chances: List.filled_by(size, at => if at < order { certain } else { @chances[at - order] }),
  }
}

// Each pack gets the higher of its two chances.
fn Forecast.or_better(take self, other: Forecast) -> Forecast {
  claim every pack in 1..max_packs + 1 {
    result.chance_of(pack) == max((old self).chance_of(pack), other.chance_of(pack))
  }

  if other.chances.is_empty() { return self }
  size = max(@chances.size, other.chances.size)
  Forecast { chances: List.filled_by(size, at => max(@chance_of(at + 1), other.chance_of(at + 1))) }
}
