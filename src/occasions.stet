// What a holiday, a closing or an order means for one shop's day.
import json { Json }
import sql { Row }
import ./demand { Forecast }
import ./division { Need, Supply, divide }
import ./units { Packs, Percent, certain, max_packs }

// What the lead has said about one shop on one date. Even an empty one sets that day's record
// aside.
pub data Mark { is_closed: Bool = false, order: Packs = 0, percent: Percent? = none }
pub Mark is Json
pub Mark is Row { order as "ordered" }

// How much of its usual trade a shop is expected to have.
pub fn percent_for(mark: Mark?, holiday_percent: Percent?) -> Percent {
  claim result == match (mark, holiday_percent) {
    (some(Mark { percent: some(own), .. }), _) => own
    (_, some(holiday)) => holiday
    else => 100
  }

  mark?.percent else holiday_percent else 100
}

// All that bears on one shop's day, apart from its usual trade.
pub data Occasion { is_closed: Bool, order: Packs, percent: Percent }
pub Occasion is Row { order as "ordered" }

pub fn occasion_for(mark: Mark?, holiday_percent: Percent?, is_closed_weekly: Bool) -> Occasion {
  own = mark else Mark {}
  Occasion {
    is_closed: own.is_closed or is_closed_weekly,
    order: own.order,
    percent: percent_for(mark, holiday_percent),
  }
}

pub fn Occasion.is_on_sheet(self) -> Bool { not @is_closed or @order > 0 }

// The order and the weekly standing order are treated as one.
pub fn Occasion.standing(self, weekly: Packs) -> Packs {
  claim result >= @order

  if @is_closed { @order } else { min(@order + weekly, max_packs) }
}

pub fn Occasion.forecast(self, take usual: Forecast) -> Forecast {
  claim every pack in 1..@order + 1 { result.chance_of(pack) == certain }
  claim every pack in 1..max_packs + 1 - @order {
    result.chance_of(@order + pack)
      == if @is_closed {
        0
      } else {
        (old usual).chance_of((pack * 100 + @percent - 1) / @percent)
      }
  }

  trade = if @is_closed { demand.no_trade() } else { usual.at_percent(@percent) }
  trade.after_order(@order)
}

// ## What a shop would notice

// While one shop's order is short, no shop gets an extra pack, and none is left at the factory.
pub proof fn orders_come_first(
  needs: [Need],
  supply: Supply,
  at: Size,
  occasion: Occasion,
  weekly: Packs,
) {
  require at < needs.size and needs[at].standing == occasion.standing(weekly)
  claim if divide(needs, supply)[at] < occasion.order {
    divide(needs, supply).sum() == supply
      and every i, need in needs { divide(needs, supply)[i] <= need.standing }
  }
}

// However many packs there are to spare, and whatever it usually sells.
pub proof fn closed_shop_gets_no_more_than_its_order(
  needs: [Need],
  supply: Supply,
  at: Size,
  occasion: Occasion,
  weekly: Packs,
  usual: Forecast,
) {
  require at < needs.size and occasion.is_closed
  require needs[at].standing == occasion.standing(weekly)
  require needs[at].forecast == occasion.forecast(usual)
  claim divide(needs, supply)[at] <= occasion.order
}
