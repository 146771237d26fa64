// What a holiday, a closing or an order means for one shop's day.
import json { Json }
import sql { Row }
import ./demand { Packs, Percent }

// What the lead has said about one shop on one date. Even an empty one sets that day's record
// aside.
pub data Mark { is_closed: Bool = false, order: Packs = 0, percent: Percent? = none }
pub Mark is Json
pub Mark is Row { order as "ordered" }

// How much of its usual trade a shop is expected to have.
pub fn percent_for(mark: Mark?, holiday_percent: Percent?) -> Percent {
  mark?.percent else holiday_percent else 100
}
