// Builds days and shops for the tests of the calculations.
import time { TimeOfDay }
import ./demand
import ./division { Need }
import ./records { Day, Hours }
import ./units { Packs }

// ## Days

fn at(text: Str) -> TimeOfDay { TimeOfDay.parse(text) else panic("that's a time") }

pub fn seven_to_seven() -> Hours { Hours { opens: at("07:00"), closes: at("19:00") } }

pub fn came_back(returned: Packs, of: Packs) -> Day {
  records.observe(of, returned, none, seven_to_seven())
}

// One pack came back.
pub fn left_over(sold: Packs) -> Day { came_back(1, of: sold + 1) }

pub fn ran_out(sold: Packs, when: Str) -> Day {
  records.observe(sold, 0, at(when), seven_to_seven())
}

pub type UpTo<most> = Int where 0 <= it <= most

// It sold out, and could have sold `missed` more, or else it had one pack left over.
pub data DrawnDay<most> { sold: UpTo<most>, missed: UpTo<most>? }

pub fn DrawnDay.day(self) -> Day {
  missed = @missed else return left_over(@sold)
  Day { sold: @sold, reach: @sold + missed, returned: 0 }
}

// ## Shops

// A shop that had packs left over each day, having sold these many.
pub fn shop(standing: Packs, sales: [Packs]) -> Need {
  Need { standing, forecast: demand.forecast(sales.map(sold => left_over(sold)), [], 0) }
}

// With small numbers, generated shops often tie.
pub data SmallShop { standing: UpTo<8>, days: List<DrawnDay<8>>, first_guess: UpTo<8> }

pub fn SmallShop.need(self) -> Need {
  days = @days.map(drawn => drawn.day())
  Need { standing: @standing, forecast: demand.forecast(days, [], @first_guess) }
}
