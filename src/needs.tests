// Builds shops for the tests of division and baking.
import ./demand { Day, Packs }
import ./division { Need }

// A shop that had packs left over each day, having sold these many.
pub fn shop(standing: Packs, sales: [Packs]) -> Need {
  days = sales.map(sold => Day { sold, reach: sold, returned: 1 })
  Need { standing, forecast: demand.forecast(days, [], 0) }
}

// With small numbers, generated shops often tie.
pub type Few = Int where 0 <= it <= 8
pub data SmallDay { sold: Few, missed: Few? }
pub data SmallShop { standing: Few, days: List<SmallDay>, first_guess: Few }

pub fn SmallShop.need(self) -> Need {
  days = @days.map(day => Day {
    sold: day.sold,
    reach: day.sold + (day.missed else 0),
    returned: if day.missed is none { 1 } else { 0 },
  })

  Need { standing: @standing, forecast: demand.forecast(days, [], @first_guess) }
}
