// Accounts for every pack of a driver's load.
import json { Json }
import ./baking { PackPrice, Pesos }
import ./units { Packs }

// A shop whose drop and returns are both recorded.
pub data Collected { dropped: Packs, returned: Packs } where returned <= dropped

pub data Settlement is Json {
  load: Int,
  sales: Int,
  returns: Int,
  losses: Int,
  gap: Int,    // Packs that are missing. It's negative if more are accounted for than were loaded.
  stale: Int,  // What the shops gave back, by the driver's records.
  amount_due: Pesos,
  gap_value: Pesos,
}

// `counted` is what the lead counted off the van, stale or never delivered. It doesn't come from
// the driver, so overstating a shop's returns leaves a gap. Until there's a count, the driver's
// records stand in for it.
pub fn settle(
  load: Size,
  shops: [Collected],
  declared: [Int],
  counted: Size?,
  price: PackPrice,
) -> Settlement {
  claim result.load == result.sales + result.returns + result.losses + result.gap
  claim result.load == load and result.losses == declared.sum()
  claim result.stale == shops.sum(shop => shop.returned)
  claim result.sales == shops.sum(shop => shop.dropped) - result.stale
  claim result.returns == (counted else result.stale)
  claim result.gap_value.units == result.gap * price.units

  // A driver owes for what the shops sold, and never for a pack that came back or was lost.
  claim result.amount_due.units == price.units * shops.sum(shop => shop.dropped - shop.returned)
  claim result.amount_due >= 0

  // The gap is just what should have been on the van at night and wasn't.
  claim if counted is some(found) {
    result.gap
      == load
        - shops.sum(shop => shop.dropped)
        - declared.sum()
        + shops.sum(shop => shop.returned)
        - found
  }

  sales = shops.sum(shop => shop.dropped - shop.returned)
  stale = shops.sum(shop => shop.returned)
  returns = counted else stale
  losses = declared.sum()
  gap = load - sales - returns - losses
  Settlement {
    load,
    sales,
    returns,
    losses,
    gap,
    stale,
    amount_due: price * sales,
    gap_value: price * gap,
  }
}

test "a gap is shown whether the driver is short or over" {
  shops = [Collected { dropped: 18, returned: 3 }, Collected { dropped: 8, returned: 0 }]
  expect settle(30, shops, [1], 6, 22.50).gap == 0
  expect settle(30, shops, [1], 6, 22.50).amount_due == 517.50
  expect settle(30, shops, [1], 4, 22.50).gap_value == 45
  expect settle(30, shops, [1, 2], 6, 22.50).gap == -2
  expect settle(30, shops, [], none, 22.50).gap == 4
}
