import ./samples { SmallShop, shop }

test "a standing order comes before a surer sale" {
  expect divide([shop(0, [30, 30, 30]), shop(10, [1, 1, 1])], 12) == [2, 10]
}

test "standing orders that can't all be filled are cut in proportion" {
  expect divide([shop(30, []), shop(0, [9, 9, 9]), shop(10, [])], 20) == [15, 0, 5]
  expect divide([shop(30, []), shop(10, [])], 0) == [0, 0]
}

test "packs beyond the standing orders go where they're likeliest to sell" {
  (steady, erratic) = (shop(0, [10, 10, 10, 12]), shop(0, [2, 2, 20, 20]))
  expect divide([steady, erratic], 12) == [10, 2]
  expect divide([steady, erratic], 20) == [10, 10]
  expect divide([steady, erratic], 31) == [11, 20]
}

test "shops that are equally sure to sell share a shortage" {
  expect divide([shop(0, [20, 20, 20]), shop(0, [40, 40, 40])], 30) == [10, 20]
}

test "shops tie by their chances, whatever records those came from" {
  // Each has sold 43 on half of its days, and never anything between 3 and that.
  shops = [shop(0, [1, 2, 3, 43, 43, 43]), shop(0, [3, 3, 3, 43, 43, 43])]
  expect divide(shops, 46) == [23, 23]
}

test "packs that no shop would sell stay at the factory" {
  expect divide([shop(7, [5, 5, 5]), shop(0, [1, 2, 3])], 100) == [7, 3]
  expect divide([], 100).is_empty()
}

type SmallSupply = Int where 0 <= it <= 80

test "a standing order is cut by its share, within a pack" (
  shops: List<SmallShop>,
  supply: SmallSupply,
) {
  ordered = shops.sum(each_shop => each_shop.standing)
  if supply >= ordered { return }
  for i, packs in divide(shops.map(small => small.need()), supply) {
    expect (packs * ordered - supply * shops[i].standing).abs() < ordered
  }
}

// The rank of every pack that's sent, where 2,000,000 stands for a standing order.
fn ranks(all: [Need], deliveries: [Int]) -> List<Int> {
  var found = List<Int>()
  for i, need in all {
    for pack in 1..=deliveries[i] {
      found.push(if pack <= need.standing { 2_000_000 } else { need.forecast.chance_of(pack) })
    }
  }

  found.sorted().reversed()
}

test "the packs that are sent are the best of them all" (
  shops: List<SmallShop>,
  supply: SmallSupply,
) {
  all = shops.map(small => small.need())
  best = ranks(all, all.map(_ => 20)).filter(rank => rank > 0)
  expect ranks(all, divide(all, supply).map(packs => Int(packs))) == best.first_items(supply)
}
