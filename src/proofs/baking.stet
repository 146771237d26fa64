// Why only two counts are in doubt. Up to the packs that are wanted, baking fewer earns no more,
// and from there on, neither does baking more.
part of baking

proof fn fewer_earns_less(needs: [Need], terms: Terms, baked: Supply, fewer: Int, others: [Packs]) {
  require fewer <= baked <= needs.sum(need => need.packs_from(terms.break_even()))
  require others.size == needs.size and others.sum() <= fewer
  claim profit(needs, terms, fewer, others) <= profit(needs, terms, baked, divide(needs, baked))

  division.fewer_loses_much(needs, baked, terms.break_even(), others, fewer)
  change_does_not_pay(
    terms,
    terms.break_even(),
    sales(needs, others) - sales(needs, divide(needs, baked)),
    fewer - baked,
  )
}

proof fn more_earns_less(needs: [Need], terms: Terms, baked: Supply, more: Int, others: [Packs]) {
  require needs.sum(need => need.packs_from(terms.break_even())) <= baked <= more
  require others.size == needs.size and others.sum() <= more
  claim profit(needs, terms, more, others) <= profit(needs, terms, baked, divide(needs, baked))

  division.more_gains_little(needs, baked, terms.break_even(), others, more)
  change_does_not_pay(
    terms,
    terms.break_even() - 1,
    sales(needs, others) - sales(needs, divide(needs, baked)),
    more - baked,
  )
}

// Adding packs whose chance is under the break-even one doesn't pay, and nor does taking away those
// whose chance reaches it.
proof fn change_does_not_pay(terms: Terms, chance: Int, more_sales: Int, more_packs: Int) {
  spec margin = terms.price.units - terms.stale_value.units
  spec loss = certain * (terms.cost.units - terms.stale_value.units)

  require 0 <= chance <= certain and more_sales <= chance * more_packs
  require if chance >= terms.break_even() { more_packs <= 0 } else { more_packs >= 0 }

  claim more_sales * margin <= more_packs * loss

  prove (chance >= terms.break_even()) == (chance * margin > loss)
}
