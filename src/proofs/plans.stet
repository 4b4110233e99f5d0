// Why the first lots are the cheapest, for the proofs in plans.stet.
part of plans

proof fn first_are_cheapest(taken: [Portion], stock: [Portion]) {
  require is_cheapest_first(stock), takes_in_order(taken, stock)
  claim is_cheapest(taken, stock)

  if stock.size > 0 {
    last_price = stock[max(taken.size - 1, 0)].price.units
    prove every choice: [Portion] {
      if is_choice_from(choice, stock) { premium(choice, last_price) >= premium(taken, last_price) }
    } by {
      least_premium(taken, choice, stock, last_price)
    }
  }
}

// How much more the portions cost than their weight would at that price.
spec fn premium(portions: [Portion], price: Int) -> Int {
  cost_of(portions) - price * weight_of(portions)
}

// Taking all that's below a price, and nothing that's above it, has the least premium over it.
proof fn least_premium(taken: [Portion], choice: [Portion], stock: [Portion], price: Int) {
  require taken.size <= stock.size
  require every at in 0..taken.size {
    taken[at].price == stock[at].price
      and (stock[at].price.units == price
        or (stock[at].price.units < price and taken[at] == stock[at]))
  }

  require every at in taken.size..stock.size { stock[at].price.units >= price }
  claim if is_choice_from(choice, stock) { premium(choice, price) >= premium(taken, price) }

  if stock.size > 0 and is_choice_from(choice, stock) {
    last = stock.size - 1
    least_premium(taken[..min(taken.size, last)], choice[..last], stock[..last], price)
    premium_of_last(choice, price)

    // No choice takes more of a lot that's below the price than all of it.
    if taken.size == stock.size {
      prove choice[last].weight.units * (stock[last].price.units - price)
        >= taken[last].weight.units * (stock[last].price.units - price)
    }
  }
}

proof fn premium_of_last(portions: [Portion], price: Int) {
  require portions.size > 0

  spec last = portions[portions.size - 1]
  claim premium(portions, price)
    == premium(portions[..portions.size - 1], price)
      + last.weight.units * (last.price.units - price)
}
