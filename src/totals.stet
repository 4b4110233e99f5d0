// Sums over offers. They're integers of any size, so they neither overflow nor round.
import big { Integer }
import ./numbers { amount_places }
import ./rows { Offer }

pub const cost_places = 2 * amount_places
pub const average_places = 4

// `weight` has `amount_places` decimals. `cost`, the sum of weight times price, has `cost_places`.
pub data Totals { lots: Int, weight: Integer, cost: Integer }

pub fn Totals.zero() -> Totals {
  claim result.lots == 0 and result.weight.value() == 0 and result.cost.value() == 0

  Totals { lots: 0, weight: Integer.from_int(0), cost: Integer.from_int(0) }
}

pub fn cost(offer: Offer) -> Integer {
  claim result.value() == offer.weight.units * offer.price.units

  Integer.from_int(offer.weight.units).mul(Integer.from_int(offer.price.units))
}

pub type Change = add | remove

pub spec fn Change.signed(self, value: Int) -> Int {
  if self is :add { value } else { -value }
}

pub fn Totals.after(self, change: Change, offer: Offer) -> Totals {
  claim result.lots == @lots + change.signed(1)
  claim result.weight.value() == @weight.value() + change.signed(offer.weight.units)
  claim result.cost.value() == @cost.value() + change.signed(offer.weight.units * offer.price.units)

  weight = Integer.from_int(offer.weight.units)
  match change {
    :add => Totals { lots: @lots + 1, weight: @weight.add(weight), cost: @cost.add(cost(offer)) }
    :remove => Totals { lots: @lots - 1, weight: @weight.sub(weight), cost: @cost.sub(cost(offer)) }
  }
}

pub fn Totals.plus(self, other: Totals) -> Totals {
  claim result.lots == @lots + other.lots
  claim result.weight.value() == @weight.value() + other.weight.value()
  claim result.cost.value() == @cost.value() + other.cost.value()

  Totals {
    lots: @lots + other.lots,
    weight: @weight.add(other.weight),
    cost: @cost.add(other.cost),
  }
}

spec fn distance(a: Int, b: Int) -> Int { max(a - b, b - a) }

// The average price, weighted by weight, with `average_places` decimals.
pub fn Totals.average_price(self) -> Integer? {
  claim (result is none) == (@weight.value() == 0)

  // It's cost over weight to within half of its last digit, and a half is rounded away from zero.
  claim if result is some(average) {
    implied_cost = average.value() * (100 * @weight.value())
    error = distance(implied_cost, @cost.value())
    half = 50 * distance(@weight.value(), 0)
    error < half or (error == half and distance(implied_cost, 0) > distance(@cost.value(), 0))
  }

  // Cost over weight has six decimals, which is two more than are wanted.
  @cost.div_rounded(@weight.mul(Integer.from_int(100)), :half_up)
}
