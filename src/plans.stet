// Which lots to buy, for the weight that the buyer wants of each grade.
part proofs/plans

import big { Integer }
import ./ledger { Ledger, Portion, Scope }
import ./numbers { Amount, Separators }
import ./rows { size_order }
import ./totals { Totals }

pub type Want = Amount where it > 0

// By grade.
pub type Wants = Map<Text, Want>

pub fn read_want(text: Str, separators: Separators) -> Want? {
  Want.of((try separators.read(text.trim())).amount)
}

spec fn weight_of(portions: [Portion]) -> Int { portions.sum(portion => portion.weight.units) }

spec fn cost_of(portions: [Portion]) -> Int {
  portions.sum(portion => portion.weight.units * portion.price.units)
}

pub spec fn adds_up(sums: Totals, portions: [Portion]) -> Bool {
  sums.lots == portions.size
    and sums.weight.value() == weight_of(portions)
    and sums.cost.value() == cost_of(portions)
}

spec fn is_part_of(part: Portion, whole: Portion) -> Bool {
  part == Portion { ..whole, weight: part.weight } and 0 <= part.weight <= whole.weight
}

// The rule: the first lots are taken, and all but the last of them whole.
spec fn takes_in_order(taken: [Portion], stock: [Portion]) -> Bool {
  taken.size <= stock.size and every at in 0..taken.size {
    is_part_of(taken[at], stock[at])
      and taken[at].weight > 0
      and (at == taken.size - 1 or taken[at] == stock[at])
  }
}

// Any way to buy from those lots, with none, some or all of each.
spec fn is_choice_from(choice: [Portion], stock: [Portion]) -> Bool {
  choice.size == stock.size and every at in 0..stock.size { is_part_of(choice[at], stock[at]) }
}

spec fn is_cheapest(taken: [Portion], stock: [Portion]) -> Bool {
  every choice: [Portion] {
    if is_choice_from(choice, stock) and weight_of(choice) == weight_of(taken) {
      cost_of(choice) >= cost_of(taken)
    }
  }
}

spec fn is_cheapest_first(stock: [Portion]) -> Bool {
  (every whole in stock { whole.weight > 0 }) and every later in 0..stock.size {
    every at in 0..later { stock[at].price <= stock[later].price }
  }
}

// The plan for one grade. `portions` are in the order taken, and `short` is the weight that's
// missing.
pub type Purchase {
  pub readonly portions: List<Portion>,
  pub readonly totals: Totals,
  pub readonly short: Amount,
}
  claim adds_up(@totals, @portions)

// Whether it takes the weight that's wanted, or else all that there is, at the least cost.
spec fn Purchase.fills(self, want: Want, stock: [Portion]) -> Bool {
  takes_in_order(@portions, stock)
    and weight_of(@portions) == min(want.units, weight_of(stock))
    and @short.units == want.units - weight_of(@portions)
    and is_cheapest(@portions, stock)
}

fn Purchase.fill(want: Want, stock: [Portion]) -> Purchase {
  proved require is_cheapest_first(stock)
  claim result.fills(want, stock)
  claim if has_each_lot_once(stock) { has_each_lot_once(result.portions) }

  // The weight and each price fit in 64 bits, so the cost fits in 128.
  var portions = List<Portion>(), missing: Int = want.units, cost: i128 = 0
  for at, whole in stock {
    invariant missing == want.units - weight_of(portions) >= 0 and cost == cost_of(portions)
    invariant missing == 0 or portions == stock[..at]

    if missing == 0 { break }

    weight = min(whole.weight.units, missing)
    portions.push(Portion { ..whole, weight: Amount.units(weight) })
    missing -= weight
    cost += i128(weight) * i128(whole.price.units)
  }

  proof first_are_cheapest(portions, stock)
  totals = Totals {
    lots: portions.size,
    weight: Integer.from_int(want.units - missing),
    cost: Integer.from_i128(cost),
  }

  Purchase { portions, totals, short: Amount.units(missing) }
}

// It's made afresh whenever it's needed, so it can't fall behind the ledger. `purchases` is by
// grade, in the panel's order.
pub type Plan { pub readonly purchases: Map<Text, Purchase> }

spec fn is_on_offer(portion: Portion, grade: Text, book: Ledger) -> Bool {
  if not (0 <= portion.position < book.lots.size) { return false }

  lot = book.lots.value_at(portion.position)
  not lot.is_excluded
    and not lot.is_dropped
    and lot.row.reading is :offer(offer)
    and offer.grade == grade
    and 0 < portion.weight <= offer.weight
    and 0 < portion.price == offer.price
}

spec fn has_each_lot_once(portions: [Portion]) -> Bool {
  every later in 0..portions.size {
    every at in 0..later { portions[at].position != portions[later].position }
  }
}

pub fn Plan.new(book: Ledger, wants: Wants) -> Plan {
  claim every grade: Text { result.purchases.has(grade) == wants.has(grade) }
  claim every grade, purchase in result.purchases {
    purchase.fills(wants[grade], book.cheapest_first(grade))
  }

  // Nothing is bought that's flagged, excluded or dropped, or that a lot no longer has.
  claim every grade, purchase in result.purchases {
    every portion in purchase.portions { is_on_offer(portion, grade, book) }
  }

  // Nor is a lot bought twice.
  claim every _, purchase in result.purchases { has_each_lot_once(purchase.portions) }

  var purchases = Map<Text, Purchase>()
  for grade in wants.keys().sorted_by(grade => size_order(grade)) {
    stock = book.cheapest_first(grade)
    prove every whole in stock { ledger.may_take(whole, grade, book.lots) }
    prove has_each_lot_once(stock)
    purchases[grade] = Purchase.fill(wants[grade], stock)
  }

  Plan { purchases }
}

// What's taken for that scope, of the first `count` grades.
pub spec fn Plan.taken(self, scope: Scope, count: Int) -> [Portion] {
  if not (0 < count <= @purchases.size) { return [] }

  is_in_scope = scope is :all or scope == :grade(@purchases.key_at(count - 1))
  @taken(scope, count - 1) + if is_in_scope { @purchases.value_at(count - 1).portions } else { [] }
}

pub fn Plan.portions(self, scope: Scope) -> List<Portion> {
  claim result == @taken(scope, @purchases.size)

  var portions = List<Portion>()
  for at in 0..@purchases.size {
    if scope is :all or scope == :grade(@purchases.key_at(at)) {
      portions.extend(@purchases.value_at(at).portions)
    }
  }

  portions
}

pub fn Plan.totals(self, scope: Scope) -> Totals {
  claim adds_up(result, @taken(scope, @purchases.size))

  var sum = Totals.zero()
  for at in 0..@purchases.size {
    invariant adds_up(sum, @taken(scope, at))

    if scope is :all or scope == :grade(@purchases.key_at(at)) {
      sum = sum.plus(@purchases.value_at(at).totals)
    }
  }

  sum
}

// What the plan takes of the lot that's at that position in the ledger.
pub fn Plan.portion(self, position: Int, book: Ledger) -> Portion? {
  (grade, start) = try place(position, book)
  portions = (try @purchases.get(grade)).portions
  found = try portions.get(portions.partition_point(portion => portion < start))
  if found.position == position { found } else { none }
}

// Where a lot belongs in a plan, by its last readable row: its grade, and an empty portion of it.
pub fn place(position: Int, book: Ledger) -> (Str, Portion)? {
  lot = book.lots.value_at(position)
  :offer(offer) = (try lot.readable).reading else return none
  (offer.grade, Portion { price: offer.price, first_drawn: lot.first_drawn, position, weight: 0 })
}
