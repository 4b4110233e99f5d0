// Which lots to buy, for the weight that the buyer wants of each grade.
import big { Integer }
import ./ledger { Ledger, Portion, Scope }
import ./numbers { Amount, Separators }
import ./rows { size_order }
import ./totals { Totals }

pub type Want = Amount where it > 0

// By grade.
pub type Wants = Map<Text, Want>

pub fn read_want(text: Str, separators: Separators) -> Want? {
  Want.of((try separators.read(text.trim())).amount)
}

// The plan for one grade. `portions` are in the order taken, and `short` is the weight that's
// missing.
pub data Purchase { portions: List<Portion>, totals: Totals, short: Amount }

// `stock` is cheapest first.
fn Purchase.fill(want: Want, stock: [Portion]) -> Purchase {
  // The weight and each price fit in 64 bits, so the cost fits in 128.
  var portions = List<Portion>(), missing: Int = want.units, cost: i128 = 0
  for whole in stock {
    if missing == 0 { break }

    weight = min(whole.weight.units, missing)
    portions.push(Portion { ..whole, weight: Amount.units(weight) })
    missing -= weight
    cost += i128(weight) * i128(whole.price.units)
  }

  totals = Totals {
    lots: portions.size,
    weight: Integer.from_int(want.units - missing),
    cost: Integer.from_i128(cost),
  }

  Purchase { portions, totals, short: Amount.units(missing) }
}

// It's made afresh whenever it's needed, so it can't fall behind the ledger. `purchases` is by
// grade, in the panel's order.
pub type Plan { pub readonly purchases: Map<Text, Purchase> }

pub fn Plan.new(book: Ledger, wants: Wants) -> Plan {
  var purchases = Map<Text, Purchase>()
  for grade in wants.keys().sorted_by(grade => size_order(grade)) {
    purchases[grade] = Purchase.fill(wants[grade], book.cheapest_first(grade))
  }

  Plan { purchases }
}

pub fn Plan.portions(self, scope: Scope) -> List<Portion> {
  var portions = List<Portion>()
  for grade, purchase in @purchases {
    if scope is :all or scope == :grade(grade) { portions.extend(purchase.portions) }
  }

  portions
}

pub fn Plan.totals(self, scope: Scope) -> Totals {
  var sum = Totals.zero()
  for grade, purchase in @purchases {
    if scope is :all or scope == :grade(grade) { sum = sum.plus(purchase.totals) }
  }

  sum
}

// What the plan takes of the lot that's at that position in the ledger.
pub fn Plan.portion(self, position: Int, book: Ledger) -> Portion? {
  (grade, start) = try place(position, book)
  portions = (try @purchases.get(grade)).portions
  found = try portions.get(portions.partition_point(portion => portion < start))
  if found.position == position { found } else { none }
}

// Where a lot belongs in a plan, by its last readable row: its grade, and an empty portion of it.
pub fn place(position: Int, book: Ledger) -> (Str, Portion)? {
  lot = book.lots.value_at(position)
  :offer(offer) = (try lot.readable).reading else return none
  (offer.grade, Portion { price: offer.price, first_drawn: lot.first_drawn, position, weight: 0 })
}
