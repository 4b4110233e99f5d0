// Every lot that the buyer has seen and not dropped, and the running totals over them.
import sorted { SortedMap }
import ./numbers { Amount }
import ./rows { Offer, Row }
import ./totals { Change, Totals }

// `readable` is the lot's last row that wasn't flagged, and `earlier` the last with other values.
// `first_drawn` is the serial of its first row. A lot that `is_dropped` is only there because it
// was excluded at a recount.
pub data Lot {
  row: Row,
  readable: Row? = none,
  earlier: Row? = none,
  is_excluded: Bool = false,
  first_drawn: Int = 0,
  is_dropped: Bool = false,
}

// Some or all of the lot that's at `position` in the ledger. Portions sort as a plan takes them.
pub data Portion { price: Amount, first_drawn: Int, position: Int, weight: Amount }

pub Portion is Ordered

// The lots that a figure covers.
pub type Scope = all | grade(Text)

// The rule, in the spec's words: a lot counts if it's readable, not excluded or dropped, and of
// that grade.
pub spec fn counts(lot: Lot, scope: Scope) -> Bool {
  not lot.is_excluded
    and not lot.is_dropped
    and lot.row.reading is :offer(offer)
    and (scope is :all or scope == :grade(offer.grade))
}

pub fn Lot.counts_in(self, scope: Scope) -> Bool {
  claim result == counts(self, scope)

  :offer(offer) = @row.reading else return false
  if @is_excluded or @is_dropped { return false }
  match scope {
    :all => true
    :grade(grade) => grade == offer.grade
  }
}

spec fn count_in(lot: Lot, scope: Scope) -> Int {
  if counts(lot, scope) { 1 } else { 0 }
}

spec fn weight_in(lot: Lot, scope: Scope) -> Int {
  if counts(lot, scope) and lot.row.reading is :offer(offer) { offer.weight.units } else { 0 }
}

spec fn cost_in(lot: Lot, scope: Scope) -> Int {
  if counts(lot, scope) and lot.row.reading is :offer(offer) {
    offer.weight.units * offer.price.units
  } else {
    0
  }
}

spec fn adds_up(totals: Totals?, lots: Map<Text, Lot>, scope: Scope) -> Bool {
  count_of(totals) == lots.values().sum(lot => count_in(lot, scope))
    and weight_of(totals) == lots.values().sum(lot => weight_in(lot, scope))
    and cost_of(totals) == lots.values().sum(lot => cost_in(lot, scope))
}

spec fn count_of(totals: Totals?) -> Int {
  if totals is some(it) { it.lots } else { 0 }
}

spec fn weight_of(totals: Totals?) -> Int {
  if totals is some(it) { it.weight.value() } else { 0 }
}

spec fn cost_of(totals: Totals?) -> Int {
  if totals is some(it) { it.cost.value() } else { 0 }
}

// The lots that a plan may take, by grade. They're kept in order, since sorting them for every
// frame would slow down a long list.
type Stock = Map<Text, SortedMap<Portion, ()>>

spec fn holds(stock: Stock, grade: Text, whole: Portion) -> Bool {
  stock.get(grade) is some(portions) and portions.has(whole)
}

// The rule: a plan may take a lot that counts in its grade, if its weight and price are above zero.
pub spec fn is_all_of(whole: Portion, grade: Text, lot: Lot) -> Bool {
  counts(lot, :grade(grade))
    and lot.row.reading is :offer(offer)
    and whole.weight == offer.weight > 0
    and whole.price == offer.price > 0
    and whole.first_drawn == lot.first_drawn
}

pub spec fn may_take(whole: Portion, grade: Text, lots: Map<Text, Lot>) -> Bool {
  0 <= whole.position < lots.size and is_all_of(whole, grade, lots.value_at(whole.position))
}

// `lots` is by lot number, in the order first recorded.
pub type Ledger { pub readonly lots: Map<Text, Lot>, sums: Map<Scope, Totals>, stock: Stock }
  // The running totals never drift from the lots behind them.
  claim every scope: Scope { adds_up(@sums.get(scope), @lots, scope) }

  // Nor does the stock.
  claim every _, portions in @stock { portions.is_valid() }
  claim every grade: Text, whole: Portion {
    holds(@stock, grade, whole) == may_take(whole, grade, @lots)
  }

// Whether no lot has been forgotten, dropped, excluded or put back.
pub spec fn keeps_exclusions(was: Ledger, now: Ledger) -> Bool {
  every number: Text {
    match was.lots.get(number) {
      some(lot) => now.lots.get(number) is some(later)
        and later.is_excluded == lot.is_excluded
        and (lot.is_dropped or not later.is_dropped)
      none => now.lots.get(number)?.is_excluded != true
    }
  }
}

// The rule: the lots that are `kept` are as they were, and the others are dropped. None is excluded
// or put back.
pub spec fn is_recount(was: Ledger, now: Ledger, kept: Set<Text>) -> Bool {
  every number: Text {
    (now.lots.get(number)?.is_excluded == true) == (was.lots.get(number)?.is_excluded == true)
      and if kept.has(number) {
        now.lots.get(number) == was.lots.get(number)
      } else {
        now.lots.get(number)?.is_dropped != false
      }
  }
}

pub fn Ledger.new() -> Ledger {
  claim result.lots.is_empty()

  Ledger { lots: Map(), sums: Map(), stock: Map() }
}

// Returns none if the lot's next row is a new lot's: it has never been seen, or has been dropped.
pub fn Ledger.seen(self, number: Str) -> read Lot? {
  lot = try @lots.get(number)
  if lot.is_dropped { none } else { lot }
}

pub fn Ledger.is_excluded(self, number: Str) -> Bool { @lots.get(number)?.is_excluded else false }

pub fn Ledger.totals(self, scope: Scope) -> Totals {
  claim adds_up(result, @lots, scope)

  @sums.get(scope) else Totals.zero()
}

// The grades that have a lot that counts.
pub fn Ledger.grades(self) -> List<Text> {
  claim every grade: Text {
    result.has(grade) == (@lots.values().sum(lot => count_in(lot, :grade(grade))) > 0)
  }

  var grades = List<Text>()
  for scope, totals in @sums {
    invariant every grade: Text {
      grades.has(grade) == (not _rest.has(:grade(grade)) and count_of(@sums.get(:grade(grade))) > 0)
    }

    if scope is :grade(grade) and totals.lots > 0 { grades.push(grade) }
  }

  grades
}

// The lots of that grade that a plan may take, whole, in the order that it would take them.
pub fn Ledger.cheapest_first(self, grade: Str) -> List<Portion> {
  claim every whole: Portion { result.has(whole) == may_take(whole, grade, @lots) }
  claim every later in 0..result.size {
    every at in 0..later { result[at] < result[later] }
  }

  if @stock.get(grade) is some(portions) { portions.keys() } else { [] }
}

// Whether a lot of that grade has ever counted.
pub fn Ledger.has_had_grade(self, grade: Str) -> Bool { @sums.has(:grade(grade)) }

// `serial` numbers the rows in the order that they were drawn. They may be recorded in another.
pub fn Ledger.record(edit self, row: Row, serial: Int = 0) {
  claim @seen(row.lot) is some(lot) and lot.row == row
  claim every other: Text {
    other == row.lot or @lots.get(other) == (old @lots).get(other)
  }

  // Seeing a lot again neither adds a lot nor brings an excluded one back.
  claim if (old @lots).has(row.lot) { @lots.size == (old @lots).size }
  claim @lots[row.lot].is_excluded == ((old @lots).get(row.lot)?.is_excluded else false)
  claim keeps_exclusions(old self, self)

  // A lot has changed once it has had two readable rows with different values. A flag isn't one.
  claim @lots[row.lot].readable
    == if row.reading is :offer(_) { some(row) } else { (old self).seen(row.lot)?.readable }
  claim (@lots[row.lot].earlier is not none)
    == ((old self).seen(row.lot) is some(was)
      and (was.earlier is not none
        or (row.reading is :offer(_)
          and was.readable is some(last)
          and last.reading != row.reading)))

  claim @lots[row.lot].first_drawn == ((old self).seen(row.lot)?.first_drawn else serial)

  var lot = @seen(row.lot) else Lot { row, is_excluded: @is_excluded(row.lot), first_drawn: serial }
  lot.row = row
  if row.reading is :offer(_) {
    if lot.readable is some(last) and last.reading != row.reading { lot.earlier = last }
    lot.readable = row
  }

  @put(row.lot, lot)
}

pub fn Ledger.set_excluded(edit self, number: Str, is_excluded: Bool) {
  require @lots.has(number)
  claim @lots.get(number) == Lot { ..(old @lots)[number], is_excluded }
  claim every other: Text {
    other == number or @lots.get(other) == (old @lots).get(other)
  }

  @put(number, Lot { ..@lots[number], is_excluded })
}

// Drops every lot but those that are `kept`. They stay in their order, but not at their positions.
pub fn Ledger.recount(edit self, kept: Set<Text>) {
  claim is_recount(old self, self, kept)

  // A lot that may have been sold can't be added up or bought.
  claim every number, lot in @lots { kept.has(number) or not counts(lot, :all) }
  claim every grade: Text, whole: Portion {
    if may_take(whole, grade, @lots) { kept.has(@lots.key_at(whole.position)) }
  }

  before = replace(edit @lots, Map())
  @stock.clear()
  for _, edit sum in @sums { sum = Totals.zero() }  // The grades stay, for `has_had_grade`.

  for number, lot in before {
    if kept.has(number) {
      @put(number, lot)
    } else if lot.is_excluded {
      @put(number, Lot { row: lot.row, is_excluded: true, is_dropped: true })
    }
  }
}

fn Ledger.put(edit self, number: Str, take lot: Lot) {
  claim @lots.get(number) == old lot
  claim every other: Text {
    other == number or @lots.get(other) == (old @lots).get(other)
  }

  claim if (old @lots).has(number) { @lots.size == (old @lots).size }

  position = @lots.position(number) else @lots.size
  if @lots.get(number) is some(known) {
    post(edit @sums, :remove, known)
    restock(edit @stock, :remove, known, position)
  }

  post(edit @sums, :add, lot)
  restock(edit @stock, :add, lot, position)
  @lots[number] = lot
}

fn restock(edit stock: Stock, change: Change, lot: Lot, position: Int) {
  proved require every _, portions in stock { portions.is_valid() }
  claim every _, portions in stock { portions.is_valid() }
  claim every grade: Text, whole: Portion {
    holds(stock, grade, whole)
      == if whole.position == position and is_all_of(whole, grade, lot) {
        change is :add
      } else {
        holds(old stock, grade, whole)
      }
  }

  :offer(offer) = lot.row.reading else return
  if lot.is_excluded or lot.is_dropped or offer.weight <= 0 or offer.price <= 0 { return }

  whole = Portion {
    price: offer.price,
    first_drawn: lot.first_drawn,
    position,
    weight: offer.weight,
  }

  edit portions = stock.get_or_insert_by(offer.grade, () => SortedMap.new())
  match change {
    :add => _ = portions.put(whole, ())
    :remove => _ = portions.remove(whole)
  }
}

// Changes the grand total and the total of the lot's grade.
fn post(edit sums: Map<Scope, Totals>, change: Change, lot: Lot) {
  claim every scope: Scope {
    count_of(sums.get(scope))
        == count_of((old sums).get(scope)) + change.signed(count_in(lot, scope))
      and weight_of(sums.get(scope))
        == weight_of((old sums).get(scope)) + change.signed(weight_in(lot, scope))
      and cost_of(sums.get(scope))
        == cost_of((old sums).get(scope)) + change.signed(cost_in(lot, scope))
  }

  if lot.is_excluded or lot.is_dropped { return }
  :offer(offer) = lot.row.reading else return
  post_to(edit sums, :all, change, offer)
  post_to(edit sums, :grade(offer.grade), change, offer)
}

fn post_to(edit sums: Map<Scope, Totals>, scope: Scope, change: Change, offer: Offer) {
  sums[scope] = (sums.get(scope) else Totals.zero()).after(change, offer)
}
