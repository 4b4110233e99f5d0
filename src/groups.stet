// The panel's figures, and the lots that are behind each of them.
import ./ledger { Ledger, Lot, Scope }
import ./plans { Plan }
import ./rows { size_order }
import ./totals { Totals }

pub type Group = counted(Scope) | changed | flagged | excluded

pub fn Group.title(self) -> Str {
  match self {
    :counted(:all) => "All"
    :counted(:grade(grade)) => grade
    :changed => "Changed"
    :flagged => "Flagged"
    :excluded => "Excluded"
  }
}

pub fn Group.has(self, lot: Lot) -> Bool {
  // The lots that are listed for a total are the ones that it adds up.
  claim if self is :counted(scope) { result == ledger.counts(lot, scope) }

  // Only a recount puts a lot out of sight: any other that isn't in the grand total is listed as
  // flagged or excluded.
  claim if self is :flagged and not lot.is_excluded and not lot.is_dropped {
    result == not ledger.counts(lot, :all)
  }

  claim if lot.is_dropped { result == (self is :excluded and lot.is_excluded) }

  match self {
    :counted(scope) => lot.counts_in(scope)
    :changed => not lot.is_dropped and lot.earlier is not none
    :flagged => not lot.is_dropped and lot.row.reading is :flagged(_)
    :excluded => lot.is_excluded
  }
}

// Returns the positions of the group's lots in the ledger.
pub fn Group.members(self, book: Ledger) -> List<Int> {
  claim every at: Int {
    result.has(at) == (0 <= at < book.lots.size and @has(book.lots.value_at(at)))
  }

  claim every at in 1..result.size { result[at - 1] < result[at] }

  var found = List<Int>()
  for at in 0..book.lots.size {
    if @has(book.lots.value_at(at)) { found.push(at) }
  }

  found
}

// What the buyer can choose in the panel. `plan` is a grade's buy line, or the whole plan.
pub type Choice = group(Group) | plan(Scope)

pub fn Choice.title(self) -> Text {
  match self {
    :group(group) => group.title()
    :plan(:all) => "Plan"
    :plan(:grade(grade)) => "Buy {grade}"
  }
}

// Returns the positions of its lots in the ledger, in the order that they're listed.
pub fn Choice.members(self, book: Ledger, plan: Plan) -> List<Int> {
  match self {
    :group(group) => group.members(book)
    :plan(scope) => plan.portions(scope).map(portion => portion.position)
  }
}

pub fn Choice.has(self, position: Int, book: Ledger, plan: Plan) -> Bool {
  lot = book.lots.value_at(position)
  match self {
    :group(group) => group.has(lot)
    :plan(scope) => lot.counts_in(scope) and plan.portion(position, book) is not none
  }
}

// Returns none if its only figure is a count.
pub fn Choice.totals(self, book: Ledger, plan: Plan) -> Totals? {
  match self {
    :group(:counted(scope)) => book.totals(scope)
    :group(_) => none
    :plan(scope) => plan.totals(scope)
  }
}

// The choices, in the order that the panel lists them.
pub fn listed(book: Ledger, plan: Plan) -> List<Choice> {
  var grades = book.grades()
  for grade, _ in plan.purchases { grades.push_unique(grade) }

  var choices: List<Choice> = [:group(:counted(:all))]
  for grade in grades.sorted_by(grade => size_order(grade)) {
    choices.push(:group(:counted(:grade(grade))))
    if plan.purchases.has(grade) { choices.push(:plan(:grade(grade))) }
  }

  if not plan.purchases.is_empty() { choices.push(:plan(:all)) }
  choices + [:group(:changed), :group(:flagged), :group(:excluded)]
}
