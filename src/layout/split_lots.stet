// Remembers the lots that have been split. A split lot's name is another lot's number with a
// suffix, as in L-1001 B, and its row is always flagged.
import ../rows { Row }

// The number that a lot of this name would have been split from.
pub fn origin(name: Str) -> Str? {
  (number, some(_)) = name.cut_last(' ') else return none
  number
}

// The keys are the numbers that have been seen with a suffix. The ledger knows the whole names
// until a recount drops them, so each number has just the names that were there at a recount.
pub type SplitLots { names: Map<Text, Set<Text>> = Map() }

pub fn SplitLots.new() -> SplitLots { SplitLots {} }

pub fn SplitLots.notice(edit self, row: Row) {
  if row.reading is :flagged(_) and origin(row.lot) is some(number) and not @names.has(number) {
    @names[number] = Set()
  }
}

pub fn SplitLots.has_split(self, number: Str) -> Bool { @names.has(number) }

// Takes any lot's name. A split one has to be told from its origin even once it has been dropped.
pub fn SplitLots.remember(edit self, name: Str) {
  if origin(name) is some(number) and edit @names.get(number) is some(known) { known.add(name) }
}

pub fn SplitLots.remembers(self, name: Str) -> Bool {
  origin(name) is some(number) and @names.get(number)?.has(name) == true
}
