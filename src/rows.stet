// What one row of the purchasing screen says about a lot.
import ./numbers { Amount }

// The columns that the buyer marks, in the order that she's asked for them.
pub table Field | title: Str {
  lot           | "lot number"
  weight        | "weight"
  price         | "price"
  grade         | "size grade"
}

pub type Fault = blank | clipped | misaligned | unreadable
pub data Flag { field: Field, fault: Fault }

pub fn Flag.describe(self) -> Text { "{@field.title} is {@fault.name}" }

pub data Offer { grade: Text, weight: Amount, price: Amount }

// A flagged row holds no numbers, so there's nothing of it that could be added to a total.
pub type Reading = offer(Offer) | flagged(Flag)

// `text` is the whole row, as it was drawn. `is_covered` means that it's flagged, but a box hides
// some of its values, so it isn't fully drawn.
pub data Row { lot: Text, reading: Reading, text: Text, is_covered: Bool = false }

// The key that grades are sorted by.
pub fn size_order(grade: Str) -> (u64, Str) { (shrimp_count(grade), grade) }

// A grade's first number is how many shrimp make a pound, so U15 comes before 16/20.
fn shrimp_count(grade: Str) -> u64 {
  start = grade.bytes.find_in(digits) else return 0
  grade[start..grade.bytes.skip(start, digits)].to_u64() else u64.max_value()
}

const digits = ascii_set("0123456789")
