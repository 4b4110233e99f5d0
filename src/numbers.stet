// Exact numbers, read and written with the separators that the buyer chose.
import big

// How many decimal places an Amount has.
pub const amount_places = 6

// A weight or a price.
pub type Amount = Decimal(6)

pub table Point | symbol: Str {
  point         | "."
  comma         | ","
}

pub table Thousands | symbol: Str {
  comma             | ","
  point             | "."
  space             | " "
  apostrophe        | "'"
  nothing           | ""
}

pub data Separators { thousands: Thousands = :comma, decimal: Point = :point }
  where thousands.symbol != decimal.symbol

// A number, and how many decimal places it was written with.
pub data Number { amount: Amount, places: Size }

// Returns none unless all of the text is a number that an Amount holds exactly.
pub fn Separators.read(self, text: Str) -> Number? {
  (whole, after_point) = text.trim_prefix("-").cut_text(@decimal.symbol)
  if after_point is some(digits) and not is_digits(digits) { return none }

  fraction = after_point else ""
  if whole.is_empty() and fraction.is_empty() { return none }

  digits = if whole.is_empty() { "0" } else { try @thousands.ungroup(whole) }
  sign = if text.starts_with("-") { "-" } else { "" }
  Number { amount: try Amount.read("{sign}{digits}.{fraction}0"), places: fraction.size }
}

fn is_digits(text: Str) -> Bool {
  not text.is_empty() and text.bytes.all(byte => byte.is_digit())
}

// Separators are optional, but have to be where they belong: 1,234,567, or as in India 12,34,567.
// That's what gives away a number that was cut short, or is written with other separators.
fn Thousands.ungroup(self, whole: Str) -> Text? {
  if is_digits(whole) { return whole }
  if self is :nothing { return none }

  groups = whole.split_text(@symbol).list()
  if groups.size < 2 or not groups.all(is_digits) or whole.starts_with("0") { return none }

  sizes = groups.map(group => group.size)
  if not (is_grouped_by(sizes, 3) or is_grouped_by(sizes, 2)) { return none }
  groups.join("")
}

fn is_grouped_by(sizes: [Int], size: Int) -> Bool {
  require sizes.size >= 2

  last = sizes.size - 1
  sizes[0] <= size and sizes[1..last].all(middle => middle == size) and sizes[last] == 3
}

// Writes `units`, whose last `places` digits are decimals. Nothing is rounded: it only drops the
// zeros after the first `least_places` decimals.
pub fn Separators.write(self, units: big.Integer, places: Size, least_places: Size = 2) -> Text {
  require 1 <= least_places <= places

  digits = units.magnitude.decimal().pad_start(places + 1, '0')
  point = digits.size - places
  var text: Text = if units.negative { "-" } else { "" }
  for at in 0..point {
    if at > 0 and (point - at) % 3 == 0 { text.add(@thousands.symbol) }
    text.add(digits[at..at + 1])
  }

  var end = digits.size
  while end > point + least_places and digits[end - 1] == '0' { end -= 1 }
  "{text}{@decimal.symbol}{digits[point..end]}"
}

pub fn Separators.write_amount(self, amount: Amount) -> Text {
  @write(big.Integer.from_int(amount.units), amount_places)
}
