// Exact numbers, read and written with the separators that the buyer chose.
part proofs/numbers

import big

// How many decimal places an Amount has.
pub const amount_places = 6

// A weight or a price.
pub type Amount = Decimal(6)

pub table Point | symbol: Str {
  point         | "."
  comma         | ","
}

pub table Thousands | symbol: Str {
  comma             | ","
  point             | "."
  space             | " "
  apostrophe        | "'"
  nothing           | ""
}

pub data Separators { thousands: Thousands = :comma, decimal: Point = :point }
  where thousands.symbol != decimal.symbol

// A number, and how many decimal places it was written with.
pub data Number { amount: Amount, places: Size }

// What comes before and after the decimal separator, without any sign.
pub spec fn Separators.parts(self, text: [u8]) -> ([u8], [u8]) {
  unsigned = if text.first() == '-' { text[1..] } else { text }
  (whole, fraction) = unsigned.cut(@decimal.symbol[0])
  (whole, fraction else [])
}

// Whether the text is nothing but a number, whose value is exactly `units` / 10^`places`.
pub spec fn Separators.spells(self, text: [u8], units: Int, places: Int) -> Bool {
  (whole, fraction) = @parts(text)
  digits = whole.filter(byte => byte.is_digit()) + fraction
  signed_units = if text.first() == '-' { -units } else { units }
  digits.size > 0
    and (every byte in whole { byte.is_digit() or @thousands.symbol.get(0) == byte })
    and (every byte in fraction { byte.is_digit() })
    and value_of_digits(digits, 10) * Int(10).power(places)
      == signed_units * Int(10).power(fraction.size)
}

// Digits alone, or with a separator before every third one from the end.
spec fn Thousands.is_usual(self, whole: [u8]) -> Bool {
  is_in_threes = whole.first() != '0' and whole.size % 4 != 0 and every at, byte in whole {
    if (whole.size - at) % 4 == 0 { @symbol.get(0) == byte } else { byte.is_digit() }
  }

  is_in_threes or every byte in whole { byte.is_digit() }
}

// Whether the text is a number as it's usually written, with up to 12 digits and six decimals.
spec fn Separators.is_usual(self, text: [u8]) -> Bool {
  (whole, fraction) = @parts(text)
  @thousands.is_usual(whole)
    and 1 <= whole.filter(byte => byte.is_digit()).size <= 12
    and (every byte in fraction { byte.is_digit() })
    and fraction.size <= 6
    and text.last() != @decimal.symbol[0]
}

// Returns none unless all of the text is a number that an Amount holds exactly.
pub fn Separators.read(self, text: Str) -> Number? {
  claim if result is some(number) {
    @spells(text, number.amount.units, 6) and number.places == @parts(text).1.size
  }

  claim if @is_usual(text) { result is not none }

  is_negative = text.get(0) == '-'
  (whole, after_point) = text.bytes[Int(is_negative)..].cut(@decimal.symbol[0])
  if after_point is some(digits) and not is_digits(digits) { return none }

  fraction = after_point else []
  if whole.is_empty() and fraction.is_empty() { return none }

  size = try millionths(try @thousands.ungroup(whole), fraction)
  units = try Int.of(if is_negative { -i128(size) } else { i128(size) })
  Number { amount: Amount.units(units), places: fraction.size }
}

fn is_digits(text: [u8]) -> Bool { not text.is_empty() and text.all(byte => byte.is_digit()) }

// Returns none if that would take rounding, or more than 64 bits.
fn millionths(take digits: List<u8>, fraction: [u8]) -> u64? {
  claim if result is some(units) {
    value_of_digits(old digits + fraction, 10) * 1_000_000 == units * Int(10).power(fraction.size)
  }

  claim if (old digits).size <= 12
      and fraction.size <= 6
      and every byte in old digits + fraction { byte.is_digit() } {
    result is some(units) and units < 1_000_000_000_000_000_000
  }

  kept = fraction.first_items(amount_places)
  if fraction[kept.size..].any(byte => byte != '0') { return none }

  // A zero that's dropped or added at the end scales the value by ten, and 18 digits always fit.
  proof trailing_zeros(digits + kept, fraction[kept.size..])
  digits.extend(kept)
  digits.grow_by(amount_places - kept.size, '0')
  proof power_of_sum(10, kept.size, 6 - kept.size)
  proof power_of_sum(10, kept.size, fraction.size - kept.size)
  proof digits_limit_value(digits)
  prove if digits.size <= 18 { Int(10).power(digits.size) <= Int(10).power(18) }

  digits.to_u64()
}

// Separators are optional, but have to be where they belong: 1,234,567, or as in India 12,34,567.
// That's what gives away a number that was cut short, or is written with other separators.
fn Thousands.ungroup(self, whole: [u8]) -> List<u8>? {
  claim if result is some(digits) {
    digits == whole.filter(byte => byte.is_digit())
      and (digits.size > 0 or whole.size == 0)
      and every byte in whole { byte.is_digit() or @symbol.get(0) == byte }
  }

  claim if @is_usual(whole) { result is not none }

  if whole.all(byte => byte.is_digit()) { return copy whole }

  separator = try @symbol.get(0)
  if whole[0] is not '1'..='9' { return none }
  if not (is_grouped_by(whole, separator, 3) or is_grouped_by(whole, separator, 2)) { return none }
  whole.filter(byte => byte.is_digit())
}

// The last group has three digits, whatever the size of the others.
fn is_grouped_by(whole: [u8], separator: u8, size: Int) -> Bool {
  every at, byte in whole {
    to_last_separator = whole.size - 4 - at
    is_between_groups = to_last_separator >= 0 and to_last_separator % (size + 1) == 0
    if is_between_groups { byte == separator } else { byte.is_digit() }
  }
}

// Writes `units`, whose last `places` digits are decimals. Nothing is rounded: it only drops the
// zeros after the first `least_places` decimals.
pub fn Separators.write(self, units: big.Integer, places: Size, least_places: Size = 2) -> Text {
  require 1 <= least_places <= places
  claim @spells(result, units.value(), places)

  spec plain = decimal(units.magnitude.value())
  digits = units.magnitude.decimal().pad_start(places + 1, '0')
  proof ascii_count(plain)
  proof leading_zeros(places + 1 - plain.size, plain)
  point = digits.size - places
  var end = digits.size
  while end > point + least_places and digits[end - 1] == '0' { end -= 1 }

  // The zeros that are dropped only scale the value, as the places that they took did.
  proof trailing_zeros(digits.bytes[..end], digits.bytes[end..])
  prove digits.bytes[..end] + digits.bytes[end..] == digits.bytes
  prove digits.bytes[..point] + digits.bytes[point..end] == digits.bytes[..end]
  proof power_of_sum(10, end - point, digits.size - end)
  sign = if units.negative { "-" } else { "" }
  whole = @thousands.group(digits[..point])
  text = "{sign}{whole}{@decimal.symbol}{digits[point..end]}"
  proof parts_of_joined(self, text, sign, whole, digits.bytes[point..end])
  text
}

fn Thousands.group(self, digits: Str) -> Text {
  claim if every byte in digits.bytes { byte.is_digit() } {
    result.bytes.filter(byte => byte.is_digit()) == digits.bytes
      and every byte in result.bytes { byte.is_digit() or @symbol.get(0) == byte }
  }

  var text = ""
  for at in 0..digits.size {
    if at > 0 and (digits.size - at) % 3 == 0 { text.add(@symbol) }
    text.add(digits[at..at + 1])
  }

  text
}

pub fn Separators.write_amount(self, amount: Amount) -> Text {
  claim @spells(result, amount.units, 6)

  @write(big.Integer.from_int(amount.units), amount_places)
}
