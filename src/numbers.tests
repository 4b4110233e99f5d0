fn units(text: Str, thousands: Thousands, decimal: Point) -> Int? {
  Separators { thousands, decimal }.read(text).map(number => number.amount.units)
}

test units {
  "1,234.50", :comma, :point      => 1_234_500_000
  "1.234,50", :point, :comma      => 1_234_500_000
  "1 234,50", :space, :comma      => 1_234_500_000
  "1'234.50", :apostrophe, :point => 1_234_500_000
  "1234.5", :nothing, :point      => 1_234_500_000
  "1.234", :comma, :point         => 1_234_000
  "1.234", :point, :comma         => 1_234_000_000
  "12,34,567", :comma, :point     => 1_234_567_000_000
  "001250", :comma, :point        => 1_250_000_000
  "-.000001", :comma, :point      => -1
  "4.25000000", :comma, :point    => 4_250_000
  "4.25", :point, :comma          => none
  "1,234", :nothing, :point       => none
}

test "what isn't wholly a number is refused" {
  text = each(
    "",
    "-",
    ".",
    "4.",
    "1,23",
    "1,",
    ",234",
    "0,250",
    "1234,567",
    "1,234,56",
    "1,2345",
    "1.2.3",
    "4.2O",
    "1e3",
    "--4",
    "4-",
    "+4",
    "1 234",
    "1.234,5",
    "****",
    "12,3…",
  )

  expect Separators {}.read(text) is none
}

test "a number that can't be held exactly is refused, and not rounded" {
  expect Separators {}.read("0.0000001") is none
  expect Separators {}.read("10,000,000,000,000") is none
  expect Separators {}.read("9,000,000,000,000") is not none
}

fn written(millionths: Int) -> Text { Separators {}.write_amount(Amount.units(millionths)) }

test written {
  0                 => "0.00"
  -1                => "-0.000001"
  999_125_000       => "999.125"
  1_234_567_500_000 => "1,234,567.50"
}

test "what's written reads back the same" (separators: Separators, amount: Amount) {
  expect separators.read(separators.write_amount(amount))?.amount == amount
}

// The rule for separators, as NOTES.md gives it, on top of the library's reader.
fn plainly_read(text: Str, separators: Separators) -> Amount? {
  (whole, fraction) = text.trim_prefix("-").cut_text(separators.decimal.symbol)
  groups = whole.split_text(separators.thousands.symbol)
  if fraction == "" or not groups.all(group => group.bytes.all(byte => byte.is_digit())) {
    return none
  }

  if groups.size > 1 {
    sizes = groups.map(group => group.size)
    is_grouped = [2, 3].any(size => {
      1 <= sizes[0] <= size and sizes[1..sizes.size - 1].all(middle => middle == size)
    })

    if not is_grouped or sizes.last() != 3 or whole.starts_with("0") { return none }
  }

  if fraction is some(digits) and not digits.bytes.all(byte => byte.is_digit()) { return none }
  Amount.read("{if text.starts_with("-") { "-" } else { "" }}{groups.join("")}.{fraction else ""}")
}

type Digits = Int where 0 <= it <= 4

test "separators are accepted just where they belong" (
  separators: Separators,
  groups: List<Digits>,
  ending: u8,
) {
  whole = groups.map(size => Text("9071"[4 - size..])).join(separators.thousands.symbol)
  endings = ["", ".", ".5", ",25", ".0000010", ".0000001", ".1.2", "-"]
  for text in [whole, "-{whole}{endings[ending % endings.size]}"] {
    expect separators.read(text)?.amount == plainly_read(text, separators)
  }
}

test "every short text is read as the plain rule has it" {
  var texts: List<Text> = [""]
  for _ in 0..6 {
    texts = texts.flat_map(text => ["", "0", "7", ",", ".", "-"].map(char => "{text}{char}").list())
  }

  separators = Separators {}
  for text in Set.of(texts) {
    expect separators.read(text)?.amount == plainly_read(text, separators)
  }
}

test "the largest amounts are read, and no larger ones" {
  expect units("9,223,372,036,854.775807", :comma, :point) == Int.max_value()
  expect units("-92,23,37,20,36,854.775808", :comma, :point) == Int.min_value()
  expect units("9,223,372,036,854.775808", :comma, :point) is none
  expect units("18,446,744,073,709.551617", :comma, :point) is none
}
