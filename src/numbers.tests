fn units(text: Str, thousands: Thousands, decimal: Point) -> Int? {
  Separators { thousands, decimal }.read(text).map(number => number.amount.units)
}

test units {
  "1,234.50", :comma, :point      => 1_234_500_000
  "1.234,50", :point, :comma      => 1_234_500_000
  "1 234,50", :space, :comma      => 1_234_500_000
  "1'234.50", :apostrophe, :point => 1_234_500_000
  "1234.5", :nothing, :point      => 1_234_500_000
  "1.234", :comma, :point         => 1_234_000
  "1.234", :point, :comma         => 1_234_000_000
  "12,34,567", :comma, :point     => 1_234_567_000_000
  "001250", :comma, :point        => 1_250_000_000
  "-.000001", :comma, :point      => -1
  "4.25000000", :comma, :point    => 4_250_000
  "4.25", :point, :comma          => none
  "1,234", :nothing, :point       => none
}

test "what isn't wholly a number is refused" {
  text = each(
    "",
    "-",
    ".",
    "4.",
    "1,23",
    "1,",
    ",234",
    "0,250",
    "1234,567",
    "1,234,56",
    "1,2345",
    "1.2.3",
    "4.2O",
    "1e3",
    "--4",
    "4-",
    "+4",
    "1 234",
    "1.234,5",
    "****",
    "12,3…",
  )

  expect Separators {}.read(text) is none
}

test "a number that can't be held exactly is refused, and not rounded" {
  expect Separators {}.read("0.0000001") is none
  expect Separators {}.read("10,000,000,000,000") is none
  expect Separators {}.read("9,000,000,000,000") is not none
}

fn written(millionths: Int) -> Text { Separators {}.write_amount(Amount.units(millionths)) }

test written {
  0                 => "0.00"
  -1                => "-0.000001"
  999_125_000       => "999.125"
  1_234_567_500_000 => "1,234,567.50"
}

test "what's written reads back the same" (separators: Separators, amount: Amount) {
  expect separators.read(separators.write_amount(amount))?.amount == amount
}
