// Learns a column from examples with semicolons between them, and reads `text` by it. The screen is
// 16 columns wide, and the next column starts at 14.
fn read_like(examples: Str, text: Str) -> Text {
  everywhere = Span { start: 0, end: 14 }
  cells = examples.split(';').filter_map(example => Line(example, 16).cell(everywhere))
  span = Span {
    start: cells.map(cell => cell.span.start).min() else panic("there are examples"),
    end: cells.map(cell => cell.span.end).max() else panic("there are examples"),
  }

  column = Column.learn(cells, span, everywhere, Separators {}, :numbers(false))
  Separators {}.write_amount(column.read_amount(Line(text, 16))) catch fault { Text(fault.name) }
}

const weights = "    850.00;     75.50"

test read_like {
  weights, "    123.45"               => "123.45"
  weights, "912,345.67"               => "912,345.67"
  weights, "     -5.00"               => "-5.00"
  weights, ""                         => "blank"
  weights, "    ******"               => "clipped"
  weights, "    12,34…"               => "clipped"
  weights, "    12345>"               => "clipped"
  weights, "    1234.5"               => "clipped"
  weights, "    123456"               => "clipped"
  weights, "     12345678.00"         => "clipped"
  weights, "    85O.00"               => "unreadable"
  weights, "       N/A"               => "unreadable"
  weights, "  1 250.00"               => "unreadable"
  weights, "    850.00 CR"            => "unreadable"
  weights, "      850.00"             => "misaligned"

  // A column whose decimals vary, or that's aligned in another way
  "4.25;4.5;11.75", "112.5"           => "112.50"
  "4.25;4.5;11.75", "123456789012.00" => "misaligned"
  "  4.25;  4.5; 11.125", "112.5"     => "112.50"
  "  850; 12500;   5", "  75"         => "75.00"

  // A unit has to be the column's own.
  " $4.25; $3.80", "$11.10"           => "11.10"
  "  $.95;  $.80", " $1.10"           => "1.10"
  "US$.95;US$.80", "US$.85"           => "0.85"
  "Rs.950;Rs.800", "Rs.410"           => "410.00"
  " $4.25; $3.80", " €4.25"           => "unreadable"
  "850 lb; 75 lb", "100 lb"           => "100.00"
  "850 lb; 75 lb", "100 kg"           => "unreadable"
  "12.3>;45.6>", "12.3>"              => "clipped"
}

test "a number has the same value whatever currency comes before it" {
  currency = each("", "$", "€ ", "US$", "R$ ", "USD ", "Rs. ", "Rs.", "S/.")
  (number, value) = each((".95", "0.95"), ("-.95", "-0.95"), ("4.25", "4.25"), ("950", "950.00"))
  text = "{currency}{number}"
  expect read_like("{text};{text}", text) == if text.contains("..") { "clipped" } else { value }
}
