import ./samples { offers, screen_of }

// The first row's cells, with a bar between them.
fn cells(text: Str, separators: Separators = Separators {}) -> Text {
  screen = screen_of(text)
  row = likeliest_row(screen) else panic("there are rows")
  found = infer(screen, row, separators)
  found.columns.map(span => Text(screen[row].cell(span)?.text else "")).join("|")
}

test "titles, headings and totals aren't part of the table" {
  expect likeliest_row(screen_of(offers)) == 3
  expect infer(screen_of(offers), 5, Separators {}).rows == [3, 4, 5, 6]
  expect infer(screen_of(offers), 1, Separators {}).columns.is_empty()
  expect cells(offers) == "L-1001|Bahía Azul|21/25|1,250.00|4.25"
}

test "rules divide columns, and wide characters take two places" {
  expect cells("│101│大连│850│4.25│\n│102│Gulf│900│3.80│") == "101|大连|850|4.25"
}

test "one row that overflows doesn't join two columns" {
  text = "101 Gulf  850 4.25\n".repeat(4) + "105 Pacific50 4.25"
  expect cells(text) == "101|Gulf|850|4.25"
}

test "a space in a number isn't a gutter, if that's the thousands separator" {
  text = "1001  1 250,00 4,25\n1002    800,50 3,80\n1003 12 000,00 9,10"
  expect cells(text, Separators { thousands: :space, decimal: :comma }) == "1001|1 250,00|4,25"
  expect cells(text) == "1001|1|250,00|4,25"
}

test "columns are in order and apart" (rows: List<(u8, u16, u8, Text)>, separators: Separators) {
  screen = rows.map(((lot, weight, price, rest)) => Line("{lot} {weight} {price} {rest}", 80))
  sample = likeliest_row(screen) else return
  spans = infer(screen, sample, separators).columns
  for at in 1..spans.size {
    expect spans[at - 1].start < spans[at - 1].end < spans[at].start
  }
}

test "a clipped weight doesn't split the others from their thousands" {
  text = "1001  1 250,00 4,25 U15\n1002  ******** 3,80 U15\n1003  2 000,00 9,10 U15\n"
    + "1004    800,00 9,10 U15"
  expect cells(text, Separators { thousands: :space, decimal: :comma }) == "1001|1 250,00|4,25|U15"
}

test "a rule isn't a space in a number" {
  expect cells("│101│850│4.25│", Separators { thousands: :space }) == "101|850|4.25"
}
