import ./numbers { Amount }
import ./plans { Want }
import ./rows { Offer, Row }

fn book_of(offers: [(Text, Amount, Amount)]) -> Ledger {
  var book = Ledger()
  for lot, (grade, weight, price) in offers {
    book.record(Row { lot: "{lot}", reading: :offer(Offer { grade, weight, price }), text: "" })
  }

  book
}

test "the report has exact sums, with grades in order of size" {
  book = book_of([("110/130", 0.1, 2.05), ("16/20", 1000, 6), ("U15", 0.2, 9), ("16/20", 500, 7)])
  expect report(book, Plan(book, Map()), Separators { thousands: :point, decimal: :comma }) == """
    Grade   Lots        Weight  Avg price
    All        4      1.500,30     6,3334
      cost                      9.502,005
    U15        1          0,20     9,0000
    16/20      2      1.500,00     6,3333
    110/130    1          0,10     2,0500
    Changed    0
    Flagged    0
    Excluded   0
    """
}

test "no figure is cut short" (title: u8, digits: u8) {
  lines = tabulate("é".repeat(title), [("7".repeat(digits), lots_end), ("7", panel_width)])
  expect lines.all(line => tui.display_width(line) <= panel_width)
  expect lines.join("").count("7") == Int(digits) + 1
}

test "grades scroll, and the flagged count stays in view" {
  book = book_of(List.filled_by(30, size => ("U{size}", Amount.units(1), Amount.units(1))))
  text = draw(book, Plan(book, Map()), Separators {}, :group(:counted(:grade("U25"))), 10).text()
  expect text.contains("U25") and text.contains("more grades") and text.contains("Excluded")
}

test "the plan stays in view while the grades scroll to a buy line" {
  book = book_of(List.filled_by(30, size => ("U{size}", Amount.units(1), Amount.units(1))))
  plan = Plan(book, Map.of_pairs([("U25", Want(5))]))
  text = draw(book, plan, Separators {}, :plan(:grade("U25")), 12).text()
  expect ["U25", "buy", "short", "more grades", "Plan", "Excluded"].all(word => text.contains(word))
}
