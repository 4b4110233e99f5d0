// Going back along a row.
import ../painting { Method, offers_fields, paint }
import ../samples { next_plain_page, offers, plain_page }

// The methods that stay in one row, and draw it from left to right.
type RowMethod = Method where it is :overwriting | :erasing | :blanking | :differences

test "a last page of one row counts, though the next page begins in that row" {
  var desk = Desk(plain_page)
  desk.draw("^[2H^[J{next_plain_page.lines()[1]}\r{plain_page.lines()[1..].join("\r\n")}^[6H", 1s)
  expect desk.figures() == "4 2,500.00 13,190.00 5.2760 []"
}

test "every lot that passes through one row counts, though the cursor never leaves it" (
  turns: List<(RowMethod, Few, Few)>,
) {
  var desk = Desk(), before: Text = ""
  var rows = List<Text>()
  for lot, (method, price, wait) in turns {
    row = "L-{2000 + lot}  Mar            16/20   1,250.00     {price}.50"
    desk.draw("{paint(method, before, row, top: 8)}\r", [0s, 5ms, 100ms, 1s][wait])
    rows.push(row)
    before = row
  }

  desk.draw("", 1s)
  expect desk.tally.ledger.lots.size == 4 + rows.size and desk.lots_in(:changed) == ""
  for row in rows { expect desk.row(row[..6]) == row }
}

test "going back along a row for another of its fields doesn't finish it" {
  var desk = Desk(), fields = copy offers_fields
  for choice in [each(0..4), each(0..3), each(0..2), 0] {
    (start, end) = fields.remove(choice)
    desk.draw("^[4;{start + 1}H{other_row[start..end]}")
  }

  desk.draw("^[10H", 1s)
  expect desk.row("L-2007") == other_row and desk.row("L-1001") == Desk().row("L-1001")
  expect desk.lots_in(:changed) == ""
}

test "a row that the program stalls in isn't finished by another's being drawn there" {
  var desk = Desk()
  desk.draw("^[4H{other_row[..each(0..other_row.size)]}", 1s)
  desk.draw("\r{offers.lines()[3]}\r\n", 1s)
  expect desk.is_unchanged()
}
