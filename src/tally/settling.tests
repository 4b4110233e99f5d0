// Rows that wait for a pause, and rows that the program stalls in.
import ../samples { pages_with_choices, plain_page }

test "a row that the program stalls in changes nothing until it's finished" {
  var desk = Desk()
  cut = each(0..other_row.size)
  desk.draw("^[4H{each("", "^[K")}{other_row[..cut]}", 1h)
  expect desk.is_unchanged()

  // A clock in the corner borrows the cursor meanwhile.
  if each(false, true) { desk.draw("^7^[1;70H09:41^8", 1h) }
  expect desk.is_unchanged() and desk.tally.deadline(desk.shown) is none

  desk.draw(other_row[cut..], 1s)
  expect desk.row("L-2007") == other_row and desk.tally.ledger.lots.size == 5
  expect desk.row("L-1001") == Desk().row("L-1001")
}

test "a new lot doesn't take the old one's values while the program waits at the next field" {
  var desk = Desk()
  desk.draw("^[4HL-2007^[4;24H", 1h)
  expect desk.is_unchanged() and desk.tally.is_waiting(desk.shown)
}

test "a row that stalls before its figures isn't taken for a sold lot's" {
  var desk = Desk(plain_page)
  desk.draw("^[3H^[2KL-1002  Marisol", 2s)
  expect desk.has_first_figures()
}

test "a change that stops inside a number is pointed out" {
  var desk = Desk()
  desk.draw("^[5;34H9", 1h)
  expect desk.is_unchanged() and desk.tally.is_waiting(desk.shown)
}

test "a value that's changed in place counts, wherever the cursor is left" {
  var desk = Desk()
  desk.draw(each("^[5;34H950.50", "^[5;34H95^[10H", "^[5;34H95\r", "^[5;34H95^[5;45H"), 250ms)
  expect desk.row("L-1002") == "L-1002  Gulf Pride     26/30     950.50     3.80"
}

test "a program that never pauses is still counted" {
  var desk = Desk()
  desk.draw("^[5;34H9^[10H")
  for tick in 0..30 { desk.draw("^[4;48H{tick % 10}^[10H", 100ms) }
  expect desk.row("L-1002") == "L-1002  Gulf Pride     26/30     900.50     3.80"
}

test "at equal prices, the lot that was drawn first comes first, though it counted later" {
  var desk = Desk(pages_with_choices[0])
  desk.draw("^[5;6H5^[6HL-1006    Marisol       21/25      100.00        4.25\r\n", 1s)
  book = desk.tally.ledger
  expect book.cheapest_first("21/25").map(portion => Text(book.lots.key_at(portion.position)))
    == ["L-1001", "L-1004", "L-1005", "L-1006", "L-1003"]
}
