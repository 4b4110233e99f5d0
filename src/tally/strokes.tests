// Strokes that may be a box's, or may be in place of a value.
import ../painting { overlay, redraws }
import ../samples { pages_with_choices, pages_with_gaps }

const barred_page = """
  | LOT      | SUPPLIER      | GRADE  |     WEIGHT |   PRICE |
  | L-1001   | Bahia Azul    | 21/25  |   1,250.00 |    4.25 |
  | L-1002   | Marisol       | U15    |     400.00 |    9.10 |
  | L-1003   | Gulf Pride    | 21/25  |     750.00 |    4.45 |
  |          |               |        |            |         |
  |          |               |        |            |         |
  |          |               |        |            |         |
  |          |               |        |            |         |
  """

const barred_rows: [Str; 3] = [
  "| L-1004   | Marisol       | U15    |     100.00 |    9.00 |",
  "| L-1005   | Delta Farms   | 26/30  |     100.00 |    4.00 |",
  "| L-1006   | Marisol       | 21/25  |     100.00 |    4.25 |",
]

const lone_edges: [Str; 6] = ["+-0.05", "9.00|", "|9.00", "9.|0", "9.0 |", "|"]

test "one | or +- in a price flags a lot that was seen, until the price is put right" {
  var desk = Desk(pages_with_choices[0])
  desk.show(repriced(each(lone_edges)), each(redraws))
  expect desk.figures() == second_of_four_flagged

  // Some of these only take erasing.
  price = each("9.10", "0.05", "9.00")
  desk.show(repriced(price), :differences)
  expect desk.lots_in(:flagged) == "" and desk.row("L-1002") == repriced(price).lines()[2]
}

test "one | or +- flags any value that it's in or touches, whatever rules the table has" {
  var desk = each(
    Desk(pages_with_gaps[0]),
    Desk(barred_page),
    Desk(pages_with_gaps[0].lines().map(row => "│ {row.pad_end(60)}│").join("\n")),
  )

  (value, spoiled) = each(
    ("9.10 ", "9.00|"),
    ("9.10", "9.0|"),
    ("  9.10", "+-0.05"),
    ("  400.00", "+-400.00"),
    ("400.00", "4|0.00"),
    ("U15", "U|5"),
  )

  desk.show(desk.text().replace(value, spoiled), each(redraws))
  expect desk.figures() == second_of_three_flagged
}

test "a table's own line above or below isn't in line with a | in a value" {
  (line, width) = each(("-", 53), ("─", 53), ("─", 60))
  rows = pages_with_choices[0].lines()
  page = "{rows[0]}\n{line.repeat(width)}\n{rows[2]}\n{rows[3]}\n{rows[4]}"
  var desk = Desk(page)
  desk.show(page.replace("  9.10", each(" 9.00|", "+-0.05")), each(redraws))
  expect desk.lots_in(:flagged) == "L-1002"
}

test "one | or +- flags its lot however soon the page turns, and whatever the next page has" {
  var desk = Desk(pages_with_choices[0])
  price = each("+-0.05", "9.00|")
  desk.show(repriced(price), each(redraws), each(0s, 100ms, 1s))

  spoiled = each("CALL", "4.10", "0.00", "3.90")
  next = pages_with_choices[1].replace(spoiled.pad_start(6), price.pad_start(6))
  desk.show(next, each(redraws), each(0s, 1s))
  desk.draw(each("", "^[H^[2J"), 1s)
  for row in next.lines()[1..5] {
    expect desk.lots_in(:flagged).contains(row[..6]) == (row.contains(price) or row.contains("*"))
  }

  expect desk.lots_in(:flagged).contains("L-1002")
}

test "one | flags a lot that scrolls past, or goes through the cursor's row" {
  var desk = Desk(pages_with_choices[0])
  (start, between) = each(("^[7H", "\r\n"), ("^[10H", "\r\n"), ("^[7H", "\r"))
  rows = repriced("9.00|").replace("4.45", "4.50").lines()[1..5].reversed().join(between)
  desk.draw("{start}{rows}{"\r\n".repeat(each(1, 20))}", 1s)
  expect desk.figures() == "3 2,500.00 10,812.50 4.3250 [L-1002]"
}

test "a | is a box's if another edge is on its line, or in line with it, by the pause" {
  var desk = Desk(pages_with_choices[0])
  column = each(34, 42, 50, 54)
  first = each(
    "^[3;{column}H|",
    "^[3H{boxed(pages_with_choices[0], column - 1, ["|"], top: 2).lines()[2]}\r\n",
  )
  desk.draw(first, each(0s, 100ms))

  other = each("^[2;{column}H|", "^[4;{column}H|", "^[4;{column}H+-----+", "^[3;60H|")
  desk.draw("{other}^[7H", each(0s, 1s))
  desk.show(pages_with_choices[0].replace("L-1", "L-2"), each(redraws))
  expect desk.figures() == "8 5,800.00 28,830.00 4.9707 []" and desk.lots_in(:changed) == ""
}

test "a | flags its lot if the edge that was in line with it has gone by the pause" {
  var desk = Desk(pages_with_choices[0])
  desk.draw("^[2;53H|^[3;49H9.00|^[2;53H5^[7H", 1s)
  expect desk.figures() == second_of_four_flagged
}

test "strokes that are in place of a value, and rules that are pushed along, still flag a lot" {
  (listing, row) = each(
    (Listing.plain, second_row.replace("400.00", each("------", "──────", "     ─", "SOLD---"))),
    (Listing.plain, Text("L-1002  Marisol         U15   {each("---", "───")} SOLD ---")),
    (Listing.framed, Text("│L-1002│{each("--------", "────────", "112,400.00")}│ 9.10│U15  │")),
  )

  var desk = listing.mark()
  page = desk.text().replace(desk.text().lines()[2], row)
  desk.show(page, each(redraws), each(0s, 1s))
  desk.draw(each("", "^[H^[2J"), 1s)
  expect desk.figures() == second_of_three_flagged
}

test "a line of dashes doesn't flag the rows below it" {
  var desk = Desk(barred_page)
  desk.draw("^[5;37H+------------+", 1s)
  desk.draw(overlay(2, barred_rows.map(row => Text(row[2..58])), top: 5), 1s)
  expect desk.figures() == two_pages_with_gaps and desk.lots_in(:changed) == ""
}

test "one line between any two rules is no box, however the rows below it come and go" {
  var desk = Desk(barred_page)
  rules = desk.shown.lines()[1].rules.map(rule => rule.start)
  from = each(0..5)
  (end, stroke) = each(("+", "-"), ("-", "-"), ("─", "─"))
  dashes = "{end}{stroke.repeat(rules[each(from + 1..6)] - rules[from] - 1)}{end}"
  wait = each(0s, 1s)
  desk.draw(overlay(rules[from], [dashes], top: 4), wait)

  start = each(0, 2, 3)
  if start == 3 { desk.draw(overlay(2, ["L", "L", "L"], top: 5)) }
  desk.draw("{overlay(start, barred_rows.map(row => Text(row[start..])), top: 5)}^[10H", wait)
  desk.draw(each("", "^[H^[2J"), 1s)
  expect desk.figures() == two_pages_with_gaps and desk.lots_in(:changed) == ""
}

test "one line of dashes flags a lot whose weight it replaces" {
  var desk = Desk(barred_page)
  desk.draw("^[3;37H+------------+^[10H", 1s)
  expect desk.figures() == second_of_three_flagged
}

test "a second line before the pause makes a box, though the row between was drawn whole" {
  var desk = Desk(barred_page)
  row = barred_page.lines()[2].replace("400.00", "999.00")
  desk.draw("^[2;37H+------------+^[3H{row}\r\n", each(0s, 100ms))
  desk.draw("^[4;37H+------------+^[10H", 1s)
  expect desk.has_first_figures()
}

test "a line of dashes is no box if the last page's line is gone by the pause" {
  var desk = Desk(barred_page)
  (column, dashes) = each((36, "+------------+"), (0, "+----------+"))
  desk.draw(overlay(column, [dashes], top: 7), 1s)
  desk.draw(overlay(column, [dashes], top: 4))
  desk.draw(overlay(0, barred_rows.map(row => Text(row)), top: 5), each(0s, 1s))
  desk.draw(each("", "^[H^[2J"), 1s)
  expect desk.figures() == two_pages_with_gaps and desk.lots_in(:changed) == ""
}
