// Which lots a recount keeps, and what becomes of the others.
import ../painting { overlay, paint, redraws }
import ../samples { next_plain_page, pages_with_gaps, plain_page }

fn Desk.recount(edit self) { @tally.recount(@shown) }
fn Desk.lots(self) -> Text { @tally.ledger.lots.keys().sorted().join(" ") }

type PageStep = turn(Page) | recount

fn is_clear(column: Span, line: Line, box: Span) -> Bool {
  line.cell(column) is some(cell) and not cell.span.touches(box) and not column.touches(box)
}

test "a page that went by just before a recount doesn't count after it" {
  var desk = Desk(pages_with_gaps[0])
  for page in [1, 2] {
    desk.show(pages_with_gaps[page].replace("4.00", each("4.00", "    ")), each(redraws), 0s)
  }

  desk.recount()
  desk.draw("", 1s)
  expect desk.lots() == "L-1007 L-1008 L-1009"
}

test "a row that a box fell on before the cursor left it doesn't count after a recount" {
  var desk = Desk(plain_page)
  desk.draw("^[7H{second_row.replace("L-1002", "L-1009")}\r│{"Please wait".pad_end(50)}│")
  desk.recount()
  desk.draw("^[2K^[8H", 1s)
  expect desk.lots() == "L-1001 L-1002 L-1003"
}

test "just the lots that were shown at the last recount or since count, however they're drawn" (
  steps: List<PageStep>,
) {
  var desk = Desk(), before: List<Text> = ["", "", ""], latest = Map<Text, Text>()
  desk.draw("^[2J")
  desk.recount()
  for step in steps {
    :turn(page) = step else {
      desk.recount()
      latest.retain((_, row) => before.has(row))
      continue
    }

    after = page.rows()
    for row in after { latest[row[..6]] = row }
    desk.draw(page.output(before), if page.has_pause { 1s } else { 0s })
    before = after
  }

  desk.draw("", 1s)
  expect desk.tally.ledger.lots.size == latest.size
  for number, row in latest { expect desk.row(number) == row }
}

test "a message that names a lot doesn't keep it through a recount" {
  var desk = Desk(plain_page)
  message = each(messages)
  desk.draw("^[7H{message}{each("", "^[8HL-1003 is next")}", 1s)
  desk.draw("^[2H{next_plain_page.lines()[1..].map(row => "{row}^[K").join("\r\n")}^[10H", 1s)
  desk.recount()
  expect desk.lots() == "L-1004 L-1005 L-1006"
}

test "a row that has lost its figures, and looks like a message, stays through a recount" {
  var desk = Desk(plain_page)
  sold = plain_page.replace(second_row, each("L-1002", "L-1002 SOLD", "L-1002  Marisol"))
  desk.show(sold, each(redraws), each(0s, 1s))
  var untouched = copy desk
  untouched.draw("", 1s)

  desk.recount()
  desk.draw("", 1s)
  expect desk.tally.ledger.lots == untouched.tally.ledger.lots
  expect desk.lots_in(:flagged) == "L-1002"
}

test "another table's row doesn't keep its lot through a recount" {
  sales = plain_page.replace("WEIGHT", "  SOLD").lines()[..3].join("\n")
  (heading, third) = (plain_page.lines()[0], plain_page.lines()[3])
  (screen, scrolled, kept) = each(
    (sales, each(0, 1), ""),
    ("{sales}\n{heading}\n{third}", 0, "L-1003"),
    ("{freight}\n{heading}\n{third}", each(0, 1), "L-1003"),
    ("{heading}\n{third}\n{sales}", each(0, 1), "L-1003"),
  )

  var desk = Desk(plain_page)
  desk.show(screen, :afresh)
  desk.draw("^[10H{"\n".repeat(scrolled)}", 1s)
  desk.recount()
  expect desk.lots() == kept
}

test "a recount changes nothing about a lot whose row is half drawn" {
  row = second_row.replace("9.10", "9.50")
  (erasing, cut) = each(("", each(0..row.size)), ("^[K", each("L-1002".size..row.size)))
  var desk = Desk(plain_page)
  desk.draw("^[3H{erasing}{row[..cut]}", each(0s, 1s))
  desk.recount()
  expect desk.has_first_figures()

  desk.draw("{row[cut..]}^[6H", 1s)
  expect desk.row("L-1002") == row and desk.lots_in(:changed) == "L-1002"
}

test "a number that's half drawn over another doesn't keep the lot that they spell" {
  var desk = Desk(plain_page.replace("L-1003", "L-2001"))
  desk.draw("^[4H^[K^[2HL-20", each(0s, 1s))
  desk.recount()
  expect desk.lots() == "L-1002"

  desk.draw("07{plain_page.lines()[1][6..]}^[6H", 1s)
  expect desk.lots() == "L-1002 L-2007"
}

test "a recount under a box keeps each lot whose number, or whose weight and price, are clear" (
  listing: Listing,
  popup: Popup,
) {
  var desk = listing.mark()
  width = min(popup.width, 79 - popup.column)
  box = Span { start: popup.column, end: popup.column + width }
  rows = box_rows(box_edges[popup.edges], width, box_messages[popup.message])
  lines = desk.shown.lines()[1..4]
  desk.draw("{overlay(box.start, rows)}^[6H", 1s)
  lots = copy desk.tally.ledger.lots
  desk.recount()

  Marks { lot, weight, price, .. } = desk.tally.layout.marks
  for line in lines {
    number = (line.cell(lot) else panic("it's a lot's row")).text
    if is_clear(lot, line, box) or (is_clear(weight, line, box) and is_clear(price, line, box)) {
      expect desk.tally.ledger.lots.get(number) == lots[number]
    }
  }
}

test "a recount keeps the lots whose numbers a box hides, right up to the rule before the weight" {
  var desk = Listing.framed.mark()
  desk.draw("{overlay(3, box_rows(each(box_edges), 4, ""))}^[6H", 1s)
  desk.recount()
  expect desk.has_first_figures()
}

test "a recount under a box leaves a changed lot as it was once the box has closed" {
  var desk = Desk(pages_with_gaps[0])
  page = pages_with_gaps[0].replace("9.10", "9.50")
  desk.show(page, :afresh)
  lots = copy desk.tally.ledger.lots
  (column, width) = each((0, 20), (4, 26), (8, 50), (27, 15))
  method = each(redraws)
  desk.show(boxed(page, column, box_rows(each(box_edges), width, " Confirm? y/n")), method)
  desk.recount()
  desk.show(page, method)
  expect desk.tally.ledger.lots == lots and desk.lots_in(:changed) == "L-1002"
}

test "a recount drops the lots whose rows a box leaves too little of, until it closes" {
  var desk = Desk(pages_with_gaps[0])
  desk.show(
    boxed(pages_with_gaps[0], 0, box_rows(each(box_edges), each(44, 60), " 1. Orders")),
    :differences,
  )
  desk.recount()
  expect desk.lots() == ""

  desk.show(pages_with_gaps[0], each(redraws))
  expect desk.has_first_figures()
}

test "a row whose number is under a box doesn't keep another page's lot that's just like it" {
  var desk = Desk(pages_with_gaps[1])
  desk.show(pages_with_gaps[2], :afresh)
  desk.draw("{overlay(0, box_rows(box_edges[0], 9, ""))}^[6H", 1s)
  desk.recount()
  expect desk.lots() == "L-1007 L-1009"
}

test "a message that's beside a box doesn't keep its lot through a recount" {
  var desk = Desk(plain_page)
  desk.draw("^[7HL-1002 selected", 1s)
  desk.draw("^[3H^[K{overlay(27, box_rows(each(box_edges), 15, " Please wait"), 5)}^[10H", 1s)
  desk.recount()
  expect desk.lots() == "L-1001 L-1003"
}

test "a dropped lot's row is read as a new lot's, under a box or with no figures" {
  var desk = Desk(plain_page)
  desk.draw("77B     Marisol         U15        100.00    9.00\r\n", 1s)
  is_excluded = each(false, true)
  if is_excluded {
    for lot in ["L-1002", "77B"] { desk.tally.toggle_excluded(lot) }
  }

  desk.draw("^[2J")
  desk.recount()
  desk.draw("{paint(:afresh, "", please_wait(plain_page, box_edges[0]))}^[6H77B SOLD\r\n", 1s)
  expect desk.lots_in(:flagged).words().list().sorted() == ["L-1001", "L-1002", "L-1003"]
  expect desk.lots_in(:excluded) == if is_excluded { "L-1002 77B" } else { "" }
}

test "a page's last row counts after a recount, though only dropped lots had its short grade" {
  var desk = Desk(grades_last, [0, 1, 2, 3])
  desk.draw("^[2J")
  for _ in 0..each(1, 2) { desk.recount() }
  desk.draw("^[H^[2JL-1004    100.00  9.00  U15", 1s)
  desk.draw("^[H^[2J", 1s)
  expect desk.lots() == "L-1004"
}

test "a subtotal under a box isn't a lot after a recount, though only dropped lots had its grade" {
  var desk = Desk(pages_with_gaps[0])
  desk.draw("^[2J")
  desk.recount()
  page = pages_with_gaps[0].lines()[0] + "\n\n{subtotal_row}"
  desk.show(boxed(page, 22, box_rows(each(box_edges), 15, " Please wait")), :afresh)
  expect desk.lots() == ""
}

test "a split lot that was dropped never touches the lot that it's from" {
  var desk = with_fourth_row(split_row)
  desk.show(pages_with_gaps[0], :afresh)
  desk.recount()
  expect desk.has_first_figures()

  desk.show(
    pages_with_gaps[0].replace("Page 1", split_row.replace("  100.00", "********")),
    :afresh,
  )
  expect desk.figures() == "3 2,400.00 12,290.00 5.1208 [L-1001 B]"
}
