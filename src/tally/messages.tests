// Lines that begin with a lot number, but aren't its row.
import ../painting { paint, redraws }
import ../samples { next_plain_page, pages_with_gaps, plain_page }

test "a message that begins with a lot number doesn't flag the lot" {
  var desk = Desk(plain_page)
  row = each(5, 7, 10)
  desk.draw("^[{row}H{each(messages)}{each("", "^[6H")}", each(0s, 1s))
  expect desk.has_first_figures() and not desk.tally.is_waiting(desk.shown)

  desk.draw(each("^[{row}H^[K^[6H", "^[{row};6H3^[6H", "^[2J"), 1s)
  expect desk.has_first_figures()
}

test "a message may be above the list, or there already when the columns are marked" {
  var desk = Desk("\n{plain_page}\nL-1002 selected")
  desk.draw("^[HL-1003 selected^[8H", 1s)
  expect desk.has_first_figures()
}

test "a message flags nothing if it stays while the pages turn, however quickly" {
  var desk = Desk(plain_page)
  pages = [plain_page, next_plain_page, next_plain_page].map(
    page => paint(:afresh, "", "{page}\n\nL-1002 selected") + "^[6H"
  )
  if each(false, true) {
    desk.draw(pages.join(""))
  } else {
    for page in pages { desk.draw(page, 1s) }
  }

  desk.draw("^[6;60H09:41^[8H", 1s)
  expect desk.figures() == both_plain_pages
}

test "a lot's new row is flagged, though its old one is still on the screen" {
  var desk = Desk(plain_page)
  desk.draw(
    each(
      // Below the list, with one of its cells, or with words in the places of its values
      "L-1002  Marisol         *** SOLD ***\r\n",
      "L-1002  Marisol\r\n",
      "L-1002                  *** SOLD ***\r\n",
      "L-1002 withdrawn        N/A           N/A     N/A\r\n",

      // In the place of another lot's row, or of its own after a message in the same words
      "^[2H^[KL-1002 SOLD^[6H",
      "^[4H^[KL-1002 SOLD^[6H",
      "^[2H^[K^[6H^[2HL-1002 SOLD^[6H",
      "^[6HL-1002 SOLD^[3H^[KL-1002 SOLD^[8H",
    ),
    1s,
  )

  expect desk.figures() == second_of_three_flagged
}

test "a message doesn't take the place of a flagged lot's row" {
  var desk = Desk(plain_page)
  desk.draw("^[3;25H*** SOLD ***^[K^[6H", 1s)
  desk.draw("L-1002 selected", 1s)
  expect desk.row("L-1002") == "L-1002  Marisol         *** SOLD ***"
}

test "a row whose rules are pushed along isn't a message" {
  var desk = Desk("L-1001│250.00│4.25│U15\nL-1002│400.00│9.10│U15", [0, 1, 2, 3])
  desk.draw("L-1002│12,400.00│9.10│U15\r\n", 1s)
  expect desk.lots_in(:flagged) == "L-1002"
}

test "a line that names the chosen lot changes nothing, however the pages are drawn" (
  pages: List<(Page, Few)>,
) {
  var desk = Desk(), before: List<Text> = ["", "", ""], latest = Map<Text, Text>()
  desk.draw("^[2J")
  for (page, message) in pages {
    after = page.rows()
    for row in after { latest[row[..6]] = row }
    status = messages[message].replace("L-1002", after[message % 3][..6])
    desk.draw(page.output(before, "{status}^[K"), if page.has_pause { 1s } else { 0s })

    before = after
  }

  desk.draw("", 1s)
  expect desk.lots_in(:flagged) == ""
  for number, row in latest { expect desk.row(number) == row }
}

test "a message doesn't flag a lot whose figures are under a box" {
  var desk = Desk(pages_with_gaps[0])
  desk.show(please_wait(pages_with_gaps[0], each(box_edges)), each(redraws), each(0s, 1s))
  desk.draw("^[7HL-100{each(1, 2)} selected", 1s)
  expect desk.has_first_figures()
}
