// Where the cursor goes once a row has been drawn.
import ../painting { paint, redraws }
import ../samples { next_plain_page, pages_with_gaps, plain_page }

// Where the cursor may go once a page's last row, which is the screen's fourth, has been drawn.
const moves_on: [Str; 11] = [
  "\r", "^[4H", "^[4;3H", "^[4;70H", "\rL-", "^[2H", "^[H", "^[9H", "^[5;6H2", "^[5;6H2^[4H",
  "^[5;6H2^[4;4H00",
]

test "a flag isn't lost, wherever the cursor waits for the page key" {
  var desk = Desk(plain_page)
  desk.draw(each("^[2;32H**********", "^[2;46H^[K"))
  desk.draw(each("^[H", "^[1;60HCommand:", "\r", "^[3H", "^[1;70H09:41^[6H"), each(30ms, 1s))
  rows = next_plain_page.lines()[1..].join("\r\n")
  desk.draw("{each("", "^[2J", "^[H^[2J", "^[2H^[J")}^[2H{rows}^[6H", 1s)
  expect desk.figures() == "5 1,450.00 9,177.50 6.3293 [L-1001]"
}

test "a row that the cursor has moved on from is read just as if the page had turned slowly" {
  last = each(
    "L-1006    Marisol       21/25      100.00        4.25",
    "L-1006    Gulf Pride    21/25      750.00        4.45",
    "L-1006    Marisol       21/25    1,750.00",
    "L-1006    Marisol       21/25    ********        4.45",
    "L-1006    Gulf Pride               750.00        4.45",
  )

  var desk = Desk(pages_with_gaps[0])
  page = pages_with_gaps[1].lines()[..3].map(row => "{row}\n").join("") + last
  desk.draw(paint(each(redraws), desk.text(), page) + each(moves_on))

  (full, short) = (pages_with_gaps[2], pages_with_gaps[2].lines()[1])
  desk.draw(
    each(
      paint(each(redraws), desk.text(), full) + "^[6H",
      Text("^[H{full.replace("\n", "^[K\r\n")}"),
      Text("^[{each(2, 3, 4)}H^[J^[2H{short}"),
      Text("^[2H{short}^[3H^[K^[4H^[K"),
      Text("^[4H{short}"),
    ),
    1s,
  )

  expect desk.row("L-1006") == last and desk.lots_in(:changed) == ""
  expect desk.row("L-1003") == pages_with_gaps[0].lines()[3]
}

test "a row that the cursor hasn't moved on from still changes nothing if the page turns" {
  var desk = Desk(pages_with_gaps[0])
  desk.draw(each("^[4HL-1006    Mar", "^[4H^[KL-1006    Marisol", "^[4HL-1006^[25G"))
  desk.draw(each("", "^7^[1;70H09:41^8", "^7^[9;70H09:41^8"))
  desk.draw(each("^[H^[2J", "^[2H^[J", "^[4H^[J"), 1s)
  expect desk.has_first_figures()
}

test "a lot isn't held back by the cursor's waiting where its row used to be" {
  var desk = Desk(pages_with_gaps[0])
  desk.draw("^[3;6H5^[4;6H6^[5;6H2")
  desk.draw(each("^[3HPage 3^[K", "^[H^[2J^[3HL-1008    Mar", "^[2J^[3;7H"), 1s)
  expect desk.figures() == "5 3,550.00 19,267.50 5.4275 []"
}

// Curses sends only what differs, and then puts its cursor where the program stopped writing.
test "a row counts, or is flagged, if the cursor ends up at its end" {
  row = "L-1004  {each("  100.00", "  400.00", "    CALL")}  {each("9.10", "9.00")}  U15"
  var desk = Desk(grades_last, [0, 1, 2, 3])
  page = grades_last.replace(grades_last.lines()[1], row)
  output = each(paint(:differences, grades_last, page), Text("^[2H{row}"))
  desk.draw("{output}^[{row.size + 1}G", each(0s, 100ms))
  expect not desk.tally.is_waiting(desk.shown)

  desk.draw(each("", "^[H^[2J", "^[H^[K^[2H^[K", "\r{grades_last.lines()[2]}"), 1s)
  expect desk.row("L-1004") == row
}

test "every row counts, however the program then points at one" {
  pointing = "^[{each(2, 4)}H{each("", " ", " >", "-> ", "   L-")}"
  var desk = Desk(indented(), parking: pointing)
  expect desk.has_first_figures()

  (method, wait) = (each(redraws), each(0s, 100ms, 1s))
  for page in [next_plain_page, plain_page] {
    desk.draw(paint(method, desk.text(), indented(page)) + pointing, wait)
    expect not desk.tally.is_waiting(desk.shown)
  }

  desk.draw("", 1s)
  expect desk.figures() == both_plain_pages and desk.lots_in(:changed) == ""
}

test "erasing from the margin isn't pointing, and the program may stall after it" {
  var desk = Listing.lots_last.mark()
  desk.draw("^[3H^[{each(22, 34)}X", 1h)
  expect desk.has_first_figures()
}
