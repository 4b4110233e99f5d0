// Paging: what counts when a row leaves the screen before a pause.
import ../painting { Method, overlay, paint, redraws }
import ../samples { next_plain_page, pages_with_gaps, plain_page }

fn expect_last_rows(pages: [Page]) {
  var desk = Desk(), before: List<Text> = ["", "", ""]
  var latest =
    Map.of_pairs(desk.tally.ledger.lots.map((number, lot) => (copy number, copy lot.row.text)))
  desk.draw("^[2J")
  for page in pages {
    after = page.rows()
    for row in after { latest[row[..6]] = row }
    desk.draw(page.output(before), if page.has_pause { 1s } else { 0s })
    before = after
  }

  desk.draw("", 1s)
  expect desk.tally.ledger.lots.size == latest.size
  for number, row in latest { expect desk.row(number) == row }
}

table Rest | text: Str {
  cheap    | "16/20   1,250.00     4.25"
  dear     | "16/20     800.50     9.10"
  starred  | "16/20  *********     4.25"
  unpriced | "16/20   1,250.00"
  ungraded | "        1,250.00     4.25"
  sold     | "*** SOLD ***"
  bare     | ""
}

table Parking | output: Str {
  below       | "^[10H"
  prompt      | "^[10HReady"
}

type TurnMethod = Method where it is :erasing or page_methods.has(it)

// A row with no rest is empty.
data Turn { method: TurnMethod, first_lot: Few, rests: [Rest?; 3], parking: Parking, wait: Few }

// Only a pause always tells values that are changed, or filled in, from another page's columns.
fn needs_pause(last: Method, next: Method) -> Bool {
  (last, next) is (:differences, :columns | :columns_backward) | (:erasing, :columns_backward)
}

fn expect_any_speed(turns: [Turn]) {
  var desk = Desk(), before: List<Text> = ["", "", ""], latest = Map<Text, Text>()
  var last_method = Method.clearing
  desk.draw("^[2J")
  for turn in turns {
    after = List.filled_by(3, at => {
      rest = turn.rests[at] else return " ".repeat(48)
      "L-200{turn.first_lot + at}  Mar            {rest.text}".pad_end(48)
    })

    if needs_pause(last_method, turn.method) { desk.draw("", 250ms) }
    last_method = turn.method

    output = paint(turn.method, before.join("\n"), after.join("\n"))
    desk.draw(output + turn.parking.output, [0s, 5ms, 100ms, 1s][turn.wait])
    for row in after {
      if not row.is_blank() { latest[row[..6]] = row.trim_end() }
    }

    before = after
  }

  desk.draw("", 1s)
  expect desk.tally.ledger.lots.size == latest.size + 4
  for number, row in latest { expect desk.row(number) == row }
}

test "each lot ends at its last row, however the pages are drawn" (pages: List<Page>) {
  expect_last_rows(pages)
}

test "the fields that are drawn before a lot's number belong to its page" {
  method = Method.columns_backward
  expect_last_rows([
    Page { method, first_lot: 0, prices: [0, 0, 0], has_pause: false },
    Page { method, first_lot: 3, prices: [1, 1, 1], has_pause: false },
  ])
}

test "a lot may be on two rows while a page is replaced" {
  method = Method.columns_backward
  expect_last_rows([
    Page { method, first_lot: 0, prices: [0, 0, 0], has_pause: false },
    Page { method, first_lot: 1, prices: [0, 0, 1], has_pause: false },
    Page { method: :clearing, first_lot: 0, prices: [0, 0, 0], has_pause: false },
  ])
}

test "a price that changes just before the page turns isn't lost" {
  method = Method.differences
  expect_last_rows([
    Page { method, first_lot: 1, prices: [0, 0, 0], has_pause: true },
    Page { method, first_lot: 1, prices: [0, 0, 1], has_pause: false },
    Page { method: each(page_methods), first_lot: 0, prices: [0, 0, 1], has_pause: false },
  ])
}

test "each lot ends at its last row, flagged or not, however quickly the pages turn" (
  turns: List<Turn>,
) {
  expect_any_speed(turns)
}

test "the last fields of a row that's yet to get its number aren't a footer" {
  first = Turn {
    method: :erasing,
    first_lot: 0,
    rests: [none, :starred, none],
    parking: :below,
    wait: 0,
  }

  expect_any_speed([first, Turn { ..first, method: :columns_backward, rests: [none, none, :sold] }])
}

test "words that lie across two fields don't cut a row in two" {
  (was, now) = each((Rest.sold, Rest.starred), (Rest.cheap, Rest.sold), (Rest.bare, Rest.sold))
  first = Turn {
    method: :erasing,
    first_lot: 0,
    rests: [none, none, was],
    parking: :below,
    wait: 0,
  }

  expect_any_speed([
    first,
    Turn { ..first, method: :columns_backward, first_lot: 1, rests: [none, none, now] },
  ])
}

test "a short row that's drawn from right to left doesn't take the next page's values" {
  rests: [Rest?; 3] = [none, none, each(Rest.unpriced, Rest.bare)]
  first = Turn { method: :columns_backward, first_lot: 1, rests, parking: :below, wait: 0 }
  expect_any_speed([first, Turn { ..first, first_lot: 0, rests: [none, none, :dear] }])
}

test "a change that has scrolled away isn't taken for part of a later row" {
  turn = Turn {
    method: :erasing,
    first_lot: 0,
    rests: [none, :ungraded, none],
    parking: :below,
    wait: 0,
  }

  expect_any_speed([
    turn,
    Turn { ..turn, method: :differences, rests: [none, :unpriced, none] },
    Turn { ..turn, method: :scrolling, rests: [none, :unpriced, none] },
    Turn { ..turn, method: :columns, first_lot: 1, rests: [none, :bare, none] },
    Turn { ..turn, method: :columns, rests: [none, :cheap, none] },
  ])
}

test "a flag isn't lost if the page turns soon after" {
  var desk = Desk(plain_page)
  wait = each(100ms, 0s, 500ms)
  if each(false, true) { desk.draw("^[3;46H8.75^[6H", wait) }

  desk.draw("{each("^[3;32H**********", "^[3;46H    ", "^[3;46H^[K", "^[3;46H^[4X")}^[6H", wait)
  desk.show(next_plain_page, each(redraws))
  expect desk.figures() == second_of_six_flagged
}

test "a changed value isn't lost if the next page comes a column at a time, lots first" {
  (change, figures, changed) = each(
    ("^[3;32H**********", second_of_six_flagged, ""),
    ("^[3;46H    ", second_of_six_flagged, ""),
    ("^[3;46H8.75", "6 2,700.00 14,350.00 5.3148 []", "L-1002"),
  )

  var desk = Desk(plain_page)
  desk.draw("{change}^[6H", each(0s, 100ms))
  for (start, end) in [(0, 8), (8, 24), (24, 31), (31, 41), (41, 49)] {
    desk.draw(overlay(start, next_plain_page.lines()[1..].map(row => Text(row[start..end]))))
  }

  desk.draw("^[6H", 1s)
  expect desk.figures() == figures and desk.lots_in(:changed) == changed
}

test "short waits between a page's columns don't make its mixed rows count" {
  var desk = Desk(plain_page), fields = [(0, 8), (8, 24), (24, 31), (31, 41), (41, 49)]
  if each(false, true) { fields.reverse() }

  parking = each("", "^[6H")
  rows =
    next_plain_page.replace("  100.00    4", "********    4").lines()[1..].map(row => Text(row))
  desk.draw(each("", "^[2J"))
  for (start, end) in fields {
    desk.draw(overlay(start, rows.map(row => Text(row[start..end]))) + parking, 100ms)
  }

  desk.draw("^[6H", 1s)
  expect desk.figures() == "5 2,600.00 14,090.00 5.4192 [L-1005]" and desk.lots_in(:changed) == ""
}

test "a flag isn't lost if the next page's row stops short of the value" {
  var desk = Desk(plain_page)
  desk.draw("{each("^[3;46H    ", "^[3;25H*** SOLD ***^[K", "^[3;25H{" ".repeat(25)}")}^[6H")
  desk.draw("^[3H{each("^[K", "^[2K")}L-1005  Marisol{each("", "         *** SOLD ***")}^[6H", 1s)
  expect desk.figures() == "2 2,000.00 8,650.00 4.3250 [L-1002 L-1005]"
}

test "a new price isn't lost if the next page's row erases it" {
  var desk = Desk(plain_page)
  desk.draw("^[3;46H8.75^[6H^[3H^[KL-1005  Marisol         *** SOLD ***^[6H", 1s)
  expect desk.figures() == "3 2,400.00 12,150.00 5.0625 [L-1005]"
}

// These two tests have what curses sends.
test "a page's last lot counts though a short page follows at once" {
  var desk = Desk(pages_with_gaps[0], parking: "^[5;7H")
  desk.draw(
    "^[2d\u{8}4    Marisol       U15        10^[2;50H9.00^[3;6H5    Delta Farms   26/30^[36G1"
      + "^[3;50H4.0^[4;6H6    Marisol   ^[4;36H10^[4;52H2^[5;6H2"
  )

  desk.draw("\r^[A^[J^[2;6H7    Gulf Pride    21/25^[36G2^[2;50H4.5\r^[3dPage 3^[K", 1s)
  expect desk.figures() == "7 2,900.00 14,915.00 5.1431 []" and desk.lots_in(:changed) == ""
}

test "a page's last row is flagged for its blank price though the next page follows at once" {
  var desk = Desk(pages_with_gaps[0].trim_suffix("Page 1"), parking: "^[4H")
  desk.draw(
    "^[2;6H4    Marisol       U15        10^[2;50H9.00^[3;6H5    Delta Farms   26/30^[36G1"
      + "^[3;50H4.0^[4;6H6    Marisol   ^[4;34H1,^[42G^[K\r"
  )

  desk.draw(
    "^[2;6H7    Gulf Pride    21/25^[36G2^[2;50H4.5^[3;6H8    Marisol       U15  ^[3;50H9"
      + "^[4;6H9    Bahia Azul    26/30      100^[4;50H4.00\r",
    1s,
  )

  expect desk.figures() == "8 3,000.00 15,790.00 5.2633 [L-1006]" and desk.lots_in(:changed) == ""
}

test "a row that's drawn in pieces counts, even if it's erased at once" {
  var desk = Desk()
  desk.draw("^[9H{other_row[..23]}^[1H^[9;24H{other_row[23..]}^[1H^[9H^[K^[1H")
  expect desk.row("L-2007") == other_row
}

test "a row that's drawn from right to left isn't taken for an abandoned one" {
  var desk = Desk()
  desk.draw("^[4;24H{other_row[23..]}^[1H^[4H{other_row[..23]}^[2J", 1s)
  expect desk.row("L-2007") == other_row and desk.row("L-1001") == Desk().row("L-1001")
}

test "a price that's erased is flagged, but not a row that's erased a field at a time" {
  var desk = Desk()
  desk.draw("^[5;45H    ^[6;45H    ^[5;30H^[10X^[6;30H^[10X^[5H^[28X^[6H^[28X^[10H", 1s)
  expect desk.is_unchanged()

  desk.draw("^[4;45H^[K^[10H", 1s)
  expect desk.tally.ledger.lots["L-1001"].row.reading is :flagged(_)
}

test "a page's last row counts, though its grade is shorter than the column" {
  var desk = Desk(grades_last, [0, 1, 2, 3])
  desk.draw("^[H^[2JL-1004    100.00  9.00  U15", 1s)
  desk.draw("^[H^[2J", 1s)
  expect desk.figures() == "4 2,500.00 13,190.00 5.2760 []"
}

test "a row that ends in a known grade counts just when all of it has been drawn" {
  row = "L-1005    100.00  9.00  {each("U15", "U8", "U8/9", "21/25")}"
  cut = each(0..=row.size)
  var desk = Desk(grades_last, [0, 1, 2, 3])
  desk.draw("{row.replace("L-1005", "L-1004")}\r\n", 1s)
  desk.draw(row[..cut], each(0s, 1s))
  desk.draw(each("", "^[H^[2J"), 1s)
  expect desk.row("L-1005") == if cut == row.size { some(row) } else { none }
}

test "a row that the program gives up on changes nothing" {
  var desk = Desk()
  desk.draw("^[4H{each("", "^[K")}{other_row[..each(0..other_row.size)]}", each(0s, 1h))
  desk.draw(each("^[H^[2J", "^[H^[J", "^c", ""), 1h)
  desk.tally.flush(edit desk.shown, desk.now)
  expect desk.is_unchanged()
}

test "a row that the program gives up on changes nothing, however the page turns" {
  var desk = Desk(plain_page)
  desk.draw(each("^[3H^[2KL-1002  Marisol", "^[3;32H*****", "^[3;25H^[K"), each(0s, 100ms, 2s))
  desk.draw(each("", "^7^[1;70H09:41^8"))
  desk.draw("{each("^[H^[2J", "^[H")}{next_plain_page.replace("\n", "\r\n")}^[6H", 1s)
  expect desk.figures() == both_plain_pages
}

test "a row that the program stalls in isn't finished by a move on the way to another page" {
  var desk = Desk(plain_page)
  desk.draw("^[3H^[2KL-1002  Marisol         U15", 2s)
  desk.draw(each("^[10H", "^7^[10;70H09:41^8"))
  desk.draw("{each("^[2J^[H", "^[H")}{next_plain_page.replace("\n", "\r\n")}^[6H", 1s)
  expect desk.figures() == both_plain_pages
}

// These three pin the differences between the exits in `is_finished`.
test "a price that's erased at a line's end is flagged by a wipe, but not by erasing the rest" {
  (exit, flagged) = each(("^[2J", "L-1002"), ("^[3H^[K^[6H", ""))
  var desk = Desk(plain_page)
  desk.draw("^[3;46H^[4X\n{exit}", 1s)
  expect desk.lots_in(:flagged) == flagged
}

test "a short row that's left for a lower line is flagged if it's drawn over, but not wiped" {
  (exit, flagged) = each(("^[2J", ""), ("^[3H{next_plain_page.lines()[1]}^[6H", "L-1002"))
  var desk = Desk(plain_page)
  desk.draw("^[3H^[2KL-1002  Marisol^7^[9;70H09:41^8{exit}", 1s)
  expect desk.lots_in(:flagged) == flagged
}

test "what erasing leaves of a number is a lot, unless the same visit goes on to another lot" {
  (exit, is_lot) = each(("^[6H^[3H", true), ("\r", false))
  var desk = Desk(plain_page)
  desk.draw("^[3;6H {exit}{next_plain_page.lines()[2]}^[6H", 1s)
  expect (desk.row("L-100") is not none) == is_lot and desk.row("L-1005") is not none
}
