// Boxes, as they open, stay and close.
import ../painting { Method, overlay, paint, redraws }
import ../samples { next_plain_page, pages_with_choices, pages_with_gaps, plain_page }

// How a box is taken away. With `overwriting`, just its own place is drawn, and the cursor stays
// where that ends.
const closings: [Method; 3] = [:afresh, :differences, :overwriting]

type Closing = Method where closings.has(it)

fn expect_no_trace(listing: Listing, popup: Popup, closing: Closing) {
  Popup { column, edges, message, blanks_first, is_tall, opening, .. } = popup
  width = min(popup.width, 79 - column)
  var desk = listing.mark()
  lots = copy desk.tally.ledger.lots
  list = desk.text()

  // README.md gives these two limits. Each is drawn just as the table's own lines may be.
  rules = desk.shown.lines()[1].rules.map(rule => rule.start)
  if rules.has(column) and rules.has(column + width - 1) {
    is_like_frame =
      Span { start: column, end: column + width }.contains(desk.tally.layout.marks.extent())
    is_like_ruling = opening is :afresh and box_edges[edges].contains("-")
    if is_like_frame or is_like_ruling { return }
  }

  var box = box_rows(box_edges[edges], width, box_messages[message])
  if is_tall { box = [0, 1, 1, 1, 2].map(at => copy box[at]) }
  top = if is_tall { 0 } else { 1 }
  blanks = if blanks_first {
    overlay(column, box.map(_ => " ".repeat(width)), top)
  } else {
    Text("")
  }

  var rehearsal = copy desk
  rehearsal.draw(overlay(column, box, top))
  covered = rehearsal.text()
  output = match opening {
    :downward => blanks + overlay(column, box, top)
    :upward => blanks
      + List.filled_by(box.size, at => overlay(column, [box[at]], top + at)).reversed().join("")
    :afresh => paint(:afresh, list, covered) + "^[6H"
    :differences => paint(:differences, list, covered) + "^[6H"
    :sides_first | :corners_last =>
      blanks + overlay_by_strokes(column, box, top, opening is :sides_first)
  }

  desk.draw("{output}^[6H", 1s)
  expect desk.tally.ledger.lots.keys() == lots.keys()
  desk.expect_kept(lots)

  // The program may go on to a page of other lots, or put this one back.
  var onward = copy desk
  other_lots = list.replace("L-1", "L-2").replace("L 1", "L 2").replace("LA 0", "LA 2")
  if closing is :overwriting { onward.draw("{blanks}^[6H", 1s) }
  onward.show(other_lots, if closing is :overwriting { :differences } else { closing })
  expect onward.tally.ledger.lots.size == lots.size + 3
  onward.expect_kept(lots)

  under = list.lines()[top..top + box.size]
    .map(row => row.char_list()[column..column + width].map(char => "{char}").join(""))
  if closing is :overwriting {
    desk.draw(blanks + overlay(column, under, top), 1s)
  } else {
    desk.show(list, closing)
  }

  expect desk.tally.ledger.lots.keys() == lots.keys()
  desk.expect_kept(lots)
}

test "a box leaves every lot as it was, while it's open and whatever page follows" (
  listing: Listing,
  popup: Popup,
  closing: Closing,
) {
  expect_no_trace(listing, popup, closing)
}

test "what a box leaves of a weight or a grade isn't a change" {
  popup = Popup { column: each(25, 28, 31), width: 4, edges: 0, message: 0, blanks_first: false }
  expect_no_trace(:plain, popup, :afresh)
}

test "a box over the lot numbers changes nothing" {
  (prefix, column, width) = each(("L-100", 5, 16), ("L-100", 4, 32), ("4821", 3, 16))
  var list: Text = plain_page
  for last in 1..=3 {
    list = list.replace("L-100{last}", "{prefix}{last}".pad_end(6))
  }

  var desk = Desk(list)
  desk.draw("{overlay(column, box_rows(each(box_edges), width, " Confirm? y/n"))}^[6H", 1s)
  expect desk.has_first_figures()

  desk.show(list, :afresh)
  expect desk.has_first_figures()
}

test "a box may have a side just where the table has a rule" {
  (column, width, edges) = each((12, 18, 0), (3, 4, 1))
  expect_no_trace(:ruled, Popup { column, width, edges, message: 0, blanks_first: false }, :afresh)
}

test "a box with its left side on a rule may end beyond the table" {
  (listing, column) = each((Listing.ruled_grade_last, 26), (:ruled_lots_last, 20), (:framed, 22))
  popup = Popup { column, width: 16, edges: 0, message: each(0, 4), blanks_first: false }
  expect listing.mark().shown.lines()[1].rules.any(rule => rule.start == column)
  expect_no_trace(listing, popup, each(closings))
}

// Generated boxes seldom land on a rule, so this puts a side on each one, and the other anywhere.
test "a box leaves no trace with either side, or both, on the table's rules" {
  set_time_limit(120s)
  listing = each(Listing.ruled, :ruled_grade_last, :ruled_lots_last, :framed, :barred)
  var turn = 0
  for rule in listing.mark().shown.lines()[1].rules {
    for other in 0..48 {
      (column, width) = (min(rule.start, other), (rule.start - other).abs() + 1)
      if width < 3 { continue }

      for opening in Opening.all {
        turn += 1
        popup = Popup {
          column,
          width,
          edges: turn / 5 % 4,
          message: turn / 3 % 6,
          blanks_first: turn % 7 == 0,
          is_tall: turn % 5 < 3,
          opening,
        }

        expect_no_trace(listing, popup, closings[turn % 3])
      }
    }
  }
}

test "a box that's just over one column keeps its lots, and lets the others change" {
  var desk = Listing.framed.mark()
  list = desk.text()
  desk.draw("{overlay(16, box_rows(each(box_edges), 7, " 9.99"), top: 0)}^[6H", 1s)
  expect desk.has_first_figures()

  desk.draw("^[4;19H5^[6H", 1s)
  expect desk.figures() == "3 2,400.00 13,040.00 5.4333 []"

  desk.show(list, each(redraws))
  expect desk.figures() == "3 2,400.00 12,290.00 5.1208 []" and desk.lots_in(:changed) == "L-1003"
}

test "a box may have its top and bottom on the table's own lines" {
  list = """
    ┌──────┬────────┬─────┬─────┐
    │L-1001│1,250.00│ 4.25│21/25│
    │L-1002│  400.00│ 9.10│U15  │
    │L-1003│  750.00│ 4.45│21/25│
    └──────┴────────┴─────┴─────┘
    """

  var desk = Desk(list, [0, 1, 2, 3])
  column = each(0, 22)
  box = box_rows(box_edges[each(0, 1, 2)], each(8, 12), "Bid 4.25")
  desk.draw("{overlay(column, [0, 1, 1, 1, 2].map(at => copy box[at]), top: 0)}^[6H", 1s)
  desk.show(list, each(redraws))
  expect desk.has_first_figures()
}

test "a table's own lines, a wider frame and a grade that pushes a rule along aren't a box" {
  var desk = Listing.framed.mark()
  desk.draw(
    each(
      "^[H┌──────┬────────┬─────┬─────┐",
      "^[H+------+--------+-----+-----+",
      "^[H┌────────────────────────────────────┐",
      "^[H│      │        ├─────┤     │",
      "^[1;17H├─────┤",
      "^[H|      |        +-----+     |",
    )
  )

  rows = [
    "│L-1001│1,250.00│ 4.25│21/25│        │",
    "│L-1002│*** SOLD ***        │        │",
    "│L-1003│  750.00│ 5.45│Extra Large│",
  ]
  desk.draw("^[2H{rows.join("\r\n")}^[6H", 1s)
  expect desk.figures() == "2 2,000.00 9,400.00 4.7000 [L-1002]"
}

test "a box that's blanked and drawn a row at a time makes up no lot" {
  var desk = Desk(plain_page)
  box = box_rows(each(box_edges), 16, " Sure?")
  for rows in [box, plain_page.lines()[1..].map(row => Text(row[5..21]))] {
    desk.draw("{overlay(5, rows.map(row => "{" ".repeat(16)}^[6G{row}"))}^[6H", 1s)
  }

  expect desk.has_first_figures()
}

test "a box neither takes a word from a grade nor gives it the end of a supplier's name" {
  popup = Popup {
    column: each(9, 14),
    width: each(8..16),
    edges: each(0, 1),
    message: 0,
    blanks_first: each(false, true),
  }

  expect_no_trace(:worded_grades, popup, each(closings))
}

test "lots stay counted if the program goes from a box over their figures to the next page" {
  var desk = Desk(pages_with_gaps[0])
  desk.show(please_wait(pages_with_gaps[0], each(box_edges)), each(redraws))
  expect desk.has_first_figures()

  desk.show(pages_with_gaps[1], each(redraws))
  expect desk.figures() == two_pages_with_gaps and desk.lots_in(:changed) == ""
}

test "a flagged lot stays flagged under a box" {
  var desk = Desk(pages_with_gaps[0])
  page = pages_with_gaps[0].replace("  400.00", each("********", "        "))
  (method, wait) = (each(redraws), each(0s, 100ms, 1s))
  desk.show(page, method, wait)
  desk.show(please_wait(page, each(box_edges)), method, wait)
  desk.show(pages_with_gaps[1], method)
  expect desk.figures() == "5 2,300.00 10,375.00 4.5109 [L-1002]" and desk.lots_in(:changed) == ""
}

test "lots that are first seen under a box are flagged until it closes" {
  var desk = Desk(pages_with_gaps[0])
  desk.show(please_wait(pages_with_gaps[1], each(box_edges)), each(redraws))
  expect desk.figures().starts_with("3 2,400.00 12,290.00 5.1208 [")
  expect desk.lots_in(:flagged).words().list().sorted() == ["L-1004", "L-1005", "L-1006"]

  closing = each(closings)
  if closing is :overwriting {
    desk.draw(overlay(27, pages_with_gaps[1].lines()[1..4].map(row => Text(row[27..42]))), 1s)
  } else {
    desk.show(pages_with_gaps[1], closing)
  }

  expect desk.figures() == two_pages_with_gaps and desk.lots_in(:changed) == ""
}

test "a page counts though a box opens over it at once" {
  var desk = Desk(pages_with_gaps[0])
  desk.show(pages_with_gaps[1], each(redraws), 0s)
  desk.show(please_wait(pages_with_gaps[1], each(box_edges)), each(redraws), each(0s, 1s))
  desk.show(pages_with_gaps[0], each(redraws))
  expect desk.figures() == two_pages_with_gaps and desk.lots_in(:changed) == ""
}

// The box hides only the blank that's before the last two weights, or after them all.
test "a row counts once its box has closed, though that only took erasing" {
  var desk = Desk(pages_with_gaps[0])
  (page, figures) = each(
    (
      Text(pages_with_gaps[1].replace("U15        100.00", "U15      1,100.00")),
      "6 3,700.00 23,015.00 6.2203 []",
    ),
    (pages_with_gaps[0].replace("9.10", "8.75"), second_of_three_repriced),
  )

  desk.show(boxed(page, each(31, 41), box_rows(each(box_edges), 4, "ok")), each(redraws))
  desk.show(page, :differences)
  expect desk.figures() == figures
}

test "a box's bottom doesn't make a lot of the footer that it's beside" {
  var desk = Desk(pages_with_gaps[0])
  box = box_rows(each(box_edges), each(17, 26, 29), " Wait")
  desk.show(boxed(pages_with_gaps[0], 24, box, top: 2), each(redraws))
  expect desk.has_first_figures()
}

test "a lot keeps the row that shows its supplier, if a box hides only that" {
  var desk = Desk(pages_with_choices[0])
  desk.show(
    boxed(pages_with_choices[0], 9, box_rows(each(box_edges), 12, " Quit? y/n")),
    each(redraws),
  )
  desk.draw(each("", "^[H^[2J"), 1s)
  expect desk.tally.ledger.lots == Desk(pages_with_choices[0]).tally.ledger.lots
}

test "a flag isn't lost if a box hides its lot just before the page turns" {
  var desk = Desk(plain_page)
  desk.draw("{each("^[3;32H**********", "^[3;46H    ")}^[6H", 100ms)
  desk.draw("{overlay(5, box_rows(each(box_edges), 16, " Please wait"))}^[6H", 100ms)
  desk.show(next_plain_page, :afresh)
  expect desk.figures() == second_of_six_flagged
}

test "a change isn't lost if a box opens and closes just after it" (
  column: BoxColumn,
  width: BoxWidth,
  edges: Few,
  change: Few,
) {
  var desk = Desk(plain_page)
  output = ["^[3;32H**********", "^[3;25H^[K", "^[3;46H^[K", "^[3;46H8.75"][change]
  desk.draw("{output}^[6H", 100ms)

  list = desk.text()
  desk.draw(
    "{overlay(column, box_rows(box_edges[edges], min(width, 79 - column), " Sure?"))}^[6H",
    100ms,
  )
  desk.show(list, :differences)
  expect desk.figures()
    == if change == 3 { second_of_three_repriced } else { second_of_three_flagged }
}

test "an erased value isn't taken for the place of a box that opens beside it" {
  var desk = Desk(pages_with_gaps[0])
  desk.draw("^[3;{each(25, 42)}H^[K^[6H", 100ms)
  desk.draw("{overlay(each(42, 54), box_rows(each(box_edges), 3, ""))}^[6H", 100ms)
  desk.show(pages_with_gaps[1], each(redraws))
  expect desk.figures() == "5 2,300.00 10,375.00 4.5109 [L-1002]"
}

test "a new price isn't lost if a box's place is blanked just after it" {
  var desk = Desk(pages_with_gaps[0])
  desk.draw("^[3;50H8.75^[6H", 100ms)
  box = box_rows(each(box_edges), 15, " Please wait")
  desk.draw("{overlay(27, box.map(_ => " ".repeat(15)))}{overlay(27, box)}^[6H", 1s)
  desk.show(pages_with_gaps[1], each(redraws))
  expect desk.figures() == "6 2,700.00 13,875.00 5.1389 []"
}

test "an erased price isn't taken for a box's place because dashes are drawn below it" {
  var desk = Desk(pages_with_gaps[0])
  desk.draw("^[4;50H^[K^[5;50H----^[6H", 100ms)
  desk.show(pages_with_gaps[1], each(redraws))
  expect desk.figures() == "5 1,950.00 10,677.50 5.4756 [L-1003]"
}
