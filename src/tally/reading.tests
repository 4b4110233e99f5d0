// Which lines are lots, and which of those are flagged.
import ../painting { Redraw, redraws }
import ../samples {
  named_grades, page_for_suffixes, pages_with_choices, pages_with_gaps, plain_page,
}

// What may become of a row's grade, weight or price.
type Value = kept | blank | words(Few, is_set_right: Bool)

fn Value.fill(self, cell: Str) -> Text {
  match self {
    :kept => cell
    :blank => " ".repeat(cell.size)
    :words(which, is_set_right) => {
      words = ["N/A", "SOLD", "ON HOLD", "*******"][which]
      if is_set_right { words.pad_start(cell.size) } else { " {words}".pad_end(cell.size) }
    }
  }
}

table Glyph | text: Str {
  letter    | "B"
  accented  | "Ñ"
  digit     | "2"
  opening   | "("
  closing   | ")"
  hash      | "#"
  slash     | "/"
  dash      | "-"
  point     | "."
  star      | "*"
}

fn Glyph.is_mark(self) -> Bool { self is not :letter | :accented | :digit }

type Suffix = List<Glyph> where 1 <= it.size <= 3

test "a lot whose figures give way to words is flagged until they're back" {
  sold = plain_page.replace(
    second_row,
    each(
      "L-1002  Marisol         *** SOLD ***",
      "L-1002  Marisol         U15      WITHDRAWN",
      "L-1002  Marisol         U15      N/A        N/A",
      "L-1002  Marisol",
    ),
  )

  method = each(redraws)
  var desk = Desk(plain_page)
  desk.show(sold, method)
  expect desk.figures() == second_of_three_flagged
  expect desk.row("L-1002") == sold.lines()[2]

  desk.show(plain_page, method)
  expect desk.has_first_figures()
}

// The first two lots have been seen. The others are new, but written like those that were marked.
test "a known lot counts only while its row has its figures" (
  lot: Few,
  values: [Value; 3],
  is_named_like_heading: Bool,
  is_pointed_at: Bool,
) {
  prefix = if is_named_like_heading { "LOT" } else { "L-1" }
  list = "{plain_page}\n".replace("L-1", prefix)
  var desk = Desk(list)
  desk.draw("^[5H77B   {second_row[6..]}\r\n")

  number: Text = if lot == 0 { "77B" } else { "{prefix}00{2 * lot}" }
  label: Text = if is_pointed_at and lot > 0 { ">{number}" } else { number }
  row = "{label.pad_end(8)}Marisol        {values[0].fill(" U15    ")}"
    + "{values[1].fill("    400.00")}{values[2].fill("    9.10")}"
  desk.draw("^[3H{row}\r\n", 1s)
  expect desk.row(number) == row.trim_end() and not desk.tally.is_other_table()

  // A word where the grade was may be a grade.
  is_counted = desk.tally.ledger.lots[number].counts_in(:all)
  match values {
    [:kept, :kept, :kept] => expect is_counted
    [:words(_, _), :kept, :kept] => {}
    else => expect not is_counted and desk.lots_in(:flagged) == number
  }
}

test "a total and a page's footer aren't lots" {
  var desk = Desk(plain_page)
  desk.draw("TOTAL^[34G2,400.00\r\nPage 1 of 12   08/01/27  10:45\r\n", 1s)
  expect desk.has_first_figures()
}

test "a lot whose number really is shorter counts" {
  var desk = Desk(plain_page)
  desk.draw("L-100   Delta Farms     26/30      100.00    4.00\r\n", 1s)
  expect desk.figures() == "4 2,500.00 12,690.00 5.0760 []"
}

test "a lot of a new kind counts, and so does one whose supplier's name runs on" {
  desk = with_fourth_row(
    each(
      "77B       Marisol       U15        100.00        9.00",
      "L-1004    Santa Rosa Co U15        100.00        9.00",
    )
  )

  expect desk.figures() == "4 2,500.00 13,190.00 5.2760 []" and desk.lots_in(:changed) == ""
}

test "an old row that comes back into view isn't taken for a new one" {
  var desk = Desk()
  newer = "L-1004  Delta          21/25     750.00     4.95"
  desk.draw("^[?1049h^[H{newer}\r\n^[?1049l", 1s)
  expect desk.row("L-1004") == newer
}

test "a word beside a lot number or a figure flags its row" {
  (row, lot) = each(
    ("L-1001 B  Marisol       U15        100.00        9.00", "L-1001 B"),
    ("L-1004    Marisol       U15        100.00    EUR 9.00", "L-1004"),
    ("L-1004    Marisol       U15    -   100.00        9.00", "L-1004"),
  )

  desk = with_fourth_row(row)
  expect desk.figures() == "3 2,400.00 12,290.00 5.1208 [{lot}]" and desk.lots_in(:changed) == ""
}

test "a currency sign that stands apart flags a lot that was seen" {
  var desk = Desk(pages_with_choices[0])
  desk.show(repriced("€  9.00"), each(redraws))
  expect desk.figures() == second_of_four_flagged
}

test "a split lot never touches the lot that it's from, whatever becomes of its figures" {
  var desk = with_fourth_row(split_row)
  desk.show(
    desk.text().replace("  100.00", each("  200.00", "********", "        ")),
    each(redraws),
  )
  expect desk.figures() == "3 2,400.00 12,290.00 5.1208 [L-1001 B]" and desk.lots_in(:changed) == ""
}

test "a word after the number of a lot that has lost its figures doesn't make it another" {
  var desk = Desk(pages_with_gaps[0])
  page = pages_with_gaps[0].replace("L-1002  ", "L-1002 X").replace("400.00", "  SOLD")
  for shown in [page, please_wait(page, box_edges[0]), page] {
    desk.show(shown, :afresh)
    expect desk.figures() == second_of_three_flagged
  }
}

test "a box that hides a stray word doesn't make its row count" (popup: Popup, method: Redraw) {
  rows = pages_with_gaps[0].lines()
  page = pages_with_gaps[0].replace(rows[2], split_row).replace("    4.45", "EUR 4.45")
  var desk = Desk(pages_with_gaps[0])
  box = box_rows(box_edges[popup.edges], min(popup.width, 79 - popup.column), " Wait")
  for shown in [page, boxed(page, each(popup.column, 6, 7), box), page] {
    desk.show(shown, method)
    expect desk.figures() == "2 1,650.00 8,952.50 5.4258 [L-1003 L-1001 B]"
  }

  desk.show(boxed(page, 44, box_rows(box_edges[popup.edges], 4, "")), method)
  expect desk.lots_in(:flagged) == "L-1003 L-1001 B" and desk.lots_in(:changed) == ""
}

test "a split lot that's first seen under a box is flagged by its whole name" {
  var desk = Desk(pages_with_gaps[0])
  page = pages_with_gaps[0].replace(pages_with_gaps[0].lines()[2], split_row)
  desk.show(please_wait(page, each(box_edges)), each(redraws))
  expect desk.figures() == "3 2,400.00 12,290.00 5.1208 [L-1001 B]"
}

test "a word after a lot number makes another lot just if it has a letter or a digit" (
  suffix: Suffix,
  popup: Popup,
  method: Redraw,
) {
  name = "L-1001 {suffix.map(glyph => Text(glyph.text)).join("")}"
  page = page_for_suffixes.replace(
    page_for_suffixes.lines()[2],
    "{name.pad_end(12)}Bahia Azul    21/25      200.00        3.00",
  )

  var desk = Desk(page_for_suffixes)
  lots = copy desk.tally.ledger.lots
  desk.show(page, method)
  if suffix.all(glyph => glyph.is_mark()) {
    expect desk.row("L-1001") == page.lines()[2] and desk.lots_in(:flagged) == ""
    return
  }

  flagged = desk.lots_in(:flagged)
  expect flagged.starts_with("L-1001 ") and name.starts_with(flagged)
  desk.expect_kept(lots)

  // Nor does a box make it L-1001, whatever it leaves of the word.
  column = each(popup.column, 7, 8, 9)
  box = box_rows(box_edges[popup.edges], min(popup.width, 79 - column), " Wait")
  desk.show(boxed(page, column, box), method)
  expect desk.lots_in(:flagged) == flagged
  desk.expect_kept(lots)
}

test "a grade's subtotal isn't a lot" { expect with_fourth_row(subtotal_row).has_first_figures() }

test "a subtotal changes nothing, whatever its grade and figures, and under a box too" {
  (grade, label) =
    each(("21/25", "21/25"), ("21/25", ">21/25"), ("U15  ", "U15"), ("U15  ", "U15:"))
  figures = each("2,000.00        4.33", "2,000.00", "********        4.33")
  page =
    pages_with_gaps[0].replace("Page 1", "{label.pad_end(10)}subtotal      {grade}    {figures}")
  covered = boxed(page, each(22, 27, 45), box_rows(each(box_edges), 15, " Wait"), top: 2)
  method = each(redraws)
  var desk = Desk(pages_with_gaps[0])
  for shown in [covered, page, covered] {
    desk.show(shown, method)
    expect desk.has_first_figures()
  }
}

test "a lot number and a grade that are both starred out aren't a subtotal" {
  desk = with_fourth_row(subtotal_row.replace("21/25", "*****"))
  expect desk.lots_in(:flagged) == "*****"
}

test "a subtotal isn't a lot, though its label is joined to the front of its grade" {
  list = named_grades.replace("Large", "21/25")
  var desk = Desk(list)
  desk.draw("21/25                subtotal 21/25    2,500.00        4.31\r\n", 1s)
  expect desk.tally.ledger.lots == Desk(list).tally.ledger.lots
}
