import ./groups { Group }
import ./numbers { Separators }
import ./painting { Method, Redraw, overlay, paint, redraws }
import ./panel { Figures }
import ./samples {
  layout_of, named_grades, next_plain_page, offers, page_for_suffixes, pages_with_choices,
  pages_with_gaps, plain_page,
}

// A sample screen, with its columns marked. Counting from 1, the lots of `offers` are on rows 4 to
// 7, and those of `plain_page` on rows 2 to 4.
type Desk { shown: Screen, tally: Tally, now: MonotonicTime }

fn Desk.new(list: Str = offers, columns: [Int; 4] = [0, 3, 4, 2], parking: Str = "") -> Desk {
  var shown = Screen(80, 10)
  _ = shown.push("{list}\n{parking}".replace("\n", "\r\n").replace("^", "\u{1b}"), (_, _) => {})
  marked = layout_of(list, columns) catch _ { panic("they fit") }
  now = Clock.monotonic()
  Desk { tally: Tally(marked, shown, 250ms, now), shown, now }
}

// A ^ stands for Escape.
fn Desk.draw(edit self, output: Str, then_wait: Duration = 0s) {
  _ = @tally.follow(output.replace("^", "\u{1b}"), edit @shown, @now)
  @now += then_wait
  @tally.settle(edit @shown, @now)
}

// Paints the page over what's on the screen. The cursor then waits in the sixth row, or below a
// page that was printed.
fn Desk.show(edit self, page: Str, method: Method, then_wait: Duration = 1s) {
  before = @shown.lines().map(line => copy line.text).join("\n")
  @draw(paint(method, before, page) + if method is :printed { "" } else { "^[6H" }, then_wait)
}

fn Desk.row(self, lot: Str) -> Text? { @tally.ledger.lots.get(lot)?.row.text }
fn Desk.is_unchanged(self) -> Bool { @tally.ledger.lots == Desk().tally.ledger.lots }

const other_row = "L-2007  Mar            16/20   9,975.00     6.50"

test "an old row that comes back into view isn't taken for a new one" {
  var desk = Desk()
  newer = "L-1004  Delta          21/25     750.00     4.95"
  desk.draw("^[?1049h^[H{newer}\r\n^[?1049l", 1s)
  expect desk.row("L-1004") == newer
}

// The ways that a page of three rows is drawn over the last one, when the pages are generated.
const page_methods: [Method; 6] = [
  :scrolling,
  :clearing,
  :overwriting,
  :differences,
  :columns,
  :columns_backward,
]

type PageMethod = Method where page_methods.has(it)
type Few = Int where 0 <= it < 4

data Page { method: PageMethod, first_lot: Few, prices: [Few; 3], has_pause: Bool }

fn Page.rows(self) -> List<Text> {
  List.filled_by(3, at => {
    "L-200{@first_lot + at}  Mar            16/20   1,250.00     {@prices[at]}.50"
  })
}

// Draws the page over the rows `before`, and then a line at the bottom of the screen.
fn Page.output(self, before: [Text], last_line: Str = "Ready") -> Text {
  "{paint(@method, before.join("\n"), @rows().join("\n"))}^[10H{last_line}"
}

fn Desk.lots_in(self, group: Group) -> Text {
  @tally.ledger.lots.filter((_, lot) => group.has(lot)).keys().join(" ")
}

// The count, weight, cost and average, and the lots that are flagged.
fn Desk.figures(self) -> Text {
  Figures { lots, weight, cost, average } = Figures.of(@tally.ledger.totals(:all), Separators {})
  "{lots} {weight} {cost} {average} [{@lots_in(:flagged)}]"
}

// The figures that many tests end at. The first three lots are the same on all of the sample pages,
// and the second of them is L-1002, which is repriced to 8.75.
const both_plain_pages = "6 2,700.00 14,490.00 5.3667 []"
const two_pages_with_gaps = "6 2,700.00 14,015.00 5.1907 []"
const second_of_three_flagged = "2 2,000.00 8,650.00 4.3250 [L-1002]"
const second_of_four_flagged = "3 2,500.00 10,775.00 4.3100 [L-1002]"
const second_of_six_flagged = "5 2,300.00 10,850.00 4.7174 [L-1002]"
const second_of_three_repriced = "3 2,400.00 12,150.00 5.0625 []"

fn Desk.has_first_figures(self) -> Bool {
  @figures() == "3 2,400.00 12,290.00 5.1208 []" and @lots_in(:changed) == ""
}

const second_row = "L-1002  Marisol         U15        400.00    9.10"

test "a lot whose figures give way to words is flagged until they're back" {
  sold = plain_page.replace(
    second_row,
    each(
      "L-1002  Marisol         *** SOLD ***",
      "L-1002  Marisol         U15      WITHDRAWN",
      "L-1002  Marisol         U15      N/A        N/A",
      "L-1002  Marisol",
    ),
  )

  method = each(redraws)
  var desk = Desk(plain_page)
  desk.show(sold, method)
  expect desk.figures() == second_of_three_flagged
  expect desk.row("L-1002") == sold.lines()[2]

  desk.show(plain_page, method)
  expect desk.has_first_figures()
}

test "a total and a page's footer aren't lots" {
  var desk = Desk(plain_page)
  desk.draw("TOTAL^[34G2,400.00\r\nPage 1 of 12   08/01/27  10:45\r\n", 1s)
  expect desk.has_first_figures()
}

// What may become of a row's grade, weight or price.
type Value = kept | blank | words(Few, is_set_right: Bool)

fn Value.fill(self, cell: Str) -> Text {
  match self {
    :kept => cell
    :blank => " ".repeat(cell.size)
    :words(which, is_set_right) => {
      words = ["N/A", "SOLD", "ON HOLD", "*******"][which]
      if is_set_right { words.pad_start(cell.size) } else { " {words}".pad_end(cell.size) }
    }
  }
}

// The first two lots have been seen. The others are new, but written like those that were marked.
test "a known lot counts only while its row has its figures" (
  lot: Few,
  values: [Value; 3],
  is_named_like_heading: Bool,
  is_pointed_at: Bool,
) {
  prefix = if is_named_like_heading { "LOT" } else { "L-1" }
  list = "{plain_page}\n".replace("L-1", prefix)
  var desk = Desk(list)
  desk.draw("^[5H77B   {second_row[6..]}\r\n")

  number: Text = if lot == 0 { "77B" } else { "{prefix}00{2 * lot}" }
  label: Text = if is_pointed_at and lot > 0 { ">{number}" } else { number }
  row = "{label.pad_end(8)}Marisol        {values[0].fill(" U15    ")}"
    + "{values[1].fill("    400.00")}{values[2].fill("    9.10")}"
  desk.draw("^[3H{row}\r\n", 1s)
  expect desk.row(number) == row.trim_end() and not desk.tally.is_other_table()

  // A word where the grade was may be a grade.
  is_counted = desk.tally.ledger.lots[number].counts_in(:all)
  match values {
    [:kept, :kept, :kept] => expect is_counted
    [:words(_, _), :kept, :kept] => {}
    else => expect not is_counted and desk.lots_in(:flagged) == number
  }
}

// The rows of a box that's three high. `edges` has its four corners, its top and its side.
fn box_rows(edges: Str, width: Int, message: Str) -> List<Text> {
  chars = edges.char_list()
  across = "{chars[4]}".repeat(width - 2)
  [
    "{chars[0]}{across}{chars[1]}",
    "{chars[5]}{message.first_bytes(width - 2).pad_end(width - 2)}{chars[5]}",
    "{chars[2]}{across}{chars[3]}",
  ]
}

const box_edges: [Str; 4] = ["┌┐└┘─│", "++++-|", "╔╗╚╝═║", "-----|"]

test "a lot whose number really is shorter counts" {
  var desk = Desk(plain_page)
  desk.draw("L-100   Delta Farms     26/30      100.00    4.00\r\n", 1s)
  expect desk.figures() == "4 2,500.00 12,690.00 5.0760 []"
}

// In a `wider` list, values that are wider than their columns have come since the marking.
type Listing =
  | plain
  | flagged
  | ruled
  | wider
  | lots_last
  | spaced_lots
  | ruled_grade_last
  | ruled_lots_last
  | framed
  | barred
  | worded_grades

// Sets the lot, weight, price and grade in that order, with rules between them and at the ends.
fn ruled_list(order: [Int; 4], left: Str, between: Str, right: Str) -> Desk {
  rows = plain_page.lines().map(row => {
    cells = [row[..6], row[33..41], row[44..], row[24..29]]
    "{left}{order.map(at => Text(cells[at])).join(between)}{right}"
  })

  var columns = [0; 4]
  for column, field in order { columns[field] = column }
  Desk(rows.join("\n"), columns)
}

fn Listing.mark(self) -> Desk {
  rows = plain_page.lines()
  var desk = match self {
    :plain | :wider | :flagged => Desk(plain_page)
    :ruled => Desk(rows.map(row => "{row[..6]}│{row[8..30]}│{row[33..41]}│{row[44..]}│").join("\n"))
    :lots_last => Desk(rows.map(row => "{row[8..]}  {row[..6]}").join("\n"), [4, 2, 3, 1])
    :spaced_lots => Desk(plain_page.replace("L-1001", "LA 001").replace("L-1", "L 1"))
    :ruled_grade_last => ruled_list([0, 1, 2, 3], "", " │ ", "")
    :ruled_lots_last => ruled_list([3, 1, 2, 0], "", "│", "")
    :framed => ruled_list([0, 1, 2, 3], "│", "│", "│")
    :barred => ruled_list([1, 0, 2, 3], "| ", " | ", " |")
    :worded_grades => Desk(named_grades.lines()[..4].join("\n"))
  }

  if self is :worded_grades { desk.draw("^[2;25HExtra^[3;11HMarisol Seafood Inc^[6H", 1s) }

  if self is :wider {
    desk.draw("^[3HL-10022 Marisol         100/200 12,400.00   19.10^[6H")
  }

  if self is :flagged { desk.draw("^[2;34H********^[3;51HCR^[4;46H    ^[6H", 1s) }

  desk
}

type BoxColumn = Int where 0 <= it < 52
type BoxWidth = Int where 3 <= it <= 56
type BoxMessage = Int where 0 <= it < 6
type Opening = downward | upward | afresh | differences | sides_first | corners_last

// Some programs blank a box's place before they draw it, or before they put the list back. A tall
// box has its top on the heading, and its bottom below the list.
data Popup {
  column: BoxColumn,
  width: BoxWidth,
  edges: Few,
  message: BoxMessage,
  blanks_first: Bool,
  is_tall: Bool = false,
  opening: Opening = :downward,
}

const box_messages: [Str; 6] = [
  " Confirm? y/n", " 12 lots", "L-1009 is next", "Take 100.00", "Bid 4.25", " Bid 4.25",
]

// The screen's first five rows, which are all that a sample list and a box on it take.
fn Desk.text(self) -> Text {
  @shown.lines()[..5].map(line => line.text.pad_end(80)).join("\n")
}

// Draws a box a stroke at a time, and then what's inside it.
fn overlay_by_strokes(column: Int, box: [Text], top: Int, has_sides_first: Bool) -> Text {
  var sides = "", across = "", corners = "", inside = ""
  for at, row in box {
    chars = row.char_list().map(char => "{char}")
    last = chars.size - 1
    ends = overlay(column, chars[..1], top + at) + overlay(column + last, chars[last..], top + at)
    middle = overlay(column + 1, [chars[1..last].join("")], top + at)
    if 0 < at < box.size - 1 {
      sides.add(ends)
      inside.add(middle)
    } else {
      corners.add(ends)
      across.add(middle)
    }
  }

  (if has_sides_first { sides + across } else { across + sides }) + corners + inside
}

fn Desk.expect_kept(self, lots: Map<Text, ledger.Lot>) {
  for number, lot in lots {
    now = @tally.ledger.lots[number]
    expect now.row.reading == lot.row.reading and now.earlier == lot.earlier
  }
}

const messages: [Str; 7] = [
  "L-1002 selected",
  "L-1002  selected",
  "L-1002",
  "L-1002* is on hold                     F1=Help",
  "L-1002 selected: 400.00 lb at 9.10, or 3,640.00",
  "L-1002 is selected, and ready for orders. Go on?",
  "L-1002 SOLD?",
]

// `plain_page`, with a margin for a pointer.
fn indented(list: Str = plain_page) -> Text { list.lines().map(row => "   {row}").join("\n") }

// Curses moves its cursor a little way by writing what's there already.
test "the row that the cursor waits in counts when the columns are marked" {
  expect Desk(indented(), parking: "^[2H ").has_first_figures()
}

test "a row that's half drawn when the columns are marked counts once it's finished" {
  cut = each(0..other_row.size)
  var desk = Desk(parking: "^[4H{each("", "^[K")}{other_row[..cut]}")
  desk.draw("", 1h)

  var lots = copy Desk().tally.ledger.lots
  if desk.shown.text(3) != offers.lines()[3] { lots.swap_remove("L-1001") }
  expect desk.tally.ledger.lots == lots

  desk.draw(other_row[cut..], 1s)
  expect desk.row("L-2007") == other_row
}

const grades_last = """
  L-1001  1,250.00  4.25  21/25
  L-1002    400.00  9.10  U15
  L-1003    750.00  4.45  21/25
  """

const freight = """
  LOT     SUPPLIER        GRADE      WEIGHT FREIGHT
  L-1001  Bahia Azul      21/25    1,250.00    0.15
  L-1002  Marisol         U15        400.00    0.20
  """

test "a row that was drawn over before the marking doesn't count" {
  var desk =
    Desk(plain_page, parking: "{each(other_row, second_row)}^[H^[5H{next_plain_page.lines()[1]}")
  desk.draw("", 1s)
  expect desk.figures() == "4 2,500.00 13,190.00 5.2760 []" and desk.lots_in(:changed) == ""
}

// The page with a box on it.
fn boxed(page: Str, column: Int, box: [Text], top: Int = 1) -> Text {
  var rehearsal = Desk()
  rehearsal.draw(paint(:afresh, "", page) + overlay(column, box, top))
  rehearsal.text()
}

fn please_wait(page: Str, edges: Str) -> Text {
  boxed(page, 27, box_rows(edges, 15, " Please wait"))
}

// The first of `pages_with_gaps`, once a fourth row has been drawn in its footer's place.
fn with_fourth_row(row: Str) -> Desk {
  var desk = Desk(pages_with_gaps[0])
  desk.show(pages_with_gaps[0].replace("Page 1", row), each(redraws))
  desk
}

test "a word beside a lot number or a figure flags its row" {
  (row, lot) = each(
    ("L-1001 B  Marisol       U15        100.00        9.00", "L-1001 B"),
    ("L-1004    Marisol       U15        100.00    EUR 9.00", "L-1004"),
    ("L-1004    Marisol       U15    -   100.00        9.00", "L-1004"),
  )

  desk = with_fourth_row(row)
  expect desk.figures() == "3 2,400.00 12,290.00 5.1208 [{lot}]" and desk.lots_in(:changed) == ""
}

const split_row = "L-1001 B  Marisol       U15        100.00        9.00"

test "a split lot never touches the lot that it's from, whatever becomes of its figures" {
  var desk = with_fourth_row(split_row)
  desk.show(
    desk.text().replace("  100.00", each("  200.00", "********", "        ")),
    each(redraws),
  )
  expect desk.figures() == "3 2,400.00 12,290.00 5.1208 [L-1001 B]" and desk.lots_in(:changed) == ""
}

test "a word after the number of a lot that has lost its figures doesn't make it another" {
  var desk = Desk(pages_with_gaps[0])
  page = pages_with_gaps[0].replace("L-1002  ", "L-1002 X").replace("400.00", "  SOLD")
  for shown in [page, please_wait(page, box_edges[0]), page] {
    desk.show(shown, :afresh)
    expect desk.figures() == second_of_three_flagged
  }
}

test "a box that hides a stray word doesn't make its row count" (popup: Popup, method: Redraw) {
  rows = pages_with_gaps[0].lines()
  page = pages_with_gaps[0].replace(rows[2], split_row).replace("    4.45", "EUR 4.45")
  var desk = Desk(pages_with_gaps[0])
  box = box_rows(box_edges[popup.edges], min(popup.width, 79 - popup.column), " Wait")
  for shown in [page, boxed(page, each(popup.column, 6, 7), box), page] {
    desk.show(shown, method)
    expect desk.figures() == "2 1,650.00 8,952.50 5.4258 [L-1003 L-1001 B]"
  }

  desk.show(boxed(page, 44, box_rows(box_edges[popup.edges], 4, "")), method)
  expect desk.lots_in(:flagged) == "L-1003 L-1001 B" and desk.lots_in(:changed) == ""
}

test "a split lot that's first seen under a box is flagged by its whole name" {
  var desk = Desk(pages_with_gaps[0])
  page = pages_with_gaps[0].replace(pages_with_gaps[0].lines()[2], split_row)
  desk.show(please_wait(page, each(box_edges)), each(redraws))
  expect desk.figures() == "3 2,400.00 12,290.00 5.1208 [L-1001 B]"
}

const subtotal_row = "21/25     subtotal      21/25    2,000.00        4.33"

test "a grade's subtotal isn't a lot" { expect with_fourth_row(subtotal_row).has_first_figures() }

test "a lot of a new kind counts, and so does one whose supplier's name runs on" {
  desk = with_fourth_row(
    each(
      "77B       Marisol       U15        100.00        9.00",
      "L-1004    Santa Rosa Co U15        100.00        9.00",
    )
  )

  expect desk.figures() == "4 2,500.00 13,190.00 5.2760 []" and desk.lots_in(:changed) == ""
}

test "a subtotal changes nothing, whatever its grade and figures, and under a box too" {
  (grade, label) =
    each(("21/25", "21/25"), ("21/25", ">21/25"), ("U15  ", "U15"), ("U15  ", "U15:"))
  figures = each("2,000.00        4.33", "2,000.00", "********        4.33")
  page =
    pages_with_gaps[0].replace("Page 1", "{label.pad_end(10)}subtotal      {grade}    {figures}")
  covered = boxed(page, each(22, 27, 45), box_rows(each(box_edges), 15, " Wait"), top: 2)
  method = each(redraws)
  var desk = Desk(pages_with_gaps[0])
  for shown in [covered, page, covered] {
    desk.show(shown, method)
    expect desk.has_first_figures()
  }
}

test "a lot number and a grade that are both starred out aren't a subtotal" {
  desk = with_fourth_row(subtotal_row.replace("21/25", "*****"))
  expect desk.lots_in(:flagged) == "*****"
}

// The first of `pages_with_choices`, with another price for L-1002.
fn repriced(price: Str) -> Text {
  pages_with_choices[0].replace("     9.10", price.pad_start(9))
}

test "a currency sign that stands apart flags a lot that was seen" {
  var desk = Desk(pages_with_choices[0])
  desk.show(repriced("€  9.00"), each(redraws))
  expect desk.figures() == second_of_four_flagged
}

table Glyph | text: Str {
  letter    | "B"
  accented  | "Ñ"
  digit     | "2"
  opening   | "("
  closing   | ")"
  hash      | "#"
  slash     | "/"
  dash      | "-"
  point     | "."
  star      | "*"
}

fn Glyph.is_mark(self) -> Bool { self is not :letter | :accented | :digit }

type Suffix = List<Glyph> where 1 <= it.size <= 3

test "a word after a lot number makes another lot just if it has a letter or a digit" (
  suffix: Suffix,
  popup: Popup,
  method: Redraw,
) {
  name = "L-1001 {suffix.map(glyph => Text(glyph.text)).join("")}"
  page = page_for_suffixes.replace(
    page_for_suffixes.lines()[2],
    "{name.pad_end(12)}Bahia Azul    21/25      200.00        3.00",
  )

  var desk = Desk(page_for_suffixes)
  lots = copy desk.tally.ledger.lots
  desk.show(page, method)
  if suffix.all(glyph => glyph.is_mark()) {
    expect desk.row("L-1001") == page.lines()[2] and desk.lots_in(:flagged) == ""
    return
  }

  flagged = desk.lots_in(:flagged)
  expect flagged.starts_with("L-1001 ") and name.starts_with(flagged)
  desk.expect_kept(lots)

  // Nor does a box make it L-1001, whatever it leaves of the word.
  column = each(popup.column, 7, 8, 9)
  box = box_rows(box_edges[popup.edges], min(popup.width, 79 - column), " Wait")
  desk.show(boxed(page, column, box), method)
  expect desk.lots_in(:flagged) == flagged
  desk.expect_kept(lots)
}

test "a subtotal isn't a lot, though its label is joined to the front of its grade" {
  list = named_grades.replace("Large", "21/25")
  var desk = Desk(list)
  desk.draw("21/25                subtotal 21/25    2,500.00        4.31\r\n", 1s)
  expect desk.tally.ledger.lots == Desk(list).tally.ledger.lots
}
