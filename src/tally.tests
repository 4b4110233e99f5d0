// The helpers that the tests in tally/ share, and then the tests of the screen at the marking.
import ./groups { Group }
import ./numbers { Separators }
import ./painting { Method, overlay, paint, redraws }
import ./panel { Figures }
import ./samples {
  layout_of, named_grades, next_plain_page, offers, pages_with_choices, pages_with_gaps, plain_page,
}

// A sample screen, with its columns marked. Counting from 1, the lots of `offers` are on rows 4 to
// 7, and those of `plain_page` on rows 2 to 4.
type Desk { shown: Screen, tally: Tally, now: MonotonicTime }

fn Desk.new(list: Str = offers, columns: [Int; 4] = [0, 3, 4, 2], parking: Str = "") -> Desk {
  var shown = Screen(80, 10)
  _ = shown.push("{list}\n{parking}".replace("\n", "\r\n").replace("^", "\u{1b}"), (_, _) => {})
  marked = layout_of(list, columns) catch _ { panic("they fit") }
  now = Clock.monotonic()
  Desk { tally: Tally(marked, shown, 250ms, now), shown, now }
}

// A ^ stands for Escape.
fn Desk.draw(edit self, output: Str, then_wait: Duration = 0s) {
  _ = @tally.follow(output.replace("^", "\u{1b}"), edit @shown, @now)
  @now += then_wait
  @tally.settle(edit @shown, @now)
}

// Paints the page over what's on the screen. The cursor then waits in the sixth row, or below a
// page that was printed.
fn Desk.show(edit self, page: Str, method: Method, then_wait: Duration = 1s) {
  before = @shown.lines().map(line => copy line.text).join("\n")
  @draw(paint(method, before, page) + if method is :printed { "" } else { "^[6H" }, then_wait)
}

// What the desk has counted

fn Desk.row(self, lot: Str) -> Text? { @tally.ledger.lots.get(lot)?.row.text }

fn Desk.lots_in(self, group: Group) -> Text {
  @tally.ledger.lots.filter((_, lot) => group.has(lot)).keys().join(" ")
}

// The count, weight, cost and average, and the lots that are flagged.
fn Desk.figures(self) -> Text {
  Figures { lots, weight, cost, average } = Figures.of(@tally.ledger.totals(:all), Separators {})
  "{lots} {weight} {cost} {average} [{@lots_in(:flagged)}]"
}

// The figures that many tests end at. The second lot is L-1002, and it's repriced to 8.75.
const both_plain_pages = "6 2,700.00 14,490.00 5.3667 []"
const two_pages_with_gaps = "6 2,700.00 14,015.00 5.1907 []"
const second_of_three_flagged = "2 2,000.00 8,650.00 4.3250 [L-1002]"
const second_of_four_flagged = "3 2,500.00 10,775.00 4.3100 [L-1002]"
const second_of_six_flagged = "5 2,300.00 10,850.00 4.7174 [L-1002]"
const second_of_three_repriced = "3 2,400.00 12,150.00 5.0625 []"

fn Desk.has_first_figures(self) -> Bool {
  @figures() == "3 2,400.00 12,290.00 5.1208 []" and @lots_in(:changed) == ""
}

fn Desk.is_unchanged(self) -> Bool { @tally.ledger.lots == Desk().tally.ledger.lots }

fn Desk.expect_kept(self, lots: Map<Text, ledger.Lot>) {
  for number, lot in lots {
    now = @tally.ledger.lots[number]
    expect now.row.reading == lot.row.reading and now.earlier == lot.earlier
  }
}

// Rows and pages, besides those in samples.tests

// Another lot for `offers`.
const other_row = "L-2007  Mar            16/20   9,975.00     6.50"

// L-1002 on `plain_page`.
const second_row = "L-1002  Marisol         U15        400.00    9.10"

// These two line up with `pages_with_gaps`.
const split_row = "L-1001 B  Marisol       U15        100.00        9.00"
const subtotal_row = "21/25     subtotal      21/25    2,000.00        4.33"

const messages: [Str; 7] = [
  "L-1002 selected",
  "L-1002  selected",
  "L-1002",
  "L-1002* is on hold                     F1=Help",
  "L-1002 selected: 400.00 lb at 9.10, or 3,640.00",
  "L-1002 is selected, and ready for orders. Go on?",
  "L-1002 SOLD?",
]

const grades_last = """
  L-1001  1,250.00  4.25  21/25
  L-1002    400.00  9.10  U15
  L-1003    750.00  4.45  21/25
  """

const freight = """
  LOT     SUPPLIER        GRADE      WEIGHT FREIGHT
  L-1001  Bahia Azul      21/25    1,250.00    0.15
  L-1002  Marisol         U15        400.00    0.20
  """

// `plain_page`, with a margin for a pointer.
fn indented(list: Str = plain_page) -> Text { list.lines().map(row => "   {row}").join("\n") }

// The first of `pages_with_choices`, with another price for L-1002.
fn repriced(price: Str) -> Text {
  pages_with_choices[0].replace("     9.10", price.pad_start(9))
}

// The first of `pages_with_gaps`, once a fourth row has been drawn in its footer's place.
fn with_fourth_row(row: Str) -> Desk {
  var desk = Desk(pages_with_gaps[0])
  desk.show(pages_with_gaps[0].replace("Page 1", row), each(redraws))
  desk
}

// In a `wider` list, values that are wider than their columns have come since the marking.
type Listing =
  | plain
  | flagged
  | ruled
  | wider
  | lots_last
  | spaced_lots
  | ruled_grade_last
  | ruled_lots_last
  | framed
  | barred
  | worded_grades

fn Listing.mark(self) -> Desk {
  rows = plain_page.lines()
  var desk = match self {
    :plain | :wider | :flagged => Desk(plain_page)
    :ruled => Desk(rows.map(row => "{row[..6]}│{row[8..30]}│{row[33..41]}│{row[44..]}│").join("\n"))
    :lots_last => Desk(rows.map(row => "{row[8..]}  {row[..6]}").join("\n"), [4, 2, 3, 1])
    :spaced_lots => Desk(plain_page.replace("L-1001", "LA 001").replace("L-1", "L 1"))
    :ruled_grade_last => ruled_list([0, 1, 2, 3], "", " │ ", "")
    :ruled_lots_last => ruled_list([3, 1, 2, 0], "", "│", "")
    :framed => ruled_list([0, 1, 2, 3], "│", "│", "│")
    :barred => ruled_list([1, 0, 2, 3], "| ", " | ", " |")
    :worded_grades => Desk(named_grades.lines()[..4].join("\n"))
  }

  if self is :worded_grades { desk.draw("^[2;25HExtra^[3;11HMarisol Seafood Inc^[6H", 1s) }

  if self is :wider {
    desk.draw("^[3HL-10022 Marisol         100/200 12,400.00   19.10^[6H")
  }

  if self is :flagged { desk.draw("^[2;34H********^[3;51HCR^[4;46H    ^[6H", 1s) }

  desk
}

// Sets the lot, weight, price and grade in that order, with rules between them and at the ends.
fn ruled_list(order: [Int; 4], left: Str, between: Str, right: Str) -> Desk {
  rows = plain_page.lines().map(row => {
    cells = [row[..6], row[33..41], row[44..], row[24..29]]
    "{left}{order.map(at => Text(cells[at])).join(between)}{right}"
  })

  var columns = [0; 4]
  for column, field in order { columns[field] = column }
  Desk(rows.join("\n"), columns)
}

// Generated pages

type Few = Int where 0 <= it < 4

// The ways that a page of three rows is drawn over the last one, when the pages are generated.
const page_methods: [Method; 6] = [
  :scrolling,
  :clearing,
  :overwriting,
  :differences,
  :columns,
  :columns_backward,
]

type PageMethod = Method where page_methods.has(it)

data Page { method: PageMethod, first_lot: Few, prices: [Few; 3], has_pause: Bool }

fn Page.rows(self) -> List<Text> {
  List.filled_by(3, at => {
    "L-200{@first_lot + at}  Mar            16/20   1,250.00     {@prices[at]}.50"
  })
}

// Draws the page over the rows `before`, and then a line at the bottom of the screen.
fn Page.output(self, before: [Text], last_line: Str = "Ready") -> Text {
  "{paint(@method, before.join("\n"), @rows().join("\n"))}^[10H{last_line}"
}

// Boxes

const box_edges: [Str; 4] = ["┌┐└┘─│", "++++-|", "╔╗╚╝═║", "-----|"]

// The rows of a box that's three high. `edges` has its four corners, its top and its side.
fn box_rows(edges: Str, width: Int, message: Str) -> List<Text> {
  chars = edges.char_list()
  across = "{chars[4]}".repeat(width - 2)
  [
    "{chars[0]}{across}{chars[1]}",
    "{chars[5]}{message.first_bytes(width - 2).pad_end(width - 2)}{chars[5]}",
    "{chars[2]}{across}{chars[3]}",
  ]
}

// The screen's first five rows, which are all that a sample list and a box on it take.
fn Desk.text(self) -> Text {
  @shown.lines()[..5].map(line => line.text.pad_end(80)).join("\n")
}

// The page with a box on it.
fn boxed(page: Str, column: Int, box: [Text], top: Int = 1) -> Text {
  var rehearsal = Desk()
  rehearsal.draw(paint(:afresh, "", page) + overlay(column, box, top))
  rehearsal.text()
}

fn please_wait(page: Str, edges: Str) -> Text {
  boxed(page, 27, box_rows(edges, 15, " Please wait"))
}

type BoxColumn = Int where 0 <= it < 52
type BoxWidth = Int where 3 <= it <= 56
type BoxMessage = Int where 0 <= it < 6
type Opening = downward | upward | afresh | differences | sides_first | corners_last

// Some programs blank a box's place before they draw it, or before they put the list back. A tall
// box has its top on the heading, and its bottom below the list.
data Popup {
  column: BoxColumn,
  width: BoxWidth,
  edges: Few,
  message: BoxMessage,
  blanks_first: Bool,
  is_tall: Bool = false,
  opening: Opening = :downward,
}

const box_messages: [Str; 6] = [
  " Confirm? y/n", " 12 lots", "L-1009 is next", "Take 100.00", "Bid 4.25", " Bid 4.25",
]

// Draws a box a stroke at a time, and then what's inside it.
fn overlay_by_strokes(column: Int, box: [Text], top: Int, has_sides_first: Bool) -> Text {
  var sides = "", across = "", corners = "", inside = ""
  for at, row in box {
    chars = row.char_list().map(char => "{char}")
    last = chars.size - 1
    ends = overlay(column, chars[..1], top + at) + overlay(column + last, chars[last..], top + at)
    middle = overlay(column + 1, [chars[1..last].join("")], top + at)
    if 0 < at < box.size - 1 {
      sides.add(ends)
      inside.add(middle)
    } else {
      corners.add(ends)
      across.add(middle)
    }
  }

  (if has_sides_first { sides + across } else { across + sides }) + corners + inside
}

// The screen at the marking

// Curses moves its cursor a little way by writing what's there already.
test "the row that the cursor waits in counts when the columns are marked" {
  expect Desk(indented(), parking: "^[2H ").has_first_figures()
}

test "a row that's half drawn when the columns are marked counts once it's finished" {
  cut = each(0..other_row.size)
  var desk = Desk(parking: "^[4H{each("", "^[K")}{other_row[..cut]}")
  desk.draw("", 1h)

  var lots = copy Desk().tally.ledger.lots
  if desk.shown.text(3) != offers.lines()[3] { lots.swap_remove("L-1001") }
  expect desk.tally.ledger.lots == lots

  desk.draw(other_row[cut..], 1s)
  expect desk.row("L-2007") == other_row
}

test "a row that was drawn over before the marking doesn't count" {
  var desk =
    Desk(plain_page, parking: "{each(other_row, second_row)}^[H^[5H{next_plain_page.lines()[1]}")
  desk.draw("", 1s)
  expect desk.figures() == "4 2,500.00 13,190.00 5.2760 []" and desk.lots_in(:changed) == ""
}
