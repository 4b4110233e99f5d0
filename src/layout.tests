import ./numbers { Thousands }
import ./samples { layout_of, named_grades, offers, offers_layout, pages_with_gaps }

fn Layout.describe(self, text: Str, width: Int = 80) -> Text {
  row = @read(Line(text, width), lot => lot == "L-77") else return "not a lot"
  match row.reading {
    :offer(offer) => {
      amounts = [offer.weight, offer.price].map(amount => amount.text().without_trailing_zeros())
      "{row.lot}: {offer.grade} {amounts.join(" at ")}"
    }
    :flagged(flag) => "{row.lot}: {flag.describe()}"
  }
}

fn among_offers(text: Str) -> Text { offers_layout().describe(text) }

test among_offers {
  "L-2001  Mar            16/20  99,250.00   104.25" => "L-2001: 16/20 99250 at 104.25"
  "L-2001* Mar            16/20       1.00     4.25" => "L-2001: 16/20 1 at 4.25"
  ">L-2001 Mar            16/20       1.00     4.25" => "L-2001: 16/20 1 at 4.25"
  "77B     Mar            U8          1.00     4.25" => "77B: U8 1 at 4.25"
  "L-2001  Mar            16/20  *********     4.25" => "L-2001: weight is clipped"
  "L-2001  Mar            16/20     250.00     CALL" => "L-2001: price is unreadable"
  "L-2001  Mar            16/20   1.250,00     4,25" => "L-2001: weight is unreadable"
  "L-2001  Mar            16/20     250.00"       => "L-2001: price is blank"
  "L-2001  Mar            16/20"                  => "L-2001: weight is blank"
  "L-2001  Mar                      250.00     4.25" => "L-2001: size grade is blank"
  "L-200…  Mar            16/20     250.00     4.25" => "L-200…: lot number is clipped"
  "******  Mar            16/20     250.00     4.25" => "******: lot number is clipped"
  "2 lots                 21/25   2,000.00     4.33" => "2 lots: lot number is unreadable"

  "L-2001  Mariscos del Golfo  16/20     250.00     4.25" => "L-2001: weight is misaligned"

  "DAILY OFFERS 2027-01-08                 Page 1 of 3" => "not a lot"
  "LOT     SUPPLIER       GRADE     WEIGHT    PRICE" => "not a lot"
  "------  -------------  -----  ---------  -------" => "not a lot"
  "************************************************" => "not a lot"
  "TOTAL                  21/25   2,000.00     4.33" => "not a lot"
  "F1=Help F3=Exit F7=Back F8=Forward F12=Cancel" => "not a lot"
  "Lot L-1001 came on 2027-01-07 in 25 boxes of 50" => "not a lot"

  // Boxes, and what only looks like one
  "└─┘001  Mar            16/20     250.00     4.25" => "not a lot"
  "L-200+ Sure? ---+      16/20     250.00     4.25" => "not a lot"
  "L-2001+-+risol         16/20     250.00     4.25" => "not a lot"
  "L-2001│ Sure? │        16/20     250.00     4.25" => "L-2001: 16/20 250 at 4.25"
  "L-20 │ Sure? │         16/20     250.00     4.25" => "L-20: 16/20 250 at 4.25"
  "L-2001  Mar            16/20 │   │50.00     4.25" => "L-2001: weight is clipped"
  "L-2001  Mar            16/20+-+  250.00     4.25" => "L-2001: size grade is clipped"
  "L-2001  Mar            -----     250.00     4.25" => "L-2001: size grade is unreadable"
  "L-200+  ---            U15+      250.00    -4.25  ---" => "L-200: U15+ 250 at -4.25"

  // Of the numbers that aren't written like the marked ones, only L-77 has been seen.
  "L-1001"                                        => "L-1001: weight is blank"
  "L-77    Mar"                                   => "L-77: weight is blank"
  "L-78    Mar"                                   => "not a lot"
  "L-77…   Mar"                                   => "not a lot"
  "   L-1001 was sold"                            => "not a lot"
  "1. Offers   2. Orders"                         => "not a lot"
}

test "a row that's cut off anywhere is never an offer" {
  row = "L-2001  Mar            16/20   1,250.00    14.25"
  kept = each(1..row.size)
  read = offers_layout().read(Line(row[..kept], each(kept, 80)), _ => false)
  expect read?.reading is not some(:offer(_))
}

test "a number at the screen's edge may go on beyond it" {
  row = "L-2001  Mar            16/20   1,250.00    14.25"
  expect offers_layout().describe(row, row.size) == "L-2001: price is clipped"
  expect offers_layout().describe(row[..40], 40) == "L-2001: price is clipped"
  expect offers_layout().describe(row, row.size + 1) == "L-2001: 16/20 1250 at 14.25"
}

test "a number that runs into the next column isn't read as one with it" {
  marked = layout_of("101 U15  40  850 4.25\n102 U15  12  900 3.80", [0, 3, 4, 1])
  expect marked.describe("103 U15  4012500 4.25") == "103: weight is misaligned"
}

test "columns may be in any order, with rules between them and spaces in numbers" {
  text = """
    | 4,25 | 21/25 | Mar  |  1 250,00 |  981 |
    | 3,80 | U15   | Gulf |    800,50 | 1002 |
    """

  marked = layout_of(text, [4, 3, 0, 1], Separators { thousands: :space, decimal: :comma })
  expect marked.describe("|14,25 | U8    | Mar  |112 000,10 |    7 |") == "7: U8 112000.1 at 14.25"
  expect marked.describe("| 4,25 | U8    | Delta |    800,50 | 1003 |")
    == "1003: weight is misaligned"
}

test "a table's own rules and frame aren't a box" {
  ruled = layout_of("│101│U15│850│4.25│\n│102│U15│900│3.80│", [0, 2, 3, 1])
  expect ruled.describe("│ 99│U15│850│4.25│") == "99: U15 850 at 4.25"
  expect ruled.describe("│101│ SOLD       │") == "101: weight is misaligned"
  expect ruled.describe("│10│ ok?│850│4.25│") == "not a lot"

  plain = layout_of("  101 U15 850 4.25\n  102 U15 900 3.80", [0, 2, 3, 1])
  expect plain.describe("│ 103 U15 850 4.25 │") == "103: U15 850 at 4.25"
  expect plain.describe("│ 103 lots found   │") == "not a lot"
}

test "a menu's numbers aren't lots, unless the lots are written that way" {
  list = "1   Marisol  U15  850  4.25\n2   Marisol  U15  900  3.80"
  item = each("1.", "1)", "1:")
  expect layout_of(list, [0, 3, 4, 2]).describe("{item} Orders") == "not a lot"
  expect layout_of(list.replace("1 ", item), [0, 3, 4, 2]).describe(item) == "1: weight is blank"
}

test "columns that don't hold what they're marked as are refused" {
  expect layout_of(offers, [1, 3, 4, 2]) fails WrongColumn { field: :lot }
  expect layout_of(offers, [0, 3, 2, 4]) fails WrongColumn { field: :price }

  european = Separators { thousands: :point, decimal: :comma }
  expect layout_of(offers, [0, 3, 4, 2], european) fails WrongColumn { field: :weight }
}

test "any line can be read" (before: Text, after: Text, width: u8) {
  line = Line("{before}L-2001  Mar            16/20 {after}", width)
  if offers_layout().read(line, _ => false) is some(row) { expect row.text == line.text }
}

test "a clipped lot number isn't taken for the lot that it begins with" {
  expect among_offers("L-1001… Mar            16/20     250.00     4.25")
    == "L-1001…: lot number is clipped"
}

test "a lot number is flagged by its own text, whichever end is cut off" {
  lot = each("L-1001…", "L-1001~", "L-1001..", "…L-1001", "..L-1001")
  list = "Mar    L-1001    U15  850  4.25\nMar    L-1002    U15  900  3.80"
  supplier = each("Mar  ", "Mariscos del Golfo")
  row = "{supplier}  {lot.pad_end(8)}  U15  100  4.00"
  expect layout_of(list, [1, 3, 4, 2]).describe(row) == "{lot}: lot number is clipped"
}

test "a row that's pushed along by its own long lot number is flagged" {
  expect among_offers("L-10000  Mar            16/20     250.00     4.25")
    == "L-10000: weight is misaligned"
}

test "a row with its figures is never passed over, however far they're pushed" {
  lot = each("L-2001", "L-20001", "L-2001A", "77B", "2027/0001")
  var row = "{lot.pad_end(6)}  Mar            16/20   1,250.00     4.25"
  row.insert(row.size - each(38, 19, 6), " ".repeat(each(0..28)))
  expect among_offers(row).starts_with("{lot}: ")
}

test "a row that's scrolled sideways doesn't make up a lot" {
  row = "L-2001  Mar            16/20   1,250.00     4.25"[each(1..24)..]
  expect among_offers(row) == "not a lot"
}

const numbered_lots = """
  |  1002 1,250.00  4.25 U15
  |   999   400.00 10.25 21/25
  """.replace("|", "")

test "a footer isn't a lot because one of its figures lines up" {
  expect layout_of(numbered_lots, [0, 1, 2, 3]).describe("Row 15 of 41") == "not a lot"
}

test "a footer that counts rows or pages isn't a lot, wherever its words fall" {
  marked = each(
    offers_layout(),
    layout_of(numbered_lots, [0, 1, 2, 3]),
    layout_of(numbered_lots.replace("1002", " 998"), [0, 1, 2, 3]),
    layout_of("L-1001 21/25 850 4.25\nL-1002 U15    90 3.80", [0, 2, 3, 1]),
  )

  footer = "{each("Row", "Page", "Line")} {each(1, 15, 150)} of {each(4, 41, 410)}"
  for indent in 0..8 {
    expect marked.describe(" ".repeat(indent) + footer) == "not a lot"
  }
}

test "a number never loses the thousands that a space sets apart" {
  separators = Separators { thousands: :space, decimal: :comma }
  sign = each("", "€")
  first = each("1 250,00", "250,00")
  odd = each("{sign}75,00", "********", "N/A", "ON  HOLD", "{sign}1 25…   ", "")
  weights = ["{sign}{first}", "{sign}{first}", "{sign}{first}", "{sign}800,00", odd]
  screen = weights.map(weight => Line("L-1001  Santa Rosa {weight.pad_start(9)}  4,25  U15", 80))
  found = columns.infer(screen, 0, separators)
  [lot, .., weight, price, grade] = found.columns else panic("there are more than four")
  marked = Layout.learn(screen, found, Marks { lot, weight, price, grade }, separators)

  // The last of these runs into the supplier's column.
  (number, read) = each(
    ("850,00", "U15 850 at 4.25"),
    ("2 850,00", "U15 2850 at 4.25"),
    ("1 112 850,00", "weight is misaligned"),
  )

  expect marked.describe("L-1002  Mar{"{sign}{number}".pad_start(17)}  4,25  U15")
    == "L-1002: {read}"
}

test "a column of whole numbers isn't the thousands of the next" {
  list = "1001 850,00 4,25 U15\n1002 400,00 3,80 U15"
  marked = layout_of(list, [0, 1, 2, 3], Separators { thousands: :space, decimal: :comma })
  expect marked.describe(" 981 850,00 4,25 U15") == "981: U15 850 at 4.25"
}

test "the end of a supplier's name isn't part of the grade" {
  list = offers.replace("U15  ", "16/20")
  expect layout_of(list, [0, 3, 4, 2]).describe("L-2001  Camaronera N 2 21/25     250.00     4.25")
    == "L-2001: 21/25 250 at 4.25"
}

test "a value is read with all of its own words, and none of its neighbors'" {
  (list, row, grade) = each(
    // A pointer, beside a weight or a grade
    (
      "   850  4.25  21/25  L-1",
      "{each(" >", "->", "=>", " *", " ▶")} 850  4.25  21/25  L-1",
      "21/25",
    ),
    ("   21/25  850  4.25  L-1", "{each(" >", "->", " *", " X")} 21/25  850  4.25  L-1", "21/25"),

    // Columns that were empty, beyond a rule
    ("L-1│  │850│4.25│  │21/25│   │", "L-1│12│850│4.25│12│21/25│NEW│", "21/25"),

    // A grade that's set to the right
    (
      "L-1  850  4.25  Mar        Large\nL-2  850  4.25  Mar       Medium",
      "L-1  850  4.25  Mar  Extra Large",
      "Extra Large",
    ),
    (
      "L-1  850  4.25  Mar        Large\nL-2  850  4.25  Mar       Medium",
      "L-1  850  4.25  Marisol {each("Co", "22")} Large",
      "Large",
    ),
  )

  cells = Line(list.lines()[0], 80).words.map(word => word.text.replace("Large", "21/25"))
  order = ["L-1", "850", "4.25", "21/25"].map(text => cells.find(text) else panic("it's there"))
  separators = Separators { thousands: each(Thousands.comma, :space) }
  marked = layout_of(list, [order[0], order[1], order[2], order[3]], separators)
  expect marked.describe(row) == "L-1: {grade} 850 at 4.25"
}

// The columns of `pages_with_gaps` are 0 to 6, 10 to 20, 24 to 29, 33 to 41, and 49 to 53.
test "a word in a gap is read by where it stands" {
  marked = layout_of(pages_with_gaps[0], [0, 3, 4, 2])
  row = "L-1004    Marisol       U15        100.00        9.00"
  (word, is_name) = each((each("B", "2", "EU"), true), (each("-", "−", "€", "$", "₹"), false))
  width = word.char_count()
  start = each(7, each(29..=33 - width), each(43..49 - width))

  read = marked.describe("{row[..start]}{word}{row[start + width..]}")
  if start > 41 {
    expect read.starts_with("L-1004: price is ")
  } else if start > 7 {
    expect read == "L-1004: weight is unreadable"
  } else if is_name and width == 1 {
    expect read == "L-1004 {word}: lot number is unreadable"
  } else {
    expect read == "L-1004: U15 100 at 9"
  }
}

test "a row with a stray word before its price, and dashes for a grade, is flagged for the price" {
  marked = layout_of(pages_with_gaps[0], [0, 3, 4, 2])
  expect marked.describe("L-1004    Marisol       -----      100.00   EUR  9.00")
    == "L-1004: price is unreadable"
}

test "pointers, units, names that run on and words beyond a rule aren't stray" {
  (list, marked, row) = each(
    (pages_with_gaps[0], [0, 3, 4, 2], "L-1004 *  Marisol       U15    >   100.00    ->  9.00"),
    (pages_with_gaps[0], [0, 3, 4, 2], "L-1004 El Marisol       U15        100.00        9.00"),
    ("L-1001  U15  100  lb       9", [0, 2, 4, 1], "L-1004  U15  100     lb    9"),
    ("L-1001  U15  100  €       9", [0, 2, 4, 1], "L-1004  U15  100     €    9"),
    ("L-1001  U15  Marisol      100  9", [0, 3, 4, 1], "L-1004  U15  Marisol Co   100  9"),
    ("L-1001|   |U15     |100|     |9", [0, 2, 3, 1], "L-1004|B  |U15  NEW|100|  EUR|9"),
  )

  expect layout_of(list, marked).describe(row) == "L-1004: U15 100 at 9"
}

table Front | text: Str | is_word: Bool {
  extra     | "Extra"   | true
  letter    | "X"       | true
  figure    | "2"       | true
  bracketed | "(B)"     | true
  star      | "*"       | false
  arrow     | "->"      | false
  ampersand | "&"       | false
}

type Fronts = List<Front> where it.size <= 3
type Setting = all_as_wide | to_the_right | to_the_left
type NameEnd = Int where 12 <= it < 30

// The supplier's column ends at 20, and the grade's begins at 30.
test "a grade has all the words before it in its gap, however the marked grades were set" (
  setting: Setting,
  fronts: Fronts,
  name_end: NameEnd,
  has_rule: Bool,
) {
  second = ["Jumbo", "  U15", "U15  "][Int(setting)]
  marked = layout_of(named_grades.replace("Jumbo", second), [0, 3, 4, 2])
  phrase = fronts.map(front => "{front.text} ").join("")
  start = 30 - phrase.size
  supplier = "L-1005    {"M".repeat(min(name_end, start - 1) - 10)}"
  before = supplier.pad_end(start - 1) + if has_rule { "│" } else { " " }
  row = "{before}{phrase}Large      600.50        4.10"

  words = fronts[(fronts.find_where(front => front.is_word) else fronts.size)..]
  own = words.map(front => "{front.text} ").join("")
  is_apart = has_rule or supplier.size < start - 1
  grade = if is_apart and 30 - own.size >= 20 { "{own}Large" } else { Text("Large") }

  // A rule that the marked rows didn't have would be a box's edge.
  var ruled = marked
  if has_rule {
    ruled = Layout { ..marked, rules: [Span { start: start - 1, end: start }] }
  }

  expect ruled.describe(row) == "L-1005: {grade} 600.5 at 4.1"
}

test "a grade whose front is cut off is flagged" {
  row = "L-1005    Marisol         {each("  …", " ..", "...")} Large      600.50        4.10"
  expect layout_of(named_grades, [0, 3, 4, 2]).describe(row) == "L-1005: size grade is clipped"
}

test "a grade in the first column has the words that begin its line" {
  marked = layout_of("      Large  850  4.25  L-1\n      Jumbo  850  4.25  L-2", [3, 1, 2, 0])
  front = each("Extra", "  BKN", "    X", "│X XL")
  ruled = Layout { ..marked, rules: Line(front, 80).rules }
  expect ruled.describe("{front} Large  850  4.25  L-1")
    == "L-1: {front.trim_prefix("│").trim()} Large 850 at 4.25"
}
