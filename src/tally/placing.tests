// Headings, and which table a row is in.
import ../painting { Method, Redraw, overlay, paint, redraws }
import ../samples { next_plain_page, offers, plain_page }

const prompts: [Str; 6] = [
  "Lot: ______  Enter=Select  F3=Exit  F7=Back  F8=Forward",
  "LOT?         ENTER=SELECT  F3=EXIT  F7=BACK  F8=FORWARD",
  "Lot 102 has been reserved for you until noon.  Go on?",
  "LOT NOT FOUND. CHECK THE NUMBER, AND PRESS ENTER AGAIN",
  "Lot     102             From       Marisol  Manta",
  "Lot is on hold until tomorrow",
]

type Side = left | middle | right
type TitlePlace = Int where 0 <= it < 5
type Dress = plain | descending | arrow_first | arrow_last | cut | cut_with_no_mark

// What the lot, supplier, grade, weight and price may be called.
const title_choices: [[Str; 4]; 5] = [
  ["LOT", "LOT NO", "ORDER", "OUR LOT"],
  ["SUPPLIER", "VENDOR", "SOLD BY", "FARM"],
  ["GRADE", "SIZE", "OLD GRADE", "GRADE/LB"],
  ["WEIGHT", "WEIGHT LB", "WEIGHT KG", "QTY"],
  ["PRICE", "USD PRICE", "EUR PRICE", "PRICE €"],
]

fn Dress.put_on(self, title: Str) -> Text {
  chars = title.char_list().map(char => "{char}")
  ends_in_word = title.bytes.last_items(2).all(byte => byte.is_letter())
  match self {
    :plain => title
    :descending => "{title} desc"
    :arrow_first => "▼ {title}"
    :arrow_last => "{title}▲"
    :cut => "{chars[..chars.size - 1].join("")}…"
    :cut_with_no_mark => if ends_in_word { chars[..chars.size - 1].join("") } else { Text(title) }
  }
}

// Five fields of 14, with two spaces between them.
fn in_fields(cells: [Text], sides: [Side; 5]) -> Text {
  List
    .filled_by(5, at => {
      spare = 14 - cells[at].char_count()
      "{" ".repeat(spare * Int(sides[at]) / 2)}{cells[at]}".pad_end(14)
    })
    .join("  ")
}

fn wide_rows(price: Str) -> Text {
  ["L-1001", "L-1002"]
    .map(lot => {
      in_fields([lot, "Marisol", "21/25", "100.00", price], [:left, :left, :left, :right, :right])
    })
    .join("\n")
}

data Titling { choices: [Few; 5], sides: [Side; 5] }

fn Titling.line(self, dressed: Int = 0, dress: Dress = :plain) -> Text {
  var titles = List.filled_by(5, at => Text(title_choices[at][@choices[at]]))
  titles[dressed] = dress.put_on(titles[dressed])
  in_fields(titles, @sides)
}

// Marks under `own`, and shows new prices under `drawn`, and then under `own` again.
fn expect_only_own_counts(own: Str, drawn: Str, is_same: Bool, method: Redraw) {
  var desk = Desk("{own}\n{wide_rows("4.25")}")
  desk.show("{drawn}\n{wide_rows("0.30")}", method)
  expect desk.tally.is_other_table() == not is_same
  expect desk.figures()
    == if is_same { "2 200.00 60.00 0.3000 []" } else { "2 200.00 850.00 4.2500 []" }

  desk.show("{own}\n{wide_rows("5.15")}", method)
  expect desk.figures() == "2 200.00 1,030.00 5.1500 []" and not desk.tally.is_other_table()
}

table Titled | heading: Str {
  offers     | "LOT     SUPPLIER       GRADE     WEIGHT    PRICE"
  sorted     | "LOT     SUPPLIER       GRADE     WEIGHT  ▼ PRICE"
  orders     | "ORDER   SUPPLIER       GRADE    ORDERED     PAID"
  unrelated  | "INVOICE CUSTOMER       SIZE   SHIPPED     DUE"
  tight      | "PO      VENDOR         SIZE  QTY BOUGHT NET COST"
  untitled   | "LOT     SUPPLIER       GRADE     WEIGHT"
}

const remarks: [Str; 13] = [
  "",
  "------  -------------  -----  ---------  -------",
  "Offers, page 2                             10:42",
  "DAILY OFFERS                              Page 2",
  "Supplier: Marisol      Origin: Peru   Terms: FOB",
  "Bahia Azul             Ecuador               FOB",
  "        Ecuador        HLSO      frozen      FOB",
  "TOTAL   all            U15       900 lb  USD 4.5",
  "Esc=Quit   F3=Exit     F7=Back  F8=Next  F9=Sort",
  "Prices are for each pound.  Call us to order now",
  "Lot     102            From     Marisol    Manta",
  "We are closed.  Ask the office.  Try it tomorrow",
  "Offers updated overnight unless otherwise stated",
]

type Remark = Int where 0 <= it < remarks.size

// The ways of going to a table whose heading may be of another height.
const table_methods: [Method; 3] = [:afresh, :differences, :printed]

type TableMethod = Method where table_methods.has(it)

// Adds blank rows, so that the page leaves nothing of a taller one.
fn full_height(page: Str) -> Text { "{page}{"\n ".repeat(10 - page.split('\n').count())}" }

// The remark goes before the heading, before one of the two rows, or after them.
data Stop {
  titled: Titled,
  first_lot: Few,
  remark: Remark,
  remark_place: Few,
  has_keys: Bool,
  method: TableMethod,
  has_pause: Bool,
}

// A heading's other line. With nothing over the grade, weight or price, it's left out.
data Caption { words: [Few?; 5] }

fn Caption.lines(self, sides: [Side; 5]) -> List<Text> {
  if @words[2..].all(word => word is none) { return [] }
  [
    in_fields(
      @words.map(word => Text(word.map(at => ["NET", "USD", "EUR", "$/LB"][at]) else "")),
      sides,
    ),
  ]
}

// What may be just above or below a heading. It's different on each page.
fn aside(which: Few, page: Int) -> List<Text> {
  (left, right) = match which {
    0 => return []
    1 => (Text("Offers, page {page}"), Text("10:4{page}"))
    2 => (Text("Offers"), Text("Page {page}"))
    else => (Text(["Marisol", "Delta", "Gulf Pride"][page]), Text(""))
  }

  [in_fields([left, "", "", "", right], [:left, :left, :left, :left, :right])]
}

const units_line = "NO.     NAME            SIZE           LB  USD/LB"

// Puts a line below the first.
fn with_second(line: Str, page: Str) -> Text {
  (first, some(rows)) = page.cut('\n') else panic("it has rows")
  "{first}\n{line}\n{rows}"
}

const vocabulary: [Str; 10] = [
  "a", "is", "Lot", "sold", "price", "offers", "weight", "pending", "today,", "reserved",
]

type VocabularyWord = Int where 0 <= it < vocabulary.size
type Sentence = List<VocabularyWord> where 6 <= it.size <= 9

test "another table of the same lots isn't counted, until the marked one's heading is back" {
  var desk = Desk()
  desk.draw("^[2HLOT     SUPPLIER       GRADE     WEIGHT  FREIGHT^[4;45H0.15^[10H", 1s)
  expect desk.is_unchanged() and desk.tally.is_other_table()

  desk.draw("^[2;42H ▼Price^[4H{other_row}", 1s)
  expect desk.row("L-2007") == other_row
}

test "another table that's on the screen when the columns are marked isn't counted" {
  expect Desk("{plain_page}\n\n{freight}").has_first_figures()
}

test "a row counts just when the nearest heading above it is the marked one" {
  other = each(
    freight,
    freight.replace("FREIGHT", "PRICE/KG"),
    "LOT     VESSEL          PORT\nL-1001  Maria           Manta\nL-1002  Rosa            Manta",
  )

  var desk = Desk(plain_page, parking: each("", "\n{other}\n"))
  expect desk.has_first_figures()

  // Both tables stay on the screen, either way up, and a row of each is drawn again.
  (ours, theirs) = each((1, 6), (5, 1))
  tables = [(ours, Text(plain_page)), (theirs, Text(other))].sorted()
  desk.draw("^[2J")
  for (top, text) in tables {
    desk.draw("^[{top}H{text.replace("\n", "\r\n")}^[10H", each(0s, 1s))
  }

  desk.draw("^[{theirs + 1}H{other.lines()[1]}^[{ours + 2};46H8.75{each("", "^[10H")}", 1s)
  expect desk.figures() == second_of_three_repriced and desk.lots_in(:changed) == "L-1002"
}

test "a title that's cut short, or says how the list is sorted, is still the marked one" {
  (marked, drawn) = each(("PR…", "PRICE"), ("PRICE", each("PR…", "PRICEv", "PRICE(desc)")))
  var desk = Desk(plain_page.replace("PRICE", marked))
  desk.show(next_plain_page.replace("PRICE", drawn), :afresh)
  expect desk.figures() == both_plain_pages
}

test "a table is mine just if its four titles are, however they're set, sorted or cut" (
  own: Titling,
  sides: [Side; 5]?,
  renamed: TitlePlace,
  choice: Few,
  dressed: TitlePlace,
  dress: Dress,
  method: Redraw,
) {
  var drawn = Titling { ..own, sides: sides else own.sides }
  drawn.choices[renamed] = choice
  is_same = renamed == 1 or drawn.choices == own.choices

  // What's cut from another title may be all that tells it from mine.
  may_dress = is_same or dressed != renamed or dress is not :cut | :cut_with_no_mark
  line = drawn.line(dressed, if may_dress { dress } else { :plain })
  expect_only_own_counts(own.line(), line, is_same, method)
}

test "a table is mine just if every line of its heading is, whatever is around that" (
  own: Titling,
  captions: [Caption; 2],
  change: (Bool, TitlePlace, Few?),
  asides: [[Few; 2]; 3],
  sold: Few,
  method: TableMethod,
) {
  (is_below, column, word) = change
  var changed = captions
  changed[if is_below { 1 } else { 0 }].words[column] = word
  headings = [captions, changed, captions].map(
    pair => pair[0].lines(own.sides) + [own.line()] + pair[1].lines(own.sides)
  )

  pages = List.filled_by(3, page => {
    aside(asides[page][0], page) + headings[page] + aside(asides[page][1], page)
  })

  sold_row =
    in_fields(["L-1000", "Marisol", "U15", "SOLD", "SOLD"], [:left, :left, :left, :right, :right])
  var desk = Desk((pages[0] + List.filled(min(sold, 2), sold_row) + [wide_rows("4.25")]).join("\n"))
  is_same = column == 1 or headings[1] == headings[0]
  for (page, price, counted) in [
    (1, "0.30", if is_same { "0.30" } else { "4.25" }),
    (2, "5.15", "5.15"),
  ] {
    desk.show(full_height((pages[page] + [wide_rows(price)]).join("\n")), method)
    expect desk.tally.is_other_table() == (price != counted)
    expect desk.figures().contains(" {counted}00 ")
  }
}

test "just the rows under my heading count, wherever I go and whatever is written around them" (
  stops: List<Stop>,
) {
  var desk = Desk(), latest = Map<Text, Text>()
  for turn, stop in stops {
    rows = List.filled_by(2, at => {
      "L-200{stop.first_lot + at}  Mar            16/20   1,250.00{"{turn}.50".pad_start(9)}"
    })

    var page = [Text(stop.titled.heading)] + rows

    // A lot's second line lines up with the titles, and next to them it would be the heading's.
    remark = remarks[stop.remark]
    page.insert(max(stop.remark_place, if remark.starts_with(" ") { 2 } else { 0 }), remark)

    // This line could be a heading, but has no rows.
    if stop.has_keys {
      page.push("Enter Select   Q Quit  Up Back   Down Next  Help")
    }

    desk.show(full_height(page.join("\n")), stop.method, if stop.has_pause { 1s } else { 0s })

    is_own = stop.titled is :offers | :sorted
    expect desk.tally.is_other_table() == not is_own
    if is_own {
      for row in rows { latest[row[..6]] = row }
    }
  }

  desk.draw("", 1s)
  expect desk.tally.ledger.lots.size == 4 + latest.size
  for number, row in latest { expect desk.row(number) == row }
}

test "figures that have no title don't count, though my heading follows at once" {
  var desk = Desk(plain_page)
  desk.show(plain_page.replace("PRICE", "").replace("4.25", "0.30"), each(redraws), 0s)
  desk.draw(each("^[H", "^[6H") + next_plain_page.replace("\n", "\r\n") + "^[10H", 1s)
  expect desk.figures() == both_plain_pages
}

test "a page counts, or is flagged, if its heading is drawn with it a column at a time" {
  var desk = Desk(plain_page), fields = [(0, 8), (8, 24), (24, 31), (31, 41), (41, 49)]
  rows = next_plain_page.replace("4.00", "").lines().map(row => row.pad_end(49))
  desk.draw("^[2J")
  for (start, end) in fields {
    for at, row in rows {
      if not row[start..end].is_blank() { desk.draw(overlay(start, [row[start..end]], top: at)) }
    }
  }

  desk.draw("^[6H", each(0s, 1s))
  desk.show(plain_page, :afresh)
  expect desk.figures() == "5 2,600.00 14,090.00 5.4192 [L-1005]"
}

test "a table stays mine, or another's, while its heading scrolls off a line at a time" {
  var desk = Desk(with_second(units_line, plain_page))
  is_own = each(true, false)
  page =
    with_second(units_line, if is_own { plain_page } else { freight }).lines().map(row => Text(row))
  desk.show(full_height(page.join("\n")), :afresh)

  method = each(table_methods)
  for gone in 1..=2 {
    if method is :printed {
      desk.draw("^[10H\n")
    } else {
      desk.show(full_height(page[gone..].join("\n")), method)
    }

    if gone == 1 { desk.draw("^[6H{next_plain_page.lines()[1]}^[8H", 1s) }
    if gone == 1 or method is not :afresh { expect desk.tally.is_other_table() == not is_own }
  }

  expect (desk.row("L-1004") is not none) == is_own
}

test "my heading is mine below the heading of a table that has no rows" {
  var desk = Desk(plain_page)
  empty = each(plain_page, freight).lines()[0]
  desk.draw("{empty}\r\n{next_plain_page.replace("\n", "\r\n")}\r\n", 1s)
  expect desk.figures() == both_plain_pages and not desk.tally.is_other_table()
}

test "the heading is found however far above the rows it is, and though it lacks a title" {
  heading = plain_page.lines()[0]
  sold = "L-1000  Marisol         U15          SOLD    SOLD"
  (own, between) = each(
    (Text(heading), "{sold}\n".repeat(4)),
    (Text(heading), Text("\nSupplier: Marisol       Origin: Peru   Terms: FOB\n\n")),
    (heading.replace(each("LOT  ", "GRADE"), "     "), Text("")),
    (Text("Lot:    Supplier:       Grade:  Weight:   Price:"), Text("")),
  )

  list = plain_page.replace("{heading}\n", "{own}\n{between}")
  var desk = Desk(list)
  figures = desk.figures()
  other = list.replace("PRICE", "DUTY").replace("Price", "Duty").replace("4.25", "0.30")
  desk.show(full_height(other), each(table_methods))
  expect desk.figures() == figures and desk.tally.is_other_table()
}

test "with no heading at the marking, every table counts" {
  rows = plain_page.lines()[1..].join("\n")
  remark = each(remarks)

  // One that's set in from the lot column is each lot's second line.
  var desk =
    Desk("{remark}\n{with_second(if remark.starts_with(" ") { remark } else { "" }, rows)}")
  desk.show(next_plain_page, :afresh)
  expect desk.figures() == both_plain_pages
}

test "titles that are just a space apart make a heading too" {
  rows = "\nL-1001 21/25 1,250.00 4.25\nL-1002 U15     400.00 9.10"
  (own, other) = each(
    (
      "NUMBER GRADE QUANTITY COST",
      each("NUMBER GRADE QUANTITY DUTY", "ORDERS STYLE RECEIVED PAID"),
    ),
    (
      "LOT NO GRADE GROSS LB COST",
      each("LOT NO GRADE GROSS LB DUTY", "OUR PO STYLE ON ORDER PAID"),
    ),
  )

  var desk = Desk("{own}{rows}", [0, 2, 3, 1])
  desk.show("{other}{rows.replace("4.25", "0.30")}", each(redraws))
  expect desk.tally.is_other_table() and desk.lots_in(:changed) == ""
}

test "a rule below another table's heading isn't a box over it" {
  var desk = Desk(with_second(units_line, plain_page))
  rule = each("-", "─").repeat(each(30, 60))
  rows = with_second(rule, freight)
  page = each(with_second(units_line, rows), rows.replace("FREIGHT", "  PRICE"))
  desk.show(full_height(page), each(table_methods))
  expect desk.has_first_figures() and desk.tally.is_other_table()
}

test "a prompt that begins with the lot column's title doesn't stop the counting" {
  var desk = Desk(plain_page)
  desk.draw("^[8HLot: ______  Enter=Select  F3=Exit  F7=Back  F8=Forward", 1s)
  desk.draw(paint(:differences, plain_page, next_plain_page) + "^[6H", 1s)
  expect desk.figures() == both_plain_pages
}

test "only a heading stops the counting, and no prompt or message" {
  (list, page) = (plain_page.replace("L-100", "10"), next_plain_page.replace("L-100", "10"))
  narrowed = [list, page].map(text => text.replace("LOT   ", "LOT"))
  var desk = Desk("\n{narrowed[0]}")
  desk.draw("^[{each(1, 6)}H{each(prompts)}", 1s)
  desk.draw("^[{each(3, 7)}H{narrowed[1].lines()[1..].join("\r\n")}^[10H", 1s)
  expect desk.figures() == both_plain_pages and not desk.tally.is_other_table()
}

test "no sentence is a heading, wherever its words fall" (sentence: Sentence, is_at_marking: Bool) {
  text = sentence.map(word => Text(vocabulary[word])).join(" ").first_bytes(79)
  var desk = Desk(if is_at_marking { with_second(text, plain_page) } else { Text(plain_page) })
  desk.show(with_second(text, next_plain_page), :afresh)
  desk.show(with_second(text, freight), :afresh)
  expect desk.figures() == both_plain_pages and desk.tally.is_other_table()
}

test "a box over the heading doesn't make it another table's" {
  var desk = Desk(plain_page)
  desk.draw("{overlay(38, box_rows(each(box_edges), 12, "Sure?"), top: 0)}^[4;46H5^[6H", 1s)
  expect not desk.tally.is_other_table() and desk.lots_in(:changed) == "L-1003"
}

test "a box over a heading leaves it mine, or another's, however the box is drawn" (
  popup: Popup,
  is_own: Bool,
) {
  var desk = Desk("\n{plain_page}")
  if not is_own { desk.show("\n{freight}", :afresh) }

  width = min(popup.width, 79 - popup.column)
  box = box_rows(box_edges[popup.edges], width, box_messages[popup.message])
  top = if popup.is_tall { 0 } else { 1 }
  if popup.blanks_first {
    desk.draw(overlay(popup.column, box.map(_ => " ".repeat(width)), top))
  }

  output = match popup.opening {
    :sides_first | :corners_last =>
      overlay_by_strokes(popup.column, box, top, popup.opening is :sides_first)
    else => overlay(popup.column, box, top)
  }

  desk.draw("{output}^[7H{next_plain_page.lines()[1]}\r\n", 1s)
  expect desk.tally.is_other_table() == not is_own and (desk.row("L-1004") is not none) == is_own
}

test "a box over one line of my heading doesn't make it another" {
  var desk = Desk("\n\n{with_second(units_line, plain_page)}")
  box = box_rows(each(box_edges), each(12, 30), "Sure? y/n")
  desk.draw("{overlay(each(20, 38), box, top: each(0, 3))}^[8H{next_plain_page.lines()[1]}\r\n", 1s)
  expect desk.row("L-1004") is not none and not desk.tally.is_other_table()
}
