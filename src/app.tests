import ./plans { Want }
import ./samples {
  marking_keys, named_grades, offers, page_for_suffixes, pages_with_choices, plain_page,
}

const usual_config = Config {
  separators: Separators {},
  panel_key: Keystroke { key: :char('t'), mods: :ctrl },
  program_width: 80,
  pause: 250ms,
}

const usual_window = Window { columns: 120, rows: 24 }

// The usual setup: a page is on the screen, and its columns have been marked.
fn App.marked(
  wants: [(Text, Want)] = [],
  page: Str = pages_with_choices[0],
  window: Window = usual_window,
  keys: Str = marking_keys,
) -> App {
  var state = App(usual_config, window, Map.of_pairs(wants))
  state.turn_to(page)
  state.press("T{keys}")
  state
}

fn App.showing_offers(window: Window = usual_window) -> App {
  var state = App(usual_config, window)
  state.print("{offers}\n")
  state
}

fn App.turn_to(edit self, page: Str) { @print("\u{1b}[H\u{1b}[2J{page}\n") }

fn App.print(edit self, text: Str) {
  @handle_output(text.replace("\n", "\r\n"), Clock.monotonic())
  @flush(Clock.monotonic())
}

fn App.press(edit self, keys: Str) { @receive(samples.typed(keys)) }

fn App.receive(edit self, typed: Str) {
  var parser = tui.InputParser.new(1024)
  parser.push(typed)
  parser.flush()
  while parser.next_without_alt() is some(event) {
    @handle_input(event, parser.last_bytes(), Clock.monotonic())
  }
}

fn App.shows(self, text: Str) -> Bool { @frame().text().contains(text) }

// Whether those words are shown in that order, with any space between them.
fn App.says(self, words: Str) -> Bool { @frame().text().words().list().join(" ").contains(words) }

// The marks in the margin, from the top down.
fn App.margin(self) -> Text {
  @frame().text().lines().map(line => "{line.char_list()[81]}").join("").replace(" ", "")
}

test "the margin shows how each row stands" {
  var state = App.marked(page: offers)
  expect state.margin() == "++++"

  state.print("L-1004  Delta          21/25     750.00     4.95\n")
  state.print("L-1005  Delta          21/25  *********     4.95\n")
  expect state.margin() == "+++~*!"
  expect state.shows("Changed    1") and state.shows("Flagged    1")
}

test "a new lot with words for its figures is marked, and listed as flagged" {
  var state = App.showing_offers()
  state.print("\u{1b}c{plain_page}\n")
  state.press("T{marking_keys}")

  row = "L-1004  Delta Farms     26/30    N/A        N/A"
  state.print("{row}\n")
  expect state.margin() == "+++!"
  expect state.shows("All        3      2,400.00     5.1208") and state.shows("Flagged    1")

  state.press("T^^!")
  expect state.shows("Flagged: 1 lot") and state.shows(row)
}

test "a narrow window leaves the program its 80 by 24" {
  var state = App.showing_offers(Window { columns: 80, rows: each(24, 25) })
  expect (state.shown.pane.columns, state.shown.pane.rows) == (80, 24)

  state.press("T{marking_keys}")
  expect state.shows("Lots 4  Flagged 0  Weight 14,800.50") == (state.window.rows == 25)
  expect not state.shows("Avg price")

  state.press("T")
  expect state.shows("Avg price")
}

test "marking that's canceled keeps the totals" {
  var state = App.marked(page: offers)
  state.press("Tm!E")
  expect state.shows("All        4") and state.take_outbox().to_program.is_empty()
}

test "a grade's figure lists just its lots" {
  var state = App.marked(page: offers)
  state.press("Tvv!")
  expect state.shows("""
    21/25: 2 lots (page 1 of 1)
    Weight 2,000.00  Avg price 4.3250  Cost 8,650.00
    Lot     Grade    Weight  Price      Cost  Note
    L-1001  21/25  1,250.00   4.25  5,312.50
    L-1004  21/25    750.00   4.45  3,337.50

    """)
}

test "an excluded lot stays out when it changes, until it's put back" {
  var state = App.marked(page: offers)
  state.press("T!vvvxT")
  state.print("L-1004  Delta          21/25     950.00     4.95\n")
  expect state.shows("All        3     14,050.50") and state.margin() == "+++~x"

  state.press("T^!")
  expect state.shows("excluded, changed") and state.shows("Before it changed:\nL-1004  Delta")

  state.press("xT")
  expect state.shows("All        4     15,000.50") and state.take_outbox().to_program.is_empty()
}

test "the selection stays on its lot while others leave the list" {
  var state = App.marked(page: offers)
  state.press("T!v")
  state.print("L-1001  Bahía Azul     21/25   1,250.00     CALL\n")
  state.press("x")
  expect state.book().lots.filter((_, lot) => lot.is_excluded).keys() == ["L-1002"]

  state.press("E^^!")
  expect state.shows("Flagged: 1 lot") and state.shows("price is unreadable")
}

type Small = Int where 0 <= it < 40
data Listed { lot: Small, is_large: Bool, weight: u16, price: u8, is_clipped: Bool }

fn Listed.row(self) -> Text {
  weight = if @is_clipped {
    Text("*********")
  } else {
    "{@weight / 100}.{(@weight % 100).zero_pad(2)}"
  }

  "L-{2000 + @lot}  Delta          {if @is_large { "U15  " } else { "21/25" }}  {weight.pad_start(9)}"
    + "     {@price / 100}.{(@price % 100).zero_pad(2)}\n"
}

fn amount(shown: Str) -> numbers.Amount {
  numbers.Amount.read(shown.replace(",", "")) else panic("it's a number")
}

// Adds up the lists as the buyer would, from what's on the screen, a page at a time.
test "the rows that are listed add up to the panel's figures" (
  rows: List<Listed>,
  excluded: Small,
) {
  var state = App.marked(page: offers)
  for row in rows { state.print(row.row()) }
  state.press("T!{"v".repeat(excluded)}xE")
  state.resize(Window { columns: 120, rows: 12 }, Clock.monotonic())

  for choice in groups.listed(state.book(), state.plan()) {
    if choice is :group(group) and group is :counted(_) {
      side = state.frame().text().lines().map(line => Text(line.cut_text("│").1 else ""))
      line = side.first_where(line => line.starts_with(group.title())) else panic("it's listed")
      [_, count, weight, _] = line.words().list() else panic("it has three figures")

      state.press("!")
      cost = amount(state.frame().text().lines()[1].words().last() else "")
      var listed = List<List<Text>>()
      for _ in 0..(count.to_int() else 0).ceil_div(4) {
        page = state.frame().text().lines()[3..7].filter(row => not row.is_blank())
        listed.append(page.map(row => row.words().map(word => Text(word))))
        state.receive("\u{1b}[6~")
      }

      expect "{listed.size}" == count and Set.of(listed.map(row => copy row[0])).size == listed.size
      expect listed.sum(row => amount(row[2]).units) == amount(weight).units
      expect listed.sum(row => amount(row[4]).units) == cost.units
      state.press("E")
    }

    state.press("v")
  }
}

test "Home, End and the page keys choose the lot that x excludes" {
  (keys, lot) = each(("^[F", "L-2019"), ("^[F^[5~", "L-1004"), ("^[6~^[H", "L-1001"))
  var state = App.marked(page: offers)
  for number in 2004..2020 {
    state.print("L-{number}  Delta          21/25     750.00     4.95\n")
  }

  state.press("T!")
  state.receive("{keys.replace("^", "\u{1b}")}x")
  expect state.book().lots.filter((_, listed) => listed.is_excluded).keys() == [lot]
}

// What the program gets, once it has set those modes. A ^ stands for Escape.
fn passed_on(modes: Str, typed: Str) -> Text {
  var state = App.showing_offers()
  state.print(modes.replace("^", "\u{1b}"))
  state.receive(typed.replace("^", "\u{1b}"))
  state.take_outbox().to_program.utf8_lossy().replace("\u{1b}", "^")
}

test passed_on {
  "", "^[A^[B^[C^[D^[H^[F"       => "^[A^[B^[C^[D^[H^[F"
  "^[?1h", "^[A^[B^[C^[D^[H^[F"  => "^OA^OB^OC^OD^OH^OF"
  "^[?1h^[?1l", "^OA"            => "^[A"
  "^[?1h", "^[5~^[6~^[2~^[3~^[Z" => "^[5~^[6~^[2~^[3~^[Z"
  "", "^OP^[15~^[1;2R^[1;5A"     => "^OP^[15~^[1;2R^[1;5A"
  "", "^^x^"                     => "^^x^"

  // Home, End and F1, as the Linux console has them
  "", "^[1~^[4~^[[A"             => "^[H^[F^OP"

  // The keypad's 5, Meta with an arrow, and Escape just before O and x
  "", "^[E"                      => "^[E"
  "", "^[1;9A"                   => "^[1;9A"
  "", "^Ox"                      => "^Ox"

  // A paste
  "", "^[200~L-1001^[201~"       => "L-1001"
  "^[?2004h", "^[200~L-1^[201~"  => "^[200~L-1^[201~"
}

test "no key that's typed in the panel, a list or the marking screen reaches the program" {
  var state = App.marked(page: offers)
  state.press(each("T", "T!", "Tm", "Tvw"))
  state.receive("y\u{3}\u{1b}[6~\u{1b}[E\u{1b}OP\u{1b}[200~y\r\u{1b}[201~")
  state.press("Tn")
  expect state.take_outbox().to_program == "n"
}

type Action = key(u8) | print(Text) | resize(u8, u8)

test "any keys, output and window sizes can be drawn" (is_marked: Bool, actions: List<Action>) {
  var state = if is_marked { App.marked(page: offers) } else { App.showing_offers() }
  keys = "T!v^<>Emx+w5r"
  for action in actions {
    match action {
      :key(index) => state.press("{Char(keys[index % keys.size])}")
      :print(text) => state.print(text)
      :resize(columns, rows) =>
        state.resize(Window { columns: Int(columns) + 1, rows: rows % 30 + 1 }, Clock.monotonic())
    }

    expect state.frame().columns == state.window.columns
  }
}

test "a figure that a narrow window cuts short says so" {
  var state = App.marked(page: offers)
  state.press("T")
  state.resize(Window { columns: each(20..44), rows: 24 }, Clock.monotonic())
  figure = state.frame().text().lines()[1].words().last() else panic("the totals are there")
  expect figure is "4" | "14,800.50" | "9.7897" or figure.ends_with("…")
}

test "the plan takes the cheapest lots, and follows new lots, changes and flags" {
  var state = App.marked([("21/25", 1500)])
  expect state.says("buy 2 1,500.00 4.2500") and state.says("Plan 2 1,500.00 4.2500")
  expect state.says("cost 6,375.00") and state.says("All 4 2,900.00 4.9707")
  expect state.margin() == "$++$" and not state.says("short")

  state.turn_to(pages_with_choices[1])
  expect state.says("buy 2 1,500.00 4.1900") and state.says("cost 6,284.925")
  expect state.says("21/25 5 3,400.50 3.8927") and state.margin() == "$+!+"

  dearer = pages_with_choices[0].replace("1,250.00        4.25", "1,250.00        4.60")
  state.turn_to(dearer)
  expect state.says("buy 3 1,500.00 4.2432") and state.says("cost 6,364.825")
  expect state.margin() == "*+$$"

  state.turn_to(dearer.replace("4.25", "CALL"))
  expect state.says("buy 3 1,500.00 4.3248") and state.says("cost 6,487.25")
  expect state.margin() == "$+$!"
}

test "a lot with a lone edge or a currency sign in its price is marked, and isn't taken" {
  var state = App.marked([("U15", 100)])
  state.turn_to(
    pages_with_choices[0].replace("   9.10", each(" +-0.05", "  9.00|", "   9.00|", "€  9.00"))
  )
  expect state.says("All 3 2,500.00 4.3100") and state.says("Flagged 1")
  expect state.margin() == "+!++" and state.says("buy 0 0.00 -") and state.says("short 100.00")
}

// The lines of the open list, with single spaces.
fn App.list(self) -> List<Text> {
  @frame()
    .text()
    .lines()[3..@window.rows - 5]
    .filter(line => not line.is_blank())
    .map(line => line.words().list().join(" "))
}

test "a buy line and the plan list the lots that are taken, and the chosen one's row" {
  var state = App.marked([("21/25", 1500)])
  state.press(each("Tvvv!", "Tvvvv!"))
  expect state.shows("""
    Weight 1,500.00  Avg price 4.2500  Cost 6,375.00
    Lot     Grade    Weight  Price      Cost  Note
    L-1001  21/25  1,250.00   4.25  5,312.50
    L-1004  21/25    250.00   4.25  1,062.50  part of 500.00

    """)

  state.press("v")
  expect state.shows("As it was last drawn:\n{pages_with_choices[0].lines()[4]}")
}

test "lots that are taken whole have no note" {
  var state = App.marked([("21/25", 1750)])
  state.press("Tvvv!")
  expect state.list()
    == ["L-1001 21/25 1,250.00 4.25 5,312.50", "L-1004 21/25 500.00 4.25 2,125.00"]
}

test "x in the plan's list excludes a lot and leaves it chosen, and the next cheapest fill in" {
  var state = App.marked([("21/25", 1500)])
  state.turn_to(pages_with_choices[1])
  state.press("Tvvvv!x")
  expect state.says("Plan: 2 lots") and state.says("Avg price 4.2500 Cost 6,375.00")
  expect state.list() == [
    "L-1005 21/25 4.10 excluded",
    "L-1001 21/25 1,250.00 4.25 5,312.50",
    "L-1004 21/25 250.00 4.25 1,062.50 part of 500.00",
  ]

  var closed = copy state
  closed.press("E")
  expect closed.says("Excluded 1") and closed.margin() == "x+!+"

  state.press("x")
  expect state.says("Avg price 4.1900 Cost 6,284.925") and state.list().size == 2
}

test "the plan's open list follows the screen, and x stays on the chosen lot" {
  var state = App.marked([("21/25", 1500), ("U15", 50)])
  state.press("T^^^^!vv")
  state.turn_to(pages_with_choices[1])
  expect state.list() == [
    "L-1008 U15 50.00 9.00 450.00 part of 100.00",
    "L-1005 21/25 600.50 4.10 2,462.05",
    "L-1001 21/25 899.50 4.25 3,822.875 part of 1,250.00",
    "L-1004 21/25 4.25 not taken",
  ]

  state.turn_to(pages_with_choices[0].replace("4.25", "CALL"))
  expect state.list()[1..] == [
    "L-1005 21/25 600.50 4.10 2,462.05",
    "L-1004 price is unreadable",
    "L-1003 21/25 750.00 4.45 3,337.50",
  ]

  state.press("x")
  expect state.book().lots.filter((_, lot) => lot.is_excluded).keys() == ["L-1004"]
}

type PlanStep = print(Listed) | up | down | exclude

test "the lots in a plan's open list add up to its figures, whatever happens meanwhile" (
  is_one_grade: Bool,
  steps: List<PlanStep>,
) {
  var state = App.marked([("21/25", 2500), ("U15", 900)], offers, Window { columns: 120, rows: 60 })
  state.press("T{if is_one_grade { "vv" } else { "^^^^" }}!")
  for step in steps {
    match step {
      :print(row) => state.print(Listed { ..row, lot: row.lot % 6 }.row())
      :up => state.press("^")
      :down => state.press("v")
      :exclude => state.press("x")
    }

    [title, figures, ..] = state.frame()
        .text()
        .lines()
        .map(line => line.words().map(word => Text(word))) else {
      panic("the list is open")
    }

    listed = state.list().map(line => line.words().map(word => Text(word)))
    taken = listed.filter(row => row.size >= 5 and row[2..5].all(cell => cell[0].is_digit()))
    expect Set.of(listed.map(row => copy row[0])).size == listed.size
    expect title[if is_one_grade { 2 } else { 1 }] == "{taken.size}"
    expect taken.sum(row => amount(row[2]).units) == amount(figures[1]).units
    expect taken.sum(row => amount(row[4]).units) == amount(figures[6]).units
  }
}

test "w on a grade or its buy line sets the want, and Backspace corrects it" {
  var state = App.marked()
  state.press("Tvv")
  expect state.says("w set the weight")

  state.press("w1,5x{each("\u{7f}", "\u{8}")}00")
  expect state.says("Weight wanted of 21/25:") and state.shows("> 1,500")
  expect state.frame().cursor == (90, 23) and not state.says("buy")

  state.press("!")
  expect state.says("buy 2 1,500.00 4.2500") and state.margin() == "$++$"

  state.press("{each("", "v")}w1,750!")
  expect state.says("Plan 2 1,750.00 4.2500") and state.take_outbox().to_program.is_empty()
}

test "a weight that's refused or canceled leaves the plan as it was" {
  var state = App.marked([("21/25", 1500)])
  (typed, is_refused) =
    each((each("0!", "-5!", "1,50!", "ten!", " !"), true), (each("", "9"), false))
  state.press("Tvvw{typed}")
  expect state.says("isn't a weight above zero") == is_refused

  state.press(each("E", "T"))
  expect state.says("buy 2 1,500.00 4.2500") and not state.says("Weight wanted")
  expect state.take_outbox().to_program.is_empty()
}

test "w and Enter removes the want, and leaves its grade chosen" {
  var state = App.marked([("21/25", 1500)])
  state.press("Tvv{each("", "v")}w!")
  expect not state.says("buy") and not state.says("Plan") and state.margin() == "++++"

  state.press("!")
  expect state.says("21/25: 3 lots") and state.take_outbox().to_program.is_empty()
}

test "w does nothing on a line that isn't a grade's" {
  var state = App.marked([("21/25", 1500)])
  state.press("T{each("", "^", "^^", "^^^", "^^^^")}")
  before = state.frame().text()
  state.press("w")
  expect state.frame().text() == before and state.take_outbox().to_program.is_empty()
}

test "the prompt shows in a narrow window, and keeps the end of a long answer in view" {
  var state = App.marked()
  state.resize(Window { columns: 80, rows: each(24, 25) }, Clock.monotonic())
  state.press("Tvw{"é".repeat(50)}123")
  expect state.says("Weight wanted of U15:") and state.says("> …é") and state.says("é123")
}

// The numbers of the lots in the open list.
fn App.numbers(self) -> Text { @list().map(line => Text(line.cut(' ').0)).join(" ") }

test "r drops the lots that aren't on the screen, and they count again when they're drawn" {
  var state = App.marked()
  for page in [1, 0] { state.turn_to(pages_with_choices[page]) }
  before = state.frame().text()
  expect state.says("All 7 3,900.50 4.5576") and state.says("Flagged 1")

  state.press("Tr")
  expect state.says("All 4 2,900.00 4.9707") and state.says("Flagged 0") and state.says("r recount")

  state.press("!")
  expect state.numbers() == "L-1001 L-1002 L-1003 L-1004"

  state.press("T")
  for page in [1, 0] { state.turn_to(pages_with_choices[page]) }
  expect state.frame().text() == before and state.says("Changed 0")
  expect state.take_outbox().to_program.is_empty()
}

test "a lot that has been sold leaves the plan and the printout" {
  var state = App.marked([("21/25", 1500)])
  for page in [1, 0] { state.turn_to(pages_with_choices[page]) }
  expect state.says("buy 2 1,500.00 4.1900")

  state.press("TrE")
  state.turn_to(pages_with_choices[1].replace("{pages_with_choices[1].lines()[1]}\n", ""))
  expect state.says("All 6 3,300.00 4.6409") and state.says("buy 2 1,500.00 4.2500")
  expect not state.parting_text().contains("L-1005")
  expect state.parting_text().ends_with("""
    Plan: 2 lots
    Lot     Grade    Weight  Price      Cost  Note
    L-1001  21/25  1,250.00   4.25  5,312.50
      L-1001    Bahia Azul    21/25    1,250.00        4.25
    L-1004  21/25    250.00   4.25  1,062.50  part of 500.00
      L-1004    Delta Farms   21/25      500.00        4.25
    """)
}

test "a recount keeps the flagged lots that are on the screen, and may leave the plan short" {
  var state = App.marked([("21/25", 1500)])
  state.turn_to(pages_with_choices[1])
  state.press("TrE")
  expect state.says("All 3 1,000.50 3.3604") and state.says("Flagged 1")
  expect state.says("buy 1 600.50 4.1000") and state.says("short 899.50")
  expect state.margin() == "$+!+"
}

test "a changed lot stays changed on the screen, and isn't once it has been dropped" {
  var state = App.marked()
  state.turn_to(pages_with_choices[0].replace("4.45", "4.50"))
  state.press("TrE")
  expect state.says("Changed 1") and state.margin() == "++*+"

  state.turn_to(pages_with_choices[1])
  state.press("TrE")
  expect state.says("Changed 0")

  state.turn_to(pages_with_choices[0].replace("4.45", "4.60"))
  expect state.margin() == "++++" and state.says("Changed 0")
  expect state.says("All 7 3,900.50 4.5865")
}

test "at equal prices, a dropped lot was first seen when it was drawn again" {
  var state = App.marked([("21/25", 400)])
  expect state.margin() == "$+++"

  state.turn_to([0, 3, 4].map(at => Text(pages_with_choices[0].lines()[at])).join("\n"))
  state.press("TrE")
  state.turn_to(pages_with_choices[0])
  expect state.margin() == "+++$"

  state.press("Tvvv!")
  expect state.list() == ["L-1004 21/25 400.00 4.25 1,700.00 part of 500.00"]
}

const menu = "PURCHASING\n1. Offers\n2. Orders"

test "a recount at a menu drops every lot, and keeps the columns and the wants" {
  var state = App.marked([("21/25", 1500)])
  state.turn_to(menu)
  state.press("TrE")
  expect state.says("All 0 0.00 -") and state.says("short 1,500.00")

  state.turn_to(pages_with_choices[0])
  expect state.says("All 4 2,900.00 4.9707") and state.says("buy 2 1,500.00 4.2500")
}

test "r goes to the program while I browse, and recounts nothing in a list or at the prompt" {
  var state = App.marked()
  state.turn_to(pages_with_choices[1])
  state.press("r{each("T!rE", "TvwrE", "TmrE")}")
  expect state.says("All 7 ") and state.take_outbox().to_program == "r"
}

// L-1001 has changed and is excluded, and has been dropped by a recount on the second page.
fn App.with_dropped_exclusion() -> App {
  var state = App.marked([("21/25", 1500)])
  state.turn_to(pages_with_choices[0].replace("1,250.00", "1,200.00"))
  state.press("T!xT")
  state.turn_to(pages_with_choices[1])
  state.press("TrE")
  state
}

test "a dropped lot that I excluded is still excluded when it's drawn again" {
  var state = App.with_dropped_exclusion()
  expect state.says("Excluded 1") and state.says("Changed 0")

  state.turn_to(pages_with_choices[0])
  expect state.margin() == "x+$$" and state.says("All 6 2,650.50")
  expect state.says("Excluded 1") and state.says("Changed 0")
}

test "a dropped lot that I put back doesn't count until it's drawn again" {
  var state = App.with_dropped_exclusion()
  state.press("T^!")
  expect state.list() == ["L-1001 21/25 1,200.00 4.25 5,100.00 excluded, dropped"]

  state.press("xT")
  expect state.says("All 3 1,000.50") and state.says("short 899.50") and state.says("Excluded 0")

  state.turn_to(pages_with_choices[0])
  expect state.margin() == "$+++" and state.says("All 7 3,900.50") and state.says("Changed 0")
}

test "a dropped lot's row that comes back into view without being drawn is marked as not counting" {
  var state = App.marked()
  state.press("T!x{each("", "x")}T")
  state.print("\u{1b}[?1049h{menu}")
  state.press("TrE")
  state.print("\u{1b}[?1049l")
  expect state.margin() == "~~~~" and state.says("All 0 ")
}

fn App.has_first_plan(self) -> Bool {
  @says("All 4 2,900.00 4.9707") and @says("buy 2 1,500.00 4.2500") and @says("Changed 0")
}

test "marking again forgets my exclusions, and Tab chooses a column as the right arrow does" {
  var state = App.marked([("21/25", 1500)])
  state.press("T!xE")
  expect state.says("All 3 1,650.00 5.5167") and state.says("short 250.00")

  state.press("m{marking_keys.replace(">", "\t")}")
  expect state.has_first_plan() and state.says("Excluded 0")
}

test "an excluded lot that loses its price is flagged too, and stays so when it's put back" {
  var state = App.marked([("21/25", 1500)])
  state.press("T!vxT")
  state.turn_to(pages_with_choices[0].replace("9.10", "CALL"))
  expect state.says("All 3 2,500.00 4.3100") and state.says("Flagged 1")
  expect state.says("Excluded 1") and state.margin() == "$x+$"

  state.press("T^!")
  expect state.list() == ["L-1002 excluded, price is unreadable"]

  state.press("xT")
  expect state.says("All 3 2,500.00 4.3100") and state.says("Flagged 1")
  expect state.says("Excluded 0") and state.margin() == "$!+$"
}

test "a weight in another unit is flagged, once the marked unit has been joined to its column" {
  rows = pages_with_choices[0].lines()[1..5].map(row => "{row[..41]} lb{row[44..]}")
  page = "{pages_with_choices[0].lines()[0]}\n{rows.join("\n")}"
  var state = App.marked([("21/25", 1500)], page, keys: "!>>>+!>!<<!")
  expect state.has_first_plan() and state.says("Flagged 0")

  state.print("L-1005    Marisol       21/25      600.50 kg     4.10\n")
  expect state.has_first_plan() and state.says("Flagged 1") and state.margin() == "$++$!"
}

test "a lot whose suffix has marks in it doesn't replace the lot that it's from" {
  var state = App.marked([("21/25", 1500)], page_for_suffixes)
  name = "L-1001 {each("(B)", "#2", "/2", "-B")}"
  rows = page_for_suffixes.lines()[..2].join("\n")
  state.turn_to("{rows}\n{name.pad_end(12)}Bahia Azul    21/25      200.00        3.00")
  expect state.has_first_plan() and state.says("Flagged 1")

  state.press("T^^!")
  expect state.says("Flagged: 1 lot") and state.list()[0].starts_with("{name} ")
}

test "a mark after a lot number doesn't make it another lot" {
  var state = App.marked([("21/25", 1500)], page_for_suffixes)
  state.turn_to(
    "{page_for_suffixes.lines()[0]}\nL-1001 *    Bahia Azul    21/25    1,250.00        4.20"
  )
  expect state.says("All 4 2,900.00 4.9491") and state.says("Changed 1") and state.says("Flagged 0")
}

test "Extra Large isn't bought as Large" {
  var state = App.marked([("Large", 1500)], named_grades)
  state.print("L-1005    Marisol       Extra Large      600.50        4.10\n")
  expect state.says("Extra Large 1 600.50 4.1000") and state.says("Large 3 2,500.00 4.3100")
  expect state.says("buy 2 1,500.00 4.2500") and state.says("Flagged 0")
}

test "Extra Large is a grade if it's there at the marking, once its two columns are joined" {
  page = "{named_grades}\nL-1005    Marisol       Extra Large      600.50        4.10"
  state = App.marked([("Large", 1500)], page, keys: "!>>>>!>!<<<+!")
  expect state.says("Extra Large 1 600.50 4.1000") and state.says("Large 3 2,500.00 4.3100")
  expect state.says("buy 2 1,500.00 4.2500") and state.says("Flagged 0")
}

test "neither a supplier's name that runs on nor a mark is part of a grade" {
  var state = App.marked([("Large", 1500)], named_grades)
  supplier = each("Marisol Seafood Inc", "Marisol           *")
  state.print("L-1005    {supplier} Large      600.50        4.10\n")
  expect state.says("Large 4 3,100.50 4.2693")
}

const first_heading = "LOT       SUPPLIER      GRADE      WEIGHT       PRICE"
const next_row = "L-1005    Marisol       21/25      600.50        4.10"
const first_prices: [Str; 4] = ["4.25", "9.10", "4.45", "4.25"]
const freight_prices: [Str; 4] = ["0.30", "0.35", "0.20", "0.10"]

// The lots of the first of `pages_with_choices`.
fn four_lots(heading: Str, prices: [Str; 4] = first_prices) -> Text {
  rows = List.filled_by(4, at => "{pages_with_choices[0].lines()[at + 1][..49]}{prices[at]}")
  "{heading}\n{rows.join("\n")}"
}

fn App.expect_next_page(edit self, heading: Str) {
  @turn_to("{heading}\n{next_row}")
  expect @says("All 5 3,500.50 4.8213") and @says("buy 2 1,500.00 4.1900")
  expect not @says("the headings differ")
}

// Marks the four lots under `heading`, and goes to another table and then to the next page.
fn expect_told_apart(heading: Str, other_table: Str) {
  var state = App.marked([("21/25", 1500)], four_lots(heading))
  state.turn_to(other_table)
  expect state.has_first_plan() and state.says("Flagged 0") and state.says("the headings differ")
  state.expect_next_page(heading)
}

test "prices in another currency don't replace mine" {
  (own, other) = each(("USD PRICE", "EUR PRICE"), ("  PRICE $", "  PRICE €"))
  expect_told_apart(
    first_heading.replace("    PRICE", own),
    four_lots(first_heading.replace("    PRICE", other), ["3.90", "8.35", "4.08", "3.90"]),
  )
}

test "duty doesn't replace my prices, if the titles are set to the left" {
  heading = "LOT       SUPPLIER      GRADE  WEIGHT      PRICE"
  expect_told_apart(heading, four_lots(heading.replace("PRICE", "DUTY"), freight_prices))
}

test "a title that shows the sort is still mine" {
  titles = ["     PRICE", "PRICE desc", " PRICE asc", "   ▼ PRICE"]
  var state =
    App.marked([("21/25", 1500)], four_lots(first_heading.replace(titles[0], each(titles))))
  state.expect_next_page(first_heading.replace(titles[0], each(titles)))
}

test "my own orders aren't offers" {
  expect_told_apart(first_heading, """
    ORDER     SUPPLIER      GRADE     ORDERED        PAID
    PO-7781   Marisol       21/25    2,000.00        3.10
    """)
}

const freight_heading = first_heading.replace("  PRICE", "FREIGHT")

test "freight doesn't replace my prices, though its first title is another" {
  heading = freight_heading.replace("LOT   ", "LOT NO")
  expect_told_apart(first_heading, four_lots(heading, freight_prices))
}

test "a narrow window's last line has the figures, after any warning" {
  var state = App.marked([("21/25", 1500)], window: Window { columns: 80, rows: 25 })
  expect state.frame().text().lines()[24] == "Lots 4  Flagged 0  Weight 2,900.00  Avg 4.9707"

  state.turn_to(four_lots(freight_heading, freight_prices))
  expect state.frame().text().lines()[24]
    == "Not counting: the headings differ  Lots 4  Flagged 0  Weight 2,900.00  Avg 4.97…"
}

const terms = "Supplier: Marisol       Origin: Mexico    Terms: FOB"

test "a line above or below my heading doesn't make it another" {
  above = "Offers, page 1                                  10:41"
  (own, next) = each(
    (
      "{above}\n{first_heading}",
      "{above.replace("page 1", "page 2").replace(":41", ":42")}\n{first_heading}",
    ),
    (Text(first_heading), "{first_heading}\n{terms}"),
  )

  var state = App.marked([("21/25", 1500)], four_lots(own))
  state.expect_next_page(next)
}

test "freight doesn't replace my prices, if the heading has two lines" {
  second = "NO.       NAME          SIZE           LB      USD/LB"
  expect_told_apart(
    "{first_heading}\n{second}",
    four_lots("{freight_heading}\n{second}", freight_prices),
  )
}

test "freight doesn't replace my prices, if the first row at the marking was a sold lot's" {
  sold = "L-1000    Marisol       U15          SOLD        SOLD"
  var state = App.marked([("21/25", 1500)], four_lots("{first_heading}\n{sold}"))
  expect state.says("Flagged 1")

  state.turn_to(four_lots(freight_heading, freight_prices))
  expect state.has_first_plan() and state.says("Flagged 1") and state.says("the headings differ")

  state.expect_next_page(first_heading)
  expect state.says("Flagged 1")
}

test "of two tables on the screen, mine is the one that I mark in" {
  var state = App(usual_config, usual_window)
  state.turn_to("{four_lots(freight_heading, freight_prices)}\n\n{four_lots(first_heading)}")
  state.press("T{"v".repeat(6)}{marking_keys}")
  expect state.says("All 4 2,900.00 4.9707") and state.says("Changed 0")
}

test "a recount keeps the lots just if both lines of their heading are mine" {
  second = "                                       LB         USD"
  var state = App.marked(page: four_lots("{first_heading}\n{second}"))
  is_own = each(true, false)
  state.turn_to(
    four_lots("{first_heading}\n{second.replace("USD", if is_own { "USD" } else { "EUR" })}")
  )
  state.press("TrE")
  expect state.says(if is_own { "All 4 " } else { "All 0 " })
}
