// Screens that several modules' tests share. The same keys mark the columns of them all.
import ./columns
import ./layout { Layout, Marks }
import ./lines { Line }
import ./numbers { Separators }

// A whole screen, with a title, a rule and a total, for the lines around a list that aren't lots.
pub const offers = """
  DAILY OFFERS 2027-01-08                 Page 1 of 3
  LOT     SUPPLIER       GRADE     WEIGHT    PRICE
  ------  -------------  -----  ---------  -------
  L-1001  Bahía Azul     21/25   1,250.00     4.25
  L-1002  Gulf Pride     26/30     800.50     3.80
  L-1003  Santa Rosa Co  U15    12,000.00    11.10
  L-1004  Delta          21/25     750.00     4.45
  TOTAL                         14,800.50
  """

// Use this one unless a test needs more. It has no footer, so the cursor can go on to a fourth row.
pub const plain_page = """
  LOT     SUPPLIER        GRADE      WEIGHT   PRICE
  L-1001  Bahia Azul      21/25    1,250.00    4.25
  L-1002  Marisol         U15        400.00    9.10
  L-1003  Gulf Pride      21/25      750.00    4.45
  """

pub const next_plain_page = """
  LOT     SUPPLIER        GRADE      WEIGHT   PRICE
  L-1004  Marisol         U15        100.00    9.00
  L-1005  Delta Farms     26/30      100.00    4.00
  L-1006  Marisol         U15        100.00    9.00
  """

// Use these to put a box or a stray word between the columns, or to turn pages that have a footer.
pub const pages_with_gaps: [Str; 3] = [
  """
    LOT       SUPPLIER      GRADE      WEIGHT       PRICE
    L-1001    Bahia Azul    21/25    1,250.00        4.25
    L-1002    Marisol       U15        400.00        9.10
    L-1003    Gulf Pride    21/25      750.00        4.45
    Page 1
    """,
  """
    LOT       SUPPLIER      GRADE      WEIGHT       PRICE
    L-1004    Marisol       U15        100.00        9.00
    L-1005    Delta Farms   26/30      100.00        4.00
    L-1006    Marisol       21/25      100.00        4.25
    Page 2
    """,
  """
    LOT       SUPPLIER      GRADE      WEIGHT       PRICE
    L-1007    Gulf Pride    21/25      200.00        4.50
    L-1008    Marisol       U15        100.00        9.00
    L-1009    Bahia Azul    26/30      100.00        4.00
    Page 3
    """,
]

// Use these to give a plan choices: two lots at one price, a cheaper one, a free one and a flagged
// one.
pub const pages_with_choices: [Str; 2] = [
  """
    LOT       SUPPLIER      GRADE      WEIGHT       PRICE
    L-1001    Bahia Azul    21/25    1,250.00        4.25
    L-1002    Marisol       U15        400.00        9.10
    L-1003    Gulf Pride    21/25      750.00        4.45
    L-1004    Delta Farms   21/25      500.00        4.25
    Page 1
    """,
  """
    LOT       SUPPLIER      GRADE      WEIGHT       PRICE
    L-1005    Marisol       21/25      600.50        4.10
    L-1006    Delta Farms   21/25      300.00        0.00
    L-1007    Gulf Pride    21/25    ********        3.90
    L-1008    Bahia Azul    U15        100.00        9.00
    Page 2
    """,
]

// The first of those, with room after its lot numbers for a suffix of three characters.
pub const page_for_suffixes = """
  LOT         SUPPLIER      GRADE      WEIGHT       PRICE
  L-1001      Bahia Azul    21/25    1,250.00        4.25
  L-1002      Marisol       U15        400.00        9.10
  L-1003      Gulf Pride    21/25      750.00        4.45
  L-1004      Delta Farms   21/25      500.00        4.25
  """

// Its grades are set to the right, but are all as wide, and so don't show it.
pub const named_grades = """
  LOT       SUPPLIER            GRADE      WEIGHT       PRICE
  L-1001    Bahia Azul          Large    1,250.00        4.25
  L-1002    Marisol             Jumbo      400.00        9.10
  L-1003    Gulf Pride          Large      750.00        4.45
  L-1004    Delta Farms         Large      500.00        4.25
  """

pub fn screen_of(text: Str) -> List<Line> { text.lines().map(line => Line(line, 80)) }

// `marked` numbers the columns of the lot, weight, price and grade.
pub fn layout_of(text: Str, marked: [Int; 4], separators: Separators = Separators {}) -> Layout {
  screen = screen_of(text)
  sample = columns.likeliest_row(screen) else panic("there are rows")
  found = columns.infer(screen, sample, separators)
  spans = marked.map(column => found.columns[column])
  marks = Marks { lot: spans[0], weight: spans[1], price: spans[2], grade: spans[3] }
  Layout.learn(screen, found, marks, separators)
}

pub fn offers_layout() -> Layout {
  layout_of(offers, [0, 3, 4, 2]) catch _ { panic("they fit") }
}

// What a terminal sends for keys written as: T for Ctrl-T, < > ^ v for arrows, ! for Enter and E
// for Escape.
pub fn typed(keys: Str) -> Text { keys.char_list().map(key_bytes).join("") }

fn key_bytes(key: Char) -> Text {
  match key {
    'T' => "\u{14}"
    '^' => "\u{1b}[A"
    'v' => "\u{1b}[B"
    '>' => "\u{1b}[C"
    '<' => "\u{1b}[D"
    '!' => "\r"
    'E' => "\u{1b}"
    else => "{key}"
  }
}

// The keys that mark the lot, weight, price and grade.
pub const marking_keys = "!>>>!>!<<!"
