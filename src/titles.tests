import ./samples { screen_of }

const rows = """
  L-1001    Bahia Azul    21/25    1,250.00 lb    $     4.25
  L-1002    Gulf Pride    U15        400.00 lb    $     9.10
  """

// The names of the lot, weight, price and grade.
fn names(heading: Str) -> Text {
  peers = screen_of(rows)
  spans = [(0, 6), (10, 20), (24, 29), (33, 41), (42, 44), (48, 49), (54, 58)].map(
    ((start, end)) => Span { start, end }
  )
  grid =
    Grid(spans, peers, Marks { lot: spans[0], weight: spans[3], price: spans[6], grade: spans[2] })
  found = grid.titles(Line(heading, 80)) else return "no titles"
  grid.marked.columns().map(column => copy found[column].name).join("|")
}

test names {
  "LOT       SUPPLIER      GRADE         WEIGHT    PRICE"               => "lot|weight|price|grade"
  "LOT NO.   SUPPLIER SIZE GRADE NET WEIGHT  USD PRICE (desc)"          => "lot no|net weight|usd price|grade"
  "LOT #     SOLD BY  SIZE GRADE      WEIGHT ▲     USD  PRICE"          => "lot #|weight|usd price|size grade"
  "LOT       SUPPLIER      GRADE      WEIGHT   €/LB       v      10:41" => "lot|weight|€ lb|grade"
  "                                       LB    USD"                    => "|lb|usd|"
  "------    ----------    -----    -----------    ----------"          => "no titles"
}

fn is_same(marked: Str, drawn: Str) -> Bool {
  [first, second] = [marked, drawn].map(text => Title {
    word: Line(text, 80).phrases().first(),
    name: name_of(text),
    is_cut: has_clip_mark(text),
  }) else panic("there are two")

  first.may_be(second)
}

test is_same {
  "PRICE", "Price"             => true
  "USD PRICE", "…D PRICE"      => true
  "USD PRICE", "…R PRICE"      => false
  "PRICE", "PRI"               => true
  "PRICE/KG", "PRICE…"         => true
  "PRICE", "PRICE de…"         => true
  "PRICE", "PRICE (A)"         => true
  "PRICEv", "PRICE^"           => true
  "PRICE ascending", "v PRICE" => true
  "PRICE", ""                  => false
  "PRICE", "PRICE B"           => false
  "PRICE", "PRICE EU…"         => false
  "PRICE/KG", "PRICE"          => false
  "PRICE 2026", "PRICE 2027"   => false
  "$/LB", "€/LB"               => false
}
