import ./samples { offers, offers_layout }

fn marking_of(text: Str, separators: Separators = Separators {}) -> Marking {
  var shown = Screen(80, 12)
  _ = shown.push(text.replace("\n", "\r\n"), (_, _) => {})
  Marking(shown, separators)
}

table key_for(char: Char) -> tui.Key {
  '<'  => :left
  '>'  => :right
  '^'  => :up
  'v'  => :down
  '!'  => :enter
  '-'  => :backspace
  else => :char('+')
}

fn Marking.press(edit self, keys: Str) -> Marks? {
  for char in keys.chars {
    if @handle_key(key_for(char)) is some(marked) { return marked.marks }
  }

  none
}

fn Marking.shows(self, expected: Str) -> Bool {
  var frame = Frame.new((80, 12))
  @draw(edit frame)
  frame.text().contains(expected)
}

test "the four columns are marked in turn, and a mark can be undone" {
  var marking = marking_of(offers)
  expect marking.shows("Mark the lot number (1 of 4)")
  expect marking.press("!!") is none and marking.shows("marked already")
  expect marking.press(">!-v>>!>!") is none and marking.shows("Mark the size grade")
  expect marking.press("<<!") == offers_layout().marks
}

test "numbers with other separators are refused" {
  var marking = marking_of(offers, Separators { thousands: :point, decimal: :comma })
  expect marking.press("!>>>!>!<<!") is none
  expect marking.shows("Mark the weight") and marking.shows("such as 1.234,50")
}

test "a unit can be joined to its number" {
  var marking = marking_of("101  850 lb  4.25  U15\n102  900 kg  3.80  U12")
  expect marking.press("!>+!>!>!")?.weight == Span { start: 5, end: 11 }
}

test "there's nothing to mark on a menu" {
  var marking = marking_of("1. Offers\n2. Quit")
  expect marking.press("^!>+v!-") is none and marking.shows("no list of lots")
}
