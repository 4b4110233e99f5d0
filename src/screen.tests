fn Screen.feed(edit self, output: [u8]) -> (List<Event>, Effects) {
  var events = List<Event>()
  effects = @push(output, (event, _) => events.push(event))
  (events, effects)
}

// The rows that are reported on a screen of 10 by 3. A ^ stands for Escape.
fn reported(output: Str) -> Text {
  var shown = Screen(10, 3)
  events = shown.feed(output.replace("^", "\u{1b}")).0
    .filter(event => event is not :went_back(_) | :parked)
  events.map(event => if event is :left(visit) { visit.after } else { "(wiped)" }).join(",")
}

test reported {
  "^Pq\u{7}a\n"                   => "a"
  "a^[1\n;2Hx\n"                  => "a,ax"
  "a\r\nb\r\nc\r\nd\r\ne"         => "a,b,c,d"
  "ab^[1mc^[1;6Hd\re"             => ""
  "ab^[1;6Hd^[2;1H"               => "ab   d"
  "^[?25la^[2Hb^[3H"              => "a,b"
  "a^[H^Mb^[H^[Lc^[2J"            => "a,b,c,(wiped)"
  "^[?1049ha^[H^[Jb^[?1049l"      => "(wiped),a,(wiped),b,(wiped)"
  "^[3H0123456789abcdefghijk\n"   => "0123456789,abcdefghij,k"
  "012345678中\n"                 => "012345678,中"
  "^[1;2r^[2Ha\r\nb\r\nc\r\n"     => "a,b,c"
  "top^[2;3r^[?6ha\r\nb\r\nc\r\n" => "top,a,b,c"
  "a^]0;ti\ntle\u{7}b^Pq\n^\\c\n" => "abc"
  "0^[3b^(0x^(B\n"                => "0000│"
  "abcd\n^[1;3H^[K\n^[H^[P\n"     => "abcd,ab,b"
}

test "a row is reported with the screen that it was drawn on, however soon that goes" {
  var shown = Screen(10, 3), seen = List<Text>()
  output = "a\r\nb\r\nc{each("\n", "^[2J", "^[?1049h", "^[S", "^[Hd")}".replace("^", "\u{1b}")
  _ = shown.push(output, (event, so_far) => if event is :left(_) {
    seen.push(so_far.lines().map(line => copy line.text).join(""))
  })

  expect seen == ["a", "ab", "abc"]
}

test "the program's questions are answered, and its bell is passed on" {
  var shown = Screen(10, 3)
  expect shown.feed("ab\u{1b}[6n\u{7}").1 == Effects { replies: "\u{1b}[1;3R", rings_bell: true }
}

const pieces =
  "a 12345 é 中 \u{301} \r \n \t \u{8} \u{7} \u{18} ^ ^[ ^] ^P ^\\ ^( ^k ^[2;9H ^[K ^[J"
    + " ^[2J ^M ^[L ^[2P ^[9b ^7 ^8 ^c ^[2;3r ^[?6h ^[?7l ^[?1049h ^[?1049l ^[6n ^[4h ^[7m"

fn known_piece(index: u8) -> Text {
  all = pieces.split(' ').list()
  all[index % all.size].replace("^", "\u{1b}")
}

// Each bad byte gets a column, where a pane by itself gives one to some runs of them.
fn with_bad_bytes_replaced(bytes: [u8]) -> Text {
  if bytes.is_empty() { return "" }
  for size in 1..=min(4, bytes.size) {
    if bytes[..size].utf8() is some(text) { return text + with_bad_bytes_replaced(bytes[size..]) }
  }

  "\u{fffd}" + with_bad_bytes_replaced(bytes[1..])
}

type Piece = known(u8) | raw(u8)

test "following the cursor leaves the screen as it is, however output is split" (
  drawn: List<Piece>,
) {
  var output = List<u8>()
  for piece in drawn {
    match piece {
      :known(index) => output.extend(known_piece(index))
      :raw(byte) => output.push(byte)
    }
  }

  // Bytes that may begin a character are only shown once something follows them.
  output.push('.')

  var plain = tui.Pane.new(10, 3, 0), whole = Screen(10, 3), split = Screen(10, 3)
  (events, effects) = whole.feed(output)
  expect effects.replies == plain.push(with_bad_bytes_replaced(output))
  expect output.flat_map(byte => split.feed([byte]).0) == events
  expect whole.pane.frame(0).runs() == plain.frame(0).runs()
  expect split.pane.frame(0).runs() == plain.frame(0).runs()
}

test "any size can be changed to at any point" (steps: List<(u8, u8, u8)>) {
  var shown = Screen(10, 3)
  for (index, columns, rows) in steps {
    _ = shown.feed(known_piece(index))
    shown.resize(columns % 12 + 1, rows % 4 + 1)
    expect shown.cursor.row < shown.lines().size
  }
}

test "a repeat that wraps ends its row, even if it comes a byte at a time" {
  var shown = Screen(10, 3)
  events = "123450\u{1b}[9b".bytes.flat_map(byte => shown.feed([byte]).0)
  expect events is [:left(visit)] and visit.after == "123450…"
}

test "bytes that aren't UTF-8 are in the row before it's reported" {
  var shown = Screen(10, 3)
  events = shown.feed([0xe0, 0xa0, 0xc2, '\n']).0
  expect events is [:left(visit)] and visit.after == "\u{fffd}".repeat(3)
}
