// Finds where a program's escape sequences end, and which of them change what's on the screen.
// It's tui.Pane that carries them out.

pub type Command =
  | ends_line  // A line feed or the like.
  | returns    // Goes to the start of the cursor's row.
  | moves_cursor
  | erases_rest   // Erases from the cursor to the end of its row.
  | edits_row     // Erases, inserts or deletes within the cursor's row.
  | repeats       // Writes the last character again.
  | moves_rows    // Scrolls, inserts or deletes rows.
  | erases_below  // Erases from the cursor to the end of the screen.
  | wipes         // Clears the screen, or changes to the other one.
  | sets_origin   // Makes positions count from the top of the scrolling region.
  | rings_bell
  | other

// What a byte turned out to be. A control character takes effect even in the middle of a sequence.
pub type Token = text | control(Command) | unfinished | sequence(Command)

type State = ground | escape | intermediate | parameters | string

pub type Scanner { state: State = :ground, arguments: Text = "" }

const bell = 0x07
const escape = 0x1b

// Longer arguments are dropped, since no sequence that matters here has them.
const max_argument_bytes = 64

pub fn Scanner.new() -> Scanner { Scanner {} }

pub fn Scanner.push(edit self, byte: u8) -> Token {
  if byte == escape { return @enter(:escape) }
  if byte is 0x18 | 0x1a { return @finish(:other) }  // These cancel a sequence.

  match @state {
    :ground => if is_control(byte) { :control(control(byte)) } else { :text }
    :string => if byte == bell { @finish(:other) } else { :unfinished }
    :escape | :intermediate | :parameters => @continue_sequence(byte)
  }
}

pub fn is_control(byte: u8) -> Bool { byte < ' ' or byte == 0x7f }

fn Scanner.continue_sequence(edit self, byte: u8) -> Token {
  if is_control(byte) { return :control(control(byte)) }
  if byte >= 0x80 {
    @state = :ground
    return :text
  }

  match (@state, byte) {
    (:parameters, '@'..='~') => @finish(sequence(byte, @arguments))
    (:parameters, _) => {
      if @arguments.size < max_argument_bytes { @arguments.push(byte) }
      :unfinished
    }
    (_, ' '..='/') => @enter(:intermediate)
    (:escape, '[') => @enter(:parameters)
    (:escape, ']' | 'P' | 'X' | '^' | '_') => @enter(:string)
    (:escape, 'D' | 'E') => @finish(:ends_line)
    (:escape, 'M') => @finish(:moves_rows)
    (:escape, 'c') => @finish(:wipes)
    else => @finish(:other)
  }
}

fn Scanner.enter(edit self, state: State) -> Token {
  @state = state
  @arguments.clear()
  :unfinished
}

fn Scanner.finish(edit self, command: Command) -> Token {
  @state = :ground
  :sequence(command)
}

table control(byte: u8) -> Command {
  0x0a..=0x0c => :ends_line
  0x0d        => :returns
  0x08..=0x09 => :moves_cursor
  0x07        => :rings_bell
  else        => :other
}

// Classifies ESC [ arguments last.
fn sequence(last: u8, arguments: Str) -> Command {
  is_default = arguments is "" | "0"
  match last {
    'A'..='H' | '`' | 'd' | 'f' => :moves_cursor
    'K' => if is_default { :erases_rest } else { :edits_row }
    'X' | 'P' | '@' => :edits_row
    'b' => :repeats
    'L' | 'M' | 'S' | 'T' => :moves_rows
    'J' if is_default => :erases_below
    'J' if arguments == "1" => :edits_row
    'J' if arguments == "2" => :wipes
    'h' | 'l' if ["47", "1047", "1049"].any(mode => has_mode(arguments, mode)) => :wipes
    'h' if has_mode(arguments, "6") => :sets_origin
    else => :other
  }
}

fn has_mode(arguments: Str, mode: Str) -> Bool {
  arguments.strip_prefix("?") is some(modes) and modes.split(';').has(mode)
}
