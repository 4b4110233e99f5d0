// The purchasing program's screen. It follows the cursor as the program draws, and reports each row
// as the cursor leaves it, or goes back along it. So it misses no row, however quickly that goes
// by, and it makes no difference how the output was split into reads.
import extra/tui
import ./escapes { Command, Scanner, is_control }
import ./lines { Line, Span }

// One stay of the cursor in a row that it changed. `before` and `after` are the row's text.
// `drawn` runs from where the first change began to where the last one ended. `next_row` is where
// the cursor jumped to, if that's how it left. `skipped_to` is where it moved to along the row, if
// it went further right after the last change. `parked` is where it may have waited since then.
pub data Visit {
  row: Int,
  before: Text,
  after: Text = "",
  drawn: Span,
  ends_line: Bool = false,
  next_row: Int? = none,
  skipped_to: Int? = none,
  parked: Cursor? = none,
}

// `parked` means that the cursor was put where it is, and is about to move with nothing drawn
// there.
pub type Event = left(Visit) | went_back(Visit) | parked | wiped(from_row: Int)

// `replies` answer the program's questions about its terminal.
pub data Effects { replies: Text = "", rings_bell: Bool = false }

pub data Cursor { row: Int = 0, column: Int = 0 }

// `visit` is the one in progress, which is always in the cursor's row. `partial` is the start of a
// character whose other bytes haven't come yet, and `sequence` is the same of an escape sequence.
pub type Screen {
  pub readonly pane: tui.Pane,
  pub readonly cursor: Cursor = Cursor {},
  scanner: Scanner = Scanner(),
  visit: Visit? = none,
  partial: List<u8> = [],
  sequence: List<u8> = [],
  has_set_origin: Bool = false,
  has_just_moved: Bool = false,
  effects: Effects = Effects {},
}

// A longer sequence, such as a picture, is passed to the pane in pieces.
const max_held_bytes = 4096

pub fn Screen.new(columns: tui.Dimension, rows: tui.Dimension) -> Screen {
  Screen { pane: tui.Pane.new(columns, rows, 0) }
}

pub fn Screen.text(self, row: Int) -> Text {
  var text = ""
  for run in @pane.row(@pane.lines_scrolled + row) { text.add(run.text) }
  text.trim_end()
}

pub fn Screen.lines(self) -> List<Line> {
  List.filled_by(@pane.rows, row => Line(@text(row), @pane.columns))
}

// The visit to the row that the cursor is still in, so far.
pub fn Screen.open_visit(self) -> Visit? {
  visit = try @visit
  Visit { ..visit, after: @text(visit.row) }
}

// Ends that visit early. Any more drawing in the row begins another.
pub fn Screen.end_visit(edit self) { @visit = none }

pub fn Screen.resize(edit self, columns: tui.Dimension, rows: tui.Dimension) {
  if (columns, rows) == (@pane.columns, @pane.rows) { return }

  // The pane wraps its lines again, so the cursor's row may no longer be the one that was drawn.
  @pane.resize(columns, rows)
  @cursor = shown_cursor(@pane)
  @visit = none
}

// Calls `report` with each event, and the screen as it is just then.
pub fn Screen.push(edit self, output: [u8], report: fn(Event, Screen)) -> Effects {
  bytes = @whole_characters(output)
  var at = 0
  while at < bytes.size {
    token = @scanner.push(bytes[at])
    piece = bytes[at..at + (if token is :text { @text_size(bytes[at..]) } else { 1 })]
    at += piece.size
    if token is not :control(_) { @sequence.extend(piece) }

    match token {
      :text => @write(replace(edit @sequence, []), report, is_repeat: false)
      :control(command) => @obey(command, piece, report)
      :sequence(command) => @obey(command, replace(edit @sequence, []), report)
      :unfinished => if @sequence.size >= max_held_bytes {
        @effects.replies.add(@pane.push(replace(edit @sequence, [])))
      }
    }
  }

  replace(edit @effects, Effects {})
}

// A byte that isn't UTF-8 takes one column, so text in an older character set still lines up.
fn Screen.whole_characters(edit self, output: [u8]) -> List<u8> {
  joined = concat([@partial, output])
  bytes = joined.trim_partial_char()
  @partial = copy joined[bytes.size..]

  var valid = List<u8>(), at = 0
  while at < bytes.size {
    if bytes.decode_char(at) is some((_, size)) {
      valid.extend(bytes[at..at + size])
      at += size
    } else {
      valid.extend("\u{fffd}")
      at += 1
    }
  }

  valid
}

// How much of the text can be written at once: one character, or all that surely won't wrap.
fn Screen.text_size(self, bytes: [u8]) -> Int {
  run = bytes.first_items(max(@pane.columns - 1 - @cursor.column, 0))
  whole = run[..(run.find_where(is_control) else run.size)].trim_partial_char()
  (_, first_size) = bytes.decode_char(0) else panic("the text is UTF-8")
  max(whole.size, first_size)
}

fn Screen.write(edit self, bytes: [u8], report: fn(Event, Screen), is_repeat: Bool) {
  from = @cursor
  @has_just_moved = false
  @begin_visit()

  // If the text wraps, the row may scroll away, so it has to be read first.
  may_wrap = is_repeat or from.column + bytes.size >= @pane.columns
  so_far = if may_wrap { @open_visit() } else { none }
  @apply(bytes)
  if so_far is some(visit) and (@cursor.row != from.row or @cursor.column < from.column) {
    // A repeat has added to the row since it was read, so what was read is clipped.
    after = if is_repeat { "{visit.after}…" } else { visit.after }
    @leave(Visit { ..visit, after, ends_line: true }, report)
    @visit = Visit { row: @cursor.row, before: "", drawn: Span { start: 0, end: 0 } }
  }

  @drew_to(@cursor.column)
}

fn Screen.obey(edit self, command: Command, bytes: [u8], report: fn(Event, Screen)) {
  is_move = command is :returns | :moves_cursor
  if is_move and @has_just_moved {
    @park()
    report(:parked, self)
  }

  if command is not :rings_bell | :other { @has_just_moved = is_move }

  match command {
    :repeats => @write(bytes, report, is_repeat: true)
    :erases_rest => @erase_rest(bytes)
    :erases_below => if @cursor.column > 0 {
      @erase_rest(bytes)
    } else {
      @wipe(bytes, @cursor.row, report)
    }
    :edits_row => {
      @begin_visit()
      @apply(bytes)
      @drew_to(@cursor.column)
    }
    :ends_line | :moves_rows => {
      if @open_visit() is some(visit) {
        @leave(Visit { ..visit, ends_line: command is :ends_line }, report)
      }

      @apply(bytes)
    }
    :wipes => @wipe(bytes, 0, report)
    :returns | :moves_cursor | :sets_origin | :rings_bell | :other => {
      if command is :sets_origin { @has_set_origin = true }
      if command is :rings_bell { @effects.rings_bell = true }
      from = @cursor
      @apply(bytes)
      if command is :returns { @park() }
      if @visit?.row != @cursor.row and @open_visit() is some(visit) {
        @leave(Visit { ..visit, next_row: @cursor.row }, report)
      } else if @cursor.column < from.column and @open_visit() is some(visit) {
        report(:went_back(visit), self)
      } else if edit @visit is some(visit) and @cursor.column > visit.drawn.end {
        visit.skipped_to = @cursor.column
      }
    }
  }
}

// Erasing what follows new text finishes a row. Erasing first only makes room for what's to come.
fn Screen.erase_rest(edit self, bytes: [u8]) {
  follows_text = @visit is some(visit) and visit.drawn.start < visit.drawn.end == @cursor.column
  @begin_visit()
  @apply(bytes)
  @drew_to(if follows_text { @pane.columns } else { @cursor.column })
}

fn Screen.wipe(edit self, bytes: [u8], from_row: Int, report: fn(Event, Screen)) {
  if @open_visit() is some(visit) { @leave(visit, report) }
  report(:wiped(from_row), self)
  @apply(bytes)
}

fn Screen.begin_visit(edit self) {
  if @visit is not none { return }
  drawn = Span { start: @cursor.column, end: @cursor.column }
  @visit = Visit { row: @cursor.row, before: @text(@cursor.row), drawn }
}

fn Screen.drew_to(edit self, column: Int) {
  if edit @visit is some(visit) {
    (visit.drawn.end, visit.skipped_to, visit.parked) = (column, none, none)
  }
}

fn Screen.park(edit self) {
  if edit @visit is some(visit) { visit.parked = @cursor }
}

fn Screen.leave(edit self, take visit: Visit, report: fn(Event, Screen)) {
  @visit = none
  report(:left(visit), self)
}

// `bytes` has to end between sequences, since the pane is then asked where its cursor is.
fn Screen.apply(edit self, bytes: [u8]) {
  @effects.replies.add(@pane.push(bytes))
  @cursor = if @has_set_origin {
    shown_cursor(@pane)
  } else {
    parse_cursor_report(@pane.push("\u{1b}[6n")) else panic("a pane reports its cursor")
  }
}

fn parse_cursor_report(report: Str) -> Cursor? {
  (row, column) = (try (try report.strip_prefix("\u{1b}[")).strip_suffix("R")).cut(';')
  Cursor { row: (try row.to_int()) - 1, column: (try (try column).to_int()) - 1 }
}

// This copies the pane, so it's slow. But unlike a report, it counts from the top of the screen in
// any mode.
fn shown_cursor(pane: tui.Pane) -> Cursor {
  var probe = copy pane
  _ = probe.push("\u{1b}[?25h")
  (column, row) = probe.frame(0).cursor else panic("the cursor was just shown")
  Cursor { row, column }
}
