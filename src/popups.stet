// Follows pop-up boxes by their tops and bottoms. A line by itself doesn't show a box's side that
// falls on one of the table's own rules.
import unicode
import extra/tui
import ./boxes
import ./lines { Line, Span }
import ./screen { Screen, Visit }

// A box's top or bottom.
data Lid { row: Int, span: Span }

// `rules` are the table's own, and `extent` is that of the marked columns. A lid may have gone from
// the screen since it was drawn.
pub type Popups { rules: List<Span>, extent: Span, lids: List<Lid> = [] }

pub fn Popups.new(take rules: List<Span>, extent: Span) -> Popups { Popups { rules, extent } }

// Returns whether the visit drew a lid that may enclose rows that are there already.
pub fn Popups.notice(edit self, visit: Visit, shown: Screen) -> Bool {
  if not may_have_lid(visit.after) { return false }

  span = lid_in(visit.after, visit.drawn) else return false
  if not span.touches(@extent) or @is_own_line(span, visit) { return false }

  @lids.retain(lid => lid.is_on(shown))
  @lids.push_unique(Lid { row: visit.row, span })
  not @has_both_on_rules(span) or @lids.count(lid => lid.span == span) > 1
}

// This runs for every row, and most have no level stroke at all.
fn may_have_lid(text: Str) -> Bool {
  var last: Char = ' '
  for char in text.chars {
    if char is '─' | '═' | '━' or (char == '-' and last is '-' | '+') { return true }
    last = char
  }

  false
}

// The table's own lines go from one of its rules to another too. But they meet those at junctions,
// or are drawn with the rest of their row, and only its frame has corners.
fn Popups.is_own_line(self, span: Span, visit: Visit) -> Bool {
  if not @has_both_on_rules(span) { return false }
  if span.contains(@extent) { return true }

  has_junctions = between(visit.after, span, "├┼╞╟╠╪╬┣╋", "┤┼╡╢╣╪╬┫╋") is not none
  between_corners(visit.after, span) != span and (has_junctions or visit.drawn.contains(@extent))
}

fn lid_in(text: Str, within: Span) -> Span? {
  between_corners(text, within) else between_strokes(text, within)
}

// This finds a lid even if it lies on one of the table's own lines.
fn between_corners(text: Str, within: Span) -> Span? {
  between(text, within, "┌└╔╚╭╰┏┗", "┐┘╗╝╮╯┓┛")
}

// The first stretch from one of `lefts` to one of `rights`.
fn between(text: Str, within: Span, lefts: Str, rights: Str) -> Span? {
  var start: Int? = none, column = 0
  for glyph in unicode.graphemes(text) {
    if within.start <= column < within.end {
      if rights.contains(glyph) and start is some(left) {
        return Span { start: left, end: column + 1 }
      }

      if lefts.contains(glyph) { start = column }
    }

    column += tui.display_width(glyph)
  }

  none
}

// From the first stroke that reaches into the span to the last. A title may come between them, but
// one of the two has to be more than a corner.
fn between_strokes(text: Str, within: Span) -> Span? {
  var level: Text = text
  for upright in ["│", "┃", "║", "|"] { level = level.replace(upright, " ") }

  line = Line(level, within.end)
  dashes = line.words.filter(word => word.text.size >= 3 and word.text.trim_chars("-").is_empty())
  strokes = (boxes.edges(line) + dashes.map(word => word.span)).filter(run => run.overlaps(within))
  span = try Span.around(strokes)
  is_lid = strokes.any(run => run.width() > 1 and (run.start == span.start or run.end == span.end))
  if is_lid { span } else { none }
}

fn Lid.is_on(self, shown: Screen) -> Bool {
  @row < shown.pane.rows and lid_in(shown.text(@row), @span) == @span
}

fn ends(span: Span) -> [Span; 2] {
  [Span { start: span.start, end: span.start + 1 }, Span { start: span.end - 1, end: span.end }]
}

fn has_both_ends(span: Span, rules: [Span]) -> Bool {
  ends(span).all(end => rules.any(rule => rule.contains(end)))
}

fn Popups.has_both_on_rules(self, span: Span) -> Bool { has_both_ends(span, @rules) }

// Splits the text of the screen's `row`, and marks the sides of any box that it's in.
pub fn Popups.line(self, text: Str, row: Int, shown: Screen) -> Line {
  var line = Line(text, shown.pane.columns)
  for lid in @lids {
    if @encloses(lid.span, line, row, shown) { line.sides.extend(ends(lid.span)) }
  }

  line
}

// Whether a box lies over part of the screen's `row`.
pub fn Popups.is_over(self, line: Line, row: Int, shown: Screen) -> Bool {
  not line.sides.is_empty()
    or @lids.any(lid => lid.row == row and not lid.span.contains(@extent) and lid.is_on(shown))
}

fn Popups.encloses(self, span: Span, line: Line, row: Int, shown: Screen) -> Bool {
  if not has_both_ends(span, line.rules) { return false }

  // What goes around all of the marked columns is the table's frame, unless it hides their rules.
  if span.contains(@extent) {
    inner = @rules.filter(rule => rule.overlaps(@extent))
    if inner.is_empty() or inner.any(rule => line.rules.has(rule)) { return false }
  }

  // A box is closing once either lid has gone. Only they tell its rows from the table's own, if
  // both of its sides are on rules.
  lids = @lids.filter(lid => lid.span == span)
  lids.all(lid => lid.is_on(shown))
    and (not @has_both_on_rules(span) or lids.count(lid => lid.row < row) % 2 == 1)
}
