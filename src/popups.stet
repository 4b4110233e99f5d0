// Follows pop-up boxes by their tops and bottoms. A line by itself doesn't show a box's side that
// falls on one of the table's own rules.
import unicode
import extra/tui
import ./boxes
import ./lines { Line, Span }
import ./screen { Screen, Visit }

// A box's top or bottom. `clearing` has the rows around it that were blank there when it was drawn.
data Lid { row: Int, span: Span, has_corners: Bool, clearing: List<Int> = [] }

fn Lid.is_same(self, other: Lid) -> Bool {
  (@row, @span, @has_corners) == (other.row, other.span, other.has_corners)
}

// A top, a bottom and a row between them.
const least_height = 3

// `rules` are the table's own, and `extent` is that of the marked columns. A lid may have gone from
// the screen since it was drawn. `between_dashes` has, by row, the visits that were taken for the
// inside of a dashed box.
pub type Popups {
  rules: List<Span>,
  extent: Span,
  lids: List<Lid> = [],
  between_dashes: Map<Int, Visit> = Map(),
}

pub fn Popups.new(take rules: List<Span>, extent: Span) -> Popups { Popups { rules, extent } }

// Returns whether the visit drew a part of a box that may show other rows to be in one.
pub fn Popups.notice(edit self, visit: Visit, shown: Screen) -> Bool {
  if not may_have_lid(visit.after) {
    return @lids.any(lid => (lid.row - visit.row).abs() == 1 and @is_part_of_box(lid, shown))
  }

  // Dashes that are a space away from a value read as part of it.
  near = Span { start: @extent.start - 1, end: @extent.end + 1 }
  span = lid_in(visit.after, visit.drawn) else return false
  if not span.touches(near) or @is_own_line(span, visit) { return false }

  drawn = Lid { row: visit.row, span, has_corners: between_corners(visit.after, span) == span }
  @lids.retain(lid => lid.is_same(drawn) or lid.is_on(shown))
  if not @lids.any(lid => lid.is_same(drawn)) {
    rows = if is_blank(visit.before, span) { clearing(visit.row, span, shown) } else { [] }
    @lids.push(Lid { ..drawn, clearing: rows })
  }

  not @has_both_on_rules(span) or @lids.count(lid => lid.span == span) > 1
}

// Most lines have none, and needn't be split.
fn rules_in(text: Str) -> List<Span> {
  if text.is_ascii() and not text.has('|') { [] } else { Line(text, 0).rules }
}

fn is_blank(text: Str, span: Span) -> Bool {
  line = Line(text, span.end)
  line.cell(span) is none and not line.rules.any(rule => rule.overlaps(span))
}

// The `row`, and those above and below it for as far as they're blank in the span.
fn clearing(row: Int, span: Span, shown: Screen) -> List<Int> {
  var top = row, end = row + 1
  while top > 0 and is_blank(shown.text(top - 1), span) { top -= 1 }
  while end < shown.pane.rows and is_blank(shown.text(end), span) { end += 1 }
  List.filled_by(end - top, at => top + at)
}

// Whether the visit erased nothing but the place of a box, all of which was blank when it opened.
pub fn Popups.was_cleared_by(self, visit: Visit, shown: Screen) -> Bool {
  @lids.any(lid => {
    if lid.clearing.size < least_height or not lid.clearing.has(visit.row) { return false }

    kept = Line(visit.after, shown.pane.columns).words
    lid.is_on(shown)
      and Line(visit.before, shown.pane.columns).words
        .all(word => kept.has(word) or word.span.overlaps(lid.span))
  })
}

// Whether the visit erased part of a box, all of whose place is blank now.
pub fn Popups.is_erased_by(self, visit: Visit, shown: Screen) -> Bool {
  span = @drawn_over(visit) else return false
  if not is_blank(visit.after, span) { return false }

  lids = @lids.filter(lid => lid.span == span)
  rows = clearing(visit.row, span, shown)
  lids.size > 1 and lids.all(lid => rows.has(lid.row))
}

// Where a box was on the row before the visit.
pub fn Popups.drawn_over(self, visit: Visit) -> Span? {
  if not (@lids.any(lid => lid.row <= visit.row) and @lids.any(lid => lid.row >= visit.row)) {
    return none
  }

  rules = rules_in(visit.before)
  @lids.last_where(lid => {
    has_both_ends(lid.span, rules)
      or (lid.row == visit.row
        and may_have_lid(visit.before)
        and lid_in(visit.before, lid.span) == lid.span)
  })?.span
}

// This runs for every row, and most have no level stroke at all.
fn may_have_lid(text: Str) -> Bool {
  var last: Char = ' '
  for char in text.chars {
    if char is '─' | '═' | '━' or (char == '-' and last is '-' | '+') { return true }
    last = char
  }

  false
}

// The table's own lines go from one of its rules to another too. But they meet those at junctions,
// or are drawn with the rest of their row, and only its frame has corners.
fn Popups.is_own_line(self, span: Span, visit: Visit) -> Bool {
  if not @has_both_on_rules(span) { return false }
  if span.contains(@extent) { return true }

  has_junctions = between(visit.after, span, "├┼╞╟╠╪╬┣╋", "┤┼╡╢╣╪╬┫╋") is not none
  between_corners(visit.after, span) != span and (has_junctions or visit.drawn.contains(@extent))
}

fn lid_in(text: Str, within: Span) -> Span? {
  between_corners(text, within) else between_strokes(text, within)
}

// This finds a lid even if it lies on one of the table's own lines.
fn between_corners(text: Str, within: Span) -> Span? {
  if text.is_ascii() { return none }
  between(text, within, "┌└╔╚╭╰┏┗", "┐┘╗╝╮╯┓┛")
}

// The first stretch from one of `lefts` to one of `rights`.
fn between(text: Str, within: Span, lefts: Str, rights: Str) -> Span? {
  var start: Int? = none, column = 0
  for glyph in unicode.graphemes(text) {
    if within.start <= column < within.end {
      if rights.contains(glyph) and start is some(left) {
        return Span { start: left, end: column + 1 }
      }

      if lefts.contains(glyph) { start = column }
    }

    column += tui.display_width(glyph)
  }

  none
}

// From the first stroke that reaches into the span to the last. A title may come between them, but
// one of the two has to be more than a corner.
fn between_strokes(text: Str, within: Span) -> Span? {
  var level: Text = text
  for upright in ["│", "┃", "║", "|"] { level = level.replace(upright, " ") }

  line = Line(level, within.end)
  dashes = line.words.filter(word => word.text.size >= 3 and word.text.trim_chars("-").is_empty())
  strokes = (boxes.edges(line) + dashes.map(word => word.span)).filter(run => run.overlaps(within))
  span = try Span.around(strokes)
  is_lid = strokes.any(run => run.width() > 1 and (run.start == span.start or run.end == span.end))
  if is_lid { span } else { none }
}

fn Lid.is_on(self, shown: Screen) -> Bool {
  if @row >= shown.pane.rows { return false }

  text = shown.text(@row)
  may_have_lid(text)
    and lid_in(text, @span) == @span
    and @has_corners == (between_corners(text, @span) == @span)
}

fn has_both_ends(span: Span, rules: [Span]) -> Bool {
  span.ends().all(end => rules.any(rule => rule.contains(end)))
}

fn Popups.has_both_on_rules(self, span: Span) -> Bool { has_both_ends(span, @rules) }

// Splits the text of the screen's `row`, and marks the sides of any box that it's in.
pub fn Popups.line(self, text: Str, row: Int, shown: Screen) -> Line {
  var line = Line(text, shown.pane.columns)
  for lid in @lids {
    is_in_box = if @lids.any(other => other.row == row and other.span == lid.span) {
      lid.row == row and may_have_lid(text) and @is_part_of_box(lid, shown)
    } else {
      @encloses(lid, line, row, shown)
    }

    if is_in_box { line.sides.extend(lid.span.ends()) }
  }

  line
}

// Strokes with no corners may be in place of a value, unless a box's sides lead away from them.
fn Popups.is_part_of_box(self, lid: Lid, shown: Screen) -> Bool {
  not lid.span.contains(@extent)
    and (lid.has_corners or @has_sides(lid, shown))
    and lid.is_on(shown)
}

fn Popups.has_sides(self, lid: Lid, shown: Screen) -> Bool {
  if @has_both_on_rules(lid.span) { return @in_line_with(lid).size > 1 }

  [lid.row - 1, lid.row + 1].any(row => {
    if row < 0 or row >= shown.pane.rows { return false }

    // A side may be next to one of the table's rules.
    sides = rules_in(shown.text(row))
      .filter(rule => rule.width() <= 2 and lid.span.ends().any(end => end.touches(rule)))
    sides.size > 1 and not sides.all(side => @rules.has(side))
  })
}

// Whether what's yet to be drawn below it may show that the screen's `row` is in a box.
pub fn Popups.may_cover(self, row: Int, shown: Screen) -> Bool {
  if row == shown.pane.rows - 1 { return false }
  @lids.any(lid => lid.row == row and lid.is_on(shown)) or @is_below_dashes(row, shown)
}

// Whether a box's edge is in line with this one, just above or below the screen's `row`.
pub fn Popups.goes_on_from(self, edge: Span, row: Int, shown: Screen) -> Bool {
  [row - 1, row + 1].any(other => {
    0 <= other < shown.pane.rows
      and boxes.has_edge_at(Line(shown.text(other), shown.pane.columns), edge, @rules)
  })
}

// Whether a box lies over part of the screen's `row`.
pub fn Popups.is_over(self, line: Line, row: Int, shown: Screen) -> Bool {
  not line.sides.is_empty()
    or @lids.any(lid => lid.row == row and not lid.span.contains(@extent) and lid.is_on(shown))
}

fn Popups.encloses(self, lid: Lid, line: Line, row: Int, shown: Screen) -> Bool {
  span = lid.span
  if not has_both_ends(span, line.rules) { return false }

  // What goes around all of the marked columns is the table's frame, unless it hides their rules.
  if span.contains(@extent) {
    inner = @rules.filter(rule => rule.overlaps(@extent))
    if inner.is_empty() or inner.any(rule => line.rules.has(rule)) { return false }
  }

  // A box is closing once either lid has gone. Only they tell its rows from the table's own, if
  // both of its sides are on rules.
  lids = @in_line_with(lid)
  if not lids.all(other => other.is_on(shown)) { return false }
  if not @has_both_on_rules(span) { return true }

  lids.count(other => other.row < row) % 2 == 1
    and (lid.has_corners or lids.any(other => other.row > row))
}

// That includes the lid itself.
fn Popups.in_line_with(self, lid: Lid) -> List<Lid> {
  @lids.filter(other => other.span == lid.span and other.has_corners == lid.has_corners)
}

// Whether a higher row has dashes from one of the table's rules to another.
fn Popups.is_below_dashes(self, row: Int, shown: Screen) -> Bool {
  @lids.any(lid => {
    lid.row < row and not lid.has_corners and @has_both_on_rules(lid.span) and lid.is_on(shown)
  })
}

// A new page's line of dashes and the last page's look like a box, until the drawing gets down to
// the old one. Returns the earlier visits, still on the screen, that have turned out to be in none.
pub fn Popups.release_from_dashes(edit self, visit: Visit, shown: Screen) -> List<Visit> {
  if not @is_below_dashes(visit.row, shown) {
    @between_dashes.clear()
    return []
  }

  var released = List<Visit>()
  for earlier in @between_dashes.values() {
    if earlier.row >= visit.row or @is_in_box(earlier, shown) { continue }

    @between_dashes.swap_remove(earlier.row)
    if shown.text(earlier.row) == earlier.after { released.push(earlier) }
  }

  if @is_in_box(visit, shown) { @between_dashes[visit.row] = visit }
  released
}

fn Popups.is_in_box(self, visit: Visit, shown: Screen) -> Bool {
  not @line(visit.after, visit.row, shown).sides.is_empty()
}
