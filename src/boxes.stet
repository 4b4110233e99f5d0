// Finds what may be the edges of a pop-up box on a line.
import unicode
import extra/tui
import ./lines { Line, Span, Word }

const plus_or_minus = ascii_set("+-")

// Returns the runs of line characters, and those of + and - that can't be part of a value.
pub fn edges(line: Line) -> List<Span> {
  has_corner = line.text.has('+') and ["+-", "-+", "+="].any(corner => line.text.contains(corner))
  if not (has_corner or line.text.contains("---")) { return line.rules }
  line.rules + line.words.flat_map(word => edges_in(word, has_corner))
}

fn edges_in(word: Word, has_corner: Bool) -> List<Span> {
  var found = List<Span>(), end = 0
  while word.text[end..].find_in(plus_or_minus) is some(offset) {
    start = end + offset
    end = word.text.skip(start, plus_or_minus)

    // Dashes that stand alone may be in place of a value.
    run = word.text[start..end]
    if (has_corner and run.contains("+")) or (run.contains("---") and run != word.text) {
      column = word.span.start + tui.display_width(word.text[..start])
      found.push(Span { start: column, end: column + run.size })
    }
  }

  found
}

const level_strokes = "-─━═┄┅┈┉╌╍"

// The columns of the edges that have a side or a corner.
pub fn uprights(line: Line) -> List<Span> {
  edges(line)
    .flat_map(edge => glyphs(line.text, edge))
    .filter(glyph => not level_strokes.contains(glyph.text))
    .map(glyph => glyph.span)
}

// The line's only edge apart from the table's `own` rules, if that's a | or a +-.
pub fn single_edge(line: Line, own: [Span]) -> Span? {
  [edge] = edges(line).filter(edge => not own.has(edge)) else return none
  drawn = glyphs(line.text, edge).filter(glyph => not own.any(rule => rule.contains(glyph.span)))
  if drawn.map(glyph => copy glyph.text).join("") is not "|" | "+-" { return none }
  Span.around(drawn.map(glyph => glyph.span))
}

// Whether a box's side or corner is in those columns. One that's made of dashes has no corners.
pub fn has_edge_at(line: Line, span: Span, own: [Span]) -> Bool {
  dash_ends = edges(line).filter(edge => not line.rules.has(edge)).flat_map(edge => edge.ends())
  (uprights(line) + dash_ends).any(
    edge => edge.overlaps(span) and not own.any(rule => rule.contains(edge))
  )
}

pub fn is_level(text: Str, span: Span) -> Bool {
  span.width() > 0
    and glyphs(text, span).count(glyph => level_strokes.contains(glyph.text)) == span.width()
}

// Whether that part of the text begins and ends as a row of a box does.
pub fn is_edged(text: Str, span: Span) -> Bool {
  drawn = glyphs(text, span)
  not drawn.is_empty()
    and [0, drawn.size - 1].all(at => drawn[at].text is "+" | "-" or lines.is_rule(drawn[at].text))
}

fn glyphs(text: Str, within: Span) -> List<Word> {
  var found = List<Word>(), column = 0
  for glyph in unicode.graphemes(text) {
    span = Span { start: column, end: column + tui.display_width(glyph) }
    if within.contains(span) { found.push(Word { span, text: glyph }) }
    column = span.end
  }

  found
}

// The edges that most of a table's rows have are its own rules, or its frame.
pub fn own_rules(rows: [Line]) -> List<Span> {
  found = rows.flat_map(edges)
  Set.of(found).keys().filter(edge => 2 * found.count(other => other == edge) > rows.size)
}
