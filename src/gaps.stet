// Finds stray text, which lies wholly between two of the columns that were inferred at the marking.
import unicode
import ./lines { Line, Span, Word, is_alphanumeric }

// `units` are the words that most of the marked rows had, such as an lb in a column of its own.
pub type Gaps { spans: List<Span>, units: Set<Text> }

pub fn Gaps.between(columns: [Span], peers: [Line]) -> Gaps {
  spans = List.filled_by(columns.size - 1, at => {
    Span { start: columns[at].end, end: columns[at + 1].start }
  })

  words = peers.flat_map(line => line.words.filter(word => not word.has_digit()))
  units = words.filter(word => 2 * words.count(other => other == word) > peers.size)
  Gaps { spans, units: Set.of(units.map(unit => copy unit.text)) }
}

fn Gaps.is_stray(self, word: Word) -> Bool { @spans.any(gap => gap.contains(word.span)) }

// The stray word that's one space after a lot number and clear of what follows, as in L-1001 B.
pub fn Gaps.suffix(self, number: Span, line: Line) -> Word? {
  word = try line.words.first_where(word => word.span.start >= number.end)
  is_suffix = @is_stray(word)
    and line.joins(number, word.span)
    and not line.words.any(next => line.joins(word.span, next.span))
  if is_suffix { word } else { none }
}

// The stray word or sign that may change what a number means, as in EUR 9.00.
pub fn Gaps.qualifier(self, number: Span, line: Line) -> Word? {
  word = try line.words.last_where(word => word.span.end <= number.start)
  is_qualifier = @is_stray(word)
    and may_qualify(word.text)
    and not @units.has(word.text)
    and not line.rules.any(rule => rule.overlaps(word.span.through(number)))
    and not line.words.any(earlier => line.joins(earlier.span, word.span))
  if is_qualifier { word } else { none }
}

fn may_qualify(word: Str) -> Bool {
  word is "-" | "−" | "–"
    or word.chars.any(char => is_alphanumeric(char) or unicode.category(char) is :currency_symbol)
}
