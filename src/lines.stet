// A line of the screen, split into words at their screen columns.
import unicode
import extra/tui

// The screen columns from `start` up to `end`.
pub data Span { start: Int, end: Int }

pub fn Span.width(self) -> Int { @end - @start }
pub fn Span.overlaps(self, other: Span) -> Bool { @start < other.end and other.start < @end }
pub fn Span.through(self, last: Span) -> Span { Span { start: @start, end: last.end } }

// Whether `next` comes after a gap of just one column, as the words of one value do.
pub fn Span.leads_into(self, next: Span) -> Bool { next.start == @end + 1 }

pub data Word { span: Span, text: Text }

// `width` is that of the screen.
pub type Line { pub readonly text: Text, pub readonly width: Int, pub readonly words: List<Word> }

pub fn Line.new(text: Str, width: Int) -> Line {
  var words = List<Word>(), column = 0
  for glyph in unicode.graphemes(text) {
    end = column + (if glyph.size == 1 { 1 } else { tui.display_width(glyph) })
    if not is_gap(glyph) {
      if edit words.last() is some(word) and word.span.end == column {
        word.span.end = end
        word.text.add(glyph)
      } else {
        words.push(Word { span: Span { start: column, end }, text: glyph })
      }
    }

    column = end
  }

  Line { text: text.trim_end(), width, words }
}

// Spaces, including those that don't break, and the rules that tables are drawn with.
fn is_gap(glyph: Str) -> Bool {
  glyph.chars.all(char => char is ' ' | '|' | '\u{a0}' | '\u{202f}' | '\u{2500}'..='\u{257f}')
}

// Returns the words that reach into the span, whole, and joined into one.
pub fn Line.cell(self, span: Span) -> Word? {
  first = try @words.find_where(word => word.span.overlaps(span))
  var cell = @words[first]
  for word in @words[first + 1..] {
    if not word.span.overlaps(span) { break }
    cell = Word { span: cell.span.through(word.span), text: "{cell.text} {word.text}" }
  }

  cell
}

pub fn Word.has_digit(self) -> Bool { @text.bytes.any(byte => byte.is_digit()) }

// How many words have a digit in them.
pub fn Line.figures(self) -> Int { @words.count(word => word.has_digit()) }
