// A line of the screen, split into words at their screen columns.
import unicode
import extra/tui

// The screen columns from `start` up to `end`.
pub data Span { start: Int, end: Int }

pub fn Span.width(self) -> Int { @end - @start }
pub fn Span.overlaps(self, other: Span) -> Bool { @start < other.end and other.start < @end }
pub fn Span.touches(self, other: Span) -> Bool { @start <= other.end and other.start <= @end }
pub fn Span.contains(self, other: Span) -> Bool { @start <= other.start and other.end <= @end }
pub fn Span.through(self, last: Span) -> Span { Span { start: @start, end: last.end } }

// Its first column and its last.
pub fn Span.ends(self) -> [Span; 2] {
  [Span { start: @start, end: @start + 1 }, Span { start: @end - 1, end: @end }]
}

// The least span that contains them all.
pub fn Span.around(spans: [Span]) -> Span? {
  Span {
    start: (try spans.min_by(span => span.start)).start,
    end: (try spans.max_by(span => span.end)).end,
  }
}

// Whether `next` comes after a gap of just one column, as the words of one value do.
pub fn Span.leads_into(self, next: Span) -> Bool { next.start == @end + 1 }

pub data Word { span: Span, text: Text }

pub fn Word.followed_by(self, next: Word) -> Word {
  Word { span: @span.through(next.span), text: "{@text} {next.text}" }
}

// `width` is that of the screen. `rules` are the runs of line characters. `sides` are those
// of any box that's known by its top or bottom. `lone_edge` is a | or +- in a value that's known to
// be no box's.
pub type Line {
  pub readonly text: Text,
  pub readonly width: Int,
  pub readonly words: List<Word>,
  pub readonly rules: List<Span>,
  pub sides: List<Span> = [],
  pub lone_edge: Span? = none,
}

pub fn Line.new(text: Str, width: Int) -> Line {
  var words = List<Word>(), rules = List<Span>(), column = 0
  for glyph in unicode.graphemes(text) {
    end = column + (if glyph.size == 1 { 1 } else { tui.display_width(glyph) })
    if is_rule(glyph) {
      if edit rules.last() is some(rule) and rule.end == column {
        rule.end = end
      } else {
        rules.push(Span { start: column, end })
      }
    } else if not is_space(glyph) {
      if edit words.last() is some(word) and word.span.end == column {
        word.span.end = end
        word.text.add(glyph)
      } else {
        words.push(Word { span: Span { start: column, end }, text: glyph })
      }
    }

    column = end
  }

  Line { text: text.trim_end(), width, words, rules }
}

fn is_space(glyph: Str) -> Bool { glyph.chars.all(char => char is ' ' | '\u{a0}' | '\u{202f}') }

pub fn is_rule(glyph: Str) -> Bool {
  glyph.chars.all(char => char is '|' | '\u{2500}'..='\u{257f}')
}

pub fn is_alphanumeric(char: Char) -> Bool { char.is_digit() or unicode.is_letter(char) }

// Returns the words that reach into the span, whole, and joined into one.
pub fn Line.cell(self, span: Span) -> Word? {
  first = try @words.find_where(word => word.span.overlaps(span))
  var cell = @words[first]
  for word in @words[first + 1..] {
    if not word.span.overlaps(span) { break }
    cell = cell.followed_by(word)
  }

  cell
}

// Whether there's just a space between the two, and not a rule.
pub fn Line.joins(self, left: Span, right: Span) -> Bool {
  left.leads_into(right) and not @rules.any(rule => rule.start == left.end)
}

// Where the run of joined words that ends with `last` begins.
pub fn Line.phrase_start(self, last: Span) -> Int {
  var phrase = last
  for word in reverse @words {
    if @joins(word.span, phrase) { phrase.start = word.span.start }
  }

  phrase.start
}

// The runs of joined words, each as one.
pub fn Line.phrases(self) -> List<Word> {
  var phrases = List<Word>()
  for word in @words {
    if edit phrases.last() is some(last) and @joins(last.span, word.span) {
      last = last.followed_by(word)
    } else {
      phrases.push(word)
    }
  }

  phrases
}

pub fn Line.is_one_phrase(self) -> Bool {
  @words.last() is some(last) and @phrase_start(last.span) == @words[0].span.start
}

pub fn Word.has_digit(self) -> Bool { @text.bytes.any(byte => byte.is_digit()) }

pub fn Word.is_mark(self) -> Bool { not @text.chars.any(is_alphanumeric) }

// How many words have a digit in them.
pub fn Line.figures(self) -> Int { @words.count(word => word.has_digit()) }
