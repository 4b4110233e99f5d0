// Tells the marked table from another that lines up with it, such as one that has the same lots
// with their freight where the price was. Only their headings differ.
import unicode
import ./cells { has_clip_mark }
import ./layout { Marks }
import ./lines { Line, Span }

// Only the letters are kept, which leaves out sorting arrows.
data Title { letters: Text, is_cut: Bool }

// The titles over the marked columns.
pub type Heading { lot: Text, others: List<Title>, is_like_message: Bool }

// Finds the heading in the few lines above the table's first row.
pub fn Heading.above(screen: [Line], first_row: Int, marks: Marks) -> Heading? {
  screen[..first_row].last_items(3).filter_map(line => Heading.of(line, marks)).last()
}

fn Heading.of(line: Line, marks: Marks) -> Heading? {
  others = [
    try title(line, marks.weight),
    try title(line, marks.price),
    try title(line, marks.grade),
  ]
  Heading {
    lot: (try title(line, marks.lot)).letters,
    others,
    is_like_message: is_like_message(line, marks),
  }
}

// Whether the line asks for a lot, names one, or runs on as a sentence does.
fn is_like_message(line: Line, marks: Marks) -> Bool {
  label = line.cell(marks.lot) else return false
  next = line.words.first_where(word => word.span.start > label.span.start)
  label.text.has(':')
    or label.text.has('?')
    or next?.text.bytes.last() is some('0'..='9')
    or line.is_one_phrase()
}

fn title(line: Line, span: Span) -> Title? {
  cell = try line.cell(span)
  var letters = ""
  for char in cell.text.chars {
    if unicode.is_letter(char) { letters.push_char(char.lower_ascii()) }
  }

  if letters.is_empty() { return none }
  Title { letters, is_cut: has_clip_mark(cell.text) or cell.span.end >= line.width }
}

// Returns none if the line doesn't head a table of lots at all, or is only part of this heading.
pub fn Heading.matches(self, line: Line, marks: Marks) -> Bool? {
  if title(line, marks.lot)?.letters != @lot { return none }

  var has_every_title = true
  for at, span in [marks.weight, marks.price, marks.grade] {
    match title(line, span) {
      some(drawn) => if not @others[at].may_be(drawn) {
        return if is_like_message(line, marks) and not @is_like_message { none } else { false }
      }
      none => has_every_title = false
    }
  }

  if has_every_title { true } else { none }
}

// Either title may have been cut short, and one may say how the list is sorted.
fn Title.may_be(self, drawn: Title) -> Bool {
  more = drawn.letters.strip_prefix(@letters) else return @letters.starts_with(drawn.letters)
  @is_cut or more.char_count() <= 1 or more is "asc" | "desc"
}
