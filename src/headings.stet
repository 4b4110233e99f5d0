// Tells the marked table from another that lines up with it, such as one that has the same lots
// with their freight where the price was. Only their headings differ.
import unicode
import ./layout { Marks }
import ./lines { Line, Span }

// The titles over the marked columns. Only their letters are kept, which leaves out sorting arrows.
pub type Heading { lot: Text, others: List<Text>, is_like_message: Bool }

// Finds the heading in the few lines above the table's first row.
pub fn Heading.above(screen: [Line], first_row: Int, marks: Marks) -> Heading? {
  screen[..first_row].last_items(3).filter_map(line => Heading.of(line, marks)).last()
}

fn Heading.of(line: Line, marks: Marks) -> Heading? {
  others = [
    try title(line, marks.weight),
    try title(line, marks.price),
    try title(line, marks.grade),
  ]
  Heading { lot: try title(line, marks.lot), others, is_like_message: is_like_message(line, marks) }
}

// Whether the line asks for a lot, names one, or runs on as a sentence does.
fn is_like_message(line: Line, marks: Marks) -> Bool {
  label = line.cell(marks.lot) else return false
  next = line.words.first_where(word => word.span.start > label.span.start)
  label.text.has(':')
    or label.text.has('?')
    or next?.text.bytes.last() is some('0'..='9')
    or line.phrase_start(line.words[line.words.size - 1].span) == line.words[0].span.start
}

fn title(line: Line, span: Span) -> Text? {
  var letters = ""
  for char in (try line.cell(span)).text.chars {
    if unicode.is_letter(char) { letters.push_char(char.lower_ascii()) }
  }

  if letters.is_empty() { none } else { letters }
}

// Returns none if the line doesn't head a table of lots at all. A title may have been cut short.
pub fn Heading.matches(self, line: Line, marks: Marks) -> Bool? {
  if title(line, marks.lot) != @lot { return none }

  drawn = try Heading.of(line, marks)
  for at, known in @others {
    if not known.starts_with(drawn.others[at]) and not drawn.others[at].starts_with(known) {
      return if drawn.is_like_message and not @is_like_message { none } else { false }
    }
  }

  true
}
