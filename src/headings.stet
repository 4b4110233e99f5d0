// Tells the marked table from another that lines up with it, such as one that has the same lots
// with their freight where the price was. Only their headings differ.
import ./lines { Line }
import ./titles { Grid, Title }

pub type Heading { grid: Grid, titles: List<Title>, is_like_message: Bool }

// Finds the heading in the few lines above the table's first row.
pub fn Heading.above(screen: [Line], first_row: Int, grid: Grid) -> Heading? {
  screen[..first_row].last_items(3).filter_map(line => Heading.of(line, grid)).last()
}

fn Heading.of(line: Line, grid: Grid) -> Heading? {
  titles = grid.titles(line)
  if not grid.marked.all(column => titles[column].has_letter()) { return none }
  Heading { grid, titles, is_like_message: is_like_message(line, grid) }
}

// Whether the line asks for a lot, names one, or runs on as a sentence does.
fn is_like_message(line: Line, grid: Grid) -> Bool {
  label = line.cell(grid.columns[grid.marked[0]]) else return false
  next = line.words.first_where(word => word.span.start > label.span.start)
  label.text.has(':')
    or label.text.has('?')
    or next?.text.bytes.last() is some('0'..='9')
    or line.is_one_phrase()
}

// Returns none if the line doesn't head a table of lots at all, or is only part of this heading.
pub fn Heading.matches(self, line: Line) -> Bool? {
  // This runs for every row.
  lot = @grid.marked[0]
  if line.cell(@grid.columns[lot])?.has_digit() == true { return none }

  drawn = @grid.titles(line)
  if not @titles[lot].may_be(drawn[lot]) { return none }

  differing = @grid.marked.filter(column => not @titles[column].may_be(drawn[column]))
  if differing.is_empty() { return true }
  if is_like_message(line, @grid) and not @is_like_message { return none }
  if differing.any(column => drawn[column].has_letter()) { false } else { none }
}
