// Tells the marked table from another that lines up with it, such as one that has the same lots
// with their freight where the price was. Only their headings differ.
import ./lines { Line }
import ./titles { Grid, Title }

// How a heading compares with the marked one. It's `partial` if it only lacks some of that, as it
// does while it's being drawn or erased. An `unrelated` one has none of the same titles.
pub type Likeness = same | partial | different | unrelated

pub type Heading { grid: Grid, titles: List<Title> }

// Finds the heading in the few lines above the table's first row.
pub fn Heading.above(screen: [Line], first_row: Int, grid: Grid) -> Heading? {
  screen[..first_row].last_items(3).filter_map(line => Heading.of(line, grid)).last()
}

fn Heading.of(line: Line, grid: Grid) -> Heading? {
  titles = try grid.titles(line)
  is_heading = grid.count_marked(titles) == 4 and not grid.is_message(line, titles)
  if is_heading { Heading { grid, titles } } else { none }
}

// Returns none if the line isn't a heading.
pub fn Heading.compare(self, line: Line) -> Likeness? {
  drawn = try @grid.titles(line)
  count = drawn.count(title => title.word is not none)
  shared = List
    .filled_by(drawn.size, column => column)
    .count(column => drawn[column].is_named_as(@titles[column]))
  if @grid.is_message(line, drawn) and 2 * shared <= count { return none }
  if @grid.marked.all(column => @titles[column].may_be(drawn[column])) { return :same }

  if shared > 0 and count > 1 {
    is_partial = @grid.marked.all(column => drawn[column].is_left_of(@titles[column]))
    return if is_partial { :partial } else { :different }
  }

  // With digits, it's likelier to be a status line.
  is_full = @grid.marked.all(column => drawn[column].word?.has_digit() == false)
  if is_full { :unrelated } else { none }
}
