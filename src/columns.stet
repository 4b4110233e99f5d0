// Infers a table's columns from how its rows line up.
import ./cells { has_clip_mark, may_be_thousands }
import ./lines { Line, Span }
import ./numbers { Separators }

// `rows` are the screen rows that belong to the table. `columns` run from left to right.
pub data Table { rows: List<Int>, columns: List<Span> }

// A lot number, a weight and a price.
const least_figures = 3

// Finds the table that the screen's row `sample` is part of.
pub fn infer(screen: [Line], sample: Int, separators: Separators) -> Table {
  require 0 <= sample < screen.size

  rows = rows_like(screen, screen[sample])
  peers = rows.map(row => screen[row])
  var columns = List<Span>()
  for span in filled_spans(peers, screen[sample].width) {
    if edit columns.last() is some(last) and is_one_column(peers, last, span, separators) {
      last.end = span.end
    } else {
      columns.push(span)
    }
  }

  Table { rows, columns }
}

// The first row of the largest table, which is where marking starts.
pub fn likeliest_row(screen: [Line]) -> Int? {
  screen.find_min_by(line => -rows_like(screen, line).size)
}

fn rows_like(screen: [Line], sample: Line) -> List<Int> {
  var rows = List<Int>()
  for row, line in screen {
    if lines_up(line, sample) { rows.push(row) }
  }

  rows
}

// Two rows are of one table if at least half of their figures begin or end in the same places.
fn lines_up(line: Line, sample: Line) -> Bool {
  if min(line.figures(), sample.figures()) < least_figures { return false }

  matching = line.words.count(
    word => word.has_digit() and sample.words.any(other => {
      other.has_digit() and (other.span.start == word.span.start or other.span.end == word.span.end)
    })
  )

  2 * matching >= min(line.figures(), sample.figures())
}

// Columns are set apart by gutters that no row writes in. A few rows may overflow a gutter, so
// where there's a choice, a column is the part that more than a quarter of the rows write in.
fn filled_spans(peers: [Line], width: Int) -> List<Span> {
  var depths = List.filled(width, 0)
  for line in peers {
    for word in line.words {
      for column in word.span.start..min(word.span.end, width) { depths[column] += 1 }
    }
  }

  runs(Span { start: 0, end: width }, column => depths[column] > 0).flat_map(used => {
    cores = runs(used, column => 4 * depths[column] > peers.size)
    if cores.is_empty() { List.filled(1, used) } else { cores }
  })
}

fn runs(within: Span, is_filled: fn(Int) -> Bool) -> List<Span> {
  var found = List<Span>()
  for column in within.start..within.end {
    if not is_filled(column) { continue }

    if edit found.last() is some(last) and last.end == column {
      last.end += 1
    } else {
      found.push(Span { start: column, end: column + 1 })
    }
  }

  found
}

// Spaces inside values may line up too, and look like a gutter.
fn is_one_column(peers: [Line], left: Span, right: Span, separators: Separators) -> Bool {
  if not peers.all(line => line.joins(left, right)) { return false }
  splits_names(peers, left, right)
    or (separators.thousands is :space and splits_numbers(peers, left, right))
}

// Names such as Extra Large, whose last word only some rows have.
fn splits_names(peers: [Line], left: Span, right: Span) -> Bool {
  peers.any(line => line.cell(right) is none) and peers.all(line => {
    after = line.cell(right) else return true
    before = line.cell(left) else return false
    after.span.start <= before.span.end + 1 and not before.has_digit() and not after.has_digit()
  })
}

// Numbers such as 1 250,00. A row with no number there, or none with a space, tells nothing.
fn splits_numbers(peers: [Line], left: Span, right: Span) -> Bool {
  telling = peers.filter(line => {
    before = line.cell(left) else return false
    both = line.cell(left.through(right)) else panic("it has the left part")
    both.has_digit() and not before.span.overlaps(right)
  })

  not telling.is_empty() and telling.all(line => {
    (line.cell(left), line.cell(right)) is (some(before), some(after))
      and (may_be_thousands(before.text, after.text)
        or (before.has_digit() and has_clip_mark(after.text)))
  })
}
