// Lists the lots behind one of the panel's figures, and lets the buyer exclude them.
import unicode
import extra/tui { Frame, Style }
import ./groups { Group }
import ./ledger { Ledger, Lot }
import ./numbers { Separators }
import ./panel { Figures }
import ./totals { cost_places }

// Lots are known by their positions in the ledger, which never change, so the selection stays on
// its lot as others come and go. `touched` lots stay listed, so that a slip is easy to undo.
pub type Inspector { group: Group, selected: Int?, touched: List<Int> = [] }

// The title and headings above the list, and the selected lot's rows and the help below it.
const rows_above = 3
const rows_below = 5

fn list_height(window_rows: Int) -> Int { max(window_rows - rows_above - rows_below, 1) }

pub fn Inspector.new(group: Group, book: Ledger) -> Inspector {
  Inspector { group, selected: group.members(book).first() }
}

fn Inspector.listed(self, book: Ledger) -> List<Int> {
  var positions = @group.members(book) + @touched
  if @selected is some(position) { positions.push(position) }
  positions.sort()
  positions.dedup()
  positions
}

// Returns the number of a lot that's to be excluded or put back.
pub fn Inspector.handle_key(edit self, key: tui.Key, book: Ledger, window_rows: Int) -> Text? {
  match key {
    :up => @move_by(-1, book)
    :down => @move_by(1, book)
    :page_up => @move_by(-list_height(window_rows), book)
    :page_down => @move_by(list_height(window_rows), book)
    :home => @move_by(-book.lots.size, book)
    :end => @move_by(book.lots.size, book)
    :char('x') => if @selected is some(position) {
      @touched.push_unique(position)
      return book.lots.key_at(position)
    }
    else => {}
  }

  none
}

fn Inspector.move_by(edit self, offset: Int, book: Ledger) {
  listed = @listed(book)
  if listed.is_empty() { return }
  target = listed.find_where(position => position == @selected).map(at => at + offset) else 0
  @selected = listed[target.clamp(0, listed.size - 1)]
}

pub fn Inspector.draw(self, edit frame: Frame, book: Ledger, separators: Separators) {
  listed = @listed(book)
  height = list_height(frame.rows)
  page = (listed.find_where(position => position == @selected) else 0) / height
  visible = listed[page * height..].first_items(height)
  lines =
    aligned([headings] + visible.map(position => cells(book.lots.value_at(position), separators)))

  count = @group.members(book).size.with_noun("lot", "lots")
  pages = max(listed.size.ceil_div(height), 1)
  put_line(edit frame, 0, "{@group.title()}: {count} (page {page + 1} of {pages})", Style {
    bold: true,
  })

  if @group is :counted(scope) {
    Figures { weight, average, cost, .. } = Figures.of(book.totals(scope), separators)
    put_line(edit frame, 1, "Weight {weight}  Avg price {average}  Cost {cost}", Style {
      bold: true,
    })
  }

  put_line(edit frame, 2, lines[0], Style { underline: true })
  for at, position in visible {
    has_left = not @group.has(book.lots.value_at(position))
    style = Style { reverse: position == @selected, dim: has_left, strike: has_left }
    put_line(edit frame, rows_above + at, lines[1 + at], style)
  }

  if @selected is some(position) {
    draw_sources(edit frame, rows_above + height, book.lots.value_at(position))
  }

  put_line(edit frame, frame.rows - 1, "↑↓ choose  x exclude or put back  Esc back", Style {
    dim: true,
  })
}

fn draw_sources(edit frame: Frame, top: Int, lot: Lot) {
  put_line(edit frame, top, "As it was last drawn:", Style { dim: true })
  put_line(edit frame, top + 1, lot.row.text, Style {})

  before = (if Group.flagged.has(lot) { lot.readable } else { lot.earlier }) else return
  put_line(edit frame, top + 2, "Before it changed:", Style { dim: true })
  put_line(edit frame, top + 3, before.text, Style {})
}

// A line that doesn't fit ends in an ellipsis, so that no number is cut short unnoticed.
fn put_line(edit frame: Frame, row: Int, text: Str, style: Style) {
  frame.put(0, row, tui.truncate(text, frame.columns), style)
}

const headings: List<Text> = ["Lot", "Grade", "Weight", "Price", "Cost", "Note"]

fn cells(lot: Lot, separators: Separators) -> List<Text> {
  :offer(offer) = lot.row.reading else return [lot.row.lot, "", "", "", "", note(lot)]
  weight = separators.write_amount(offer.weight)
  price = separators.write_amount(offer.price)
  cost = separators.write(totals.cost(offer), cost_places)
  [lot.row.lot, offer.grade, weight, price, cost, note(lot)]
}

fn note(lot: Lot) -> Text {
  var notes = List<Text>()
  if lot.is_excluded { notes.push("excluded") }
  if lot.row.reading is :flagged(flag) { notes.push(flag.describe()) }
  if Group.changed.has(lot) { notes.push("changed") }
  notes.join(", ")
}

fn aligned(grid: [List<Text>]) -> List<Text> {
  var lines = List.filled(grid.size, Text())
  for column, heading in headings {
    width = grid.map(row => tui.display_width(row[column])).max() else return lines
    is_number = heading is "Weight" | "Price" | "Cost"
    for at, row in grid {
      cell = row[column]
      lines[at].add(
        if is_number { unicode.pad_start(cell, width) } else { unicode.pad_end(cell, width) }
      )
      lines[at].add("  ")
    }
  }

  lines.map(line => Text(line.trim_end()))
}
