// Lists the lots behind one of the panel's figures, and lets the buyer exclude them.
import unicode
import extra/tui { Frame, Style }
import ./groups { Choice, Group }
import ./ledger { Ledger, Lot, Portion }
import ./numbers { Separators }
import ./panel { Figures }
import ./plans { Plan }
import ./rows { Offer, size_order }
import ./totals { cost_places }

// Lots are known by their positions in the ledger, which never change while a list is open, so the
// selection stays on its lot as others come and go. `touched` lots stay listed, so that a slip is
// easy to undo.
pub type Inspector { choice: Choice, selected: Int?, touched: List<Int> = [] }

// The title and headings above the list, and the selected lot's rows and the help below it.
const rows_above = 3
const rows_below = 5

fn list_height(window_rows: Int) -> Int { max(window_rows - rows_above - rows_below, 1) }

pub fn Inspector.new(choice: Choice, book: Ledger, plan: Plan) -> Inspector {
  Inspector { choice, selected: choice.members(book, plan).first() }
}

fn Inspector.listed(self, book: Ledger, plan: Plan) -> List<Int> {
  var positions = @choice.members(book, plan), kept = copy @touched
  if @selected is some(position) { kept.push(position) }
  for position in kept {
    at = positions.partition_point(other => @is_before(other, position, book))
    if positions.get(at) != position { positions.insert(at, position) }
  }

  positions
}

fn Inspector.is_before(self, first: Int, second: Int, book: Ledger) -> Bool {
  if @choice is :group(_) {
    first < second
  } else {
    plan_order(first, book) < plan_order(second, book)
  }
}

fn plan_order(position: Int, book: Ledger) -> ((u64, Str), Portion) {
  (grade, portion) = plans.place(position, book) else panic("a lot that was taken was readable")
  (size_order(grade), portion)
}

// Returns the number of a lot that's to be excluded or put back.
pub fn Inspector.handle_key(
  edit self,
  key: tui.Key,
  book: Ledger,
  plan: Plan,
  window_rows: Int,
) -> Text? {
  match key {
    :up => @move_by(-1, book, plan)
    :down => @move_by(1, book, plan)
    :page_up => @move_by(-list_height(window_rows), book, plan)
    :page_down => @move_by(list_height(window_rows), book, plan)
    :home => @move_by(-book.lots.size, book, plan)
    :end => @move_by(book.lots.size, book, plan)
    :char('x') => if @selected is some(position) {
      @touched.push_unique(position)
      return book.lots.key_at(position)
    }
    else => {}
  }

  none
}

fn Inspector.move_by(edit self, offset: Int, book: Ledger, plan: Plan) {
  listed = @listed(book, plan)
  if listed.is_empty() { return }
  target = listed.find_where(position => position == @selected).map(at => at + offset) else 0
  @selected = listed[target.clamp(0, listed.size - 1)]
}

pub fn Inspector.draw(self, edit frame: Frame, book: Ledger, plan: Plan, separators: Separators) {
  listed = @listed(book, plan)
  height = list_height(frame.rows)
  page = (listed.find_where(position => position == @selected) else 0) / height
  visible = listed[page * height..].first_items(height)
  lines = list_lines(@choice, visible, book, plan, separators)

  count = @choice.members(book, plan).size.with_noun("lot", "lots")
  pages = max(listed.size.ceil_div(height), 1)
  put_line(edit frame, 0, "{@choice.title()}: {count} (page {page + 1} of {pages})", Style {
    bold: true,
  })

  if @choice.totals(book, plan) is some(sums) {
    Figures { weight, average, cost, .. } = Figures.of(sums, separators)
    put_line(edit frame, 1, "Weight {weight}  Avg price {average}  Cost {cost}", Style {
      bold: true,
    })
  }

  put_line(edit frame, 2, lines[0], Style { underline: true })
  for at, position in visible {
    has_left = not @choice.has(position, book, plan)
    style = Style { reverse: position == @selected, dim: has_left, strike: has_left }
    put_line(edit frame, rows_above + at, lines[1 + at], style)
  }

  if @selected is some(position) {
    draw_sources(edit frame, rows_above + height, book.lots.value_at(position))
  }

  put_line(edit frame, frame.rows - 1, "↑↓ choose  x exclude or put back  Esc back", Style {
    dim: true,
  })
}

fn draw_sources(edit frame: Frame, top: Int, lot: Lot) {
  put_line(edit frame, top, "As it was last drawn:", Style { dim: true })
  put_line(edit frame, top + 1, lot.row.text, Style {})

  before = (if Group.flagged.has(lot) { lot.readable } else { lot.earlier }) else return
  put_line(edit frame, top + 2, "Before it changed:", Style { dim: true })
  put_line(edit frame, top + 3, before.text, Style {})
}

// A line that doesn't fit ends in an ellipsis, so that no number is cut short unnoticed.
fn put_line(edit frame: Frame, row: Int, text: Str, style: Style) {
  frame.put(0, row, tui.truncate(text, frame.columns), style)
}

// The whole plan's list as plain text, with each lot's row below it.
pub fn plan_report(book: Ledger, plan: Plan, separators: Separators) -> Text {
  positions = Choice.plan(:all).members(book, plan)
  lines = list_lines(:plan(:all), positions, book, plan, separators)
  var text = "Plan: {positions.size.with_noun("lot", "lots")}\n{lines[0]}"
  for at, position in positions {
    text.add("\n{lines[1 + at]}\n  {book.lots.value_at(position).row.text}")
  }

  text
}

const headings: List<Text> = ["Lot", "Grade", "Weight", "Price", "Cost", "Note"]

// The headings, and then a line for each position.
fn list_lines(
  choice: Choice,
  positions: [Int],
  book: Ledger,
  plan: Plan,
  separators: Separators,
) -> List<Text> {
  aligned(
    [headings] + positions.map(position => {
      lot = book.lots.value_at(position)
      if choice is :group(_) { return cells(lot, separators) }

      taken = if choice.has(position, book, plan) { plan.portion(position, book) } else { none }
      plan_cells(lot, taken, separators)
    })
  )
}

fn cells(lot: Lot, separators: Separators) -> List<Text> {
  :offer(offer) = lot.row.reading else return [lot.row.lot, "", "", "", "", note(lot)]
  offer_cells(lot, offer, note(lot), separators)
}

// A lot that's no longer taken has no weight or cost, so that the list still adds up.
fn plan_cells(lot: Lot, taken: Portion?, separators: Separators) -> List<Text> {
  :offer(offer) = lot.row.reading else return cells(lot, separators)
  portion = taken else {
    price = separators.write_amount(offer.price)
    return [
      lot.row.lot,
      offer.grade,
      "",
      price,
      "",
      note(lot, if lot.is_excluded { [] } else { ["not taken"] }),
    ]
  }

  is_part = portion.weight < offer.weight
  remark = note(lot, if is_part { ["part of {separators.write_amount(offer.weight)}"] } else { [] })
  offer_cells(lot, Offer { ..offer, weight: portion.weight }, remark, separators)
}

fn offer_cells(lot: Lot, offer: Offer, remark: Str, separators: Separators) -> List<Text> {
  weight = separators.write_amount(offer.weight)
  price = separators.write_amount(offer.price)
  cost = separators.write(totals.cost(offer), cost_places)
  [lot.row.lot, offer.grade, weight, price, cost, remark]
}

fn note(lot: Lot, take notes: List<Text> = []) -> Text {
  if lot.is_excluded { notes.push("excluded") }
  if lot.is_dropped { notes.push("dropped") }
  if lot.row.reading is :flagged(flag) { notes.push(flag.describe()) }
  if Group.changed.has(lot) { notes.push("changed") }
  notes.join(", ")
}

fn aligned(grid: [List<Text>]) -> List<Text> {
  var lines = List.filled(grid.size, Text())
  for column, heading in headings {
    width = grid.map(row => tui.display_width(row[column])).max() else return lines
    is_number = heading is "Weight" | "Price" | "Cost"
    for at, row in grid {
      cell = row[column]
      lines[at].add(
        if is_number { unicode.pad_start(cell, width) } else { unicode.pad_end(cell, width) }
      )
      lines[at].add("  ")
    }
  }

  lines.map(line => Text(line.trim_end()))
}
