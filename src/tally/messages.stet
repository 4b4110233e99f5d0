// Tells a message that begins with a lot number, such as "L-1002 selected", from that lot's row.
part of tally

// A line in the screen's `row` that was only about a lot, whose own row was `subject`.
data Message { row: Int, lot: Text, subject: Line }

// Takes a line that reads as `row`, and has just taken the place of `before` in the screen's row
// `at`.
fn Tally.as_message(self, row: Row, line: Line, at: Int, before: Str, shown: Screen) -> Message? {
  if row.reading is :offer(_) or not @layout.may_be_message(line) { return none }
  if @is_offer(Line(before, line.width)) { return none }

  subject = try @subject(row.lot, at, shown)
  if @layout.shares_cell(line, subject) { none } else { Message { row: at, lot: row.lot, subject } }
}

// The lot's own row, for a message in the screen's row `at`. One that's lower down may be left from
// the last page, unless `at` is above the list. A message may stay when its lot has scrolled away.
fn Tally.subject(self, lot: Str, at: Int, shown: Screen) -> Line? {
  for other in 0..(if at < @layout.first_row { shown.pane.rows } else { at }) {
    text = shown.text(other)
    if not text.contains(lot) { continue }

    line = @line(text, other, shown)
    row = @read(line) else continue
    is_own = row.reading is :offer(_) or row.is_covered or @ledger.seen(lot)?.row == row
    if row.lot == lot and is_own { return line }
  }

  last = try @last_message
  if last.row == at and last.lot == lot { last.subject } else { none }
}

fn Tally.is_offer(self, line: Line) -> Bool { @read(line)?.reading is some(:offer(_)) }

// A recount looks at a line long after it was drawn, so it goes by what was made of it then. One
// that may be a message is one, unless it was taken for the lot's row, or is what's left of that.
fn Tally.was_message(self, row: Row, line: Line, at: Int) -> Bool {
  if row.is_covered {
    last = @last_message else return false
    return last.row == at and last.lot == row.lot and not @layout.shares_cell(line, last.subject)
  }

  if row.reading is :offer(_) or not @layout.may_be_message(line) or @is_pending(row) {
    return false
  }

  own = @ledger.seen(row.lot)?.row else return true
  own.text != row.text and not @layout.shares_cell(line, Line(own.text, line.width))
}
