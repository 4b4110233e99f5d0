// Reads a line by the layout, with what the rest of the screen and the lots so far show about it.
part of tally

// Splits the text of the screen's `row`, and marks what the other rows show about its edges.
pub fn Tally.line(self, text: Str, row: Int, shown: Screen) -> Line {
  var line = @popups.line(text, row, shown)
  if @layout.edge_in_value(line) is some(edge) and not @popups.goes_on_from(edge, row, shown) {
    line.lone_edge = edge
  }

  line
}

// Returns none if the line isn't a lot's row.
pub fn Tally.read(self, line: Line) -> Row? {
  @layout.read(
    line,
    lot => @ledger.seen(lot) is not none or @drafts.waiting.any((_, draft) => draft.row.lot == lot),
  )
}

// Reads a line that has taken the place of `before`, in the screen's row `at`.
fn Tally.take_in(edit self, line: Line, at: Int, before: Str, shown: Screen) -> Row? {
  row = try @read(line)
  if @as_message(row, line, at, before, shown) is some(message) {
    @last_message = message
    return none
  }

  @place(row, at, shown)
  match @tables.showing {
    :own => {
      @layout.note_widths(row, line)
      @layout.splits.notice(row)
    }
    :partial(_) => {}
    :other => return none
  }

  row
}

fn Tally.draft_of(edit self, visit: Visit, shown: Screen, now: MonotonicTime) -> Draft? {
  var line = @popups.line(visit.after, visit.row, shown)
  doubt = @layout.edge_in_value(line).map(edge => {
    Doubt { edge, is_box: @popups.goes_on_from(edge, visit.row, shown), as_box: @read(line) }
  })

  line.lone_edge = doubt?.edge
  row = try @take_in(line, visit.row, visit.before, shown)
  only_erased =
    visit.drawn.width() >= 0 and not line.words.any(word => word.span.overlaps(visit.drawn))

  if only_erased and @leaves_hole(visit, row, shown) { return none }
  Draft(row, visit, only_erased, now, doubt, @tables.showing)
}
