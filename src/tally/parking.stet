// Tells from where the cursor goes that the program has finished drawing, without waiting for a
// pause.
part of tally

// The drawing goes on in `row`.
fn Tally.notice_parking(edit self, row: Int) {
  if @trail.has_parked_before(row) { @drafts.note_rest() }
}

// The cursor may be waiting where it is, now that the last row has been drawn.
fn Tally.notice_moving_on(edit self, shown: Screen) {
  if shown.open_visit() is some(open) {
    if edit @last_pass is some(pass) and pass.visit.after == open.after {
      pass.visit.parked = shown.cursor
    }
  } else if @trail.just_drawn is some(place) and edit @drafts.waiting.get(place) is some(draft) {
    draft.visit.parked = shown.cursor
  }
}

// Takes a visit to a line that isn't a lot's row.
fn Tally.notice_other_line(edit self, visit: Visit, shown: Screen) {
  if visit.after.is_empty() { return }
  if @is_footer(visit) { @drafts.note_rest() }

  // The cursor may have come back up from a page number.
  if @trail.just_drawn is some((row, _)) and row < visit.row { @notice_moving_on(shown) }
}

// A line that was begun further right may yet become a lot's row.
fn Tally.is_footer(self, visit: Visit) -> Bool {
  visit.row > @trail.last_lot_row and visit.drawn.start <= @layout.marks.extent().start
}

// Whether the row would have counted, had the program paused where it put its cursor.
fn Tally.has_moved_on(self, draft: Draft) -> Bool {
  is_parked = draft.visit.parked is some(cursor) and not @is_poised(draft.visit, cursor)
  (is_parked or retraces(draft.visit, draft)) and not @drafts.had_stalled_at(draft.place())
}

// Whether the cursor is where more of the visit's row would be drawn.
fn Tally.is_poised(self, visit: Visit, cursor: Cursor) -> Bool {
  // After a lot number, it may also have jumped ahead to a field that it has yet to draw.
  drawn = visit.drawn
  is_at_next_field =
    drawn.start < @layout.marks.lot.end and drawn.end < cursor.column < @layout.marks.extent().end
  cursor.row == visit.row and (cursor.column == drawn.end or is_at_next_field)
}

// Curses moves its cursor by writing what's there, if that's no longer than an escape sequence.
const max_retraced = 4

// Whether the visit only moved the cursor a little way along what had been drawn.
fn retraces(visit: Visit, draft: Draft) -> Bool {
  visit.before == visit.after
    and 0 < visit.drawn.width() <= max_retraced
    and draft.pieces.any(piece => piece.end > visit.drawn.end)
}
