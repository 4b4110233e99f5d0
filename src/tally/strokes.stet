// Follows strokes that only the rows around them can tell from a box: a lone | or +- in a value,
// and dashes from one of the table's rules to another.
part of tally

// Keeps each doubt as a pause would settle it, in case the page turns first.
fn Tally.review_doubts(edit self, visit: Visit, shown: Screen) {
  for row in max(visit.row - 1, 0)..min(visit.row + 2, shown.pane.rows) {
    place = (row, if row == visit.row { visit.before } else { shown.text(row) })
    edit draft = @drafts.waiting.get(place) else continue
    edit doubt = draft.doubt else continue
    if row < visit.row {
      doubt.is_box = @popups.goes_on_from(doubt.edge, row, shown)
      continue
    }

    // The next page begins higher up, and its rows say nothing about this one.
    line = @popups.line(visit.after, visit.row, shown)
    is_next_page =
      visit.drawn.overlaps(@layout.marks.lot) and @layout.edge_in_value(line) is not none
    if not is_next_page and has_edge_at(line, doubt.edge, @layout.rules) { doubt.is_box = true }
  }
}

// Whether the line is the lot's row, and its only edge was found to be no box's.
fn Tally.had_lone_edge(self, lot: Str, line: Line) -> Bool {
  row = @ledger.seen(lot)?.row else return false
  row.text == line.text and not row.is_covered and @layout.edge_in_value(line) is not none
}

// The rows that were only thought to be in a dashed box count as drawn now.
fn Tally.notice_moved_dashes(edit self, visit: Visit, shown: Screen, now: MonotonicTime) {
  for earlier in @popups.release_from_dashes(visit, shown) {
    var draft = @draft_of(earlier, shown, now) else continue
    @drafts.number(edit draft)
    @drafts.add(draft)
  }
}
