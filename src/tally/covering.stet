// Keeps a pop-up box, as it opens and closes, from changing the rows that it covers.
part of tally

// A row may not be known to be in a box until more of the box is drawn, or all of it is erased.
fn Tally.notice_box(edit self, visit: Visit, shown: Screen) {
  if not @drafts.waiting.is_empty() { @review_doubts(visit, shown) }
  if @popups.is_erased_by(visit, shown) {
    for draft in @drafts.waiting.values() {
      if draft.only_erased and @leaves_hole(draft.visit, draft.row, shown) {
        @drafts.waiting.swap_remove(draft.place())
      }
    }
  }

  if not @popups.notice(visit, shown) or @drafts.waiting.is_empty() { return }

  for row in 0..shown.pane.rows {
    text = shown.text(row)
    if not @drafts.waiting.has((row, text)) { continue }

    line = @popups.line(text, row, shown)
    if line.sides.is_empty() { continue }

    match @read(line) {
      some(reread) => @drafts.add(@drafts.waiting[(row, text)].read_as(reread))
      none => @drafts.waiting.swap_remove((row, text))
    }
  }
}

// A program may blank a box's place before it draws the edges, or draw a lid before its corners.
// `line` is what the visit left.
fn Tally.is_start_of_box(self, draft: Draft, visit: Visit, line: Line, shown: Screen) -> Bool {
  first = draft.visit.drawn
  box = @layout.box_on(line)
  edges =
    (if is_edged(visit.after, visit.drawn) { some(visit.drawn) } else { box }) else return false
  has_grown = edges.contains(first) and edges.width() - first.width() is 1 | 2
  if has_grown and is_level(draft.visit.after, first) { return true }
  if not draft.only_erased { return false }
  if @popups.was_cleared_by(draft.visit, shown) { return true }

  (first.contains(edges) and (edges.start <= first.start + 1 or edges.end == first.end))
    or (box is some(span)
      and span.touches(first)
      and @makes_up(draft.row, Line(draft.visit.before, line.width)))
}

// Erasing a box leaves a hole in the row, until the program draws what was under it. But the row
// may really be blank there, if the rest of the box's place isn't.
fn Tally.leaves_hole(self, visit: Visit, row: Row, shown: Screen) -> Bool {
  (before, after) = (Line(visit.before, shown.pane.columns), Line(visit.after, shown.pane.columns))
  if @popups.drawn_over(visit) is some(box) and @read(before)?.lot == row.lot {
    hid_nothing = row.reading is :offer(_) and @layout.column_under(box, after) is none
    return @popups.is_erased_by(visit, shown) and not hid_nothing
  }

  @popups.is_erased_by(visit, shown)
    or (@layout.box_on(after) is none
      and @layout.box_on(before) is not none
      and not @had_lone_edge(row.lot, before)
      and @makes_up(row, before))
}

// Whether erasing part of `before` has left what reads as another lot, or as other values.
fn Tally.makes_up(self, row: Row, before: Line) -> Bool {
  was = @read(before) else return not @has_last_values(row)
  if @has_last_values(row) { return was.is_covered and @is_flagged(row.lot) }
  was.lot != row.lot or (row.reading is :offer(_) and row.reading != was.reading)
}

fn Tally.is_put_back(self, draft: Draft) -> Bool {
  Visit { before, drawn, .. } = draft.visit
  if draft.row.reading is :flagged(_) or not before.contains(draft.row.lot) { return false }

  box = @popups.drawn_over(draft.visit) else @layout.box_on(Line(before, drawn.end))
  box?.end == drawn.end
    or (@has_last_values(draft.row) and (@is_flagged(draft.row.lot) or box is not none))
}

fn Tally.is_flagged(self, lot: Str) -> Bool { @ledger.seen(lot)?.row.reading is some(:flagged(_)) }

// Whether the row has the values that its lot last counted at.
fn Tally.has_last_values(self, row: Row) -> Bool {
  @ledger.seen(row.lot)?.readable?.reading == row.reading
}

// A box that leaves an offer's values alone may still hide the supplier, whom a plan has to show.
fn Tally.only_adds_box(self, row: Row) -> Bool {
  known = @ledger.seen(row.lot)?.row else return false
  row.reading is :offer(_)
    and row.reading == known.reading
    and row.text != known.text
    and (@layout.has_real_box(Line(row.text, 0)) or has_dashes(row.text))
}

// A box may hide what tells a subtotal, or a remark such as L-1002 X, from a new lot.
fn Tally.is_disguised(self, row: Row) -> Bool {
  if @ledger.has_had_grade(row.lot) { return true }

  number = split_lots.origin(row.lot) else return false
  @ledger.seen(number) is some(lot) and lot.row.text.contains(row.lot)
}
