// Decides whether the program had finished a draft that leaves the screen before a pause, or had
// given up on it.
part of tally

// How a draft leaves the screen: a later visit to its row draws over it, the screen is wiped, or
// the visit that drew it goes back along the row and puts another lot there.
type Exit = drawn_over | wiped | same_visit

// There are three signs that the program was done with a row: the drawing `is_complete`, the cursor
// `has_moved_on`, or the program `has_rested` since. Which can be trusted depends on the exit.
fn Tally.is_finished(self, draft: Draft, exit: Exit) -> Bool {
  match exit {
    // A wipe draws nothing in the row, so no erasing was making room for it. Only the last row
    // that was drawn is in question, so if the cursor went down from it, that was to a clock.
    :wiped => @is_complete(draft) or @drafts.has_rested(draft) or @has_moved_on(draft)

    // Until the program rests or moves on, erasing may only be making room for the new row. And a
    // page is drawn from the top, so the program had finished a row that it went on down from.
    :drawn_over => {
      if @drafts.has_rested(draft) or @has_moved_on(draft) { return true }
      if draft.only_erased and draft.row.reading is :flagged(_) { return false }

      went_on_down = draft.visit.next_row is some(next) and next > draft.visit.row
      @is_complete(draft) or (went_on_down and not @drafts.had_stalled_at(draft.place()))
    }

    // A rest would have ended the visit, so there was none. Only a new lot's row is in question,
    // and a number that erasing has made is just what's left of the last one. As when it's drawn
    // over, a replaced row that reads as an offer needs no other sign.
    :same_visit => not draft.only_erased
      and (draft.row.reading is :offer(_) or @is_complete(draft) or @has_moved_on(draft))
  }
}

// If the visit drew over a draft, erased it or hid it, it counts unless it was given up on. If it
// drew elsewhere in the row, the draft was only half of a row, and this returns its pieces.
fn Tally.close_draft_under(edit self, visit: Visit, shown: Screen) -> List<Span> {
  draft = @drafts.waiting.swap_remove((visit.row, visit.before)) else return []
  width = shown.pane.columns
  line = @popups.line(visit.after, visit.row, shown)
  if @is_start_of_box(draft, visit, line, shown) {
    // Any earlier pieces were a change to the row that the box has fallen on.
    was_changed =
      draft.pieces.size > 1 and not @drafts.had_stalled_at((visit.row, draft.visit.before))
    if was_changed and @read(Line(draft.visit.before, width)) is some(row) {
      @record(draft.read_as(row))
    }

    return []
  }

  if @drafts.has_rested(draft) and @drafts.is_outdated(draft) { return [] }

  has_gone = line.words.is_empty()
    or (@layout.box_on(line) is some(box) and box != @layout.box_on(Line(visit.before, width)))
  is_replaced = not @is_continued(draft, visit, width)
    or (has_gone and @is_finished(draft, :drawn_over))
    or @begins_next_lot(draft, visit, width)
  if not is_replaced { return draft.pieces }

  // Once it's known to be replaced, an offer or a row that was drawn to its end needs no other
  // sign.
  is_whole = draft.row.reading is :offer(_) or @reaches_end(draft.visit)
  if is_whole or @is_finished(draft, :drawn_over) { @record(draft) }

  []
}

// A program that stops partway along a row, and then clears the screen, has given up on that row.
fn Tally.drop_abandoned(edit self, from_row: Int) {
  place = @trail.just_drawn else return
  draft = @drafts.waiting.get(place) else return
  if draft.visit.row >= from_row and not @is_finished(draft, :wiped) {
    @drafts.waiting.swap_remove(place)
  }
}

// A program that draws a row in several visits either goes on from where it stopped, or draws whole
// fields. One that sends only the characters that differ does all of a row in one visit.
fn Tally.is_continued(self, draft: Draft, visit: Visit, width: Int) -> Bool {
  if draft.pieces.any(piece => piece.overlaps(visit.drawn)) { return false }

  // A whole field can split a word too, if that's one like SOLD that lay across two of them.
  if not (@drafts.has_rested(draft) or visit.drawn.touches(@layout.marks.lot)) { return true }

  so_far = Span.around(draft.pieces) else panic("a draft has a piece")
  visit.drawn.start == draft.visit.drawn.end
    or not (splits_word(so_far, Line(visit.before, width))
      or splits_word(visit.drawn, Line(visit.after, width)))
}

fn splits_word(drawn: Span, line: Line) -> Bool {
  line.words.any(word => [drawn.start, drawn.end].any(at => word.span.start < at < word.span.end))
}

// Whether a visit that follows a rest is to another lot's row, though it doesn't draw over the
// draft's pieces. A program that works across one row, to or from its lot number, skips no field.
fn Tally.begins_next_lot(self, draft: Draft, visit: Visit, width: Int) -> Bool {
  if not @drafts.has_rested(draft) { return false }

  Marks { lot, weight, price, grade } = @layout.marks
  values = [weight, price, grade]
  is_flagged = draft.row.reading is :flagged(_)
  if not visit.drawn.overlaps(lot) {
    skipped = Span { start: draft.visit.drawn.end, end: visit.drawn.start }
    return is_flagged
      and draft.visit.drawn.overlaps(lot)
      and values.any(value => skipped.contains(value))
  }

  // One change that spoiled every value can't be told from the next row's, and a flag is safer.
  if is_flagged and draft.pieces.size == 1 { return true }

  (before, after) = (Line(visit.before, width), Line(visit.after, width))
  values.any(value => {
    if before.cell(value) is not none and after.cell(value) is none { return true }
    if visit.drawn.overlaps(value) { return is_flagged }

    is_on_the_way = (value.start < lot.start) == (draft.visit.drawn.start < lot.start)
    is_on_the_way and not draft.pieces.any(piece => piece.overlaps(value))
  })
}

// Whether the drawing stopped after every field, at the row's end, in its margin, at the end of a
// new value for the same lot, or once it had put back what a box hid.
fn Tally.is_complete(self, draft: Draft) -> Bool {
  drawn = draft.visit.drawn
  has_every_field = @layout.marks.spans()
    .all(span => draft.pieces.any(piece => piece.start < span.end <= piece.end))
  if has_every_field or @reaches_end(draft.visit) or @is_put_back(draft) { return true }
  if @ends_in_margin(draft.visit) or @is_past_last_value(draft.visit) { return true }

  drawn.start > @layout.marks.lot.end
    and draft.row.reading is :offer(_)
    and Line(draft.row.text, drawn.end).words.any(word => word.span.end == drawn.end)
}

fn Tally.reaches_end(self, visit: Visit) -> Bool {
  visit.ends_line or visit.drawn.end >= @layout.marks.extent().end
}

// Whether the visit last wrote a mark or a space before the marked columns. Erasing writes nothing.
fn Tally.ends_in_margin(self, visit: Visit) -> Bool {
  0 < visit.drawn.end <= @layout.marks.extent().start
    and visit.drawn.width() != 0
    and not visit.after.char_list().first_items(visit.drawn.end).any(lines.is_alphanumeric)
}

// The last value may not fill its column. The program is done if it has skipped past that value, or
// has just written a grade that's known, and isn't the start of another.
fn Tally.is_past_last_value(self, visit: Visit) -> Bool {
  marks = @layout.marks
  last = marks.spans().max_by(span => span.end) else panic("there are four")
  value = Line(visit.after, last.end).cell(last) else return false
  if visit.skipped_to is some(column) { return column >= value.span.end }

  last == marks.grade
    and value.span.end == visit.drawn.end
    and @known_grades().filter(grade => grade.starts_with(value.text)) == [value.text]
}

fn Tally.known_grades(self) -> List<Text> { Set.of(@ledger.grades()).union(@earlier_grades).keys() }
