// Finds which table each row is in, by the nearest heading above it. A row with none above it is in
// the table that was last seen.
part of tally

// A heading that's `boxed` differs from the marked one, but that may be the box's doing.
type Sighting = clear(Likeness) | boxed

// Returns none if the screen's `row` doesn't show that there's a heading there.
fn Tally.heading_in(self, row: Int, shown: Screen) -> Sighting? {
  Comparison { likeness, top, end, missing } =
    try (try @layout.heading).compare(row, at => line_in(at, shown))
  if likeness is :same { return :clear(likeness) }

  for at in max(top - missing, 0)..min(end + missing, shown.pane.rows) {
    line = @popups.line(shown.text(at), at, shown)

    // A missing line's place may have the table's own rule.
    is_boxed = if top <= at < end {
      @popups.is_over(line, at, shown)
        or (likeness is :partial and @layout.box_on(line) is not none)
    } else {
      @layout.has_real_box(line)
    }

    if is_boxed { return :boxed }
  }

  :clear(likeness)
}

fn line_in(row: Int, shown: Screen) -> Line? {
  if 0 <= row < shown.pane.rows { Line(shown.text(row), shown.pane.columns) } else { none }
}

// The panel follows a heading that's drawn or erased, without waiting for a row.
fn Tally.notice_heading(edit self, visit: Visit, shown: Screen) {
  heading = @layout.heading else return
  role = heading.role(Line(visit.after, shown.pane.columns))
  if role is not some(:familiar) and heading.role(Line(visit.before, shown.pane.columns)) is none {
    is_above = @last_placed is some((row, _)) and visit.row < row
    if role is some(:full) or (is_above and role is not none) { @last_placed = none }
    return
  }

  @last_placed = none
  var below = visit.row + 1 + heading.height()  // The line may be the first of a heading.
  while @nearest_heading(below, shown) is some((row, :clear(likeness))) {
    // A line of keys may pass for an unrelated heading, but it has no rows.
    if likeness is not :unrelated or @has_row_between(row, visit.row, shown) {
      return @go_under(likeness, row)
    }

    below = row
  }
}

fn Tally.has_row_between(self, top: Int, bottom: Int, shown: Screen) -> Bool {
  for at in top + 1..bottom {
    if @read(Line(shown.text(at), shown.pane.columns)) is not none { return true }
  }

  false
}

// Takes a lot's row, which is in the screen's row `at`.
fn Tally.place(edit self, row: Row, at: Int, shown: Screen) {
  if @layout.heading is none { return }

  match @nearest_heading(at, shown) {
    // A program may scroll by drawing everything again. Then the first row is one that was seen.
    some((_, :clear(:topless))) => {
      is_seen = @ledger.seen(row.lot)?.row.reading == row.reading
      if is_seen and @last_placed is none and @partial_heading is not none { @go_back_to_list() }
    }
    some((heading_row, :clear(likeness))) => @go_under(likeness, heading_row)
    some((_, :boxed)) | none => {}
  }

  @last_placed = (at, row.text)
}

// Looks no higher than the last row that was placed, or than one that has taken its place.
fn Tally.nearest_heading(self, below: Int, shown: Screen) -> (Int, Sighting)? {
  for row in reverse 0..below {
    if @last_placed is some((was, text))
        and (was == below or (was == row and shown.text(row) == text)) {
      break
    }

    if @heading_in(row, shown) is some(sighting) { return (row, sighting) }
  }

  none
}

fn Tally.go_under(edit self, likeness: Likeness, row: Int) {
  if likeness is :same { return @go_back_to_list() }

  may_be_own =
    likeness is :partial | :topless and (not @is_other_table or @partial_heading is not none)
  @partial_heading = if may_be_own { row } else { none }
  @is_other_table = true
}

// A box's blanks or first strokes may have spoiled the heading before they could be known for a
// box.
fn Tally.notice_box_on_heading(edit self, shown: Screen) {
  row = @partial_heading else return
  if row >= shown.pane.rows { return }

  is_boxed = @popups.is_over(@popups.line(shown.text(row), row, shown), row, shown)
  if is_boxed or @heading_in(row, shown) is some(:boxed) { @go_back_to_list() }
}

// A row that's as partial as its heading was is the list's, unless the program has rested since.
fn Tally.go_back_to_list(edit self) {
  if @partial_heading is not none {
    for _, edit draft in @drafts.waiting {
      if draft.row.reading is :flagged(_) and draft.serial > @drafts.rested_serial {
        draft.lacks_heading = false
      }
    }
  }

  (@is_other_table, @partial_heading) = (false, none)
}
