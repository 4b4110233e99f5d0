// Finds which table each row is in, by the nearest heading above it. A row with none above it is in
// the table that was last seen.
part of tally

// A heading that's `boxed` differs from the marked one, but that may be the box's doing.
type Sighting = clear(Likeness) | boxed

pub fn Tally.is_other_table(self) -> Bool { @tables.showing is not :own }

// Returns none if the screen's `row` doesn't show that there's a heading there.
fn Tally.heading_in(self, row: Int, shown: Screen) -> Sighting? {
  Comparison { likeness, top, end, missing } =
    try (try @layout.heading).compare(row, at => line_in(at, shown))
  if likeness is :same { return :clear(likeness) }

  for at in max(top - missing, 0)..min(end + missing, shown.pane.rows) {
    line = @popups.line(shown.text(at), at, shown)

    // A missing line's place may have the table's own rule.
    is_boxed = if top <= at < end {
      @popups.is_over(line, at, shown)
        or (likeness is :partial and @layout.box_on(line) is not none)
    } else {
      @layout.has_real_box(line)
    }

    if is_boxed { return :boxed }
  }

  :clear(likeness)
}

fn line_in(row: Int, shown: Screen) -> Line? {
  if 0 <= row < shown.pane.rows { Line(shown.text(row), shown.pane.columns) } else { none }
}

// The panel follows a heading that's drawn or erased, without waiting for a row.
fn Tally.notice_heading(edit self, visit: Visit, shown: Screen) {
  heading = @layout.heading else return
  role = heading.role(Line(visit.after, shown.pane.columns))
  if role is not some(:familiar) and heading.role(Line(visit.before, shown.pane.columns)) is none {
    is_above = @tables.last_placed is some((row, _)) and visit.row < row
    if role is some(:full) or (is_above and role is not none) { @tables.last_placed = none }
    return
  }

  @tables.last_placed = none
  var below = visit.row + 1 + heading.height()  // The line may be the first of a heading.
  while @nearest_heading(below, shown) is some((row, :clear(likeness))) {
    // A line of keys may pass for an unrelated heading, but it has no rows.
    if likeness is not :unrelated or @has_row_between(row, visit.row, shown) {
      return @go_under(likeness, row)
    }

    below = row
  }
}

fn Tally.has_row_between(self, top: Int, bottom: Int, shown: Screen) -> Bool {
  for at in top + 1..bottom {
    if @read(Line(shown.text(at), shown.pane.columns)) is not none { return true }
  }

  false
}

// Takes a lot's row, which is in the screen's row `at`.
fn Tally.place(edit self, row: Row, at: Int, shown: Screen) {
  if @layout.heading is none { return }

  match @nearest_heading(at, shown) {
    // A program may scroll by drawing everything again. Then the first row is one that was seen.
    some((heading_row, :clear(:topless))) => {
      is_seen = @ledger.seen(row.lot)?.row.reading == row.reading
      if is_seen and @tables.last_placed is none and @tables.showing is :partial(_) {
        @go_under(:same, heading_row)
      }
    }
    some((heading_row, :clear(likeness))) => @go_under(likeness, heading_row)
    some((_, :boxed)) | none => {}
  }

  @tables.last_placed = (at, row.text)
}

// Looks no higher than the last row that was placed, or than one that has taken its place.
fn Tally.nearest_heading(self, below: Int, shown: Screen) -> (Int, Sighting)? {
  for row in reverse 0..below {
    if @tables.last_placed is some((was, text))
        and (was == below or (was == row and shown.text(row) == text)) {
      break
    }

    if @heading_in(row, shown) is some(sighting) { return (row, sighting) }
  }

  none
}

fn Tally.go_under(edit self, likeness: Likeness, row: Int) {
  if @tables.go_under(likeness, row) { @drafts.adopt_partial_rows() }
}

// A box's blanks or first strokes may have spoiled the heading before they could be known for a
// box.
fn Tally.notice_box_on_heading(edit self, shown: Screen) {
  :partial(row) = @tables.showing else return
  if row >= shown.pane.rows { return }

  is_boxed = @popups.is_over(@popups.line(shown.text(row), row, shown), row, shown)
  if is_boxed or @heading_in(row, shown) is some(:boxed) { @go_under(:same, row) }
}

// The table that each of the screen's rows is in. `place` follows rows as they're drawn, but these
// may have been drawn at any time. So it's none above the first heading, where either table may
// have lost its own by scrolling, and a heading that's boxed or topless tells nothing.
fn Tally.tables_on(self, shown: Screen) -> List<Showing?> {
  var showing: Showing? = none, by_row = List<Showing?>()
  for at in 0..shown.pane.rows {
    if @heading_in(at, shown) is some(:clear(likeness)) and likeness is not :topless {
      showing = (showing else @tables.showing).under(likeness, at)
    }

    by_row.push(showing)
  }

  if showing is none { List.filled(by_row.size, some(@tables.showing)) } else { by_row }
}
