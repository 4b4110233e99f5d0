// Finds which table each row is in, by the nearest heading above it. A row with none above it is in
// the table that was last seen.
part of tally

// A heading that's `boxed` differs from the marked one, but that may be the box's doing.
type Sighting = clear(Likeness) | boxed

// Returns none if the screen's `row` isn't a heading.
fn Tally.heading_in(self, row: Int, shown: Screen) -> Sighting? {
  line = Line(shown.text(row), shown.pane.columns)
  likeness = try (try @layout.heading).compare(line)
  is_boxed = (likeness is not :same and @is_under_box(row, shown))
    or (likeness is :partial and @layout.box_on(line) is not none)
  if is_boxed { :boxed } else { :clear(likeness) }
}

fn Tally.is_under_box(self, row: Int, shown: Screen) -> Bool {
  @boxes.is_over(@boxes.line(shown.text(row), row, shown), row, shown)
}

// The panel follows a heading that's drawn or erased, without waiting for a row.
fn Tally.notice_heading(edit self, visit: Visit, shown: Screen) {
  heading = @layout.heading else return
  if [visit.after, visit.before].all(
    text => heading.compare(Line(text, shown.pane.columns)) is none
  ) {
    return
  }

  // A line of keys may pass for an unrelated heading, but it has no rows.
  @last_placed = none
  if @nearest_heading(visit.row + 1, shown) is some((row, :clear(likeness)))
      and likeness is not :unrelated {
    @go_under(likeness, row)
  }
}

// Takes a lot's row, which is in the screen's row `at`.
fn Tally.place(edit self, text: Str, at: Int, shown: Screen) {
  if @layout.heading is none { return }
  if @nearest_heading(at, shown) is some((row, :clear(likeness))) { @go_under(likeness, row) }
  @last_placed = (at, text)
}

// Looks no higher than the last row that was placed, which may have scrolled up since.
fn Tally.nearest_heading(self, below: Int, shown: Screen) -> (Int, Sighting)? {
  for row in reverse 0..below {
    if @last_placed is some((was, text))
        and (was == row or was == below)
        and shown.text(row) == text {
      break
    }

    if @heading_in(row, shown) is some(sighting) { return (row, sighting) }
  }

  none
}

fn Tally.go_under(edit self, likeness: Likeness, row: Int) {
  if likeness is :same { return @go_back_to_list() }

  may_be_own = likeness is :partial and (not @is_other_table or @partial_heading is not none)
  @partial_heading = if may_be_own { row } else { none }
  @is_other_table = true
}

// A box's blanks or first strokes may have spoiled the heading before they could be known for a
// box.
fn Tally.notice_box_on_heading(edit self, shown: Screen) {
  if @partial_heading is some(row) and row < shown.pane.rows and @is_under_box(row, shown) {
    @go_back_to_list()
  }
}

// A row that's as partial as its heading was is the list's, unless the program has rested since.
fn Tally.go_back_to_list(edit self) {
  if @partial_heading is not none {
    for _, edit draft in @drafts {
      if draft.row.reading is :flagged(_) and draft.serial > @rested_serial {
        draft.lacks_heading = false
      }
    }
  }

  (@is_other_table, @partial_heading) = (false, none)
}
