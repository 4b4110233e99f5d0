// Records the drafts when the drawing pauses, but holds back one that the program has stalled in.
part of tally

// When to call `settle`.
pub fn Tally.deadline(self, shown: Screen) -> MonotonicTime? {
  var times = @drafts.waiting.filter_map((_, draft) => @due(draft, shown))
  if @open is some(open) and @due(open, shown) is some(time) { times.push(time) }
  if @pace.lull_due is some(time) { times.push(time) }
  times.min()
}

// Records the drafts that are due by `now`.
pub fn Tally.settle(edit self, edit shown: Screen, now: MonotonicTime) {
  is_lull = @pace.take_lull(now)
  if @open is some(open)
      and (@is_due(open, shown, now) or (is_lull and not @is_stalled(open, shown))) {
    @finish_visit(copy open.visit, shown, open.time, has_left: false)
    @open = none
    shown.end_visit()
  }

  if is_lull { @drafts.note_lull(@stalled_place(shown)) }

  var ready = @drafts.waiting.values().filter(draft => @is_due(draft, shown, now))
  ready.sort_by(draft => draft.serial)
  for edit draft in ready {
    @drafts.waiting.swap_remove(draft.place())
    Visit { row, after, .. } = draft.visit
    if edit draft.doubt is some(doubt) and row < shown.pane.rows and shown.text(row) == after {
      doubt.is_box = @popups.goes_on_from(doubt.edge, row, shown)
    }

    @record(draft)
  }

  @drafts.forget_if_settled()
}

// Records the drafts without waiting for a pause, as when the program has ended.
pub fn Tally.flush(edit self, edit shown: Screen, now: MonotonicTime) {
  @settle(edit shown, now + @pace.pause)
}

fn Tally.is_due(self, draft: Draft, shown: Screen, now: MonotonicTime) -> Bool {
  @due(draft, shown) is some(time) and time <= now
}

// When the draft counts if nothing more is drawn. That's never, if the program has stalled in it.
fn Tally.due(self, draft: Draft, shown: Screen) -> MonotonicTime? {
  if @is_stalled(draft, shown) { none } else { @pace.due(draft.time) }
}

// Whether a change is being held back, because the program has stalled in its row.
pub fn Tally.is_waiting(self, shown: Screen) -> Bool { @stalled_place(shown) is not none }

fn Tally.stalled_place(self, shown: Screen) -> Place? {
  if @open is some(open) and open.visit.before != open.visit.after and @is_stalled(open, shown) {
    return open.place()
  }

  for place, draft in @drafts.waiting {
    if @is_stalled(draft, shown) { return place }
  }

  none
}

// Whether the program may have stalled partway along this row, with its cursor still there.
fn Tally.is_stalled(self, draft: Draft, shown: Screen) -> Bool {
  cursor = shown.cursor
  if cursor.row != draft.visit.row or @is_complete(draft) { return false }

  if @is_left_behind(draft, shown) and not @drafts.had_stalled_at(draft.place()) { return false }

  latest = if @open is some(open) and not retraces(open.visit, draft) {
    open.visit
  } else {
    draft.visit
  }

  not @ends_in_margin(latest) and @is_poised(latest, cursor)
}

// Takes a draft in the cursor's row, and says whether another line has taken its place.
fn Tally.is_left_behind(self, draft: Draft, shown: Screen) -> Bool {
  if shown.text(draft.visit.row) == draft.visit.after { return false }

  visit = shown.open_visit() else return true
  visit.before != draft.visit.after
    or (@is_finished(draft, :drawn_over) and draft.pieces.any(piece => piece.overlaps(visit.drawn)))
}
