// Follows a program that goes back along a row, so that several lots may pass through it in one
// visit.
part of tally

// A visit as it was when the cursor last went back along the row. `before` is the row's text the
// time before that. It's pending until it's recorded, unless the program had stalled in it.
data Pass { visit: Visit, before: Text, is_pending: Bool }

fn Tally.finish_pass(edit self, visit: Visit, shown: Screen, now: MonotonicTime) {
  before = copy (@last_pass?.visit.after else visit.before)
  if before == visit.after { return }

  @record_replaced_pass(visit, shown, now)
  is_pending = not @drafts.had_stalled_at((visit.row, visit.after))
  @last_pass = Pass { visit, before, is_pending }
}

// A program may go back for more of a row's fields. But if it drew a new lot's number, and has now
// replaced that, it was done with the row.
fn Tally.record_replaced_pass(edit self, visit: Visit, shown: Screen, now: MonotonicTime) {
  pass = @last_pass else return
  if not pass.is_pending or pass.visit.after == visit.after { return }

  var draft = @draft_of(pass.visit, shown, now) else return
  line = @line(visit.after, visit.row, shown)
  is_replaced = @read(Line(pass.before, line.width))?.lot != draft.row.lot
    and @read(line)?.lot != draft.row.lot
    and @layout.box_on(line) is none
  if not (is_replaced and @is_finished(draft, :same_visit)) { return }

  @drafts.number(edit draft)
  @record(draft)
  @last_pass = Pass { ..pass, is_pending: false }
}

// A program may go back along a row just to draw a pointer, or move its cursor by writing what's
// there already. That doesn't change how far it had drawn.
fn Tally.without_pointing(self, visit: Visit) -> Visit {
  drawing = @last_pass?.visit else return visit
  is_pointing = visit.after == drawing.after or @ends_in_margin(visit)
  if is_pointing {
    parked = visit.parked else drawing.parked
    Visit { ..visit, drawn: drawing.drawn, skipped_to: drawing.skipped_to, parked }
  } else {
    visit
  }
}
