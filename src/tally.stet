// Decides when a row is fully drawn, and records it then.
//
// A row that's written from end to end counts at once. But many programs redraw only the characters
// that differ, or one column at a time, and meanwhile a row may show one lot's number beside
// another's price. Such a row is a draft until the drawing pauses or the row is drawn over again.
//
// If the page turns before a pause, a draft still counts unless the program gave up on it. It
// didn't if the drawing came to rest afterward: the cursor was parked, a line was written below the
// list, or there was a brief silence. Nor did it if the cursor moved on from the row's last change
// to any place but the one where the next page began.
part tally/covering, tally/finishing, tally/messages, tally/parking, tally/passes
part tally/placing, tally/reading, tally/recounting, tally/settling, tally/strokes

import ./boxes { has_edge_at, is_edged, is_level }
import ./cells { has_dashes }
import ./headings { Comparison, Likeness }
import ./layout { Layout, Marks }
import ./layout/split_lots
import ./ledger { Ledger, keeps_exclusions }
import ./lines { Line, Span, Word }
import ./popups { Popups }
import ./rows { Row }
import ./screen { Cursor, Effects, Event, Screen, Visit }
import ./tally/drafts { Doubt, Draft, Drafts, Place }
import ./tally/pace { Pace }
import ./tally/tables { Showing, Tables }
import ./tally/trail { Trail }

// `open` is the row that the cursor is still in. `earlier_grades` are those that had a counted lot
// just before a recount.
pub type Tally {
  layout: Layout,
  popups: Popups,
  pub readonly ledger: Ledger = Ledger(),
  tables: Tables = Tables(),
  drafts: Drafts = Drafts(),
  open: Draft? = none,
  last_pass: Pass? = none,
  trail: Trail = Trail(),
  pace: Pace,
  last_message: Message? = none,
  earlier_grades: Set<Text> = Set(),
}
  // Nothing that the program draws forgets a lot, excludes one or brings one back.
  claim every method except [toggle_excluded, recount] {
    keeps_exclusions((old self).ledger, @ledger)
  }

// Starts with the rows that are on the screen already. The program may be partway through the
// cursor's row, so that's left to `observe` if its values have changed.
pub fn Tally.new(take marked: Layout, shown: Screen, pause: Duration, now: MonotonicTime) -> Tally {
  popups = Popups(marked.rules, marked.marks.extent())
  var tally = Tally { layout: marked, popups, pace: Pace(pause, now) }
  visit = shown.open_visit()
  for at in 0..shown.pane.rows {
    line = tally.line(shown.text(at), at, shown)
    row = tally.take_in(line, at, "", shown) else continue
    if tally.is_other_table() { continue }

    if visit is some(open) and open.row == at {
      was = tally.read(Line(open.before, line.width)) else continue
      if was.lot != row.lot or was.reading != row.reading { continue }
    }

    tally.enter(row, serial: 0)
  }

  tally.observe(shown, now)
  tally
}

pub fn Tally.toggle_excluded(edit self, number: Str) {
  @ledger.set_excluded(number, not @ledger.lots[number].is_excluded)
}

// Puts the program's output on the screen, and follows what it draws.
pub fn Tally.follow(edit self, output: [u8], edit shown: Screen, now: MonotonicTime) -> Effects {
  effects = shown.push(output, (event, so_far) => {
    invariant keeps_exclusions((old self).ledger, @ledger)

    @handle(event, so_far, now)
  })

  @observe(shown, now)
  effects
}

fn Tally.handle(edit self, event: Event, shown: Screen, now: MonotonicTime) {
  match event {
    :left(whole) => {
      visit = @without_pointing(whole)
      @notice_box(visit, shown)
      @notice_moved_dashes(visit, shown, now)
      @notice_heading(visit, shown)
      @notice_box_on_heading(shown)
      @finish_visit(visit, shown, now, has_left: true)
    }
    :went_back(visit) => @finish_pass(visit, shown, now)
    :parked => @notice_moving_on(shown)
    :wiped(from_row) => {
      @notice_parking(from_row)
      @drop_abandoned(from_row)
      @tables.note_wipe(from_row)
    }
  }
}

// Looks at the row that the cursor is in.
pub fn Tally.observe(edit self, shown: Screen, now: MonotonicTime) {
  visit = shown.open_visit().map(whole => @without_pointing(whole))
  if visit is some(open) { @record_replaced_pass(open, shown, now) } else { @last_pass = none }
  if visit != @open?.visit {
    if visit is some(open) {
      @notice_box(open, shown)
      @notice_moved_dashes(open, shown, now)
      @notice_box_on_heading(shown)
    }

    @open = if visit is some(open) { @draft_of(open, shown, now) } else { none }
  }

  if @open is not none or not @drafts.waiting.is_empty() { @pace.wait_for_lull(now) }
}

fn Tally.finish_visit(edit self, visit: Visit, shown: Screen, now: MonotonicTime, has_left: Bool) {
  width = shown.pane.columns
  @record_replaced_pass(visit, shown, now)
  @last_pass = none
  @notice_parking(visit.row)
  @trail.note_visit(visit)

  earlier_pieces = @close_draft_under(visit, shown)
  var draft = @draft_of(visit, shown, now) else return @notice_other_line(visit, shown)

  @drafts.number(edit draft)
  @trail.note_lot(draft.place())
  @pace.note_lot(now)

  is_whole = has_left and visit.drawn.contains(@layout.marks.extent())
  awaits_next_row = @popups.may_cover(visit.row, shown)
    or (draft.doubt is not none and visit.row < shown.pane.rows - 1)
  if is_whole and (draft.row.is_covered or not awaits_next_row) { return @record(draft) }

  // A row's first pieces may be drawn before there's enough of it to be known for a lot's.
  before = Line(visit.before, width)
  if @read(before) is none { draft.pieces.append(before.words.map(word => word.span)) }

  draft.pieces.append(earlier_pieces)
  @drafts.add(draft)
}

fn Tally.record(edit self, draft: Draft) {
  if draft.showing is not :own or @drafts.is_outdated(draft) { return }
  row = if draft.doubt is some(doubt) and doubt.is_box {
    doubt.as_box else return
  } else {
    draft.row
  }

  if not @only_adds_box(row) { @enter(row, draft.serial) }
  if not row.is_covered { @drafts.note_recorded(row.lot, draft.serial) }
}

// All that a row under a box can tell is that there's such a lot.
fn Tally.enter(edit self, row: Row, serial: Int) {
  claim if row.is_covered and (old @ledger).seen(row.lot) is not none {
    identical(@ledger, old @ledger)
  }

  claim if not row.is_covered { @ledger.seen(row.lot)?.row == row }

  if row.is_covered and (@ledger.seen(row.lot) is not none or @is_disguised(row)) { return }
  @ledger.record(row, serial)
}
