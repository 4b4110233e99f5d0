// The rows that wait to be recorded, and the order that rows were drawn in.
import ../lines { Span }
import ../rows { Row }
import ../screen { Visit }
import ./tables { Showing }

// `pieces` are the parts of the row that have been drawn, and `visit` drew the last of them.
// `only_erased` means that it wrote no word. `serial` numbers the rows in the order that they were
// drawn. `showing` is the table that it's in.
pub type Draft {
  pub readonly row: Row,
  pub pieces: List<Span>,
  pub visit: Visit,
  pub readonly only_erased: Bool,
  pub readonly time: MonotonicTime,
  pub readonly serial: Int = 0,
  pub doubt: Doubt?,
  pub readonly showing: Showing,
}

pub fn Draft.new(
  take row: Row,
  take visit: Visit,
  only_erased: Bool,
  time: MonotonicTime,
  take doubt: Doubt?,
  showing: Showing,
) -> Draft {
  Draft { row, pieces: [visit.drawn], visit, only_erased, time, doubt, showing }
}

// The same drawing, now that a box has settled how it's to be read.
pub fn Draft.read_as(self, take row: Row) -> Draft { Draft { ..self, row, doubt: none } }

// A | or +- in a value flags its row, unless the rows around it show it to be a box's `edge`. The
// line then reads as `as_box`.
pub data Doubt { edge: Span, is_box: Bool, as_box: Row? }

// A screen row and its text. While a page is being replaced, one lot may be in two places.
pub type Place = (Int, Text)

pub fn Draft.place(self) -> Place { (@visit.row, @visit.after) }

// `recorded` has the serial of each lot's row in the ledger, or of the recount that dropped it, for
// as long as an older draft might undo that. `rested_serial` was the last serial when the drawing
// last came to rest, and `stalled` is the row that it had stalled in at the last lull.
pub type Drafts {
  pub waiting: Map<Place, Draft> = Map(),
  recorded: Map<Text, Int> = Map(),
  last_serial: Int = 0,
  rested_serial: Int = 0,
  stalled: Place? = none,
}

pub fn Drafts.new() -> Drafts { Drafts {} }

// Makes it the latest row that was drawn.
pub fn Drafts.number(edit self, edit draft: Draft) {
  @last_serial += 1
  draft.serial = @last_serial
}

pub fn Drafts.add(edit self, take draft: Draft) { @waiting[draft.place()] = draft }

// The drawing has come to rest, after all of the rows so far.
pub fn Drafts.note_rest(edit self) { @rested_serial = @last_serial }

// A brief silence is a rest, unless the program has `stalled` partway along a row.
pub fn Drafts.note_lull(edit self, take stalled: Place?) {
  if stalled is none { @note_rest() }
  @stalled = stalled
}

pub fn Drafts.had_stalled_at(self, place: Place) -> Bool { @stalled == place }

pub fn Drafts.has_rested(self, draft: Draft) -> Bool {
  draft.serial <= @rested_serial and not @had_stalled_at(draft.place())
}

// A partial heading has turned out to be the buyer's own. A row that's as partial as that heading
// was is her table's too, unless the program has rested since.
pub fn Drafts.adopt_partial_rows(edit self) {
  for _, edit draft in @waiting {
    if draft.row.reading is :flagged(_) and draft.serial > @rested_serial { draft.showing = :own }
  }
}

// Whether a later row of its lot has been recorded, or a recount has dropped the lot since.
pub fn Drafts.is_outdated(self, draft: Draft) -> Bool {
  @recorded.get(draft.row.lot) is some(serial) and serial > draft.serial
}

// Any of the lot's drafts from before that serial is now outdated.
pub fn Drafts.note_recorded(edit self, lot: Str, serial: Int) {
  if not @waiting.is_empty() { @recorded[lot] = serial }
}

pub fn Drafts.outdate_all_but(edit self, kept: Set<Text>) {
  @last_serial += 1
  for _, draft in @waiting {
    if not kept.has(draft.row.lot) { @recorded[draft.row.lot] = @last_serial }
  }
}

pub fn Drafts.forget_if_settled(edit self) {
  if @waiting.is_empty() { @recorded.clear() }
}
