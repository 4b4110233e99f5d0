// Where the cursor has just been, and where it went from there.
import ../screen { Visit }
import ./drafts { Place }

// `last_lot_row` is the screen's row in which a lot was last drawn. `just_drawn` is that row with
// its text, until the program goes on to draw elsewhere. `next_row` is where the last visit jumped.
pub type Trail {
  pub readonly last_lot_row: Int = 0,
  pub readonly just_drawn: Place? = none,
  next_row: Int? = none,
}

pub fn Trail.new() -> Trail { Trail {} }

pub fn Trail.note_visit(edit self, visit: Visit) {
  @next_row = visit.next_row

  // The program has moved on from the last row, unless it comes straight back, as from a clock.
  if @just_drawn is some((row, _)) and row != visit.next_row { @just_drawn = none }
}

pub fn Trail.note_lot(edit self, take place: Place) {
  @last_lot_row = place.0
  @just_drawn = place
}

// The drawing goes on in `row`. If the cursor was first put in another, that was to wait there,
// unless it had only come back from a clock.
pub fn Trail.has_parked_before(self, row: Int) -> Bool {
  @next_row is some(parked) and parked != row and parked != @just_drawn.map(place => place.0)
}
