// Times the silences in the program's drawing. A pause means that it's over, and a lull, which is
// shorter, that it has come to rest.

// A draft waits at most this many pauses' worth of time for a program that never pauses.
const max_pauses = 10

// A lull is this much shorter than a pause, so that there's one between the repeats of a held key.
const lulls_per_pause = 10

// `last_drawn` is when the last lot's row was drawn.
pub type Pace {
  pub readonly pause: Duration,
  last_drawn: MonotonicTime,
  pub readonly lull_due: MonotonicTime? = none,
}

pub fn Pace.new(pause: Duration, now: MonotonicTime) -> Pace { Pace { pause, last_drawn: now } }

pub fn Pace.note_lot(edit self, now: MonotonicTime) { @last_drawn = now }

// When a row that was drawn at that time has waited long enough, if nothing more is drawn.
pub fn Pace.due(self, drawn: MonotonicTime) -> MonotonicTime {
  min(max(drawn, @last_drawn) + @pause, drawn + @pause * max_pauses)
}

pub fn Pace.wait_for_lull(edit self, now: MonotonicTime) {
  @lull_due = now + @pause / lulls_per_pause
}

// Returns true just once for each lull.
pub fn Pace.take_lull(edit self, now: MonotonicTime) -> Bool {
  is_lull = @lull_due is some(time) and time <= now
  if is_lull { @lull_due = none }
  is_lull
}
