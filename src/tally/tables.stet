// Which table is showing: the one that the buyer marked, or another.
import ../headings { Likeness }
import ./drafts { Place }

// Rows count only in her `own`. Under a `partial` heading they're held, since that may be her own
// while it's being drawn, or with a box opening on it.
pub type Showing = own | partial(heading_row: Int) | other

// What's showing below a heading in the screen's `row`, if this was showing before it. What's left
// of another table's heading is still another's.
pub fn Showing.under(self, likeness: Likeness, row: Int) -> Showing {
  match likeness {
    :same => :own
    :partial | :topless => if self is :other { :other } else { :partial(row) }
    :different | :unrelated => :other
  }
}

// `last_placed` is the last lot's row that was found to be in the table that's showing, if no
// heading has been drawn since. There's no need to look above it for one.
pub type Tables { pub readonly showing: Showing = :own, pub last_placed: Place? = none }

pub fn Tables.new() -> Tables { Tables {} }

// Returns whether a partial heading has turned out to be the buyer's own.
pub fn Tables.go_under(edit self, likeness: Likeness, row: Int) -> Bool {
  was = replace(edit @showing, @showing.under(likeness, row))
  was is :partial(_) and @showing is :own
}

// Rows with no heading are taken for her own once the whole screen has been cleared.
pub fn Tables.note_wipe(edit self, from_row: Int) {
  @last_placed = none
  if from_row == 0 { @showing = :own }
}
