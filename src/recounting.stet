// Finds which lots are on the screen, and drops the others.
part of tally

pub fn Tally.recount(edit self, shown: Screen) {
  kept = @lots_on(shown)
  @ledger.recount(kept)

  // A row that went by just now may be waiting to be recorded, which would bring its lot back.
  @last_serial += 1
  for _, draft in @drafts {
    if not kept.has(draft.row.lot) { @recorded[draft.row.lot] = @last_serial }
  }

  if @last_pass is some(pass)
      and @read(Line(pass.visit.after, shown.pane.columns)) is some(row)
      and not kept.has(row.lot) {
    @last_pass = Pass { ..pass, is_pending: false }
  }
}

fn Tally.lots_on(self, shown: Screen) -> Set<Text> {
  var found = Set<Text>()
  for at in 0..shown.pane.rows {
    if @read(@line(shown.text(at), at, shown)) is some(row) { found.add(row.lot) }
  }

  found
}
