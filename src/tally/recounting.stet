// Finds which lots are on the screen, and drops the others.
part of tally

pub fn Tally.recount(edit self, shown: Screen) {
  claim ledger.is_recount((old self).ledger, @ledger, (old self).lots_on(shown))

  kept = @lots_on(shown)

  // What the lots have shown about how to read a row stays.
  @earlier_grades.extend(@ledger.grades())
  for number, _ in @ledger.lots { @layout.splits.remember(number) }

  @ledger.recount(kept)

  // A row that went by just now may be waiting to be recorded, which would bring its lot back.
  @drafts.outdate_all_but(kept)
  if @last_pass is some(pass)
      and @read(Line(pass.visit.after, shown.pane.columns)) is some(row)
      and not kept.has(row.lot) {
    @last_pass = Pass { ..pass, is_pending: false }
  }
}

// The numbers of the lots whose rows are on the screen.
pub fn Tally.lots_on(self, shown: Screen) -> Set<Text> {
  var found = Set<Text>()
  for at, showing in @tables_on(shown) {
    if showing is some(:partial(_) | :other) { continue }

    line = @line(shown.text(at), at, shown)
    row = @read(line) else {
      if @lot_under_box(line) is some(number) { found.add(number) }
      continue
    }

    if showing is none and not (row.is_covered or @is_latest(row)) { continue }
    if not (@was_message(row, line, at) or @is_amid_number(row, at, shown)) { found.add(row.lot) }
  }

  found
}

// A box may hide a row's number, and leave enough to tell whose it is.
fn Tally.lot_under_box(self, line: Line) -> Text? {
  box = try @layout.box_on(line)
  marks = @layout.marks
  var clear =
    line.words.filter(word => word.span.overlaps(marks.extent()) and not word.span.touches(box))

  // A figure may touch the box and be whole, as when the box's edge is next to the table's rule.
  for column in [marks.weight, marks.price] {
    if column.overlaps(box) { return none }
    clear.push(try line.words.first_where(word => word.span.overlaps(column)))
  }

  [number] = @ledger.lots.filter((_, lot) => has_words(lot.row.text, clear)).keys() else return none
  number
}

// Few rows pass the first test, which saves splitting the others.
fn has_words(text: Str, words: [Word]) -> Bool {
  words.all(word => text.contains(word.text)) and words.all(word => Line(text, 0).words.has(word))
}

// Whether its lot has that row's values, or is about to.
fn Tally.is_latest(self, row: Row) -> Bool {
  @ledger.seen(row.lot)?.row.reading == row.reading or @is_pending(row)
}

fn Tally.is_pending(self, row: Row) -> Bool {
  @open?.row == row or @drafts.waiting.any((_, draft) => draft.row == row)
}

// Half of one lot's number, drawn over another's, may spell a third.
fn Tally.is_amid_number(self, row: Row, at: Int, shown: Screen) -> Bool {
  visit = shown.open_visit() else return false
  number = Line(visit.after, shown.pane.columns).cell(@layout.marks.lot) else return false
  visit.row == at
    and visit.drawn.end == shown.cursor.column
    and number.span.start < visit.drawn.end < number.span.end
    and @read(Line(visit.before, shown.pane.columns))?.lot != row.lot
}
