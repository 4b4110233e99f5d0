// Judges where a box is on a line, and which of the marked columns it hides.
part of layout

fn Layout.box_edges(self, line: Line) -> List<Span> {
  if line.lone_edge is not none { return [] }

  edges = boxes.edges(line).filter(edge => not @rules.has(edge)) + line.sides
  [side] = edges else return edges
  if side.width() > 1 or line.rules.size == @rules.size or not side.overlaps(@marks.extent()) {
    return edges
  }

  // The box's other side is just where the table has a rule, to the left or to the right.
  left = line.rules.last_where(rule => rule.end <= side.start) else side
  right = line.rules.first_where(rule => rule.start >= side.end) else side
  [left, side, right]
}

// From the first edge of a box on the line to the last.
pub fn Layout.box_on(self, line: Line) -> Span? { Span.around(@box_edges(line)) }

// Level strokes may be in place of a value, and the table's own rules may have been pushed along.
// Only the rows above and below can show that those are a box's.
pub fn Layout.has_real_box(self, line: Line) -> Bool {
  if not line.sides.is_empty() { return true }

  edges = boxes.edges(line)
  may_be_rules = edges.size <= @rules.size
    and edges.all(edge => @rules.any(rule => rule.width() == edge.width()))
  not may_be_rules and boxes.uprights(line).any(side => not @rules.any(rule => rule.contains(side)))
}

// What a box hides of a row. Strokes that may be no real box still flag the value that they're in.
type Cover = nothing | lot | value(Field, is_real_box: Bool)

spec fn Layout.is_clear_of(self, box: Span) -> Bool {
  not (@weight.is_under(box) or @price.is_under(box) or @grade.is_under(box))
}

// `reading` is what the row says with no regard to a box.
fn Layout.cover(self, lot: LotName, reading: Reading, line: Line) -> Cover {
  claim if result is :nothing and @box_on(line) is some(box) and not box.contains(@marks.extent()) {
    @is_clear_of(box)
  }

  hidden = @hidden_parts(line, reading)
  if hidden.any(box => @hides_lot(box, lot.word, line) or @may_hide_suffix(box, lot, line)) {
    return :lot
  }

  field = @first_value_under(hidden, line) else return :nothing
  is_real_box = @has_real_box(line)

  // A box's own edge may line up as values do, beside a footer such as "Page 1".
  if is_real_box and not lot.is_split and not @has_usual_words(lot.word) { return :lot }
  :value(field, is_real_box)
}

// A box hides all that's between its edges, unless it's only a frame around an offer.
fn Layout.hidden_parts(self, line: Line, reading: Reading) -> List<Span> {
  box = @box_on(line) else return []
  if reading is :offer(_) and box.contains(@marks.extent()) { @box_edges(line) } else { [box] }
}

fn Layout.hides_lot(self, box: Span, lot: Word, line: Line) -> Bool {
  if @has_pushed_rules(lot, line) { return false }
  if box.overlaps(lot.span) { return true }

  // A short number may stand clear of the box. One that has a space may have been cut there.
  is_clear = @lot.aligns(lot)
    and line.cell(@marks.lot) is some(cell)
    and not cell.span.touches(box)
    and not @lot_shapes.any(known => known.contains(" "))
  @lot.is_under(box) and not is_clear
}

// A long value pushes the table's own rules along, with the whole lot number between them.
fn Layout.has_pushed_rules(self, lot: Word, line: Line) -> Bool {
  lot.span.end > @marks.lot.end
    and line.sides.is_empty()
    and line.rules.size == @rules.size > 0
    and @lot_shapes.has(shape(lot.text))
}

// A box may leave just the mark that a suffix begins with.
fn Layout.may_hide_suffix(self, box: Span, lot: LotName, line: Line) -> Bool {
  if not (lot.is_split or @splits.has_split(lot.word.text)) { return false }

  name = lot.word.span
  box.overlaps(Span { start: name.end, end: name.end + 2 })
    or line.words.any(word => line.joins(name, word.span) and word.span.touches(box))
}

fn Layout.first_value_under(self, hidden: [Span], line: Line) -> Field? {
  claim if result is none and hidden is [box] { @is_clear_of(box) }

  for box in hidden {
    if @value_under(box, line) is some(field) { return field }
  }

  none
}

// The value whose place is under the box. That's all there is to ask of a box that has been erased.
pub fn Layout.column_under(self, box: Span, line: Line) -> Field? {
  if @weight.is_under(box) { return :weight }
  if @price.is_under(box) { return :price }
  if @grade.is_under(box) or @grade.has_front_under(box, line) { :grade } else { none }
}

// A box that's still on the line also spoils a value if its own characters are read with that.
fn Layout.value_under(self, box: Span, line: Line) -> Field? {
  claim if result is none { @is_clear_of(box) }

  if @column_under(box, line) is some(field) { return field }
  if is_joined(@grade, box, line) { return :grade }
  if @joins_number(@weight, box, line) { return :weight }
  if @joins_number(@price, box, line) { :price } else { none }
}

fn Layout.joins_number(self, column: Column, box: Span, line: Line) -> Bool {
  is_joined(column, box, line)
    or (@qualifier(column, line) is some(word) and word.span.overlaps(box))
}

// A corner such as + reads as part of a value that it's beside.
fn is_joined(column: Column, box: Span, line: Line) -> Bool {
  column.cell(line) is some(cell) and cell.span.overlaps(box)
}

// The line's only edge, if that's a | or +- in a value. It may be a box's, or else the value's own.
pub fn Layout.edge_in_value(self, line: Line) -> Span? {
  edge = try boxes.single_edge(line, @rules)
  is_in_value =
    line.sides.is_empty() and @has_real_box(line) and @value_touching(edge, line) is not none
  if is_in_value { edge } else { none }
}

// A box that only touches a value leaves it whole, but a lone edge that does may be part of it, as
// in 9.00|. And since such an edge hides nothing, the words before the value don't come into it.
fn Layout.value_touching(self, edge: Span, line: Line) -> Field? {
  if has_edge(@weight, edge, line) { return :weight }
  if has_edge(@price, edge, line) { return :price }
  if has_edge(@grade, edge, line) { :grade } else { none }
}

fn has_edge(column: Column, edge: Span, line: Line) -> Bool {
  column.is_under(edge) or (column.cell(line) is some(cell) and cell.span.touches(edge))
}

// A box beside a column can cut a value that's wider, or hide what flags it, as the CR of 4.25 CR.
pub fn Layout.note_widths(edit self, row: Row, line: Line) {
  if row.reading is :offer(_) {
    @lot.note_width(line)
    @weight.note_width(line)
    @price.note_width(line)
    @grade.note_width(line)
  } else if @box_on(line) is none {
    note_flagged_number(edit @weight, @gaps, line)
    note_flagged_number(edit @price, @gaps, line)
  }
}

fn note_flagged_number(edit column: Column, between: Gaps, line: Line) {
  if not column.has_number(line) { return }

  number = (column.cell(line) else panic("it has a number")).span
  column.widen((between.qualifier(number, line)?.span else number).through(number))
}
