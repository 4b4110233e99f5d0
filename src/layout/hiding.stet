// Judges where a box is on a line, and which of the marked columns it hides.
part of layout

fn Layout.box_edges(self, line: Line) -> List<Span> {
  if line.lone_edge is not none { return [] }

  edges = boxes.edges(line).filter(edge => not @rules.has(edge)) + line.sides
  [side] = edges else return edges
  if side.width() > 1 or line.rules.size == @rules.size or not side.overlaps(@marks.extent()) {
    return edges
  }

  // The box's other side is just where the table has a rule, to the left or to the right.
  left = line.rules.last_where(rule => rule.end <= side.start) else side
  right = line.rules.first_where(rule => rule.start >= side.end) else side
  [left, side, right]
}

// From the first edge of a box on the line to the last.
pub fn Layout.box_on(self, line: Line) -> Span? { Span.around(@box_edges(line)) }

// Level strokes may be in place of a value, and the table's own rules may have been pushed along.
// Only the rows above and below can show that those are a box's.
pub fn Layout.has_real_box(self, line: Line) -> Bool {
  if not line.sides.is_empty() { return true }

  edges = boxes.edges(line)
  may_be_rules = edges.size <= @rules.size
    and edges.all(edge => @rules.any(rule => rule.width() == edge.width()))
  not may_be_rules and boxes.uprights(line).any(side => not @rules.any(rule => rule.contains(side)))
}

// A box hides all that's between its edges, unless it's only a frame around an offer.
fn Layout.hidden_parts(self, line: Line, reading: Reading) -> List<Span> {
  box = @box_on(line) else return []
  if reading is :offer(_) and box.contains(@marks.extent()) { @box_edges(line) } else { [box] }
}

fn Layout.hides_lot(self, box: Span, lot: Word, line: Line) -> Bool {
  if @has_pushed_rules(lot, line) { return false }
  if box.overlaps(lot.span) { return true }

  // A short number may stand clear of the box. One that has a space may have been cut there.
  is_clear = @lot.aligns(lot)
    and line.cell(@marks.lot) is some(cell)
    and not cell.span.touches(box)
    and not @lot_shapes.any(known => known.contains(" "))
  @lot.is_under(box) and not is_clear
}

// A long value pushes the table's own rules along, with the whole lot number between them.
fn Layout.has_pushed_rules(self, lot: Word, line: Line) -> Bool {
  lot.span.end > @marks.lot.end
    and line.sides.is_empty()
    and line.rules.size == @rules.size > 0
    and @lot_shapes.has(shape(lot.text))
}

// A box may leave just the mark that a suffix begins with.
fn may_hide_suffix(box: Span, lot: Word, line: Line) -> Bool {
  box.overlaps(Span { start: lot.span.end, end: lot.span.end + 2 })
    or line.words.any(word => line.joins(lot.span, word.span) and word.span.touches(box))
}

pub fn Layout.has_column_under(self, box: Span, line: Line) -> Bool {
  @weight.is_under(box)
    or @price.is_under(box)
    or @grade.is_under(box)
    or @grade.has_front_under(box, line)
}

fn Layout.value_under(self, box: Span, line: Line) -> Field? {
  if @weight.is_under(box) { return :weight }
  if @price.is_under(box) { return :price }
  if @grade.is_under(box) or is_joined(@grade, box, line) or @grade.has_front_under(box, line) {
    return :grade
  }

  if is_joined(@weight, box, line) or @is_qualified_by(box, @weight, line) { return :weight }
  if is_joined(@price, box, line) or @is_qualified_by(box, @price, line) { :price } else { none }
}

fn Layout.is_qualified_by(self, box: Span, column: Column, line: Line) -> Bool {
  @qualifier(column, line) is some(word) and word.span.overlaps(box)
}

// A corner such as + reads as part of a value that it's beside.
fn is_joined(column: Column, box: Span, line: Line) -> Bool {
  column.cell(line) is some(cell) and cell.span.overlaps(box)
}

// The line's only edge, if that's a | or +- in a value. It may be a box's, or else the value's own.
pub fn Layout.edge_in_value(self, line: Line) -> Span? {
  edge = try boxes.single_edge(line, @rules)
  is_in_value =
    line.sides.is_empty() and @has_real_box(line) and @value_with(edge, line) is not none
  if is_in_value { edge } else { none }
}

fn Layout.value_with(self, edge: Span, line: Line) -> Field? {
  if has_edge(@weight, edge, line) { return :weight }
  if has_edge(@price, edge, line) { return :price }
  if has_edge(@grade, edge, line) { :grade } else { none }
}

fn has_edge(column: Column, edge: Span, line: Line) -> Bool {
  column.is_under(edge) or (column.cell(line) is some(cell) and cell.span.touches(edge))
}

// A box beside a column can cut a value that's wider, or hide what flags it, as the CR of 4.25 CR.
pub fn Layout.note_widths(edit self, row: Row, line: Line) {
  if row.reading is :offer(_) {
    @lot.note_width(line)
    @weight.note_width(line)
    @price.note_width(line)
    @grade.note_width(line)
  } else if @box_on(line) is none {
    note_flagged_number(edit @weight, @gaps, line)
    note_flagged_number(edit @price, @gaps, line)
  }
}

fn note_flagged_number(edit column: Column, between: Gaps, line: Line) {
  if not column.has_number(line) { return }

  number = (column.cell(line) else panic("it has a number")).span
  column.widen((between.qualifier(number, line)?.span else number).through(number))
}
