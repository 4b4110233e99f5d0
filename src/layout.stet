// The four columns that the buyer marked. They tell a lot's row from any other line, and read it.
import unicode
import ./boxes
import ./cells { Column, has_clip_mark }
import ./columns { Table }
import ./gaps { Gaps }
import ./headings { Heading }
import ./lines { Line, Span, Word, is_alphanumeric }
import ./numbers { Separators }
import ./rows { Fault, Field, Flag, Offer, Reading, Row }
import ./titles { Grid }

pub data Marks { lot: Span, weight: Span, price: Span, grade: Span }

pub fn Marks.spans(self) -> [Span; 4] { [@lot, @weight, @price, @grade] }

// From the first marked column to the last.
pub fn Marks.extent(self) -> Span { Span.around(@spans()) else panic("there are four") }

// The column that was marked as this field doesn't hold such values.
pub data WrongColumn { field: Field }

// `first_row` is where on the screen the list began. `split_lots` are the numbers that have been
// seen with a suffix, as L-1001 in L-1001 B, and `split_names` the whole names, as of a recount.
pub type Layout {
  pub readonly marks: Marks,
  pub readonly first_row: Int,
  pub readonly heading: Heading?,
  lot: Column,
  weight: Column,
  price: Column,
  grade: Column,
  gaps: Gaps,
  lot_shapes: Set<Text>,
  split_lots: Set<Text> = Set(),
  split_names: Set<Text> = Set(),
  has_label_lots: Bool,
  least_figures: Int,
  pub readonly rules: List<Span>,
}

// `chosen` is the row that the buyer marked in.
pub fn Layout.learn(
  screen: [Line],
  found: Table,
  marks: Marks,
  separators: Separators,
  chosen: Int = 0,
) -> Layout {
  peers = found.rows.map(row => screen[row])
  lots = peers.filter_map(line => line.cell(marks.lot)).filter(cell => cell.has_digit())
  if 2 * lots.size <= peers.size { fail WrongColumn { field: :lot } }

  grades = peers.filter_map(line => line.cell(marks.grade))
  whole_lots = lots.filter(cell => not has_clip_mark(cell.text))
  learned = Layout {
    marks,
    first_row: found.rows[0],
    heading: Heading.find(screen, found.rows, chosen, Grid(found.columns, peers, marks)),
    lot: Column.learn(lots.map(undecorated), marks.lot, room(found, marks.lot), separators, :words),
    weight: learn_numbers(peers, found, marks.weight, separators),
    price: learn_numbers(peers, found, marks.price, separators),
    grade: Column.learn(grades, marks.grade, room(found, marks.grade), separators, :words),
    gaps: Gaps.between(found.columns, peers),
    lot_shapes: Set.of(whole_lots.map(cell => shape(undecorated(cell).text))),
    has_label_lots: lots.any(is_label),
    least_figures: peers.map(line => line.figures()).min() else panic("there's a lot"),
    rules: boxes.own_rules(peers),
  }

  if not mostly_numbers(learned.weight, peers) { fail WrongColumn { field: :weight } }
  if not mostly_numbers(learned.price, peers) { fail WrongColumn { field: :price } }
  learned
}

fn learn_numbers(peers: [Line], found: Table, span: Span, separators: Separators) -> Column {
  values = peers.filter_map(line => line.cell(span))
  follows_numbers = found.columns.last_where(other => other.end <= span.start) is some(previous)
    and peers.any(line => line.cell(previous) is some(cell) and cell.text.to_u64() is not none)
  Column.learn(values, span, room(found, span), separators, :numbers(follows_numbers))
}

fn room(found: Table, span: Span) -> Span {
  Span {
    start: found.columns.last_where(other => other.end <= span.start)?.end else 0,
    end: found.columns.first_where(other => other.start >= span.end)?.start else Int.max_value(),
  }
}

fn mostly_numbers(column: Column, peers: [Line]) -> Bool {
  readable = peers.count(line => {
    _ = column.read_amount(line) catch _ { return false }
    true
  })

  2 * readable >= peers.size
}

// Whether each of the offer's values is all there in its column, and is exactly what's written,
// with nothing stray before a number.
pub spec fn Layout.shows(self, line: Line, offer: Offer) -> Bool {
  @weight.cell(line) is some(weight)
    and @weight.is_whole(weight, line)
    and @weight.spells(weight, offer.weight)
    and @gaps.qualifier(weight.span, line) is none
    and @price.cell(line) is some(price)
    and @price.is_whole(price, line)
    and @price.spells(price, offer.price)
    and @gaps.qualifier(price.span, line) is none
    and @grade.cell(line) is some(grade)
    and @grade.is_whole(grade, line)
    and grade.text == offer.grade
}

// The clip marks that no program uses to point at a lot, as it may > or **.
pub spec fn says_cut(lot: [u8]) -> Bool {
  lot.contains("…") or lot.contains("..") or lot.last() == '~'
}

// Returns none if the line isn't a lot's row, such as a heading, a total or part of a menu, or if
// a box hides any of its lot number. `was_seen` says whether a lot number has been seen before.
pub fn Layout.read(self, line: Line, was_seen: fn(Str) -> Bool) -> Row? {
  // A clipped or unreadable cell never becomes an offer.
  claim if result is some(row) and row.reading is :offer(offer) { @shows(line, offer) }

  // Nor does one that a box reaches into, unless the box is a frame around all of them.
  claim if result is some(row)
      and row.reading is :offer(_)
      and @box_on(line) is some(box)
      and not box.contains(@marks.extent()) {
    not (@weight.is_under(box) or @price.is_under(box) or @grade.is_under(box))
  }

  // Nor does a row whose lot number is cut short, whatever is left of it.
  claim if result is some(row) and line.cell(@marks.lot) is some(cell) and says_cut(cell.text) {
    row.reading is :flagged(_)
  }

  // A line that has its own grade in place of a lot number isn't a lot's row.
  claim if line.cell(@marks.lot) is some(label)
      and label.has_digit()
      and @grade.cell(line)?.text == label.text {
    result is none
  }

  claim if result is some(row) { row.text == line.text }

  number = try (@lot_in_place(line)
    else @known_lot(line, was_seen)
    else @lot_pushed_aside(line)
    else @lot_of_pushed_figures(line))
  if @is_subtotal(line) { return none }

  var lot = if line.cell(number.span) is some(cell) and is_cut(cell.text) { cell } else { number }
  var reading = Reading.offer(@read_offer(lot, line)) catch flag { Reading.flagged(flag) }
  split = @split_lot(lot, line, was_seen)
  if split is some(name) {
    lot = name
    reading = :flagged(Flag { field: :lot, fault: :unreadable })
  }

  if reading is :offer(_)
      and line.lone_edge is some(edge)
      and @value_with(edge, line) is some(field) {
    reading = :flagged(Flag { field, fault: :unreadable })
  }

  var is_covered = false
  for box in @hidden_parts(line, reading) {
    if @hides_lot(box, lot, line) { return none }
    if (split is not none or @split_lots.has(lot.text)) and may_hide_suffix(box, lot, line) {
      return none
    }

    field = @value_under(box, line) else continue
    if reading is :offer(_) { reading = :flagged(Flag { field, fault: :clipped }) }
    is_covered = @has_real_box(line)
  }

  // A box's own edge may line up as values do, beside a footer such as "Page 1".
  if is_covered and split is none and not @has_usual_words(lot) { return none }
  Row { lot: lot.text, reading, text: line.text, is_covered }
}

fn Layout.is_subtotal(self, line: Line) -> Bool {
  label = line.cell(@marks.lot) else return false
  if not label.has_digit() { return false }

  // A word such as "subtotal" may be joined to the front of the grade.
  [@grade.cell(line), line.cell(@marks.grade)].any(
    cell => cell is some(grade)
      and (label.text == grade.text or undecorated(label).text == grade.text)
  )
}

// A split lot's whole name. On a row that has lost its values, the word may be a remark instead.
fn Layout.split_lot(self, number: Word, line: Line, was_seen: fn(Str) -> Bool) -> Word? {
  suffix = try @gaps.suffix(number.span, line)
  if suffix.is_mark() { return none }

  name = undecorated(number.followed_by(suffix))
  is_known = was_seen(name.text) or @split_names.has(name.text)
  if @may_have_values(line) or is_known { name } else { none }
}

// A split lot has to be told from the lot that it's from, even once it has been dropped.
pub fn Layout.remember_if_split(edit self, name: Str) {
  if name.cut_last(' ') is (number, some(_)) and @split_lots.has(number) { @split_names.add(name) }
}

// Whether each value is readable, or is under a box.
fn Layout.may_have_values(self, line: Line) -> Bool {
  box = if @has_real_box(line) { @box_on(line) } else { none }
  [@weight, @price, @grade].all(column => {
    column.is_readable(line) or (box is some(span) and column.is_under(span))
  })
}

// A box may leave just the mark that a suffix begins with.
fn may_hide_suffix(box: Span, lot: Word, line: Line) -> Bool {
  box.overlaps(Span { start: lot.span.end, end: lot.span.end + 2 })
    or line.words.any(word => line.joins(lot.span, word.span) and word.span.touches(box))
}

// Whether the line may be a message such as "L-1002 selected": it begins in the lot column, and any
// more text starts before the next marked column, or after just one space.
pub fn Layout.may_be_message(self, line: Line) -> Bool {
  cell = line.cell(@marks.lot) else return false
  if line.words[0].span.start < cell.span.start or @has_word_for_each_value(line) { return false }
  if line.rules.any(rule => rule.overlaps(@marks.extent())) { return false }

  next = line.words.first_where(word => word.span.start >= cell.span.end) else return true
  passed = Span { start: cell.span.end, end: next.span.start + 1 }
  cell.span.leads_into(next.span)
    or not [@marks.weight, @marks.price, @marks.grade].any(value => value.overlaps(passed))
}

fn Layout.has_word_for_each_value(self, line: Line) -> Bool {
  has_word(@weight, line) and has_word(@price, line) and has_word(@grade, line)
}

fn has_word(column: Column, line: Line) -> Bool {
  column.cell(line) is some(cell) and column.aligns(cell) and not cell.text.has(' ')
}

// Whether a cell other than the lot number is the same on both lines.
pub fn Layout.shares_cell(self, line: Line, other: Line) -> Bool {
  line.words.any(word => not word.span.overlaps(@marks.lot) and other.words.has(word))
}

// A box beside a column can cut a value that's wider, or hide what flags it, as the CR of 4.25 CR.
pub fn Layout.note_widths(edit self, row: Row, line: Line) {
  if row.reading is :offer(_) {
    @lot.note_width(line)
    @weight.note_width(line)
    @price.note_width(line)
    @grade.note_width(line)
  } else if @box_on(line) is none {
    note_flagged_number(edit @weight, @gaps, line)
    note_flagged_number(edit @price, @gaps, line)
  }

  if row.reading is :flagged(_) and row.lot.cut_last(' ') is (number, some(_)) {
    @split_lots.add(number)
  }
}

fn note_flagged_number(edit column: Column, between: Gaps, line: Line) {
  if not column.has_number(line) { return }

  number = (column.cell(line) else panic("it has a number")).span
  column.widen((between.qualifier(number, line)?.span else number).through(number))
}

// The line's only edge, if that's a | or +- in a value. It may be a box's, or else the value's own.
pub fn Layout.edge_in_value(self, line: Line) -> Span? {
  edge = try boxes.single_edge(line, @rules)
  is_in_value =
    line.sides.is_empty() and @has_real_box(line) and @value_with(edge, line) is not none
  if is_in_value { edge } else { none }
}

fn Layout.value_with(self, edge: Span, line: Line) -> Field? {
  if has_edge(@weight, edge, line) { return :weight }
  if has_edge(@price, edge, line) { return :price }
  if has_edge(@grade, edge, line) { :grade } else { none }
}

fn has_edge(column: Column, edge: Span, line: Line) -> Bool {
  column.is_under(edge) or (column.cell(line) is some(cell) and cell.span.touches(edge))
}

fn Layout.box_edges(self, line: Line) -> List<Span> {
  if line.lone_edge is not none { return [] }

  edges = boxes.edges(line).filter(edge => not @rules.has(edge)) + line.sides
  [side] = edges else return edges
  if side.width() > 1 or line.rules.size == @rules.size or not side.overlaps(@marks.extent()) {
    return edges
  }

  // The box's other side is just where the table has a rule, to the left or to the right.
  left = line.rules.last_where(rule => rule.end <= side.start) else side
  right = line.rules.first_where(rule => rule.start >= side.end) else side
  [left, side, right]
}

// From the first edge of a box on the line to the last.
pub fn Layout.box_on(self, line: Line) -> Span? { Span.around(@box_edges(line)) }

// Level strokes may be in place of a value, and the table's own rules may have been pushed along.
// Only the rows above and below can show that those are a box's.
pub fn Layout.has_real_box(self, line: Line) -> Bool {
  if not line.sides.is_empty() { return true }

  edges = boxes.edges(line)
  may_be_rules = edges.size <= @rules.size
    and edges.all(edge => @rules.any(rule => rule.width() == edge.width()))
  not may_be_rules and boxes.uprights(line).any(side => not @rules.any(rule => rule.contains(side)))
}

// A box hides all that's between its edges, unless it's only a frame around an offer.
fn Layout.hidden_parts(self, line: Line, reading: Reading) -> List<Span> {
  box = @box_on(line) else return []
  if reading is :offer(_) and box.contains(@marks.extent()) { @box_edges(line) } else { [box] }
}

fn Layout.hides_lot(self, box: Span, lot: Word, line: Line) -> Bool {
  if @has_pushed_rules(lot, line) { return false }
  if box.overlaps(lot.span) { return true }

  // A short number may stand clear of the box. One that has a space may have been cut there.
  is_clear = @lot.aligns(lot)
    and line.cell(@marks.lot) is some(cell)
    and not cell.span.touches(box)
    and not @lot_shapes.any(known => known.contains(" "))
  @lot.is_under(box) and not is_clear
}

// A long value pushes the table's own rules along, with the whole lot number between them.
fn Layout.has_pushed_rules(self, lot: Word, line: Line) -> Bool {
  lot.span.end > @marks.lot.end
    and line.sides.is_empty()
    and line.rules.size == @rules.size > 0
    and @lot_shapes.has(shape(lot.text))
}

pub fn Layout.has_column_under(self, box: Span, line: Line) -> Bool {
  @weight.is_under(box)
    or @price.is_under(box)
    or @grade.is_under(box)
    or @grade.has_front_under(box, line)
}

fn Layout.value_under(self, box: Span, line: Line) -> Field? {
  if @weight.is_under(box) { return :weight }
  if @price.is_under(box) { return :price }
  if @grade.is_under(box) or is_joined(@grade, box, line) or @grade.has_front_under(box, line) {
    return :grade
  }

  if is_joined(@weight, box, line) or @is_qualified_by(box, @weight, line) { return :weight }
  if is_joined(@price, box, line) or @is_qualified_by(box, @price, line) { :price } else { none }
}

fn Layout.is_qualified_by(self, box: Span, column: Column, line: Line) -> Bool {
  @qualifier(column, line) is some(word) and word.span.overlaps(box)
}

fn Layout.qualifier(self, column: Column, line: Line) -> Word? {
  @gaps.qualifier((try column.cell(line)).span, line)
}

// A corner such as + reads as part of a value that it's beside.
fn is_joined(column: Column, box: Span, line: Line) -> Bool {
  column.cell(line) is some(cell) and cell.span.overlaps(box)
}

fn Layout.read_offer(self, lot: Word, line: Line) -> Offer {
  claim if succeeds { @shows(line, result) }
  claim if line.cell(@marks.lot) is some(cell) and says_cut(cell.text) { fails }

  @check_lot(lot, line) catch fault { fail Flag { field: :lot, fault } }
  weight = @weight.read_amount(line) catch fault { fail Flag { field: :weight, fault } }
  price = @price.read_amount(line) catch fault { fail Flag { field: :price, fault } }
  grade = @grade.read(line) catch fault { fail Flag { field: :grade, fault } }
  if @qualifier(@weight, line) is not none { fail Flag { field: :weight, fault: :unreadable } }
  if @qualifier(@price, line) is not none { fail Flag { field: :price, fault: :unreadable } }

  // Dashes are the top of a box that has no corners, or else say that there's no grade.
  if grade.text.contains("---") { fail Flag { field: :grade, fault: :unreadable } }
  Offer { grade: grade.text, weight, price }
}

fn is_cut(lot: Str) -> Bool {
  claim result == says_cut(lot)

  ["…", ".."].any(mark => lot.contains(mark)) or lot.ends_with("~")
}

fn Layout.check_lot(self, lot: Word, line: Line) {
  if is_cut(lot.text) or (line.cell(@marks.lot) is some(cell) and is_cut(cell.text)) {
    fail Fault.clipped
  }

  if @lot_shapes.has(shape(lot.text)) and lot.span.end < line.width { return }
  @lot.check(lot, line)

  // A subtotal can line up as a lot does, with a label such as "12 lots".
  if not @has_usual_words(lot) { fail Fault.unreadable }
}

fn Layout.has_usual_words(self, lot: Word) -> Bool {
  @lot_shapes.any(known => known.count(" ") == lot.text.count(" "))
}

// The lot number of a line whose cells are mostly where the table has them.
fn Layout.lot_in_place(self, line: Line) -> Word? {
  cell = try line.cell(@marks.lot)
  plain = undecorated(cell)

  // A clipped number keeps its mark, so that it isn't taken for another lot's.
  is_clipped = has_clip_mark(cell.text) and not @lot_shapes.has(shape(plain.text))
  lot = if is_clipped { cell } else { plain }
  if not (lot.has_digit() or (is_clipped and line.figures() > 1)) or not @lot.aligns(lot) {
    return none
  }

  var aligned = 0, misaligned = 0
  for fits in [fit(@weight, line), fit(@price, line), fit(@grade, line)] {
    if fits == true { aligned += 1 } else if fits == false { misaligned += 1 }
  }

  // One cell of a footer such as "Row 15 of 41" may line up by chance.
  if aligned == 1 and (line.is_one_phrase() or (lot.text.has(' ') and not @has_usual_words(lot))) {
    return none
  }

  if aligned > misaligned { lot } else { none }
}

fn fit(column: Column, line: Line) -> Bool? { column.aligns(try column.cell(line)) }

// A number that's in its place, and is written like the marked ones or was seen before, makes a
// lot's row of any line. A clipped number may only look like one that was seen.
fn Layout.known_lot(self, line: Line, was_seen: fn(Str) -> Bool) -> Word? {
  cell = try line.cell(@marks.lot)
  if is_label(cell) and not @has_label_lots { return none }

  lot = undecorated(cell)
  is_known = if @lot_shapes.has(shape(lot.text)) {
    @lot.aligns(lot) or @lot.aligns(cell)
  } else {
    @lot.aligns(lot) and not has_clip_mark(cell.text) and lot.has_digit() and was_seen(lot.text)
  }

  if is_known { lot } else { none }
}

// The lot number of a row whose cells were pushed out of line, as by a long supplier's name.
fn Layout.lot_pushed_aside(self, line: Line) -> Word? {
  if line.figures() < @least_figures { return none }

  for word in line.words {
    if word.span.end <= @marks.lot.start { continue }
    lot = undecorated(word)
    if @lot_shapes.has(shape(lot.text)) { return lot }

    // Only text that starts before the lot's column can have pushed it along.
    if word.has_digit() or line.words[0].span.start >= @marks.lot.start { break }
  }

  none
}

// A number of a new kind is a lot's if it has a weight and a price, though they were pushed along.
fn Layout.lot_of_pushed_figures(self, line: Line) -> Word? {
  cell = try line.cell(@marks.lot)
  if not cell.has_digit() or cell.text.has(' ') or is_label(cell) { return none }

  weights = @weight.pushed_numbers(line).filter(span => span != cell.span)
  prices = @price.pushed_numbers(line).filter(span => span != cell.span)
  if not weights.any(weight => prices.any(price => price != weight)) { return none }

  if has_clip_mark(cell.text) { cell } else { undecorated(cell) }
}

const brackets: [(Char, Char); 4] = [('(', ')'), ('[', ']'), ('{', '}'), ('<', '>')]

// Leaves out what a program puts beside a lot number to point at it, as in >L-1001 or L-1001*. The
// bracket that ends L-1001 (B) stays.
fn undecorated(cell: Word) -> Word {
  chars = cell.text.char_list()
  first = chars.find_where(is_alphanumeric) else return cell
  var last = chars.find_last_where(is_alphanumeric) else return cell
  is_closed = chars.get(last + 1) is some(next)
    and brackets.any(pair => next == pair.1 and chars[first..last].has(pair.0))
  if is_closed { last += 1 }

  var text = ""
  for char in chars[first..last + 1] { text.push_char(char) }

  span = Span { start: cell.span.start + first, end: cell.span.end - (chars.size - 1 - last) }
  Word { span, text }
}

// How a menu's item or a message begins, as in 1. or 1) or L-1001:
fn is_label(cell: Word) -> Bool {
  [".", ")", ":"].any(mark => cell.text.ends_with(mark)) and not cell.text.starts_with("(")
}

// The shape of L-1001 is A-9999.
fn shape(lot: Str) -> Text {
  var pattern = ""
  for char in lot.chars {
    pattern.push_char(
      if char.is_digit() { '9' } else if unicode.is_letter(char) { 'A' } else { char }
    )
  }

  pattern
}
