// The four columns that the buyer marked. They tell a lot's row from any other line, and read it.
part layout/hiding, layout/lot_numbers

import unicode
import ./boxes
import ./cells { Column, has_clip_mark, has_dashes }
import ./columns { Table }
import ./gaps { Gaps }
import ./headings { Heading }
import ./layout/split_lots { SplitLots }
import ./lines { Line, Span, Word, is_alphanumeric }
import ./numbers { Separators }
import ./rows { Fault, Field, Flag, Offer, Reading, Row }
import ./titles { Grid }

pub data Marks { lot: Span, weight: Span, price: Span, grade: Span }

pub fn Marks.spans(self) -> [Span; 4] { [@lot, @weight, @price, @grade] }

// From the first marked column to the last.
pub fn Marks.extent(self) -> Span { Span.around(@spans()) else panic("there are four") }

// The column that was marked as this field doesn't hold such values.
pub data WrongColumn { field: Field }

// `first_row` is where on the screen the list began.
pub type Layout {
  pub readonly marks: Marks,
  pub readonly first_row: Int,
  pub readonly heading: Heading?,
  lot: Column,
  weight: Column,
  price: Column,
  grade: Column,
  gaps: Gaps,
  lot_shapes: Set<Text>,
  pub splits: SplitLots = SplitLots(),
  has_label_lots: Bool,
  least_figures: Int,
  pub readonly rules: List<Span>,
}

// `chosen` is the row that the buyer marked in.
pub fn Layout.learn(
  screen: [Line],
  found: Table,
  marks: Marks,
  separators: Separators,
  chosen: Int = 0,
) -> Layout {
  peers = found.rows.map(row => screen[row])
  lots = peers.filter_map(line => line.cell(marks.lot)).filter(cell => cell.has_digit())
  if 2 * lots.size <= peers.size { fail WrongColumn { field: :lot } }

  grades = peers.filter_map(line => line.cell(marks.grade))
  whole_lots = lots.filter(cell => not has_clip_mark(cell.text))
  learned = Layout {
    marks,
    first_row: found.rows[0],
    heading: Heading.find(screen, found.rows, chosen, Grid(found.columns, peers, marks)),
    lot: Column.learn(lots.map(undecorated), marks.lot, room(found, marks.lot), separators, :words),
    weight: learn_numbers(peers, found, marks.weight, separators),
    price: learn_numbers(peers, found, marks.price, separators),
    grade: Column.learn(grades, marks.grade, room(found, marks.grade), separators, :words),
    gaps: Gaps.between(found.columns, peers),
    lot_shapes: Set.of(whole_lots.map(cell => shape(undecorated(cell).text))),
    has_label_lots: lots.any(is_label),
    least_figures: peers.map(line => line.figures()).min() else panic("there's a lot"),
    rules: boxes.own_rules(peers),
  }

  if not mostly_numbers(learned.weight, peers) { fail WrongColumn { field: :weight } }
  if not mostly_numbers(learned.price, peers) { fail WrongColumn { field: :price } }
  learned
}

fn learn_numbers(peers: [Line], found: Table, span: Span, separators: Separators) -> Column {
  values = peers.filter_map(line => line.cell(span))
  follows_numbers = found.columns.last_where(other => other.end <= span.start) is some(previous)
    and peers.any(line => line.cell(previous) is some(cell) and cell.text.to_u64() is not none)
  Column.learn(values, span, room(found, span), separators, :numbers(follows_numbers))
}

fn room(found: Table, span: Span) -> Span {
  Span {
    start: found.columns.last_where(other => other.end <= span.start)?.end else 0,
    end: found.columns.first_where(other => other.start >= span.end)?.start else Int.max_value(),
  }
}

fn mostly_numbers(column: Column, peers: [Line]) -> Bool {
  2 * peers.count(line => column.is_readable(line)) >= peers.size
}

// Whether each of the offer's values is all there in its column, and is exactly what's written,
// with nothing stray before a number.
pub spec fn Layout.shows(self, line: Line, offer: Offer) -> Bool {
  @weight.cell(line) is some(weight)
    and @weight.is_whole(weight, line)
    and @weight.spells(weight, offer.weight)
    and @gaps.qualifier(weight.span, line) is none
    and @price.cell(line) is some(price)
    and @price.is_whole(price, line)
    and @price.spells(price, offer.price)
    and @gaps.qualifier(price.span, line) is none
    and @grade.cell(line) is some(grade)
    and @grade.is_whole(grade, line)
    and grade.text == offer.grade
}

// The clip marks that no program uses to point at a lot, as it may > or **.
pub spec fn says_cut(lot: [u8]) -> Bool {
  lot.contains("…") or lot.contains("..") or lot.last() == '~'
}

// Returns none if the line isn't a lot's row, such as a heading, a total or part of a menu, or if
// a box hides any of its lot number. `was_seen` says whether a lot number has been seen before.
pub fn Layout.read(self, line: Line, was_seen: fn(Str) -> Bool) -> Row? {
  // A clipped or unreadable cell never becomes an offer.
  claim if result is some(row) and row.reading is :offer(offer) { @shows(line, offer) }

  // Nor does one that a box reaches into, unless the box is a frame around all of them.
  claim if result is some(row)
      and row.reading is :offer(_)
      and @box_on(line) is some(box)
      and not box.contains(@marks.extent()) {
    not (@weight.is_under(box) or @price.is_under(box) or @grade.is_under(box))
  }

  // Nor does a row whose lot number is cut short, whatever is left of it.
  claim if result is some(row) and line.cell(@marks.lot) is some(cell) and says_cut(cell.text) {
    row.reading is :flagged(_)
  }

  // A line that has its own grade in place of a lot number isn't a lot's row.
  claim if line.cell(@marks.lot) is some(label)
      and label.has_digit()
      and @grade.cell(line)?.text == label.text {
    result is none
  }

  claim if result is some(row) { row.text == line.text }

  lot = try @lot_name(line, was_seen)
  if @is_subtotal(line) { return none }

  reading = @read_values(lot, line)
  match @cover(lot, reading, line) {
    :nothing => Row { lot: lot.word.text, reading, text: line.text }
    :lot => none
    :value(field, is_real_box) => Row {
      lot: lot.word.text,
      reading: if reading is :offer(_) {
        :flagged(Flag { field, fault: :clipped })
      } else {
        reading
      },
      text: line.text,
      is_covered: is_real_box,
    }
  }
}

// What the row says, if no box hides any of it.
fn Layout.read_values(self, lot: LotName, line: Line) -> Reading {
  claim if result is :offer(offer) { @shows(line, offer) }
  claim if line.cell(@marks.lot) is some(cell) and says_cut(cell.text) { result is :flagged(_) }

  if lot.is_split { return :flagged(Flag { field: :lot, fault: :unreadable }) }

  offer = @read_offer(lot.word, line) catch flag { return :flagged(flag) }
  if line.lone_edge is some(edge) and @value_touching(edge, line) is some(field) {
    return :flagged(Flag { field, fault: :unreadable })
  }

  :offer(offer)
}

fn Layout.is_subtotal(self, line: Line) -> Bool {
  label = line.cell(@marks.lot) else return false
  if not label.has_digit() { return false }

  // A word such as "subtotal" may be joined to the front of the grade.
  [@grade.cell(line), line.cell(@marks.grade)].any(
    cell => cell is some(grade)
      and (label.text == grade.text or undecorated(label).text == grade.text)
  )
}

// Whether the line may be a message such as "L-1002 selected": it begins in the lot column, and any
// more text starts before the next marked column, or after just one space.
pub fn Layout.may_be_message(self, line: Line) -> Bool {
  cell = line.cell(@marks.lot) else return false
  if line.words[0].span.start < cell.span.start or @has_word_for_each_value(line) { return false }
  if line.rules.any(rule => rule.overlaps(@marks.extent())) { return false }

  next = line.words.first_where(word => word.span.start >= cell.span.end) else return true
  passed = Span { start: cell.span.end, end: next.span.start + 1 }
  cell.span.leads_into(next.span)
    or not [@marks.weight, @marks.price, @marks.grade].any(value => value.overlaps(passed))
}

fn Layout.has_word_for_each_value(self, line: Line) -> Bool {
  has_word(@weight, line) and has_word(@price, line) and has_word(@grade, line)
}

fn has_word(column: Column, line: Line) -> Bool {
  column.cell(line) is some(cell) and column.aligns(cell) and not cell.text.has(' ')
}

// Whether a cell other than the lot number is the same on both lines.
pub fn Layout.shares_cell(self, line: Line, other: Line) -> Bool {
  line.words.any(word => not word.span.overlaps(@marks.lot) and other.words.has(word))
}

fn Layout.qualifier(self, column: Column, line: Line) -> Word? {
  @gaps.qualifier((try column.cell(line)).span, line)
}

fn Layout.read_offer(self, lot: Word, line: Line) -> Offer {
  claim if succeeds { @shows(line, result) }
  claim if line.cell(@marks.lot) is some(cell) and says_cut(cell.text) { fails }

  @check_lot(lot, line) catch fault { fail Flag { field: :lot, fault } }
  weight = @weight.read_amount(line) catch fault { fail Flag { field: :weight, fault } }
  price = @price.read_amount(line) catch fault { fail Flag { field: :price, fault } }
  grade = @grade.read(line) catch fault { fail Flag { field: :grade, fault } }
  if @qualifier(@weight, line) is not none { fail Flag { field: :weight, fault: :unreadable } }
  if @qualifier(@price, line) is not none { fail Flag { field: :price, fault: :unreadable } }
  if has_dashes(grade.text) { fail Flag { field: :grade, fault: :unreadable } }
  Offer { grade: grade.text, weight, price }
}

fn is_cut(lot: Str) -> Bool {
  claim result == says_cut(lot)

  ["…", ".."].any(mark => lot.contains(mark)) or lot.ends_with("~")
}

fn Layout.check_lot(self, lot: Word, line: Line) {
  if is_cut(lot.text) or (line.cell(@marks.lot) is some(cell) and is_cut(cell.text)) {
    fail Fault.clipped
  }

  if @lot_shapes.has(shape(lot.text)) and lot.span.end < line.width { return }
  @lot.check(lot, line)

  // A subtotal can line up as a lot does, with a label such as "12 lots".
  if not @has_usual_words(lot) { fail Fault.unreadable }
}
