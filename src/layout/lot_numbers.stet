// Finds a line's lot number, which is what makes it a lot's row.
part of layout

// What a row calls its lot. One that `is_split` has a suffix, as in L-1001 B.
data LotName { word: Word, is_split: Bool }

fn Layout.lot_name(self, line: Line, was_seen: fn(Str) -> Bool) -> LotName? {
  found = try @lot_number(line, was_seen)

  // A number that's cut short keeps its mark, however it was found.
  number = if line.cell(found.span) is some(cell) and is_cut(cell.text) { cell } else { found }
  split = @split_name(number, line, was_seen)
  LotName { is_split: split is not none, word: split else number }
}

// A split lot's whole name. On a row that has lost its values, the word may be a remark instead.
fn Layout.split_name(self, number: Word, line: Line, was_seen: fn(Str) -> Bool) -> Word? {
  suffix = try @gaps.suffix(number.span, line)
  if suffix.is_mark() { return none }

  name = undecorated(number.followed_by(suffix))
  is_known = was_seen(name.text) or @splits.remembers(name.text)
  if @may_have_values(line) or is_known { name } else { none }
}

// Whether each value is readable, or is under a box.
fn Layout.may_have_values(self, line: Line) -> Bool {
  box = if @has_real_box(line) { @box_on(line) } else { none }
  [@weight, @price, @grade].all(column => {
    column.is_readable(line) or (box is some(span) and column.is_under(span))
  })
}

fn Layout.lot_number(self, line: Line, was_seen: fn(Str) -> Bool) -> Word? {
  @lot_in_place(line)
    else @known_lot(line, was_seen)
    else @lot_pushed_aside(line)
    else @lot_of_pushed_figures(line)
}

// The lot number of a line whose cells are mostly where the table has them.
fn Layout.lot_in_place(self, line: Line) -> Word? {
  cell = try line.cell(@marks.lot)
  plain = undecorated(cell)

  // A clipped number keeps its mark, so that it isn't taken for another lot's.
  is_clipped = has_clip_mark(cell.text) and not @lot_shapes.has(shape(plain.text))
  lot = if is_clipped { cell } else { plain }
  if not (lot.has_digit() or (is_clipped and line.figures() > 1)) or not @lot.aligns(lot) {
    return none
  }

  var aligned = 0, misaligned = 0
  for fits in [fit(@weight, line), fit(@price, line), fit(@grade, line)] {
    if fits == true { aligned += 1 } else if fits == false { misaligned += 1 }
  }

  // One cell of a footer such as "Row 15 of 41" may line up by chance.
  if aligned == 1 and (line.is_one_phrase() or (lot.text.has(' ') and not @has_usual_words(lot))) {
    return none
  }

  if aligned > misaligned { lot } else { none }
}

fn fit(column: Column, line: Line) -> Bool? { column.aligns(try column.cell(line)) }

// A number that's in its place, and is written like the marked ones or was seen before, makes a
// lot's row of any line. A clipped number may only look like one that was seen.
fn Layout.known_lot(self, line: Line, was_seen: fn(Str) -> Bool) -> Word? {
  cell = try line.cell(@marks.lot)
  if is_label(cell) and not @has_label_lots { return none }

  lot = undecorated(cell)
  is_known = if @lot_shapes.has(shape(lot.text)) {
    @lot.aligns(lot) or @lot.aligns(cell)
  } else {
    @lot.aligns(lot) and not has_clip_mark(cell.text) and lot.has_digit() and was_seen(lot.text)
  }

  if is_known { lot } else { none }
}

// The lot number of a row whose cells were pushed out of line, as by a long supplier's name.
fn Layout.lot_pushed_aside(self, line: Line) -> Word? {
  if line.figures() < @least_figures { return none }

  for word in line.words {
    if word.span.end <= @marks.lot.start { continue }
    lot = undecorated(word)
    if @lot_shapes.has(shape(lot.text)) { return lot }

    // Only text that starts before the lot's column can have pushed it along.
    if word.has_digit() or line.words[0].span.start >= @marks.lot.start { break }
  }

  none
}

// A number of a new kind is a lot's if it has a weight and a price, though they were pushed along.
fn Layout.lot_of_pushed_figures(self, line: Line) -> Word? {
  cell = try line.cell(@marks.lot)
  if not cell.has_digit() or cell.text.has(' ') or is_label(cell) { return none }

  weights = @weight.pushed_numbers(line).filter(span => span != cell.span)
  prices = @price.pushed_numbers(line).filter(span => span != cell.span)
  if not weights.any(weight => prices.any(price => price != weight)) { return none }

  if has_clip_mark(cell.text) { cell } else { undecorated(cell) }
}

fn Layout.has_usual_words(self, lot: Word) -> Bool {
  @lot_shapes.any(known => known.count(" ") == lot.text.count(" "))
}

const brackets: [(Char, Char); 4] = [('(', ')'), ('[', ']'), ('{', '}'), ('<', '>')]

// Leaves out what a program puts beside a lot number to point at it, as in >L-1001 or L-1001*. The
// bracket that ends L-1001 (B) stays.
fn undecorated(cell: Word) -> Word {
  chars = cell.text.char_list()
  first = chars.find_where(is_alphanumeric) else return cell
  var last = chars.find_last_where(is_alphanumeric) else return cell
  is_closed = chars.get(last + 1) is some(next)
    and brackets.any(pair => next == pair.1 and chars[first..last].has(pair.0))
  if is_closed { last += 1 }

  var text = ""
  for char in chars[first..last + 1] { text.push_char(char) }

  span = Span { start: cell.span.start + first, end: cell.span.end - (chars.size - 1 - last) }
  Word { span, text }
}

// How a menu's item or a message begins, as in 1. or 1) or L-1001:
fn is_label(cell: Word) -> Bool {
  [".", ")", ":"].any(mark => cell.text.ends_with(mark)) and not cell.text.starts_with("(")
}

// The shape of L-1001 is A-9999.
fn shape(lot: Str) -> Text {
  var pattern = ""
  for char in lot.chars {
    pattern.push_char(
      if char.is_digit() { '9' } else if unicode.is_letter(char) { 'A' } else { char }
    )
  }

  pattern
}
