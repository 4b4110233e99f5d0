// Reads one cell of a row, by what its column looked like when the buyer marked it.
import unicode
import extra/tui
import ./lines { Line, Span, Word }
import ./numbers { Amount, Number, Separators }
import ./rows { Fault }

// The ways that a column's values can line up. `point` is the decimal point.
type Anchor = start | end | middle | point

fn Anchor.position(self, cell: Word, separators: Separators) -> Int {
  match self {
    :start => cell.span.start
    :end => cell.span.end
    :middle => cell.span.start + cell.span.end  // This one is in half columns.
    :point => cell.span.start + cell.text.cut_text(separators.decimal.symbol).0.char_count()
  }
}

data Alignment { anchor: Anchor, position: Int }

fn Alignment.holds_for(self, cell: Word, separators: Separators) -> Bool {
  leeway = if @anchor is :middle { 1 } else { 0 }
  (@anchor.position(cell, separators) - @position).abs() <= leeway
}

// What's written around a number, such as a $ before it or lb after it.
data Unit { before: Text = "", after: Text = "" }

fn Unit.of(text: Str) -> Unit? {
  first = try text.bytes.find_where(byte => byte.is_digit())
  last = try text.bytes.find_last_where(byte => byte.is_digit())

  // The point in US$.95 is the number's, but the one in Rs.95 or S/.95 is the unit's.
  stem = text[..first].trim_suffix(".").trim_suffix(",")
  is_abbreviation =
    stem.trim_suffix("/").char_list().last() is some(char) and unicode.is_letter(char)
  before = if is_abbreviation { text[..first] } else { stem }
  Unit { before: before.trim_suffix("-").trim(), after: text[last + 1..].trim() }
}

fn Unit.read(self, text: Str, separators: Separators) -> Number? {
  separators.read((try (try text.strip_prefix(@before)).strip_suffix(@after)).trim())
}

// `follows_numbers` means that the column on the left had whole numbers too.
pub type Kind = words | numbers(follows_numbers: Bool)

// `room` reaches to the columns on either side. `places` is how many decimals its numbers have.
// `used` is `span`, and as much beyond it as the values since have taken.
pub type Column {
  pub readonly span: Span,
  used: Span,
  room: Span,
  kind: Kind,
  alignments: List<Alignment>,
  unit: Unit,
  places: Int,
  separators: Separators,
}
  claim @used.start <= @span.start and @span.end <= @used.end

pub fn Column.learn(
  cells: [Word],
  span: Span,
  room: Span,
  separators: Separators,
  kind: Kind,
) -> Column {
  whole = cells.filter(cell => not has_clip_mark(cell.text))
  unit = commonest(whole.filter_map(cell => Unit.of(cell.text))) else Unit {}

  // A number that fills the column may have lost decimals, but one that doesn't can't have.
  var places = commonest(whole.filter_map(cell => unit.read(cell.text, separators)?.places)) else 0
  for cell in whole {
    if cell.span.width() < span.width() and unit.read(cell.text, separators) is some(number) {
      places = min(places, number.places)
    }
  }

  Column {
    span,
    used: span,
    room,
    kind,
    alignments: best_alignments(cells, separators),
    unit,
    places,
    separators,
  }
}

fn commonest<T: Equal + Copy + Owned>(values: [T]) -> T? {
  values[try values.find_min_by(value => -values.count(other => other == value))]
}

// There's more than one if the values are all as wide, and so don't show how they're aligned.
fn best_alignments(cells: [Word], separators: Separators) -> List<Alignment> {
  var best = List<Alignment>(), most = 0
  for cell in cells {
    for anchor in Anchor.all {
      alignment = Alignment { anchor, position: anchor.position(cell, separators) }
      count = cells.count(other => alignment.holds_for(other, separators))
      if count > most { (best, most) = ([], count) }
      if count == most { best.push_unique(alignment) }
    }
  }

  best
}

pub fn Column.aligns(self, cell: Word) -> Bool {
  @alignments.any(alignment => alignment.holds_for(cell, @separators))
    or (@without_front(cell) is some(rest)
      and @alignments.any(alignment => alignment.holds_for(rest, @separators)))
}

// What's left of a name without the words that are before its column, if it has any.
fn Column.without_front(self, cell: Word) -> Word? {
  if @kind is not :words or cell.span.start >= @span.start { return none }

  var start = cell.span.start, rest: Str = cell.text
  while rest.cut(' ') is (word, some(after)) and start + tui.display_width(word) <= @span.start {
    (start, rest) = (start + tui.display_width(word) + 1, after)
  }

  Word { span: Span { ..cell.span, start }, text: rest }
}

// Returns the column's cell, with any part that spills into a gutter, as in 1 250.00 or 4.25 CR.
pub fn Column.cell(self, line: Line) -> Word? {
  var span = (try line.cell(@span)).span
  for word in reverse line.words {
    if line.joins(word.span, span) and @is_spill(word, span, line) { span.start = word.span.start }
  }

  for word in line.words {
    if word.span.end <= @room.end and line.joins(span, word.span) { span.end = word.span.end }
  }

  line.cell(span)
}

// Whether the word just before `rest` is part of the same cell.
fn Column.is_spill(self, word: Word, rest: Span, line: Line) -> Bool {
  match @kind {
    :words => @is_in_front(word, line)

    // Letters are taken for the end of the column before.
    :numbers(_) if word.span.start >= @room.start => {
      is_pointer = line.words.first() == word and pointers.has(word.text)
      not is_pointer and not word.text.chars.any(unicode.is_letter)
    }
    :numbers(follows_numbers) => @separators.thousands is :space
      and not follows_numbers
      and line.cell(rest) is some(cell)
      and may_be_thousands(word.text, cell.text)
  }
}

// Whether a word that leads into a name is part of it, as the Extra of Extra Large is. The marks
// before the first such word aren't, unless they say that the name is cut short.
fn Column.is_in_front(self, word: Word, line: Line) -> Bool {
  start = line.phrase_start(word.span)
  first = line.words.first_where(other => {
    other.span.start >= start and (not other.is_mark() or other.text is "…" | ".." | "...")
  }) else return false

  may_be_pointer = word.span.start < 2
    and word.span.width() == 1
    and line.text.trim_start().starts_with(word.text)
    and @alignments.any(own => own.anchor is :start)
  @room.start <= first.span.start <= word.span.start and not may_be_pointer
}

const pointers: [Str; 9] = [">", ">>", "->", "=>", "*", "»", "→", "▶", "►"]

// Whether the two may be one number with a space in it.
pub fn may_be_thousands(before: Str, after: Str) -> Bool {
  digits = before.bytes.find_where(byte => byte.is_digit()) else return false
  before[..digits].chars.all(char => char is '-' | '$' | '€' | '£' | '¥')
    and before[digits..].words().all(group => group.size <= 3 and group.to_u64() is not none)
    and (after.bytes.find_where(byte => not byte.is_digit()) else after.size) == 3
}

// Where the line has numbers like the column's, in their place or to the right of it.
pub fn Column.pushed_numbers(self, line: Line) -> List<Span> {
  line.words.filter_map(word => {
    end = word.span.end
    with_unit = try line.cell(Span { start: end - @span.width(), end })
    if @is_pushed_number(word) or @is_pushed_number(with_unit) { some(word.span) } else { none }
  })
}

fn Column.is_pushed_number(self, cell: Word) -> Bool {
  @alignments.any(own => own.anchor.position(cell, @separators) >= own.position)
    and @unit.read(cell.text, @separators) is some(number)
    and number.places >= @places
}

// Whether there's a number in the column itself, whatever is beside it.
pub fn Column.has_number(self, line: Line) -> Bool {
  line.cell(@span) is some(cell)
    and @aligns(cell)
    and @unit.read(cell.text, @separators) is not none
}

pub fn Column.note_width(edit self, line: Line) {
  // This runs for every row, and most have no word that could be an overhang.
  near = Span { start: @used.start - 1, end: @used.end + 1 }
  may_overhang = line.words.any(word => word.span.touches(near) and not @used.contains(word.span))
  if may_overhang and @cell(line)?.span is some(span) { @widen(span) }
}

pub fn Column.widen(edit self, span: Span) {
  @used = Span { start: min(@used.start, span.start), end: max(@used.end, span.end) }
}

pub fn Column.is_under(self, box: Span) -> Bool {
  // Whatever values have come since, that covers all of the column as it was marked.
  claim if box.start < @span.end and @span.start < box.end { result }

  box.overlaps(@used)
}

// Whether the words in the gap that lead into a name are its own depends on where they begin. A box
// may hide that, or join them as a + does.
pub fn Column.has_front_under(self, box: Span, line: Line) -> Bool {
  cell = line.cell(@span) else return false
  start = line.phrase_start(cell.span)
  gap = Span { start: max(start, @room.start), end: cell.span.start }
  line.cell(gap)?.is_mark() == false and box.overlaps(Span { ..gap, start: start - 2 })
}

// NOTES.md's marks of a value that didn't fit.
pub spec fn says_clipped(text: [u8]) -> Bool {
  text.contains("…")
    or text.contains("..")
    or text.contains("**")
    or text.contains("##")
    or text.last() == '>'
    or text.last() == '~'
}

// Whether the cell has no such mark, and is clear of the screen's edge and of the
// columns on either side.
pub spec fn Column.is_whole(self, cell: Word, line: Line) -> Bool {
  not says_clipped(cell.text)
    and cell.span.end < line.width
    and @span.end < line.width
    and @room.start <= cell.span.start
    and cell.span.end <= @room.end
}

// Whether the cell is the column's unit around a number that's exactly `amount`. If that has fewer
// decimals than the column had, it's set to the right with room to spare.
pub spec fn Column.spells(self, cell: Word, amount: Amount) -> Bool {
  text = cell.text.bytes
  if text.size < @unit.before.size + @unit.after.size { return false }

  number = text[@unit.before.size..text.size - @unit.after.size].trim()
  text.starts_with(@unit.before)
    and text.ends_with(@unit.after)
    and @separators.spells(number, amount.units, 6)
    and (@separators.parts(number).1.size >= @places
      or (@span.start < cell.span.start and cell.span.end == @span.end))
}

// Fails with a Fault unless all of the cell's value is there, in its place.
pub fn Column.check(self, cell: Word, line: Line) {
  claim succeeds == (@is_whole(cell, line) and @aligns(cell))

  if max(cell.span.end, @span.end) >= line.width or has_clip_mark(cell.text) { fail Fault.clipped }

  has_overflowed = cell.span.start < @room.start or cell.span.end > @room.end
  if has_overflowed or not @aligns(cell) { fail Fault.misaligned }
}

// Fails with a Fault.
pub fn Column.read(self, line: Line) -> Word {
  claim if succeeds { @cell(line) == result and @is_whole(result, line) }

  cell = @cell(line) else fail if @span.end >= line.width { Fault.clipped } else { Fault.blank }
  @check(cell, line)
  cell
}

// Fails with a Fault.
pub fn Column.read_amount(self, line: Line) -> Amount {
  claim if succeeds {
    @cell(line) is some(cell) and @is_whole(cell, line) and @spells(cell, result)
  }

  cell = @read(line)
  number = @unit.read(cell.text, @separators) else fail Fault.unreadable

  // Decimals may have been cut off, unless the number reaches the column's end with room to spare.
  has_room = cell.span.end == @span.end and cell.span.start > @span.start
  if number.places < @places and not has_room { fail Fault.clipped }
  number.amount
}

pub fn Column.is_readable(self, line: Line) -> Bool {
  if @kind is :words {
    return (not has_dashes(@read(line).text)) catch _ { false }
  }

  _ = @read_amount(line) catch _ { return false }
  true
}

// Dashes are the top of a box that has no corners, or else say that there's no value.
pub fn has_dashes(text: Str) -> Bool { text.contains("---") }

// How programs show that a value didn't fit.
pub fn has_clip_mark(text: Str) -> Bool {
  claim result == says_clipped(text)

  ["…", "..", "**", "##"].any(mark => text.contains(mark))
    or text.ends_with(">")
    or text.ends_with("~")
}
