// Reads one line as titles: which column each of its words is over, and what they call it.
import unicode
import ./cells { has_clip_mark }
import ./layout { Marks }
import ./lines { Line, Span, Word, is_alphanumeric }

// `word` is all that's written over a column. `name` is what that calls it, without the sort.
pub data Title { word: Word?, name: Text, is_cut: Bool }

// Whether a title that's drawn later may be this one, cut short or showing the sort.
pub fn Title.may_be(self, drawn: Title) -> Bool {
  // With no mark, only a cut inside a word shows. PRICE isn't what's left of PRICE/KG.
  is_cut_in_word = not drawn.name.is_empty()
    and @name.strip_prefix(drawn.name) is some(rest)
    and not rest.starts_with(" ")
  is_cut_in_word or @leads_to(drawn) or drawn.leads_to(self)
}

// Whether the other is this title, with what was cut off it or with the start of a sort.
fn Title.leads_to(self, other: Title) -> Bool {
  is_cut_in_front =
    @word is some(word) and (word.text.starts_with("…") or word.text.starts_with(".."))
  if is_cut_in_front and other.name.ends_with(@name) { return true }

  more = other.name.strip_prefix(@name) else return false
  @is_cut or [" ascending", " descending", "v"].any(sort => sort.starts_with(more))
}

pub fn Title.is_named_as(self, other: Title) -> Bool {
  not @name.is_empty() and @name == other.name
}

// Whether erasing some of the other title may have left this one.
pub fn Title.may_remain_of(self, other: Title) -> Bool {
  var rest: Str = other.name
  for char in @name.chars {
    if char != ' ' {
      rest = rest.cut_text("{char}").1 else return other.may_be(self)
    }
  }

  true
}

// Whether the two begin, end or are centered in the same place, give or take a bracket or an arrow.
pub fn Title.is_in_line_with(self, other: Title) -> Bool {
  (some(own), some(theirs)) = (@word?.span, other.word?.span) else return false
  (starts, ends) = (own.start - theirs.start, own.end - theirs.end)
  starts.abs() <= 1 or ends.abs() <= 1 or (starts + ends).abs() <= 2
}

pub fn Title.is_flush_with(self, column: Span) -> Bool {
  @word is some(word) and (word.span.start == column.start or word.span.end == column.end)
}

// Splits the text at its marks, such as a sort's arrow, but keeps the signs that mean something.
fn words_of(text: Str) -> List<Text> {
  var spaced = ""
  for char in unicode.lower(text.replace("##", "")).chars {
    if is_alphanumeric(char) {
      spaced.push_char(char)
    } else if char is '%' | '#' or unicode.category(char) is :currency_symbol {
      spaced.add(" {char} ")
    } else {
      spaced.add(" ")
    }
  }

  spaced.words().map(word => Text(word))
}

fn name_of(text: Str) -> Text {
  words_of(text)
    .map(word => Text(word.trim_suffix("asc").trim_suffix("desc")))
    .filter(word => word is not "" | "v" | "ascending" | "descending")
    .join(" ")
}

// Which of a grid's columns the buyer marked, counting from the left.
pub data Marked { lot: Int, weight: Int, price: Int, grade: Int }

pub fn Marked.columns(self) -> [Int; 4] { [@lot, @weight, @price, @grade] }

// The columns that may have a title. `headed` has where their titles were at the marking, once
// that's known. If it `is_tight`, the marked heading runs on as a sentence does.
pub type Grid {
  pub readonly columns: List<Span>,
  pub readonly marked: Marked,
  headed: List<Span?>,
  is_tight: Bool = false,
}

// A unit such as $ may have a column of its own, but it shares its number's title.
pub fn Grid.new(inferred: [Span], peers: [Line], marks: Marks) -> Grid {
  columns = inferred.filter(span => marks.spans().has(span) or not is_unit(span, peers))
  marked = Marked {
    lot: position_of(marks.lot, columns),
    weight: position_of(marks.weight, columns),
    price: position_of(marks.price, columns),
    grade: position_of(marks.grade, columns),
  }

  Grid { headed: columns.map(_ => none), columns, marked }
}

fn position_of(span: Span, columns: [Span]) -> Int {
  columns.find(span) else panic("it was inferred")
}

fn Grid.is_marked(self, column: Int) -> Bool { @marked.columns().has(column) }

pub fn Grid.under(self, titles: [Title]) -> Grid {
  Grid { ..self, headed: titles.map(title => title.word?.span) }
}

pub fn Grid.tight(self) -> Grid { Grid { ..self, is_tight: true } }

// As in $, lb or USD.
const max_unit_width = 3

fn is_unit(column: Span, peers: [Line]) -> Bool {
  column.width() <= max_unit_width
    and Set.of(peers.filter_map(line => line.cell(column)?.text)).size == 1
}

// Returns a title for each column, which may be blank, or none if the line has a lot number or only
// marks.
pub fn Grid.titles(self, line: Line) -> List<Title>? {
  if line.cell(@columns[@marked.lot])?.has_digit() == true { return none }

  phrases = line.phrases().filter(phrase => not words_of(phrase.text).is_empty())
  if phrases.is_empty() { return none }

  var found: List<Word?> = @columns.map(_ => none)
  for at, phrase in phrases {
    free = List.filled_by(@columns.size, column => {
      found[column] is none
        and not phrases[at + 1..].any(later => later.span.overlaps(@columns[column]))
    })

    under = @headed_by(phrase.span, free, has_every_title: phrases.size >= @columns.size)
    for word in line.words.filter(word => phrase.span.contains(word.span)) {
      column = @column_of(word.span, under) else continue
      found[column] = found[column]?.followed_by(word) else word
    }
  }

  List.filled_by(@columns.size, column => {
    text = found[column]?.text else ""
    end = max(found[column]?.span.end else 0, @columns[column].end)
    Title {
      word: found[column],
      name: name_of(text),
      is_cut: has_clip_mark(text) or end >= line.width,
    }
  })
}

// Takes the columns that the word's phrase is over. A word between two goes with the next.
fn Grid.column_of(self, word: Span, under: [Int]) -> Int? {
  under.first_where(column => @is_marked(column) and @columns[column].overlaps(word))
    else under.first_where(column => @columns[column].end > word.start)
    else under.last()
}

// The columns whose titles are in the phrase. Those that are `free` have no other phrase over them.
fn Grid.headed_by(self, phrase: Span, free: [Bool], has_every_title: Bool) -> List<Int> {
  all = List.filled_by(@columns.size, column => column)
  under = all.filter(column => @columns[column].overlaps(phrase))
  if under.any(column => free[column]) { return under.filter(column => free[column]) }
  if not under.is_empty() { return under }

  // A title that isn't set to the same side as its values may lie wholly in the gap beside them.
  // If in doubt, it goes to a marked column, so that it's compared.
  next = @columns.partition_point(span => span.end <= phrase.start)
  beside = all.filter(column => column == next - 1 or column == next)
  chosen = beside.first_where(column => @headed[column]?.overlaps(phrase) == true)
    else beside.first_where(column => free[column] and (has_every_title or @is_marked(column)))
    else beside.first_where(column => free[column])
    else beside.last_where(column => beside.size == 2 and @is_marked(column))
  if chosen is some(column) { [column] } else { [] }
}

// How many of them aren't blank.
pub fn count(titles: [Title]) -> Int { titles.count(title => title.word is not none) }

pub fn Grid.is_full(self, titles: [Title]) -> Bool {
  @marked.columns().all(column => titles[column].word is not none)
}

// A lot number or a grade may go without a title.
pub fn Grid.is_nearly_full(self, titles: [Title]) -> Bool {
  Marked { lot, weight, price, grade } = @marked
  [weight, price].all(column => titles[column].word is not none)
    and [lot, grade].any(column => titles[column].word is not none)
}

// Whether they're full, and have no digit, as a status line would.
pub fn Grid.is_plain(self, titles: [Title]) -> Bool {
  @marked.columns().all(column => titles[column].word?.has_digit() == false)
}

// Whether there's a name over the weight, price or grade.
pub fn Grid.names_value(self, titles: [Title]) -> Bool {
  [@marked.weight, @marked.price, @marked.grade].any(column => not titles[column].name.is_empty())
}

pub fn Grid.titles_unless_message(self, line: Line) -> List<Title>? {
  found = try @titles(line)
  if @is_message(line, found) { none } else { some(found) }
}

// Whether the line that has these titles reads as a message, a total or the like.
pub fn Grid.is_message(self, line: Line, titles: [Title]) -> Bool {
  label = titles[@marked.lot].word
  next = line.words.first_where(word => label is some(first) and word.span.start > first.span.start)
  if next is some(word) and is_figure(word) { return true }
  if @marked.columns().any(column => titles[column].word is some(word) and is_figure(word)) {
    return true
  }

  // A sentence has so many words that it may be flush with the columns by chance.
  written = titles.filter_map(title => title.word)
  is_flush = @marked.columns().all(column => titles[column].is_flush_with(@columns[column]))
  if @runs_on(line, written) { return not (@is_tight and is_flush) }

  has_label = written.any(word => word.text.has(':') or word.text.has('='))
    and not written.all(word => word.text.ends_with(":"))
  not is_flush and (has_label or label?.text.has('?') == true or line.phrases().any(is_sentence))
}

// A last word of up to this many bytes may be an abbreviation, whose point ends no sentence.
const max_abbreviation_size = 3

// PRICE PER LB. and QTY AVAIL. aren't.
fn is_sentence(phrase: Word) -> Bool {
  words = words_of(phrase.text)
  phrase.text.bytes.last() is some('.' | '!' | '?')
    and words.size > 2
    and words[words.size - 1].size > max_abbreviation_size
}

// A number, with at most a unit or a few letters, as in 900 lb or U15.
fn is_figure(word: Word) -> Bool {
  word.has_digit()
    and word.text.char_list()
      .split_where(char => not unicode.is_letter(char))
      .all(run => run.size <= max_unit_width)
}

const max_title_words = 4

// Titles may be just a space apart too, but then there's one word for each column.
fn Grid.runs_on(self, line: Line, titles: [Word]) -> Bool {
  if line.words.size == titles.size == @columns.size { return false }

  (titles.size > 1 and line.is_one_phrase()) or line.phrases().any(phrase => {
    covered = titles.count(title => phrase.span.contains(title.span))
    covered > 2 or (covered > 0 and name_of(phrase.text).count(" ") >= max_title_words)
  })
}
