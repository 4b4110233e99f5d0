// The buyer marks the four columns, on a still picture of the program's screen.
import extra/tui { Frame, Style }
import ./columns { Table }
import ./layout { Layout, Marks }
import ./lines { Line, Span }
import ./numbers { Separators }
import ./rows { Field }
import ./screen { Screen }

// `found` is the table that `row` is in. `marked` is in the order of Field.
pub type Marking {
  picture: Frame,
  text: List<Line>,
  separators: Separators,
  row: Int,
  found: Table,
  column: Int = 0,
  marked: List<Span> = [],
  notice: Text? = none,
}

pub fn Marking.new(shown: Screen, separators: Separators) -> Marking {
  text = shown.lines()
  row = columns.likeliest_row(text) else panic("a screen has a row")
  found = columns.infer(text, row, separators)
  Marking { picture: shown.pane.frame(0), text, separators, row, found }
}

// Returns the layout once the last column has been marked.
pub fn Marking.handle_key(edit self, key: tui.Key) -> Layout? {
  @notice = none
  has_next = @column + 1 < @found.columns.size
  match key {
    :up => if @row > 0 { @choose_row(@row - 1) }
    :down => if @row + 1 < @text.size { @choose_row(@row + 1) }
    :left => if @column > 0 { @column -= 1 }
    :right | :tab => if has_next { @column += 1 }
    :char('+') => if has_next { @join_next() }
    :backspace => _ = @marked.pop()
    :enter => return @mark()
    else => {}
  }

  none
}

fn Marking.choose_row(edit self, row: Int) {
  @row = row
  found = columns.infer(@text, row, @separators)
  if found.rows != @found.rows { (@found, @column, @marked) = (found, 0, []) }
}

// Takes in the next column, such as the unit after a weight.
fn Marking.join_next(edit self) {
  if @found.columns[@column..@column + 2].any(span => @marked.has(span)) { return }
  next = @found.columns.remove(@column + 1)
  @found.columns[@column].end = next.end
}

fn Marking.mark(edit self) -> Layout? {
  span = try @found.columns.get(@column)
  if @marked.has(span) {
    @notice = "That column is marked already."
    return none
  }

  @marked.push(span)
  [lot, weight, price, grade] = @marked else return none
  Layout.learn(@text, @found, Marks { lot, weight, price, grade }, @separators, @row) catch wrong {
    @marked.truncate(Int(wrong.field))
    @notice = if wrong.field is :lot {
      "A lot number has to have a digit in it."
    } else {
      "The {wrong.field.title} that you marked isn't a number such as {@separators.write_amount(1234.5)}."
    }

    return none
  }
}

pub fn Marking.draw(self, edit frame: Frame) {
  frame.put_frame(0, 0, @picture)
  frame.cursor = (0, @row)
  for span in @marked {
    @highlight(edit frame, span, Style { bold: true, underline: true })
  }

  if @found.columns.get(@column) is some(span) {
    @highlight(edit frame, span, Style { reverse: true })
    frame.cursor = (span.start, @row)
  }

  // The prompt keeps clear of the chosen row.
  top = if @row >= frame.rows - 2 { 0 } else { frame.rows - 2 }
  help = "←→ column  ↑↓ row  + join next  Enter mark  Backspace undo  Esc cancel"
  for at, text in [@question(), Text(@notice else help)] {
    frame.put(0, top + at, " {text}".pad_end(frame.columns), Style { reverse: true })
  }
}

fn Marking.question(self) -> Text {
  if @found.columns.is_empty() { return "There's no list of lots on this row." }
  "Mark the {Field.all[@marked.size].title} ({@marked.size + 1} of {Field.all.size})"
}

fn Marking.highlight(self, edit frame: Frame, span: Span, style: Style) {
  for row in @found.rows {
    frame.put(span.start, row, " ".repeat(span.width()), style)
    for word in @text[row].words {
      if word.span.overlaps(span) { frame.put(word.span.start, row, word.text, style) }
    }
  }
}
