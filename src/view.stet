// What the buyer sees.
part of app

// The panel never takes room that the program needs. In a narrow window it shrinks to a line below
// the program, or is hidden, and covers the program's screen while it's open.
type Placement = beside | below | hidden

// A column of marks beside the program's rows, and a rule.
const margin_width = 2
const program_height = 24

fn Window.placement(self, config: Config) -> Placement {
  // The program gets a column to spare, since a number that touches the edge counts as clipped.
  if @panel_start() > config.program_width {
    :beside
  } else if @rows > program_height {
    :below
  } else {
    :hidden
  }
}

fn Window.panel_start(self) -> Int { max(@columns - margin_width - panel_width, 0) }

fn Window.program_area(self, config: Config) -> Window {
  match @placement(config) {
    :beside => Window { ..self, columns: @panel_start() }
    :below => Window { ..self, rows: @rows - 1 }
    :hidden => self
  }
}

pub fn App.frame(self) -> Frame {
  var frame = Frame.new((@window.columns, @window.rows))
  if @mode is :marking(marker) {
    marker.draw(edit frame)
    return frame
  }

  if @mode is :inspecting(list) {
    list.draw(edit frame, @book(), @plan(), @config.separators)
    return frame
  }

  program = @shown.pane.frame(0)
  frame.put_frame(0, 0, program)
  if @mode is :browsing { frame.cursor = program.cursor }

  placement = @window.placement(@config)
  if placement is :beside or @mode is not :browsing {
    @draw_panel(edit frame)
  } else if placement is :below {
    frame.put(0, @window.rows - 1, tui.truncate(@summary(), @window.columns), Style {
      reverse: true,
    })
  }

  frame
}

fn App.summary(self) -> Text {
  counter = @counter else return @hints()[0]
  figures = panel.summary(counter.ledger, @config.separators)
  if @warning() is some(warning) { "{warning}  {figures}" } else { figures }
}

fn App.warning(self) -> Text? {
  counter = try @counter
  if counter.is_other_table() { return "Not counting: the headings differ" }
  if counter.is_waiting(@shown) { "Waiting for a half-drawn row" } else { none }
}

fn App.hints(self) -> List<Text> {
  if @mode is :wanting(prompt) { return prompt.lines(@config.separators) }
  if @mode is :in_panel {
    return [
      "↑↓ choose  Enter list its lots",
      "w set the weight wanted of a grade",
      "r recount from what's on the screen",
      "m mark and start over  Esc back",
    ]
  }

  ["{@config.panel_key}: {if @counter is none { "mark the columns" } else { "open the panel" }}"]
}

fn App.draw_panel(self, edit frame: Frame) {
  var side = Frame.new((margin_width + panel_width, @window.rows))
  for row in 0..side.rows { side.put(1, row, "│", Style { dim: true }) }

  hints = @hints()
  hints_top = side.rows - hints.size
  for at, hint in hints {
    side.put(margin_width, hints_top + at, hint, Style { dim: @mode is not :wanting(_) })
  }

  if @warning() is some(warning) {
    side.put(margin_width, hints_top - 1, warning, Style { color: :yellow })
  }

  if @counter is some(counter) {
    plan = @plan()
    selected = if @mode is not :browsing { some(@choice_at(0, plan)) } else { none }
    side.put_frame(
      margin_width,
      0,
      panel.draw(counter.ledger, plan, @config.separators, selected, hints_top - 1),
    )
    for row in 0..@shown.pane.rows {
      line = counter.line(@shown.text(row), row, @shown)
      if standing(line, counter, plan) is some(mark) {
        side.put(0, row, mark.symbol, Style { color: mark.color, bold: true })
      }
    }
  }

  frame.put_frame(@window.panel_start(), 0, side)
  if @mode is :wanting(_) {
    column = @window.panel_start() + margin_width + tui.display_width(hints[hints.size - 1])
    if column < frame.columns { frame.cursor = (column, frame.rows - 1) }
  }

  // No figure may be cut short unnoticed.
  if frame.columns < side.columns {
    for row in 0..frame.rows { frame.put(frame.columns - 1, row, "…", Style {}) }
  }
}

// Each lot's row gets a mark in the margin, so that the buyer can see one that's passed over.
table Standing | symbol: Str | color: tui.Color {
  counted      | "+"         | :green
  changed      | "*"         | :yellow
  taken        | "$"         | :cyan
  flagged      | "!"         | :red
  excluded     | "x"         | :usual
  not_current  | "~"         | :usual
}

fn standing(line: Line, counter: Tally, plan: Plan) -> Standing? {
  row = try counter.read(line)
  position = counter.ledger.lots.position(row.lot) else return :not_current
  lot = counter.ledger.lots.value_at(position)
  if lot.is_dropped or lot.row.reading != row.reading { return :not_current }
  if Group.excluded.has(lot) { return :excluded }
  if Group.flagged.has(lot) { return :flagged }
  if plan.portion(position, counter.ledger) is not none { return :taken }
  if Group.changed.has(lot) { :changed } else { :counted }
}

// What's printed at the end, when the relay's own screen has gone.
pub fn App.parting_text(self) -> Text {
  last_screen = @shown.pane.frame(0).text()
  counter = @counter else return last_screen.trim_end()
  plan = @plan()
  text = "{last_screen.trim_end()}\n\n{panel.report(counter.ledger, plan, @config.separators)}"
  if @wants.is_empty() { return text }
  "{text}\n\n{inspector.plan_report(counter.ledger, plan, @config.separators)}"
}
