// All of the relay's state, and what it does with output and keys. Nothing here uses a port.
import extra/tui
import ./screen { Screen }

// Bytes that are waiting to be sent. `to_terminal` is apart from what's drawn.
pub data Outbox { to_program: List<u8> = [], to_terminal: Text = "" }

pub type App { pub readonly shown: Screen, outbox: Outbox = Outbox {} }

pub fn App.new(columns: tui.Dimension, rows: tui.Dimension) -> App {
  App { shown: Screen(columns, rows) }
}

pub fn App.resize(edit self, columns: tui.Dimension, rows: tui.Dimension) {
  @shown.resize(columns, rows)
}

pub fn App.take_outbox(edit self) -> Outbox { replace(edit @outbox, Outbox {}) }

pub fn App.handle_output(edit self, output: [u8]) {
  effects = @shown.push(output)
  @outbox.to_program.extend(effects.replies)
  if effects.rings_bell { @outbox.to_terminal = "\u{7}" }
}

// `typed` is what the terminal sent for the event.
pub fn App.handle_input(edit self, event: tui.Event, typed: [u8]) {
  @outbox.to_program.extend(for_program(event, typed, @shown.pane))
}

// A key's escape sequence depends on the modes that the program has set. Other bytes go unchanged.
fn for_program(event: tui.Event, typed: [u8], pane: tui.Pane) -> List<u8> {
  if typed.is_empty() or typed[0] == 0x1b { pane.encode_event(event, 0, 0) } else { copy typed }
}

pub fn App.frame(self) -> tui.Frame { @shown.pane.frame(0) }

// What's printed at the end, when the relay's own screen has gone.
pub fn App.parting_text(self) -> Text { @shown.pane.frame(0).text().trim_end() }
