// All of the relay's state, and what it does with output and keys. Nothing here uses a port.
part view

import extra/tui { Dimension, Frame, Keystroke, Style }
import ./groups { Choice, Group }
import ./inspector { Inspector }
import ./ledger { Ledger }
import ./lines { Line }
import ./marking { Marking }
import ./numbers { Separators }
import ./panel { panel_width }
import ./plans { Plan, Wants }
import ./screen { Screen }
import ./tally { Tally }
import ./wanting { Wanting }

// `program_width` is how many columns the purchasing program needs.
pub data Config {
  separators: Separators,
  panel_key: Keystroke,
  program_width: Dimension,
  pause: Duration,
}

// Whether a terminal can send the key apart from every other, and the panel doesn't need it itself.
pub fn can_open_panel(stroke: Keystroke, separators: Separators) -> Bool {
  is_needed = match stroke.key {
    :enter | :backspace | :up | :down | :left | :right => true
    :char('+' | 'm' | 'r' | 'w' | 'x' | '0'..='9') => true
    :char(char) => [separators.thousands.symbol, separators.decimal.symbol].has("{char}")
    else => false
  }

  if is_needed and stroke.mods is :plain { return false }

  var keys = tui.InputParser.new(64)
  keys.push(tui.Pane.new(1, 1, 0).encode_event(:key(stroke.key, stroke.mods), 0, 0))
  keys.flush()
  keys.next_without_alt() is some(event) and Keystroke.from_event(event) == stroke
}

// Who has the keyboard. While the buyer is browsing, it's the program.
type Mode = browsing | marking(Marking) | in_panel | inspecting(Inspector) | wanting(Wanting)

// Bytes that are waiting to be sent. `to_terminal` is apart from what's drawn.
pub data Outbox { to_program: List<u8> = [], to_terminal: Text = "" }

pub data Window { columns: Dimension, rows: Dimension }

// `counter` is none until the columns have been marked.
pub type App {
  config: Config,
  window: Window,
  pub readonly shown: Screen,
  counter: Tally? = none,
  mode: Mode = :browsing,
  selected: Choice = :group(:counted(:all)),
  wants: Wants,
  outbox: Outbox = Outbox {},
}
  // Only the buyer's keys change who has the keyboard, what's wanted, or which lots are excluded or
  // dropped.
  claim every method except [
    handle_input,
    toggle_panel,
    handle_own_key,
    handle_marking_key,
    handle_panel_key,
    handle_inspector_key,
    handle_wanting_key,
  ] {
    identical(@mode, (old self).mode)
      and identical(@wants, (old self).wants)
      and keeps_book((old self).counter, @counter)
  }

spec fn keeps_book(was: Tally?, now: Tally?) -> Bool {
  before = was else return now is none
  now is some(after) and ledger.keeps_exclusions(before.ledger, after.ledger)
}

spec fn is_recounted(was: Tally?, now: Tally?, shown: Screen) -> Bool {
  before = was else return now is none
  now is some(after) and ledger.is_recount(before.ledger, after.ledger, before.lots_on(shown))
}

pub fn App.new(config: Config, window: Window, take wants: Wants = Map()) -> App {
  area = window.program_area(config)
  App { config, window, shown: Screen(area.columns, area.rows), wants }
}

pub fn App.resize(edit self, window: Window, now: MonotonicTime) {
  @flush(now)
  @window = window
  area = window.program_area(@config)
  @shown.resize(area.columns, area.rows)
  if edit @counter is some(counter) { counter.observe(@shown, now) }
}

pub fn App.take_outbox(edit self) -> Outbox { replace(edit @outbox, Outbox {}) }

pub fn App.handle_output(edit self, output: [u8], now: MonotonicTime) {
  effects = if edit @counter is some(counter) {
    counter.follow(output, edit @shown, now)
  } else {
    @shown.push(output, (_, _) => {})
  }

  @outbox.to_program.extend(effects.replies)
  if effects.rings_bell { @outbox.to_terminal = "\u{7}" }
}

// When to call `settle`.
pub fn App.deadline(self) -> MonotonicTime? { (try @counter).deadline(@shown) }

pub fn App.settle(edit self, now: MonotonicTime) {
  if edit @counter is some(counter) { counter.settle(edit @shown, now) }
}

// Counts what has been drawn, without waiting for a pause.
pub fn App.flush(edit self, now: MonotonicTime) {
  if edit @counter is some(counter) { counter.flush(edit @shown, now) }
}

// `typed` is what the terminal sent for the event.
pub fn App.handle_input(edit self, event: tui.Event, typed: [u8], now: MonotonicTime) {
  // A key that's meant for the panel can't place an order.
  claim if old @mode is not :browsing { @outbox.to_program == old @outbox.to_program }
  claim if Keystroke.from_event(event) == @config.panel_key {
    @outbox.to_program == old @outbox.to_program
  }

  // The panel's key always changes who has the keyboard, and no other takes it from the program.
  claim if Keystroke.from_event(event) == @config.panel_key {
    (@mode is :browsing) != (old @mode is :browsing)
  } else if old @mode is :browsing {
    @mode is :browsing
  }

  // It takes an x in a list to change an exclusion, an r in the panel to drop lots, or Enter on the
  // marking screen to start over.
  claim keeps_book(old @counter, @counter)
    or (old @mode is :inspecting(_) and event is :key(:char('x'), :plain))
    or (old @mode is :in_panel and event is :key(:char('r'), :plain))
    or (old @mode is :marking(_) and event is :key(:enter, :plain))

  // That r keeps just the lots that are on the screen, and the panel stays open.
  claim if old @mode is :in_panel
      and event is :key(:char('r'), :plain)
      and Keystroke.from_event(event) != @config.panel_key {
    @mode is :in_panel and is_recounted(old @counter, @counter, @shown)
  }

  // Only Enter at the prompt changes a want.
  claim identical(@wants, old @wants)
    or (old @mode is :wanting(_) and event is :key(:enter, :plain))

  // While she browses, every other key is passed on, after those that are waiting.
  claim if old @mode is :browsing and Keystroke.from_event(event) != @config.panel_key {
    @outbox.to_program == old @outbox.to_program + for_program(event, typed, @shown.pane)
  }

  if Keystroke.from_event(event) == @config.panel_key {
    @toggle_panel()
  } else if @mode is :browsing {
    @outbox.to_program.extend(for_program(event, typed, @shown.pane))
  } else if event is :key(key, :plain) {
    @handle_own_key(key, now)
  } else if @mode is :wanting(_) and event is :key(:char('h'), :ctrl) {
    @handle_wanting_key(:backspace)  // Some terminals send that for Backspace.
  }
}

// A key's escape sequence depends on the modes that the program has set. Other bytes go unchanged,
// and so does a sequence that the pane has no key for, such as the keypad's 5.
fn for_program(event: tui.Event, typed: [u8], pane: tui.Pane) -> List<u8> {
  claim if typed.size > 0 { result.size > 0 }
  claim if typed.size > 0 and typed[0] != 0x1b { result == typed }
  claim result == typed or result == pane.encode_event(event, 0, 0)
  claim if typed.first() == 0x1b and event is :key(key, :plain) { is_xterm_key(result, key) }

  if typed.first() is some(first) and first != 0x1b { return copy typed }
  encoded = pane.encode_event(event, 0, 0)
  proof page_keys_are_encoded(pane)
  prove if event is :key(:page_up, :plain) { encoded == "\u{1b}[5~" }
  if encoded.is_empty() { copy typed } else { encoded }
}

// What an xterm sends for the keys that move through a list. Some have a form for each mode.
spec fn is_xterm_key(sent: [u8], key: tui.Key) -> Bool {
  match key {
    :up => sent == "\u{1b}[A" or sent == "\u{1b}OA"
    :down => sent == "\u{1b}[B" or sent == "\u{1b}OB"
    :right => sent == "\u{1b}[C" or sent == "\u{1b}OC"
    :left => sent == "\u{1b}[D" or sent == "\u{1b}OD"
    :home => sent == "\u{1b}[H" or sent == "\u{1b}OH"
    :end => sent == "\u{1b}[F" or sent == "\u{1b}OF"
    :page_up => sent == "\u{1b}[5~"
    :page_down => sent == "\u{1b}[6~"
    :escape => sent == "\u{1b}"
    else => true
  }
}

proof fn page_keys_are_encoded(pane: tui.Pane) {
  claim pane.encode_event(:key(:page_up, :plain), 0, 0) == "\u{1b}[5~"
  claim pane.encode_event(:key(:page_down, :plain), 0, 0) == "\u{1b}[6~"

  prove decimal(5) == "5" and decimal(6) == "6"
}

fn App.toggle_panel(edit self) {
  @mode = if @mode is not :browsing {
    :browsing
  } else if @counter is none {
    :marking(Marking(@shown, @config.separators))
  } else {
    :in_panel
  }
}

fn App.handle_own_key(edit self, key: tui.Key, now: MonotonicTime) {
  match @mode {
    :browsing => {}
    :marking(_) => @handle_marking_key(key, now)
    :in_panel => @handle_panel_key(key)
    :inspecting(_) => @handle_inspector_key(key)
    :wanting(_) => @handle_wanting_key(key)
  }
}

fn App.handle_marking_key(edit self, key: tui.Key, now: MonotonicTime) {
  if key is :escape {
    @mode = :browsing
  } else if edit @mode is :marking(marker) and marker.handle_key(key) is some(marked) {
    @counter = Tally(marked, @shown, @config.pause, now)
    @mode = :browsing
  }
}

fn App.handle_panel_key(edit self, key: tui.Key) {
  plan = @plan()
  match key {
    :up => @selected = @choice_at(-1, plan)
    :down => @selected = @choice_at(1, plan)
    :enter => @mode = :inspecting(Inspector(@choice_at(0, plan), @book(), plan))
    :char('m') => @mode = :marking(Marking(@shown, @config.separators))
    :char('r') => if edit @counter is some(counter) { counter.recount(@shown) }
    :char('w') => if @choice_at(0, plan) is :group(:counted(:grade(grade))) | :plan(:grade(grade)) {
      @mode = :wanting(Wanting(grade))
    }
    :escape => @mode = :browsing
    else => {}
  }
}

fn App.handle_inspector_key(edit self, key: tui.Key) {
  if key is :escape {
    @mode = :in_panel
  } else if edit @mode is :inspecting(list) and edit @counter is some(counter) {
    number =
      list.handle_key(key, counter.ledger, Plan(counter.ledger, @wants), @window.rows) else return
    counter.toggle_excluded(number)
  }
}

fn App.handle_wanting_key(edit self, key: tui.Key) {
  if key is :escape {
    @mode = :in_panel
  } else if edit @mode is :wanting(prompt)
      and prompt.handle_key(key, edit @wants, @config.separators) {
    // Its buy line has gone, if that was chosen.
    if not @wants.has(prompt.grade) { @selected = :group(:counted(:grade(prompt.grade))) }
    @mode = :in_panel
  }
}

fn App.book(self) -> read Ledger {
  @counter?.ledger else panic("the panel only opens once the columns are marked")
}

fn App.plan(self) -> Plan { Plan(@book(), @wants) }

// Counts from the selected choice, or from the first if that one's grade is no longer listed.
fn App.choice_at(self, offset: Int, plan: Plan) -> Choice {
  listed = groups.listed(@book(), plan)
  listed[((listed.find(@selected) else 0) + offset).floor_mod(listed.size)]
}
