// Runs the purchasing program on a pseudo-terminal, and moves bytes between it and the terminal.
import children { Children }
import error
import exec
import io
import system
import tasks
import terminal
import extra/tui
import ./app { App, Window }

// The key of the only child.
const program = 0

const frame_interval = 15ms

// How long the program has to clean up, when it's told that its terminal has gone.
pub const hangup_grace = 2s

pub type Relay {
  running: Children<Int>,
  keys: tui.InputParser,
  display: tui.Display,
  keys_due: MonotonicTime? = none,
  last_frame: MonotonicTime,
  needs_frame: Bool = true,
}

pub fn Relay.start(command: Command, pane: tui.Pane) -> Relay {
  started = exec.start(command, exec.Start {
    input: :terminal,
    output: :terminal,
    error: :terminal,
    columns: pane.columns,
    rows: pane.rows,

    // COLUMNS and LINES would describe the whole window, and curses prefers them to the real size.
    settings: [
      exec.EnvVar { name: "TERM", value: "xterm-256color" },
      exec.unset("COLUMNS"),
      exec.unset("LINES"),
    ],
  })

  if started is :not_runnable { fail error.other("the program can't be run") }

  if started is :failed(cause) { fail error.other("the program didn't start: {cause}") }

  var running = Children<Int>.new(system.no_limit)
  _ = running.add(program, started, stop: exec.StopOptions { signal: :hup, grace: hangup_grace })
  Relay {
    running,
    keys: tui.InputParser.new(1 << 16),
    display: tui.Display.new(tui.Modes {
      palette: terminal.palette(:output),
      narrow_box_chars: true,
    }),
    last_frame: Clock.monotonic(),
  }
}

// Returns the program's exit code as a shell reports it, or none if the relay was stopped first.
pub fn Relay.run(edit self, edit state: App, window: terminal.Screen) -> u8? {
  while not tasks.is_canceled() {
    @send(edit state)
    wait = @time_to_wait(state)
    (_, input, is_resized, _) = tasks.race(
      () => @running.wait(),
      () => Stdin.read(4096),
      () => window.wait_for_resize(),
      () => tasks.sleep(wait),
    )

    now = Clock.monotonic()
    match input {
      :ok(typed) => @keys.push(typed)
      :timed_out | :canceled => if @keys_due is some(due) and due <= now { @keys.flush() }
      :closed | :failed(_) | :malformed => return none
    }

    @handle_keys(edit state, now, has_new_bytes: input is :ok(_))
    if @handle_program(edit state, now) is some(code) { return code }
    if state.deadline() is some(due) and due <= now {
      state.settle(now)
      @needs_frame = true
    }

    if is_resized { @resize(edit state, window) }
  }

  none
}

// Hangs up on the program if it's still running, and waits for it to go.
pub fn Relay.stop(edit self) { @running.stop_all() }

fn Relay.send(edit self, edit state: App) {
  outbox = state.take_outbox()

  // The queue has no limit, so this is only refused by a program that has gone.
  if not outbox.to_program.is_empty() { _ = @running.send(program, outbox.to_program) }

  var output = copy outbox.to_terminal
  if @needs_frame and Clock.monotonic() >= @last_frame + frame_interval {
    output.add(@display.draw(state.frame()))
    (@last_frame, @needs_frame) = (Clock.monotonic(), false)
  }

  if not output.is_empty() { io.write_stdout(output) }
}

fn Relay.time_to_wait(self, state: App) -> Duration {
  frame_due = if @needs_frame { some(@last_frame + frame_interval) } else { none }
  due = [frame_due, @keys_due, state.deadline()].filter_map(time => time).min() else return forever
  max(due - Clock.monotonic(), 0s)
}

fn Relay.handle_keys(edit self, edit state: App, now: MonotonicTime, has_new_bytes: Bool) {
  while @keys.next_without_alt() is some(event) {
    state.handle_input(event, @keys.last_bytes(), now)
    @needs_frame = true
  }

  // Escape is only known to be a key by itself once nothing has followed it for a while.
  timeout = @keys.next_timeout()
  if has_new_bytes or timeout is none { @keys_due = timeout.map(time => now + time) }
}

fn Relay.handle_program(edit self, edit state: App, now: MonotonicTime) -> u8? {
  while @running.next() is some(news) {
    @needs_frame = true
    match news {
      :output(_, bytes) | :error(_, bytes) => state.handle_output(bytes, now)
      :writable(_) => {}
      :exited(_, ended) => return exit_code(ended.status)
    }
  }

  none
}

fn exit_code(status: exec.ExitStatus) -> u8 {
  match status {
    :exited(code) => u8(code)
    :killed(signal) => u8(128 + signal)
    else => fail error.other("lost track of the program")
  }
}

fn Relay.resize(edit self, edit state: App, window: terminal.Screen) {
  (columns, rows) = window.size()
  state.resize(Window { columns, rows }, Clock.monotonic())

  // This only fails if the program has gone, which the next round finds.
  _ = @running.resize(program, state.shown.pane.rows, state.shown.pane.columns)
  @display.invalidate()
  @needs_frame = true
}
