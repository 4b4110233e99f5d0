import cli
import exec
import io
import sockets
import terminal
import extra/tui { Keystroke }
import ./app { App, Config, Window }
import ./numbers { Point, Separators, Thousands }
import ./plans { Wants }
import ./relay { Relay, hangup_grace }

// Runs a purchasing program, and adds up the lots that you scroll through.
data Options {
  decimal: Point = :point,  // the decimal separator
  thousands: Thousands?,  // the thousands separator, if it isn't the other of point and comma
  key: Keystroke = Keystroke { key: :char('t'), mods: :ctrl },  // the key that opens the panel
  width: tui.Dimension = 80,  // how many columns the program needs
  pause: Duration = 250ms,  // how long a silence means that the program has finished drawing
  want: List<Text>,  // the weight to buy of a grade, given once for each grade
  program: cli.Setting,  // the purchasing program
  arguments: cli.Rest,  // its own arguments
}
  where thousands?.symbol != decimal.symbol, "--thousands and --decimal have to differ",
    app.can_open_panel(key, separators_of(decimal, thousands)),
    "--key has to be one that a terminal tells from others and the panel doesn't use, such as f12"

Options is cli.Cli {
  decimal as "--decimal",
  thousands as "--thousands",
  want as "--want GRADE=WEIGHT",
  program as "PROGRAM",
  arguments as "ARGUMENT"
}

fn separators_of(decimal: Point, thousands: Thousands?) -> Separators {
  Separators {
    thousands: thousands else (if decimal is :point { :comma } else { :point }),
    decimal,
  }
}

fn Options.config(self) -> Config {
  Config {
    separators: separators_of(@decimal, @thousands),
    panel_key: @key,
    program_width: @width,
    pause: @pause,
  }
}

fn read_wants(options: [Text], separators: Separators) -> Wants {
  var wants: Wants = Map()
  for option in options {
    (name, some(weight)) = option.cut_last('=') else fail wrong_want("has to be GRADE=WEIGHT")
    grade = name.trim()
    if grade.is_empty() { fail wrong_want("needs a grade before the =") }

    want = plans.read_want(weight, separators)
      else fail wrong_want("needs a weight above zero, in the chosen separators")

    if wants.put(grade, want) is not none { fail wrong_want("is given twice for a grade") }
  }

  wants
}

fn wrong_want(problem: LogLine) -> cli.Error { cli.invalid("addup", "--want {problem}") }

// The exit code for the relay's own failures. It's the one that env and timeout use.
const relay_failed = 125

fn main() -> u8 {
  options = cli.read<Options>("addup") catch e { return cli.report(e) }
  config = options.config()
  wants = read_wants(options.want, config.separators) catch e { return cli.report(e) }
  command = exec.any_program(options.program.setting(), options.arguments.texts())
  run(command, config, wants) catch e { io.report(relay_failed, "addup: {e}") }
}

fn run(command: Command, config: Config, wants: Wants) -> u8 {
  var parting = ""
  (code, signal) = terminal.full_screen(hangup_grace + 2s, window => {
    (columns, rows) = window.size()
    var state = App(config, Window { columns, rows }, wants)
    var link = Relay.start(command, state.shown.pane)
    ending = link.run(edit state, window) catch e {
      link.stop()
      fail e
    }

    link.stop()
    state.flush(Clock.monotonic())
    parting = state.parting_text()
    ending
  })

  if signal is some(kind) { Signals.exit_with_signal(kind) }
  exit_code = code else return relay_failed
  if not parting.is_empty() { Console.print(parting) }
  exit_code
}
