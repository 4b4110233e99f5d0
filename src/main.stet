import cli
import exec
import io
import sockets
import terminal
import ./app { App }
import ./relay { Relay, hangup_grace }

// Runs a purchasing program, and adds up the lots that you scroll through.
data Options {
  program: cli.Setting,  // the purchasing program
  arguments: cli.Rest,   // its own arguments
}

Options is cli.Cli { program as "PROGRAM", arguments as "ARGUMENT" }

fn main() -> u8 {
  options = cli.read<Options>("addup") catch e { return cli.report(e) }
  command = exec.any_program(options.program.setting(), options.arguments.texts())
  run(command) catch e { io.report(125, "addup: {e}") }
}

fn run(command: Command) -> u8 {
  var parting = ""
  (code, signal) = terminal.full_screen(hangup_grace + 2s, window => {
    (columns, rows) = window.size()
    var state = App(columns, rows)
    var link = Relay.start(command, state.shown.pane)
    ending = link.run(edit state, window) catch e {
      link.stop()
      fail e
    }

    link.stop()
    parting = state.parting_text()
    ending
  })

  if signal is some(kind) { Signals.exit_with_signal(kind) }
  exit_code = code else return 125
  if not parting.is_empty() { Console.print(parting) }
  exit_code
}
