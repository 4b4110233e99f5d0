import exec { Script, ScriptStep }
import extra/tui
import server/scenarios { HostProcess, becomes_true, run_command, start_command }
import ./samples { marking_keys, offers, pages_with_choices, typed }

with scenarios

fn shows(process: HostProcess, expected: Str, columns: tui.Dimension = 120) -> Bool {
  becomes_true(1s, () => {
    var pane = tui.Pane.new(columns, 24, 0)
    _ = pane.push(process.terminal_output().bytes)
    pane.frame(0).text().contains(expected)
  })
}

fn start(arguments: Str, take steps: List<ScriptStep>) -> HostProcess {
  Exec.register("offers", Script { steps, code: 3 })
  start_command(arguments, has_terminal: true)
}

test "the program gets its arguments and keys, and its exit code is ours" {
  scenarios.run(main, autostart: false, () => {
    process =
      start("offers --today", [:stdout("\u{1b}[?1hName?"), :read_until("\r"), :stdout(" Bye")])
    expect shows(process, "Name?")

    process.type_text("é\u{3}\u{1b}[A\u{1b}")
    expect becomes_true(1s, () => Exec.stdin_of(0) == "é\u{3}\u{1b}OA\u{1b}")

    process.type_text("\r")
    expect process.wait_for_exit(1s) == 3
    expect Exec.calls == [["offers", "--today"]]
    expect process.stdout().trim_end().ends_with("Name? Bye")
  })
}

test "the program is hung up on when the relay is stopped" {
  scenarios.run(main, autostart: false, () => {
    process = start("offers", [:stdout("Ready"), :sleep(1h)])
    expect shows(process, "Ready")

    process.signal(:term)
    expect process.wait_for_exit(5s) == 143
    expect Exec.signals.first() == :hup
  })
}

test "nothing is started without a terminal" {
  scenarios.run(main, autostart: false, () => {
    expect run_command("offers").exit_code == 125
    expect Exec.calls.is_empty()
  })
}

test "the panel follows the screen, and the totals are printed at the end" {
  scenarios.run(main, autostart: false, () => {
    process = start("offers", [
      :stdout("{offers}\n".replace("\n", "\r\n")),
      :read_until("n"),
      :stdout("\u{1b}[5;34H9\u{1b}[9H"),
      :read_until("q"),
    ])

    process.resize(120, 24)
    expect shows(process, "TOTAL")
    process.type_text(typed("T{marking_keys}"))
    expect shows(process, "All        4     14,800.50     9.7897")

    process.type_text("n")
    expect shows(process, "All        4     14,900.50     9.7495")

    process.type_text("q")
    expect process.wait_for_exit(1s) == 3
    expect Exec.stdin_of(0) == "nq"
    expect process.stdout().trim_end().ends_with("Excluded   0")
  })
}

test "the two separators can't be the same" {
  scenarios.run(main, autostart: false, () => {
    expect run_command("--thousands point offers").exit_code == 2
  })
}

test "a panel key that would never arrive is refused" {
  scenarios.run(main, autostart: false, () => {
    expect run_command("--key alt+t offers").exit_code == 2
  })
}

test "a panel key is accepted just if the columns can be marked with it" {
  (name, sent, can_work) = each(
    ("ctrl+]", "\u{1d}", true),
    ("f12", "\u{1b}[24~", true),
    ("alt+up", "\u{1b}[1;3A", true),
    ("=", "=", true),
    ("ctrl+i", "\t", false),
    ("ctrl+1", "1", false),
    ("ctrl+shift+t", "\u{14}", false),
    ("enter", "\r", false),
    ("right", "\u{1b}[C", false),
    ("ctrl+w", "\u{17}", true),
    ("w", "w", false),
    ("r", "r", false),
    ("5", "5", false),
    (",", ",", false),
    ("backspace", "\u{7f}", false),
  )

  scenarios.run(main, autostart: false, () => {
    process =
      start("--key {name} offers", [:stdout("{offers}\n".replace("\n", "\r\n")), :sleep(1h)])
    if can_work {
      process.resize(120, 24)
      expect shows(process, "TOTAL")
      process.type_text("{sent}{typed(marking_keys)}")
      expect shows(process, "All        4") and Exec.stdin_of(0) == ""
    } else {
      expect process.wait_for_exit(1s) == 2
    }
  })
}

// Shows the first page, and the second after an n.
fn browse(options: Str, pages: [Text], columns: tui.Dimension = 120) -> HostProcess {
  [first, second] = pages.map(page => "\u{1b}[H\u{1b}[2J{page}\n".replace("\n", "\r\n")) else {
    panic("there are two")
  }

  process =
    start("{options} offers", [:stdout(first), :read_until("n"), :stdout(second), :read_until("q")])
  process.resize(columns, 24)
  expect shows(process, "Page 1", columns)
  process.type_text(typed("T{marking_keys}"))
  process
}

const planned_report = """
  Grade   Lots        Weight  Avg price
  All        7      3,900.50     4.5576
    cost                      17,777.05
  U15        2        500.00     9.0800
    buy      2        500.00     9.0800
    short             100.00
  16/20      0          0.00          -
    buy      0          0.00          -
    short             200.00
  21/25      5      3,400.50     3.8927
    buy      2      1,500.00     4.1900
  Plan       4      2,000.00     5.4125
    cost                     10,824.925
  Changed    0
  Flagged    1
  Excluded   0
  """

const planned_list = """
  Plan: 4 lots
  Lot     Grade  Weight  Price       Cost  Note
  L-1008  U15    100.00   9.00     900.00
    L-1008    Bahia Azul    U15        100.00        9.00
  L-1002  U15    400.00   9.10   3,640.00
    L-1002    Marisol       U15        400.00        9.10
  L-1005  21/25  600.50   4.10   2,462.05
    L-1005    Marisol       21/25      600.50        4.10
  L-1001  21/25  899.50   4.25  3,822.875  part of 1,250.00
    L-1001    Bahia Azul    21/25    1,250.00        4.25
  """

test "wants are set at the start, and the plan is shown and printed" {
  scenarios.run(main, autostart: false, () => {
    process = browse(
      "--want 21/25=1,500 --want U15=600 --want 16/20=200",
      pages_with_choices.map(page => Text(page)),
    )
    process.type_text("n")
    for line in planned_report.lines() { expect shows(process, line) }

    process.type_text("q")
    expect process.wait_for_exit(1s) == 3
    expect process.stdout().replace("\r", "").ends_with("{planned_report}\n\n{planned_list}\n")
  })
}

test "a want is in the chosen separators, and is kept when the columns are marked again" {
  pages = pages_with_choices.map(page => page.replace(",", "_").replace(".", ",").replace("_", "."))
  scenarios.run(main, autostart: false, () => {
    process = browse("--want 21/25=1.500 --decimal comma", pages)
    expect shows(process, "buy      2      1.500,00     4,2500")

    process.type_text("n")
    expect shows(process, "Page 2")
    process.type_text(typed("Tm{marking_keys}"))
    expect shows(process, "buy      1        600,50     4,1000")
    expect shows(process, "short             899,50")
  })
}

test "a wanted grade may have a = in it" {
  pages = pages_with_choices.map(page => page.replace("U15 ", "U=15"))
  scenarios.run(main, autostart: false, () => {
    process = browse("--want U=15=100", pages)
    expect shows(process, "U=15       1        400.00     9.1000")
    expect shows(process, "buy      1        100.00     9.1000")
  })
}

test "the panel is beside the program just if the window has 40 columns more than --width" {
  columns = each(139, 140)
  scenarios.run(main, autostart: false, () => {
    process = browse("--width 100", pages_with_choices.map(page => Text(page)), columns)
    figures = "All        4      2,900.00     4.9707"
    expect shows(process, figures, columns) == (columns == 140)
    expect shows(process, "L-1004    Delta Farms   21/25      500.00        4.25", columns)

    process.type_text(typed("T"))
    expect shows(process, figures, columns)
  })
}

test "a wrong want is refused before the program is run" {
  wants = each("21/25", "=100", "U15=", "U15=0", "U15=-5", "U15=1,50", "U15=100 --want U15=200")
  scenarios.run(main, autostart: false, () => {
    expect start("--want {wants} offers", []).wait_for_exit(1s) == 2
    expect Exec.calls.is_empty()
  })
}
