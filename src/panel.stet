// The side panel of totals.
import extra/tui { Frame, Style }
import ./groups { Choice, Group }
import ./ledger { Ledger, Scope }
import ./numbers { Separators, amount_places }
import ./plans { Plan, Purchase }
import ./totals { Totals, average_places, cost_places }

pub const panel_width = 37

pub data Figures { lots: Text, weight: Text, average: Text, cost: Text }

pub fn Figures.of(sums: Totals, separators: Separators) -> Figures {
  // What the buyer reads is the sums themselves, to the last digit.
  claim result.lots == signed_decimal(sums.lots)
  claim separators.spells(result.weight, sums.weight.value(), 6)
  claim separators.spells(result.cost, sums.cost.value(), 12)
  claim match sums.average_price() {
    some(price) => separators.spells(result.average, price.value(), 4)
    none => result.average == "-"
  }

  average =
    sums.average_price().map(price => separators.write(price, average_places, average_places))
  Figures {
    lots: "{sums.lots}",
    weight: separators.write(sums.weight, amount_places),
    average: average else "-",
    cost: separators.write(sums.cost, cost_places),
  }
}

// The columns that the figures end at.
const lots_end = 12
const weight_end = 26

// Sets each figure to end at its column. One that has no room there goes on the next line, and one
// that's wider than the panel goes on over several, because a figure must never be cut short.
fn tabulate(title: Str, figures: [(Text, Int)]) -> List<Text> {
  var lines = List<Text>(), line = tui.truncate(title, panel_width)
  for (figure, end) in figures {
    if tui.display_width(line) + 1 + figure.size > panel_width {
      lines.push(replace(edit line, ""))
    }

    gap = max(end - figure.size - tui.display_width(line), 1)
    line.add(" ".repeat(gap) + figure)
    while tui.display_width(line) > panel_width {
      lines.push("{line[..panel_width - 1]}\\")
      line = copy line[panel_width - 1..]
    }
  }

  lines + [line]
}

fn headings() -> List<Text> {
  tabulate("Grade", [("Lots", lots_end), ("Weight", weight_end), ("Avg price", panel_width)])
}

fn choice_lines(choice: Choice, book: Ledger, plan: Plan, separators: Separators) -> List<Text> {
  match choice {
    :group(:counted(scope)) => total_lines(choice.title(), scope, book.totals(scope), separators)
    :group(group) =>
      tabulate(group.title(), [("{book.lots.count((_, lot) => group.has(lot))}", lots_end)])
    :plan(:all) => total_lines(choice.title(), :all, plan.totals(:all), separators)
    :plan(:grade(grade)) => {
      Purchase { totals: sums, short, .. } = plan.purchases[grade]
      lines = total_lines("  buy", :grade(grade), sums, separators)
      if short == 0 { return lines }
      lines + tabulate("  short", [(separators.write_amount(short), weight_end)])
    }
  }
}

fn total_lines(title: Str, scope: Scope, sums: Totals, separators: Separators) -> List<Text> {
  Figures { lots, weight, average, cost } = Figures.of(sums, separators)
  lines = tabulate(title, [(lots, lots_end), (weight, weight_end), (average, panel_width)])
  if scope is :all { lines + tabulate("  cost", [(cost, panel_width)]) } else { lines }
}

// All of the panel's figures, as plain text.
pub fn report(book: Ledger, plan: Plan, separators: Separators) -> Text {
  lines = groups.listed(book, plan).flat_map(choice => choice_lines(choice, book, plan, separators))
  (headings() + lines).join("\n")
}

// The main figures in a line, for a window that's too narrow for the panel.
pub fn summary(book: Ledger, separators: Separators) -> Text {
  figures = Figures.of(book.totals(:all), separators)
  flagged = book.lots.count((_, lot) => Group.flagged.has(lot))
  "Lots {figures.lots}  Flagged {flagged}  Weight {figures.weight}  Avg {figures.average}"
}

// `selected` is none while the buyer's keys go to the program.
pub fn draw(
  book: Ledger,
  plan: Plan,
  separators: Separators,
  selected: Choice?,
  height: Int,
) -> Frame {
  var sums = List<(Text, Style)>(), counts = List<(Text, Style)>(), selected_end = 0
  for choice in groups.listed(book, plan) {
    is_warning = choice is :group(:flagged) and book.lots.any((_, lot) => Group.flagged.has(lot))
    style = Style {
      reverse: selected == choice,
      bold: is_warning or choice is :group(:counted(:all)) | :plan(:all),
      color: if is_warning { :red } else { :usual },
    }

    lines = choice_lines(choice, book, plan, separators).map(line => (copy line, style))
    if choice is :group(:counted(_)) | :plan(:grade(_)) {
      sums.append(lines)
    } else {
      counts.append(lines)
    }

    if selected == choice { selected_end = sums.size }
  }

  // The plan and the counts of what's left out are always in view, and the grades scroll above
  // them.
  room = max(height - counts.size - 2, 0)
  first = max(selected_end - room, 0)
  visible = sums[first..].first_items(room)

  var frame = Frame.new((panel_width, height))
  frame.put(0, 0, headings()[0], Style { underline: true })
  for at, (line, style) in visible { frame.put(0, 1 + at, line, style) }
  if visible.size < sums.size {
    frame.put(0, 1 + visible.size, "… more grades", Style { dim: true })
  }

  for at, (line, style) in counts { frame.put(0, 2 + visible.size + at, line, style) }
  frame
}
