// Asks the buyer for the weight that she wants of a grade.
import extra/tui
import ./numbers { Separators }
import ./panel { panel_width }
import ./plans { Wants }

pub type Wanting { pub readonly grade: Text, typed: Text = "", is_refused: Bool = false }

pub fn Wanting.new(grade: Str) -> Wanting { Wanting { grade } }

// Returns whether the want has been set or removed.
pub fn Wanting.handle_key(
  edit self,
  key: tui.Key,
  edit wants: Wants,
  separators: Separators,
) -> Bool {
  @is_refused = false
  match key {
    :char(char) => @typed.push_char(char)
    :backspace => _ = @typed.pop()
    :enter => {
      if @typed.is_empty() {
        wants.swap_remove(@grade)
      } else if plans.read_want(@typed, separators) is some(want) {
        wants[@grade] = want
      } else {
        @is_refused = true
      }

      return not @is_refused
    }
    else => {}
  }

  false
}

// The last line has what's been typed, so that the cursor can follow it.
pub fn Wanting.lines(self, separators: Separators) -> List<Text> {
  var lines: List<Text> = ["Enter set, or remove if it's empty", "Esc cancel"]
  if @is_refused {
    lines = [
      "That isn't a weight above zero,",
      "such as {separators.write_amount(1234.5)}. Esc cancel",
    ]
  }

  lines + [
    tui.truncate("Weight wanted of {@grade}:", panel_width),
    "> {end_of(@typed, panel_width - 3)}",
  ]
}

fn end_of(text: Str, width: Int) -> Text {
  if tui.display_width(text) <= width { text } else { "…{text.last_bytes(width - 1)}" }
}
