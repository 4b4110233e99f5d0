// What a program sends to draw a page over the last one. A ^ stands for Escape.

pub type Method =
  | differences       // sends just the characters that differ, as curses does
  | afresh            // clears the screen, and prints the page from the top
  | printed           // prints the page at the bottom, so that the screen scrolls
  | scrolling         // scrolls the page into a region of its own height
  | clearing          // clears the screen, and jumps to each row
  | overwriting       // jumps to each row, and writes over it
  | erasing           // erases each row first
  | blanking          // writes spaces over each row first
  | columns           // writes one field of every row at a time, in the fields of `offers`
  | columns_backward  // does that from right to left

// The two that suit any page. Most tests try both.
pub type Redraw = Method where it is :differences | :afresh

pub const redraws: [Redraw; 2] = [:differences, :afresh]

// The page begins in the screen's row `top`, unless the method clears or scrolls the whole screen.
// Any rows below it stay as they are, and the cursor is left where the drawing ends.
pub fn paint(method: Method, before: Str, after: Str, top: Int = 0) -> Text {
  rows = after.lines().map(row => Text(row))
  match method {
    :differences => differences(before.lines(), after.lines(), top)
    :afresh => "^[H^[2J{after.replace("\n", "\r\n")}"
    :printed => "^[10H\r\n{after.trim_end().replace("\n", "\r\n")}\r\n"
    :scrolling => {
      bottom = top + rows.size
      "^[{top + 1};{bottom}r^[{bottom}H{rows.map(row => "\r\n{row}").join("")}^[r"
    }
    :clearing => "^[2J{overlay(0, rows, top)}"
    :overwriting => overlay(0, rows, top)
    :erasing => overlay(0, rows.map(row => "^[K{row.trim_end()}"), top)
    :blanking => overlay(0, rows.map(row => "{" ".repeat(row.size)}\r{row}"), top)
    :columns => by_fields(offers_fields, rows, top)
    :columns_backward => by_fields(offers_fields.reversed(), rows, top)
  }
}

// Writes the rows one below another, from a column on. The default is over a sample page's lots.
pub fn overlay(column: Int, rows: [Text], top: Int = 1) -> Text {
  List.filled_by(rows.size, at => "^[{top + at + 1};{column + 1}H{rows[at]}").join("")
}

fn differences(before: [Str], after: [Str], top: Int) -> Text {
  var output = ""
  for row, line in after {
    was = (before.get(row) else "").pad_end(80).char_list()
    for column, char in line.pad_end(80).char_list() {
      if char != was[column] { output.add("^[{top + row + 1};{column + 1}H{char}") }
    }
  }

  output
}

// Where each field of a row of `offers` starts and ends, if the supplier goes with the lot number.
pub const offers_fields: List<(Int, Int)> = [(0, 23), (23, 30), (30, 40), (40, 48)]

fn by_fields(fields: [(Int, Int)], rows: [Text], top: Int) -> Text {
  fields.map(((start, end)) => overlay(start, rows.map(row => Text(row[start..end])), top)).join("")
}
