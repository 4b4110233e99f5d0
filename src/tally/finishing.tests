import ../samples { next_plain_page, plain_page }

// These three pin the differences between the exits in `is_finished`.
test "a price that's erased at a line's end is flagged by a wipe, but not by erasing the rest" {
  (exit, flagged) = each(("^[2J", "L-1002"), ("^[3H^[K^[6H", ""))
  var desk = Desk(plain_page)
  desk.draw("^[3;46H^[4X\n{exit}", 1s)
  expect desk.lots_in(:flagged) == flagged
}

test "a short row that's left for a lower line is flagged if it's drawn over, but not wiped" {
  (exit, flagged) = each(("^[2J", ""), ("^[3H{next_plain_page.lines()[1]}^[6H", "L-1002"))
  var desk = Desk(plain_page)
  desk.draw("^[3H^[2KL-1002  Marisol^7^[9;70H09:41^8{exit}", 1s)
  expect desk.lots_in(:flagged) == flagged
}

test "a new lot whose price is blanked is flagged, unless the same visit goes on to another lot" {
  (exit, flagged) = each(("^[6H^[3H", "L-1004"), ("\r", ""))
  var desk = Desk(plain_page)
  desk.draw("^[3H{next_plain_page.lines()[1]}^[3;46H    {exit}{next_plain_page.lines()[2]}^[6H", 1s)
  expect desk.lots_in(:flagged) == flagged
}
