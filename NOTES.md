# Notes

## Open questions
None.

## What must always hold
README.md's limits have the known cases in which the program falls short of these.

1. A lot counts once, however often I scroll past it, at the values last drawn for it. A half-drawn
   row changes nothing.
2. A fully drawn row is counted or flagged, however soon the page turns. The totals and the flagged
   lots don't depend on how quickly I page past such rows.
3. A lot whose latest fully drawn row has a clipped or unreadable number, or no readable weight,
   price or grade, is flagged.
4. A flagged or excluded lot is in no total and no plan. A lot that I exclude stays excluded until I
   put it back or start over, even if a recount drops it.
5. Totals are exact in the separators that I chose. Only an average is rounded, and only once.
6. The lots that are listed behind a figure, a plan's included, add up to that figure.
7. One lot's row never replaces another lot's values, and a lot never counts under just a part of
   its grade.
8. A box with edges never changes a lot that I've seen, whatever page follows it. Once it has closed
   and the list is as it was, every figure is as it was.
9. Rows under another table's heading change no figure, and my own list counts again when I come
   back to it.
10. A plan takes just the weight that I want, or all that it may take, and never more of a lot than
    its latest weight. No other choice from those lots gives that weight for less.
11. A recount changes nothing about a lot whose row is on the screen. Any other lot is then in no
    total and no plan until its row is drawn again.
12. The purchasing program gets the keys that I type for it, and none that I type in the panel.

## Other rules

### The terminal
- The program gets an xterm with UTF-8, no mouse and no application keypad. A key that addup doesn't
  know is passed on as it was typed. A paste loses its control characters, but for tabs and returns.
- In a window that's too narrow for both, the program gets the full width. The panel covers it while
  open, and is otherwise one line below it, if the window has more than 24 rows.
- The panel's key can't be Backspace or one of the chosen separators.
- addup exits with 2 for a wrong option and 125 if it can't run the program. If addup is stopped,
  the program gets SIGHUP and two seconds to finish.
- Counting starts with the screen on which the columns are marked. Marking again forgets all lots
  and exclusions, and keeps the wants. It's needed if the program moves its columns.

### Lot numbers
- Marks beside a lot number, as in `>L-1001`, `L-1001>` or `L-1001*`, aren't part of it. But with
  `…`, `..` or a final `~` it's always clipped. Rows that are clipped alike are listed once.
- On a row with readable values, a stray word with a letter or a digit is part of the lot number if
  it's one space after it, and two spaces or a rule before the next text. The row is flagged under
  that whole name, and so is any later row of that name.
- A line that begins with a lot number is a message, and changes nothing, if it's above the list
  or below the lot's own row, and has no other cell of that row, which has to be on the screen. But
  it's a row if it takes an offer's place, has rules among the marked columns, has a word in place
  for each value, or skips to a marked column. A message stays one when its lot scrolls away.

### Values
- If any of a row's four values is blank, clipped, out of line or unreadable, the lot is flagged. A
  grade with `---` in it is unreadable.
- A value is clipped if it has `…`, `..`, `**` or `##`, or ends in `>` or `~`.
- Thousands separators are optional, but have to be in groups of three, or as in 12,34,567. A minus
  sign goes before the digits. A currency sign or a unit has to be the one that the column had.
- A number that needs more than six decimals, or is above about 9 trillion, is unreadable. Totals
  have no limit. With no weight, the average is `-`.
- A stray word, minus sign or currency sign flags the lot if it's the last text before a weight or a
  price, with no rule between them, and is two spaces or a rule after any earlier text. A unit that
  most of the marked rows had doesn't.
- A rule parts two values. A pointer such as `>` or `*` that begins the line isn't part of a value.
  With `--thousands space`, figures that end a name just before a value pass for its thousands, and
  flag the lot if they're in the name's column.
- Words that are joined to the front of a grade by single spaces are part of it, if they all lie in
  the gap before its column. The marks before the first such word aren't, but `…` or `..` there
  flags the lot.

### When a row is fully drawn
- A row that the program stalls in, with its cursor still there, is held back and the panel says
  so. If the screen is cleared next, that row is dropped. It hasn't stalled if the cursor is in the
  left margin, has skipped past the last value, or follows a last grade that a counted lot has and
  that isn't the start of another.
- If the program falls silent for `--pause` partway through drawing a row over another, with its
  cursor elsewhere, the mixed row counts until it's redrawn.
- If the page turns before `--pause`, a row that stops short is taken as fully drawn if the program
  had parked its cursor, written a line below the list, or been silent for a tenth of `--pause`
  without stalling. So is one that it wrote in, and didn't just erase, before a lower row. The
  cursor is parked by a carriage return, or if it's moved twice with nothing drawn in between, but
  not where the drawing ended, or at a field that's still to come after a new lot number.

### Boxes
- A box's edges are line characters or `|` where the marked rows had none, `+` on a line that has a
  corner such as `+-`, and three or more `-` that touch other text. The table's own rule is a box's
  side too, if it's in line with a corner of the box's top or bottom.
- A line changes nothing if a box covers its lot number, or touches it inside the lot column. Once
  `L-1001 B` has been seen, a box that's where the B would be covers L-1001's number too.
- A row isn't fully drawn if a box reaches into a value's column, is on the words in front of its
  grade, or is within a space of the first of them. A lot that was seen stays as it was, and a new
  one is flagged until its row is drawn. But a new lot number that's the grade of a lot that has
  counted is taken for a subtotal.
- For both of those rules, a column is as it was marked, and as wide as any value that it has had
  since. A frame around a whole offer hides nothing.
- One `|` or `+-` that's in a weight, price or grade, or touches it, is judged when the drawing
  pauses, or if the page turns first, by the rows as that page had them. The table's own rules, and
  a line that only runs past, aren't edges that make it a box's side.
- Dashes from one of the table's rules to another are no box if, when the drawing pauses, no second
  such line is in line with them.
- Level strokes with no corner or sides, and the table's rules when they're pushed along, flag the
  lot whose values they reach into.
- A lot keeps the row that's shown for it if it's drawn again with the same values, and with a box
  or `---` on it.

### Headings
- A row is in the table of the nearest heading above it, which is another table's if it has another
  title, or none, over a marked column. With no heading above it, a row is in the table that was
  last seen, or in the marked one if the screen has been cleared since. A box over a heading changes
  neither.
- With its first lines off the top of the screen, the marked heading leaves the table as it was. If
  it's drawn that way, the table is the marked one only if its first row has a lot's latest values.
- A heading has a title with no digit over each marked column, or else has two titles or more, of
  which one is the marked heading's, in its place. No line with a digit in the lot column is one.
- A line reads as a message, and is no heading, if it has a figure such as `10:41` or `U15` over a
  marked column or after its first word. So it does if it has a label such as `Origin: Peru` or
  `F3=Exit`, asks for a lot or has a sentence, unless it's flush with all four marked columns. So it
  does if it runs on, with single spaces from end to end or over three columns, or with a phrase of
  five words, unless it has one word for each column, or is flush and the marked heading ran on too.
  But it's a heading if most of its titles are the marked heading's.
- A title is the words over a column, or in the gap beside it, and those joined to them by single
  spaces, unless they're another column's title. A unit's column, such as one of `$`, has none.
- Titles are compared by their letters, digits, currency signs, `%` and `#`, in either case. The
  sort is shown by any other mark, `v`, `asc`, `desc`, those two in full, or an added `A` or `D`. A
  title is cut short if it has a clip mark, reaches the screen's edge, or stops inside a word.

### Plans
- A want is a number above zero in the chosen separators, with no unit. Its grade is matched letter
  for letter, and in `--want` ends at the last `=`.
- A weight that's refused stays at the prompt, to be corrected. Esc goes back to the panel, and the
  panel's key to the program.
- At equal prices, a plan first takes the lot whose row was first drawn, even if it was flagged
  then, or has changed since.
- A lot that's chosen, or has had **x**, stays in a plan's open list when it's no longer taken. It
  then has no weight or cost.

### Recounts
- A lot's row is on the screen if its whole number is, even on a row that's older, half drawn or
  partly under a box. A message about the lot isn't its row, and nor is a row of another table. If a
  box hides the number, the weight and price have to show, and the cells that show have to fit just
  one lot's row.
- A dropped lot's row is read as a new lot's when it's drawn again: the lot isn't changed, and was
  first drawn then. But the grades and the names such as `L-1001 B` that were seen are still known.
- A dropped lot that's excluded is still counted and listed under Excluded. If it's put back there,
  it's in no total until its row is drawn again.
