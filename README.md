# addup

addup is for a buyer who compares the day's offers in an old purchasing program, and would otherwise
copy them onto a calculator. It runs that program in your terminal, reads the lots that you scroll
through, and keeps their totals and weighted average prices in a side panel. Each lot counts once,
at its latest fully drawn values. If you say what weight you want of a grade, addup also plans the
cheapest way to buy it. It runs on Linux, and saves nothing.

    LOT     GRADE     WEIGHT  PRICE   │Grade   Lots        Weight  Avg price
    L-1001  21/25   1,250.00   4.25  +│All        2      2,000.00     4.3250
    L-1002  U15    *********   9.10  !│  cost                       8,650.00
    L-1003  21/25     750.00   4.45  *│21/25      2      2,000.00     4.3250

## An example

The demo is a list of 200 offers, and needs only Python. Make your window 120 columns by 24 rows,
and then build addup and run the demo in it:

    stet build -o tmp/addup
    tmp/addup python3 demo/offers.py

1. Press **Ctrl-T** to mark the columns. Press **Enter** for the lot number, **→ → → Enter** for the
   weight, **→ Enter** for the price, and **← ← Enter** for the size grade. The panel now shows
   `All 19 39,707.50 5.2991`, which are the first page's lots, weight and average price. L-1007 has
   a `!` beside it, and is left out, because its weight is starred out.
2. Press **Page Down** nine times, to the end of the list. The panel shows
   `All 198 428,445.40 5.4569` and `Flagged 2`.
3. Press **Ctrl-T** to open the panel, and **↓ ↓ ↓** to choose the grade 21/25. Press **w**, type
   **5,000** and press **Enter**. The plan for that weight appears as `buy 5 5,000.00 4.4015`.
4. Press **↓ Enter** to list the lots that it takes:

       Weight 5,000.00  Avg price 4.4015  Cost 22,007.67
       Lot     Grade    Weight  Price       Cost  Note
       L-1006  21/25    346.20   4.40   1,523.28
       L-1083  21/25    378.60   4.40   1,665.84
       L-1147  21/25  2,321.30   4.40  10,213.72
       L-1175  21/25  1,800.50   4.40   7,922.20
       L-1049  21/25    153.40   4.45     682.63  part of 1,590.20

5. Press **x** to exclude L-1006, and the plan takes more of L-1049 in its place. Press **Ctrl-T**
   to go back to the demo, and **q** to quit it. addup prints the totals, and then the plan, with
   each lot's row as it was drawn:

       Plan: 4 lots
       Lot     Grade    Weight  Price       Cost  Note
       L-1083  21/25    378.60   4.40   1,665.84
         │ L-1083  Bahia Azul      21/25      378.60    4.40                             │
       L-1147  21/25  2,321.30   4.40  10,213.72
         │ L-1147  Marisol         21/25    2,321.30    4.40                             │
       L-1175  21/25  1,800.50   4.40   7,922.20
         │ L-1175  Marisol         21/25    1,800.50    4.40                             │
       L-1049  21/25    499.60   4.45   2,223.22  part of 1,590.20
         │ L-1049  Gulf Pride      21/25    1,590.20    4.45                             │

## Using it with your own program

Run `tmp/addup`, followed by any options, and then by your program and its arguments. Use a window
of at least 120 columns.

1. Go to the list of offers, on a page that shows all of its heading, and press **Ctrl-T**.
2. Mark the lot number, weight, price and size grade: choose each column with ← and →, and press
   Enter. ↑ and ↓ choose another row to infer the columns from. If a unit such as `lb` has a column
   of its own, **+** joins it to its number, and then a row in another unit is flagged.
3. Browse as usual. The margin has a mark for each lot, as the table below shows. If you go to a
   table with another heading, its rows change nothing, and the panel says that the headings differ.
4. Press **Ctrl-T** to open the panel. Choose a figure and press Enter to list the lots behind it,
   each with its row as it was drawn. There, **x** excludes a lot or puts it back. Esc goes back.
   In the panel, **m** marks the columns again and starts over.
5. To plan what to buy, choose a grade in the panel, press **w**, type the weight that you want and
   press Enter. With nothing typed, Enter removes the want. The plan takes the grade's cheapest
   lots, and just as much of the last as is needed. `buy` has what's taken, `short` any weight
   that's missing, and `Plan` all wants together. Enter on `buy` or `Plan` lists the lots, and **x**
   there has the next cheapest take a lot's place.
6. A sold lot just goes from the list, so it stays in the totals and the plan. Before you order, go
   to a menu, or to the list's first page as it is now, and press **r** in the panel to recount.
   That drops every lot whose row isn't on the screen. Close the panel and page through the whole
   list, and only what's still there counts again. The columns, wants and exclusions stay.

When the program ends, addup prints its last screen, the totals, and any plan's list with each lot's
row, and exits with the program's code.

| Mark | What it means |
|-|-|
| `+` | The lot is counted. |
| `*` | It's counted, and has changed since you first saw it. |
| `$` | The plan takes it. |
| `!` | It's flagged and left out, because a value is clipped or can't be read. |
| `x` | You have excluded it. |
| `~` | This isn't the row that counts. It's older, is still being drawn, or is under a box. |

| Option | Default | What it sets |
|-|-|-|
| `--decimal` | `point` | The decimal separator is `point` or `comma`. |
| `--thousands` | the other of those two | The thousands separator is `comma`, `point`, `space`, `apostrophe` or `nothing`. |
| `--key` | `ctrl+t` | Choose another key for the panel if the program needs that one. It can't be Alt with a letter, or a key that the panel uses, such as **r**, **w** or a digit. |
| `--want` | | Give `GRADE=WEIGHT`, as in `21/25=1,500`, once for each grade that you want. |
| `--width` | `80` | This is how many columns the program needs. The panel is beside it if the window has 40 more. |
| `--pause` | `250ms` | A silence this long means that the drawing is over. Raise it on a slow line. |

## What's proved

The arithmetic, the plan and who gets each key are proved, as far as this section says. The proofs
don't cover how the screen is understood: which lines are rows of the marked table, where their
cells are, and which drawing of a row is its latest whole one. That's only tested, and a mistake
there gives exact totals and the cheapest plan for the wrong figures.

These hold for numbers:
- A text is read as a number only if it has nothing but digits, the chosen separators and a minus
  sign, and then at its exact value. A usual one is always read: 1 to 12 digits, ungrouped or in
  threes with no leading zero, and up to six decimals. Refusing a misplaced separator is only
  tested.
- The text that's made for a total's count, weight, cost or average is that figure, to its last
  digit. Putting that text in its place on the screen is only tested.

Once a line has been split into cells, and any box on it has been found:
- An offer's weight and price are exactly what's written in their cells, inside the column's unit.
  Learning that unit is only tested.
- It isn't an offer if its lot cell has `…` or `..`, or ends in `~`. Which lot a row belongs to is
  only tested.
- It isn't an offer if its weight, price or grade has a clip mark, touches the screen's right edge,
  runs into the next column, or is in a column that the box reaches into. Nor if a number has fewer
  decimals than its column had, unless it's set to the right with room to spare. The box's part of
  this leaves out a frame around all four columns. That a good row is accepted is only tested.
- It isn't an offer if a stray word, minus sign or currency sign is found before its weight or
  price. Finding one is only tested, and so is keeping a split lot such as `L-1001 B` apart.
- It isn't a lot's row if its lot cell has a digit, and is the same as its grade cell.

A row that's found to have a value under a box changes nothing, if its lot is counted or flagged
already. Finding that is only tested, and so is telling a lone `|` or `+-` from a box.

Once a row has been read, and taken as its lot's latest:
- It replaces that lot's earlier row, and changes no other lot. The lot becomes changed just when a
  readable row's values differ from those of its last readable one. Listing it under Changed is only
  tested. A dropped lot starts afresh, but keeps its exclusion.
- The count, weight and cost, overall and for each grade, are the exact sums over the lots that are
  not flagged, excluded or dropped.
- For any total weight but zero, the average is cost over weight to the nearest of four decimals,
  with a half rounded away from zero.
- The lots that are picked for a total's list are just those that it adds up, each once. A grade is
  picked for the panel if it has such a lot.

For each grade that's wanted, given the lots as they've been read:
- The plan takes just the weight that you want, or else all that it may take, and the rest is short.
  It may take the grade's counted lots whose weight and price are above zero.
- No other choice from those lots, whole or in part, gives that weight for less. They're taken
  cheapest first, and whole but for the last. The order at equal prices is only tested.
- It never takes a flagged, excluded or dropped lot, a lot twice, or more of a lot than its latest
  weight, and it pays that lot's latest price.
- The count, weight and cost, for each grade and for the whole plan, are the exact sums over what's
  taken. Showing that in the panel, a list, the margin and the printout is only tested.

No output, and no key but Enter at the prompt, changes a want. Reading the prompt and `--want` into
the right grade is only tested.

Whatever the program draws, and however the window is resized, no lot is forgotten or dropped, and
no exclusion changes. Only **x** in a list, **r** in the panel, or Enter on the marking screen, can
do that. That **x** acts on just the chosen lot is only tested.

When you press **r** in the panel, given the lots that are found on the screen:
- Those lots stay as they are. Every other is dropped: it leaves the totals, the plan, Changed and
  Flagged at once.
- No lot is excluded or put back, no want changes, and the panel stays open.
- Finding the lots on the screen is only tested, and so is keeping a dropped lot out until its row
  is drawn again.

Once a key has been decoded:
- It's never queued for the program if it's the panel's key, or if the panel, its prompt, a list or
  the marking screen is open. The program's output can't open or close those.
- Any other key is queued, after those before it. One that doesn't start with Escape goes as it was
  typed. Escape, the arrows, Home, End and the page keys, pressed alone, go as an xterm sends them.
  The rest go as typed, or as the terminal library encodes them. That an arrow has the form for the
  mode that the program has set is only tested.

## What's only tested

Everything around that is only tested. That includes inferring columns and what they hold, splitting
a line into cells, and finding all of a grade's words. It includes telling a lot's row from a
message, a pop-up box or any other line, telling the marked table from another by its heading, and
deciding when a row is fully drawn at any speed of paging. Drawing the panel and its lists, decoding
keys and sending them on are only tested too.

`stet prove` checks the proofs, and `stet test --scripts` runs the tests and the scripts in test/.
The scripts need only Python, and run the built program on a real pseudo-terminal. They follow the
example above, browse a curses program, have others draw boxes and messages and page at full speed,
scroll 100,000 lots past twice, recount as many, and check a whole printed plan over 100,000 lots.

## Limits

addup knows only what's on the screen, and NOTES.md has the rules that it goes by. The limits below
are grouped by what you'd notice, with the commonest first. Before you order, list the plan's lots,
and compare each with its row as it was drawn. Where the advice is to have a page drawn again, it's
usually enough to go to another page and back.

### Something counts that isn't on offer

- A sold lot stays until you recount, and a recount keeps it if its old row is still on the screen.
  Recount at a menu that clears the screen, or exclude the lot.
- A row that's struck through counts. Exclude its lot.
- A subtotal is passed over if its label has no digit, or is just its own grade. With any other
  label, and all four values in place, it looks like a new lot: `T21/25` counts, and `2 lots` is
  flagged. Exclude such a line.
- A pop-up box is known by its edges, which are line characters or `+`, `-` and `|`. What a box with
  no edge leaves of a row is read as a row, so it can add or change a lot. A blank that's left for
  `--pause` before a box's edges are drawn on it is a box with no edge. Exclude such a lot, or mark
  the columns again.
- A box whose two sides both fall on the table's own rules can do the same, if it goes around all
  four marked columns, or if it's made of dashes and is drawn together with the rows. The table's
  own frame and lines look just like that. Again, exclude the lot or mark the columns again.

### Another table replaces your prices

A table is yours if its titles over the four marked columns are those that you marked under. Each is
compared whole, on every line of the heading, whichever side it's set to. One that's cut short or
shows the sort is still the same, and a message isn't a heading.

In these cases another table counts as yours, with no warning. After you've looked at one, go back
to your list's first page, recount, and page through the list again.
- Another list with your heading, such as last week's, replaces your prices. So does one whose
  titles pass for yours cut short, as ORDER does for ORDERED.
- If no heading shows when you mark, tables aren't told apart, and every one that lines up counts.
  Mark on a page that shows all of the heading. If both tables are there, choose a row of yours with
  ↑ and ↓. Your heading isn't found either if it reads as a message, as NOTES.md defines that, or
  has no title over the weight or the price.
- The other table's rows are drawn before its heading, or on a cleared screen with no heading, or a
  box is on its heading from the first.
- Its heading has none of your titles, and lacks one over a marked column or has a digit in one. Or
  its heading reads as a message.
- The word that differs is part of an unmarked column's title, or is two spaces beyond the first or
  last column's.
- The line that differs has scrolled off, or isn't taken for part of the heading. To be part of it,
  a line has to be next to another, with no blank or rule between them, and have a title over the
  weight, price or grade. Unless it has one over all four columns, it also has to line up with the
  titles or the columns, and have no digit.

### A lot is missing, and isn't flagged

A row with no mark in the margin has been passed over. addup can't count these, so add them by hand:
- A row with a blank lot number, such as a lot's second size, is passed over. So is one whose number
  has no digit, or is the same as its grade.
- Of two lists side by side, only the marked one counts. To add up the other, mark its columns,
  which starts over.
- A row is passed over if its lot number is pushed out of its column and isn't written like a marked
  one, letter for letter and digit for digit. So is a new lot of another pattern, such as 77B, whose
  row says only SOLD.

In these cases the lot counts once you have its page drawn again:
- A dropped lot only counts again when its row is drawn. If the row comes back into view without
  that, as from behind a menu on the terminal's other screen, the margin has `~`.
- You come back from another table, and your rows are drawn before your heading, or aren't drawn at
  all because that table had the same text there. The margin then has `~`.
- A row that stops short looks given up on if the program goes from it straight to the next page,
  with no wait, and without first moving its cursor on from where the row's drawing ended. It then
  changes nothing. A jump from a new lot number to a place before the last value isn't moving on,
  and nor is one to erase a line below. Page more slowly.
- A recount drops a lot if a box hides its number, and either reaches into its weight or price, or
  leaves only cells that another lot's row has too. It also drops one whose number is right beside a
  box's `+` corner. The lot then comes back as a new one. Close any box before you recount.

### A good lot is flagged, or a line that's no lot

A flagged line is in no total and no plan, so one that's no lot does no harm. A good lot's flag
lasts until its row is drawn again.
- A message that begins with a lot number flags that lot if the lot's row isn't on the screen,
  unless it was when that line first named the lot. It also does if it has one of the row's cells in
  its place. Have the lot's page drawn again.
- A footer that begins `F1=Help` is flagged as a lot if its words line up with the columns. You can
  ignore it.
- A line with no figures is a lot's row if the lot column holds just a number, in its place, that
  was seen before or is written like a marked one. So if lots are like 482, a footer that begins
  `120 offers` is flagged as lot 120, though a menu's `120.`, `120)` or `120:` isn't. If there's a
  real lot 120, check it by hand.
- A lot that's first drawn with a box already on it may stay flagged, if closing the box only takes
  erasing. If the box touched its number, it may be passed over, and the margin has `~`. Have the
  page drawn again.
- An `L-1001 B` that first comes with an unreadable value is taken for L-1001 with a remark, and
  flags L-1001, since `L-1002 OUT` looks the same. Have L-1001's own row drawn after it.
- Two lines of dashes, each drawn by itself between the same two rules, pass for a box. While both
  are there, a row that's drawn between them doesn't count: a lot that you've seen stays as it was,
  and a new one is flagged, or passed over if the dashes take in the lot column. Scroll until just
  one of the lines shows.

### A lot has the wrong figures

- A row that repeats a lot number, as a lot's second size may, replaces that lot. Exclude the lot,
  and add its rows by hand.
- A word beside a value, or after a lot number, is only noticed if it's *stray*, which means that
  it's in a gap between the columns as they were at the marking. So mark on a page with no
  `L-1001 B` or `EUR 9.00`, or else the word gets a column of its own, and is ignored. So is one
  before the first column or after the last.
- An `L-1001 B` whose B is ignored replaces L-1001. So does one whose B comes before the number, is
  two spaces after it, or is one space from other text, as in `L-1001 - B`. The same goes for any
  word with a letter or a digit, such as `(B)` or `#2`. Exclude the lot, and add its rows by hand.
- A whole number that the program cuts short with no mark, and that still lines up, looks like any
  other. Exclude a lot that you know to be larger.
- A new price can be lost if the page turns at once to one that has that price in the same place.
  Wait a moment before you turn the page, or have the lot's page drawn again.
- A page that's drawn a column at a time can be taken for more of the last page's rows, if those
  were changed in place, or left short, less than `--pause` before. Page more slowly.
- One `|` or `+-` in a value flags its lot. But it passes for a box's side, so that the lot stays as
  it was, if there's another edge on its line, or in line with it just above or below. That's so of
  `|9.00|`, and of `9.00|` on two rows running. Any other edge, such as `│`, `-+` or `+--`, passes
  for a box's even when it's alone. The margin has `~` until the row is drawn again, so exclude the
  lot if that stays.
- A lot that's first drawn with a box already on it can't be checked against what the box hides. If
  that's just the B of `L-1001 B`, or the EUR of `EUR 9.00`, the row is read without it. Close the
  box before you go on.

### A lot is under the wrong grade, or isn't under Changed

- If `Extra Large` is on the page at the marking, Extra may get a column of its own, and the lot
  counts as `Large`. Join that column to the next with **+** before you mark it.
- Words before a grade belong to another column if they reach into it, so `Marisol Seafood Inc
  Large` is `Large`. But so is an `Extra Large` that reaches the supplier's column, or is one space
  after a name. In a first column that may be set to the left, one letter in the line's first two
  places is a pointer, so `X Large` is `Large` there. Exclude such a lot.
- The `$` of `$ 11,63` can join a grade that's one space before it, and the panel then has a grade
  such as `120 $`. A plan for `120` doesn't take those lots, so list them and compare by hand.
- A lot that changes within about half a second of first being drawn may not be under Changed. Its
  figures are right, so there's nothing to do.

### The panel says that the headings differ, on your own list

- Your rows don't count below any other line that passes for a heading, such as one with plain words
  over all four columns. Add those rows by hand.
- They don't count if a line next to your heading passes for part of it, and changes or comes and
  goes, as a `Monday` right above PRICE may. Nor do they if more of the heading shows than did at
  the marking. Mark the columns again under the heading as it is now.

### A key does something else

- A weight that's pasted at the prompt is ignored, so Enter then removes the want. Type the weight.
- Alt with a key closes the panel, and that key goes to the program, so Alt-Enter sends it Enter.
  Don't use Alt while the panel is open.
