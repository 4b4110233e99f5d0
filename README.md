# addup

Gives an old purchasing program live subtotals. addup runs the program on a pseudo-terminal, reads
the lots that you scroll through, and keeps totals and weighted average prices in a side panel. Each
lot counts once, at its latest fully drawn values. It runs on Linux.

    LOT     GRADE     WEIGHT  PRICE   │Grade   Lots        Weight  Avg price
    L-1001  21/25   1,250.00   4.25  +│All        2      2,000.00     4.3250
    L-1002  U15    *********   9.10  !│  cost                       8,650.00
    L-1003  21/25     750.00   4.45  *│21/25      2      2,000.00     4.3250

## Running it

    stet build -o tmp/addup
    tmp/addup python3 demo/offers.py

Use a window of at least 120 columns. Put addup's options before the program's name.

1. Go to the list of offers, and press **Ctrl-T**.
2. Mark the lot number, weight, price and size grade: choose each column with ← and →, and press
   Enter. ↑ and ↓ choose another row to infer the columns from. If a unit such as `lb` has a column
   of its own, **+** joins it to its number, and then a row in another unit is flagged.
3. Browse as usual. The margin marks each lot: `+` counted, `*` changed, `!` flagged, `x` excluded,
   `~` not the row that counts (it's older, or still being drawn).
4. Press **Ctrl-T** to open the panel. Choose a figure and press Enter to list the lots behind it,
   each with its row as it was drawn. There, **x** excludes a lot or puts it back. Esc goes back.
   In the panel, **m** marks the columns again and starts over.

When the program ends, addup prints its last screen and the totals, and exits with its code. It
saves nothing.

| Option | Default | |
|-|-|-|
| `--decimal` | `point` | or `comma` |
| `--thousands` | the other of those two | `comma`, `point`, `space`, `apostrophe` or `nothing` |
| `--key` | `ctrl+t` | the panel's key, if the program needs that one |
| `--width` | `80` | how many columns the program needs |
| `--pause` | `250ms` | how long a silence means that drawing is over. Raise it on a slow line |

## What's proved

Once a row has been read:
- It replaces that lot's earlier row, changes no other lot, and doesn't bring back an excluded lot.
- The count, weight and cost, overall and for each grade, are the exact sums over the lots that are
  neither flagged nor excluded.
- For a positive total weight, the average is cost over weight to within half of its last digit.
- The lots that are found for a total are the ones that it adds up, each once.

Once a key has been decoded, it's never queued for the program if the panel or the marking screen is
open. Otherwise an ordinary key is queued as it was typed.

## What's only tested

Everything around that: inferring columns, reading and writing numbers, telling a clipped number
from a whole one, telling a lot's row from other lines and from a pop-up box, deciding when a row is
fully drawn at any speed of paging, drawing the panel and its lists, and the terminals. The scripts
in test/ need only Python. They browse a real curses program, and scroll 100,000 lots past twice.

## Limits

addup knows only what's on the screen. NOTES.md has the rules that it goes by.
- A whole number that the program cuts short with no mark, and that still lines up, looks like any
  other.
- A line with no figures is a lot's row if the lot column holds just a number, in its place, that
  was seen before or is written like a marked one: letter for letter and digit for digit. So if lots
  are like 482, a footer that begins `120 offers` is flagged as lot 120, though a menu's `120.`,
  `120)` or `120:` isn't. And a new lot 77B that says only SOLD is passed over.
- A pop-up box is known by its edges, which are line characters or `+`, `-` and `|`. What a box with
  no edge leaves of a row is read as a row, so it can add or change a lot. So can a box whose sides
  pass for the table's own rules. Exclude such a lot, or mark the columns again.
- A page that's drawn a column at a time can be taken for more of the last page's rows, if those
  were changed in place, or left short, less than `--pause` before.
- A row that stops short looks given up on if the program goes from it straight to the next page,
  with no wait, and without putting its cursor anywhere else. It then changes nothing.
