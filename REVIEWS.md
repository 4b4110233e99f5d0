# Reviews

## 2027-01-08, after the ticket for recounts

I ran the built program on a pseudo-terminal, under curses, less, vim, itself, and a program that
clears and prints. I tried recounts on menus, under boxes, twice running and after a resize, lines
that resemble headings, and 100,000 lots, which took under 3 s a pass. Of 400 random sessions with
sales, new prices, boxes and recounts, in many layouts, 398 matched a plain model. The other two
were bug 3.

Unless a case says otherwise, it marks the four columns on this page under curses, with
`--want 21/25=1,500`. Three figures together are lots, weight and average price. Here `All` has 4,
2,900.00 and 4.9707, and `buy` has 2, 1,500.00 and 4.2500.

    LOT       SUPPLIER      GRADE      WEIGHT       PRICE
    L-1001    Bahia Azul    21/25    1,250.00        4.25
    L-1002    Marisol       U15        400.00        9.10
    L-1003    Gulf Pride    21/25      750.00        4.45
    L-1004    Delta Farms   21/25      500.00        4.25

### Bugs, worst first

**1. Another table's figures replace the prices, if the heading has two lines.** Mark the page with
this second line under its heading, and then go to this table:

    LOT       SUPPLIER      GRADE      WEIGHT     FREIGHT
    NO.       NAME          SIZE           LB      USD/LB
    L-1001    Bahia Azul    21/25    1,250.00        0.30
    L-1002    Marisol       U15        400.00        0.35
    L-1003    Gulf Pride    21/25      750.00        0.20
    L-1004    Delta Farms   21/25      500.00        0.10

- Right: no figure changes, and the panel says that the headings differ. NOTES.md says so of another
  title over a marked column, and that's what happens with a heading of one line.
- Seen: no warning, and Changed is 4. The average of `All` is 0.2466, and `buy` has 3, 1,500.00 and
  0.1833. The printed plan buys other lots, for 275.00 and not 6,375.00.
- The same happens with a heading of one line, if the first row at the marking is the one below. It
  also does if no heading was on the screen at the marking, though the list's own is drawn later.

      L-1000    Marisol       U15          SOLD        SOLD

**2. Prices in another currency count, if the titles differ only in their sign.** Mark the page with
`PRICE $` for a title. Then show it with `PRICE €`, and 3.90, 8.35, 4.08 and 3.90.
- Right: no figure changes, and the panel warns. It's another title, and isn't one of those that
  NOTES.md takes for the same.
- Seen: no warning, and Changed is 4. The averages are 4.5603 for `All` and 3.9000 for `buy`.
  `$/LB` and `€/LB` do the same.

**3. A pointer becomes part of a grade, and its lot leaves the plan.** The grade is the first column,
and is set to the right. Mark with no pointer showing, and then have the program point at L-1001:

      GRADE  LOT         WEIGHT   PRICE
    > 21/25  L-1001    1,250.00    4.25
        U15  L-1002      400.00    9.10
      21/25  L-1003      750.00    4.45
      21/25  L-1004      500.00    4.25

- Right: nothing changes. NOTES.md says that a pointer that begins the line isn't part of a value.
- Seen: a new grade `> 21/25` has L-1001, and nothing is flagged. `buy` has 2, 1,250.00 and 4.3700,
  and `short` has 250.00. When the pointer moves on, the lot is back in its grade, but stays under
  Changed. If the page turns first, or 50 ms after, it stays out of the plan, in the printout too.
- It also happens when the pointer was there at the marking, but a later grade is wider than any
  that was marked, as in `> 100/200`.

**4. Lots aren't counted in a list that's grouped by supplier.** Mark this page:

    LOT       SUPPLIER      GRADE      WEIGHT       PRICE
    Supplier: Bahia Azul    Origin: Ecuador   Terms: FOB
    L-1001    Bahia Azul    21/25    1,250.00        4.25
    L-1002    Marisol       U15        400.00        9.10
    Supplier: Marisol       Origin: Mexico    Terms: FOB
    L-1003    Gulf Pride    21/25      750.00        4.45
    L-1004    Delta Farms   21/25      500.00        4.25

- Right: `All` has 4 lots. It's one table with one heading, and by rule 9 a fully drawn row is
  counted or flagged.
- Seen: `All` has 2, 1,650.00 and 5.4258, Flagged is 0, and `short` has 250.00. The panel says "Not
  counting: the headings differ", but the printout has no warning.

**5. Reversing the sort stops the counting, and a recount then drops lots that are on the screen.**
Mark the page with `PRICE asc` for a title. Show its rows in reverse under `PRICE desc`, with a new
L-1005 (21/25, 600.50, 4.10). Then recount.
- Right: `All` has 5 lots, before and after. It's the same list, NOTES.md lets a title gain `asc` or
  `desc`, and by rule 15 a recount changes nothing about a lot whose row is on the screen.
- Seen: the panel says that the headings differ, and L-1005 isn't counted. After **r**, `All` has 0.

**6. A recount drops a lot whose whole number shows beside a box's corner.** Recount with this open:

    L-1001+----------------------------------+       4.25
    L-1002|Menu                              |       9.10
    L-1003|                                  |       4.45
    L-1004+----------------------------------+       4.25

- Right: all four stay, by rule 15, as they do if the box is of line characters.
- Seen: L-1001 and L-1004 are dropped, and `All` has 2, 1,150.00 and 6.0674 until the box closes.

### For the owner to decide

I saw each of these. README.md or NOTES.md names all but the first two.
- A weight that's pasted at the **w** prompt is ignored. Enter then removes the want that was set.
- Another list with the same heading, such as last week's offers, replaces today's prices.
- So does a table whose title is just shorter, as `PRICE` after `PRICE/KG`.
- On a program that scrolls and doesn't clear, a recount keeps a sold lot whose old row still shows,
  and the plan buys it.
- After a recount from a menu on the terminal's other screen, the page that comes back has `~`, and
  is in no total.
- If lots are like `K7F2`, one that happens to be `KQFB` is passed over, with no flag or mark.
- If `L-1001 B` is on the page at the marking, it replaces L-1001, whose 1,250.00 leaves the totals.
- `4.10  EUR` in the last column counts as 4.10.
- A subtotal `T21/25` counts as a lot, and the plan buys it.
- A blank with no edges over the `1,` of `1,250.00` makes the lot 250.00. A whole number that's cut
  short with no mark counts too.
- `3.00|` on two rows running, or one `3.00│`, leaves the old price in the totals, with no flag.
