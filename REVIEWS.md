# Reviews

## 2027-01-08, after the ticket for recounts

I ran the built program on a pseudo-terminal, under curses, less, vim, itself, and a program that
clears and prints. I tried recounts on menus, under boxes, twice running and after a resize, lines
that resemble headings, and 100,000 lots, which took under 3 s a pass. Of 400 random sessions with
sales, new prices, boxes and recounts, in many layouts, 398 matched a plain model. The other two
were bug 3.

Unless a case says otherwise, it marks the four columns on this page under curses, with
`--want 21/25=1,500`. Three figures together are lots, weight and average price. Here `All` has 4,
2,900.00 and 4.9707, and `buy` has 2, 1,500.00 and 4.2500.

    LOT       SUPPLIER      GRADE      WEIGHT       PRICE
    L-1001    Bahia Azul    21/25    1,250.00        4.25
    L-1002    Marisol       U15        400.00        9.10
    L-1003    Gulf Pride    21/25      750.00        4.45
    L-1004    Delta Farms   21/25      500.00        4.25

### Bugs, worst first

**1. Another table's figures replace the prices, if the heading has two lines.** Mark the page with
this second line under its heading, and then go to this table:

    LOT       SUPPLIER      GRADE      WEIGHT     FREIGHT
    NO.       NAME          SIZE           LB      USD/LB
    L-1001    Bahia Azul    21/25    1,250.00        0.30
    L-1002    Marisol       U15        400.00        0.35
    L-1003    Gulf Pride    21/25      750.00        0.20
    L-1004    Delta Farms   21/25      500.00        0.10

- Right: no figure changes, and the panel says that the headings differ. NOTES.md says so of another
  title over a marked column, and that's what happens with a heading of one line.
- Seen: no warning, and Changed is 4. The average of `All` is 0.2466, and `buy` has 3, 1,500.00 and
  0.1833. The printed plan buys other lots, for 275.00 and not 6,375.00.
- The same happens with a heading of one line, if the first row at the marking is the one below. It
  also does if no heading was on the screen at the marking, though the list's own is drawn later.

      L-1000    Marisol       U15          SOLD        SOLD

**2. Prices in another currency count, if the titles differ only in their sign.** Mark the page with
`PRICE $` for a title. Then show it with `PRICE €`, and 3.90, 8.35, 4.08 and 3.90.
- Right: no figure changes, and the panel warns. It's another title, and isn't one of those that
  NOTES.md takes for the same.
- Seen: no warning, and Changed is 4. The averages are 4.5603 for `All` and 3.9000 for `buy`.
  `$/LB` and `€/LB` do the same.

**3. A pointer becomes part of a grade, and its lot leaves the plan.** The grade is the first column,
and is set to the right. Mark with no pointer showing, and then have the program point at L-1001:

      GRADE  LOT         WEIGHT   PRICE
    > 21/25  L-1001    1,250.00    4.25
        U15  L-1002      400.00    9.10
      21/25  L-1003      750.00    4.45
      21/25  L-1004      500.00    4.25

- Right: nothing changes. NOTES.md says that a pointer that begins the line isn't part of a value.
- Seen: a new grade `> 21/25` has L-1001, and nothing is flagged. `buy` has 2, 1,250.00 and 4.3700,
  and `short` has 250.00. When the pointer moves on, the lot is back in its grade, but stays under
  Changed. If the page turns first, or 50 ms after, it stays out of the plan, in the printout too.
- It also happens when the pointer was there at the marking, but a later grade is wider than any
  that was marked, as in `> 100/200`.

**4. Lots aren't counted in a list that's grouped by supplier.** Mark this page:

    LOT       SUPPLIER      GRADE      WEIGHT       PRICE
    Supplier: Bahia Azul    Origin: Ecuador   Terms: FOB
    L-1001    Bahia Azul    21/25    1,250.00        4.25
    L-1002    Marisol       U15        400.00        9.10
    Supplier: Marisol       Origin: Mexico    Terms: FOB
    L-1003    Gulf Pride    21/25      750.00        4.45
    L-1004    Delta Farms   21/25      500.00        4.25

- Right: `All` has 4 lots. It's one table with one heading, and by rule 9 a fully drawn row is
  counted or flagged.
- Seen: `All` has 2, 1,650.00 and 5.4258, Flagged is 0, and `short` has 250.00. The panel says "Not
  counting: the headings differ", but the printout has no warning.

**5. Reversing the sort stops the counting, and a recount then drops lots that are on the screen.**
Mark the page with `PRICE asc` for a title. Show its rows in reverse under `PRICE desc`, with a new
L-1005 (21/25, 600.50, 4.10). Then recount.
- Right: `All` has 5 lots, before and after. It's the same list, NOTES.md lets a title gain `asc` or
  `desc`, and by rule 15 a recount changes nothing about a lot whose row is on the screen.
- Seen: the panel says that the headings differ, and L-1005 isn't counted. After **r**, `All` has 0.

**6. A recount drops a lot whose whole number shows beside a box's corner.** Recount with this open:

    L-1001+----------------------------------+       4.25
    L-1002|Menu                              |       9.10
    L-1003|                                  |       4.45
    L-1004+----------------------------------+       4.25

- Right: all four stay, by rule 15, as they do if the box is of line characters.
- Seen: L-1001 and L-1004 are dropped, and `All` has 2, 1,150.00 and 6.0674 until the box closes.

### For the owner to decide

I saw each of these. README.md or NOTES.md names all but the first two.
- A weight that's pasted at the **w** prompt is ignored. Enter then removes the want that was set.
- Another list with the same heading, such as last week's offers, replaces today's prices.
- So does a table whose title is just shorter, as `PRICE` after `PRICE/KG`.
- On a program that scrolls and doesn't clear, a recount keeps a sold lot whose old row still shows,
  and the plan buys it.
- After a recount from a menu on the terminal's other screen, the page that comes back has `~`, and
  is in no total.
- If lots are like `K7F2`, one that happens to be `KQFB` is passed over, with no flag or mark.
- If `L-1001 B` is on the page at the marking, it replaces L-1001, whose 1,250.00 leaves the totals.
- `4.10  EUR` in the last column counts as 4.10.
- A subtotal `T21/25` counts as a lot, and the plan buys it.
- A blank with no edges over the `1,` of `1,250.00` makes the lot 250.00. A whole number that's cut
  short with no mark counts too.
- `3.00|` on two rows running, or one `3.00│`, leaves the old price in the totals, with no flag.

## 2027-01-08, a second look at the same program

I looked where the review above didn't: the separators, units and alignments, scrolling a line at a
time, a slow line, names in other scripts, keys and pastes, windows from 0×0 to 1000×300, scrolling
sideways, and the ways that the program can end. 100,000 lots in eight layouts took 2 to 13 s.

I also compared the built program with a plain model in random sessions:
- Of 600 with odd formats, 583 matched, nine only flagged some good rows, and one couldn't be
  marked. Five were bug 1, and two are in the list for the owner.
- Of 400 that scroll, sort and reprice under curses, 380 matched. One was bug 5, and 19 had the
  right figures, but missed a lot under Changed, which is in that list too.

The cases start as those above do, unless they say otherwise. None of these bugs gives a warning.

### Bugs, worst first

**1. A grade that's set to the right loses its first word, and the plan buys the wrong size.** With
`--want Large=1,500`, mark a page whose grades are all as wide as each other:

    LOT       SUPPLIER            GRADE      WEIGHT       PRICE
    L-1001    Bahia Azul          Large    1,250.00        4.25
    L-1002    Marisol             Jumbo      400.00        9.10
    L-1003    Gulf Pride          Large      750.00        4.45
    L-1004    Delta Farms         Large      500.00        4.25

Then go to a page with this row:

    L-1005    Marisol       Extra Large      600.50        4.10

- Right: L-1005 is `Extra Large`, or is flagged. `Large` has 3, 2,500.00 and 4.3100, and `buy` has
  2, 1,500.00 and 4.2500. NOTES.md says that a want's grade is matched letter for letter.
- Seen: `Large` has 4, 3,100.50 and 4.2693. The printed plan buys all of L-1005 first, as `Large`.
- `BKN 21/25` is bought as `21/25` in the same way, after marking on `21/25` and `16/20`. It gets a
  grade of its own if the marked page also had a `U15`.

**2. A table with another first title counts as offers.** Go to the buyer's own orders:

    ORDER     SUPPLIER      GRADE     ORDERED        PAID
    PO-7781   Marisol       21/25    2,000.00        3.10

- Right: no figure changes. Three of the four titles differ, and the heading is drawn first, so
  README.md's limit on other tables doesn't cover it. With `LOT` for `ORDER`, it isn't counted.
- Seen: `All` has 5, 4,900.00 and 4.2071. The whole plan is 1,500.00 of PO-7781, for 4,650.00.
- The freight table of the review above, with a heading of one line, replaces the prices if its
  first title is `LOT NO`. The plan then costs 275.00 and not 6,375.00.

**3. `L-1001 (B)` replaces L-1001.** Mark the page with its lot column two wider, and then show:

    L-1001      Bahia Azul    21/25    1,250.00        4.25
    L-1001 (B)  Bahia Azul    21/25      200.00        3.00

- Right: L-1001 stays as it was, by rule 10, and the other is flagged, as `L-1001 B` is here.
  README.md's limit doesn't apply, since the marked page had no such lot.
- Seen: L-1001 has 200.00 at 3.00, Changed is 1 and Flagged is 0. `All` has 4, 1,850.00 and 5.2446,
  and `short` has 50.00. `L-1001 #2`, `L-1001 /2` and `L-1001 -B` do the same.

**4. Another price replaces the marked one, if the word that differs isn't right above the digits.**
Mark the page with `USD PRICE` for a title, set to the right. Then show it with `EUR PRICE`, and
3.90, 8.35, 4.08 and 3.90.
- Right: no figure changes, and the panel warns, as it does for `PRICE USD` and `PRICE EUR`.
- Seen: Changed is 4, and the plan costs 5,850.00 and not 6,375.00. `FOB PRICE` and `CIF PRICE` do
  the same.
- So do titles that are set to the left of their figures. Mark under the first of these, and then
  show the second with 0.30, 0.35, 0.20 and 0.10. The plan costs 275.00.

      LOT       SUPPLIER      GRADE  WEIGHT      PRICE
      LOT       SUPPLIER      GRADE  WEIGHT      DUTY
      L-1001    Bahia Azul    21/25    1,250.00        0.30

**5. A new price is lost if the page turns soon after, and the next page has that price there.**
With `Page 1` below the list, the price of L-1003 becomes 3.90. From 20 to 200 ms later, curses
draws this:

    M-2005    Marisol       U15        600.50        9.30
    M-2006    Delta Farms   U15        300.00        9.20
    M-2007    Gulf Pride    26/30      200.25        3.90
    M-2008    Bahia Azul    U15        100.00        9.00
    Page 2

- Right: Changed is 1, and `buy` has 2, 1,500.00 and 4.0750, as when the page turns after 400 ms.
  Rules 2 and 9 say so. README.md's limit is for a page that's drawn a column at a time.
- Seen: L-1003 stays at 4.45, Changed is 0, and `buy` has 2, 1,500.00 and 4.2500.
- It's rare: it doesn't happen with 3.95 in that row, or with L-1007 for M-2007. The random session
  lost a new grade in the last column in this way.

### For the owner to decide

I saw each of these, and the list above has none of them. README.md or NOTES.md names the last five.
- Alt with a key, in the panel, closes it and types that key into the purchasing program, so
  Alt-Enter sends Enter. Rule 7 is against that, but most terminals send it as Esc and then the key.
- A row with a blank lot number, such as a lot's second size, is passed over with no flag or mark.
  If it repeats the number, the last size replaces the others.
- If a page has two lists side by side, only the marked one counts, and nothing says so.
- A row that's struck through counts, and the plan buys it.
- A lot that changes within about half a second of first being drawn may not be under Changed. Its
  figures are right.
- A price such as `$ 11,63` that begins one space after the grade can make the grade `120 $`.
- After marking on `1,250.00 lb` without **+**, `600.50 kg` counts as 600.50, and the plan buys it.
- A freight table whose heading is drawn after its rows replaces the prices.
- Looking at a detail screen with the line `L-1001    Bahia Azul` flags that lot, and takes it out
  of the plan until its row is drawn again.
- Lot 100 of grade 100 is passed over, with no flag or mark.
- A total that's labeled `Page 1` or `Tot 21/25`, with a grade, counts as a lot if it's there at the
  marking. `All` then has 5,800.00 or 5,400.00, and not 2,900.00.
