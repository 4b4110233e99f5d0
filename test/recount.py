#!/usr/bin/env -S python3 -B
"""Recounts a curses list that has lost a lot, and then 100,000 lots of which half are sold."""
from support.window import Window, stand_in

with Window(f"--want U15=100 {stand_in('named_scenes')} sold_lot") as window:
    window.expect("4.45")
    window.mark(then="n")
    window.expect("All 6 2,700.00 5.1907")
    window.expect("buy 1 100.00 9.0000")

    window.press("p")
    window.expect("Page 1")
    window.press("C-t r")
    window.expect("All 3 2,400.00 5.1208")
    window.expect("r recount")

    window.press("C-t n q")
    printout = " ".join(window.printout().split())
    assert "All 5 2,600.00 5.0442" in printout and "buy 1 100.00 9.1000" in printout, printout
    assert "L-1004" not in printout, printout

LOTS = 100_000

for name, price, step in [("before.txt", "4.25", 1), ("after.txt", "4.10", 2)]:
    with open(name, "w") as listing:
        for lot in range(0, LOTS, step):
            print(f"{lot:06}  1,000.10  {price}  U{10 + lot % 5}", file=listing)

script = "head before.txt; read go; cat before.txt; read go; cat after.txt"
with Window(f"sh -c '{script}'") as window:
    window.expect("000009")
    window.mark("lwpg", then="Enter")
    window.expect(f"All {LOTS} ", seconds=120)

    # The last 23 lots are on the screen. Of those, 12 aren't drawn again, and 11 are repriced.
    window.press("C-t r")
    window.expect("All 23 23,002.30 4.2500")
    window.press("C-t Enter")
    window.expect("exit 0", seconds=120)
    window.expect("All 50012 50,017,001.20 4.1000")
    window.expect("Changed 11 Flagged 0")
