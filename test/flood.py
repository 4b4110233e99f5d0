#!/usr/bin/env -S python3 -B
"""Scrolls 100,000 lots past twice at full speed, with new prices the second time."""
from support.window import Window

LOTS = 100_000

with open("offers.txt", "w") as listing:
    for price in ["4,25", "4,10"]:
        for lot in range(LOTS):
            print(f"{lot:06}  1.000,10  {price}  U{10 + lot % 5}", file=listing)

with Window("--decimal comma sh -c 'head offers.txt; read go; cat offers.txt'") as window:
    window.expect("000009")
    window.mark("lwpg", then="Enter")
    window.expect("exit 0", seconds=120)
    window.expect("All 100000 100.010.000,00 4,1000 cost 410.041.000,00")
    window.expect("Changed 100000 Flagged 0")
