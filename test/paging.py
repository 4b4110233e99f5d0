#!/usr/bin/env -S python3 -B
"""Has real curses page at full speed, with its cursor and columns in several places."""
from support.window import Window, stand_in

for order in ["lwpg", "gwpl", "wplg"]:
    for style in ["chosen", "chosen clear", "chosen pointer", "last", "last clear", "last footer"]:
        with Window(f"{stand_in('fast_pager')} {order} {style}") as window:
            window.expect("1004")
            window.mark(order, then="Enter")
            window.expect("exit 0")
            window.expect("All 61 75,000.00 4.1233 cost 309,250.00")
            window.expect("Changed 0 Flagged 0")
