#!/usr/bin/env -S python3 -B
"""Has real curses draw boxes on a table's rules, and messages below it. They leave no trace."""
from support.window import Window, stand_in

with Window(f"--pause 100ms {stand_in('boxes_on_rules')}") as window:
    window.expect("Ready")
    window.mark("lwpg")
    window.expect("All 3 2,400.00 5.1208")

    window.press("Enter")
    window.expect("exit 0")
    window.expect("All 3 2,400.00 5.1208 cost 12,290.00")
    window.expect("Changed 0 Flagged 0")
