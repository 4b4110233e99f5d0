#!/usr/bin/env -S python3 -B
"""Has real curses turn the page from a box, draw two at once, rule off a column and spoil prices."""
from support.window import Window, stand_in

for scene, totals, flagged in [
    ("please_wait", "6 2,700.00 5.1907 cost 14,015.00", 0),
    ("short_page", "7 2,900.00 5.1431 cost 14,915.00", 0),
    ("blank_price", "8 3,000.00 5.2633 cost 15,790.00", 1),
    ("dashes", "6 2,700.00 5.1907 cost 14,015.00", 0),
    ("spoiled_prices", "3 300.00 5.7500 cost 1,725.00", 3),
]:
    with Window(f"{stand_in('named_scenes')} {scene}") as window:
        window.expect("4.45")
        window.mark(then="Enter")
        window.expect("exit 0")
        window.expect(f"All {totals}")
        window.expect(f"Changed 0 Flagged {flagged}")
