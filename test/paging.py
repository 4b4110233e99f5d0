#!/usr/bin/env python3
"""Has real curses page at full speed, with its cursor and columns in several places."""
import shlex
import sys
from pathlib import Path

sys.dont_write_bytecode = True
from window import Window

program = shlex.join([sys.executable, str(Path(__file__).resolve().parent / "paged_list.py")])

for order in ["lwpg", "gwpl", "wplg"]:
    for style in ["chosen", "chosen clear", "chosen pointer", "last", "last clear", "last footer"]:
        with Window(f"{program} {order} {style}") as window:
            window.expect("1004")
            places = [0] + [order.index(field) for field in "lwpg"]
            moves = ("Right " * (to - at) + "Left " * (at - to) for at, to in zip(places, places[1:]))
            window.press(f"C-t {'Enter '.join(moves)}Enter Enter")
            window.expect("exit 0")
            window.expect("All 61 75,000.00 4.1233 cost 309,250.00")
            window.expect("Changed 0 Flagged 0")
