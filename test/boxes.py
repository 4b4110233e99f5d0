#!/usr/bin/env python3
"""Has real curses draw boxes on a table's rules, and messages below it. They leave no trace."""
import shlex
import sys
from pathlib import Path

sys.dont_write_bytecode = True
from window import Window

program = [sys.executable, str(Path(__file__).resolve().parent / "ruled_list.py")]

with Window(f"--pause 100ms {shlex.join(program)}") as window:
    window.expect("Ready")
    window.press("C-t Enter Right Enter Right Enter Right Enter")
    window.expect("All 3 2,400.00 5.1208")

    window.press("Enter")
    window.expect("exit 0")
    window.expect("All 3 2,400.00 5.1208 cost 12,290.00")
    window.expect("Changed 0 Flagged 0")
