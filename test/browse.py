#!/usr/bin/env -S python3 -B
"""Browses a real curses program through the relay, and checks the totals with Python's decimals."""
import sys
from decimal import ROUND_HALF_UP, Decimal

from support.window import PROJECT, Window, python_program

sys.path.append(str(PROJECT / "demo"))
from offers import make_offers

DEMO = python_program("demo/offers.py")


def expect_totals(window, offers):
    weight = sum(offer["weight"] for offer in offers)
    cost = sum(offer["weight"] * offer["price"] for offer in offers)
    average = (cost / weight).quantize(Decimal("0.0001"), ROUND_HALF_UP)
    window.expect(f"All {len(offers)} {weight:,.2f} {average}")
    window.expect(f"cost {cost:,.3f}".removesuffix("0") + " ")


offers = [offer for offer in make_offers() if str not in (type(offer["weight"]), type(offer["price"]))]

with Window(DEMO) as window:
    window.expect("q: quit")
    window.mark()
    expect_totals(window, offers[:19])

    # The keys come all at once, so the program never pauses between its pages.
    window.press("Down " * 30 + "PageDown " * 9 + "Up " * 7 + "PageUp " * 10 + "r")
    offers[0]["price"] += 1
    expect_totals(window, offers)
    window.expect("Changed 1 ")
    window.expect("Flagged 2 ")

    window.press("C-t Enter Down x C-t")
    del offers[1]
    expect_totals(window, offers)

    window.resize(140, 40)
    window.expect("L-1036")
    expect_totals(window, offers)

    window.press("q")
    window.expect("exit 0 icanon")
    expect_totals(window, offers)

with Window(DEMO) as window:
    window.expect("q: quit")
    window.mark(then="PageDown " * 9)
    window.expect("All 198 ")
    window.expect("4.7791")
    window.press("C-t Down Down Down w 10,000 Enter")
    window.expect(" 10,000.00 4.4436")
    window.press("C-t q")
    window.expect("exit 0 icanon")
    window.expect("part of")

with Window("sh -c 'stty size; exec sleep 60'") as window:
    window.expect("24 81")
    window.press("C-c")
    window.expect("exit 130 icanon")

with Window("no-such-program") as window:
    window.expect("addup: the program didn't start")
    window.expect("exit 125 icanon")
