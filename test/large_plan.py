#!/usr/bin/env -S python3 -B
"""Scrolls 100,000 lots past with a want for every grade, and checks the whole printed plan."""
import random
from decimal import Decimal

from support.window import Window

WANTS = {"U10": 1, "U11": 10_000, "U12": 5_000_000, "U13": 10**9, "U14": 10**9}

chance = random.Random(1)
lots = []
for number in range(100_000):
    weight = Decimal(chance.randrange(10_000, 99_999)) / 100
    price = Decimal(chance.randrange(0, 999)) / 100
    grade = chance.choice(list(WANTS))
    lots.append((grade, price, weight, f"{number:06}  {weight:.2f}  {price:.2f}  {grade}"))

with open("many_offers.txt", "w") as listing:
    listing.writelines(f"{row}\n" for *_, row in lots)

missing, expected = dict(WANTS), []
for grade, price, weight, row in sorted(lots, key=lambda lot: lot[:2]):
    if price > 0 and missing[grade] > 0:
        taken = min(weight, missing[grade])
        missing[grade] -= taken
        expected.append((taken, taken * price, f"  {row}"))

options = " ".join(f"--want {grade}={weight}" for grade, weight in WANTS.items())
with Window(f"{options} sh -c 'head many_offers.txt; read go; cat many_offers.txt'") as window:
    window.expect("000009")
    window.mark("lwpg", then="Enter")
    totals, _, plan = window.printout().replace(",", "").partition("Plan: ")

_, _, *lines, ending, _ = plan.splitlines()
assert ending == "exit 0"
listed = [(Decimal(line.split()[2]), Decimal(line.split()[4]), row) for line, row in zip(lines[::2], lines[1::2])]
assert listed == expected

count, weight, _, _, cost, *_ = totals.partition("Plan")[2].split()
assert int(count) == len(listed)
assert (Decimal(weight), Decimal(cost)) == tuple(sum(lot[at] for lot in listed) for at in (0, 1))
