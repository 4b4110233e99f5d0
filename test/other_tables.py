#!/usr/bin/env -S python3 -B
"""Has real curses go to other tables and back, and show longer grades and split lots."""
import json
import time
from contextlib import contextmanager
from pathlib import Path

from support.window import Window, stand_in

HEADING = "LOT       SUPPLIER      GRADE      WEIGHT       PRICE"
FREIGHT = "LOT       SUPPLIER      GRADE      WEIGHT     FREIGHT"
UNITS = "NO.       NAME          SIZE           LB      USD/LB"
LEFT = "LOT       SUPPLIER      GRADE  WEIGHT      PRICE"
USD = HEADING.replace("    PRICE", "USD PRICE")
SOLD = "L-1000    Marisol       U15          SOLD        SOLD"
NEXT = "L-1005    Marisol       21/25      600.50        4.10"
KEYS = "Enter Select   Q Quit   Up Back    Down Next    Help"
ORDERS = [
    "ORDER     SUPPLIER      GRADE     ORDERED        PAID",
    "PO-7781   Marisol       21/25    2,000.00        3.10",
]
WARNING = "the headings differ"


def lots(prices="4.25 9.10 4.45 4.25"):
    starts = [
        "L-1001    Bahia Azul    21/25    1,250.00",
        "L-1002    Marisol       U15        400.00",
        "L-1003    Gulf Pride    21/25      750.00",
        "L-1004    Delta Farms   21/25      500.00",
    ]
    return [f"{start}{price:>12}" for start, price in zip(starts, prices.split())]


@contextmanager
def marked(pages, grade="21/25"):
    Path("pages.json").write_text(json.dumps(pages))
    with Window(f"--want {grade}=1,500 {stand_in('given_pages')} pages.json") as window:
        window.expect("Screen 0.")
        window.mark()
        window.expect("All 4 2,900.00 4.9707")
        yield window


def expect_next_page(window):
    window.press("n")
    window.expect("All 5 3,500.50 4.8213")
    window.expect("buy 2 1,500.00 4.1900")
    assert WARNING not in window.picture.text(), window.picture.text()


freight = lots("0.30 0.35 0.20 0.10")
for heading, first_rows, other in [
    ([HEADING], [], ORDERS),
    ([HEADING], [], [FREIGHT.replace("LOT   ", "LOT NO"), *freight]),
    ([HEADING, UNITS], [], [FREIGHT, UNITS, *freight]),
    ([HEADING], [SOLD], [FREIGHT, *freight]),
    ([USD], [], [USD.replace("USD", "EUR"), *lots("3.90 8.35 4.08 3.90")]),
    ([LEFT], [], [LEFT.replace("PRICE", "DUTY"), *freight]),
]:
    with marked([heading + first_rows + lots(), other, [*heading, NEXT, "", KEYS]]) as window:
        window.press("n")
        window.expect(WARNING)
        time.sleep(0.5)  # Any row that was going to count has done so by now.
        expect_next_page(window)
        window.expect("Changed 0 ")
        window.expect(f"Flagged {len(first_rows)} ")

for above, heading in [
    ([], [HEADING.replace("     PRICE", "PRICE desc")]),
    ([], [HEADING.replace("  PRICE", "▼ PRICE")]),
    ([f"{'Offers, page 1':48}10:41"], [f"{'Offers, page 2':48}10:42", HEADING]),
    ([], [HEADING, "Supplier: Marisol       Origin: Mexico    Terms: FOB"]),
]:
    with marked([[*above, HEADING, *lots()], [*heading, NEXT]]) as window:
        expect_next_page(window)

page = [
    f"{row[:24]}      {row[24:]}".replace("21/25", "Large").replace("U15  ", "Jumbo")
    for row in [HEADING, *lots()]
]
with marked([page, [*page, f"{NEXT[:24]}Extra Large{NEXT[29:]}"]], grade="Large") as window:
    window.press("n")
    window.expect("Extra Large 1 600.50 4.1000")
    window.expect("buy 2 1,500.00 4.2500")

page = [f"{row[:8]}  {row[8:]}" for row in [HEADING, *lots()]]
with marked([page, [*page[:2], "L-1001 (B)  Bahia Azul    21/25      200.00        3.00"]]) as window:
    window.press("n")
    window.expect("Flagged 1")
    window.expect("All 4 2,900.00 4.9707")
