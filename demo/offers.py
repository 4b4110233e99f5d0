"""A stand-in for the purchasing program: 200 offers in a curses list."""
import curses
import random
from decimal import Decimal

GRADES = {"U15": 910, "16/20": 640, "21/25": 480, "26/30": 410, "31/40": 350}
SUPPLIERS = ["Bahia Azul", "Gulf Pride", "Santa Rosa Co", "Delta Farms", "Marisol"]


def make_offers():
    chance = random.Random(1)
    offers = []
    for number in range(1001, 1201):
        grade = chance.choice(list(GRADES))
        offers.append({
            "lot": f"L-{number}",
            "supplier": chance.choice(SUPPLIERS),
            "grade": grade,
            "weight": Decimal(chance.randrange(2000, 40000)) / 10,
            "price": Decimal(GRADES[grade] + 5 * chance.randrange(-8, 9)) / 100,
        })
    offers[6]["weight"] = "*********"
    offers[41]["price"] = "CALL"
    return offers


def row(offer):
    weight, price = (
        value if isinstance(value, str) else f"{value:,.2f}"
        for value in (offer["weight"], offer["price"])
    )
    return f"{offer['lot']:8}{offer['supplier']:16}{offer['grade']:7}{weight:>10}{price:>8}"


def browse(screen):
    offers, top = make_offers(), 0
    while True:
        height = screen.getmaxyx()[0] - 4
        screen.erase()
        screen.box()
        screen.addstr(0, 2, " TODAY'S OFFERS ")
        screen.addstr(1, 2, f"{'LOT':8}{'SUPPLIER':16}{'GRADE':7}{'WEIGHT':>10}{'PRICE':>8}")
        for at, offer in enumerate(offers[top:top + height]):
            screen.addstr(2 + at, 2, row(offer))
        screen.addstr(2 + height, 2, "Arrows, PgUp, PgDn: scroll   r: reprice the top lot   q: quit")

        key = screen.getch()
        if key == ord("q"):
            return
        if key == ord("r") and offers[top]["price"] != "CALL":
            offers[top]["price"] += 1
        steps = {curses.KEY_UP: -1, curses.KEY_DOWN: 1, curses.KEY_PPAGE: -height, curses.KEY_NPAGE: height}
        top = max(0, min(top + steps.get(key, 0), len(offers) - height))


if __name__ == "__main__":
    curses.wrapper(browse)
