"""A curses list that shows page 1. After a key, it draws the scene that its argument names."""
import curses
import sys

HEADING = ("LOT", "SUPPLIER", "GRADE", "WEIGHT", "PRICE")
LOTS = [
    ("L-1001", "Bahia Azul", "21/25", "1,250.00", "4.25"),
    ("L-1002", "Marisol", "U15", "400.00", "9.10"),
    ("L-1003", "Gulf Pride", "21/25", "750.00", "4.45"),
    ("L-1004", "Marisol", "U15", "100.00", "9.00"),
    ("L-1005", "Delta Farms", "26/30", "100.00", "4.00"),
    ("L-1006", "Marisol", "21/25", "100.00", "4.25"),
    ("L-1007", "Gulf Pride", "21/25", "200.00", "4.50"),
    ("L-1008", "Marisol", "U15", "100.00", "9.00"),
    ("L-1009", "Bahia Azul", "26/30", "100.00", "4.00"),
]
PLAIN = "{:10}{:14}{:5}{:>12}{:>12}"
RULED = "| {:8} | {:13} | {:6} | {:>10} | {:>7} |"


def draw(screen, lots, page=None, form=PLAIN):
    """With no page number, the cursor waits at the start of the last row."""
    screen.erase()
    for row, cells in enumerate([HEADING, *lots]):
        screen.addstr(row, 0, form.format(*cells))
    if page:
        screen.addstr(len(lots) + 1, 0, f"Page {page}")
    else:
        screen.move(len(lots), 0)
    screen.refresh()


def please_wait(screen):
    draw(screen, LOTS[:3], 1)
    screen.getch()
    box = curses.newwin(3, 15, 1, 27)
    box.box()
    box.addstr(1, 2, "Please wait")
    box.refresh()
    curses.napms(1000)
    draw(screen, LOTS[3:6], 2)


def short_page(screen):
    draw(screen, LOTS[:3], 1)
    screen.getch()
    draw(screen, LOTS[3:6], 2)
    draw(screen, LOTS[6:7], 3)


def blank_price(screen):
    draw(screen, LOTS[:3])
    screen.getch()
    draw(screen, [*LOTS[3:5], ("L-1006", "Marisol", "21/25", "1,750.00", "")])
    draw(screen, LOTS[6:])


def dashes(screen):
    draw(screen, LOTS[:3] + [[""] * 5] * 4, form=RULED)
    screen.getch()
    screen.addstr(4, 36, "+------------+")
    screen.refresh()
    curses.napms(1000)
    for row, cells in enumerate(LOTS[3:6], start=5):
        screen.addstr(row, 0, RULED.format(*cells))
    screen.refresh()


def spoiled_prices(screen):
    draw(screen, LOTS[:3], 1)
    screen.getch()
    draw(screen, [(*lot[:4], price) for lot, price in zip(LOTS, ["9.00|", "€  9.00", "+-0.05"])], 1)
    draw(screen, LOTS[3:6], 2)


def sold_lot(screen):
    for lots, page in [(LOTS[:3], 1), (LOTS[3:6], 2), (LOTS[:3], 1), (LOTS[4:6], 2)]:
        draw(screen, lots, page)
        screen.getch()


curses.wrapper(globals()[sys.argv[1]])
