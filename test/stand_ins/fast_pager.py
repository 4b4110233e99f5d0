"""A curses list of 61 lots, in the style that its arguments give. After a key, it pages by itself."""
import curses
import sys

LOTS, HEIGHT = 61, 20
GRADES = ["U15", "21/25", "16/20"]

order, parking, *options = sys.argv[1:]


def row(lot):
    cells = {
        "l": f"{985 + lot:6}",
        "w": f"{500 + 250 * (lot % 7):8,.2f}",
        "p": f"{4 + lot % 2 / 4:5.2f}",
        "g": f"{GRADES[lot % 3]:5}",
    }
    return " ".join(cells[field] for field in order).rstrip()


def draw(screen, chosen):
    top = chosen - chosen % HEIGHT
    screen.clear() if "clear" in options else screen.erase()
    if "footer" in options:
        screen.addstr(22, 3, f"Row {chosen + 1} of {LOTS}")
    if "pointer" in options and chosen > 0:
        screen.addstr(1 + chosen - top, 1, ">")
    for lot in range(top, min(top + HEIGHT, LOTS)):
        screen.addstr(1 + lot - top, 3, row(lot))
    if parking == "chosen":
        screen.move(1 + chosen - top, 1)
    screen.refresh()


def show(screen):
    draw(screen, 0)
    screen.getch()
    for chosen in [20, 21, 22, 40, 59, 60, 40]:
        draw(screen, chosen)


curses.wrapper(show)
