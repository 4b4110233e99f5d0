"""A curses list with rules between its columns. After a key, it shows boxes and a message."""
import curses

ROWS = [
    ("LOT", "WEIGHT", "PRICE", "GRADE"),
    ("L-1001", "1,250.00", "4.25", "21/25"),
    ("L-1002", "400.00", "9.10", "U15"),
    ("L-1003", "750.00", "4.45", "21/25"),
]
RULES = [0, 9, 20, 28]


def show(screen):
    for row, (lot, weight, price, grade) in enumerate(ROWS):
        screen.addstr(row, 0, f"  {lot:9}{weight:>8}{price:>8}   {grade}")
    for column in RULES:
        screen.vline(0, column, curses.ACS_VLINE, len(ROWS))
    screen.addstr(6, 0, "Ready")
    screen.getch()

    for column in RULES:
        for top, height, width in [(1, 3, 12), (0, 5, 21), (1, 4, 40)]:
            box = curses.newwin(height, width, top, column)
            box.box()
            box.addstr(1, 2, "Bid 4.25")
            box.refresh()
            curses.napms(200)
            screen.touchwin()
            screen.refresh()

    for message in ["L-1002 selected", "L-1003 selected", ""]:
        screen.addstr(6, 0, f"  {message}")
        screen.clrtoeol()
        screen.refresh()
        curses.napms(200)


curses.wrapper(show)
