"""A curses program that shows the pages in a JSON file, and turns to the next at each key."""
import curses
import json
import sys


def show(screen):
    with open(sys.argv[1]) as listing:
        pages = json.load(listing)
    for number, page in enumerate(pages):
        screen.erase()
        for row, line in enumerate(page):
            screen.addstr(row, 0, line)
        screen.addstr(20, 0, f"Screen {number}.")
        screen.refresh()
        screen.getch()


curses.wrapper(show)
