#!/usr/bin/env -S python3 -B
"""Follows README.md's example with its keys, and checks its figures and the blocks that it shows."""
import re

from support.window import PROJECT, Window, python_program

readme = (PROJECT / "README.md").read_text()
example = readme.partition("## An example")[2].partition("\n## ")[0]
panel, plan = (" ".join(block.split()) for block in re.findall(r"(?:^ {7}.*\n)+", example, re.M))


def expect_quoted(window, figures):
    assert f"`{figures}`" in " ".join(example.split()), figures
    window.expect(figures)


with Window(python_program("demo/offers.py")) as window:
    window.expect("q: quit")
    window.mark()
    expect_quoted(window, "All 19 39,707.50 5.2991")

    window.press("PageDown " * 9)
    expect_quoted(window, "All 198 428,445.40 5.4569")
    expect_quoted(window, "Flagged 2")

    window.press("C-t Down Down Down w 5,000 Enter")
    expect_quoted(window, "buy 5 5,000.00 4.4015")

    window.press("Down Enter")
    window.expect(panel)

    window.press("x C-t q")
    assert plan in " ".join(window.printout().split())
