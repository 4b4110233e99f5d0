"""Runs the built relay on a real pseudo-terminal, and plays the terminal's part."""
import codecs
import fcntl
import os
import pty
import re
import select
import shlex
import struct
import sys
import termios
import time
from pathlib import Path

PROJECT = Path(__file__).resolve().parents[2]

KEYS = {
    "Enter": "\r", "C-c": "\x03", "C-t": "\x14",
    "Up": "\x1b[A", "Down": "\x1b[B", "Right": "\x1b[C", "Left": "\x1b[D",
    "PageUp": "\x1b[5~", "PageDown": "\x1b[6~",
}

# The columns of most lists, for Window.mark: the lot number, supplier, grade, weight and price.
USUAL_COLUMNS = "lsgwp"

TOKEN = re.compile(r"\x1b\[([0-?]*)([@-~])|[^\x1b]")


def python_program(path):
    """The command that runs one of the project's Python programs."""
    return shlex.join([sys.executable, str(PROJECT / path)])


def stand_in(name):
    return python_program(f"test/stand_ins/{name}.py")


class Picture:
    """What a terminal shows. It knows only what the relay sends, and fails on anything else."""

    def __init__(self):
        self.decoder = codecs.getincrementaldecoder("utf-8")()
        self.unread = ""
        self.cells, self.row, self.column = {}, 0, 0
        self.main_screen = None

    def push(self, output):
        text, at = self.unread + self.decoder.decode(output), 0
        while token := TOKEN.match(text, at):
            at = token.end()
            if token[2]:
                self.obey(token[1], token[2])
            else:
                self.write(token[0])
        self.unread = text[at:]
        assert re.fullmatch(r"(\x1b(\[[0-?]*)?)?", self.unread), f"unknown: {self.unread[:20]!r}"

    def write(self, char):
        if char == "\r":
            self.column = 0
        elif char == "\n":
            self.row += 1
        else:
            assert char >= " ", f"unknown: {char!r}"
            self.cells[self.row, self.column] = char
            self.column += 1

    def obey(self, arguments, command):
        sequence = arguments + command
        if command == "H":
            self.row, self.column = (int(number) - 1 for number in arguments.split(";"))
        elif sequence == "2J":
            self.cells = {}
        elif sequence == "2K":
            self.cells = {place: char for place, char in self.cells.items() if place[0] != self.row}
        elif sequence == "?1049h":
            self.main_screen, self.cells = (self.cells, self.row, self.column), {}
        elif sequence == "?1049l" and self.main_screen:
            (self.cells, self.row, self.column), self.main_screen = self.main_screen, None
        else:
            assert command in "mhlu", f"unknown: {sequence!r}"  # Those are colors and modes.

    def text(self):
        rows = {}
        for (row, column), char in sorted(self.cells.items()):
            rows[row] = rows.get(row, "").ljust(column) + char
        return "\n".join(rows.values())


class Window:
    def __init__(self, arguments):
        """Once the relay has ended, the shell prints its code and the terminal's mode."""
        command = f'"$PROGRAM" {arguments}; echo "exit $?"; stty -a | grep -o ".icanon"; read end'
        self.picture = Picture()
        self.shell, self.terminal = pty.fork()
        if self.shell == 0:
            set_size(0, 120, 24)
            os.execvpe("sh", ["sh", "-c", command], {**os.environ, "TERM": "xterm-256color"})

    def __enter__(self):
        return self

    def __exit__(self, *_):
        os.close(self.terminal)  # That hangs up on whatever is still running.
        os.waitpid(self.shell, 0)

    def resize(self, columns, rows):
        set_size(self.terminal, columns, rows)

    def press(self, keys):
        os.write(self.terminal, "".join(KEYS.get(key, key) for key in keys.split()).encode())

    def mark(self, columns=USUAL_COLUMNS, then=""):
        """Marks the columns, and presses the keys in `then` with no wait.

        `columns` has a letter for each, from the left: l for the lot number, w for the weight,
        p for the price, g for the grade, and any other for one that isn't marked.
        """
        places = [0] + [columns.index(field) for field in "lwpg"]
        moves = ("Right " * (to - at) + "Left " * (at - to) for at, to in zip(places, places[1:]))
        self.press(f"C-t {'Enter '.join(moves)}Enter {then}")

    def expect(self, text, seconds=30):
        """Waits for the text to be shown, with any amount of space between its words."""
        deadline = time.monotonic() + seconds
        while text not in " ".join(self.picture.text().split()):
            assert time.monotonic() < deadline, f"expected {text!r} in:\n{self.picture.text()}"
            if select.select([self.terminal], [], [], 0.1)[0]:
                self.picture.push(os.read(self.terminal, 1 << 16))

    def printout(self, seconds=120):
        """All that's printed once the relay's screen has gone. It may be too long for a picture."""
        output, deadline = bytearray(), time.monotonic() + seconds
        while b"icanon" not in output[-20:]:
            assert time.monotonic() < deadline, f"it didn't end: {output[-200:]!r}"
            if select.select([self.terminal], [], [], 0.1)[0]:
                output += os.read(self.terminal, 1 << 16)
        return output.rpartition(b"\x1b[?1049l")[2].decode()


def set_size(terminal, columns, rows):
    fcntl.ioctl(terminal, termios.TIOCSWINSZ, struct.pack("4H", rows, columns, 0, 0))
