"""Runs the built relay in a real terminal, which is a tmux server of its own."""
import os
import shutil
import subprocess
import sys
import time


class Window:
    def __init__(self, arguments):
        if not shutil.which("tmux"):
            with open(os.environ["SKIP_FILE"], "w") as reason:
                reason.write("tmux isn't installed")
            sys.exit(0)
        self.socket = f"tmux-{time.monotonic_ns()}"
        command = f'"$PROGRAM" {arguments}; echo "exit $?"; stty -a | grep -o ".icanon"; sleep 60'
        self.tmux("new-session", "-d", "-x", "120", "-y", "24", "sh", "-c", command)

    def __enter__(self):
        return self

    def __exit__(self, *_):
        self.tmux("kill-server")

    def tmux(self, *words):
        command = ["tmux", "-u", "-f", os.devnull, "-S", self.socket, *words]
        return subprocess.run(command, check=True, stdout=subprocess.PIPE, encoding="utf-8").stdout

    def press(self, keys):
        self.tmux("send-keys", *keys.split())

    def expect(self, text, seconds=30):
        """Waits for the text to be shown, with any amount of space between its words."""
        deadline = time.monotonic() + seconds
        while True:
            shown = self.tmux("capture-pane", "-p")
            if text in " ".join(shown.split()):
                return
            assert time.monotonic() < deadline, f"expected {text!r} in:\n{shown}"
            time.sleep(0.05)
