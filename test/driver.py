"""Drives the built program, $PROGRAM, for the scripts that import this."""
import fcntl
import glob
import json
import os
import signal
import subprocess
import sys
import termios
import time


def read(path):
    with open(path) as file:
        return file.read()


def write(path, text):
    os.makedirs(os.path.dirname(path), exist_ok=True)
    with open(path, "w") as file:
        file.write(text)


def wait_until(is_true):
    deadline = time.monotonic() + 300
    while not is_true():
        assert time.monotonic() < deadline
        time.sleep(0.005)


def make_icons(folder, count):
    for at in range(count):
        write(f"{folder}/d/{at}", f"icon{at}")


class Project:
    """A project with one language and one size, in a new folder. Its screens are s0, s1 and so on.

    A step is a shell line, or a pair of one and its `reads`.
    """

    def __init__(self, folder, screens, steps, reads=("d",)):
        self.folder = folder
        self.screens = [f"s{at}" for at in range(screens)]
        write(f"{folder}/project.json", json.dumps({
            "screens": self.screens, "languages": ["en"], "sizes": ["s"], "reads": reads,
            "extension": "txt",
            "steps": [
                {"name": f"step{at}", "run": step} if isinstance(step, str)
                else {"name": f"step{at}", "run": step[0], "reads": step[1]}
                for at, step in enumerate(steps)
            ],
        }))

    def start(self, *options):
        return Keepup(
            [os.environ["PROGRAM"], f"{self.folder}/project.json", f"{self.folder}/out", *options],
            stdin=subprocess.PIPE, stdout=subprocess.PIPE, stderr=subprocess.PIPE, text=True)

    def shown(self):
        """Lists each preview's picture or error."""
        return [
            read(path) for screen in self.screens
            for path in glob.glob(f"{self.folder}/out/{screen}.en.s/*.txt")
        ]


class Keepup(subprocess.Popen):
    def send(self, **fields):
        print(json.dumps(fields), file=self.stdin, flush=True)

    def has_read_its_input(self):
        unread = fcntl.ioctl(self.stdin, termios.FIONREAD, bytes(4))
        return int.from_bytes(unread, sys.byteorder) == 0

    def read_until(self, beginning):
        """Returns the printed lines up to the next one that has this beginning."""
        lines = []
        while not lines or not lines[-1].startswith(beginning):
            lines.append(next(self.stdout).strip())
        return lines

    def suspend(self, seconds):
        self.send_signal(signal.SIGSTOP)
        time.sleep(seconds)
        self.send_signal(signal.SIGCONT)

    def finish(self):
        """Ends the input, and returns the exit code. Nothing may be on standard error."""
        _, errors = self.communicate()
        assert errors == "", errors
        return self.returncode
