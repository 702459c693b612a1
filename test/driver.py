"""Drives the built program, $PROGRAM, for the scripts that import this.

A script makes a Project, and starts keepup on it. Its last line calls run_tests.
"""
import collections
import fcntl
import glob
import itertools
import json
import os
import re
import shutil
import signal
import subprocess
import sys
import termios
import time


def read(path):
    with open(path) as file:
        return file.read()


def write(path, text):
    os.makedirs(os.path.dirname(path) or ".", exist_ok=True)
    with open(path, "w") as file:
        file.write(text)


def wait_until(is_true):
    deadline = time.monotonic() + 300
    while not is_true():
        assert time.monotonic() < deadline
        time.sleep(0.005)


def make_icons(folder, count):
    for at in range(count):
        write(f"{folder}/d/{at}", f"icon{at}")


# A step with no name is called after its position: step0, step1 and so on.
Step = collections.namedtuple("Step", ["run", "reads", "name"], defaults=[None, None])


def describe_step(at, step):
    run, reads, name = Step(step) if isinstance(step, str) else step
    return {"name": name or f"step{at}", "run": run} | ({} if reads is None else {"reads": reads})


class Project:
    """Writes FOLDER/project.json, whose preview folder is FOLDER/out.

    Each of the steps is a Step, or just its shell line. The screens are a list of names, or a
    number, which stands for s0, s1 and so on.
    """

    def __init__(self, steps, screens=1, languages=("en",), sizes=("s",), reads=("d",),
                 extension="txt", folder="."):
        if isinstance(screens, int):
            screens = [f"s{at}" for at in range(screens)]
        self.file, self.out = f"{folder}/project.json", f"{folder}/out"
        self.previews = [".".join(names) for names in itertools.product(screens, languages, sizes)]
        write(self.file, json.dumps({
            "screens": screens, "languages": languages, "sizes": sizes, "reads": reads,
            "steps": [describe_step(at, step) for at, step in enumerate(steps)],
            "extension": extension,
        }))

    def start(self, *options, **setup):
        """The setup is passed on to Popen. A stream that it doesn't name is a pipe."""
        pipes = dict.fromkeys(["stdin", "stdout", "stderr"], subprocess.PIPE)
        command = [os.environ["PROGRAM"], self.file, self.out, *options]
        return Keepup(command, text=True, **pipes | setup)

    def run(self, *options, edits=(), **setup):
        """Gives keepup these edits as its whole input, and returns a CompletedProcess."""
        keepup = self.start(*options, **setup)
        printed, errors = keepup.communicate("".join(json.dumps(edit) + "\n" for edit in edits))
        return subprocess.CompletedProcess(keepup.args, keepup.returncode, printed, errors)

    def shown(self):
        """Lists each preview's picture or error."""
        return [
            read(path) for preview in self.previews
            for path in glob.glob(f"{self.out}/{preview}/*.txt")
        ]


class Keepup(subprocess.Popen):
    started = []

    def __init__(self, *arguments, **setup):
        super().__init__(*arguments, **setup)
        Keepup.started.append(self)

    def send(self, **fields):
        print(json.dumps(fields), file=self.stdin, flush=True)

    def has_read_its_input(self):
        unread = fcntl.ioctl(self.stdin, termios.FIONREAD, bytes(4))
        return int.from_bytes(unread, sys.byteorder) == 0

    def read_until(self, beginning):
        """Returns the printed lines up to the next one that has this beginning."""
        lines = []
        while not lines or not lines[-1].startswith(beginning):
            lines.append(next(self.stdout).strip())
        return lines

    def suspend(self, seconds):
        self.send_signal(signal.SIGSTOP)
        time.sleep(seconds)
        self.send_signal(signal.SIGCONT)

    def suspend_in_wait(self, seconds):
        """Suspends an idle keepup while it's waiting, and never in the moment between two waits."""
        wait_until(self.stop_if_waiting)
        time.sleep(seconds)
        self.send_signal(signal.SIGCONT)

    def stop_if_waiting(self):
        """It was waiting if it stops in the same system call that it was asleep in just before."""
        asleep_in = read(f"/proc/{self.pid}/syscall")
        self.send_signal(signal.SIGSTOP)
        os.waitid(os.P_PID, self.pid, os.WSTOPPED)
        if asleep_in != "running\n" and read(f"/proc/{self.pid}/syscall") == asleep_in:
            return True
        self.send_signal(signal.SIGCONT)
        return False

    def finish(self, timeout=None):
        """Ends the input, and returns the exit code. Nothing may be on standard error."""
        _, errors = self.communicate(timeout=timeout)
        assert not errors, errors
        return self.returncode


def run_tests():
    """Runs the script's test_ functions, or just those that its arguments name.

    Each starts in an empty folder, which is removed if it passes. The names are read from the
    script's text, so that a test which is added below this call fails, and isn't just left out.
    """
    script = sys.modules["__main__"]
    names = re.findall(r"^def (test_\w+)", read(script.__file__), re.MULTILINE)
    assert len(set(names)) == len(names), "two tests have the same name"
    for name in sys.argv[1:] or names:
        os.mkdir(name)
        os.chdir(name)
        try:
            getattr(script, name)()
        finally:
            while Keepup.started:
                Keepup.started.pop().kill()
        os.chdir("..")
        shutil.rmtree(name)
