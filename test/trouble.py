#!/usr/bin/env python3
"""Edits constantly while the built program, $PROGRAM, runs every kind of bad step at once.

This file is also the step, whose language says how it behaves. It holds a lock on its preview and
on one of JOBS places, and its daemon shares them. So the locks are only free once all have gone.
"""
import fcntl
import os
import shlex
import signal
import sys
import time

from driver import Project, Step, read, run_tests, write

JOBS = 3
SCREENS = ["apply", "offer"]
ERRORS = {
    "wedged": "draw took longer than 3s\n",  # It hangs, and ignores SIGTERM.
    "stubborn": None,  # It's slow, and ignores SIGTERM.
    "stuck": "draw took longer than 3s\n",
    "failing": "draw failed with exit code 3\nno such word\n",
    "fine": None,
}
NAMES = [f"{screen}.{mood}.small" for screen in SCREENS for mood in ERRORS]


def append(path, line):
    with open(path, "a") as file:
        print(line, file=file)


def try_lock(path):
    """Takes the lock until this process and its children end, if it's free."""
    descriptor = os.open(path, os.O_CREAT)
    try:
        fcntl.flock(descriptor, fcntl.LOCK_EX | fcntl.LOCK_NB)
        return True
    except BlockingIOError:
        return False


def run_step():
    top, screen, mood = (os.environ[f"PREVIEW_{name}"] for name in ["PROJECT", "SCREEN", "LANGUAGE"])
    if mood in ["wedged", "stubborn"]:
        signal.signal(signal.SIGTERM, signal.SIG_IGN)

    # Steps look for a place one at a time, so one that finds none has really met JOBS others.
    with open(f"{top}/turn", "w") as turn:
        fcntl.flock(turn, fcntl.LOCK_EX)
        if not any(try_lock(f"{top}/locks/place{at}") for at in range(JOBS)):
            append(f"{top}/faults", "too many chains")
        if not try_lock(f"{top}/locks/{screen}.{mood}"):
            append(f"{top}/faults", f"{screen}.{mood} has two chains")

    if os.fork() == 0:
        os.setsid()
        signal.signal(signal.SIGTERM, signal.SIG_IGN)
        os.closerange(0, 3)
        time.sleep(100)
        os._exit(0)

    append(f"{top}/began", mood)
    time.sleep({"wedged": 100, "stuck": 100, "stubborn": 0.7}.get(mood, 0.05))
    if mood == "failing":
        print("no such word", file=sys.stderr)
        sys.exit(3)
    print(sorted(os.listdir("screens")), read(f"screens/{screen}"), read("theme"), end="")


def start_bad_steps():
    draw = f"exec {shlex.join([sys.executable, os.path.abspath(__file__), 'step'])}"
    steps = [Step(draw, name="draw"), Step("cat - theme", name="copy")]
    project = Project(steps, SCREENS, list(ERRORS), ["small"], reads=["screens/{screen}", "theme"])
    os.mkdir("locks")
    write("began", "")
    write("faults", "")
    for path, text in files_at(1).items():
        write(f"design/{path}", text)

    options = ["--import", "design", "--jobs", str(JOBS), "--timeout", "3s", "--max-stale", "4s"]
    with open("log", "w") as log:
        return project.start(*options, stdout=log)


def files_at(revision):
    return {path: f"[{revision}]" for path in ["screens/apply", "screens/offer", "theme"]}


def look(seen):
    """Checks that each preview shows just what its revision gives, and hasn't gone back."""
    assert read("faults") == "", read("faults")
    for name in NAMES:
        if not os.path.islink(f"out/{name}"):
            continue
        screen, mood, _ = name.split(".")
        result = os.path.realpath(f"out/{name}")
        revision = int(read(f"{result}/revision"))
        assert revision >= seen[name][-1], f"{name} went back to {revision}"
        if revision == seen[name][-1]:
            continue
        seen[name].append(revision)
        picture = f"['{screen}'] [{revision}] [{revision}][{revision}]"
        shown = read(f"{result}/error.txt" if ERRORS[mood] else f"{result}/preview.txt")
        assert shown == (ERRORS[mood] or picture), f"{name} shows {shown}"


def test_bad_steps():
    keepup = start_bad_steps()
    seen = {name: [0] for name in NAMES}
    latest = 1
    deadline = time.monotonic() + 60

    # The first edit waits for the first three steps, so that it cancels them as they misbehave.
    while len(read("began").split()) < JOBS:
        assert time.monotonic() < deadline, "the steps didn't begin"
        time.sleep(0.01)

    while min(map(len, seen.values())) < 3:
        assert time.monotonic() < deadline, f"a preview is stuck: {seen}"
        latest += 1
        keepup.send(write=files_at(latest))
        time.sleep(0.05)
        look(seen)

    assert keepup.finish(timeout=60) == 1
    look(seen)
    assert all(revisions[-1] == latest for revisions in seen.values()), seen
    assert all(try_lock(f"locks/{name}") for name in os.listdir("locks")), "a process is left"
    for name in NAMES[:JOBS]:
        assert f"canceled {name} 1\n" in read("log"), f"{name} wasn't canceled"


if sys.argv[1:] == ["step"]:
    run_step()
else:
    run_tests()
