#!/usr/bin/env python3
"""Gives the built program designs that keep it busy for seconds at a time. This takes minutes.

Run it in an empty folder, with the program's full path in $PROGRAM. Name tests to run just those.
"""
import os
import signal
import sys
import time

sys.path.append(f"{os.path.dirname(__file__)}/../test")
from driver import Project, Step, make_icons, read, run_tests, wait_until, write

ICONS = 20_000


def edit_and_stop(keepup):
    keepup.send(write={"d/0": "new"})
    wait_until(keepup.has_read_its_input)
    time.sleep(0.5)
    keepup.terminate()
    assert keepup.finish() == -signal.SIGTERM


def test_stopping_keeps_the_edit():
    make_icons("icons", ICONS)
    project = Project(["cat d/0"], screens=32)
    keepup = project.start("--import", "icons", "--jobs", "32")
    wait_until(lambda: os.path.exists("out/.keepup/work"))
    edit_and_stop(keepup)
    assert project.start().finish() == 0 and project.shown() == ["new"] * 32
    assert not os.path.exists("out/.keepup/work")


def test_stopping_leaves_the_right_page():
    make_icons("icons", ICONS)
    project = Project(["cat d/0"], screens=8)
    keepup = project.start("--import", "icons", "--jobs", "8")
    keepup.read_until("settled")
    edit_and_stop(keepup)
    page = read("out/index.html")
    assert "<h1>Revision 2</h1>" in page and "http-equiv" not in page
    current = project.shown().count("new")
    assert f"{current} of 8 previews are up to date. keepup has stopped." in page


PRINTING_STEP = "sleep .5; head -c 300000 /dev/zero"


def expect_pictures(project, keepup):
    exit_code = keepup.finish()
    errors = [shown for shown in project.shown() if shown != "\0" * 300_000]
    assert exit_code == 0 and not errors, errors


def test_copying_the_design_times_no_step_out():
    for count, size, jobs in [(5000, 1000, "4"), (5000, 1000, "8"), (10, 15 << 20, "8")]:
        folder = f"{count}.{jobs}"
        for at in range(count):
            write(f"{folder}/design/d/{at}", str(at).ljust(size))
        project = Project([PRINTING_STEP], screens=16, folder=folder)
        keepup = project.start("--import", f"{folder}/design", "--timeout", "1s", "--jobs", jobs)
        expect_pictures(project, keepup)


def test_a_large_edit_times_no_step_out():
    project = Project([PRINTING_STEP], screens=24)
    keepup = project.start("--timeout", "1s")
    keepup.read_until("started")
    keepup.send(write={"unread": "x" * (200 << 20)})
    expect_pictures(project, keepup)


def test_large_outputs_time_no_step_out():
    """Each takes a fraction of a second alone, but they have to take turns at keepup."""
    project = Project(["head -c 200000000 /dev/zero", "wc -c"], screens=32)
    project.start("--jobs", "32", "--timeout", "1s").finish()
    assert project.shown() == ["200000000\n"] * 32, set(project.shown())


def count_cancels(keepup):
    """Outdates four chains that are a quarter done at most."""
    keepup.send(write={"t": "one"})
    keepup.read_until("started")
    time.sleep(0.1)
    keepup.send(write={"t": "two"})
    cancels = sum(line.startswith("canceled ") for line in keepup.read_until("settled"))
    assert keepup.finish() == 0
    return cancels


def two_steps(first, second):
    steps = [Step(f"sleep {first}; echo a", []), f"sleep {second}; cat - t"]
    return Project(steps, screens=4, reads=["t", "d"])


def test_canceling_after_copying():
    make_icons("design", ICONS)
    write("design/t", "t")
    keepup = two_steps(0.05, 0.5).start("--import", "design", "--max-stale", "1h")
    keepup.read_until("settled")
    keepup.send(remove=["d"])
    keepup.read_until("settled")
    assert count_cancels(keepup) == 4


def test_canceling_after_a_suspension():
    write("design/t", "t")
    keepup = two_steps(0.2, 1).start("--import", "design", "--max-stale", "1h")
    keepup.read_until("started")
    time.sleep(0.1)
    keepup.suspend(10)
    keepup.read_until("settled")
    assert count_cancels(keepup) == 4


run_tests()
