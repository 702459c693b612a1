#!/usr/bin/env python3
"""Stops the built program, $PROGRAM, by signals."""
import concurrent.futures
import contextlib
import os
import signal

from driver import Project, Step, read, run_tests


def descendants(pid):
    with contextlib.suppress(FileNotFoundError, ProcessLookupError):
        for child in read(f"/proc/{pid}/task/{pid}/children").split():
            yield int(child)
            yield from descendants(child)


def shut_down(keepup):
    """Signals keepup and then its descendants, as a machine that's shutting down does."""
    for pid in [keepup.pid, *descendants(keepup.pid)]:
        with contextlib.suppress(ProcessLookupError):
            os.kill(pid, signal.SIGTERM)


def try_a_shutdown(folder, step, picture, lines):
    project = Project([step], screens=40, reads=["{screen}"], folder=folder)
    assert project.start("--jobs", "40").finish() == 0
    keepup = project.start()
    for _ in range(lines):
        next(keepup.stdout)
    shut_down(keepup)
    assert keepup.finish() == -signal.SIGTERM
    assert project.shown() == [picture] * 40, set(project.shown())
    assert project.start("--warm", "--jobs", "40").finish() == 0
    assert project.shown() == [picture] * 40, set(project.shown())


def test_shutdown():
    nap = "sleep .$(($$ % 3 + 1))"
    obliging = f"trap 'exit 0' TERM; echo top; {nap} & wait; echo bottom"
    steps = [(Step(obliging, ["{screen}"]), "top\nbottom\n"), (f"{nap}; echo ok", "ok\n")]
    with concurrent.futures.ThreadPoolExecutor(4) as pool:
        tries = [
            pool.submit(try_a_shutdown, f"shutdown{kind}.{at}", step, picture, at % 30 + 1)
            for kind, (step, picture) in enumerate(steps) for at in range(40)
        ]
    faults = [each.exception() for each in tries if each.exception()]
    assert not faults, (len(faults), faults)


def test_signal_to_a_step_alone():
    project = Project(["kill -TERM $$"])
    assert project.start().finish() == 1
    assert project.shown() == ["step0 was killed by signal 15\n"]


run_tests()
