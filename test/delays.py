#!/usr/bin/env python3
"""Holds up the built program, $PROGRAM, while its steps run. slow/ has the large designs."""
import threading
import time

from driver import Project, make_icons


def test_suspending_times_no_step_out():
    project = Project("suspended", 4, ["sleep .3; head -c 300000 /dev/zero"])
    keepup = project.start("--timeout", "1s")
    keepup.read_until("started")
    time.sleep(0.1)
    keepup.suspend(2)
    assert keepup.finish() == 0, [shown[:40] for shown in project.shown()]
    assert project.shown() == ["\0" * 300_000] * 4


def test_a_hung_step_times_out_under_constant_edits():
    """This counts the chains that start meanwhile, and not seconds, which depend on the machine."""
    make_icons("icons", 2000)
    for at, hang in enumerate(["sleep 300", "while echo . >&2; do sleep .01; done", "yes >&2"]):
        project = Project(f"hung{at}", 8, [f"test $PREVIEW_SCREEN != s0 || {hang}"])
        keepup = project.start("--import", "icons", "--timeout", "1s", "--max-stale", "0s")
        has_failed = threading.Event()

        def keep_editing():
            while not has_failed.wait(0.1):
                keepup.send(write={"d/0": str(time.monotonic())})

        editor = threading.Thread(target=keep_editing)
        editor.start()
        log = keepup.read_until("failed s0.")
        has_failed.set()
        editor.join()
        keepup.terminate()
        keepup.finish()
        assert project.shown()[0].startswith("step0 took longer than 1s\n"), hang
        assert sum(line.startswith("started ") for line in log) <= 80, hang


test_a_hung_step_times_out_under_constant_edits()
test_suspending_times_no_step_out()
