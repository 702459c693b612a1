#!/usr/bin/env python3
"""Holds up the built program, $PROGRAM, while its steps run. slow/ has the large designs."""
import itertools
import threading
import time

from driver import Project, make_icons, run_tests


def test_suspending_times_no_step_out():
    project = Project(["sleep .3; head -c 300000 /dev/zero"], screens=4)
    keepup = project.start("--timeout", "1s")
    keepup.read_until("started")
    time.sleep(0.1)
    keepup.suspend(2)
    assert keepup.finish() == 0, [shown[:40] for shown in project.shown()]
    assert project.shown() == ["\0" * 300_000] * 4


def start_step(step):
    """Returns the project and keepup, 0.1 s after the chain has started."""
    project = Project([step])
    keepup = project.start("--timeout", "1s")
    keepup.read_until("started")
    time.sleep(0.1)
    return project, keepup


def test_a_slow_step_that_ends_during_a_suspension_is_built():
    project, keepup = start_step("sleep 2; echo ok")
    keepup.suspend(3)
    assert keepup.finish() == 0 and project.shown() == ["ok\n"], project.shown()


def test_a_hung_step_has_the_rest_of_its_time_after_a_suspension():
    """That's about 0.8 s. A busy machine blurs it, so src/delays.tests has the exact time."""
    project, keepup = start_step("sleep 300")
    # keepup's first wait ends just now, and it would take a suspension between waits for busy time.
    keepup.suspend_in_wait(3)
    resumed = time.monotonic()
    keepup.read_until("failed")
    rest = time.monotonic() - resumed
    assert 0.4 < rest < 2.5, rest
    assert keepup.finish() == 1 and project.shown() == ["step0 took longer than 1s\n"]


def test_any_way_of_filling_a_pipe():
    """A pipe holds less of some sizes of write. Each step is held up again once it's let go."""
    cases = ""
    for at, (size, stream) in enumerate(itertools.product([100, 2049, 4097, 200_000], [1, 2])):
        fill = f"dd if=/dev/zero bs={size} count={200_000 // size} status=none >&{stream}"
        cases += f"s{at}) {fill}; sleep .3; {fill};; "
    project = Project([f"sleep .2; case $PREVIEW_SCREEN in {cases} esac; sleep .1"], screens=8)
    keepup = project.start("--timeout", "2s", "--jobs", "8")
    keepup.read_until("started")
    for _ in range(3):
        time.sleep(0.1)
        keepup.suspend(2.5)
    assert keepup.finish() == 0, [shown[:40] for shown in project.shown()]


def test_many_full_pipes():
    """One wait only hears from some of them. They fill while keepup's refusals are left unread."""
    project = Project(["sleep 1; head -c 300000 /dev/zero"], screens=100)
    keepup = project.start("--timeout", "3s", "--jobs", "100")
    keepup.read_until("started")
    time.sleep(0.2)
    print("wrong\n" * 2000, file=keepup.stdin, flush=True)
    time.sleep(4)
    keepup.communicate()
    assert project.shown() == ["\0" * 300_000] * 100, {shown[:40] for shown in project.shown()}


def test_a_hung_step_times_out_under_constant_edits():
    """This counts the chains that start meanwhile, and not seconds, which depend on the machine."""
    make_icons("icons", 2000)
    hangs = [
        "sleep 300",
        "exec sleep 300 >&- 2>&-",
        "while echo . >&2; do sleep .01; done",
        "while head -c 100000 /dev/zero >&2; do sleep .1; done",
        "yes >&2",
    ]
    for at, hang in enumerate(hangs):
        project = Project([f"test $PREVIEW_SCREEN != s0 || {hang}"], screens=8, folder=f"hung{at}")
        keepup = project.start("--import", "icons", "--timeout", "1s", "--max-stale", "0s")
        has_failed = threading.Event()

        def keep_editing():
            while not has_failed.wait(0.1):
                keepup.send(write={"d/0": str(time.monotonic())})

        editor = threading.Thread(target=keep_editing)
        editor.start()
        log = keepup.read_until("failed s0.")
        has_failed.set()
        editor.join()
        keepup.terminate()
        keepup.finish()
        assert project.shown()[0].startswith("step0 took longer than 1s\n"), hang
        assert sum(line.startswith("started ") for line in log) <= 80, hang


run_tests()
