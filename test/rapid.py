#!/usr/bin/env python3
"""Floods the built program, $PROGRAM, with edits while a viewer watches the preview folder."""
import os
import threading
import time

from driver import Project, read, run_tests

READS = ["screens/{screen}", "words/{language}", "theme"]


def start_logging(project):
    with open("log", "w") as log:
        return project.start("--max-stale", "500ms", stdout=log)


def test_constant_editing():
    """Each edit writes its revision in every file, and each step adds a file that it reads late."""
    screens, languages = ["apply", "offer"], ["en", "de", "es"]
    files = [f"screens/{name}" for name in screens] + [f"words/{name}" for name in languages] + ["theme"]
    steps = [f"sleep 0.05; cat - {path}" for path in ["words/*", "screens/*", "theme"]]
    project = Project(steps, screens, languages, reads=READS)
    keepup = start_logging(project)
    latest = 1
    is_finished = threading.Event()

    def edit():
        nonlocal latest
        while not is_finished.wait(0.002):
            latest += 1
            keepup.send(select="offer", write={path: f"[{latest}]" for path in files})

    # Revision 1 is the empty design, whose chains fail.
    seen = {name: [1] for name in project.previews}

    def look():
        for name in project.previews:
            if not os.path.islink(f"out/{name}"):
                continue
            result = os.path.realpath(f"out/{name}")
            revision = int(read(f"{result}/revision"))
            assert revision >= seen[name][-1], f"{name} went back to {revision}"
            if revision > seen[name][-1]:
                assert read(f"{result}/preview.txt") == f"[{revision}]" * 3, f"{name} is mixed"
                seen[name].append(revision)

    editor = threading.Thread(target=edit, daemon=True)
    editor.start()
    deadline = time.monotonic() + 50
    while min(map(len, seen.values())) < 6:
        assert time.monotonic() < deadline, f"a preview is stuck: {seen}"
        look()
        time.sleep(0.005)

    is_finished.set()
    editor.join()
    assert keepup.finish() == 0
    look()
    assert all(revisions[-1] == latest for revisions in seen.values()), seen
    assert "canceled" in read("log")


def test_large_project():
    """Sends 20,000 edits at once to a project of 1,000 previews."""
    screens = [f"s{at}" for at in range(50)]
    languages = [f"l{at}" for at in range(5)]
    sizes = ["s", "m", "l", "xl"]
    keepup = start_logging(Project(["cat screens/*"], screens, languages, sizes, READS))
    for at in range(20_000):
        keepup.send(write={f"screens/{screens[at % 50]}": str(at)})

    # The results that were replaced go five seconds later.
    while not read("log").endswith("settled at revision 20001\n"):
        assert keepup.poll() is None
        time.sleep(0.1)
    time.sleep(5)
    assert keepup.finish() == 0
    for at, screen in enumerate(screens):
        assert read(f"out/{screen}.l4.xl/preview.txt") == str(19_950 + at)
    assert len(os.listdir("out/revisions")) == 1000
    assert len(os.listdir("out/.keepup/files")) == 50


run_tests()
