#!/usr/bin/env python3
"""Floods the built program, $PROGRAM, with edits while a viewer watches the preview folder."""
import json
import os
import subprocess
import threading
import time


def start(folder, screens, languages, sizes, steps):
    project = {
        "screens": screens, "languages": languages, "sizes": sizes, "extension": "txt",
        "reads": ["screens/{screen}", "words/{language}", "theme"],
        "steps": [{"name": f"step{at}", "run": run} for at, run in enumerate(steps)],
    }
    with open(f"{folder}.json", "w") as file:
        json.dump(project, file)
    with open(f"{folder}.log", "w") as log:
        return subprocess.Popen(
            [os.environ["PROGRAM"], f"{folder}.json", folder, "--max-stale", "500ms"],
            stdin=subprocess.PIPE, stdout=log, text=True, bufsize=1)


def send(program, **message):
    print(json.dumps(message), file=program.stdin)


def read(path):
    with open(path) as file:
        return file.read()


def test_constant_editing():
    """Each edit writes its revision in every file, and each step adds a file that it reads late."""
    screens, languages = ["apply", "offer"], ["en", "de", "es"]
    names = [f"{screen}.{language}.small" for screen in screens for language in languages]
    files = [f"screens/{name}" for name in screens] + [f"words/{name}" for name in languages] + ["theme"]
    steps = [f"sleep 0.05; cat - {path}" for path in ["words/*", "screens/*", "theme"]]
    program = start("rapid", screens, languages, ["small"], steps)
    latest = 1
    is_finished = threading.Event()

    def edit():
        nonlocal latest
        while not is_finished.wait(0.002):
            latest += 1
            send(program, select="offer", write={path: f"[{latest}]" for path in files})

    seen = {name: [1] for name in names}  # Revision 1 is the empty design, whose chains fail.

    def look():
        for name in names:
            if not os.path.islink(f"rapid/{name}"):
                continue
            result = os.path.realpath(f"rapid/{name}")
            revision = int(read(f"{result}/revision"))
            assert revision >= seen[name][-1], f"{name} went back to {revision}"
            if revision > seen[name][-1]:
                assert read(f"{result}/preview.txt") == f"[{revision}]" * 3, f"{name} is mixed"
                seen[name].append(revision)

    editor = threading.Thread(target=edit, daemon=True)
    editor.start()
    deadline = time.monotonic() + 50
    while min(map(len, seen.values())) < 6:
        assert time.monotonic() < deadline, f"a preview is stuck: {seen}"
        look()
        time.sleep(0.005)

    is_finished.set()
    editor.join()
    program.stdin.close()
    assert program.wait() == 0
    look()
    assert all(revisions[-1] == latest for revisions in seen.values()), seen
    assert "canceled" in read("rapid.log")


def test_large_project():
    """Sends 20,000 edits at once to a project of 1,000 previews."""
    screens = [f"s{at}" for at in range(50)]
    languages = [f"l{at}" for at in range(5)]
    program = start("large", screens, languages, ["s", "m", "l", "xl"], ["cat screens/*"])
    for at in range(20_000):
        send(program, write={f"screens/{screens[at % 50]}": str(at)})

    # The results that were replaced go five seconds later.
    while not read("large.log").endswith("settled at revision 20001\n"):
        assert program.poll() is None
        time.sleep(0.1)
    time.sleep(5)
    program.stdin.close()
    assert program.wait() == 0
    for at, screen in enumerate(screens):
        assert read(f"large/{screen}.l4.xl/preview.txt") == str(19_950 + at)
    assert len(os.listdir("large/revisions")) == 1000
    assert len(os.listdir("large/.keepup/files")) == 50


test_constant_editing()
test_large_project()
