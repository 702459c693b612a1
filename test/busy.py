#!/usr/bin/env python3
"""Sends a lot through the pipes of the built program, $PROGRAM, while it's busy copying files.

The tests count the chains that start meanwhile, and not seconds, which depend on the machine.
"""
import json
import os
import subprocess

ICONS = 1000


def run(folder, screens, steps, edits):
    """Builds previews that each read all the icons, and returns the lines that were printed."""
    project = {
        "screens": [f"s{at}" for at in range(screens)], "languages": ["en"], "sizes": ["small"],
        "reads": ["icons", "theme"], "extension": "txt",
        "steps": [{"name": f"step{at}", "run": line} for at, line in enumerate(steps)],
    }
    with open(f"{folder}.json", "w") as file:
        json.dump(project, file)
    return subprocess.run(
        [os.environ["PROGRAM"], f"{folder}.json", folder, "--import", "design"],
        input="".join(json.dumps(edit) + "\n" for edit in edits),
        stdout=subprocess.PIPE, text=True, check=True).stdout.splitlines()


def starts_before(log, beginning):
    end = next(at for at, line in enumerate(log) if line.startswith(beginning))
    return sum(line.startswith("started ") for line in log[:end])


def picture(folder):
    with open(f"{folder}/s0.en.small/preview.txt") as file:
        return file.read()


def test_large_edits():
    edits = [{"write": {"theme": str(at).ljust(100_000)}} for at in range(50)]
    log = run("edits", 4, ["cat theme"], edits)
    starts = starts_before(log, "revision 51 ")
    assert starts <= 32, f"{starts} chains started on old revisions while edits waited in the pipe"
    assert picture("edits") == edits[-1]["write"]["theme"]


def test_large_picture():
    log = run("picture", 80, ["test $PREVIEW_SCREEN != s0 || head -c 10000000 /dev/zero"], [])
    starts = starts_before(log, "built s0.")
    assert starts <= 32, f"{starts} chains started while a picture waited in its pipe"
    assert picture("picture") == "\0" * 10_000_000


def test_every_pipe():
    """No pipe falls behind, whatever goes through it, and whether or not the others are full."""
    small_edits = [{"write": {"notes": str(at).ljust(500)}} for at in range(10_000)]
    one_edit = [{"write": {"notes": "x" * 5_000_000}}]
    flood = "head -c 5000000 /dev/zero"
    small_writes = "dd if=/dev/zero bs=500 count=10000"
    loads = {
        "small-edits": (small_edits, "true"),
        "one-edit": (one_edit, "true"),
        "first-step": ([], flood),
        "small-writes": ([], small_writes),
        "messages": ([], f"{flood} >&2"),
        "all": (small_edits + one_edit, f"{flood} >&2 & {small_writes}; wait"),
    }
    for name, (edits, step) in loads.items():
        edits = edits + [{"select": "s0"}]
        log = run(name, 48, [f"test $PREVIEW_SCREEN != s0 || ({step})", "wc -c"], edits)
        starts = max(starts_before(log, "selected "), starts_before(log, "built s0."))
        assert starts <= 32, f"{starts} chains started while {name} waited in a pipe"


def test_endless_messages():
    """The first preview's step writes without a break until the last one's has run."""
    step = """case $PREVIEW_SCREEN in
      s0) yes >&2 & until test -e "$PREVIEW_PROJECT/last"; do sleep 0.05; done ;;
      s11) touch "$PREVIEW_PROJECT/last" ;;
    esac"""
    assert "built s0.en.small 1" in run("endless", 12, [step], [])


os.makedirs("design/icons")
for icon in range(ICONS):
    with open(f"design/icons/{icon}", "w") as icon_file:
        icon_file.write("icon")

test_large_edits()
test_large_picture()
test_every_pipe()
test_endless_messages()
