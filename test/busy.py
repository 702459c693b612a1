#!/usr/bin/env python3
"""Sends a lot through the pipes of the built program, $PROGRAM, while it's busy copying files.

The tests count the chains that start meanwhile, and not seconds, which depend on the machine.
"""
from driver import Project, read, run_tests, write

ICONS = 1000


def write_icons():
    for icon in range(ICONS):
        write(f"design/icons/{icon}", "icon")


def build(screens, steps, edits=(), folder="."):
    """Builds previews that each read all the icons, and returns the lines that were printed."""
    project = Project(steps, screens, reads=["icons", "theme"], folder=folder)
    result = project.run("--import", "design", edits=edits)
    assert result.returncode == 0, result.stderr
    return result.stdout.splitlines()


def starts_before(log, beginning):
    end = next(at for at, line in enumerate(log) if line.startswith(beginning))
    return sum(line.startswith("started ") for line in log[:end])


def test_large_edits():
    write_icons()
    edits = [{"write": {"theme": str(at).ljust(100_000)}} for at in range(50)]
    log = build(4, ["cat theme"], edits)
    starts = starts_before(log, "revision 51 ")
    assert starts <= 32, f"{starts} chains started on old revisions while edits waited in the pipe"
    assert read("out/s0.en.s/preview.txt") == edits[-1]["write"]["theme"]


def test_large_picture():
    write_icons()
    log = build(80, ["test $PREVIEW_SCREEN != s0 || head -c 10000000 /dev/zero"])
    starts = starts_before(log, "built s0.")
    assert starts <= 32, f"{starts} chains started while a picture waited in its pipe"
    assert read("out/s0.en.s/preview.txt") == "\0" * 10_000_000


def test_every_pipe():
    """No pipe falls behind, whatever goes through it, and whether or not the others are full."""
    write_icons()
    small_edits = [{"write": {"notes": str(at).ljust(500)}} for at in range(10_000)]
    one_edit = [{"write": {"notes": "x" * 5_000_000}}]
    flood = "head -c 5000000 /dev/zero"
    small_writes = "dd if=/dev/zero bs=500 count=10000"
    loads = {
        "small-edits": (small_edits, "true"),
        "one-edit": (one_edit, "true"),
        "first-step": ([], flood),
        "small-writes": ([], small_writes),
        "messages": ([], f"{flood} >&2"),
        "all": (small_edits + one_edit, f"{flood} >&2 & {small_writes}; wait"),
    }
    for name, (edits, step) in loads.items():
        edits = edits + [{"select": "s0"}]
        log = build(48, [f"test $PREVIEW_SCREEN != s0 || ({step})", "wc -c"], edits, folder=name)
        starts = max(starts_before(log, "selected "), starts_before(log, "built s0."))
        assert starts <= 32, f"{starts} chains started while {name} waited in a pipe"


def test_endless_messages():
    """The first preview's step writes without a break until the last one's has run."""
    write_icons()
    step = """case $PREVIEW_SCREEN in
      s0) yes >&2 & until test -e "$PREVIEW_PROJECT/last"; do sleep 0.05; done ;;
      s11) touch "$PREVIEW_PROJECT/last" ;;
    esac"""
    assert "built s0.en.s 1" in build(12, [step])


run_tests()
