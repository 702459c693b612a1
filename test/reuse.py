#!/usr/bin/env python3
"""Runs reusable steps through the built program, $PROGRAM, and a real shell."""
import glob
import os
import resource
import subprocess

from counting import DESIGN, DRAWING, LAYOUT, WORDING, Session, shown
from driver import Step, read, run_tests, write


def test_theme_and_undo():
    session = Session()
    assert session.settle() == [4, 8, 8] and session.reuses() == 4
    session.expect_theme("red", 1)
    assert session.edit("theme", "blue\n") == [0, 0, 8] and session.reuses() == 16
    session.expect_theme("blue", 2)
    assert session.edit("theme", "red\n") == [0, 0, 0] and session.reuses() == 24
    session.expect_theme("red", 3)
    assert [line for line in session.log if " a.en.s " in line] == [
        "started a.en.s 3", "reused a.en.s 3 wording", "reused a.en.s 3 layout",
        "reused a.en.s 3 drawing", "built a.en.s 3",
    ]
    assert session.finish() == 0


def test_nothing_kept():
    session = Session("--keep-mib", "0")
    for revision, theme in enumerate(["red", "blue", "red"], 1):
        runs = session.settle() if revision == 1 else session.edit("theme", f"{theme}\n")
        assert runs == [8, 8, 8] and session.reuses() == 0
        session.expect_theme(theme, revision)
    assert session.finish() == 0


def test_same_output_from_other_files():
    session = Session()
    session.settle()
    assert session.edit("words/de", "de\n# note\n") == [2, 0, 0]
    assert session.log[0] == "revision 2 affects 4 previews"
    for preview in session.previews:
        assert shown(preview) == [*preview.split("."), "red"]
        assert shown(preview, "revision") == ["2" if ".de." in preview else "1"]
    assert session.finish() == 0


def test_failures_are_not_kept():
    session = Session()
    session.settle()
    for theme, drawings in [("BAD", 8), ("red", 0), ("BAD", 8)]:
        assert session.edit("theme", f"{theme}\n") == [0, 0, drawings]
    for preview in session.previews:
        assert read(f"out/{preview}/error.txt").startswith("drawing failed with exit code 3")
    assert session.finish() == 1


def test_restarts():
    def restart(revision, *options, **setup):
        session = Session(*options, **setup)
        runs = session.settle()
        session.expect_theme("red", revision)
        assert session.finish() == 0
        return runs

    changed = [WORDING, LAYOUT._replace(run="cat - sizes/*; true"), DRAWING]
    assert restart(1) == [4, 8, 8]
    assert restart(2, "--warm") == [0, 0, 0]
    assert restart(3, "--warm", steps=changed) == [0, 8, 0]
    assert restart(4, steps=changed) == [4, 8, 8]

    for path in glob.glob("out/.keepup/kept/*"):
        write(path, "X" + read(path)[1:])
    assert restart(5, "--warm", steps=changed) == [4, 8, 8]

    # What the plain start discarded doesn't come back.
    assert restart(6, "--warm") == [0, 8, 0]


def test_restart_after_a_kill():
    session = Session()
    session.settle()
    session.keepup.kill()
    session.finish()
    session = Session("--warm")
    assert session.settle() == [0, 0, 0] and session.finish() == 0


def test_limit():
    for size, expected in [(409_600, [1, 0, 1, 0, 1]), (2 << 20, [1, 1, 1, 1, 1])]:
        steps = [Step(f"cat theme; head -c {size} /dev/zero", ["theme"], "drawing")]
        session = Session("--keep-mib", "1", steps=steps, names=("a", "en", "s"))
        assert session.settle() == [1]
        for theme, runs in zip(["blue", "red", "green", "red", "blue"], expected):
            assert session.edit("theme", f"{theme}\n") == [runs] and session.reuses() == 1 - runs
            assert read("out/a.en.s/preview.txt") == f"{theme}\n" + "\0" * size
            assert sum(map(os.path.getsize, glob.glob("out/.keepup/kept/*"))) <= 1 << 20
        assert session.finish() == 0


def test_waiting_for_what_is_too_large_to_keep():
    steps = [Step(f"head -c {2 << 20} /dev/zero", [], "wording")]
    session = Session("--keep-mib", "1", steps=steps, names=("a", "en de", "s l"))
    assert session.settle() == [1] and session.reuses() == 3 and session.finish() == 0

    # Each preview has a file of its own.
    write("out/a.en.s/preview.txt", "mine")
    assert all(read(f"out/{name}/preview.txt") == "\0" * (2 << 20) for name in session.previews[1:])


def test_wrong_limit():
    for limit in ["-1", "1.5", "1M", "lots", ""]:
        assert Session("--keep-mib", limit).keepup.wait() == 2 and not os.path.exists("out"), limit


def test_private_folder():
    look = "find . -type f; touch mine; env | grep -o '^PREVIEW_[A-Z]*' | sort"
    steps = [
        Step("touch left", name="first"),
        Step(look, ["words/{language}", "notes"], "second"),
        Step("cat; ls", name="third"),
    ]
    session = Session(steps=steps, env=os.environ | {"PREVIEW_SIZE": "xl", "PREVIEW_REVISION": "9"})
    assert session.settle() == [8, 2, 8]
    assert shown("a.en.s") == [
        "./words/en", "PREVIEW_LANGUAGE", "PREVIEW_PROJECT",
        "left", "screens", "sizes", "theme", "words",
    ]
    assert session.finish() == 0


def test_files_of_the_chains_revision():
    """A step gets its files late, by when the store has a newer theme."""
    wait = 'until test -e "$PREVIEW_PROJECT/go"; do sleep 0.01; done'
    steps = [Step(wait, name="wait"), Step("cat theme", ["theme"], "drawing")]
    session = Session("--max-stale", "0s", steps=steps, names=("a", "en", "s"))
    assert "started a.en.s 1\n" in session.keepup.stdout
    session.keepup.send(write={"theme": "blue"})
    assert "revision 2 affects 1 preview\n" in session.keepup.stdout
    write("go", "")
    assert session.settle() == [2, 2]
    assert shown("revisions/a.en.s.1") == ["red"] and shown("a.en.s") == ["blue"]
    assert session.finish() == 0 and len(os.listdir("out/.keepup/files")) == len(DESIGN)


def test_edits_get_through_while_everything_is_reused():
    """This counts the chains that start meanwhile, and not seconds, which depend on the machine."""
    screens = " ".join(f"s{at}" for at in range(1000))
    session = Session(steps=[Step("cat theme", ["theme"], "drawing")], names=(screens, "en", "s"))
    assert any(line.startswith("started s100.") for line in session.keepup.stdout)
    session.keepup.send(select="s999")
    session.settle()
    starts = [line for line in session.log if line.startswith("started ")]
    assert starts.index("started s999.en.s 1") < 500 and session.finish() == 0


def test_largest_output():
    size = 256 << 20
    steps = [Step(f"head -c {size} /dev/zero", [], "drawing"), Step("wc -c", ["theme"], "count")]
    session = Session(steps=steps, names=("a", "en", "s l"))
    assert session.settle() == [1, 1]
    assert session.edit("theme", "blue\n") == [0, 1] and session.finish() == 0
    assert shown("a.en.s") == shown("a.en.l") == [str(size)]


def test_copying_outputs_times_no_step_out():
    """One preview's step fills its pipe while the others' large outputs are being copied."""
    draw = f"grep -q small screens/* && size=1000000; head -c ${{size:-{64 << 20}}} /dev/zero"
    steps = [
        Step(draw, ["screens/{screen}"], "draw"),
        Step("cat", [], "copy"),
        Step("wc -c", [], "count"),
    ]
    names = ("a b", "en de", "s m l xl")
    session = Session(steps=steps, names=names)
    assert session.settle() == [2, 1, 1] and session.finish() == 0

    write("design/screens/a", "small")
    session = Session("--warm", "--jobs", "16", "--timeout", "1s", steps=steps, names=names)
    assert session.settle() == [1, 1, 1] and session.finish() == 0, session.log


def test_few_open_files():
    """However little the limit leaves over, every output is kept and reused."""
    for limit in range(40, 46):
        def set_limit():
            resource.setrlimit(resource.RLIMIT_NOFILE, (limit, limit))

        session = Session("--jobs", "100", preexec_fn=set_limit, stderr=subprocess.DEVNULL)
        assert session.settle() == [4, 8, 8], limit
        assert session.edit("theme", "blue\n") == [0, 0, 8], limit
        assert session.refresh() == [4, 8, 8] and session.finish() == 0, limit


run_tests()
