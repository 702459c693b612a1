#!/usr/bin/env python3
"""Changes a tool and refreshes the built program, $PROGRAM, which runs a real shell."""
import os
import shutil
import signal

from counting import DRAWING, LAYOUT, WORDING, Session, shown
from driver import Step, read, run_tests, write

TOOL_STEPS = [
    WORDING._replace(run="cat screens/* words/*"),
    LAYOUT,
    DRAWING._replace(run='cat - theme "$PREVIEW_PROJECT/tool"'),
]


def start_with_old_tool(*options):
    write("tool", "old\n")
    session = Session(*options, steps=TOOL_STEPS)
    session.settle()
    session.expect_theme("red", 1, "old")
    return session


def test_refresh():
    for options, runs, reuses in [([], [4, 8, 8], 4), (["--keep-mib", "0"], [8, 8, 8], 0)]:
        session = start_with_old_tool(*options)
        write("tool", "new\n")
        assert session.refresh() == runs and session.reuses() == reuses
        assert session.log[0] == "revision 2 affects 8 previews"
        session.expect_theme("red", 2, "new")
        assert session.finish() == 0
        shutil.rmtree("out")


def refresh_while_blue():
    session = start_with_old_tool()
    session.edit("theme", "blue\n")
    write("tool", "new\n")
    session.refresh()
    return session


def test_undo_after_a_refresh():
    session = refresh_while_blue()
    assert session.edit("theme", "red\n") == [0, 0, 8]
    session.expect_theme("red", 4, "new")
    assert session.edit("theme", "blue\n") == [0, 0, 0]
    session.expect_theme("blue", 5, "new")
    assert session.finish() == 0


def test_warm_start_after_a_refresh():
    assert refresh_while_blue().finish() == 0
    session = Session("--warm", steps=TOOL_STEPS, source=())
    assert session.settle() == [0, 0, 0]
    session.expect_theme("blue", 4, "new")
    assert session.edit("theme", "red\n") == [0, 0, 8]
    session.expect_theme("red", 5, "new")
    assert session.finish() == 0


def test_refresh_tries_errors_again():
    session = Session(steps=TOOL_STEPS)
    session.settle()
    for preview in session.previews:
        assert read(f"out/{preview}/error.txt").startswith("drawing failed with exit code 1")
    write("tool", "new\n")
    assert session.refresh() == [4, 8, 8]
    session.expect_theme("red", 2, "new")
    assert session.finish() == 0


def test_refresh_that_shares_its_line():
    session = start_with_old_tool("--jobs", "1", "--max-stale", "1h")
    assert session.refresh(select="b", write={"words/de": "neu\n"}) == [4, 8, 8]
    assert session.log[:2] == ["selected b", "revision 2 affects 8 previews"]
    assert session.log[-1] == "settled at revision 2"
    starts = [line.removeprefix("started ") for line in session.log if line.startswith("started ")]
    assert "".join(start[0] for start in starts) == "bbbbaaaa"
    assert shown("b.de.s") == ["b", "neu", "s", "red", "old"] and session.finish() == 0


def test_lines_that_refresh_nothing():
    session = start_with_old_tool()
    session.keepup.send(refresh=False)
    session.keepup.send(refresh="yes")
    session.keepup.send(refresh=True, select="c")
    session.keepup.send(refresh=True, write={"theme/dark": "x"})
    for number in [2, 3, 4]:
        assert next(session.keepup.stderr).startswith(f"keepup: line {number} is refused: ")
    assert session.edit("theme", "blue\n") == [0, 0, 8]
    assert session.log[0] == "revision 2 affects 8 previews" and session.finish() == 1


def test_refresh_leaves_the_project_file_unread():
    session = start_with_old_tool()
    write("project.json", "broken")
    assert session.refresh() == [4, 8, 8] and session.finish() == 0


def test_refresh_with_the_most_kept_outputs():
    """Removing them takes seconds, which holds up no edit, no preview and no signal."""
    def start(*options):
        return Session(*options, steps=[Step("cat theme", ["theme"], "drawing")],
                       names=("a", "en", "s"), source=())

    def plant_outputs(count):
        os.makedirs("out/.keepup/kept", exist_ok=True)
        for at in range(count):
            os.mknod(f"out/.keepup/kept/{at:064x}.{0:064x}.1.{at}")

    plant_outputs((1024 << 20) // 4096)
    session = start("--warm")
    session.settle()
    for revision, theme in [(2, "blue"), (3, "green")]:
        session.keepup.send(refresh=True, write={"theme": theme})
        assert f"built a.en.s {revision}\n" in session.keepup.stdout
    session.keepup.terminate()
    assert session.keepup.wait() == -signal.SIGTERM and os.path.exists("out/.keepup/discarded")
    assert "keepup has stopped." in read("out/index.html")

    # The next start removes the rest. After its own refresh, it only settles once all have gone.
    plant_outputs(20_000)
    session = start("--warm")
    session.settle()
    assert shown("a.en.s") == ["green"] and not os.path.exists("out/.keepup/discarded")
    assert session.refresh() == [1] and not os.path.exists("out/.keepup/discarded")
    assert len(os.listdir("out/.keepup/kept")) == 1 and session.finish() == 0


run_tests()
