#!/usr/bin/env python3
"""Starts the built program, $PROGRAM, with odd variables, signals, files and links around it."""
import os
import shutil
import signal

from driver import Project, Step, read, run_tests, write


def count_reuses(lines):
    return sum(line.startswith("reused ") for line in lines)


def test_no_step_inherits_a_preview_variable():
    names = ["PREVIEW_SCREEN", "PREVIEW_LANGUAGE", "PREVIEW_SIZE", "PREVIEW_REVISION"]
    line = "cat; echo " + " ".join(f"${{{name}--}}" for name in names)
    lists = [[], ["{screen}"], ["{language}/{size}"], None]
    project = Project([Step(line, reads) for reads in lists])
    assert project.start(env=os.environ | dict.fromkeys(names, "x")).finish() == 0
    assert project.shown() == ["- - - -\ns0 - - -\n- en s -\ns0 en s 1\n"], project.shown()


def test_an_ignored_hangup_stops_nothing():
    write("design/d/0", "old")
    project = Project(["sleep .5; cat d/0"])
    keepup = project.start(
        "--import", "design", preexec_fn=lambda: signal.signal(signal.SIGHUP, signal.SIG_IGN))
    keepup.read_until("started")
    keepup.send_signal(signal.SIGHUP)
    keepup.read_until("settled at revision 1")
    assert project.shown() == ["old"]
    keepup.send(write={"d/0": "new"})
    keepup.read_until("settled at revision 2")
    assert project.shown() == ["new"]

    # The input stays open until keepup has gone, so only the signal can have stopped it.
    keepup.terminate()
    assert keepup.wait() == keepup.finish() == -signal.SIGTERM
    assert "keepup has stopped." in read("out/index.html")


def test_a_refused_import_changes_nothing():
    for folder, make_odd in {"link": lambda path: os.symlink("0", path), "pipe": os.mkfifo}.items():
        design = f"{folder}/design"
        write(f"{design}/d/0", "old")
        project = Project([Step("cat d/0", ["d"])], folder=folder)
        assert project.start("--import", design).finish() == 0

        write(f"{design}/d/0", "new")
        make_odd(f"{design}/d/odd")
        refused = project.run("--import", design)
        assert refused.returncode == 2 and "d/odd" in refused.stderr, refused

        warm = project.run("--warm")
        lines = warm.stdout.splitlines()
        assert warm.returncode == 0 and count_reuses(lines) == 1, warm
        assert lines[-1] == "settled at revision 2" and project.shown() == ["old"], warm


def test_a_link_to_the_project_file_is_followed_once():
    project = Project([Step('cat "$PREVIEW_PROJECT/tool"', [])])
    for version in ["v1", "v2"]:
        write(f"{version}/tool", version)
        shutil.copy(project.file, version)

    def switch_link(version):
        os.remove(project.file)
        os.symlink(f"{version}/project.json", project.file)

    switch_link("v1")
    keepup = project.start()
    keepup.read_until("settled at revision 1")
    assert project.shown() == ["v1"]

    switch_link("v2")
    keepup.send(refresh=True)
    keepup.read_until("settled at revision 2")
    assert project.shown() == ["v1"] and keepup.finish() == 0

    warm = project.run("--warm")
    assert warm.returncode == 0 and count_reuses(warm.stdout.splitlines()) == 0, warm
    assert project.shown() == ["v2"]


run_tests()
