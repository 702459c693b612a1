#!/usr/bin/env python3
"""Starts the built program, $PROGRAM, on preview folders that were copied by `cp -rL`."""
import os
import shutil
import subprocess

from driver import Project, Step, make_icons, read, run_tests, write


def contents(folder):
    return {
        path: os.readlink(path) if os.path.islink(path) else os.path.isdir(path) or read(path)
        for parent, folders, files in os.walk(folder) for name in folders + files
        for path in [f"{parent}/{name}"]
    }


def back_up():
    """Returns a project whose preview folder is a copy of the one in `original`."""
    make_icons("icons", 1)
    project = Project([Step("cat d/0", ["d"])], screens=2)
    keepup = project.start("--import", "icons")
    keepup.read_until("settled")
    keepup.send(write={"d/0": "new"})
    assert keepup.finish() == 0
    os.rename("out", "original")
    subprocess.run(["cp", "-rL", "original", "out"], check=True)
    return project


def expect_links(project, revision):
    assert project.shown() == ["new", "new"]
    for name in project.previews:
        assert os.path.islink(f"out/{name}")
        assert read(f"out/{name}/revision") == f"{revision}\n"


def test_copy():
    project = back_up()
    original = contents("original")
    result = project.run("--warm")
    assert result.returncode == 0, result.stderr
    log = result.stdout
    assert log.startswith("revision 3 affects 2 previews\n") and log.count("\nreused ") == 2
    expect_links(project, 3)
    assert contents("original") == original


def test_copy_on_which_a_start_has_failed():
    """An earlier keepup saved revision 3, removed the results and failed to show the first one."""
    project = back_up()
    saved = "out/.keepup/design.json"
    write(saved, read(saved).replace('"revision":2', '"revision":3'))
    shutil.rmtree("out/revisions")
    write("out/revisions/s0.en.s.3/revision", "3\n")
    write("out/revisions/s0.en.s.3/preview.txt", "new")
    os.symlink("revisions/s0.en.s.3", "out/.link")
    assert project.start().finish() == 0
    expect_links(project, 4)


def test_other_files():
    project = Project(["echo ok"], screens=2)
    write("out/s0.en.s/revision", "2\n")
    write("out/s0.en.s/preview.txt", "mine")
    before = contents("out")
    assert project.start().wait() == 2 and contents("out") == before


run_tests()
