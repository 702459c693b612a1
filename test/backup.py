#!/usr/bin/env python3
"""Starts the built program, $PROGRAM, on preview folders that were copied by `cp -rL`."""
import os
import shutil
import subprocess

from driver import Project, make_icons, read, write

NAMES = ["s0.en.s", "s1.en.s"]


def contents(folder):
    return {
        path: os.readlink(path) if os.path.islink(path) else os.path.isdir(path) or read(path)
        for parent, folders, files in os.walk(folder) for name in folders + files
        for path in [f"{parent}/{name}"]
    }


def back_up(folder):
    """Returns a project whose preview folder is a copy of the one in FOLDER/original."""
    project = Project(folder, 2, [("cat d/0", ["d"])])
    keepup = project.start("--import", "icons")
    keepup.read_until("settled")
    keepup.send(write={"d/0": "new"})
    assert keepup.finish() == 0
    os.rename(f"{folder}/out", f"{folder}/original")
    subprocess.run(["cp", "-rL", f"{folder}/original", f"{folder}/out"], check=True)
    return project


def expect_links(project, revision):
    assert project.shown() == ["new", "new"]
    for name in NAMES:
        assert os.path.islink(f"{project.folder}/out/{name}")
        assert read(f"{project.folder}/out/{name}/revision") == f"{revision}\n"


def test_copy():
    project = back_up("copy")
    original = contents("copy/original")
    keepup = project.start("--warm")
    log, errors = keepup.communicate()
    assert keepup.returncode == 0, errors
    assert log.startswith("revision 3 affects 2 previews\n") and log.count("\nreused ") == 2
    expect_links(project, 3)
    assert contents("copy/original") == original


def test_copy_on_which_a_start_has_failed():
    """An earlier keepup saved revision 3, removed the results and failed to show the first one."""
    project = back_up("failed")
    saved = "failed/out/.keepup/design.json"
    write(saved, read(saved).replace('"revision":2', '"revision":3'))
    shutil.rmtree("failed/out/revisions")
    write("failed/out/revisions/s0.en.s.3/revision", "3\n")
    write("failed/out/revisions/s0.en.s.3/preview.txt", "new")
    os.symlink("revisions/s0.en.s.3", "failed/out/.link")
    assert project.start().finish() == 0
    expect_links(project, 4)


def test_other_files():
    project = Project("other", 2, ["echo ok"])
    write("other/out/s0.en.s/revision", "2\n")
    write("other/out/s0.en.s/preview.txt", "mine")
    before = contents("other/out")
    assert project.start().wait() == 2 and contents("other/out") == before


make_icons("icons", 1)
test_other_files()
test_copy()
test_copy_on_which_a_start_has_failed()
