#!/usr/bin/env python3
"""Takes the built program, $PROGRAM, to its limits, where one preview mustn't harm the others."""
import itertools
import os
import resource
import shutil
import subprocess

from driver import Project, Step, read, run_tests

MAX_OUTPUT = 268_435_456


def build(screens, steps, *options, **setup):
    """Builds each screen once, in a new preview folder. The steps are shell lines, by name."""
    named = [Step(line, name=name) for name, line in steps.items()]
    project = Project(named, screens, reads=["parts", "parts2"])
    shutil.rmtree("out", ignore_errors=True)
    return project.run(*options, stdin=subprocess.DEVNULL, **setup)


def shown(screen, name):
    return read(f"out/{screen}.en.s/{name}")


def test_printing_loop():
    step = f"if [ $PREVIEW_SCREEN = a ]; then yes; else head -c {MAX_OUTPUT} /dev/zero; fi"
    assert build(["a", "b"], {"draw": step}).returncode == 1
    error = shown("a", "error.txt")
    assert error.startswith("draw printed more than 256 MiB\n"), error
    assert os.path.getsize("out/b.en.s/preview.txt") == MAX_OUTPUT


def test_any_way_of_printing_too_much():
    """One byte too many counts, in any step, however that step then behaves."""
    full = f"head -c {MAX_OUTPUT} /dev/zero"
    ways = {
        "exits": f"{full}; echo",
        "stubborn": f"trap '' TERM; {full}; echo; sleep 100",
        "truncates": f"{full}; truncate -s 0 ../*.output; echo",
    }
    for way, step in ways.items():
        for steps in [{"draw": step, "count": "wc -c"}, {"words": "echo", "draw": step}]:
            assert build(["a"], steps).returncode == 1, way
            assert shown("a", "error.txt") == "draw printed more than 256 MiB\n", way

    # Each step has a limit of its own, and its messages don't count.
    assert build(["a"], {"draw": f"{full}; echo done >&2", "count": "wc -c"}).returncode == 0
    assert shown("a", "preview.txt") == f"{MAX_OUTPUT}\n"


def test_removed_output():
    step = "echo ok; [ $PREVIEW_SCREEN = b ] || rm -f ../*.output"
    result = build(["a", "b"], {"draw": step}, "--jobs", "1")
    assert result.returncode == 1, result.stderr
    assert shown("a", "error.txt").startswith("draw lost its output: ")
    assert shown("b", "preview.txt") == "ok\n"


def test_any_removal():
    """Either step removes any part of its workspace, and may put something else in its place."""
    os.mkdir("outside")
    for name in ["0.output", "1.output"]:
        open(f"outside/{name}", "w").close()

    parts = ["", "/design", "/0.output", "/1.output"]
    stand_ins = ["true", "touch", "mkdir", "mkfifo", 'ln -s "$PREVIEW_PROJECT/outside"']
    for at, part, stand_in in itertools.product([0, 1], parts, stand_ins):
        harm = f'path="${{PWD%/*}}{part}"; rm -rf "$path"; {stand_in} "$path"'
        steps = {"step0": "echo ok", "step1": "cat"}
        steps[f"step{at}"] += f"; [ $PREVIEW_SCREEN = b ] || ({harm})"
        result = build(["a", "b"], steps, "--jobs", "1")
        if at == 0 and part == "/design" and stand_in.startswith("ln"):
            assert "a symbolic link leads it out of its folder" in result.stderr
        else:
            assert result.stderr == "", (steps, result.stderr)
        assert shown("b", "preview.txt") == "ok\n", steps
        assert not os.path.exists("out/.keepup/work") and len(os.listdir("outside")) == 2, steps

        has_no_folder = part == "/design" and stand_in != "mkdir"
        is_name_taken = part == "/1.output" and stand_in != "true"
        if part in ["", f"/{at}.output"]:
            code, file, text = 1, "error.txt", f"step{at} lost its output: "
        elif at == 0 and (has_no_folder or is_name_taken):
            code, file, text = 1, "error.txt", "step1 couldn't start: "
        else:
            code, file, text = 0, "preview.txt", "ok\n"
        assert result.returncode == code, steps
        assert shown("a", file).startswith(text), (steps, shown("a", file))


def limit_open_files(limit):
    return lambda: resource.setrlimit(resource.RLIMIT_NOFILE, (limit, limit))


def test_too_many_jobs():
    screens = [f"s{at}" for at in range(400)]
    result = build(screens, {"draw": "echo ok"}, "--jobs", "300", preexec_fn=limit_open_files(1024))
    assert result.returncode == 0, result.stderr
    assert "keepup: --jobs is lowered to " in result.stderr
    assert all(shown(screen, "preview.txt") == "ok\n" for screen in screens)


def most_at_once(log):
    changes = [line.startswith("started ") - line.startswith("built ") for line in log.splitlines()]
    return max(itertools.accumulate(changes))


def test_any_limit_on_open_files():
    """Whatever the limit leaves over, every preview is built, and keepup says how many run."""
    screens = [f"s{at}" for at in range(12)]
    steps = {"words": "echo ok", "draw": "cat"}
    taken = [os.open(os.devnull, os.O_RDONLY) for _ in range(100)]
    for room, inherited in itertools.product([*range(40, 52), 80, 120], [[], taken]):
        limit = limit_open_files(room + len(inherited))
        result = build(screens, steps, "--jobs", "1000000", preexec_fn=limit, pass_fds=inherited)
        assert result.returncode == 0, (room, len(inherited), result.stderr)
        jobs = most_at_once(result.stdout)
        if room == 120:
            assert jobs == len(screens) and result.stderr == ""
        else:
            assert f"keepup: --jobs is lowered to {jobs}," in result.stderr

    result = build(screens, steps, preexec_fn=limit_open_files(22))
    assert result.returncode == 2 and "even for --jobs 1" in result.stderr, result.stderr
    assert not os.path.exists("out/.keepup/design.json")


# If keepup doesn't stop a printing loop, this keeps it from filling the disk.
resource.setrlimit(resource.RLIMIT_FSIZE, (2 * MAX_OUTPUT, 2 * MAX_OUTPUT))

run_tests()
