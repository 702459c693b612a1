#!/usr/bin/env python3
"""Runs reusable steps and refreshes through the built program, $PROGRAM, and a real shell."""
import collections
import glob
import itertools
import json
import os
import resource
import shutil
import signal
import subprocess

FILES = ["screens/a", "screens/b", "words/en", "words/de", "sizes/s", "sizes/l", "theme", "notes"]
STEPS = [
    ("wording", ["screens/{screen}", "words/{language}"], "cat screens/* words/* | grep -v '^#'"),
    ("layout", ["sizes/{size}"], "cat - sizes/*"),
    ("drawing", ["theme"], "grep -q BAD theme && exit 3; cat - theme"),
]
TOOL_STEPS = [
    ("wording", ["screens/{screen}", "words/{language}"], "cat screens/* words/*"),
    ("layout", ["sizes/{size}"], "cat - sizes/*"),
    ("drawing", ["theme"], 'cat - theme "$PREVIEW_PROJECT/tool"'),
]
IMPORT = ("--import", "design")


def read(path):
    with open(path) as file:
        return file.read()


def write(path, text):
    os.makedirs(os.path.dirname(path) or ".", exist_ok=True)
    with open(path, "w") as file:
        file.write(text)


class Keepup:
    """A run of the program in the current folder. Each step adds its name to the file `runs`."""

    def __init__(self, *options, steps=STEPS, names=("a b", "en de", "s l"), source=IMPORT,
                 **setup):
        screens, languages, sizes = (words.split() for words in names)
        self.previews = [".".join(parts) for parts in itertools.product(screens, languages, sizes)]
        self.steps = [name for name, _, _ in steps]
        write("project.json", json.dumps({
            "screens": screens, "languages": languages, "sizes": sizes, "extension": "txt",
            "reads": ["screens/{screen}", "words/{language}", "sizes/{size}", "theme"],
            "steps": [
                {"name": name, "run": f'echo {name} >> "$PREVIEW_PROJECT/runs"; {line}'}
                | ({} if reads is None else {"reads": reads})
                for name, reads, line in steps
            ],
        }))
        write("runs", "")
        self.process = subprocess.Popen(
            [os.environ["PROGRAM"], "project.json", "out", *source, *options],
            stdin=subprocess.PIPE, stdout=subprocess.PIPE, text=True, bufsize=1, **setup)

    def settle(self):
        """Returns how often each step ran since the last call. `log` gets what was printed."""
        self.log = []
        while not self.log or not self.log[-1].startswith("settled "):
            self.log.append(next(self.process.stdout).strip())
        runs = collections.Counter(read("runs").split())
        write("runs", "")
        return [runs[name] for name in self.steps]

    def send(self, **fields):
        print(json.dumps(fields), file=self.process.stdin)

    def edit(self, path, text):
        self.send(write={path: text})
        return self.settle()

    def refresh(self, **fields):
        self.send(refresh=True, **fields)
        return self.settle()

    def reuses(self):
        return sum(line.startswith("reused ") for line in self.log)

    def expect_theme(self, theme, revision, *rest):
        for preview in self.previews:
            assert shown(preview) == [*preview.split("."), theme, *rest], (preview, shown(preview))
            assert shown(preview, "revision") == [str(revision)], preview

    def close(self):
        self.process.stdin.close()
        return self.process.wait()


def shown(preview, name="preview.txt"):
    return read(f"out/{preview}/{name}").split()


def test_theme_and_undo():
    keepup = Keepup()
    assert keepup.settle() == [4, 8, 8] and keepup.reuses() == 4
    keepup.expect_theme("red", 1)
    assert keepup.edit("theme", "blue\n") == [0, 0, 8] and keepup.reuses() == 16
    keepup.expect_theme("blue", 2)
    assert keepup.edit("theme", "red\n") == [0, 0, 0] and keepup.reuses() == 24
    keepup.expect_theme("red", 3)
    assert [line for line in keepup.log if " a.en.s " in line] == [
        "started a.en.s 3", "reused a.en.s 3 wording", "reused a.en.s 3 layout",
        "reused a.en.s 3 drawing", "built a.en.s 3",
    ]
    assert keepup.close() == 0


def test_nothing_kept():
    keepup = Keepup("--keep-mib", "0")
    for revision, theme in enumerate(["red", "blue", "red"], 1):
        runs = keepup.settle() if revision == 1 else keepup.edit("theme", f"{theme}\n")
        assert runs == [8, 8, 8] and keepup.reuses() == 0
        keepup.expect_theme(theme, revision)
    assert keepup.close() == 0


def test_same_output_from_other_files():
    keepup = Keepup()
    keepup.settle()
    assert keepup.edit("words/de", "de\n# note\n") == [2, 0, 0]
    assert keepup.log[0] == "revision 2 affects 4 previews"
    for preview in keepup.previews:
        assert shown(preview) == [*preview.split("."), "red"]
        assert shown(preview, "revision") == ["2" if ".de." in preview else "1"]
    assert keepup.close() == 0


def test_failures_are_not_kept():
    keepup = Keepup()
    keepup.settle()
    for theme, drawings in [("BAD", 8), ("red", 0), ("BAD", 8)]:
        assert keepup.edit("theme", f"{theme}\n") == [0, 0, drawings]
    for preview in keepup.previews:
        assert read(f"out/{preview}/error.txt").startswith("drawing failed with exit code 3")
    assert keepup.close() == 1


def test_restarts():
    def restart(revision, *options, steps=STEPS):
        keepup = Keepup(*options, steps=steps)
        runs = keepup.settle()
        keepup.expect_theme("red", revision)
        assert keepup.close() == 0
        return runs

    changed = [STEPS[0], ("layout", ["sizes/{size}"], "cat - sizes/*; true"), STEPS[2]]
    assert restart(1) == [4, 8, 8]
    assert restart(2, "--warm") == [0, 0, 0]
    assert restart(3, "--warm", steps=changed) == [0, 8, 0]
    assert restart(4, steps=changed) == [4, 8, 8]

    for path in glob.glob("out/.keepup/kept/*"):
        write(path, "X" + read(path)[1:])
    assert restart(5, "--warm", steps=changed) == [4, 8, 8]

    # What the plain start discarded doesn't come back.
    assert restart(6, "--warm") == [0, 8, 0]


def test_restart_after_a_kill():
    keepup = Keepup()
    keepup.settle()
    keepup.process.kill()
    keepup.close()
    keepup = Keepup("--warm")
    assert keepup.settle() == [0, 0, 0] and keepup.close() == 0


def test_limit():
    for size, expected in [(409_600, [1, 0, 1, 0, 1]), (2 << 20, [1, 1, 1, 1, 1])]:
        steps = [("drawing", ["theme"], f"cat theme; head -c {size} /dev/zero")]
        keepup = Keepup("--keep-mib", "1", steps=steps, names=("a", "en", "s"))
        assert keepup.settle() == [1]
        for theme, runs in zip(["blue", "red", "green", "red", "blue"], expected):
            assert keepup.edit("theme", f"{theme}\n") == [runs] and keepup.reuses() == 1 - runs
            assert read("out/a.en.s/preview.txt") == f"{theme}\n" + "\0" * size
            assert sum(map(os.path.getsize, glob.glob("out/.keepup/kept/*"))) <= 1 << 20
        assert keepup.close() == 0


def test_waiting_for_what_is_too_large_to_keep():
    steps = [("wording", [], f"head -c {2 << 20} /dev/zero")]
    keepup = Keepup("--keep-mib", "1", steps=steps, names=("a", "en de", "s l"))
    assert keepup.settle() == [1] and keepup.reuses() == 3 and keepup.close() == 0

    # Each preview has a file of its own.
    write("out/a.en.s/preview.txt", "mine")
    assert all(read(f"out/{name}/preview.txt") == "\0" * (2 << 20) for name in keepup.previews[1:])


def test_wrong_limit():
    for limit in ["-1", "1.5", "1M", "lots", ""]:
        assert Keepup("--keep-mib", limit).close() == 2 and not os.path.exists("out"), limit


def test_private_folder():
    look = "find . -type f; touch mine; env | grep -o '^PREVIEW_[A-Z]*' | sort"
    steps = [
        ("first", None, "touch left"),
        ("second", ["words/{language}", "notes"], look),
        ("third", None, "cat; ls"),
    ]
    keepup = Keepup(steps=steps, env=os.environ | {"PREVIEW_SIZE": "xl", "PREVIEW_REVISION": "9"})
    assert keepup.settle() == [8, 2, 8]
    assert shown("a.en.s") == [
        "./words/en", "PREVIEW_LANGUAGE", "PREVIEW_PROJECT",
        "left", "screens", "sizes", "theme", "words",
    ]
    assert keepup.close() == 0


def test_files_of_the_chains_revision():
    """A step gets its files late, by when the store has a newer theme."""
    wait = 'until test -e "$PREVIEW_PROJECT/go"; do sleep 0.01; done'
    steps = [("wait", None, wait), ("drawing", ["theme"], "cat theme")]
    keepup = Keepup("--max-stale", "0s", steps=steps, names=("a", "en", "s"))
    assert "started a.en.s 1\n" in keepup.process.stdout
    print(json.dumps({"write": {"theme": "blue"}}), file=keepup.process.stdin)
    assert "revision 2 affects 1 preview\n" in keepup.process.stdout
    write("go", "")
    assert keepup.settle() == [2, 2]
    assert shown("revisions/a.en.s.1") == ["red"] and shown("a.en.s") == ["blue"]
    assert keepup.close() == 0 and len(os.listdir("out/.keepup/files")) == len(FILES)


def test_edits_get_through_while_everything_is_reused():
    """This counts the chains that start meanwhile, and not seconds, which depend on the machine."""
    screens = " ".join(f"s{at}" for at in range(1000))
    keepup = Keepup(steps=[("drawing", ["theme"], "cat theme")], names=(screens, "en", "s"))
    assert any(line.startswith("started s100.") for line in keepup.process.stdout)
    print(json.dumps({"select": "s999"}), file=keepup.process.stdin)
    keepup.settle()
    starts = [line for line in keepup.log if line.startswith("started ")]
    assert starts.index("started s999.en.s 1") < 500 and keepup.close() == 0


def test_largest_output():
    size = 256 << 20
    steps = [("drawing", [], f"head -c {size} /dev/zero"), ("count", ["theme"], "wc -c")]
    keepup = Keepup(steps=steps, names=("a", "en", "s l"))
    assert keepup.settle() == [1, 1]
    assert keepup.edit("theme", "blue\n") == [0, 1] and keepup.close() == 0
    assert shown("a.en.s") == shown("a.en.l") == [str(size)]
    shutil.rmtree("out")


def test_copying_times_no_step_out():
    """One preview's step fills its pipe while the others' large outputs are being copied."""
    draw = f"grep -q small screens/* && size=1000000; head -c ${{size:-{64 << 20}}} /dev/zero"
    steps = [("draw", ["screens/{screen}"], draw), ("copy", [], "cat"), ("count", [], "wc -c")]
    names = ("a b", "en de", "s m l xl")
    keepup = Keepup(steps=steps, names=names)
    assert keepup.settle() == [2, 1, 1] and keepup.close() == 0

    write("design/screens/a", "small")
    keepup = Keepup("--warm", "--jobs", "16", "--timeout", "1s", steps=steps, names=names)
    assert keepup.settle() == [1, 1, 1] and keepup.close() == 0, keepup.log
    shutil.rmtree("out")


def test_few_open_files():
    """However little the limit leaves over, every output is kept and reused."""
    for limit in range(40, 46):
        def set_limit():
            resource.setrlimit(resource.RLIMIT_NOFILE, (limit, limit))

        keepup = Keepup("--jobs", "100", preexec_fn=set_limit, stderr=subprocess.DEVNULL)
        assert keepup.settle() == [4, 8, 8], limit
        assert keepup.edit("theme", "blue\n") == [0, 0, 8], limit
        assert keepup.refresh() == [4, 8, 8] and keepup.close() == 0, limit


def start_with_old_tool(*options, **setup):
    write("tool", "old\n")
    keepup = Keepup(*options, steps=TOOL_STEPS, **setup)
    keepup.settle()
    keepup.expect_theme("red", 1, "old")
    return keepup


def test_refresh():
    for options, runs, reuses in [([], [4, 8, 8], 4), (["--keep-mib", "0"], [8, 8, 8], 0)]:
        keepup = start_with_old_tool(*options)
        write("tool", "new\n")
        assert keepup.refresh() == runs and keepup.reuses() == reuses
        assert keepup.log[0] == "revision 2 affects 8 previews"
        keepup.expect_theme("red", 2, "new")
        assert keepup.close() == 0
        shutil.rmtree("out")


def refresh_while_blue():
    keepup = start_with_old_tool()
    keepup.edit("theme", "blue\n")
    write("tool", "new\n")
    keepup.refresh()
    return keepup


def test_undo_after_a_refresh():
    keepup = refresh_while_blue()
    assert keepup.edit("theme", "red\n") == [0, 0, 8]
    keepup.expect_theme("red", 4, "new")
    assert keepup.edit("theme", "blue\n") == [0, 0, 0]
    keepup.expect_theme("blue", 5, "new")
    assert keepup.close() == 0


def test_warm_start_after_a_refresh():
    assert refresh_while_blue().close() == 0
    keepup = Keepup("--warm", steps=TOOL_STEPS, source=())
    assert keepup.settle() == [0, 0, 0]
    keepup.expect_theme("blue", 4, "new")
    assert keepup.edit("theme", "red\n") == [0, 0, 8]
    keepup.expect_theme("red", 5, "new")
    assert keepup.close() == 0


def test_refresh_tries_errors_again():
    keepup = Keepup(steps=TOOL_STEPS)
    keepup.settle()
    for preview in keepup.previews:
        assert read(f"out/{preview}/error.txt").startswith("drawing failed with exit code 1")
    write("tool", "new\n")
    assert keepup.refresh() == [4, 8, 8]
    keepup.expect_theme("red", 2, "new")
    assert keepup.close() == 0


def test_refresh_that_shares_its_line():
    keepup = start_with_old_tool("--jobs", "1", "--max-stale", "1h")
    assert keepup.refresh(select="b", write={"words/de": "neu\n"}) == [4, 8, 8]
    assert keepup.log[:2] == ["selected b", "revision 2 affects 8 previews"]
    assert keepup.log[-1] == "settled at revision 2"
    starts = [line.removeprefix("started ") for line in keepup.log if line.startswith("started ")]
    assert "".join(start[0] for start in starts) == "bbbbaaaa"
    assert shown("b.de.s") == ["b", "neu", "s", "red", "old"] and keepup.close() == 0


def test_lines_that_refresh_nothing():
    keepup = start_with_old_tool(stderr=subprocess.PIPE)
    keepup.send(refresh=False)
    keepup.send(refresh="yes")
    keepup.send(refresh=True, select="c")
    keepup.send(refresh=True, write={"theme/dark": "x"})
    for number in [2, 3, 4]:
        assert next(keepup.process.stderr).startswith(f"keepup: line {number} is refused: ")
    assert keepup.edit("theme", "blue\n") == [0, 0, 8]
    assert keepup.log[0] == "revision 2 affects 8 previews" and keepup.close() == 1


def test_refresh_leaves_the_project_file_unread():
    keepup = start_with_old_tool()
    write("project.json", "broken")
    assert keepup.refresh() == [4, 8, 8] and keepup.close() == 0


def test_refresh_with_the_most_kept_outputs():
    """Removing them takes seconds, which holds up no edit, no preview and no signal."""
    def start(*options):
        return Keepup(*options, steps=[("drawing", ["theme"], "cat theme")],
                      names=("a", "en", "s"), source=())

    def plant_outputs(count):
        os.makedirs("out/.keepup/kept", exist_ok=True)
        for at in range(count):
            os.mknod(f"out/.keepup/kept/{at:064x}.{0:064x}.1.{at}")

    plant_outputs((1024 << 20) // 4096)
    keepup = start("--warm")
    keepup.settle()
    for revision, theme in [(2, "blue"), (3, "green")]:
        keepup.send(refresh=True, write={"theme": theme})
        assert f"built a.en.s {revision}\n" in keepup.process.stdout
    keepup.process.terminate()
    assert keepup.process.wait() == -signal.SIGTERM and os.path.exists("out/.keepup/discarded")
    assert "keepup has stopped." in read("out/index.html")

    # The next start removes the rest. After its own refresh, it only settles once all have gone.
    plant_outputs(20_000)
    keepup = start("--warm")
    keepup.settle()
    assert shown("a.en.s") == ["green"] and not os.path.exists("out/.keepup/discarded")
    assert keepup.refresh() == [1] and not os.path.exists("out/.keepup/discarded")
    assert len(os.listdir("out/.keepup/kept")) == 1 and keepup.close() == 0


for test in [value for name, value in globals().items() if name.startswith("test_")]:
    for design_file in FILES:
        line = "red" if design_file == "theme" else os.path.basename(design_file)
        write(f"{test.__name__}/design/{design_file}", f"{line}\n")
    os.chdir(test.__name__)
    test()
    os.chdir("..")
