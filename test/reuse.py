#!/usr/bin/env python3
"""Runs reusable steps through the built program, $PROGRAM, and a real shell."""
import collections
import itertools
import json
import os
import subprocess

FILES = ["screens/a", "screens/b", "words/en", "words/de", "sizes/s", "sizes/l", "theme", "notes"]
STEPS = [
    ("wording", ["screens/{screen}", "words/{language}"], "cat screens/* words/* | grep -v '^#'"),
    ("layout", ["sizes/{size}"], "cat - sizes/*"),
    ("drawing", ["theme"], "grep -q BAD theme && exit 3; cat - theme"),
]


def read(path):
    with open(path) as file:
        return file.read()


def write(path, text):
    os.makedirs(os.path.dirname(path) or ".", exist_ok=True)
    with open(path, "w") as file:
        file.write(text)


class Keepup:
    """A run of the program in the current folder. Each step adds its name to the file `runs`."""

    def __init__(self, *options, steps=STEPS, names=("a b", "en de", "s l"), env=None):
        screens, languages, sizes = (words.split() for words in names)
        self.previews = [".".join(parts) for parts in itertools.product(screens, languages, sizes)]
        self.steps = [name for name, _, _ in steps]
        write("project.json", json.dumps({
            "screens": screens, "languages": languages, "sizes": sizes, "extension": "txt",
            "reads": ["screens/{screen}", "words/{language}", "sizes/{size}", "theme"],
            "steps": [
                {"name": name, "run": f'echo {name} >> "$PREVIEW_PROJECT/runs"; {line}'}
                | ({} if reads is None else {"reads": reads})
                for name, reads, line in steps
            ],
        }))
        write("runs", "")
        self.process = subprocess.Popen(
            [os.environ["PROGRAM"], "project.json", "out", "--import", "design", *options],
            stdin=subprocess.PIPE, stdout=subprocess.PIPE, text=True, bufsize=1,
            env=os.environ | (env or {}))

    def settle(self):
        """Returns how often each step ran since the last call, and leaves what was said in `log`."""
        self.log = []
        while not self.log or not self.log[-1].startswith("settled "):
            self.log.append(next(self.process.stdout).strip())
        runs = collections.Counter(read("runs").split())
        write("runs", "")
        return [runs[name] for name in self.steps]

    def edit(self, path, text):
        print(json.dumps({"write": {path: text}}), file=self.process.stdin)
        return self.settle()

    def close(self):
        self.process.stdin.close()
        return self.process.wait()


def shown(preview, name="preview.txt"):
    return read(f"out/{preview}/{name}").split()


def test_private_folder():
    look = "find . -type f; touch mine; env | grep -o '^PREVIEW_[A-Z]*' | sort"
    steps = [
        ("first", None, "touch left"),
        ("second", ["words/{language}", "notes"], look),
        ("third", None, "cat; ls"),
    ]
    keepup = Keepup(steps=steps, env={"PREVIEW_SIZE": "xl", "PREVIEW_REVISION": "9"})
    assert keepup.settle() == [8, 8, 8]
    assert shown("a.en.s") == [
        "./words/en", "PREVIEW_LANGUAGE", "PREVIEW_PROJECT",
        "left", "screens", "sizes", "theme", "words",
    ]
    assert keepup.close() == 0


def test_files_of_the_chains_revision():
    """A step gets its files late, by when the store has a newer theme."""
    wait = 'until test -e "$PREVIEW_PROJECT/go"; do sleep 0.01; done'
    steps = [("wait", None, wait), ("drawing", ["theme"], "cat theme")]
    keepup = Keepup("--max-stale", "0s", steps=steps, names=("a", "en", "s"))
    assert "started a.en.s 1\n" in keepup.process.stdout
    print(json.dumps({"write": {"theme": "blue"}}), file=keepup.process.stdin)
    assert "revision 2 affects 1 preview\n" in keepup.process.stdout
    write("go", "")
    assert keepup.settle() == [2, 2]
    assert shown("revisions/a.en.s.1") == ["red"] and shown("a.en.s") == ["blue"]
    assert keepup.close() == 0 and len(os.listdir("out/.keepup/files")) == len(FILES)


for test in [value for name, value in globals().items() if name.startswith("test_")]:
    for design_file in FILES:
        line = "red" if design_file == "theme" else os.path.basename(design_file)
        write(f"{test.__name__}/design/{design_file}", f"{line}\n")
    os.chdir(test.__name__)
    test()
    os.chdir("..")
