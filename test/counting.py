"""Counts how often each step really runs, for the scripts on reuse and on refreshes."""
import collections
import os

from driver import Project, Step, read, write

DESIGN = {
    "screens/a": "a", "screens/b": "b", "words/en": "en", "words/de": "de",
    "sizes/s": "s", "sizes/l": "l", "theme": "red", "notes": "notes",
}
READS = ["screens/{screen}", "words/{language}", "sizes/{size}", "theme"]

WORDING = Step(
    "cat screens/* words/* | grep -v '^#'", ["screens/{screen}", "words/{language}"], "wording")
LAYOUT = Step("cat - sizes/*", ["sizes/{size}"], "layout")
DRAWING = Step("grep -q BAD theme && exit 3; cat - theme", ["theme"], "drawing")


class Session:
    """Starts keepup in the current folder, with steps that add their names to the file `runs`.

    `names` has the screens, the languages and the sizes. The first session writes the design.
    """

    def __init__(self, *options, steps=(WORDING, LAYOUT, DRAWING), names=("a b", "en de", "s l"),
                 source=("--import", "design"), **setup):
        if not os.path.exists("design"):
            for path, line in DESIGN.items():
                write(f"design/{path}", f"{line}\n")

        write("runs", "")
        counted = [
            step._replace(run=f'echo {step.name} >> "$PREVIEW_PROJECT/runs"; {step.run}')
            for step in steps
        ]
        project = Project(counted, *(words.split() for words in names), reads=READS)
        self.step_names = [step.name for step in steps]
        self.previews = project.previews
        self.keepup = project.start(*source, *options, **setup)

    def settle(self):
        """Returns how often each step ran since the last call. `log` gets what was printed."""
        self.log = self.keepup.read_until("settled ")
        runs = collections.Counter(read("runs").split())
        write("runs", "")
        return [runs[name] for name in self.step_names]

    def edit(self, path, text):
        self.keepup.send(write={path: text})
        return self.settle()

    def refresh(self, **fields):
        self.keepup.send(refresh=True, **fields)
        return self.settle()

    def reuses(self):
        return sum(line.startswith("reused ") for line in self.log)

    def expect_theme(self, theme, revision, *rest):
        for preview in self.previews:
            assert shown(preview) == [*preview.split("."), theme, *rest], (preview, shown(preview))
            assert shown(preview, "revision") == [str(revision)], preview

    def finish(self):
        return self.keepup.finish()


def shown(preview, name="preview.txt"):
    """Lists the words in one of a preview's files."""
    return read(f"out/{preview}/{name}").split()
