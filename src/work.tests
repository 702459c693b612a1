const preview = Preview { screen: "a", language: "en", size: "s", inputs: [] }

fn design_with(paths: [DesignPath]) -> Design {
  Design { revision: 1, files: Map.of(paths, path => (path, design.digest_of(path))) }
}

fn work_for(reads: Str, given: Design) -> Work? {
  plan = project.parse(
    `{"screens": ["a"], "languages": ["en"], "sizes": ["s"], "reads": [], "extension": "txt",`
      + `"steps": [{"name": "draw", "run": "cat"`
      + reads
      + "}]}"
  )
  Work.of(plan.steps[0], preview, given, "/project")
}

// Lists the step's variables, with a dash for each that it doesn't get, and then its files.
fn given_for(reads: Str) -> Text {
  given = design_with(["screens/a", "words/en", "theme/ink", "theme/en/font", "themes"])
  work = work_for(`, "reads": ` + reads, given) else panic("it has a list")
  "{work.screen else "-"}.{work.language else "-"}.{work.size else "-"} {work.files.keys().join(" ")}"
}

test given_for {
  `[]`                                    => "-.-.- "
  `["theme"]`                             => "-.-.- theme/ink theme/en/font"
  `["screens", "notes"]`                  => "-.-.- screens/a"
  `["screens/{screen}"]`                  => "a.-.- screens/a"
  `["theme/{language}", "sizes/{size}"]`  => "-.en.s theme/en/font"
  `["{screen}.{language}.{size}", "the"]` => "a.en.s "
}

expect work_for("", design_with(["theme"])) is none

test "any difference in what a step is given makes it other work, but the files' order doesn't" {
  files = design_with(["a", "b"]).files
  work = Work {
    name: "draw",
    run: "cat",
    project_folder: "/project",
    screen: "a",
    language: none,
    size: none,
    files,
  }

  input = design.digest_of("")
  expect Work { ..work, files: design_with(["b", "a"]).files }.key(input) == work.key(input)

  variants = [
    work,
    Work { ..work, name: "drawc", run: "at" },
    Work { ..work, name: "paint" },
    Work { ..work, run: "cat " },
    Work { ..work, project_folder: "/other" },
    Work { ..work, screen: none },
    Work { ..work, screen: none, language: "a" },
    Work { ..work, screen: none, size: "a" },
    Work { ..work, files: design_with(["a"]).files },
    Work { ..work, files: Map.of_pairs([("a", files["a"]), ("c", files["b"])]) },
    Work { ..work, files: Map.of_pairs([("a", files["b"]), ("b", files["a"])]) },
  ]
  keys = variants.flat_map(variant => [variant.key(input), variant.key(files["a"])])
  expect Set.of(keys).size == 2 * variants.size
}
