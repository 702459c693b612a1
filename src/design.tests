table File | path: DesignPath {
  screen   | "screens/apply"
  other    | "screens/apply2"
  color    | "theme/color"
  icon     | "theme/icons/lock"
}

type Contents = first | second

test "an edit affects a preview just when it changes what the chain would be given" (
  edits: List<List<(File, Contents?)>>,
) {
  inputs: List<Text> = ["screens/apply", "theme"]
  preview = Preview { screen: "apply", language: "en", size: "small", inputs }
  var design = Design {}
  for files in edits {
    var changes = Map<DesignPath, Digest?>()
    for (file, contents) in files {
      changes[file.path] = contents.map(text => digest_of(text.name))
    }

    before = design.files_for(preview)
    changed = design.revise(changes)
    expect project.affected([preview], changed).is_empty() == (design.files_for(preview) == before)
    expect not design.files_for(preview).has("screens/apply2")
  }

  expect design.revision == edits.size
}
