// What a reusable step is given. Its output depends on nothing else, apart from its input.
import json { Json }
import ./design { Design, Digest }
import ./project { DesignPath, Name, Preview, Step }

// A step is run from this record alone, so it's told nothing that isn't here.
pub data Work {
  name: Name,
  run: Text,
  project_folder: Text,
  screen: Name?,
  language: Name?,
  size: Name?,
  files: Map<DesignPath, Digest>,
}

Work is Json

// Returns none for a step that has no `reads`. `given` has the files that the preview reads.
pub fn Work.of(step: Step, preview: Preview, given: Design, project_folder: Str) -> Work? {
  claim (result is none) == (step.reads is none)

  // It has just those of its preview's files that its own list also covers.
  claim if result is some(work) and step.reads is some(reads) {
    every path: DesignPath {
      work.files.get(path)
        == if preview.with_reads(reads).depends_on(path) { given.files.get(path) } else { none }
    }
  }

  reads = try step.reads
  Work {
    name: step.name,
    run: step.run,
    project_folder,
    screen: if_named(reads, `{screen}`, preview.screen),
    language: if_named(reads, `{language}`, preview.language),
    size: if_named(reads, `{size}`, preview.size),
    files: given.files_for(preview.with_reads(reads)),
  }
}

fn if_named(reads: [project.Template], placeholder: Str, value: Name) -> Name? {
  if reads.any(template => template.contains(placeholder)) { value } else { none }
}

// Two runs have the same key just when they're the same work. The order of a design's files depends
// on how it was edited, so that's left out.
pub fn Work.key(self, input: Digest) -> Digest {
  in_order = Map.of_pairs(@files.map((path, digest) => (path, digest)).sorted())
  design.digest_of(input + json.encode(Work { ..self, files: in_order }))
}
