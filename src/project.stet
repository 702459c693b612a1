// The project file: which previews there are, what each one reads, and the chain that builds them.
import json { Json }

// Three names and a revision, joined by dots, have to fit in one file name.
pub type Name = Text where is_name(it), "must be 1 to 64 letters, digits, - or _"

// The path of a file or a folder within the design.
pub type DesignPath = Text
  where is_design_path(it),
    "must be a relative path with no . or .. in it, of up to 64 names of up to 255 bytes"

// Making and removing a workspace that's thousands of folders deep would hold up every preview for
// minutes.
const max_path_depth = 64
const max_file_name_bytes = 255  // Linux allows no more.

type Names = List<Name> where are_distinct(it), "must list at least one name, and none twice"
pub type Steps = List<Step> where it.size > 0, "must list at least one step"

type ShellLine = Text where not it.has(0), "can't hold a NUL"

// A step with its own `reads` is reusable: its output depends only on what it's given.
pub data Step { name: Name, run: ShellLine, reads: List<Template>? = none }

pub data Project {
  screens: Names,
  languages: Names,
  sizes: Names,
  reads: List<Template>,
  screen_reads: Map<Name, List<Template>> = Map(),
  steps: Steps,
  extension: Name,
} where screen_reads.all((screen, _) => screens.has(screen)), "screen_reads names an unknown screen"

pub Project is Json

// A path in which {screen}, {language} and {size} stand for a preview's own.
pub type Template = Text
  where is_template(it),
    "must be a relative path, whose only placeholders are \{screen}, \{language} and \{size}"

// One screen, in one language, at one phone size.
pub data Preview { screen: Name, language: Name, size: Name, inputs: List<Text> }

const name_bytes = ascii_set_where(c => c is 'a'..='z' | 'A'..='Z' | '0'..='9' | '-' | '_')

fn is_name(text: Str) -> Bool {
  1 <= text.size <= 64 and text.bytes.all(byte => name_bytes.has(byte))
}

fn are_distinct(names: [Name]) -> Bool { names.size > 0 and Set.of(names).size == names.size }

fn is_design_path(text: Str) -> Bool {
  text.split('/').count() <= max_path_depth and text.split('/').all(name => is_file_name(name))
}

fn is_file_name(name: Str) -> Bool {
  1 <= name.size <= max_file_name_bytes and not name.has(0) and name != "." and name != ".."
}

fn is_template(text: Str) -> Bool {
  path = fill_in(text, "screen", "language", "size")
  is_design_path(path) and not path.has('{') and not path.has('}')
}

fn fill_in(template: Str, screen: Str, language: Str, size: Str) -> Text {
  template.replace(`{screen}`, screen).replace(`{language}`, language).replace(`{size}`, size)
}

pub fn parse(text: [u8]) -> Project { json.decode_strict<Project>(text) }

pub fn Project.per_screen(self) -> Int { @languages.size * @sizes.size }

// Lists the previews screen by screen. Other modules know a preview by its position in this list.
pub fn Project.previews(self) -> List<Preview> {
  claim result.size == @screens.size * @per_screen()

  // The schedule goes by this to tell which previews are the selected screen's.
  claim every at, preview in result { preview.screen == @screens[at / @per_screen()] }

  var previews = List<Preview>()
  for position, screen in @screens {
    invariant previews.size == position * @per_screen()

    spec earlier = previews
    var templates = copy @reads
    if @screen_reads.get(screen) is some(more) { templates.extend(more) }
    for row, language in @languages {
      invariant previews.size == earlier.size + row * @sizes.size
      invariant earlier.is_prefix_of(previews)
        and every at in earlier.size..previews.size { previews[at].screen == screen }

      for size in @sizes {
        inputs = templates.map(template => fill_in(template, screen, language, size))
        previews.push(Preview { screen, language, size, inputs })
      }
    }
  }

  previews
}

pub fn Preview.name(self) -> Text { "{@screen}.{@language}.{@size}" }

// The preview as a reusable step sees it, with that step's list in place of the project's.
pub fn Preview.with_reads(self, reads: [Template]) -> Preview {
  Preview { ..self, inputs: reads.map(template => fill_in(template, @screen, @language, @size)) }
}

// Says that a path is somewhere inside a folder, going by whole names.
pub spec fn is_below(path: [u8], folder: [u8]) -> Bool { (folder + ['/']).is_prefix_of(path) }

pub fn folders_above(path: Str) -> List<Str> {
  claim every folder: Text { result.has(folder) == is_below(path, folder) }

  var folders = List<Str>()
  for at, byte in path.bytes {
    if byte == '/' { folders.push(path[..at]) }
  }

  folders
}

// What it means for a preview to read a file: the file is one of its inputs, or is in a folder that
// is. The claims use this and the code doesn't, so that one slip can't change both.
pub spec fn Preview.depends_on(self, path: [u8]) -> Bool {
  any input in @inputs { path == input.bytes or is_below(path, input) }
}

// This one test decides both which files a chain is given and which edits affect its preview, so a
// chain can't be given a file whose edits it would miss.
pub fn Preview.reads(self, path: Str) -> Bool {
  claim result == @depends_on(path)

  @inputs.any(input => is_at_or_below(path, input))
}

fn is_at_or_below(path: Str, input: Str) -> Bool {
  path.starts_with(input) and (path.size == input.size or path[input.size] == '/')
}

// Returns the positions of the previews that read any of these files.
pub fn affected(previews: [Preview], changed: [DesignPath]) -> List<Size> {
  claim every at in result { at < previews.size }
  claim every at in 0..previews.size {
    result.has(at) == any path in changed { previews[at].depends_on(path) }
  }

  var found = List<Size>()
  for at, preview in previews {
    if changed.any(path => preview.reads(path)) { found.push(at) }
  }

  found
}
