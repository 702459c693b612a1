// Draws index.html, which shows every preview with its revision and how far behind it is.
import markup
import ./design { Revision }
import ./gallery { Gallery }
import ./progress { Progress }
import ./project { Preview }
import ./schedule { Schedule }

const style: Html = embed "style.html"

const image_extensions: List<Text> = ["svg", "png", "jpg", "jpeg", "gif", "webp", "avif"]

// A live page reloads itself. The last one that a run writes doesn't.
pub fn draw(previews: [Preview], plan: Schedule, shown: Gallery, is_live: Bool) -> Html {
  var sections = List<Html>(), up_to_date = 0
  for first in 0..previews.size by plan.per_screen {
    var cards = List<Html>()
    for at in first..first + plan.per_screen {
      cards.push(card(previews[at], plan.previews[at], shown, is_live))
      if is_current(previews[at], plan.previews[at], shown) { up_to_date += 1 }
    }

    is_selected = plan.is_selected(first)
    mark: Html = if is_selected { " <small>selected</small>" } else { "" }
    section: Html = "<h2>{previews[first].screen}{mark}</h2>\n<section>\n{cards}</section>\n"
    sections.insert(if is_selected { 0 } else { sections.size }, section)
  }

  reload: Html = if is_live { "<meta http-equiv='refresh' content='1'>" } else { "" }
  ending = if is_live { "" } else { " keepup has stopped." }
  """
    <!doctype html>
    <html lang="en"><meta charset="utf-8">{reload}<title>Previews</title>
    {style}
    <h1>Revision {plan.latest}</h1>
    <p>{up_to_date} of {previews.size} previews are up to date.{ending}</p>
    {sections}
    """
}

// This asks the gallery, since the schedule also counts a result that keepup then failed to show.
fn is_current(preview: Preview, state: Progress, shown: Gallery) -> Bool {
  shown.revision_of(preview.name()) >= state.wanted
}

fn card(preview: Preview, state: Progress, shown: Gallery, is_live: Bool) -> Html {
  name = preview.name()
  var body: Html = "<pre class='empty'>Not built yet</pre>", label = ""
  if shown.exhibit(name) is some(exhibit) {
    label = "revision {exhibit.revision}, "
    body = match exhibit.outcome {
      :built(file) => picture(name, exhibit.revision, file)
      :failed(message) => "<pre class='error'>{message}</pre>"
    }
  }

  is_up_to_date = is_current(preview, state, shown)
  kind = if is_up_to_date { "current" } else { "stale" }
  status = if is_up_to_date { "up to date" } else { stale_status(state, is_live) }
  caption: Html = "<b>{preview.language} · {preview.size}</b><span>{label}{status}</span>"
  "<figure class='{kind}'><figcaption>{caption}</figcaption>{body}</figure>\n"
}

// The address names the revision and doesn't go through the preview's link, so the picture always
// matches the label beside it.
fn picture(name: Str, revision: Revision, file: Str) -> Html {
  // As a Url the path keeps its slashes, which would be escaped in plain text.
  folder = Url.inside("./", "./{gallery.result_path(name, revision)}")
    else panic("a preview's name has nothing that needs escaping")
  if image_extensions.any(extension => file.lower_ascii().ends_with(".{extension}")) {
    "<img alt='{name}' src='{folder}/{file}'>"
  } else {
    "<iframe title='{name}' sandbox src='{folder}/{file}'></iframe>"
  }
}

fn stale_status(state: Progress, is_live: Bool) -> Text {
  if not is_live { return "out of date" }
  if state.chain is some(chain) and not chain.is_canceled {
    "building {chain.revision}"
  } else {
    "waiting"
  }
}
