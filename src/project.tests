const sample = `
  {
    "screens": ["apply", "offer"], "languages": ["en", "de"], "sizes": ["small", "large"],
    "reads": ["screens/{screen}", "words/{language}.txt", "sizes/{size}", "theme"],
    "screen_reads": {"offer": ["parts/rates.{language}"]},
    "steps": [{"name": "wording", "run": "cat"}], "extension": "svg"
  }
  `

fn names_affected_by(path: DesignPath) -> Text {
  previews = parse(sample).previews()
  affected(previews, [path]).map(at => previews[at].name()).join(" ")
}

test names_affected_by {
  "screens/apply"  => "apply.en.small apply.en.large apply.de.small apply.de.large"
  "words/de.txt"   => "apply.de.small apply.de.large offer.de.small offer.de.large"
  "sizes/large"    => "apply.en.large apply.de.large offer.en.large offer.de.large"
  "parts/rates.en" => "offer.en.small offer.en.large"
  "screens/apply2" => ""
  "screens"        => ""
  "notes"          => ""
}

test "a folder stands for everything below it" {
  previews = parse(sample).previews()
  expect affected(previews, ["theme/icons/lock.svg"]).size == 8
  expect affected(previews, ["themes/dark"]).size == 0
}

test "a mistake in the project is refused" {
  (right, wrong) = each(
    (`"apply", "offer"`, `"offer", "offer"`),
    (`"en", "de"`, ""),
    (`"small"`, `"../small"`),
    (`"small"`, `"5.5"`),
    (`"theme"`, `"../theme"`),
    (`"theme"`, `"/theme"`),
    (`{size}`, `{phone}`),
    (`{"offer":`, `{"ofer":`),
    (`{"name": "wording", "run": "cat"}`, ""),
    (`"cat"`, `"c\u0000t"`),
    (`"cat"`, `"cat", "reads": ["../theme"]`),
    (`"cat"`, `"cat", "reads": ["{revision}"]`),
    (`"cat"`, `"cat", "reads": "theme"`),
    (`"screen_reads"`, `"screen_read"`),
  )
  expect parse(sample.replace(right, wrong)) fails json.Error { .. }
}
