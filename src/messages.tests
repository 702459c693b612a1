const screens: List<project.Name> = ["apply", "offer"]

test "a line may only select a screen" {
  expect parse(`{"select": "offer"}`, screens) == Message { select: "offer", change: none }
}

test "one line may write text, write bytes, remove a file and select" {
  line = `{"write":{"a/b":"é"},"write_base64":{"c":"AP8="},"remove":["d"],"select":"apply"}`
  var change: Edit = Map()
  change["a/b"] = copy "é".bytes
  change["c"] = some([0, 255])
  change["d"] = none
  expect parse(line, screens) == Message { select: "apply", change }
}

test "a refresh is true or false, and false is the same as leaving it out" {
  expect parse(`{"refresh": true}`, screens)
    == Message { select: none, change: none, is_refresh: true }
  expect parse(`{"refresh": false}`, screens) == parse("\{}", screens)
  value = each(`"yes"`, `"true"`, "null", "0", "1", "[true]", `{}`, `true, "refresh": false`)
  expect parse(`{"refresh": VALUE}`.replace("VALUE", value), screens) fails Refusal.malformed(_)
}

test "a path can't lead out of the design" {
  path = each("", "/etc/passwd", "../a", "a/../../b", "a//b", "a/", "./a", `a\u0000`)
  line = each(`{"write":{"PATH":""}}`, `{"write_base64":{"PATH":""}}`, `{"remove":["PATH"]}`)
  expect parse(line.replace("PATH", path), screens) fails Refusal.malformed(_)
}

test "a line that's cut short, misspelled or ambiguous is refused" {
  expect parse(`{"write":{"a":"te`, screens) fails Refusal.malformed(_)
  expect parse(`{"wirte":{"a":"b"}}`, screens) fails Refusal.malformed(_)
  expect parse(`{"write":{"a":"b","a":"c"}}`, screens) fails Refusal.malformed(_)
  expect parse(`{"write":{"a":"b"},"remove":["a"]}`, screens) fails Refusal.repeated_path("a")
  expect parse(`{"write":{"a":"b"},"select":"x"}`, screens) fails Refusal.unknown_screen("x")
}

fn removing(path: Str) -> Text { `{"remove":["PATH"]}`.replace("PATH", path) }

test "a path that's too deep or has too long a name is refused" {
  (longest, more) = each(("a/".repeat(63) + "a", "/a"), ("a".repeat(255), "a"))
  expect parse(removing(longest), screens).change is not none
  expect parse(removing(longest + more), screens) fails Refusal.malformed(_)
}
