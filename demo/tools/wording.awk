# Reads a language's words and then a screen, and prints each of the screen's parts in that language.
function translate(kind, key) {
  if (!(key in words)) { print "there's no wording for " key > "/dev/stderr"; exit 1 }
  print kind, words[key]
}

FILENAME == ARGV[1] { words[$1] = substr($0, length($1) + 2); next }

$1 == "include" {
  part = $2
  while ((status = (getline < part)) > 0) translate($1, $2)
  if (status < 0) { print part " can't be read" > "/dev/stderr"; exit 1 }
  next
}

NF { translate($1, $2) }
