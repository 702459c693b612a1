# Reads a phone's size and then the parts, wraps their text, and prints each line with its position.
function wrap(kind, font_size,    line, i) {
  for (i = 2; i <= NF; i++) {
    if (line != "" && length(line " " $i) * font_size * 0.6 > width - 48) {
      print kind, y += font_size * 1.4, line
      line = ""
    }
    line = (line == "") ? $i : line " " $i
  }
  print kind, y += font_size * 1.4, line
  y += 16
}

FILENAME == ARGV[1] { width = $1; height = $2; y = 40; print "phone", width, height; next }
$1 == "title" { wrap("title", 26) }
$1 == "text" { wrap("text", 15) }
$1 == "field" { print "field", y + 8, substr($0, 7); y += 68 }
$1 == "button" { print "button", height - 80, substr($0, 8) }
