# Reads the theme and then the positioned lines, and draws them as SVG.
function label(x, y, attributes,    text) {
  text = substr($0, length($1 $2) + 3)
  gsub(/&/, "\\&amp;", text)
  gsub(/</, "\\&lt;", text)
  printf "<text x='%d' y='%d' %s>%s</text>\n", x, y, attributes, text
}

function box(y, attributes) {
  printf "<rect x='24' y='%d' width='%d' height='52' rx='10' %s/>\n", y, width - 48, attributes
}

FILENAME == ARGV[1] { color[$1] = $2; next }

$1 == "phone" {
  width = $2
  printf "<svg xmlns='http://www.w3.org/2000/svg' width='%d' height='%d' viewBox='0 0 %d %d'", $2 / 2, $3 / 2, $2, $3
  printf " font-family='sans-serif' font-size='15' fill='%s'>\n", color["ink"]
  printf "<rect width='100%%' height='100%%' fill='%s'/>\n", color["paper"]
  printf "<rect width='100%%' height='24' fill='%s'/>\n", color["brand"]
}

$1 == "title" { label(24, $2, "font-size='26' font-weight='bold'") }
$1 == "text" { label(24, $2, "") }
$1 == "field" { box($2, "fill='none' stroke='#b6bdc9'"); label(40, $2 + 31, "") }

$1 == "button" {
  box($2, "fill='" color["brand"] "'")
  label(width / 2, $2 + 31, "fill='white' font-weight='bold' text-anchor='middle'")
}

END { print "</svg>" }
