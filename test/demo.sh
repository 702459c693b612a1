#!/bin/sh
# Runs the demo through the built program, $PROGRAM, in an empty folder.
set -eu
demo=$(dirname "$0")/../demo

"$demo/designer.sh" | head -n 9 |
  "$PROGRAM" "$demo/project.json" previews --import "$demo/design" --max-stale 1s > log
test "$(grep -l 'hsl(234,' previews/*/preview.svg | wc -l)" = 12
test "$(cat previews/*/revision | sort -u)" = 9
grep -q 'Angebot annehmen' previews/offer.de.small/preview.svg
grep -q '12 of 12 previews are up to date' previews/index.html
test "$(grep -c '^reused .* 9 layout$' log)" = 12

status=0
echo '{"write": {"parts/terms": "text fees"}}' | "$PROGRAM" "$demo/project.json" previews > log || status=$?
test $status = 1
test "$(ls previews/*/error.txt | wc -l)" = 6
grep -q "no wording for fees" previews/offer.es.large/error.txt
grep -q 'hsl(234,' previews/apply.en.small/preview.svg

# Only the previews that showed the error have to run anything.
echo '{"write": {"parts/terms": "text accept"}}' |
  "$PROGRAM" "$demo/project.json" previews --warm > log
test "$(grep -c '^reused apply.* drawing$' log)" = 6
