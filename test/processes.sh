#!/bin/sh
# Tests the built program, $PROGRAM, with real pipes, processes and signals, in an empty folder.
set -eu

# wait_for TEST...: waits up to twenty seconds for the test to pass.
wait_for() {
  for _ in $(seq 400); do
    if "$@"; then return; fi
    sleep 0.05
  done
  echo "still not true: $*"
  cat log
  exit 1
}

# A stubborn step ignores SIGTERM, and leaves a daemon in a session of its own.
cat > step <<'END'
case $(cat mode) in
  stubborn)
    trap '' TERM
    setsid sleep 300 &
    echo "$$ $!" > "$PREVIEW_PROJECT/pids.new"
    mv "$PREVIEW_PROJECT/pids.new" "$PREVIEW_PROJECT/pids"
    sleep 300 ;;
  daemon) setsid sleep 300 & echo "$!" > "$PREVIEW_PROJECT/pids"; echo left ;;
  scribble) echo scribbled > logo; cat logo ;;
  crash) echo '<b>oops</b>' >&2; kill -KILL $$ ;;
  *) cat logo ;;
esac
END
cat > project.json <<'END'
{"screens": ["a"], "languages": ["en"], "sizes": ["s"], "reads": ["mode", "logo"], "extension": "png",
 "steps": [{"name": "draw", "run": ". \"$PREVIEW_PROJECT/step\""}, {"name": "copy", "run": "cat"}]}
END
mkdir design
echo plain > design/mode
head -c 20000000 /dev/urandom > design/logo

# The program opens the pipe for writing too, so that it outlasts each editor that writes to it.
mkfifo edits
start() {
  : > log
  "$PROGRAM" project.json out --max-stale 1h --nearly-done 100 "$@" <> edits > log &
  keepup=$!
}
trap 'kill $keepup 2> /dev/null || true' EXIT

set_mode() { echo "{\"write\": {\"mode\": \"$1\"}}" > edits; }
settle_at() { wait_for grep -qx "settled at revision $1" log; }
start_stubborn() { rm -f pids; set_mode stubborn; wait_for test -e pids; }
are_gone() { for pid in $(cat pids); do if test -e "/proc/$pid"; then return 1; fi; done; }

start --import design
settle_at 1
cmp design/logo out/a.en.s/preview.png

# A canceled chain has gone, with all that it started, by the time the next one ends.
start_stubborn
set_mode scribble
settle_at 3
grep -qx 'canceled a.en.s 2' log
are_gone

# What a chain did to its files doesn't reach the next one.
set_mode plain
settle_at 4
cmp design/logo out/a.en.s/preview.png

set_mode daemon
settle_at 5
are_gone
grep -qx left out/a.en.s/preview.png

set_mode crash
settle_at 6
grep -qx 'draw was killed by signal 9' out/a.en.s/error.txt
grep -q '&lt;b&gt;oops' out/index.html

# SIGTERM stops the chains, and shows no error for them.
start_stubborn
kill -TERM $keepup
status=0
wait $keepup || status=$?
test $status = 143
are_gone
test "$(cat out/a.en.s/revision)" = 6
test ! -e out/.keepup/work

# Even SIGKILL leaves nothing running, and the next run carries on.
rm pids
start
wait_for test -e pids
kill -KILL $keepup
wait $keepup || true
wait_for are_gone

"$PROGRAM" project.json out --timeout 200ms < /dev/null > log || true
grep -qx 'draw took longer than 200ms' out/a.en.s/error.txt

# Once the earlier results have had their five seconds, a run leaves only the one that it replaces.
sleep 5
echo '{"write": {"mode": ""}, "write_base64": {"logo": "AP8="}}' | "$PROGRAM" project.json out > log
printf '\000\377' | cmp - out/a.en.s/preview.png
test "$(cd out/revisions; echo *)" = 'a.en.s.11 a.en.s.9'
