#!/bin/sh
# Gives the built program, $PROGRAM, a line of 5,000 bytes at a real terminal, and through a pipe.
set -eu

fail() { echo "$1"; exit 1; }
warnings() { grep -c 'its end may be lost.*--tip' out || true; }
at_terminal() { timeout 30 script -qec "'$PROGRAM' --scraps 0 $1 > out" /dev/null > echoed; }

line=$(seq -s' ' 1000 1999)

printf '%s\n' /paste "$line" /done "/paste $line" "$line" /cart /quit > typed
"$PROGRAM" --scraps 0 < typed > out
[ "$(warnings)" = 0 ] && [ "$(grep -c ": $line\$" out)" = 1 ] || fail "a piped line wasn't whole"

if ! script --version > /dev/null 2>&1; then
  echo "it needs util-linux's script, for a terminal" > "$SKIP_FILE"
  exit 0
fi

at_terminal '' < typed
[ "$(warnings)" = 3 ] || fail "a line lost its end without warning"

printf '%s\n\004/quit\n' "$line" | at_terminal '--tip /dev/stdin'
[ "$(warnings)" = 1 ] || fail "a line that was tipped in from the terminal lost its end without warning"
