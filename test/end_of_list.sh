#!/bin/sh
# Stops the output of the built program, $PROGRAM, in ways that leave it no chance to say so. Only a
# whole list has "End of list", which is its last line and counts the communities above it.
set -eu
. "$(dirname "$0")/helpers.sh"

mkfifo pipe

fail() {
  echo "find --top $top: $1"
  exit 1
}

expect_part() {
  [ "$code" = "$1" ] || fail "$2, the exit code is $code"
  head -c "$(wc -c < out)" whole | cmp -s - out || fail "$2, it isn't the start of the whole list"
  if grep -q 'End of list' out; then fail "$2, it passes for the whole list"; fi
}

wordy_catalog > wordy.csv

for top in 500 3000; do
  set -- "$PROGRAM" find --catalog wordy.csv --top $top
  "$@" > whole
  size=$(wc -c < whole)
  last="End of list: $(grep -c ' species in ' whole) communities."
  [ "$(tail -n 1 whole | tr -d ,)" = "$last" ] || fail "it ends with: $(tail -n 1 whole)"

  # A block has 512 bytes.
  for blocks in 1 $((size / 1024)) $((size / 512 - 1)); do
    code=0
    (trap '' XFSZ; ulimit -f $blocks; exec "$@" > out 2> /dev/null) || code=$?
    expect_part 4 "with room for $blocks blocks"
  done

  for bytes in 1 $((size / 2)) $((size - 1500000)); do
    "$@" > pipe &
    { head -c $bytes; kill -KILL $!; sleep 0.1; cat; } < pipe > out
    code=0
    wait $! 2> /dev/null || code=$?
    expect_part 137 "killed after $bytes bytes"
  done
done
