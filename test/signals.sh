#!/bin/sh
# Stops the built program, $PROGRAM, while it's printing. Whatever the signal and whenever it comes,
# the output is either all there, or is whole communities and a last line that says how many.
set -eu
. "$(dirname "$0")/helpers.sh"

mkfifo pipe

fail() {
  echo "find $options, with signal $signal after $bytes bytes: $1"
  exit 1
}

# The program can't finish before the signal comes, since more is left than a pipe's 1 MiB.
check() {
  env --default-signal "$PROGRAM" find $options > pipe &
  { head -c "$bytes"; kill "-$signal" $!; sleep 0.1; cat; } < pipe > out
  code=0
  wait $! 2> /dev/null || code=$?
  [ "$code" = $((128 + signal)) ] || fail "the exit code is $code"
  cmp -s out whole && return

  listed=$(grep -c ' species in ' out || true)
  total=$(grep -c ' species in ' whole)
  notice="The list was CUT SHORT after $listed of $total communities."
  [ "$(tail -n 1 out | tr -d ,)" = "$notice" ] || fail "it ends with: $(tail -n 1 out)"

  sed "/^$((listed + 1))\. /,\$d" whole > expected
  sed '$d' out | cmp -s - expected || fail "it isn't the start of the whole list"
}

wordy_catalog > wordy.csv

# These are a short list, a long one, a long one from a search that's cut short, and a brief one.
for options in '--top 500 -c wordy.csv' '--top 20000' '--top 20000 --max-steps 10000' \
    '--top 20000 --brief'; do
  "$PROGRAM" find $options > whole || [ $? = 3 ]
  size=$(wc -c < whole)
  for signal in 1 2 15; do
    for bytes in 1 $((size / 2)) $((size - 1500000)); do check; done
  done
done
