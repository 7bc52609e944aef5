#!/bin/sh
# Sends signals to the built program, $PROGRAM, while it's printing and while it's searching.
# stalled.sh has the cases where it can't close its list.
set -eu
. "$(dirname "$0")/helpers.sh"

mkfifo pipe

fail() {
  echo "find $options, with signal $signal after $bytes bytes: $1"
  exit 1
}

# Whatever the signal and whenever it comes, the output is either all there, or is whole communities
# and a last line that says how many. The program can't finish before the signal comes, since more
# is left than a pipe's 1 MiB.
check() {
  env --default-signal "$PROGRAM" find $options > pipe &
  { head -c "$bytes"; kill "-$signal" $!; sleep 0.1; cat; } < pipe > out
  code=0
  wait $! 2> /dev/null || code=$?
  [ "$code" = $((128 + signal)) ] || fail "the exit code is $code"
  cmp -s out whole && return

  listed=$(grep -c ' species in ' out || true)
  total=$(grep -c ' species in ' whole)
  notice="The list was CUT SHORT after $listed of $total communities."
  [ "$(tail -n 1 out | tr -d ,)" = "$notice" ] || fail "it ends with: $(tail -n 1 out)"

  sed "/^$((listed + 1))\. /,\$d" whole > expected
  sed '$d' out | cmp -s - expected || fail "it isn't the start of the whole list"
}

wordy_catalog > wordy.csv

# These are a short list, a long one, a long one from a search that's cut short, and a brief one.
for options in '--top 500 -c wordy.csv' '--top 20000' '--top 20000 --max-steps 10000' \
    '--top 20000 --brief'; do
  "$PROGRAM" find $options > whole || [ $? = 3 ]
  size=$(wc -c < whole)
  for signal in 1 2 15; do
    for bytes in 1 $((size / 2)) $((size - 1500000)); do check; done
  done
done

# Ctrl-C comes once the search is complete, while the listing waits for its reader.
env --default-signal "$PROGRAM" find --top 100000 > pipe &
{ head -c 100000; kill -INT $!; sleep 0.2; cat; } < pipe > listing
expect_exit 130 wait $!
tail -n 1 listing > out
expect_text out 'The list was CUT SHORT'

# This search would take far longer than the signals below take to come.
easygoing_catalog > easygoing.csv

expect_exit 3 timeout --preserve-status --signal INT 3 "$PROGRAM" find --catalog easygoing.csv
expect_text out 'Search CUT SHORT by Ctrl-C'
expect_text out '10. 203 species'

expect_exit 3 timeout --preserve-status 1 "$PROGRAM" find --catalog easygoing.csv
expect_text out 'Search CUT SHORT by a signal'
expect_text out '10. 203 species'

# The signal that stopped the search doesn't stop a long list as well.
for signal in HUP INT TERM; do
  expect_exit 3 timeout --preserve-status --signal $signal 1 \
    "$PROGRAM" find --catalog easygoing.csv --top 2000
  expect_text out '2000. 203 species'
  sed -n '1p;$p' out > ends
  expect_text ends 'Search CUT SHORT by '
  expect_text ends 'Let it run longer, or narrow the search with --with.'
done

# Under nohup, a hangup isn't a request to stop.
expect_exit 3 timeout --preserve-status --signal HUP 1 \
  nohup "$PROGRAM" find --catalog easygoing.csv --time-limit 2s
expect_text out 'Search CUT SHORT by the time limit'
