#!/bin/sh
# Stops the built program, $PROGRAM, when it can't close its list, since its reader has stalled or
# it's busy. It ends by that signal in about 5 s, with at most one line on standard error.
set -eu
. "$(dirname "$0")/helpers.sh"

fail() {
  echo "find $options, with signal $signal: $1"
  exit 1
}

now() { echo $(($(date +%s%N) / 1000000)); }

# The reader takes one byte, to know that the printing has begun, and then stalls.
check() {
  mkfifo $name.pipe
  env --default-signal "$PROGRAM" find $options > $name.pipe 2> $name.err &
  exec 3< $name.pipe
  head -c 1 <&3 > $name.out
  sleep 0.5
  start=$(now)
  kill -$signal $!
  code=0
  wait $! 2> /dev/null || code=$?
  took=$(($(now) - start))

  [ $code = $((128 + signal)) ] || fail "the exit code is $code"
  [ "$(wc -l < $name.err)" -le 1 ] || fail "it printed: $(cat $name.err)"
  [ $took -le 5300 ] || fail "it took $took ms"
}

# A reader that comes back after 3 s still gets the list's last line.
check_late_reader() {
  mkfifo late.pipe
  "$PROGRAM" find $options > late.pipe 2> /dev/null &
  { head -c 1; sleep 0.5; kill -$signal $!; sleep 3; cat; } < late.pipe > late.out
  tail -n 1 late.out | grep -q '^The list was CUT SHORT' || fail "the list wasn't closed"
}

# A second Ctrl-C ends it at once, and one that was ignored from the start changes nothing.
# The short list is one write, so it can't be closed between its first byte and the pipe's filling.
check_other_interrupts() {
  mkfifo twice.pipe
  env --default-signal "$PROGRAM" find --top 500 -c wordy.csv > twice.pipe 2> twice.err &
  { head -c 1; kill -INT $!; sleep 1; kill -INT $!; sleep 1; cat; } < twice.pipe > twice.out
  if grep -q 'End of list' twice.out || [ -s twice.err ]; then fail "a second one didn't end it"; fi

  mkfifo ignored.pipe
  env --ignore-signal=INT "$PROGRAM" find $options > ignored.pipe &
  { head -c 1; kill -INT $!; sleep 1; cat; } < ignored.pipe > ignored.out
  tail -n 1 ignored.out | grep -q '^End of list' || fail "it wasn't ignored"
}

wordy_catalog > wordy.csv

# A million communities of 5,003 species tie, so it's busy sorting them long after its first line.
{ rivals_catalog 100; species_rows any 5000 peaceful top; } > ties.csv

# They mostly wait, so they run side by side. On one core, any work or write holds up all the rest.
checks= name=0
start_check() {
  name=$((name + 1))
  "$@" &
  checks="$checks $!"
}

for options in '--top 100000' '--top 500 -c wordy.csv' '--top 20000 --max-steps 10000'; do
  for signal in 1 2 15; do start_check check; done
done

options='--top 100000' signal=15
start_check check_late_reader
signal=2
start_check check_other_interrupts

export STET_CORES=1
for options in '--top 100000' '--top 1000000 -c ties.csv'; do start_check check; done

failures=0
for pid in $checks; do wait $pid || failures=$((failures + 1)); done
[ $failures = 0 ]
