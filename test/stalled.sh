#!/bin/sh
# Stops the built program, $PROGRAM, when it can't close its list. It ends by that signal within 5 s,
# with at most one line on standard error.
set -eu

fail() {
  echo "find $options, with signal $signal: $1"
  exit 1
}

now() { echo $(($(date +%s%N) / 1000000)); }

# The reader takes one byte, to know that the printing has begun, and then stalls.
check() {
  mkfifo $name.pipe
  env --default-signal "$PROGRAM" find $options > $name.pipe 2> $name.err &
  exec 3< $name.pipe
  head -c 1 <&3 > $name.out
  sleep 0.5
  start=$(now)
  kill -$signal $!
  code=0
  wait $! 2> /dev/null || code=$?
  took=$(($(now) - start))

  [ $code = $((128 + signal)) ] || fail "the exit code is $code"
  [ "$(wc -l < $name.err)" -le 1 ] || fail "it printed: $(cat $name.err)"
  [ $took -le 5300 ] || fail "it took $took ms"
}

name=pager options='--top 100000' signal=2
check
