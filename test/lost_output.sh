#!/bin/sh
# Runs the built program, $PROGRAM, when its output can't be written or its reader goes away.
set -eu
. "$(dirname "$0")/helpers.sh"

if [ -w /dev/full ]; then
  expect_exit 4 sh -c '"$PROGRAM" find > /dev/full'
  expect_text err 'the output is incomplete'
  expect_exit 4 sh -c '"$PROGRAM" --help > /dev/full'
  expect_text err 'the output is incomplete'
fi

# Whatever a command prints, it exits with 4 if that's lost.
for arguments in --help -h help 'help find' 'find --help' 'explain -h' 'catalog --help' \
    find 'find --max-steps 0' 'find -w "Neon Inkdart" -w "Ruby Gulpmaw"' \
    'explain "Neon Inkdart" "Ruby Gulpmaw"' catalog; do
  expect_exit 4 sh -c "\"\$PROGRAM\" $arguments >&-"
  expect_text err 'the output is incomplete'
done

# A long listing is printed by several cores, and here only its start can be written.
expect_exit 4 sh -c 'trap "" XFSZ; ulimit -f 2000; "$PROGRAM" find --top 100000 > listing'
expect_text err 'the output is incomplete'
expect_exit 1 grep 'End of list' listing
"$PROGRAM" find --top 100000 | tail -n 1 > out
expect_text out 'End of list: 100,000 communities.'

{ "$PROGRAM" find --top 100000 || echo $? > code; } | head -n 100000 > listing
expect_text code 141

# A reader that has had enough ends it quietly, whether the listing is short or long.
for top in 500 100000; do
  { sleep 0.2; "$PROGRAM" find --top $top 2> err || echo $? > code-$top; } | true
  expect_text code-$top 141
  diff /dev/null err
done
