#!/bin/sh
# Tests the output and exit codes of the built program, $PROGRAM. It runs in an empty folder.
set -eu
. "$(dirname "$0")/helpers.sh"

expect_exit 0 "$PROGRAM" catalog
mv out built-in.csv
expect_exit 0 "$PROGRAM" catalog --catalog built-in.csv
diff built-in.csv out

expect_exit 2 "$PROGRAM" catalog --catalog missing
expect_text err 'no such file or folder'

if [ -w /dev/full ]; then
  expect_exit 4 sh -c '"$PROGRAM" find > /dev/full'
  expect_text err 'the output is incomplete'
  expect_exit 4 sh -c '"$PROGRAM" --help > /dev/full'
  expect_text err 'the output is incomplete'
fi

# Whatever a command prints, it exits with 4 if that's lost.
for arguments in --help -h help 'help find' 'find --help' 'explain -h' 'catalog --help' \
    find 'find --max-steps 0' 'find -w "Neon Inkdart" -w "Ruby Gulpmaw"' \
    'explain "Neon Inkdart" "Ruby Gulpmaw"' catalog; do
  expect_exit 4 sh -c "\"\$PROGRAM\" $arguments >&-"
  expect_text err 'the output is incomplete'
done

# A long listing is printed by several cores, and here only its start can be written.
expect_exit 4 sh -c 'trap "" XFSZ; ulimit -f 2000; "$PROGRAM" find --top 100000 > listing'
expect_text err 'the output is incomplete'
expect_exit 1 grep 'End of list' listing
"$PROGRAM" find --top 100000 | tail -n 1 > out
expect_text out 'End of list: 100,000 communities.'

{ "$PROGRAM" find --top 100000 || echo $? > code; } | head -n 100000 > listing
expect_text code 141

# A reader that has had enough ends it quietly, whether the listing is short or long.
for top in 500 100000; do
  { sleep 0.2; "$PROGRAM" find --top $top 2> err || echo $? > code-$top; } | true
  expect_text code-$top 141
  diff /dev/null err
done

# Ctrl-C comes once the search is complete, while the listing waits for its reader.
mkfifo pipe
env --default-signal "$PROGRAM" find --top 100000 > pipe &
{ head -c 100000; kill -INT $!; sleep 0.2; cat; } < pipe > listing
expect_exit 130 wait $!
tail -n 1 listing > out
expect_text out 'The list was CUT SHORT'

expect_exit 0 "$PROGRAM" --help
expect_text out usage

easygoing_catalog > easygoing.csv

expect_exit 3 "$PROGRAM" find --catalog easygoing.csv --time-limit 2s
expect_text out 'Search CUT SHORT by the time limit'
expect_text out '10. 203 species'
expect_text out 'Not listed: at least'

expect_exit 3 "$PROGRAM" find --catalog easygoing.csv --max-steps 100000
expect_text out 'Search CUT SHORT by the step limit after 100,000 steps.'
mv out first-run
expect_exit 3 "$PROGRAM" find --catalog easygoing.csv --max-steps 100000
diff first-run out

expect_exit 3 timeout --preserve-status --signal INT 3 "$PROGRAM" find --catalog easygoing.csv
expect_text out 'Search CUT SHORT by Ctrl-C'
expect_text out '10. 203 species'

expect_exit 3 timeout --preserve-status 1 "$PROGRAM" find --catalog easygoing.csv
expect_text out 'Search CUT SHORT by a signal'
expect_text out '10. 203 species'

# The signal that stopped the search doesn't stop a long list as well.
for signal in HUP INT TERM; do
  expect_exit 3 timeout --preserve-status --signal $signal 1 \
    "$PROGRAM" find --catalog easygoing.csv --top 2000
  expect_text out '2000. 203 species'
  sed -n '1p;$p' out > ends
  expect_text ends 'Search CUT SHORT by '
  expect_text ends 'Let it run longer, or narrow the search with --with.'
done

# Under nohup, a hangup isn't a request to stop.
expect_exit 3 timeout --preserve-status --signal HUP 1 \
  nohup "$PROGRAM" find --catalog easygoing.csv --time-limit 2s
expect_text out 'Search CUT SHORT by the time limit'

# If this were searched, it would take hundreds of megabytes for each second.
expect_exit 2 "$PROGRAM" find --catalog easygoing.csv --top 1000000000 --max-steps 1000
expect_text err 'must be at most 1,000,000'
diff /dev/null out

# There are just over a million communities.
rivals_catalog 101 > rivals.csv
"$PROGRAM" find --catalog rivals.csv --top 1000000 | tail -n 6 > out
expect_text out '1000000. 3 species'
expect_text out '30,301 more communities of 3 species. Narrow the search with --with to see others.'
expect_text out 'End of list: 1,000,000 communities.'
