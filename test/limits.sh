#!/bin/sh
# Runs the built program, $PROGRAM, up to its limits on time, steps and --top.
set -eu
. "$(dirname "$0")/helpers.sh"

easygoing_catalog > easygoing.csv

expect_exit 3 "$PROGRAM" find --catalog easygoing.csv --time-limit 2s
expect_text out 'Search CUT SHORT by the time limit'
expect_text out '10. 203 species'
expect_text out 'Not listed: at least'

expect_exit 3 "$PROGRAM" find --catalog easygoing.csv --max-steps 100000
expect_text out 'Search CUT SHORT by the step limit after 100,000 steps.'
mv out first-run
expect_exit 3 "$PROGRAM" find --catalog easygoing.csv --max-steps 100000
diff first-run out

# If this were searched, it would take hundreds of megabytes for each second.
expect_exit 2 "$PROGRAM" find --catalog easygoing.csv --top 1000000000 --max-steps 1000
expect_text err 'must be at most 1,000,000'
diff /dev/null out

# There are just over a million communities.
rivals_catalog 101 > rivals.csv
"$PROGRAM" find --catalog rivals.csv --top 1000000 | tail -n 6 > out
expect_text out '1000000. 3 species'
expect_text out '30,301 more communities of 3 species. Narrow the search with --with to see others.'
expect_text out 'End of list: 1,000,000 communities.'
