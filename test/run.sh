#!/bin/sh
# Checks that the built program, $PROGRAM, reads a real file and prints its help.
set -eu
. "$(dirname "$0")/helpers.sh"

expect_exit 0 "$PROGRAM" catalog
mv out built-in.csv
expect_exit 0 "$PROGRAM" catalog --catalog built-in.csv
diff built-in.csv out

expect_exit 2 "$PROGRAM" catalog --catalog missing
expect_text err 'no such file or folder'

expect_exit 0 "$PROGRAM" --help
expect_text out usage
