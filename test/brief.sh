#!/bin/sh
# Compares what the built program, $PROGRAM, prints with --brief with what awk makes of its full
# list. These lists are long, so they're worded in many batches, by several cores.
set -eu
. "$(dirname "$0")/helpers.sh"

# It only handles names that need no quotes.
abridge() {
  awk -v RS= -F '\n' '
    NR > 1 { print "" }
    !/^[0-9]/ { print; next }
    {
      size = split(substr($0, length($1 "\n   ") + 1), names, /,\n? +/)
      added = dropped = ""
      shared = added_count = dropped_count = 0
      for (i = 1; i <= size; i++) {
        if (last_seen[names[i]] == NR - 1) shared++
        else added = added (added_count++ ? " and " : "") names[i]
        last_seen[names[i]] = NR
      }
      for (i = 1; i <= above_size; i++) {
        if (last_seen[above[i]] != NR) dropped = dropped (dropped_count++ ? " and " : "") above[i]
      }

      if (shared < 3 || added_count > 2 || dropped_count > 2) print
      else printf "%s\n   Like %s, with %s in place of %s.\n", $1, number, added, dropped

      number = substr($1, 1, index($1, ".") - 1)
      for (i = 1; i <= size; i++) above[i] = names[i]
      above_size = size
    }'
}

# Takes the exit code and the options.
compare() {
  expected_code=$1 full_code=0 brief_code=0
  shift
  echo "find $*"
  "$PROGRAM" find "$@" > full || full_code=$?
  "$PROGRAM" find "$@" --brief > brief || brief_code=$?
  [ "$full_code $brief_code" = "$expected_code $expected_code" ]
  grep -q '^   Like ' brief
  abridge < full | cmp - brief
}

compare 0 --top 1000000
compare 0 --top 20000 --with 'Amber Sunskipper' --without 'Neon Inkdart'
compare 3 --top 20000 --max-steps 10000

# There are over a million communities, which all begin with the same three species, and have one of
# the 101 rivals for each zone.
{ rivals_catalog 101; species_rows always 3 peaceful top; } > rivals.csv
compare 0 --catalog rivals.csv --top 1000000
grep -q '^   Like 999999, with ' brief
