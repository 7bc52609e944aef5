#!/bin/sh
# Compares what the built program, $PROGRAM, prints for a tank with what it prints for a catalog of
# just the species that awk says would suit it.
set -eu

# Takes a catalog, the counts that `find` should give, awk's test of a row, and the tank options.
compare() {
  catalog=$1 share=$2 test=$3
  shift 3
  awk -F, "NR == 1 || ($test)" "$catalog" > kept.csv
  "$PROGRAM" catalog -c kept.csv > expected
  "$PROGRAM" catalog -c "$catalog" "$@" > out
  cmp expected out

  "$PROGRAM" find -c kept.csv --top 20000 > alone
  awk -v line="Species that suit this tank: $share." '1; NR == 1 { print line }' alone > expected
  "$PROGRAM" find -c "$catalog" --top 20000 "$@" > out
  cmp expected out
}

"$PROGRAM" catalog > built-in.csv
compare built-in.csv '48 of 1,000' \
  '$8 <= 24 && $9 >= 26 && $10 <= 6.8 && $11 >= 7.2 && $12 <= 8 && $13 >= 10' \
  --temp 24-26 --ph 6.8-7.2 --dgh 8-10
grep -q '^1\. 18 species in fresh water' out

# This list is long enough to be printed by several cores.
compare built-in.csv '999 of 1,000' '$1 != "Neon Inkdart"' --without 'neon inkdart'
grep -q '^End of list: 20,000 communities\.$' out

# Of these 100,000 species, those that suit are spread all through the catalog.
awk -F, -v OFS=, '
  NR == 1 { print; next }
  { name = $1; for (copy = 1; copy <= 100; copy++) { $1 = name " " copy; $2 = copy; print } }
' built-in.csv > huge.csv
compare huge.csv '1,000 of 100,000' '$2 <= 1.5' --max-length 1.5
