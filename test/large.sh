#!/bin/sh
# Runs the built program, $PROGRAM, on inputs that are too large for the plain search. The checksums
# are of what the first, untuned search printed, without the first line, which counts its steps.
# That had no "End of list", so the last two lines are checked by themselves.
set -eu

# Prints five variants of each built-in species, with each range widened by $1 times 2 °C, 0.4 pH and
# 4 dGH. It has a random generator of its own, since awk's differs between systems.
variants() {
  "$PROGRAM" catalog | awk -F, -v OFS=, -v ease="$1" '
    function draw(low, high) {
      state = (state * 16807) % 2147483647
      return low + state % (high - low + 1)
    }
    function tenths(cell) { return int(cell * 10 + 0.5) }
    function cell(n) { return n < 0 ? 0 : int(n / 10) "." n % 10 }
    function range(column, reach,  shift) {
      shift = draw(-reach, reach)
      return cell(tenths($column) + shift - 2 * reach * ease) "," \
        cell(tenths($(column + 1)) + shift + 2 * reach * ease)
    }
    NR == 1 { state = 2027; print; next }
    {
      for (variant = 1; variant <= 5; variant++) {
        size = cell(int(tenths($2) * draw(80, 125) / 100))
        temperature = range(8, 10)
        ph = range(10, 2)
        hardness = range(12, 20)
        print $1 " " variant, size, $3, $4, $5, $6, $7, temperature, ph, hardness
      }
    }'
}

expect_listing() {
  expected=$1
  shift
  "$PROGRAM" find "$@" > out
  actual=$(tail -n +2 out | head -n -2 | cksum)
  if [ "$actual" != "$expected" ]; then
    echo "find $*: expected the checksum $expected, but got $actual"
    exit 1
  fi

  printf '\nEnd of list: %d communities.\n' "$(grep -c ' species in ' out)" > ending
  tail -n 2 out | tr -d , | diff ending -

  # Even the count of steps is the same on one core.
  STET_CORES=1 "$PROGRAM" find "$@" | cmp - out
}

variants 0 > varied.csv
variants 1 > easygoing.csv

expect_listing '3036558731 238090704' --top 1000000
expect_listing '3914686754 40388' --catalog varied.csv
expect_listing '1028244726 3790008' --catalog varied.csv --top 1000
expect_listing '300999548 34236' --catalog varied.csv --with 'Amber Sunskipper 1'
expect_listing '137694755 133655' --catalog easygoing.csv
expect_listing '1167437998 13078083' --catalog easygoing.csv --top 1000
expect_listing '1215644667 61931' --catalog easygoing.csv --with 'Neon Prismback 2'
