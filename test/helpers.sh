# What the scripts in this folder share. It has no #! line, so that it isn't run as a test itself.

# Runs a command, saves what it prints in the files out and err, and checks its exit code.
expect_exit() {
  expected_code=$1
  shift
  code=0
  "$@" > out 2> err || code=$?
  if [ "$code" != "$expected_code" ]; then
    echo "$*: expected exit code $expected_code, but got $code: $(cat err)"
    exit 1
  fi
}

expect_text() {
  grep -qF -- "$2" "$1" || { echo "expected '$2' in $1, but got: $(cat "$1")"; exit 1; }
}

# The built-in species with long names, so that even a list that's short enough to be printed at
# once overfills a pipe's 1 MiB.
wordy_catalog() { "$PROGRAM" catalog | sed "2,\$s/,/ $(printf '%0200d' 0),/"; }

# Prints the rows "NAME 0", "NAME 1" and so on, given NAME, how many, a temperament and a zone.
species_rows() {
  seq 0 $(($2 - 1)) | sed "s/.*/$1 &,5,$3,herbivore,short,$4,fresh,0,50,6,8,4,12/"
}

# A catalog with $1 rivals for each zone. A community has one for each, so there are $1³ of them.
rivals_catalog() {
  "$PROGRAM" catalog | sed -n 1p
  for zone in top middle bottom; do species_rows $zone "$1" territorial $zone; done
}

# A catalog of 1,000 species, with 1.6 billion communities that all tie for largest. Each has one of
# the 200 rivals for each zone, and the 200 others that like one of 201 temperatures.
easygoing_catalog() {
  rivals_catalog 200
  awk 'BEGIN {
    row = "%s %d,5,peaceful,herbivore,short,top,fresh,%d.%d,%d.%d,6,8,4,12\n"
    for (i = 0; i < 200; i++) {
      printf row, "cool", i, 0, 0, i / 10, i % 10
      printf row, "warm", i, (i + 1) / 10, (i + 1) % 10, 50, 0
    }
  }'
}
