#!/bin/sh
# Runs README.md's examples as they're written, and compares their reports with the ones there.
set -eu
project=$(dirname "$0")/..

# Prints what's inside one of the README's blocks, given its language and its number among those.
block() {
  awk -v fence='```'"$1" -v wanted="$2" '
    /^```/ { is_inside = ($0 == fence && ++seen == wanted); next }
    is_inside
  ' "$project/README.md"
}

mkdir demo tmp
cp "$project"/demo/*.csv demo
ln -s "$PROGRAM" tmp/main  # This stands in for `stet build`.

block sh 1 | grep -vx 'stet build' > example
block text 1 > expected
sh -e example > out
diff expected out

# The two-day example prints that same report, and then Tuesday's.
block sh 2 > example
block text 2 >> expected
sh -e example > out
diff expected out
[ -f tmp/wed/reservations.csv ]
