#!/bin/sh
# Runs README.md's two-day example as it's written, and compares Tuesday's report with the one there.
set -eu
project=$(dirname "$0")/..

# Prints what's inside the README's block of this language.
block() { sed -n "/^\`\`\`$1\$/,/^\`\`\`\$/p" "$project/README.md" | sed '1d;$d'; }

mkdir demo tmp
cp "$project"/demo/*.csv demo
ln -s "$PROGRAM" tmp/main
tmp/main demo/copies.csv demo/courses.csv demo/requests.csv demo/reservations.csv > expected
block text >> expected
block sh > example
sh -e example > out
diff expected out
[ -f tmp/wed/reservations.csv ]
