#!/bin/sh
# Tests the output and exit codes of the built program, $PROGRAM. It runs in an empty folder.
set -eu

# Runs a command, saves what it prints in the files out and err, and checks its exit code.
expect_exit() {
  expected_code=$1
  shift
  code=0
  "$@" > out 2> err || code=$?
  if [ "$code" != "$expected_code" ]; then
    echo "$*: expected exit code $expected_code, but got $code: $(cat err)"
    exit 1
  fi
}

expect_text() {
  grep -qF -- "$2" "$1" || { echo "expected '$2' in $1, but got: $(cat "$1")"; exit 1; }
}

printf 'barcode,edition\nold,8e\nnew,9e\n' > copies
printf 'course,edition\nflexible,8e\nflexible,9e\nstrict,8e\n' > courses
printf 'student,course\nann,flexible\nbo,strict\ncy,strict\n' > requests
printf 'student,barcode,status\nann,old,reserved\n' > reservations
cat > expected <<'END'
Assignments: 2
  ann  new  9e  moved
  bo   old  8e  new

Moves: 1
  ann  old  ->  new

Waiting: 1
  cy  strict
END
expect_exit 0 "$PROGRAM" copies courses requests reservations
diff expected out

printf 'student,barcode,status\nbo,new,collected\n' > stuck
expect_exit 1 "$PROGRAM" copies courses requests stuck
expect_text out 'bo  new  9e  collected'
expect_text err '1 student is stranded'

expect_exit 2 "$PROGRAM" copies courses requests missing
expect_text err 'no such file or folder'

expect_exit 3 sh -c '"$PROGRAM" copies courses requests reservations > /dev/full'
expect_text err 'the output is incomplete'
expect_exit 3 sh -c '"$PROGRAM" copies courses requests stuck > /dev/full'
expect_text err 'the output is incomplete'

# Nothing is saved unless the whole report was printed.
expect_exit 3 sh -c '"$PROGRAM" copies courses requests reservations --save unseen > /dev/full'
[ ! -e unseen ]

# Whatever has the name, a save is refused before the report.
mkdir empty
ln -s nowhere dangling
for name in empty dangling copies copies/ .; do
  expect_exit 2 "$PROGRAM" copies courses requests reservations --save "$name"
  expect_text err 'something already has that name'
  [ ! -s out ]
done

# An input is read only once, so it may be a pipe.
expect_exit 0 sh -c 'cat copies | "$PROGRAM" /dev/stdin courses requests reservations --save piped/'
diff copies piped/copies.csv

# A warning doesn't change the report, the exit code or the saved files, even if it can't be written.
printf '"other\ncourse",8-E\n' >> courses
expect_exit 0 sh -c '"$PROGRAM" copies courses requests reservations --save warned 2> /dev/full'
diff expected out
diff courses warned/courses.csv
diff piped/reservations.csv warned/reservations.csv

expect_exit 0 "$PROGRAM" --help
expect_text out usage
