#!/bin/sh
# Tests the output and exit codes of the built program, $PROGRAM. It runs in an empty folder.
set -eu

# Runs a command, saves what it prints in the files out and err, and checks its exit code.
expect_exit() {
  expected_code=$1
  shift
  code=0
  "$@" > out 2> err || code=$?
  if [ "$code" != "$expected_code" ]; then
    echo "$*: expected exit code $expected_code, but got $code: $(cat err)"
    exit 1
  fi
}

expect_text() {
  grep -qF -- "$2" "$1" || { echo "expected '$2' in $1, but got: $(cat "$1")"; exit 1; }
}

cat > sound.ipuz <<'END'
{"version": "http://ipuz.org/v2", "kind": ["http://ipuz.org/crossword#1"],
 "dimensions": {"width": 2, "height": 1}, "puzzle": [[1, 0]], "solution": [["H", "I"]],
 "clues": {"Across": [[1, "Hello"]]}}
END
expect_exit 0 "$PROGRAM" sound.ipuz
expect_text out 'No faults.'

sed 's/"height": 1/"height": 2/' sound.ipuz > faulty.ipuz
expect_exit 1 "$PROGRAM" - < faulty.ipuz
expect_text out 'the puzzle has 1 row, but the height is 2'

expect_exit 2 "$PROGRAM" missing
expect_text err 'no such file or folder'

echo '{}' > empty.ipuz
expect_exit 2 "$PROGRAM" empty.ipuz
expect_text err 'empty.ipuz: "version": is needed'

# A report that's lost mustn't look like a pass.
if [ -w /dev/full ]; then
  expect_exit 3 sh -c '"$PROGRAM" sound.ipuz > /dev/full'
  expect_text err 'the report is incomplete'
fi

expect_exit 0 "$PROGRAM" --help
expect_text out usage
