#!/bin/sh
# Tests the output and exit codes of the built program, $PROGRAM. It runs in an empty folder.
set -eu

# Runs a command, saves what it prints in the files out and err, and checks its exit code.
expect_exit() {
  expected_code=$1
  shift
  code=0
  "$@" > out 2> err || code=$?
  if [ "$code" != "$expected_code" ]; then
    echo "$*: expected exit code $expected_code, but got $code: $(cat err)"
    exit 1
  fi
}

expect_text() {
  grep -qF -- "$2" "$1" || { echo "expected '$2' in $1, but got: $(cat "$1")"; exit 1; }
}

cat > in <<'END'
{"households": [
  {"id": "a", "people": 1, "waiting_since": "2026-01-01", "home": {"id": "A", "max_people": 1},
   "wishes": ["B"], "can_move": [{"first": "2027-03-01", "last": "2027-03-09"}]},
  {"id": "b", "people": 1, "waiting_since": "2026-01-01", "home": {"id": "B", "max_people": 1},
   "wishes": ["A"], "can_move": [{"first": "2027-03-09", "last": "2027-03-20"}]}
]}
END
expect_exit 0 "$PROGRAM" in --earliest 2027-01-01
expect_text out 'Circle 1, moving on 2027-03-09'
expect_text out 'No fallback if anyone withdraws.'

if [ -w /dev/full ]; then
  expect_exit 3 sh -c '"$PROGRAM" in --earliest 2027-01-01 > /dev/full'
  expect_text err 'the output is incomplete'
fi

echo '{' > broken
expect_exit 1 "$PROGRAM" broken

expect_exit 2 "$PROGRAM" missing
expect_text err 'no such file or folder'

expect_exit 0 "$PROGRAM" --help
expect_text out usage
