#!/bin/sh
# Tests the output and exit codes of the built program, $PROGRAM. It runs in an empty folder.
set -e
set -u

# Runs a command, saves what it prints in the files out and err, and checks its exit code.
expect_exit() {
  expected_code=$1
  shift
  code=0
  "$@" > out 2> err || code=$?
  if [ "$code" != "$expected_code" ]; then
    echo "$*: expected exit code $expected_code, but got $code: $(cat err)"
    exit 1
  fi
}

expect_text() {
  grep -qF -- "$2" "$1" || { echo "expected '$2' in $1, but got: $(cat "$1")"; exit 1; }
}

example="$(dirname "$0")/../examples/riverside.json"
expect_exit 0 "$PROGRAM" "$example"
expect_text out 'Bags: 25 wanted, 23 scheduled (566 fish), 2 deferred'
expect_text out 'WATER CHANGES'
expect_text out 'EXPECTED TEST READINGS'

mv out from_file
expect_exit 0 "$PROGRAM" - < "$example"
diff from_file out

expect_exit 0 "$PROGRAM" "$(dirname "$0")/../examples/riverside_fishless.json"
expect_text out 'Bags: 25 wanted, 25 scheduled (586 fish), 0 deferred'
expect_text out 'The filter is ready on Tue 2027-04-06.'

echo '{}' > empty.json
expect_exit 2 "$PROGRAM" empty.json
expect_text err 'is needed'

expect_exit 2 "$PROGRAM" missing
expect_text err 'no such file or folder'

expect_exit 3 sh -c '"$0" "$1" >&-' "$PROGRAM" "$example"
expect_text err 'the output is incomplete'

expect_exit 0 "$PROGRAM" --help
expect_text out usage
