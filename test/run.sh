#!/bin/sh
# Tests the output and exit codes of the built program, $PROGRAM. It runs in an empty folder.
set -eu

# Runs a command, saves what it prints in the files out and err, and checks its exit code.
expect_exit() {
  expected_code=$1
  shift
  code=0
  "$@" > out 2> err || code=$?
  if [ "$code" != "$expected_code" ]; then
    echo "$*: expected exit code $expected_code, but got $code: $(cat err)"
    exit 1
  fi
}

expect_text() {
  grep -qF -- "$2" "$1" || { echo "expected '$2' in $1, but got: $(cat "$1")"; exit 1; }
}

cat > case.json <<'END'
{
  "competition": {"rounds": [{
    "name": "النهائي",
    "prizes": [1000, 500],
    "entries": [{"poet": "مريم", "score": 9}, {"poet": "راشد", "score": 8}]
  }]},
  "policy": {"overpayments": {"keep_up_to": 100}, "later_results": "stand"},
  "appeals": [{"rulings": [{"type": "correct_score", "round": "النهائي", "poet": "راشد", "score": 9}]}]
}
END

expect_exit 0 "$PROGRAM" standings case.json
expect_text out 'joint 1st      9  750.00  راشد'

expect_exit 0 "$PROGRAM" revise case.json
expect_text out '1,000.00  750.00  150.00  مريم'
expect_text out 'Total          100.00'

# A report that's cut short mustn't pass for a whole one.
if [ -w /dev/full ]; then
  expect_exit 3 sh -c '"$PROGRAM" revise case.json > /dev/full'
  expect_text err 'the output is incomplete'
fi

echo '{' > broken.json
expect_exit 1 "$PROGRAM" standings broken.json

expect_exit 2 "$PROGRAM" standings missing
expect_text err 'no such file or folder'

expect_exit 0 "$PROGRAM" --help
expect_text out usage
