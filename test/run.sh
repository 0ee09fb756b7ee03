#!/bin/sh
# Tests the output and exit codes of the built program, $PROGRAM. It runs in an empty folder.
set -eu

# Runs a command, saves what it prints in the files out and err, and checks its exit code.
expect_exit() {
  expected_code=$1
  shift
  code=0
  "$@" > out 2> err || code=$?
  if [ "$code" != "$expected_code" ]; then
    echo "$*: expected exit code $expected_code, but got $code: $(cat err)"
    exit 1
  fi
}

expect_text() {
  grep -qF -- "$2" "$1" || { echo "expected '$2' in $1, but got: $(cat "$1")"; exit 1; }
}

cat > spans <<'END'
{"trace_id":"t","span_id":"a","service":"web","name":"book","start_us":0,"duration_us":9,"error":"no"}
END

expect_exit 3 "$PROGRAM" db status
expect_text err 'no store'

expect_exit 0 "$PROGRAM" db init
expect_exit 0 "$PROGRAM" db ingest --now 2024-05-01T09:00:00Z < spans
expect_exit 0 "$PROGRAM" db decide --now 2024-05-01T09:01:00Z
expect_text out 'kept     1 failed'

to_full_disk() { "$@" > /dev/full; }

for command in list find delays check status 'show t' decide ingest \
    'prune --before 2024-05-01T00:00:00Z'; do
  expect_exit 3 to_full_disk "$PROGRAM" db $command < /dev/null
  expect_text err 'the disk is full'
done

expect_exit 0 "$PROGRAM" --help
expect_text out usage
