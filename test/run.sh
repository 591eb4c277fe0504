#!/bin/sh
# Tests the output and exit codes of the built program, $PROGRAM. It runs in an empty folder.
set -eu

# Runs the program, saves what it prints in the file log, and checks its exit code.
expect_exit() {
  expected_code=$1
  shift
  code=0
  "$PROGRAM" "$@" > log 2>&1 || code=$?
  [ "$code" = "$expected_code" ] || { echo "$*: exit code $code: $(cat log)"; exit 1; }
}

expect_text() {
  grep -qF -- "$2" "$1" || { echo "expected '$2' in $1, but got: $(cat "$1")"; exit 1; }
}

mkdir -p scans/one
options="--scans scans --notices notices --quiet 200ms --every 20ms"

expect_exit 1 $options sh -c 'echo a > scans/one/pages.txt'
expect_text notices/waiting/one '"a" is missing'

expect_exit 0 $options sh -c 'echo ink > scans/one/a'
expect_text log 'ready one'
expect_text notices/ready/one a

# The last run's notice has gone by the time that the software starts.
expect_exit 0 $options test ! -e notices/ready/one

expect_exit 3 $options false
expect_text log 'exited with code 1'

expect_exit 2 $options ./missing
expect_text log 'no such file or folder'

expect_exit 2 --scans scans --notices notices --quiet 0s true
expect_text log 'longer than 0s'

expect_exit 2 $options --check ' ' true
expect_text log '--check'

expect_exit 2 $options --check-limit 1s true
expect_text log '--check-limit'

expect_exit 2 $options --check true --check-limit 0s true
expect_text log '--check-limit'

expect_exit 0 --help
expect_text log usage
expect_text log "a bundle's folder (only once)"
