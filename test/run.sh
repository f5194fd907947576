#!/bin/sh
# Tests the output and exit codes of the built program, $PROGRAM. It runs in an empty folder.
set -eu

# Runs a command, saves what it prints in the files out and err, and checks its exit code.
expect_exit() {
  expected_code=$1
  shift
  code=0
  "$@" > out 2> err || code=$?
  if [ "$code" != "$expected_code" ]; then
    echo "$*: expected exit code $expected_code, but got $code: $(cat err)"
    exit 1
  fi
}

expect_text() {
  grep -qF -- "$2" "$1" || { echo "expected '$2' in $1, but got: $(cat "$1")"; exit 1; }
}

printf '0\n1.001\n2\n3.001\n4\n' > small.log
expect_exit 0 "$PROGRAM" report small.log
expect_text out 1.414e-03

expect_exit 2 "$PROGRAM" report missing
expect_text err 'no such file or folder'

# The log is read in pieces, and a line's number counts those before its own.
seq 1 500000 | sed '400000s/$/x/' > damaged.log
expect_exit 1 "$PROGRAM" report damaged.log
expect_text err 'line 400000:'
expect_exit 1 sh -c 'cat damaged.log | "$PROGRAM" report'
expect_text err 'line 400000:'

# A large file is read by all cores at once, and a pipe is read in order.
"$PROGRAM" invent --ticks 300000 --miss 0.01 > large.log
"$PROGRAM" report large.log > expected
"$PROGRAM" report < large.log | cmp - expected
cat large.log | "$PROGRAM" report | cmp - expected
cat large.log | "$PROGRAM" report /dev/stdin | cmp - expected

# A byte-order mark is skipped in a large file too, and if a pipe brings it in parts.
{ printf '\357\273\277'; cat large.log; } > marked.log
"$PROGRAM" report marked.log | cmp - expected
"$PROGRAM" report < marked.log | cmp - expected
{ printf '\357'; sleep 1; printf '\273\277'; cat large.log; } | "$PROGRAM" report | cmp - expected

# It's damage at the start of a later piece, which comes after 65,536 lines of eight bytes.
{ seq 1000001 1065536; printf '\357\273\277'; seq 1065537 1070000; } > damaged.log
expect_exit 1 sh -c 'cat damaged.log | "$PROGRAM" report'
expect_text err 'line 65537:'

# The spans may come through a pipe, but a folder can't be read.
{ seq 0 9; echo 10.2; seq 11 30; } > misread.log
expect_exit 0 sh -c '"$PROGRAM" upsets misread.log |
  "$PROGRAM" report --leave-out /dev/stdin misread.log'
expect_text out 'Left out 9 ticks'
mkdir folder
expect_exit 2 "$PROGRAM" report --leave-out folder damaged.log
expect_text err '"folder"'

if [ -e /dev/full ]; then
  expect_exit 3 sh -c '"$PROGRAM" upsets small.log > /dev/full'
  expect_exit 3 sh -c '"$PROGRAM" invent > /dev/full'
  expect_text err 'the output is incomplete'
fi

expect_exit 0 "$PROGRAM" --help
expect_text out usage
