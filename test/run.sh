#!/bin/sh
# Tests the output and exit codes of the built program, $PROGRAM. It runs in an empty folder.
set -eu

# Runs a command, saves what it prints in the files out and err, and checks its exit code.
expect_exit() {
  expected_code=$1
  shift
  code=0
  "$@" > out 2> err || code=$?
  if [ "$code" != "$expected_code" ]; then
    echo "$*: expected exit code $expected_code, but got $code: $(cat err)"
    exit 1
  fi
}

expect_text() {
  grep -qF -- "$2" "$1" || { echo "expected '$2' in $1, but got: $(cat "$1")"; exit 1; }
}

printf 'user,event,time\r\na,signup,2020-03-02\r\na,visit,2020-03-09\r\n' > log.csv
expect_exit 0 "$PROGRAM" table log.csv --as-of 2020-03-16
expect_text out '2020-03-02*      1  100%  /0%/'

expect_exit 0 "$PROGRAM" table log.csv --as-of 2020-03-16 -o table.txt
expect_text table.txt 'Average             100%'

# However the log reaches the tool, and whatever the output calls it, it isn't replaced.
cp log.csv original.csv
ln -s log.csv link.csv
ln log.csv twin.csv
for output in log.csv ./log.csv link.csv twin.csv; do
  for operand in log.csv link.csv - ''; do
    expect_exit 2 "$PROGRAM" table $operand -o "$output" < log.csv
    expect_text err '--out would overwrite the log'
    cmp log.csv original.csv
  done
done

# Any other file is, even one with the same bytes.
expect_exit 0 "$PROGRAM" table --as-of 2020-03-16 -o original.csv < log.csv
cmp original.csv table.txt

expect_exit 2 "$PROGRAM" table missing
expect_text err 'no such file or folder'

expect_exit 0 "$PROGRAM" --help
expect_text out usage
