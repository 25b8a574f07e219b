#!/bin/sh
# Tests the output and exit codes of the built program, $PROGRAM. It runs in an empty folder.
set -eu

# Runs a command, saves what it prints in the files out and err, and checks its exit code.
expect_exit() {
  expected_code=$1
  shift
  code=0
  "$@" > out 2> err || code=$?
  if [ "$code" != "$expected_code" ]; then
    echo "$*: expected exit code $expected_code, but got $code: $(cat err)"
    exit 1
  fi
}

expect_text() {
  grep -qF -- "$2" "$1" || { echo "expected '$2' in $1, but got: $(cat "$1")"; exit 1; }
}

expect_exit 0 "$PROGRAM" --example
expect_text err 'The wave dies at £58.'

expect_exit 2 "$PROGRAM" missing --by spend --stand back
expect_text err 'no such file or folder'

expect_exit 0 "$PROGRAM" --help
expect_text out usage

# The picture never replaces the file, by whatever name or stream that arrives.
printf 'spend,back\n1,yes\n2,no\n' > in.csv
cp in.csv original
ln -s in.csv soft
ln in.csv hard
for command in \
  '"$@" in.csv -o soft' \
  '"$@" soft -o in.csv' \
  '"$@" in.csv -o hard' \
  '"$@" - -o in.csv < in.csv' \
  'cat in.csv | "$@" - -o in.csv' \
  'cat in.csv | "$@" /dev/stdin -o in.csv'
do
  expect_exit 2 sh -c "$command" sh "$PROGRAM" --by spend --stand back
  expect_text err 'would replace the CSV file'
  cmp in.csv original
done

# Nor does it replace a file that was changed on its way, by any kind of pipe.
mkfifo feed
for command in \
  'head -n 2 in.csv | "$@" - -o in.csv' \
  'head -n 2 in.csv | "$@" /dev/stdin -o soft' \
  'timeout 60 sh -c "head -n 2 in.csv > feed" & "$@" feed -o hard'
do
  expect_exit 2 sh -c "$command" sh "$PROGRAM" --by spend --stand back
  expect_text err "may be what's being piped in"
  cmp in.csv original
done

# Looking at the output first mustn't drain a pipe, or wait for one.
expect_exit 0 sh -c '"$1" - --by spend --stand back -o /dev/stdout < in.csv | cat' sh "$PROGRAM"
expect_text out '</svg>'
mkfifo pipe
timeout 60 cat pipe > piped &
expect_exit 0 timeout 60 "$PROGRAM" --example -o pipe
wait
expect_text piped '</svg>'
