#!/bin/sh
# Tests the output and exit codes of the built program, $PROGRAM. It runs in an empty folder.
set -eu

# Runs a command, saves what it prints in the files out and err, and checks its exit code.
expect_exit() {
  expected_code=$1
  shift
  code=0
  "$@" > out 2> err || code=$?
  if [ "$code" != "$expected_code" ]; then
    echo "$*: expected exit code $expected_code, but got $code: $(cat err)"
    exit 1
  fi
}

expect_text() {
  grep -qF -- "$2" "$1" || { echo "expected '$2' in $1, but got: $(cat "$1")"; exit 1; }
}

printf 'glyph,width,outline\nA,640,a-1\n' > good
printf 'glyph,width,outline\nA,641,a-1\n' > wider

expect_exit 0 "$PROGRAM" wider good good good good --liar 1
diff good out

expect_exit 1 "$PROGRAM" good good good wider wider
expect_text out 'A      4, 5        641  a-1'

expect_exit 2 "$PROGRAM" good good good good missing
expect_text err 'no such file or folder'

# Output that couldn't be written mustn't look like a success, a decline or a crash, whether it's a
# release, a report, an audit or the help.
if [ -w /dev/full ]; then
  for arguments in 'good good good good good' 'good good good wider wider' \
    'good good good good good --audit' --help -h; do
    expect_exit 3 sh -c "\"\$PROGRAM\" $arguments > /dev/full"
    expect_text err 'the output is incomplete'
  done
fi

expect_exit 0 "$PROGRAM" --help
expect_text out usage
expect_text out --majority
expect_text out 'by default split, or silent if it has no valid file'
