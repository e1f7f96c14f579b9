#!/bin/sh
# Tests the output and exit codes of the built program, $PROGRAM. It runs in an empty folder.
set -eu

# Runs a command, saves what it prints in the files out and err, and checks its exit code.
expect_exit() {
  expected_code=$1
  shift
  code=0
  "$@" > out 2> err || code=$?
  if [ "$code" != "$expected_code" ]; then
    echo "$*: expected exit code $expected_code, but got $code: $(cat err)"
    exit 1
  fi
}

expect_text() {
  grep -qF -- "$2" "$1" || { echo "expected '$2' in $1, but got: $(cat "$1")"; exit 1; }
}

mkdir site
echo '<a href="%E0%B8%81.pdf">' > site/index.html
expect_exit 1 "$PROGRAM" check site
expect_text out 'index.html -> /ก.pdf'
echo form > site/ก.pdf
expect_exit 0 "$PROGRAM" check site

mkdir site/dept
ln -s site/dept shortcut
expect_exit 2 "$PROGRAM" check shortcut
expect_text err "inside the site $(pwd -P)/site"
rmdir site/dept  # This fails if anything was written there.

expect_exit 0 "$PROGRAM" --help
expect_text out usage
