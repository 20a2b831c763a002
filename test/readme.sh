#!/bin/sh
# Callers copy README.md's examples, so each has to be the very code that a test runs.
set -eu

# Prints the function of this name in a file, without any line that only logs.
function_in() { sed -n "/^fn $1(/,/^}/p" "$2" | grep -v '^ *Log\.line('; }

check() {
  shown=$(function_in "$1" README.md)
  if [ "$shown" != "$(function_in "$1" "$2")" ]; then
    echo "README.md's $1 isn't the one that $2 tests."
    exit 1
  fi
}

check combine tests/descriptors.tests
check forward tests/fixed.tests
check deny tests/fixed.tests
check hide_address tests/edits.tests
