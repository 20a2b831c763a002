#!/bin/sh
# Callers copy README.md's examples, so each has to be the very code that a test runs.
set -eu

# Prints the function of this name in a file, without any line that only logs.
function_in() { sed -n "/^fn $1(/,/^}/p" "$2" | grep -v '^ *Log\.line('; }

for name in forward deny combine hide_address; do
  shown=$(function_in "$name" README.md)
  if [ -z "$shown" ] || [ "$shown" != "$(function_in "$name" tests/readme.tests)" ]; then
    echo "README.md's $name isn't the one that tests/readme.tests tests."
    exit 1
  fi
done
