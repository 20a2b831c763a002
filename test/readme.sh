#!/bin/sh
# Callers copy README.md's code. So its program has to print what it shows, and each example has to
# be the very code that a test runs.
set -eu

package=$(pwd)
work=$(mktemp -d)
trap 'rm -rf "$work"' EXIT

# Prints the function of this name in a file.
function_in() { sed -n "/^fn $1(/,/^}/p" "$2"; }

for name in forward deny combine hide_address; do
  shown=$(function_in "$name" README.md)
  if [ -z "$shown" ] || [ "$shown" != "$(function_in "$name" tests/readme.tests)" ]; then
    echo "README.md's $name isn't the one that tests/readme.tests tests."
    exit 1
  fi
done

# Prints README.md's first block of code in this language.
first_block() {
  awk -v fence="\`\`\`$1" 'inside && /^```/ { exit } inside; $0 == fence { inside = 1 }' \
    "$package/README.md"
}

mkdir "$work/program"
cd "$work/program"
stet new . tool empty
stet add "$package" broker/splice
first_block stet > src/main.stet
stet run > "$work/printed"
first_block text | diff - "$work/printed"
