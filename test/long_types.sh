#!/bin/sh
# A .stet script gets a development build, whose times mean little. This times the real machine code.
set -eu

work=$(mktemp -d)
trap 'rm -rf "$work"' EXIT

stet build test/support/long_types.stet -o "$work/long_types"
"$work/long_types"
