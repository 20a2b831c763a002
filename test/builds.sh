#!/bin/sh
# Tests run vector code a lane at a time. This runs the real machine code, built with and without
# AVX-512, and compares its answers with those of the untuned package in tests/reference.
set -eu

work=$(mktemp -d)
trap 'rm -rf "$work"' EXIT

# A program can't import a .tests file, so this copies one as a module.
copy_as_module() { cp "$1" "$2/$(basename "$1" .tests).stet"; }

for version in tuned untuned; do
  mkdir "$work/$version" "$work/$version/src" "$work/$version/tests" "$work/$version/bench"
  cp package.stet "$work/$version"
  cp bench/traffic.stet "$work/$version/bench"
  for name in plain plain_decoder samples transcript; do
    copy_as_module "tests/$name.tests" "$work/$version/tests"
  done

  cat > "$work/$version/tests/main.stet" <<'END'
import ./transcript

fn main() {
  for seed in 0..10_000 {
    for line in transcript.lines(u64(seed)) { Console.print("{seed} {line}") }
  }
}
END
done

cp -R src "$work/tuned"
for file in tests/reference/*.tests; do copy_as_module "$file" "$work/untuned/src"; done

# Builds a version with the flags that follow, and saves what it prints under the name.
run() {
  name=$1 version=$2
  shift 2
  (cd "$work/$version" && stet build tests/main.stet -o "$work/$name" "$@")
  "$work/$name" > "$work/$name.txt"
}

run reference untuned --dev
run with-avx512 tuned
run without-avx512 tuned --no-avx512

test "$(wc -l < "$work/reference.txt")" -eq 270000
for name in with-avx512 without-avx512; do
  if ! cmp -s "$work/reference.txt" "$work/$name.txt"; then
    echo "The build $name differs from the untuned package:"
    diff "$work/reference.txt" "$work/$name.txt" | head -n 10
    exit 1
  fi
done
