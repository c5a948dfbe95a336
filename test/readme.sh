#!/bin/sh
# Checks that each example in README.md is the file that's named on the line above it, as in
# `<!-- demo/readme/view.stet -->`, and that it prints what its comments say.
set -eu
work=$(mktemp -d)
trap 'rm -rf "$work"' EXIT

set -- demo/readme/*.stet
test "$(grep -c '^```stet' README.md)" -eq $# || { echo "README.md should have $# examples"; exit 1; }

for example in "$@"; do
  echo "Checking $example"
  awk -v name="<!-- $example -->" '/^```$/ { is_inside = 0 } is_inside
    /^```stet$/ && above == name { is_inside = 1 } { above = $0 }' README.md > "$work/shown.txt"

  # README.md leaves out the file's opening comment, and imports the package as a user would.
  sed -n 's|^import mobius|import geometry/mobius|; /^import/,$p' "$example" |
    diff - "$work/shown.txt"
  test/callers/check_prints "$example" stet run "$example"
done
