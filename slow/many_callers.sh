#!/bin/sh
# Releases small programs, README.md's examples and a program that makes every call, each from a
# project of its own, and each both with and without a claim of its own. It takes about six minutes,
# so run it by hand, from the package's folder.
set -eu
work=$(mktemp -d)
trap 'rm -rf "$work"' EXIT

# Writes a program that imports $2, and prints $3, which should give $4.
one_liner() {
  printf 'import mobius { %s }\n\nfn main() {\n  // %s\n  Console.print("{%s}")\n}\n' \
    "$2" "$4" "$3" > "$work/$1.stet"
}

on_axis() { printf '[Point("%s", "0"), Point("%s", "0"), Point("%s", "0")]' "$@"; }

unit='circle around (0, 0) with squared radius 1'
one_liner circle Circle 'Circle.unit()' "$unit"
one_liner disk Disk 'Disk.unit()' "inside of the $unit"
one_liner segment 'Arc, Point' 'Arc.segment(Point("0", "0"), Point("1", "0"))' \
  'segment from (0, 0) to (1, 0)'
one_liner image 'Circle, Transform' 'Transform.identity().apply_circle(Circle.unit())' "$unit"
one_liner map 'Point, Transform' "Transform.from_points($(on_axis 0 1 2), $(on_axis 1 0 3))" \
  '((3/2, 0) z + (-3/2, 0)) / ((1, 0) z + (-3/2, 0))'

cp demo/readme/*.stet test/callers/every_call.stet "$work"

# With a claim of its own, however slight, a program has to prove ours for the calls that it makes.
for program in "$work"/*.stet; do
  sed 's/^fn main() {$/&\n  claim if succeeds { Console.print.calls.size > 0 }\n/' "$program" \
    > "$work/claiming_$(basename "$program")"
done

status=0
for program in "$work"/*.stet; do
  test/callers/ship "$program" "$work/$(basename "$program" .stet)" || status=1
done
exit $status
