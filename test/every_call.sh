#!/bin/sh
# Checks that a program can be released, whichever of the package's calls it makes, if it has no
# claims of its own. slow/many_callers.sh tries those that have.
set -eu
work=$(mktemp -d)
trap 'rm -rf "$work"' EXIT
program=test/callers/every_call.stet

# The program leaves out no call, even one that's added later.
stet doc mobius.stet --quiet | sed -n 's/^pub fn \([^(]*\)(.*/\1/p' > "$work/calls.txt"
test -s "$work/calls.txt"
while read -r call; do
  method=$(echo "$call" | sed 's/\([a-z]\)\([A-Z]\)/\1_\2/g; s/\./()./' | tr A-Z a-z)
  grep -qF -e "{$call(" -e "{$method(" $program || { echo "$program lacks $call"; exit 1; }
done < "$work/calls.txt"

test/callers/ship $program "$work/caller"

# A proof's search goes differently in each program. So it's only because this release had none of
# our claims to prove that one with fewer of the calls is sure to pass too.
grep '^claims: [0-9]*, not proved here' "$work/caller/out/main.report"
