#!/bin/sh
# Usage: test/callers/check_prints SOURCE COMMAND...
#
# Runs a program, which has to print what its source's comments say. Each `Console.print` has its
# comment at the end of its line, or else on the line above.
set -eu
source=$1
shift
work=$(mktemp -d)
trap 'rm -rf "$work"' EXIT

awk '/Console\.print\(/ { said = /\/\/ / ? $0 : above; sub(/.*\/\/ /, "", said); print said }
  { above = $0 }' "$source" > "$work/expected.txt"
"$@" > "$work/printed.txt"
diff "$work/expected.txt" "$work/printed.txt"
