#!/bin/sh
# Checks that the view in README.md, its third example, is the one that demo/view.tests tests.
set -eu
mkdir -p tmp
sed -n 's|^import mobius|import geometry/mobius|; /^import/,$p' demo/view.stet > tmp/view.txt
awk '/^```$/ { block = 0 } block == 3; /^```stet$/ { block = ++count }' README.md | diff - tmp/view.txt
