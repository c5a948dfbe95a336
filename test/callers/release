#!/bin/sh
# Usage, from the package's folder: test/callers/release PROGRAM NEW_FOLDER
#
# Ships a program as a user would: alone in a new project that has just added the package, and with
# no cache. The release has to print what the program's comments say. Each `Console.print` has its
# comment at the end of its line, or else on the line above.
set -eu
package=$PWD
source=$(sed 's|^import mobius|import geometry/mobius|' "$1")
echo "Releasing $1"

stet new "$2" tool empty > /dev/null
cd "$2"
printf '%s\n' "$source" > src/main.stet
stet add "$package" geometry/mobius --quiet
stet release --fresh --quiet

awk '/Console\.print\(/ { said = /\/\/ / ? $0 : above; sub(/.*\/\/ /, "", said); print said }
  { above = $0 }' src/main.stet > expected.txt
out/main > printed.txt
diff expected.txt printed.txt
