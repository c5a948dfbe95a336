#!/bin/sh
# Usage, from the package's folder: test/callers/ship PROGRAM NEW_FOLDER
#
# Ships a program as a user would: alone in a new project that has just added the package, and with
# no cache. The release has to print what the program's comments say.
set -eu
package=$PWD
source=$(sed 's|^import mobius|import geometry/mobius|' "$1")
echo "Releasing $1"

stet new "$2" tool empty > /dev/null
cd "$2"
printf '%s\n' "$source" > src/main.stet
stet add "$package" geometry/mobius --quiet
stet release --fresh --quiet
"$package/test/callers/check_prints" src/main.stet out/main
