#!/bin/sh
# Follows README.md's first steps in a new project, with nothing cached.
set -eu

package=$PWD
work=$(mktemp -d)
trap 'rm -rf "$work"' EXIT
export STET_CACHE="$work/cache"

cd "$work"
stet new app tool empty > /dev/null
cd app

status=0
stet add "$package" boat/seascale > ../added 2>&1 || status=$?
cat ../added
[ $status = 0 ]
tail -n 1 ../added | grep -q '^add: passed'
if grep -qi 'not proved' ../added; then exit 1; fi

awk '/^```$/ && inside { exit } inside; /^```stet$/ { inside = 1 }' "$package/README.md" > first.stet
stet build first.stet -o ../first
../first | tee ../printed
grep -q '^COD: 253[34][0-9] g, give or take ' ../printed
