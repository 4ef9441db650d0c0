#!/bin/sh
# Does what README.md says in a new project, with nothing cached, and runs each of its programs.
set -eu

package=$PWD
work=$(mktemp -d)
trap 'rm -rf "$work"' EXIT
export STET_CACHE="$work/cache"

# Prints README.md's nth block of this kind.
block() {
  awk -v fence="\`\`\`$1" -v n="$2" '/^```$/ { inside = 0 } inside; $0 == fence { inside = ++seen == n }' \
    "$package/README.md"
}

# Runs README.md's nth program.
run() {
  block stet "$1" > src/main.stet
  stet run > ../printed
  cat ../printed
}

expect_printed() { printf '%s\n' "$@" | diff - ../printed; }

cd "$work"
stet new app tool empty > /dev/null
cd app

status=0
stet add "$package" boat/seascale > ../added 2>&1 || status=$?
cat ../added
[ $status = 0 ]
tail -n 1 ../added | grep -q '^add: passed'
if grep -qi 'not proved' ../added; then exit 1; fi

run 1
grep -q '^COD: 253[34][0-9] g, give or take ' ../printed
stet build -o ../first
../first | diff - ../printed

run 2
expect_printed 'Ready: true'

run 3
expect_printed '25000 g of cod, in a tub of 3000 g'

# README.md shows the whole block, which is the two lines that were there and one more.
block text 1 > ../limits
[ "$(grep -A 1 '^limits ' package.stet)" = "$(head -n 2 ../limits)" ]
awk -v added="$(tail -n 1 ../limits)" '1; /^  may run nothing$/ { print added }' package.stet > ../package
mv ../package package.stet

run 4
expect_printed 'Miss 1 (unsettled): weigh that box again' '25339 g of haddock so far'
run 4
expect_printed 'Miss 2 (unsettled): weigh that box again' '50678 g of haddock so far'

# README.md warns of this.
echo '{}' > logbook.json
run 4
expect_printed 'Miss 1 (unsettled): weigh that box again' '25339 g of haddock so far'

# A program that's added to README.md has to be added here too.
[ -z "$(block stet 5)" ]
