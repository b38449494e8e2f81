#!/bin/sh
# Adds this package to a new project, as README.md says to, and runs the README's example there.
# Then tries the two mistakes that the README says don't compile.
set -eu

package=$PWD
project=$(mktemp -d)
trap 'rm -rf "$project"' EXIT
cd "$project"

wrong() {
  echo "$1"
  cat output
  exit 1
}

cp "$package/package.stet" .
stet add "$package" local/pretenure > output 2>&1 || wrong "The package couldn't be added."

# Prints the README's block in this language.
readme_block() {
  sed -n '/^```'"$1"'$/,/^```$/p' "$package/README.md" | grep -v '^```'
}

readme_block stet > example
cp example main.stet
stet run main.stet > printed 2> output || wrong "The README's example failed."
cat printed >> output
[ "$(cat printed)" = "$(readme_block text)" ] || wrong "The example prints something else."

# A `proved require` in the package would have each user's release prove the collector again.
stet prove > output 2>&1 || wrong "The README's example doesn't pass stet prove."
if grep -q '^Proved' output; then wrong "The package leaves its users claims to prove."; fi

# Takes the error's code, and what to write in place of the example's last release.
expect_refused() {
  sed "s/^  heap.release(list)\$/  $2/" example > main.stet
  if stet check main.stet > output 2>&1; then wrong "This compiled: $2"; fi
  grep -q "error: $1:" output || wrong "This was refused for another reason: $2"
}

expect_refused not-finished '_ = heap.is_old(list)'
expect_refused use-after-move 'heap.release(list); _ = heap.is_old(list)'
