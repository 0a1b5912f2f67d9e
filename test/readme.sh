#!/bin/sh
# Runs each example in README.md, in a program that has added this package, and compares what it
# prints with the text below it.
#
# Callers copy the examples' functions, so those are tried on other inputs too. A file in
# test/readme/ that's named for an example's heading has its tests. It doesn't end in .tests, since
# it only compiles beside that example.
set -eu

package=$PWD
checks=$package/test/readme
work=$(mktemp -d)
trap 'rm -rf "$work"' EXIT

awk -v work="$work" '
  /^#+ / { name = tolower($0); sub(/^#+ /, "", name); gsub(/[^a-z]+/, "-", name) }
  /^```stet$/ { file = work "/" name ".example"; next }
  /^```text$/ { file = work "/" name ".expected"; next }
  /^```$/ { file = ""; next }
  file != "" { print > file }
' README.md

mkdir -p "$work/caller/src"
cd "$work/caller"
echo "stet 2" > package.stet
stet add "$package" local/digests

for example in "$work"/*.example; do
  cp "$example" src/main.stet
  stet run src/main.stet > "$work/printed"
  diff "${example%.example}.expected" "$work/printed"
done

for tests in "$checks"/*.checks; do
  cp "$work/$(basename "$tests" .checks).example" src/main.stet
  cp "$tests" src/main.tests
  stet test src
done
