#!/bin/sh
# Runs each example in README.md, in a program that has added this package, and compares what it
# prints with the text below it.
set -eu

package=$PWD
work=$(mktemp -d)
trap 'rm -rf "$work"' EXIT

awk -v work="$work" '
  /^```stet$/ { count += 1; file = work "/" count ".example"; next }
  /^```text$/ { file = work "/" count ".expected"; next }
  /^```$/ { file = ""; next }
  file != "" { print > file }
' README.md

mkdir -p "$work/caller/src"
cd "$work/caller"
echo "stet 2" > package.stet
stet add "$package" local/digests

for example in "$work"/*.example; do
  cp "$example" src/main.stet
  stet run src/main.stet > "$work/printed"
  diff "${example%.example}.expected" "$work/printed"
done
