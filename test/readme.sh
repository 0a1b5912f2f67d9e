#!/bin/sh
# Runs each example in README.md, in a program that has added this package, and compares what it
# prints with the text below it.
#
# Callers copy the examples' functions, so the files in test/readme/ try those on other inputs. Each
# is named for an example's heading, but for every-example.checks, which runs on all of them and on
# the demo. They don't end in .tests, since they only compile beside an example. They can import
# tests/samples.tests, which is copied beside them.
set -eu

package=$PWD
checks=$package/test/readme
work=$(mktemp -d)
trap 'rm -rf "$work"' EXIT

awk -v work="$work" '
  /^#+ / { name = tolower($0); sub(/^#+ /, "", name); gsub(/[^a-z]+/, "-", name) }
  /^```stet$/ { file = work "/" name ".example"; next }
  /^```text$/ { file = work "/" name ".expected"; next }
  /^```$/ { file = ""; next }
  file != "" { print > file }
' README.md

mkdir -p "$work/caller/src"
cd "$work/caller"
echo "stet 2" > package.stet
stet add "$package" local/digests

for example in "$work"/*.example; do
  cp "$example" src/main.stet
  stet run src/main.stet > "$work/printed"
  diff "${example%.example}.expected" "$work/printed"
done

sed 's|^import digests|import local/digests|' "$package/demo/main.stet" > "$work/demo.example"
sed 's|^import digests|import local/digests|' "$package/tests/samples.tests" > src/samples.tests

for tests in "$checks"/*.checks; do
  name=$(basename "$tests" .checks)
  if [ "$name" = every-example ]; then name='*'; fi

  for example in "$work"/$name.example; do
    echo "$(basename "$tests") on $(basename "$example")"
    cp "$example" src/main.stet
    cp "$tests" src/main.tests
    stet test src || status=1
  done
done

exit "${status:-0}"
