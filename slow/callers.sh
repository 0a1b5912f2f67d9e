#!/bin/sh
# Releases each kind of caller that README.md says can rule out panics. Run it from the top of the
# project.
set -eu

package=$PWD
work=$(mktemp -d)
trap 'rm -rf "$work"' EXIT

mkdir "$work/src"
cd "$work"
echo "stet 2" > package.stet
stet add "$package" local/digests

release_with() {
  cat > src/main.stet <<END
$1

import local/digests { Entry, Event, Way }

fn lines(events: [Event], ways: [Way], seen: [Entry]) -> List<Entry> {
  $2

  digests.fold(events, ways, seen, max_new_entries: 2)
}

fn main() {
  for entry in lines([Event { id: "a", at: Moment.epoch() }], [], []) {
    Console.print("{entry.other_count()} {entry.other_value_count() else 0}")
  }
}
END

  stet release
}

release_with "must not panic" ""
release_with "must only panic explicitly" "claim never panics"
