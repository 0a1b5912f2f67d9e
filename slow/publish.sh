#!/bin/sh
# Publishes the package to a scratch folder. `stet publish` passes even if it can't prove the claims
# for importers, so this reads what it prints. Run it from the top of the project.
set -eu

work=$(mktemp -d)
trap 'rm -rf "$work"' EXIT

# Publishing writes package.proved beside the source, so this publishes a copy.
mkdir "$work/package"
git ls-files | tar -cf - -T - | tar -xf - -C "$work/package"
cd "$work/package"

status=0
stet publish "$work/release" digests 1.0 > "$work/printed" 2>&1 || status=$?
cat "$work/printed"
[ "$status" -eq 0 ]
grep -q 'will assume its claims' "$work/printed"
if grep -q -e 'error:' -e 'warning:' -e 'will have to prove' "$work/printed"; then exit 1; fi

# A program that trusts the release has to be able to use the claims that it assumes.
mkdir -p "$work/caller/src"
cd "$work/caller"
echo "stet 2" > package.stet
stet add "$work"/release/*.tar local/digests
sed 's/^package local\/digests .*/& trusted/' package.stet > trusting
mv trusting package.stet

cat > src/main.stet <<END
must not panic

import local/digests { Entry, Event }

fn lines(events: [Event]) -> List<Entry> {
  claim if succeeds {
    every event in events { digests.times_listed(result, event.id) == 1 }
  }

  digests.fold(events, [])
}

fn main() { Console.print("{lines([]).size}") }
END

stet release
grep "claims of local/digests, on their authors' word" out/main.report
