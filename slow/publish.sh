#!/bin/sh
# Publishes the package to a scratch folder. `stet publish` passes even if it can't prove the claims
# for importers, so this reads what it prints. Run it from the top of the project.
set -eu

work=$(mktemp -d)
trap 'rm -rf "$work"' EXIT

# Publishing writes package.proved beside the source, so this publishes a copy.
mkdir "$work/package"
git ls-files | tar -cf - -T - | tar -xf - -C "$work/package"
cd "$work/package"

status=0
stet publish "$work/release" digests 1.0 > "$work/printed" 2>&1 || status=$?
cat "$work/printed"
[ "$status" -eq 0 ]
grep -q 'will assume its claims' "$work/printed"
if grep -q -e 'error:' -e 'warning:' -e 'will have to prove' "$work/printed"; then exit 1; fi
