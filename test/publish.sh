#!/bin/sh
# Publishes the package to a scratch folder. `stet publish` passes even if it can't prove the claims
# for importers, so this reads what it prints.
set -eu

work=$(mktemp -d)
trap 'rm -rf "$work"' EXIT

status=0
stet publish "$work/release" digests 1.0 > "$work/printed" 2>&1 || status=$?
cat "$work/printed"
[ "$status" -eq 0 ]
! grep -q -e 'error:' -e 'will have to prove' "$work/printed"
