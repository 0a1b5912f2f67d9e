#!/bin/sh
# A limit below 1 panics in the caller's code. A test can't expect a panic, so this runs a program.
set -eu

mkdir -p tmp
work=$(mktemp -d tmp/limits.XXXXXX)
trap 'rm -rf "$work"' EXIT

for limit in max_representatives:RepresentativeLimit max_new_entries:EntryLimit; do
  cat > "$work/caller.stet" <<END
import digests

fn main() {
  limit = Env.args()[0].to_int() else panic("expected a number")
  _ = digests.fold([], [], ${limit%:*}: limit)
}
END

  stet run "$work/caller.stet" -- 1
  for value in 0 -1; do
    if stet run "$work/caller.stet" -- "$value" 2> "$work/printed"; then
      echo "${limit%:*} of $value was accepted"
      exit 1
    fi

    grep "caller.stet:5 (not a valid ${limit#*:})" "$work/printed"
  done
done
