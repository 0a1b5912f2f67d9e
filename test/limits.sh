#!/bin/sh
# A number that's out of its range panics in the caller's code. A test can't expect a panic, so this
# runs a program.
set -eu

mkdir -p tmp
work=$(mktemp -d tmp/limits.XXXXXX)
trap 'rm -rf "$work"' EXIT

# Takes a type, its least number, and a line that uses a number `n` for it, which is read as the
# caller runs. That number has to be accepted, and the two below it have to panic on that line.
check_least() {
  cat > "$work/caller.stet" <<END
import digests

fn main() {
  n = Env.args()[0].to_int() else panic("expected a number")
  $3
}
END

  stet run "$work/caller.stet" -- "$2"
  for n in $(($2 - 1)) $(($2 - 2)); do
    if stet run "$work/caller.stet" -- "$n" 2> "$work/printed"; then
      echo "$n was accepted in: $3"
      exit 1
    fi

    grep "caller.stet:5 (not a valid $1)" "$work/printed"
  done
}

check_least RepresentativeLimit 1 '_ = digests.fold([], [], max_representatives: n)'
check_least EntryLimit 1 '_ = digests.fold([], [], max_new_entries: n)'

way='digests.Way { name: "one file", shared: ["file"]'
counted='digests.Counted { name: "file", min_values: n }'
check_least Span 0 "_ = digests.fold([], [$way, span: 1s * n }])"
check_least MinSize 1 "_ = digests.fold([], [$way, span: 1h, min_size: n }])"
check_least MinSize 1 "_ = digests.fold([], [$way, span: 1h, counted: $counted }])"
