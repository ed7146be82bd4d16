#!/bin/sh
# A guard that rests on a `proved require` passes here, but keeps a user's program with
# `must not panic` from being released. So a file that has such a line may keep no guard.
# slow/no_panic.sh tries the release itself.
set -eu

report=$(stet check modelcal.stet -v 2>&1)
for file in $(grep -l '^ *proved require' src/*.stet); do
  if echo "$report" | grep "^$file:"; then
    echo "state what these guards need in a plain \`require\`"
    exit 1
  fi
done
