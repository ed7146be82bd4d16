#!/bin/sh
# A separate program that adds the package and begins with `must not panic` has to be released. The
# package's own line doesn't show that, since a user's build proves the guards again from outside.
set -eu

package=$PWD
project=$(mktemp -d)
trap 'rm -rf "$project"' EXIT
cd "$project"
mkdir src
head -n 1 "$package/package.stet" > package.stet
stet add "$package" climate/modelcal

# Releases the program on standard input as out/main.
release() {
  cat > src/main.stet
  stet release
}

release <<'END'
must not panic

import climate/modelcal { Timestamp }

fn main() {
  steps = [Timestamp.parse(:day_360, "1850-01-30 12:00")]
  aligned = modelcal.align_lossy(steps, :no_leap, :label, fill: true)
  Console.print("{aligned.steps.map(step => step.time)}")
}
END
test "$(out/main)" = "[1850-01-30 12:00:00, 1850-01-31 12:00:00]"
