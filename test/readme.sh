#!/bin/sh
# The README's examples work when they're copied into a program, just as they're written.
set -eu

package=$PWD
scratch=$(mktemp -d)
trap 'rm -rf "$scratch"' EXIT
cd "$scratch"
stet new app tool empty
cd app
stet add "$package" local/learnmap

# Prints one of the README's fenced blocks, counting from 1.
block() {
  awk -v wanted="$1" '/^```/ { fences++; next } fences == 2 * wanted - 1' "$package/README.md"
}

block 1 > src/main.stet
test "$(stet run src/main.stet)" = "$(block 2)"

block 4 > src/main.stet
test "$(stet run src/main.stet)" = "$(block 5)"

block 6 > src/main.stet
test "$(stet run src/main.stet)" = "$(block 7)"

block 3 > src/options.stet
cat > src/options.tests <<'END'
import sim
import tasks

fn options(bits: u8) -> Options { Options { bits } }

test "a value with no options, which would conflict with a repeat of itself, can't be made" {
  sim.allow_panics(1)
  expect tasks.isolated(() => options(0)) fails tasks.StopReport { .. }
}
END

stet test
