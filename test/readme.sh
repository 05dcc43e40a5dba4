#!/bin/sh
# The README's examples work when they're copied into a program, just as they're written.
set -eu

package=$PWD
scratch=$(mktemp -d)
trap 'rm -rf "$scratch"' EXIT
cd "$scratch"
stet new app tool empty
cd app
stet add "$package" local/learnmap

# Prints one of the README's fenced blocks, counting from 1.
block() {
  awk -v wanted="$1" '/^```/ { fences++; next } fences == 2 * wanted - 1' "$package/README.md"
}

# Prints the first block that has this text.
block_with() {
  for number in $(seq "$(grep -c '^```.' "$package/README.md")"); do
    if block "$number" | grep -qF "$1"; then block "$number"; return; fi
  done

  echo "README.md has no example with $1" >&2
  return 1
}

block_with 'random_id(' > src/main.stet
stet build
tmp/main

# The test of a join that holds a union passes, and then catches one that replaces its union.
block_with 'numbers: Union<Int>' > src/example.stet
stet test > verdict.txt 2>&1 || { cat verdict.txt; exit 1; }
grep -q '^Tested  *1 test passed' verdict.txt
block_with 'numbers: Union<Int>' |
  sed 's/@numbers.join(other.numbers)/@numbers = other.numbers/' > src/example.stet
if stet test > verdict.txt 2>&1; then exit 1; fi
grep -q BrokenLaw verdict.txt
rm src/example.stet

block 1 > src/main.stet
test "$(stet run src/main.stet)" = "$(block 2)"

block 4 > src/main.stet
test "$(stet run src/main.stet)" = "$(block 5)"

block 6 > src/main.stet
test "$(stet run src/main.stet)" = "$(block 7)"

block 3 > src/options.stet
cat > src/options.tests <<'END'
import sim
import tasks

fn options(bits: u8) -> Options { Options { bits } }

test "a value with no options, which would conflict with a repeat of itself, can't be made" {
  sim.allow_panics(1)
  expect tasks.isolated(() => options(0)) fails tasks.StopReport { .. }
}
END

stet test
