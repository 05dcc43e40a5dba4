#!/bin/sh
# The README's examples work when they're copied into a program, just as they're written.
set -eu

. test/scratch_project.sh
readme=$package/README.md

# Prints one of the README's fenced blocks, counting from 1.
block() {
  awk -v wanted="$1" '/^```/ { fences++; next } fences == 2 * wanted - 1' "$readme"
}

blocks=$(seq "$(grep -c '^```.' "$readme")")
stet_blocks=$(grep '^```.' "$readme" | grep -n stet | cut -d: -f1)

# Prints the first block that has this text.
block_with() {
  for number in $blocks; do
    if block "$number" | grep -qF "$1"; then block "$number"; return; fi
  done

  echo "README.md has no example with $1" >&2
  return 1
}

# The prose only suggests a call that's the package's own, or that an example shows at work.
for name in $(grep -o '`[^`]*`' "$readme" | grep -oE '[:a-z_]+\(' | grep -v '^:' | sort -u); do
  grep -qE "^pub .*fn .*\b${name%?}\b" "$package"/*.stet || block_with "$name" > /dev/null
done

# Each example is a program that prints the block after it, or else has a test that passes.
for example in $stet_blocks; do
  if block "$example" | grep -q '^fn main'; then
    block "$example" > src/main.stet
    printed=$(stet run src/main.stet)
    test "$printed" = "$(block $((example + 1)))"
  else
    block "$example" > src/example.stet
    stet test > verdict.txt 2>&1 || { cat verdict.txt; exit 1; }
    grep -q '^Tested  *1 test passed' verdict.txt
  fi
done

block_with 'random_id(' > src/main.stet
stet build
tmp/main

# The test of a join that holds a union catches one that replaces its union.
block_with 'numbers: Union<Int>' > union.txt
sed 's/@numbers.join(other.numbers)/@numbers = other.numbers/' union.txt > src/example.stet
if stet test > verdict.txt 2>&1; then exit 1; fi
grep -q BrokenLaw verdict.txt

block_with 'data Options' > src/example.stet
cat > src/example.tests <<'END'
import sim
import tasks

fn options(bits: u8) -> Options { Options { bits } }

test "a value with no options, which would conflict with a repeat of itself, can't be made" {
  sim.allow_panics(1)
  expect tasks.isolated(() => options(0)) fails tasks.StopReport { .. }
}
END

stet test
