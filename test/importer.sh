#!/bin/sh
# A program with a join of its own can import the package with no grants, and with nothing to prove.
set -eu

package=$PWD
scratch=$(mktemp -d)
trap 'rm -rf "$scratch"' EXIT
cd "$scratch"
stet new app tool empty
cd app

cat > src/main.stet <<'END'
import local/learnmap { LearningMap }
import local/learnmap/joins { Join }

data Options { bits: u8 } where bits != 0

Options is Join {
  fn join(edit self, other: Options) { @bits &= other.bits }
  fn conflicts_with(self, other: Options) -> Bool { (@bits & other.bits) == 0 }
}

fn main() {
  var map = LearningMap<Int, Options>.new()
  narrowed = map.when(1, :at_least(Options { bits: 3 }))
  map.write(1, Options { bits: 1 }, "ann")
  var pooled = LearningMap<Int, Options>.new()
  _ = pooled.merge(map)
  _ = pooled.freeze_with_fallback(2, Options { bits: 2 }, "defaults")
  _ = map.merge_all_or_nothing(pooled)
  Console.print("{map.status(narrowed)} {map.take_ticket(narrowed) is not none}")
}
END

stet add "$package" local/learnmap
stet prove
if stet prove 2>&1 | grep '^Proved'; then exit 1; fi
test "$(stet run src/main.stet)" = "ready true"
