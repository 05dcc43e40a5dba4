#!/bin/sh
# A program with a join of its own can import the package with no grants, and with nothing to prove.
# Once it has a claim that doesn't rely on the map's, that's all that it proves, whatever it calls.
set -eu

. test/scratch_project.sh

cat > src/main.stet <<'END'
import local/learnmap { LearningMap }
import local/learnmap/joins { Join }

data Options { bits: u8 } where bits != 0

Options is Join {
  fn join(edit self, other: Options) { @bits &= other.bits }
  fn conflicts_with(self, other: Options) -> Bool { (@bits & other.bits) == 0 }
}

fn main() {
  var map = LearningMap<Int, Options>.new()
  narrowed = map.when(1, :at_least(Options { bits: 3 }))
  map.write(1, Options { bits: 1 }, "ann")
  var pooled = LearningMap<Int, Options>.new()
  _ = pooled.merge(map)
  _ = pooled.freeze_with_fallback(2, Options { bits: 2 }, "defaults")
  _ = map.merge_all_or_nothing(pooled)
  Console.print("{map.status(narrowed)} {map.take_ticket(narrowed) is not none}")
}
END

stet prove
if stet prove 2>&1 | grep '^Proved'; then exit 1; fi
test "$(stet run src/main.stet)" = "ready true"

cat > src/main.stet <<'END'
import local/learnmap { LearningMap }
import local/learnmap/joins { Agree, Join, Max, Min, Union }
import local/learnmap/laws

data Options { bits: u8 } where bits != 0
data Tags { names: Union<Text> }

Options is Join {
  fn join(edit self, other: Options) { @bits &= other.bits }
  fn conflicts_with(self, other: Options) -> Bool { (@bits & other.bits) == 0 }
}

Tags is Join {
  fn join(edit self, other: Tags) { @names.join(other.names) }
  fn covers(self, other: Tags) -> Bool { @names.covers(other.names) }
  fn find_missing(self, other: Tags, start: Size) -> Size? {
    @names.find_missing(other.names, start)
  }
}

fn make_every_call<V: Join>(value: V) {
  laws.check([value])
  var map = LearningMap<Int, V>.new(), pooled = LearningMap<Int, V>.new()
  threshold = map.when(1, :at_least(value))
  _ = map.when_all([(2, :written)])
  map.write(1, value, "ann")
  _ = map.try_write(2, value, "bob")
  _ = pooled.merge(map)
  _ = map.merge_all_or_nothing(pooled)
  _ = (map.owns(threshold), map.status(threshold), map.take_ticket(threshold))
  _ = map.take_tickets()
  map.freeze(1)
  _ = map.freeze_with_fallback(3, value, "defaults")
  map.freeze_all()
  _ = (map.is_frozen(1), map.get(1), map.entries(), map.unordered())
}

fn double(n: u8) -> Int {
  claim result >= 0

  Int(n) * 2
}

fn main() {
  make_every_call(Options { bits: 1 })
  make_every_call(Tags { names: Union<Text>(["a"]) })
  make_every_call(Agree(double(2)))
  make_every_call(Max(1))
  make_every_call(Min(1))
  make_every_call(Union([1]))
}
END

stet prove > verdict.txt 2>&1 || { cat verdict.txt; exit 1; }
grep '^Proved' verdict.txt
grep -q '^Proved  *1 claim,' verdict.txt
