#!/bin/sh
# A program with joins of its own can prove a claim that relies on the map's.
set -eu

. test/scratch_project.sh

cat > src/main.stet <<'END'
import local/learnmap { LearningMap }
import local/learnmap/joins { Join, Union }

data Score { points: Int }
data Flags { bits: u8 }
data Tags { names: Set<Text> }
data Options { bits: u8 } where bits != 0
type Vote = undecided | yes | no

Score is Join {
  fn join(edit self, other: Score) { @points = max(@points, other.points) }
}

Flags is Join {
  fn join(edit self, other: Flags) { @bits |= other.bits }
}

Tags is Join {
  fn join(edit self, other: Tags) { @names.add_all(other.names) }
  fn covers(self, other: Tags) -> Bool { @names.has_all(other.names) }
}

Options is Join {
  fn join(edit self, other: Options) { @bits &= other.bits }
  fn conflicts_with(self, other: Options) -> Bool { (@bits & other.bits) == 0 }
}

Vote is Join {
  fn join(edit self, other: Vote) {
    if self is :undecided { self = other }
  }

  fn conflicts_with(self, other: Vote) -> Bool { (self, other) is (:yes, :no) | (:no, :yes) }
}

fn note<V: Join>(edit map: LearningMap<Int, V>, value: V) {
  claim map.keeps_frozen_keys(old map) and map.has_fired_what_is_met(old map)
  claim if (old map).can_explain_values() { map.can_explain_values() }

  _ = map.try_write(1, value, "ann")
}

fn pool<V: Join>(edit map: LearningMap<Int, V>, giver: LearningMap<Int, V>, is_strict: Bool) {
  claim map.keeps_frozen_keys(old map) and map.has_fired_what_is_met(old map)
  claim map.has_merged(giver, old map) or identical(map, old map)
  claim if (old map).can_merge(giver) { map.can_explain_values() }

  if is_strict { _ = map.merge_all_or_nothing(giver) } else { _ = map.merge(giver) }
}

fn settle<V: Join>(edit map: LearningMap<Int, V>, fallback: V) -> V? {
  claim map.keeps_frozen_keys(old map) and map.has_fired_what_is_met(old map)
  claim map.is_frozen(2) and ((old map).is_frozen(2) or result is not none)

  map.freeze_with_fallback(2, fallback, "defaults").value
}

// A claim about thresholds asks for a sound map, and the caller shows that it has one.
fn gets_ticket<V: Join>(edit map: LearningMap<Int, V>, value: V) -> Bool {
  proved require map.is_sound()

  claim result or (old map).is_frozen(3)

  written = map.when(3, :written)
  _ = map.try_write(3, value, "ann")
  map.take_ticket(written) is not none
}

fn use_with<V: Join>(value: V) {
  var map = LearningMap<Int, V>.new()
  note(edit map, value)
  var pooled = LearningMap<Int, V>.new()
  pool(edit pooled, map, true)
  _ = settle(edit pooled, value)
  _ = gets_ticket(edit pooled, value)
}

fn main() {
  use_with(Score { points: 1 })
  use_with(Flags { bits: 1 })
  use_with(Tags { names: Set() })
  use_with(Options { bits: 1 })
  use_with(Vote.yes)
  use_with(Union<Text>(["a"]))
}
END

stet prove --thorough
