// What several test files share. Those in tests/ import it too, so it uses only what a user can.

import ./joins { Join }
import ./learnmap { Write }

// The options that are still possible, one to a bit. Three of these can conflict when no two do.
pub data Options { bits: u8 } where bits != 0

pub Options is Join {
  fn join(edit self, other: Options) { @bits &= other.bits }
  fn conflicts_with(self, other: Options) -> Bool { (@bits & other.bits) == 0 }
}

// The options that all of these writes leave, which is 0 if they can't all be true.
pub fn common_bits(writes: [Write<Options>]) -> u8 {
  var bits: u8 = 0xff
  for write in writes { bits &= write.value.bits }
  bits
}

// A conflict between two sides has to name just the writes that contradict a single one on the
// other side. If there are none, it has to name a group of which none can be left out.
pub fn check_named_between(
  our_named: [Write<Options>],
  their_named: [Write<Options>],
  ours: [Write<Options>],
  theirs: [Write<Options>],
) {
  our_direct = ours.filter(write => theirs.any(other => common_bits([write, other]) == 0))
  their_direct = theirs.filter(write => ours.any(other => common_bits([write, other]) == 0))
  if not our_direct.is_empty() {
    expect our_named == our_direct and their_named == their_direct
    return
  }

  group = our_named + their_named
  expect common_bits(group) == 0
  for at in 0..group.size { expect common_bits(group[..at] + group[at + 1..]) != 0 }
}

// A table that may not give one name two facts.
pub data Facts { known: Map<Text, Int> }

pub fn facts(pairs: [(Text, Int)]) -> Facts { Facts { known: Map.of_pairs(pairs) } }

pub Facts is Join {
  fn join(edit self, other: Facts) {
    for name, fact in other.known { @known[name] = fact }
  }

  fn conflicts_with(self, other: Facts) -> Bool {
    other.known.any((name, fact) => @known.get(name) is some(mine) and mine != fact)
  }
}
