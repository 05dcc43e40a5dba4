// This file is only here for its proofs, and the package's users can't import it.

import ./joins { Agree, Join, Max, Min, Union, joined }
import ./learnmap { LearningMap, Level }

// Generic code is only proved for the types that it's given, so this gives each method each of the
// built-in joins.
pub fn use_each_join(n: Int) {
  use_with(Max(n))
  use_with(Min(n))
  use_with(Agree(n))
  use_with(Union([n]))
}

fn use_with<V: Join>(value: V) {
  var map = LearningMap<Int, V>.new()
  threshold = map.when(0, :at_least(value))
  _ = map.when(0, :passes(is_exactly(_, value)))
  map.write(0, value, "proof")
  _ = map.status(threshold)
  _ = map.take_ticket(threshold)
  _ = map.take_tickets()
  map.freeze(0)
  _ = map.get(0)
  map.freeze_all()
  _ = map.entries()
  _ = orders_agree([(0, value)], [(0, value)], 0)
}

fn is_exactly<V: Join>(held: V, wanted: V) -> Bool { held == wanted }

// The same writes, in any order and with any repeats, either meet a conflict both times or leave
// every key with the same value.
fn orders_agree<V: Join>(first: [(Int, V)], second: [(Int, V)], key: Int) -> Bool {
  proved require every write in first {
    any other in second { identical(write, other) }
  }

  proved require every write in second {
    any other in first { identical(write, other) }
  }

  claim result

  match (replay(first), replay(second)) {
    (some(one), some(other)) => frozen_value(one, key) == frozen_value(other, key)
    (none, none) => true
    else => false
  }
}

fn frozen_value<V: Join>(take map: LearningMap<Int, V>, key: Int) -> V? {
  var frozen = map
  frozen.freeze(key)
}

// Makes the writes on a new map, and returns none if one is refused. That only happens if no value
// could cover all of some key's writes.
fn replay<V: Join>(writes: [(Int, V)]) -> LearningMap<Int, V>? {
  claim if result is some(map) { sums_up(map, writes) }
  claim if result is none {
    any write in writes { is_contradictory(write.0, writes) }
  }

  var map = LearningMap<Int, V>.new()
  for at, (key, value) in writes {
    invariant sums_up(map, writes[..at])
    invariant every each: Int { not map.is_frozen(each) }

    proof if map.held(key) is some(held) { join_is_least_cover(held, value) }
    if map.try_write(key, value, "proof") is :conflict(_) | :too_late { return none }
  }

  map
}

// A join says all that its two values do, and no more. Values conflict only if nothing covers both.
proof fn join_is_least_cover<V: Join>(first: V, second: V) {
  claim if joined(first, second) is some(both) {
    both.covers(first)
      and both.covers(second)
      and (every bound: V {
        bound.covers(both) == (bound.covers(first) and bound.covers(second))
      })
      and every lesser: V {
        if first.covers(lesser) { both.covers(lesser) }
      }
  }

  claim every bound: V {
    if bound.covers(first) and bound.covers(second) { not first.conflicts_with(second) }
  }
}

spec fn is_contradictory<V: Join>(key: Int, writes: [(Int, V)]) -> Bool {
  every bound: V { not covers_all(bound, key, writes) }
}

// Nothing is forgotten, and nothing is made up: each key holds the least value that covers all of
// its writes.
spec fn sums_up<V: Join>(map: LearningMap<Int, V>, writes: [(Int, V)]) -> Bool {
  (every write in writes { map.held(write.0) is some(held) and held.covers(write.1) })
    and (every key: Int {
      map.held(key) is none or any write in writes { write.0 == key }
    })
    and every key: Int {
      every bound: V {
        if map.held(key) is some(held) and covers_all(bound, key, writes) { bound.covers(held) }
      }
    }
}

spec fn covers_all<V: Join>(bound: V, key: Int, writes: [(Int, V)]) -> Bool {
  every write in writes { write.0 != key or bound.covers(write.1) }
}
