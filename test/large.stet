// Runs large inputs through the map, in the shapes that a careless design makes quadratic.

import learnmap { Conflict, LearningMap, Level }
import learnmap/joins { Agree, Join, Max, Union }

const count = 1_000_000

fn check(is_right: Bool) {
  if not is_right { panic("wrong answer") }
}

fn many_keys() {
  var map = LearningMap<Int, Agree<Int>>.new()
  for key in 0..count { _ = map.when(key, :written) }
  for n in 0..2 * count { map.write(n % count, Agree(n % count), "worker") }
  check(map.take_tickets().size == count)
  check(map.try_write(count - 1, Agree(0), "last") is :conflict([_]))
  map.freeze_all()
  check(map.entries().size == count)
}

fn one_large_union() {
  var map = LearningMap<Int, Union<Int>>.new()
  complete = map.when(0, :at_least(Union(List.filled_by(count, n => n))))
  for n in 0..count { map.write(0, Union([n]), "worker") }
  check(map.take_ticket(complete) is not none and map.freeze(0)?.size() == count)
}

// The key is larger than the level from the start, so their sizes don't show that it falls short.
fn large_union_among_other_members() {
  var map = LearningMap<Int, Union<Int>>.new()
  wanted = List.filled_by(count, n => n)
  _ = map.when(0, :at_least(Union(wanted)))
  _ = map.when(0, :at_least(Union(wanted.reversed())))

  // This one gets to the end of another level first, and has to start the next from its beginning.
  _ = map.when_all([(1, :at_least(Union(wanted))), (0, :at_least(Union(wanted)))])
  map.write(1, Union(wanted.map(n => n - 1)), "all but the last")
  map.write(1, Union([count - 1]), "the last")
  map.write(0, Union(wanted.map(n => count + n)), "others")

  // This takes under a second, and hours if each write tests the level from its first member.
  deadline = Clock.monotonic() + 60s
  for n in wanted {
    if Clock.monotonic() > deadline { panic("too slow") }
    check(map.take_tickets().is_empty())
    map.write(0, Union([n]), "worker")
  }

  check(map.take_tickets().size == 3)
}

fn one_threshold_on_many_keys() {
  var map = LearningMap<Int, Max<Int>>.new()
  all = map.when_all(List.filled_by(count, key => (key, Level<Max<Int>>.written)))
  for key in 0..count { map.write(key, Max(key), "worker") }
  check(map.take_ticket(all) is not none)
}

// This one is quadratic: each write tests every threshold that's waiting on its key.
fn many_thresholds_on_one_key() {
  var map = LearningMap<Int, Max<Int>>.new()
  for n in 0..10_000 { _ = map.when(0, :at_least(Max(n))) }
  for n in 0..10_000 {
    map.write(0, Max(n), "worker")
    check(map.take_tickets().size == 1)
  }
}

// Sets that may not have both a number and its complement.
data Signs { seen: Set<Int> }

Signs is Join {
  fn join(edit self, other: Signs) { @seen.add_all(other.seen) }
  fn conflicts_with(self, other: Signs) -> Bool { other.seen.any(n => @seen.has(~n)) }
  fn covers(self, other: Signs) -> Bool { @seen.has_all(other.seen) }
}

fn conflict_with_a_long_history() {
  var map = LearningMap<Int, Signs>.new()
  for n in 1..=count { map.write(0, Signs { seen: Set.of([n]) }, "{n}") }
  _ = map.write(0, Signs { seen: Set.of([~7, ~count]) }, "last") catch Conflict(conflict) {
    check(conflict.earlier.join(" ") == "7 {count}")
    return
  }

  panic("the write was accepted")
}

fn timed<E>(name: Str, work: fn() fails E) fails E {
  start = Clock.monotonic()
  work()
  Console.print("{name}: {(Clock.monotonic() - start).ms()} ms")
}

fn main() {
  timed("many keys", many_keys)
  timed("one large union", one_large_union)
  timed("a large union among other members", large_union_among_other_members)
  timed("one threshold on many keys", one_threshold_on_many_keys)
  timed("many thresholds on one key", many_thresholds_on_one_key)
  timed("a conflict with a long history", conflict_with_a_long_history)
}
