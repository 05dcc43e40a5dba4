// Runs large inputs through the map, in the shapes that a careless design makes quadratic.

import learnmap { Conflict, LearningMap, Level, Refusal, Sources }
import learnmap/joins { Agree, Join, Max, Union }

const count = 1_000_000

// How many small writes a large one is tried against.
const worker_count = 100_000

fn check(is_right: Bool) {
  if not is_right { panic("wrong answer") }
}

// Does the work, and prints how long it took.
fn timed<T, E>(name: Str, work: fn() -> T fails E) -> T fails E {
  start = Clock.monotonic()
  answer = work()
  Console.print("{name}: {(Clock.monotonic() - start).ms()} ms")
  answer
}

// The time runs from when this is made. A loop checks it on each pass, so that it fails without
// waiting for the end.
type TimeLimit { end: MonotonicTime }

fn TimeLimit.new(time: Duration) -> TimeLimit { TimeLimit { end: Clock.monotonic() + time } }

fn TimeLimit.check(self) {
  if Clock.monotonic() >= @end { panic("too slow") }
}

// Makes a map whose key 0 has one write from each worker. They're called "w0", "w1" and so on.
fn written_by_workers<V: Join>(workers: Size, value_of: fn(Int) -> V) -> LearningMap<Int, V> {
  var map = LearningMap<Int, V>.new()
  for n in 0..workers { map.write(0, value_of(n), "w{n}") }
  map
}

// A write of the value to key 0 has to conflict with just these sources, in under a second.
fn check_refused<V: Join>(edit map: LearningMap<Int, V>, value: V, earlier: [Text]) {
  limit = TimeLimit(1s)
  named = timed("  just the write", () => {
    _ = map.write(0, value, "last") catch Conflict(conflict) { return conflict.earlier }
    panic("the write was accepted")
  })

  limit.check()
  check(named == earlier)
}

// Each form of merge has to refuse just key 0, with these sources, in under a second.
fn check_merges_refused<V: Join>(
  edit receiver: LearningMap<Int, V>,
  giver: LearningMap<Int, V>,
  sources: Sources,
) {
  refusals: List<Refusal<Int>> = [Refusal { key: 0, reason: :conflict(sources) }]
  var limit = TimeLimit(1s)
  report = timed("  just the merge", () => receiver.merge(giver))
  limit.check()
  check(report.gained == 0 and report.refusals == refusals)

  limit = TimeLimit(1s)
  outcome = timed("  just the all-or-nothing merge", () => receiver.merge_all_or_nothing(giver))
  limit.check()
  check(outcome == :refused(refusals))
}

fn many_keys() {
  var map = LearningMap<Int, Agree<Int>>.new()
  for key in 0..count { _ = map.when(key, :written) }
  for n in 0..2 * count { map.write(n % count, Agree(n % count), "worker") }
  check(map.take_tickets().size == count)
  check(map.try_write(count - 1, Agree(0), "last") is :conflict([_]))
  map.freeze_all()
  check(map.entries().size == count)
}

fn one_large_union() {
  var map = LearningMap<Int, Union<Int>>.new()
  complete = map.when(0, :at_least(Union(List.filled_by(count, n => n))))
  for n in 0..count { map.write(0, Union([n]), "worker") }
  check(map.take_ticket(complete) is not none and map.freeze(0)?.size() == count)
}

// The key is larger than the level from the start, so their sizes don't show that it falls short.
fn large_union_among_other_members() {
  var map = LearningMap<Int, Union<Int>>.new()
  wanted = List.filled_by(count, n => n)
  _ = map.when(0, :at_least(Union(wanted)))
  _ = map.when(0, :at_least(Union(wanted.reversed())))

  // This one gets to the end of another level first, and has to start the next from its beginning.
  _ = map.when_all([(1, :at_least(Union(wanted))), (0, :at_least(Union(wanted)))])
  map.write(1, Union(wanted.map(n => n - 1)), "all but the last")
  map.write(1, Union([count - 1]), "the last")
  map.write(0, Union(wanted.map(n => count + n)), "others")

  // This takes under a second, and hours if each write tests the level from its first member.
  limit = TimeLimit(60s)
  for n in wanted {
    limit.check()
    check(map.take_tickets().is_empty())
    map.write(0, Union([n]), "worker")
  }

  check(map.take_tickets().size == 3)
}

fn one_threshold_on_many_keys() {
  var map = LearningMap<Int, Max<Int>>.new()
  all = map.when_all(List.filled_by(count, key => (key, Level<Max<Int>>.written)))
  for key in 0..count { map.write(key, Max(key), "worker") }
  check(map.take_ticket(all) is not none)
}

// This one is quadratic: each write tests every threshold that's waiting on its key.
fn many_thresholds_on_one_key() {
  var map = LearningMap<Int, Max<Int>>.new()
  for n in 0..10_000 { _ = map.when(0, :at_least(Max(n))) }
  for n in 0..10_000 {
    map.write(0, Max(n), "worker")
    check(map.take_tickets().size == 1)
  }
}

// Sets that may not have both a number and its complement.
data Signs { seen: Set<Int> }

Signs is Join {
  fn join(edit self, other: Signs) { @seen.add_all(other.seen) }
  fn conflicts_with(self, other: Signs) -> Bool { other.seen.any(n => @seen.has(~n)) }
  fn covers(self, other: Signs) -> Bool { @seen.has_all(other.seen) }
}

fn signs(numbers: [Int]) -> Signs { Signs { seen: Set.of(numbers) } }

fn conflict_with_many_writes() {
  var map = written_by_workers(count, n => signs([n]))
  opposed = [7, count - 1]
  check_refused(edit map, signs(opposed.map(n => ~n)), opposed.map(n => "w{n}"))
}

fn small_merges_into_a_large_map() {
  var map = LearningMap<Int, Max<Int>>.new()
  for key in 0..count { map.write(key, Max(key), "worker") }

  // This takes a few hundredths of a second, and minutes if each merge goes through the receiver.
  limit = TimeLimit(5s)
  timed("  just the merges", () => {
    for n in 0..10_000 {
      var giver = LearningMap<Int, Max<Int>>.new()
      for at in 0..10 { giver.write(count + 10 * n + at, Max(n), "worker") }
      if n % 2 == 0 {
        check(map.merge(giver).gained == 10)
      } else {
        check(map.merge_all_or_nothing(giver) is :merged(10))
      }

      limit.check()
    }
  })
}

// A merge mustn't copy the value or the kept writes of a key that it adds to.
fn small_merges_into_a_large_value() {
  var map = LearningMap<Int, Signs>.new()
  limit = TimeLimit(60s)
  for n in 0..count {
    limit.check()
    check(map.merge_all_or_nothing(written_by_workers(1, _ => signs([n]))) is :merged(1))
  }
}

fn one_large_merge<V: Join>(value: V) {
  var giver = LearningMap<Int, V>.new(), receiver = LearningMap<Int, V>.new()
  timed("  the giver's writes", () => for key in 0..count { giver.write(key, value, "worker") })
  timed("  its merge", () => check(receiver.merge(giver).gained == count))
  timed("  a repeat", () => check(receiver.merge(giver).gained == 0))
}

// Each side has `size` writes, and `pairs` of them contradict one on the other side. This is
// quadratic in the pairs, but not in the rest.
fn conflict_between_many_writes(size: Size, pairs: Size) {
  var receiver = written_by_workers(size, n => signs([n]))
  giver = written_by_workers(size, n => signs([if n < pairs { ~n } else { size + n }]))
  report = timed("  just the merge", () => receiver.merge(giver))
  :conflict(sources) = report.refusals[0].reason else panic("wrong answer")
  check(sources.receiver.size == pairs and sources.giver.size == pairs)
}

data Bounds { low: Int, high: Int } where low <= high

Bounds is Join {
  fn join(edit self, other: Bounds) {
    self = Bounds { low: max(@low, other.low), high: min(@high, other.high) }
  }

  fn conflicts_with(self, other: Bounds) -> Bool { @high < other.low or other.high < @low }
}

// Every write contradicts the other side's newest, and few contradict its oldest.
fn conflict_between_crossed_bounds() {
  var rising = LearningMap<Int, Bounds>.new(), falling = LearningMap<Int, Bounds>.new()
  for n in 1..=count {
    rising.write(0, Bounds { low: n, high: count }, "worker")
    falling.write(0, Bounds { low: 0, high: count - n }, "worker")
  }

  report = rising.merge(falling)
  :conflict(sources) = report.refusals[0].reason else panic("wrong answer")
  check(sources.receiver.size == count and sources.giver.size == count)
}

// A table that may not give one name two facts.
data Facts { known: Map<Text, Text> }

Facts is Join {
  fn join(edit self, other: Facts) {
    // The map's claims are proved for this file's joins too, and need to know what the loop does.
    claim every each: Text {
      @known.get(each) == (other.known.get(each) else (old @known).get(each))
    }

    for name, fact in other.known { @known[name] = fact }
  }

  fn conflicts_with(self, other: Facts) -> Bool {
    other.known.any((name, fact) => @known.get(name) is some(mine) and mine != fact)
  }

  fn covers(self, other: Facts) -> Bool {
    other.known.all((name, fact) => @known.get(name) is some(mine) and mine == fact)
  }
}

fn checksums(files: [Int], age: Str) -> Facts {
  Facts { known: Map.of(files, n => ("file{n}", "{age}{n}")) }
}

fn one_wrong_checksum() {
  var map = written_by_workers(worker_count, n => checksums([n], "old"))
  var manifest = checksums(List.filled_by(worker_count, n => n), "old")
  last = worker_count - 1
  manifest.known["file{last}"] = "new{last}"
  check_refused(edit map, manifest, ["w{last}"])
}

fn one_wrong_sign() {
  var map = written_by_workers(worker_count, n => signs([n]))
  unseen = List.filled_by(worker_count, n => worker_count + n)
  check_refused(edit map, signs(unseen + [-8]), ["w7"])
  check(map.write(0, signs(unseen), "manifest"))
}

// The manifest contradicts every worker's write.
fn all_wrong<V: Join>(manifest: V, value_of: fn(Int) -> V) {
  var many = written_by_workers(worker_count, value_of), one = LearningMap<Int, V>.new()
  one.write(0, manifest, "manifest")
  workers = List.filled_by(worker_count, n => "w{n}")
  check_refused(edit many, manifest, workers)
  check_merges_refused(edit many, one, Sources { receiver: workers, giver: ["manifest"] })
  check_merges_refused(edit one, many, Sources { receiver: ["manifest"], giver: workers })
}

fn all_wrong_checksums() {
  all_wrong(checksums(List.filled_by(worker_count, n => n), "new"), n => checksums([n], "old"))
}

fn all_wrong_signs() {
  all_wrong(signs(List.filled_by(worker_count, n => -n - 1)), n => signs([n]))
}

data Rectangle { left: Int = -1, right: Int = 900_000, bottom: Int = -1, top: Int = 900_000 }

Rectangle is Join {
  fn join(edit self, other: Rectangle) {
    self = Rectangle {
      left: max(@left, other.left),
      right: min(@right, other.right),
      bottom: max(@bottom, other.bottom),
      top: min(@top, other.top),
    }
  }

  fn conflicts_with(self, other: Rectangle) -> Bool {
    max(@left, other.left) > min(@right, other.right)
      or max(@bottom, other.bottom) > min(@top, other.top)
  }
}

// On each axis, one side's edge rises from 0 and the other's falls, by one with each write. They
// start far enough apart that about half of the writes contradict nothing, and mustn't be named.
const edge_writes = 100_000
const falling_start = edge_writes * 3 / 2

// The newest write on each side settles just one of the two axes.
fn conflict_between_crossed_rectangles() {
  var rising = LearningMap<Int, Rectangle>.new(), falling = LearningMap<Int, Rectangle>.new()
  for n in 0..edge_writes {
    rising.write(0, Rectangle { left: n }, "left{n}")
    falling.write(0, Rectangle { right: falling_start - n }, "right{n}")
  }

  for n in 0..edge_writes {
    rising.write(0, Rectangle { bottom: n }, "bottom{n}")
    falling.write(0, Rectangle { top: falling_start - n }, "top{n}")
  }

  sources = Sources {
    receiver: crossed("left") + crossed("bottom"),
    giver: crossed("right") + crossed("top"),
  }

  check_merges_refused(edit rising, falling, sources)
}

// The sources of the writes that took this edge past where the opposite one ended.
fn crossed(edge: Str) -> List<Text> {
  gap = falling_start - (edge_writes - 1)  // This is from one edge's start to the other's end.
  first = gap + 1                          // Edges that only touch don't conflict.
  List.filled_by(edge_writes - first, n => "{edge}{first + n}")
}

fn many_fallbacks<V: Join>(written: V, fallback: V) {
  var map = LearningMap<Int, V>.new()
  limit = TimeLimit(10s)
  for key in 0..count by 2 { map.write(key, written, "worker") }
  for key in 0..count {
    is_unwritten = key % 2 == 1
    settled = map.freeze_with_fallback(key, fallback, "defaults")
    check(settled.used_fallback == is_unwritten)
    check(settled.value == if is_unwritten { fallback } else { written })
  }

  limit.check()
}

// This makes the same map as `many_fallbacks`, to compare their times.
fn many_writes_and_freezes<V: Join>(even: V, odd: V) {
  var map = LearningMap<Int, V>.new()
  for key in 0..count by 2 { map.write(key, even, "worker") }
  for key in 0..count {
    if key % 2 == 1 { map.write(key, odd, "defaults") }
    check(map.freeze(key) is not none)
  }
}

fn main() {
  timed("many keys", many_keys)
  timed("one large union", one_large_union)
  timed("a large union among other members", large_union_among_other_members)
  timed("one threshold on many keys", one_threshold_on_many_keys)
  timed("many thresholds on one key", many_thresholds_on_one_key)
  timed("a conflict with many writes", conflict_with_many_writes)
  timed("small merges into a large map", small_merges_into_a_large_map)
  timed("small merges into a large value", small_merges_into_a_large_value)
  timed("one large merge", () => one_large_merge(Max(1)))
  timed("one large merge of kept writes", () => one_large_merge(Agree(1)))
  timed("a conflict between many writes", () => conflict_between_many_writes(count, 2))
  timed("a conflict of many pairs", () => conflict_between_many_writes(10_000, 10_000))
  timed("a conflict between crossed bounds", conflict_between_crossed_bounds)
  timed("a conflict between crossed rectangles", conflict_between_crossed_rectangles)
  timed("a large write with one wrong checksum", one_wrong_checksum)
  timed("a large write with one wrong sign", one_wrong_sign)
  timed("a large write with all checksums wrong", all_wrong_checksums)
  timed("a large write with all signs wrong", all_wrong_signs)
  timed("many fallbacks", () => many_fallbacks(Max(1), Max(2)))
  timed("the same by writes and freezes", () => many_writes_and_freezes(Max(1), Max(2)))
  timed("many fallbacks that are kept", () => many_fallbacks(Agree(1), Agree(2)))
  timed("the same by writes and freezes", () => many_writes_and_freezes(Agree(1), Agree(2)))
}
