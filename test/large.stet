// Runs large inputs through the map, in the shapes that a careless design makes quadratic.

import learnmap { Conflict, LearningMap, Level, Refusal, Sources }
import learnmap/joins { Agree, Join, Max, Union }

const count = 1_000_000
const file_count = 100_000

fn check(is_right: Bool) {
  if not is_right { panic("wrong answer") }
}

fn many_keys() {
  var map = LearningMap<Int, Agree<Int>>.new()
  for key in 0..count { _ = map.when(key, :written) }
  for n in 0..2 * count { map.write(n % count, Agree(n % count), "worker") }
  check(map.take_tickets().size == count)
  check(map.try_write(count - 1, Agree(0), "last") is :conflict([_]))
  map.freeze_all()
  check(map.entries().size == count)
}

fn one_large_union() {
  var map = LearningMap<Int, Union<Int>>.new()
  complete = map.when(0, :at_least(Union(List.filled_by(count, n => n))))
  for n in 0..count { map.write(0, Union([n]), "worker") }
  check(map.take_ticket(complete) is not none and map.freeze(0)?.size() == count)
}

// The key is larger than the level from the start, so their sizes don't show that it falls short.
fn large_union_among_other_members() {
  var map = LearningMap<Int, Union<Int>>.new()
  wanted = List.filled_by(count, n => n)
  _ = map.when(0, :at_least(Union(wanted)))
  _ = map.when(0, :at_least(Union(wanted.reversed())))

  // This one gets to the end of another level first, and has to start the next from its beginning.
  _ = map.when_all([(1, :at_least(Union(wanted))), (0, :at_least(Union(wanted)))])
  map.write(1, Union(wanted.map(n => n - 1)), "all but the last")
  map.write(1, Union([count - 1]), "the last")
  map.write(0, Union(wanted.map(n => count + n)), "others")

  // This takes under a second, and hours if each write tests the level from its first member.
  deadline = Clock.monotonic() + 60s
  for n in wanted {
    if Clock.monotonic() > deadline { panic("too slow") }
    check(map.take_tickets().is_empty())
    map.write(0, Union([n]), "worker")
  }

  check(map.take_tickets().size == 3)
}

fn one_threshold_on_many_keys() {
  var map = LearningMap<Int, Max<Int>>.new()
  all = map.when_all(List.filled_by(count, key => (key, Level<Max<Int>>.written)))
  for key in 0..count { map.write(key, Max(key), "worker") }
  check(map.take_ticket(all) is not none)
}

// This one is quadratic: each write tests every threshold that's waiting on its key.
fn many_thresholds_on_one_key() {
  var map = LearningMap<Int, Max<Int>>.new()
  for n in 0..10_000 { _ = map.when(0, :at_least(Max(n))) }
  for n in 0..10_000 {
    map.write(0, Max(n), "worker")
    check(map.take_tickets().size == 1)
  }
}

// Sets that may not have both a number and its complement.
data Signs { seen: Set<Int> }

Signs is Join {
  fn join(edit self, other: Signs) { @seen.add_all(other.seen) }
  fn conflicts_with(self, other: Signs) -> Bool { other.seen.any(n => @seen.has(~n)) }
  fn covers(self, other: Signs) -> Bool { @seen.has_all(other.seen) }
}

fn conflict_with_many_writes() {
  var map = LearningMap<Int, Signs>.new()
  for n in 1..=count { map.write(0, Signs { seen: Set.of([n]) }, "{n}") }
  _ = map.write(0, Signs { seen: Set.of([~7, ~count]) }, "last") catch Conflict(conflict) {
    check(conflict.earlier.join(" ") == "7 {count}")
    return
  }

  panic("the write was accepted")
}

fn small_merges_into_a_large_map() {
  var map = LearningMap<Int, Max<Int>>.new()
  for key in 0..count { map.write(key, Max(key), "worker") }

  // This takes a few hundredths of a second, and minutes if each merge goes through the receiver.
  start = Clock.monotonic()
  for n in 0..10_000 {
    var giver = LearningMap<Int, Max<Int>>.new()
    for at in 0..10 { giver.write(count + 10 * n + at, Max(n), "worker") }
    if n % 2 == 0 {
      check(map.merge(giver).gained == 10)
    } else {
      check(map.merge_all_or_nothing(giver) is :merged(10))
    }

    if Clock.monotonic() - start > 5s { panic("too slow") }
  }

  Console.print("  just the merges: {(Clock.monotonic() - start).ms()} ms")
}

// A merge mustn't copy the value or the kept writes of a key that it adds to.
fn small_merges_into_a_large_value() {
  var map = LearningMap<Int, Signs>.new()
  deadline = Clock.monotonic() + 60s
  for n in 0..count {
    if Clock.monotonic() > deadline { panic("too slow") }
    check(map.merge_all_or_nothing(written_singly([n])) is :merged(1))
  }
}

fn written_singly(numbers: [Int]) -> LearningMap<Int, Signs> {
  var map = LearningMap<Int, Signs>.new()
  for n in numbers { map.write(0, Signs { seen: Set.of([n]) }, "{n}") }
  map
}

fn one_large_merge<V: Join>(value: V) {
  var giver = LearningMap<Int, V>.new(), receiver = LearningMap<Int, V>.new()
  timed("  the giver's writes", () => for key in 0..count { giver.write(key, value, "worker") })
  timed("  its merge", () => check(receiver.merge(giver).gained == count))
  timed("  a repeat", () => check(receiver.merge(giver).gained == 0))
}

// Each side has `size` writes, and `pairs` of them contradict one on the other side. This is
// quadratic in the pairs, but not in the rest.
fn conflict_between_many_writes(size: Size, pairs: Size) {
  var receiver = written_singly(List.filled_by(size, n => n))
  giver = written_singly(List.filled_by(size, n => if n < pairs { ~n } else { size + n }))
  start = Clock.monotonic()
  report = receiver.merge(giver)
  Console.print("  just the merge: {(Clock.monotonic() - start).ms()} ms")
  :conflict(sources) = report.refusals[0].reason else panic("wrong answer")
  check(sources.receiver.size == pairs and sources.giver.size == pairs)
}

data Bounds { low: Int, high: Int } where low <= high

Bounds is Join {
  fn join(edit self, other: Bounds) {
    self = Bounds { low: max(@low, other.low), high: min(@high, other.high) }
  }

  fn conflicts_with(self, other: Bounds) -> Bool { @high < other.low or other.high < @low }
}

// Every write contradicts the other side's newest, and few contradict its oldest.
fn conflict_between_crossed_bounds() {
  var rising = LearningMap<Int, Bounds>.new(), falling = LearningMap<Int, Bounds>.new()
  for n in 1..=count {
    rising.write(0, Bounds { low: n, high: count }, "worker")
    falling.write(0, Bounds { low: 0, high: count - n }, "worker")
  }

  report = rising.merge(falling)
  :conflict(sources) = report.refusals[0].reason else panic("wrong answer")
  check(sources.receiver.size == count and sources.giver.size == count)
}

// A table that may not give one name two facts.
data Facts { known: Map<Text, Text> }

Facts is Join {
  fn join(edit self, other: Facts) {
    // The map's claims are proved for this file's joins too, and need to know what the loop does.
    claim every each: Text {
      @known.get(each) == (other.known.get(each) else (old @known).get(each))
    }

    for name, fact in other.known { @known[name] = fact }
  }

  fn conflicts_with(self, other: Facts) -> Bool {
    other.known.any((name, fact) => @known.get(name) is some(mine) and mine != fact)
  }

  fn covers(self, other: Facts) -> Bool {
    other.known.all((name, fact) => @known.get(name) is some(mine) and mine == fact)
  }
}

fn checksums(files: [Int], age: Str) -> Facts {
  Facts { known: Map.of(files, n => ("file{n}", "{age}{n}")) }
}

fn signs(numbers: [Int]) -> Signs { Signs { seen: Set.of(numbers) } }

fn written_by_workers<V: Join>(value_of: fn(Int) -> V) -> LearningMap<Int, V> {
  var map = LearningMap<Int, V>.new()
  for n in 0..file_count { map.write(0, value_of(n), "w{n}") }
  map
}

fn check_refused<V: Join>(edit map: LearningMap<Int, V>, value: V, earlier: [Text]) {
  start = Clock.monotonic()
  _ = map.write(0, value, "manifest") catch Conflict(conflict) {
    check_under_a_second("the write", start)
    check(conflict.earlier == earlier)
    return
  }

  panic("the write was accepted")
}

fn check_merges_refused<V: Join>(
  edit receiver: LearningMap<Int, V>,
  giver: LearningMap<Int, V>,
  sources: Sources,
) {
  refusals: List<Refusal<Int>> = [Refusal { key: 0, reason: :conflict(sources) }]
  var start = Clock.monotonic()
  report = receiver.merge(giver)
  check_under_a_second("the merge", start)
  check(report.gained == 0 and report.refusals == refusals)

  start = Clock.monotonic()
  outcome = receiver.merge_all_or_nothing(giver)
  check_under_a_second("the all-or-nothing merge", start)
  check(outcome == :refused(refusals))
}

fn check_under_a_second(call: Str, start: MonotonicTime) {
  time = Clock.monotonic() - start
  Console.print("  just {call}: {time.ms()} ms")
  if time >= 1s { panic("too slow") }
}

fn one_wrong_checksum() {
  var map = written_by_workers(n => checksums([n], "old"))
  var manifest = checksums(List.filled_by(file_count, n => n), "old")
  manifest.known["file99999"] = "new99999"
  check_refused(edit map, manifest, ["w99999"])
}

fn one_wrong_sign() {
  var map = written_by_workers(n => signs([n]))
  unseen = List.filled_by(file_count, n => file_count + n)
  check_refused(edit map, signs(unseen + [-8]), ["w7"])
  check(map.write(0, signs(unseen), "manifest"))
}

// The manifest contradicts every worker's write.
fn all_wrong<V: Join>(manifest: V, value_of: fn(Int) -> V) {
  var many = written_by_workers(value_of), one = LearningMap<Int, V>.new()
  one.write(0, manifest, "manifest")
  workers = List.filled_by(file_count, n => "w{n}")
  check_refused(edit many, manifest, workers)
  check_merges_refused(edit many, one, Sources { receiver: workers, giver: ["manifest"] })
  check_merges_refused(edit one, many, Sources { receiver: ["manifest"], giver: workers })
}

fn all_wrong_checksums() {
  all_wrong(checksums(List.filled_by(file_count, n => n), "new"), n => checksums([n], "old"))
}

fn all_wrong_signs() {
  all_wrong(signs(List.filled_by(file_count, n => -n - 1)), n => signs([n]))
}

data Rectangle { left: Int = -1, right: Int = 900_000, bottom: Int = -1, top: Int = 900_000 }

Rectangle is Join {
  fn join(edit self, other: Rectangle) {
    self = Rectangle {
      left: max(@left, other.left),
      right: min(@right, other.right),
      bottom: max(@bottom, other.bottom),
      top: min(@top, other.top),
    }
  }

  fn conflicts_with(self, other: Rectangle) -> Bool {
    max(@left, other.left) > min(@right, other.right)
      or max(@bottom, other.bottom) > min(@top, other.top)
  }
}

// The newest write on each side settles just one of the two axes.
fn conflict_between_crossed_rectangles() {
  var rising = LearningMap<Int, Rectangle>.new(), falling = LearningMap<Int, Rectangle>.new()
  for n in 0..100_000 {
    rising.write(0, Rectangle { left: n }, "left{n}")
    falling.write(0, Rectangle { right: 150_000 - n }, "right{n}")
  }

  for n in 0..100_000 {
    rising.write(0, Rectangle { bottom: n }, "bottom{n}")
    falling.write(0, Rectangle { top: 150_000 - n }, "top{n}")
  }

  sources = Sources {
    receiver: crossed("left") + crossed("bottom"),
    giver: crossed("right") + crossed("top"),
  }

  check_merges_refused(edit rising, falling, sources)
}

fn crossed(edge: Str) -> List<Text> { List.filled_by(49_998, n => "{edge}{50_002 + n}") }

fn many_fallbacks<V: Join>(written: V, fallback: V) {
  var map = LearningMap<Int, V>.new()
  deadline = Clock.monotonic() + 10s
  for key in 0..count by 2 { map.write(key, written, "worker") }
  for key in 0..count {
    is_unwritten = key % 2 == 1
    settled = map.freeze_with_fallback(key, fallback, "defaults")
    check(settled.used_fallback == is_unwritten)
    check(settled.value == if is_unwritten { fallback } else { written })
  }

  if Clock.monotonic() > deadline { panic("too slow") }
}

// This makes the same map as `many_fallbacks`, to compare their times.
fn many_writes_and_freezes<V: Join>(even: V, odd: V) {
  var map = LearningMap<Int, V>.new()
  for key in 0..count by 2 { map.write(key, even, "worker") }
  for key in 0..count {
    if key % 2 == 1 { map.write(key, odd, "defaults") }
    check(map.freeze(key) is not none)
  }
}

fn timed<E>(name: Str, work: fn() fails E) fails E {
  start = Clock.monotonic()
  work()
  Console.print("{name}: {(Clock.monotonic() - start).ms()} ms")
}

fn main() {
  timed("many keys", many_keys)
  timed("one large union", one_large_union)
  timed("a large union among other members", large_union_among_other_members)
  timed("one threshold on many keys", one_threshold_on_many_keys)
  timed("many thresholds on one key", many_thresholds_on_one_key)
  timed("a conflict with many writes", conflict_with_many_writes)
  timed("small merges into a large map", small_merges_into_a_large_map)
  timed("small merges into a large value", small_merges_into_a_large_value)
  timed("one large merge", () => one_large_merge(Max(1)))
  timed("one large merge of kept writes", () => one_large_merge(Agree(1)))
  timed("a conflict between many writes", () => conflict_between_many_writes(count, 2))
  timed("a conflict of many pairs", () => conflict_between_many_writes(10_000, 10_000))
  timed("a conflict between crossed bounds", conflict_between_crossed_bounds)
  timed("a conflict between crossed rectangles", conflict_between_crossed_rectangles)
  timed("a large write with one wrong checksum", one_wrong_checksum)
  timed("a large write with one wrong sign", one_wrong_sign)
  timed("a large write with all checksums wrong", all_wrong_checksums)
  timed("a large write with all signs wrong", all_wrong_signs)
  timed("many fallbacks", () => many_fallbacks(Max(1), Max(2)))
  timed("the same by writes and freezes", () => many_writes_and_freezes(Max(1), Max(2)))
  timed("many fallbacks that are kept", () => many_fallbacks(Agree(1), Agree(2)))
  timed("the same by writes and freezes", () => many_writes_and_freezes(Agree(1), Agree(2)))
}
