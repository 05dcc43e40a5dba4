// Merging one map into another, by example.

import learnmap { Conflict, LearningMap, MergeReport, NotFrozen, Refusal, Sources }
import sim
import tasks
import learnmap/joins { Agree, Join, Max, Union }
import /helpers { Facts, Options, facts }

fn options(numbers: [Int]) -> Options {
  var bits: u8 = 0
  for number in numbers { bits |= u8(1) << number }
  Options { bits }
}

fn gained(count: Size, refusals: [Refusal<Text>] = []) -> MergeReport<Text> {
  MergeReport { gained: count, refusals }
}

fn conflict(key: Str, take receiver: List<Text>, take giver: List<Text>) -> Refusal<Text> {
  Refusal { key, reason: :conflict(Sources { receiver, giver }) }
}

fn too_late(key: Str) -> Refusal<Text> { Refusal { key, reason: :too_late } }

test "a merge fires the receiver's thresholds once, and leaves both maps at work" {
  var a = LearningMap<Text, Max<Int>>.new(), b = LearningMap<Text, Max<Int>>.new()
  a.write("eu", Max(80), "ann")
  a.write("us", Max(10), "ann")
  halfway = a.when_all([("eu", :at_least(Max(50))), ("us", :at_least(Max(50)))])
  b.write("us", Max(60), "bob")
  b.write("asia", Max(5), "bob")
  has_eu = b.when("eu", :written)

  expect a.merge(b) == gained(2)
  expect a.take_ticket(halfway) is not none
  expect a.merge(b) == gained(0)
  expect a.take_tickets().is_empty()
  expect b.status(has_eu) == :waiting
  expect a.get("us") fails NotFrozen {}
  expect b.get("us") fails NotFrozen {}

  b.write("us", Max(70), "bob")
  expect a.merge_all_or_nothing(b) == :merged(1)
  a.freeze_all()
  expect a.entries() == [("asia", Max(5)), ("eu", Max(80)), ("us", Max(70))]
}

test "a map and its copy each give their own ticket, and merging gives neither another" {
  var a = LearningMap<Text, Max<Int>>.new()
  halfway = a.when("eu", :at_least(Max(50)))
  var b = copy a
  b.write("eu", Max(60), "bob")
  expect b.take_ticket(halfway) is not none
  expect a.status(halfway) == :waiting

  expect a.merge(b) == gained(1)
  expect a.take_ticket(halfway) is not none
  expect b.merge(a) == gained(0)
  expect a.take_tickets().is_empty() and b.take_tickets().is_empty()
}

test "a conflict on one key, and sources that pass through two merges" {
  var a = LearningMap<Text, Agree<Int>>.new(1), b = LearningMap<Text, Agree<Int>>.new(2)
  a.write("port", Agree(80), "ann")
  has_retries = a.when("retries", :written)
  b.write("retries", Agree(3), "cy")
  b.write("port", Agree(443), "bob")
  on_port = conflict("port", ["ann"], ["bob"])

  expect a.merge_all_or_nothing(b) == :refused([on_port])
  expect a.status(has_retries) == :waiting
  expect a.merge(b) == gained(1, [on_port])
  expect a.take_ticket(has_retries) is not none

  var c = LearningMap<Text, Agree<Int>>.new(3)
  expect c.merge(a) == gained(2)
  expect c.write("retries", Agree(4), "dee") fails Conflict { earlier: ["cy"], .. }
}

test "the receiver's freezes hold, and the giver's don't travel" {
  var a = LearningMap<Text, Union<Int>>.new(), b = LearningMap<Text, Union<Int>>.new()
  a.write("x", Union([1, 2]), "ann")
  a.write("y", Union([1]), "ann")
  for key in ["x", "y", "z"] { a.freeze("{key}") }
  b.write("x", Union([2]), "bob")
  b.write("y", Union([1, 3]), "bob")
  b.write("z", Union<Int>([]), "bob")
  b.write("w", Union([7]), "bob")
  b.freeze_all()

  report = a.merge(b)
  expect report.gained == 1
  expect report.refusals.sorted_by(refusal => refusal.key[..]) == [too_late("y"), too_late("z")]
  expect a.write("w", Union([8]), "ann")
  a.freeze_all()
  expect a.entries() == [("w", Union([7, 8])), ("x", Union([1, 2])), ("y", Union([1]))]
}

test "a wholly frozen map takes a merge of what it knows, but not a new key's empty union" {
  var a = LearningMap<Text, Union<Int>>.new(), b = LearningMap<Text, Union<Int>>.new()
  a.write("x", Union([1, 2]), "ann")
  a.freeze_all()
  b.write("x", Union([2]), "bob")
  expect a.merge_all_or_nothing(b) == :merged(0)

  b.write("y", Union<Int>([]), "bob")
  expect a.merge_all_or_nothing(b) == :refused([too_late("y")])
  expect a.entries() == [("x", Union([1, 2]))]
}

test "nothing of a refused key gets in, and a conflict comes before too late" {
  var a = LearningMap<Text, Options>.new(), b = LearningMap<Text, Options>.new()
  a.write("k", options([1, 2]), "ann")
  narrowed = a.when("k", :at_least(options([2])))
  b.write("k", options([2, 3]), "bob")
  b.write("k", options([1, 3]), "cy")
  report = gained(0, [conflict("k", ["ann"], ["bob", "cy"])])

  expect a.merge(b) == report
  expect a.status(narrowed) == :waiting
  expect a.freeze("k") == options([1, 2])
  expect a.merge(b) == report
}

test "a conflict names each write that contradicts a single one on the other side" {
  var a = LearningMap<Text, Options>.new(), b = LearningMap<Text, Options>.new()
  a.write("k", options([1, 2, 3, 4]), "ann")
  a.write("k", options([1, 2]), "al")
  b.write("k", options([2, 3, 4]), "bob")
  b.write("k", options([3, 4]), "cy")
  b.write("k", options([4]), "dee")

  expect a.merge(b) == gained(0, [conflict("k", ["al"], ["cy", "dee"])])
  expect b.merge(a) == gained(0, [conflict("k", ["cy", "dee"], ["al"])])
}

test "each side is named oldest first, whichever of the other's writes it contradicts" {
  var a = LearningMap<Text, Facts>.new(), b = LearningMap<Text, Facts>.new()
  a.write("k", facts([("a", 1)]), "ann")
  a.write("k", facts([("d", 1)]), "amy")
  a.write("k", facts([("b", 1), ("c", 1)]), "al")
  b.write("k", facts([("b", 2)]), "bob")
  b.write("k", facts([("d", 1), ("e", 1)]), "bea")
  b.write("k", facts([("a", 2), ("c", 2)]), "ben")

  expect a.merge(b) == gained(0, [conflict("k", ["ann", "al"], ["bob", "ben"])])
  expect b.merge(a) == gained(0, [conflict("k", ["bob", "ben"], ["ann", "al"])])
  expect a.freeze("k") == facts([("a", 1), ("b", 1), ("c", 1), ("d", 1)])
}

test "the two zeros agree, and a key keeps the one that it had first" {
  var a = LearningMap<Text, Agree<F64>>.new(), b = LearningMap<Text, Agree<F64>>.new()
  a.write("k", Agree(-0.0), "ann")
  b.write("k", Agree(0.0), "bob")

  expect a.merge(b) == gained(0)
  expect a.write("k", Agree(1.0), "cy") fails Conflict { earlier: ["ann"], .. }
  expect (try a.freeze("k")).value.bits() == 0x8000_0000_0000_0000
}

test "writes arrive in their old order, and are only kept if they add something" {
  var a = LearningMap<Text, Options>.new(), b = LearningMap<Text, Options>.new()
  a.write("k", options([1, 2, 3]), "ann")
  b.write("k", options([1, 2, 3, 4]), "bob")
  b.write("k", options([2, 3, 4]), "cy")
  for round in 0..1000 {
    report = gained(if round == 0 { 1 } else { 0 })
    expect a.merge(b) == report
    expect b.merge(a) == report
  }

  expect a.write("k", options([5]), "dee") fails Conflict { earlier: ["ann", "cy"], .. }
  expect b.write("k", options([5]), "dee") fails Conflict { earlier: ["bob", "cy", "ann"], .. }
}

fn is_exactly(held: Max<Int>, wanted: Int) -> Bool { held.value == wanted }

test "no threshold sees a merge half done" {
  var a = LearningMap<Text, Max<Int>>.new(), b = LearningMap<Text, Max<Int>>.new()
  a.write("y", Max(1), "ann")
  halfway = a.when_all([("x", :written), ("y", :passes(is_exactly(_, 1)))])
  done = a.when_all([("x", :written), ("y", :passes(is_exactly(_, 2)))])
  for key in each(["x", "y"], ["y", "x"]) { b.write("{key}", Max(2), "bob") }

  expect a.merge(b) == gained(2)
  expect a.status(halfway) == :waiting and a.status(done) == :ready
}

test "a map gains nothing from itself, or from one with only a ticket and a frozen key" {
  var a = LearningMap<Text, Agree<Int>>.new(), b = LearningMap<Text, Agree<Int>>.new()
  a.write("port", Agree(80), "ann")
  at_once = b.when_all([])
  b.freeze("port")

  expect a.merge(a) == gained(0)
  expect a.merge(b) == gained(0)
  expect a.take_tickets().is_empty() and not a.owns(at_once) and not a.is_frozen("port")
  expect b.status(at_once) == :ready
}

expect "{conflict("k", ["ann", "al"], ["bob", "cy"])}"
  == "what bob, cy wrote to k in the giver conflicts with what ann, al wrote in the receiver"

expect "{too_late("y")}" == "the merge adds to y, which is frozen in the receiver"

expect "{Refusal { key: (1, 2), reason: :too_late }}"
  == "the merge adds to (1, 2), which is frozen in the receiver"

type Seat { row: Int }

test "keys needn't be sortable or printable" {
  var a = LearningMap<Seat, Agree<Int>>.new(), b = LearningMap<Seat, Agree<Int>>.new()
  expect a.try_write(Seat { row: 1 }, Agree(1), "ann") is :added
  for row in [1, 2] { expect b.try_write(Seat { row }, Agree(2), "bob") is :added }

  report = a.merge(b)
  expect report.gained == 1
  expect report.refusals is [Refusal { key: Seat { row: 1 }, reason: :conflict(_) }]
}

// This breaks the laws, since 1 conflicts with 5 but not with 9, which covers 5.
data Fickle { value: Int }

Fickle is Join {
  fn join(edit self, other: Fickle) { @value = max(@value, other.value) }
  fn conflicts_with(self, other: Fickle) -> Bool { (@value, other.value) is (1, 5) | (5, 1) }
}

fn merge_fickle_values() -> Size {
  var a = LearningMap<Int, Fickle>.new(), b = LearningMap<Int, Fickle>.new()
  _ = a.try_write(0, Fickle { value: 1 }, "ann")
  for value in [5, 9] { _ = b.try_write(0, Fickle { value }, "bob") }
  a.merge(b).gained
}

test "a merge panics before it would join values that conflict" {
  sim.allow_panics(1)
  expect tasks.isolated(merge_fickle_values) fails tasks.StopReport { .. }
}
