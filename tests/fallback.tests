// Freezing a key with a fallback, by example.

import learnmap { Conflict, LearningMap, NotFrozen, Refusal, Settled, Sources, TooLate }
import learnmap/joins { Agree, Join, Max, Union }

fn used<V: Join>(take value: V) -> Settled<V> { Settled { value, used_fallback: true } }

fn not_used<V: Join>(take value: V) -> Settled<V> { Settled { value, used_fallback: false } }

test "a key keeps its value, and the ignored fallback is never named" {
  var map = LearningMap<Text, Agree<Int>>.new()
  map.write("port", Agree(80), "ann")
  expect map.freeze_with_fallback("port", Agree(443), "defaults") == not_used(Agree(80))
  expect map.get("port") == Agree(80)
  for port in [443, 22] {
    expect map.write("port", Agree(port), "bob") fails Conflict { earlier: ["ann"], .. }
  }
}

test "a key with no value takes the fallback as a write, once" {
  var map = LearningMap<Text, Agree<Int>>.new()
  map.write("port", Agree(80), "ann")
  both = map.when_all([("port", :written), ("retries", :written)])
  expect map.freeze_with_fallback("retries", Agree(3), "defaults") == used(Agree(3))
  expect map.take_ticket(both) is not none
  expect map.get("port") fails NotFrozen {}
  expect map.try_write("retries", Agree(3), "bob") is :already_known
  expect map.write("retries", Agree(4), "bob") fails Conflict { earlier: ["defaults"], .. }

  expect map.freeze_with_fallback("retries", Agree(each(5, 3)), "defaults") == not_used(Agree(3))
  expect map.take_tickets().is_empty()
}

test "an ignored fallback fires nothing, and nor does one that falls short" {
  var map = LearningMap<Text, Max<Int>>.new()
  map.write("eu", Max(10), "ann")
  eu = map.when("eu", :at_least(Max(50)))
  us = map.when("us", :at_least(Max(50)))
  expect map.freeze_with_fallback("eu", Max(60), "defaults") == not_used(Max(10))
  expect map.freeze_with_fallback("us", Max(0), "defaults") == used(Max(0))
  expect map.take_tickets().is_empty()
  expect map.status(eu) == :unreachable and map.status(us) == :unreachable
  expect map.write("us", Max(1), "bob") fails TooLate { key: "us", source: "bob" }
}

test "an empty union is a value, whether it was written or is the fallback" {
  var map = LearningMap<Text, Union<Int>>.new()
  empty = Union<Int>([])
  map.write("x", empty, "ann")
  has_y = map.when("y", :written)
  expect map.freeze_with_fallback("x", Union([1]), "defaults") == not_used(empty)
  expect map.freeze_with_fallback("y", empty, "defaults") == used(empty)
  expect map.take_ticket(has_y) is not none
  map.freeze_all()
  expect map.entries() == [("x", empty), ("y", empty)]
}

test "a fallback travels in merges with its source, but its freeze doesn't" {
  var a = LearningMap<Text, Agree<Int>>.new(), b = LearningMap<Text, Agree<Int>>.new()
  expect a.freeze_with_fallback("retries", Agree(3), "defaults") == used(Agree(3))
  b.write("retries", Agree(5), "cy")
  report = a.merge(b)
  expect report.gained == 0
  expect report.refusals is [
    Refusal {
      key: "retries",
      reason: :conflict(Sources { receiver: ["defaults"], giver: ["cy"] }),
    },
  ]

  var c = LearningMap<Text, Agree<Int>>.new()
  expect c.merge(a).gained == 1
  expect c.get("retries") fails NotFrozen {}
  expect c.write("retries", Agree(4), "bob") fails Conflict { earlier: ["defaults"], .. }
}

test "a key that's already frozen stays as it is, even if it's empty" {
  var map = LearningMap<Text, Agree<Int>>.new()
  map.write("port", Agree(80), "ann")
  has_retries = map.when("retries", :written)
  if each(true, false) {
    map.freeze_all()
  } else {
    map.freeze("port")
    map.freeze("retries")
  }

  expect map.freeze_with_fallback("port", Agree(443), "defaults") == not_used(Agree(80))
  expect map.freeze_with_fallback("retries", Agree(3), "defaults")
    is Settled { value: none, used_fallback: false }
  expect map.get("retries") is none
  expect map.status(has_retries) == :unreachable
  expect map.write("retries", Agree(4), "bob") fails TooLate { .. }
}

data Untouchable { value: Int }

Untouchable is Join {
  fn join(edit self, _other: Untouchable) { panic("it was joined") }
  fn conflicts_with(self, _other: Untouchable) -> Bool { panic("it was checked for a conflict") }
}

test "an ignored fallback never reaches the join" {
  var map = LearningMap<Text, Untouchable>.new()
  map.write("x", Untouchable { value: 1 }, "ann")
  expect map.freeze_with_fallback("x", Untouchable { value: 2 }, "defaults")
    == not_used(Untouchable { value: 1 })
}

type Seat { row: Int }

test "a fallback's key needn't be sortable or printable" {
  var map = LearningMap<Seat, Agree<Int>>.new()
  expect map.freeze_with_fallback(Seat { row: 1 }, Agree(3), "defaults") == used(Agree(3))
}
