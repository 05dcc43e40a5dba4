import sim
import ./helpers { Facts, Options, facts }
import ./joins { Agree, Max, Union }

test "a write is joined with what's there" {
  var map = LearningMap<Text, Max<Int>>.new()
  expect map.write("a", Max(3), "ann")
  expect map.write("a", Max(7), "bob")
  expect not map.write("a", Max(5), "cy")
  expect map.freeze("a") == Max(7)
  expect map.get("a") == Max(7)
}

test "a key can't be read until it's frozen, nor the whole map until all of it is" {
  var map = LearningMap<Text, Max<Int>>.new()
  map.write("a", Max(3), "ann")
  expect map.get("a") fails NotFrozen {}
  expect map.get("unwritten") fails NotFrozen {}
  map.freeze("a")
  expect map.is_frozen("a") and not map.is_frozen("unwritten")
  expect map.entries() fails NotFrozen {}
  expect map.unordered() fails NotFrozen {}
}

test "a frozen key accepts only writes that add nothing" {
  var map = LearningMap<Text, Union<Int>>.new()
  map.write("a", Union([1, 2]), "ann")
  map.freeze("a")
  expect not map.write("a", Union([2]), "bob")
  expect map.write("a", Union([2, 3]), "cy") fails TooLate { key: "a", source: "cy" }

  expect map.get("a") == Union([1, 2])
  expect map.write("b", Union([3]), "cy")
}

test "a key that's frozen before any write stays empty" {
  var map = LearningMap<Text, Union<Int>>.new()
  map.freeze("a")
  expect map.write("a", Union<Int>([]), "ann") fails TooLate { .. }
  expect map.get("a") is none
  map.freeze_all()
  expect map.write("b", Union([1]), "ann") fails TooLate { .. }
  expect map.entries().is_empty()
}

test "a conflict leaves the key as it was, frozen or not" {
  var map = LearningMap<Text, Agree<Int>>.new()
  map.write("a", Agree(1), "ann")
  expect map.write("a", Agree(2), "bob") fails Conflict { .. }
  map.freeze("a")
  expect map.write("a", Agree(2), "bob") fails Conflict { .. }
  expect map.get("a") == Agree(1)
}

test "entries don't show the order of the writes" {
  var map = LearningMap<Int, Max<Int>>.new()
  for key in each([2, 1, 3], [3, 2, 1]) { map.write(key, Max(key * 10), "ann") }
  map.freeze_all()
  expect map.entries() == [(1, Max(10)), (2, Max(20)), (3, Max(30))].list()
}

test "the same writes give the same map in any order, with any repeats" (
  writes: List<(Bool, List<u8>)>,
) {
  var first = LearningMap<Bool, Union<u8>>.new(), second = LearningMap<Bool, Union<u8>>.new()
  for (key, members) in writes { first.write(key, Union(members), "ann") }

  var pile = writes + writes.filter(_ => Sim.below(2) == 0)
  while not pile.is_empty() {
    (key, members) = pile.swap_remove(Sim.below(pile.size))
    second.write(key, Union(members), "bob")
  }

  first.freeze_all()
  second.freeze_all()
  expect first.entries() == second.entries()
}

test "a conflict names the refused write and the one that it contradicts" {
  var map = LearningMap<Text, Agree<Int>>.new()
  map.write("port", Agree(80), "ann")
  map.write("size", Agree(9), "bob")
  map.write("port", Agree(80), "cy")
  expect map.write("port", Agree(443), "dee") fails Conflict {
    key: "port",
    source: "dee",
    earlier: ["ann"],
  }

  expect map.try_write("port", Agree(443), "dee")
    is :conflict([Write { source: "ann", value: Agree { value: 80 } }])
}

expect "{Conflict { key: "port", source: "dee", earlier: ["ann", "bob"] }}"
  == "the write to port by dee conflicts with what ann, bob wrote"

expect "{TooLate { key: "port", source: "dee" }}" == "the write to port by dee adds to a frozen key"
expect "{NotFrozen {}}" == "an exact value can't be read until it's frozen"

test "a conflict among three writes names all three, and no refused one" {
  var map = LearningMap<Text, Options>.new()
  map.write("day", Options { bits: 0b0011 }, "ann")
  expect map.write("day", Options { bits: 0b1000 }, "refused") fails Conflict { .. }
  map.write("day", Options { bits: 0b0110 }, "bob")
  expect map.write("day", Options { bits: 0b0101 }, "cy") fails Conflict {
    earlier: ["ann", "bob"],
    ..,
  }
}

test "a source is named once for each of its writes in a conflict" {
  var map = LearningMap<Text, Facts>.new()
  map.write("k", facts([("a", 1)]), "ann")
  map.write("k", facts([("b", 1)]), "cy")
  map.write("k", facts([("c", 1)]), "ann")
  var message = "accepted"
  _ = map.write("k", facts([("c", 2), ("a", 2)]), "bob") catch refusal { message = "{refusal}" }
  expect message == "the write to k by bob conflicts with what ann, ann wrote"
}

test "a conflict has a write to name, however many keys came first" {
  var map = LearningMap<Int, Agree<Int>>.new()
  for key in 0..1000 { map.write(key, Agree(key), "worker {key}") }
  for key in 0..1000 {
    expect map.try_write(key, Agree(-1), "last")
      == :conflict([Write<Agree<Int>> { source: "worker {key}", value: Agree(key) }])
  }
}

test "repeats, and writes that can't conflict, aren't kept" {
  var agreed = LearningMap<Int, Agree<Int>>.new(), highest = LearningMap<Int, Max<Int>>.new()
  for n in 0..100 {
    agreed.write(0, Agree(1), "worker {n}")
    highest.write(0, Max(n), "worker {n}")
  }

  expect agreed.kept_writes[0].size == 1 and highest.kept_writes.is_empty()
}

test "nor are they kept when they come by a merge" {
  var agreed = LearningMap<Int, Agree<Int>>.new(), highest = LearningMap<Int, Max<Int>>.new()
  for n in 0..100 {
    var same = LearningMap<Int, Agree<Int>>.new(), higher = LearningMap<Int, Max<Int>>.new()
    same.write(0, Agree(1), "worker {n}")
    higher.write(0, Max(n), "worker {n}")
    _ = agreed.merge(same)
    _ = highest.merge(higher)
  }

  expect agreed.kept_writes[0].size == 1 and highest.kept_writes.is_empty()
}

fn write_to_two_types_of_map() {
  var highest = LearningMap<Int, Max<Int>>.new(), agreed = LearningMap<Text, Agree<Int>>.new()
  highest.write(1, Max(1), "ann")
  agreed.write("a", Agree(1), "ann")
  agreed.write("a", Agree(2), "bob")
}

expect write_to_two_types_of_map() fails Conflict { source: "bob", .. }
