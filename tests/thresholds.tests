import learnmap { LearningMap, Level }
import sim
import tasks
import learnmap/joins { Agree, Max, Min, Union }

test "a threshold fires once, on the first write that satisfies it" {
  var map = LearningMap<Text, Max<Int>>.new()
  five = map.when("a", :at_least(Max(5)))
  map.write("a", Max(4), "ann")
  map.write("b", Max(9), "ann")
  expect map.take_ticket(five) is none

  map.write("a", Max(5), "bob")
  ticket = try map.take_ticket(five)
  expect ticket.threshold == five and ticket.goals is [("a", :at_least(Max { value: 5 }))]

  map.write("a", Max(6), "cy")
  expect map.take_ticket(five) is none and map.take_tickets().is_empty()
}

test "a Min is at least a level once it says that much, and so is no larger" {
  var map = LearningMap<Text, Min<Int>>.new()
  cheap = map.when("price", :at_least(Min(10)))
  map.write("price", Min(12), "ann")
  expect map.status(cheap) == :waiting
  map.write("price", Min(9), "bob")
  expect map.take_ticket(cheap) is not none

  expect map.freeze("price") == Min(9)
  expect map.try_write("price", Min(11), "cy") is :already_known
  expect map.try_write("price", Min(8), "cy") is :too_late
}

test "a threshold that's already reached fires at once, even on a frozen key" {
  var map = LearningMap<Text, Agree<Int>>.new()
  map.write("a", Agree(1), "ann")
  map.freeze("a")
  written = map.when("a", :written)
  no_goals = map.when_all([])
  expect map.take_tickets().map(ticket => ticket.threshold) == [written, no_goals].list()
}

test "a threshold on several keys waits for all of them" {
  var map = LearningMap<Int, Max<Int>>.new()
  all = map.when_all([(1, :at_least(Max(1))), (2, :written), (1, :at_least(Max(2)))])
  for (key, value) in each(
    [(1, 1), (2, 0), (1, 2)],
    [(2, 0), (1, 1), (1, 2)],
    [(1, 1), (1, 2), (2, 0)],
  ) {
    expect map.take_ticket(all) is none
    map.write(key, Max(value), "ann")
  }

  expect map.take_ticket(all) is not none
}

type Member = u8 where it < 5

test "a threshold on unions fires on the write of its last member" (
  goals: [(Bool, [Member; 3]); 3],
  writes: List<(Bool, Member)>,
) {
  var map = LearningMap<Bool, Union<Member>>.new()
  all = map.when_all(
    goals.map(((key, members)) => (key, Level<Union<Member>>.at_least(Union(members))))
  )
  wanted = goals.flat_map(((key, members)) => members.map(member => (key, member)))
  var missing = Set.of(wanted)
  for (key, member) in writes + wanted {
    map.write(key, Union<Member>([member]), "ann")
    missing.swap_remove((key, member))
    expect (map.status(all) == :ready) == missing.is_empty()
  }
}

fn has_quorum(votes: Union<Text>, size: Int) -> Bool { votes.size() >= size }

test "a threshold can be a test of the value" {
  var map = LearningMap<Int, Union<Text>>.new()
  quorum = map.when(7, :passes(has_quorum(_, 2)))
  map.write(7, Union<Text>(["ann"]), "ann")
  map.write(7, Union<Text>(["ann"]), "ann")
  expect map.take_ticket(quorum) is none
  map.write(7, Union<Text>(["bob"]), "bob")
  expect map.take_ticket(quorum) is not none
}

test "a refused write fires nothing" {
  var map = LearningMap<Text, Agree<Int>>.new()
  _ = map.when("a", :at_least(Agree(2)))
  _ = map.when("b", :written)
  map.write("a", Agree(1), "ann")
  map.freeze("b")
  expect map.write("a", Agree(2), "bob") fails learnmap.Conflict { .. }
  expect map.write("b", Agree(2), "bob") fails learnmap.TooLate { .. }
  expect map.take_tickets().is_empty()
}

test "tickets come in the order of registration, and not that of the writes" {
  var map = LearningMap<Int, Max<Int>>.new()
  first = map.when(1, :written)
  second = map.when(2, :written)
  for key in each([1, 2], [2, 1]) { map.write(key, Max(0), "ann") }
  expect map.take_tickets().map(ticket => ticket.threshold) == [first, second].list()
}

test "freezing a key that has reached its level doesn't stop a threshold" {
  var map = LearningMap<Int, Max<Int>>.new()
  both = map.when_all([(1, :written), (2, :written)])
  map.write(2, Max(0), "ann")
  map.freeze(2)
  expect map.status(both) == :waiting
  map.write(1, Max(0), "ann")
  map.freeze_all()
  expect map.status(both) == :ready
  _ = map.take_ticket(both)
  expect map.status(both) == :taken
}

test "a reader can tell when a threshold will never fire" {
  var map = LearningMap<Int, Agree<Int>>.new()
  frozen_short = map.when_all([(1, :written), (2, :written)])
  contradicted = map.when(3, :at_least(Agree(5)))
  map.freeze(2)
  expect map.status(frozen_short) == :unreachable and map.status(contradicted) == :waiting
  map.write(3, Agree(6), "ann")
  expect map.status(contradicted) == :unreachable
}

test "goals that contradict each other are only unreachable once their key has a value" {
  var map = LearningMap<Text, Agree<Int>>.new()
  both = map.when_all([("port", :at_least(Agree(80))), ("port", :at_least(Agree(443)))])
  expect map.status(both) == :waiting
  map.write("port", Agree(80), "ann")
  expect map.status(both) == :unreachable
  expect map.take_ticket(both) is none
}

test "a map refuses another's threshold, and keeps its own reader's ticket" {
  sim.allow_panics(2)
  var first = LearningMap<Int, Max<Int>>.new(id: 1), second = LearningMap<Int, Max<Int>>.new(id: 2)
  foreign = first.when(0, :written)
  own = second.when(0, :written)
  second.write(0, Max(1), "ann")
  expect foreign != own and second.owns(own) and not second.owns(foreign)
  expect_refusal(second, foreign)
  expect second.take_ticket(own)?.threshold == own and second.owns(own)
}

test "a copy of a map has the thresholds from before it was made, and refuses a later one" {
  sim.allow_panics(2)
  var map = LearningMap<Int, Max<Int>>.new()
  earlier = map.when_all([])
  var snapshot = copy map
  later = map.when_all([])
  expect_refusal(snapshot, later)
  expect snapshot.take_ticket(earlier) is not none and map.take_ticket(earlier) is not none
}

fn expect_refusal(map: LearningMap<Int, Max<Int>>, threshold: learnmap.Threshold) {
  expect tasks.isolated(() => map.status(threshold)) fails tasks.StopReport { .. }
  expect tasks.isolated(() => {
    var scratch = copy map
    scratch.take_ticket(threshold) is none
  }) fails tasks.StopReport { .. }
}
