import ./joins { Agree, Join, Max, Min, Union }
import ./learnmap { LearningMap }

test "the built-in joins obey the laws" (a: Int, b: Int, c: Int) {
  check([Max(a), Max(b), Max(c)])
  check([Min(a), Min(b), Min(c)])
  check([Agree(a), Agree(b), Agree(c)])
  check([Union([a, b]), Union([b, c]), Union([c]), Union<Int>([])])
}

test "they obey them for floats, with both zeros" {
  floats = [0.0, -0.0, 1.5, F64.infinity(), -F64.infinity()]
  check(floats.map(x => Max(x)))
  check(floats.map(x => Min(x)))
  check(floats.map(x => Agree(x)))
}

// Each of these is a mistake that a user could make.
data Total { value: Int }
data Latest { value: Int }
data Midpoint { value: Int }
data Careless { value: Int }
data Boastful { value: Int }
data Stuck { value: Int }

Total is Join {
  fn join(edit self, other: Total) { @value += other.value }
}

Latest is Join {
  fn join(edit self, other: Latest) { @value = other.value }
}

Midpoint is Join {
  fn join(edit self, other: Midpoint) { @value = (@value + other.value) / 2 }
}

Careless is Join {
  fn join(edit self, other: Careless) { @value = max(@value, other.value) }
  fn covers(self, other: Careless) -> Bool { @value > other.value }
}

Boastful is Join {
  never_conflicts = true

  fn join(edit self, _other: Boastful) {}
  fn conflicts_with(self, other: Boastful) -> Bool { @value != other.value }
}

Stuck is Join {
  fn join(edit self, other: Stuck) { @value = max(@value, other.value) }
  fn find_missing(self, other: Stuck, start: Size) -> Size? {
    if start > 0 or @value < other.value { 1 } else { none }
  }
}

test "each kind of mistake is found" {
  expect check([Total { value: 1 }]) fails BrokenLaw { law: :idempotent, samples: [0] }
  expect check([0, 8].map(value => Latest { value })) fails BrokenLaw {
    law: :commutative,
    samples: [0, 1],
  }

  expect check([0, 8].map(value => Midpoint { value })) fails BrokenLaw {
    law: :associative,
    samples: [0, 0, 1],
  }

  expect check([Careless { value: 1 }]) fails BrokenLaw { law: :covers_agrees, samples: [0, 0] }
  expect check([0, 8].map(value => Boastful { value })) fails BrokenLaw {
    law: :never_conflicts,
    samples: [0, 1],
  }

  expect check([0, 8].map(value => Stuck { value })) fails BrokenLaw {
    law: :missing_agrees,
    samples: [0, 1],
  }
}

// A count for each replica. Its search only moves on from a count that's matched exactly.
data Picky { counts: [Int; 2] }

Picky is Join {
  fn join(edit self, other: Picky) {
    for at, count in other.counts { @counts[at] = max(@counts[at], count) }
  }

  fn find_missing(self, other: Picky, start: Size) -> Size? {
    if start > 0 and @counts[start] != other.counts[start] { return start }
    [0, 1].find_where(at => @counts[at] < other.counts[at])
  }
}

test "a search that's only wrong when a write goes past the level is found" {
  expect check([[1, 0], [1, 1], [1, 2]].map(counts => Picky { counts })) fails BrokenLaw {
    law: :missing_agrees,
    samples: [0, 1, 2],
  }
}

// A set of three flags. Its search is right except in one call, where it stays at `start`.
data Flawed { flags: u8, flaw: Search }
data Search { held: u8, level: u8, start: Size }

Flawed is Join {
  fn join(edit self, other: Flawed) { @flags |= other.flags }
  fn find_missing(self, other: Flawed, start: Size) -> Size? {
    search = Search { held: @flags, level: other.flags, start }
    if search == @flaw { return start }
    for at in start..3 {
      if (other.flags & ~@flags & (u8(1) << at)) != 0 { return at }
    }

    none
  }
}

// Whether some three of the values, written to a real map, reach the level without firing it.
fn can_hold_back_ticket(level: Flawed, values: [Flawed]) -> Bool {
  values.any(a => values.any(b => values.any(c => {
    var map = LearningMap<Int, Flawed>.new()
    threshold = map.when(0, :at_least(level))
    for value in [a, b, c] { _ = map.try_write(0, value, "ann") }
    map.status(threshold) == :waiting and map.freeze(0)?.covers(level) == true
  })))
}

test "a search is refused exactly when writing the samples can hold back a ticket" {
  flaw = Search { held: u8(each(0..8)), level: u8(each(0..8)), start: each(0..3) }
  values = List.filled_by(8, flags => Flawed { flags: u8(flags), flaw })
  level = values[flaw.level]
  for at, first in values {
    for second in values[at..] {
      samples = [level, first, second]
      if can_hold_back_ticket(level, samples) {
        expect check(samples) fails BrokenLaw { law: :missing_agrees, .. }
      } else {
        check(samples)
      }
    }
  }
}

expect "{BrokenLaw { law: :idempotent, samples: [2] }}"
  == "joining a value with itself has to give that value, which isn't so for the samples at [2]"
