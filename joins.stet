// The ways of combining values: the Join trait, for your own types, and four that are ready to use.

pub module

// A value that can only gain information.
//
// The order of writes is only irrelevant if joining is commutative, associative and idempotent,
// and if a conflict is a conflict in any order. `laws.check` tests that on sample values.
pub trait Join: Owned + Copy + Equal {
  // Set this to true if `conflicts_with` is always false. A map then keeps no earlier writes, since
  // it will never have to name them.
  const never_conflicts: Bool = false

  // Adds what `other` says to this value. It's never called on two values that conflict.
  join(edit self, other: Self)

  // Whether the two values can't both be true. No value may conflict with itself, so rule out one
  // that can't be true with a `where`. If your values can be large, go through the parts of `other`
  // and look each up in this one, and never the other way round.
  conflicts_with(self, _other: Self) -> Bool uses nothing { false }

  // Whether this value already says all that `other` does. The default copies the value, so give a
  // large one a faster test.
  covers(self, other: Self) -> Bool { joined(self, other) == self }

  // A waiting threshold calls this after each write, and passes back its last answer as `start`. If
  // your values have many parts, number those of `other` from 0, and search from `start` for one
  // that this value lacks. Return where to start next time, or none if nothing is missing. A large
  // level then isn't tested from its beginning each time.
  find_missing(self, other: Self, _start: Size) -> Size? {
    if @covers(other) { none } else { 0 }
  }
}

// Returns the join of two values, or none if they conflict.
pub fn joined<V: Join>(first: V, second: V) -> V? {
  claim (result is none) == first.conflicts_with(second)

  if first.conflicts_with(second) { return none }
  var both = first
  both.join(second)
  both
}

// Keeps the largest value. A NaN is ruled out, since the first one to arrive would never give way.
pub data Max<T: Ordered + Owned + Copy> { value: T } where value == value

pub fn Max.new(take value: T) -> Max<T> { Max { value } }

pub Max<T> is Join {
  never_conflicts = true

  fn join(edit self, other: Max<T>) {
    if @value < other.value { @value = other.value }
  }

  fn covers(self, other: Max<T>) -> Bool { other.value <= @value }
}

// Keeps the smallest value. A NaN is ruled out, as in Max.
pub data Min<T: Ordered + Owned + Copy> { value: T } where value == value

pub fn Min.new(take value: T) -> Min<T> { Min { value } }

pub Min<T> is Join {
  never_conflicts = true

  fn join(edit self, other: Min<T>) {
    if other.value < @value { @value = other.value }
  }

  fn covers(self, other: Min<T>) -> Bool { @value <= other.value }
}

// Keeps one value, and conflicts with any other. A NaN is ruled out, since it would conflict with
// a repeat of itself.
pub data Agree<T: Equal + Owned + Copy> { value: T } where value == value

pub fn Agree.new(take value: T) -> Agree<T> { Agree { value } }

pub Agree<T> is Join {
  fn join(edit self, _other: Agree<T>) {}
  fn conflicts_with(self, other: Agree<T>) -> Bool { @value != other.value }
  fn covers(self, other: Agree<T>) -> Bool { @value == other.value }
}

// Keeps every member that was written. The Set is private because it remembers the order of writes.
pub type Union<T: Key + Owned + Copy> { members: Set<T> }

Union is Equal

pub fn Union.new(members: [T]) -> Union<T> { Union { members: Set.of(members) } }

pub fn Union.size(self) -> Size { @members.size }

pub fn Union.has(self, member: read T) -> Bool { @members.has(member) }

// Returns the members in ascending order, which is the same whatever the order of the writes.
pub fn Union.sorted<T: Key + Owned + Copy + Ordered>(self) -> List<T> { @members.keys().sorted() }

// Returns the members, for a type that can't be sorted. Their order depends on that of the writes.
pub fn Union.unordered(self) -> Set<T> { @members }

pub Union<T> is Join {
  never_conflicts = true

  fn join(edit self, other: Union<T>) { @members.add_all(other.members) }

  fn covers(self, other: Union<T>) -> Bool {
    claim result == @members.has_all(other.members)

    proof if @members.has_all(other.members) {
      pigeonhole(other.members.keys(), member => member, @members.keys())
    }

    // Comparing sizes first keeps a large threshold cheap to test until it's nearly reached.
    other.members.size <= @members.size and @members.has_all(other.members)
  }

  fn find_missing(self, other: Union<T>, start: Size) -> Size? {
    claim if result is not none { not @covers(other) }

    if @members.size < other.members.size { return start }
    for at in start..other.members.size {
      if not @members.has(other.members.key_at(at)) { return at }
    }

    none
  }
}
