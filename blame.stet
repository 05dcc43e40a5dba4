// Works out which earlier writes a conflict is with.
//
// A conflict test may go through all of the value that it's passed. So to test one value against
// many writes, pass it each of them, which costs their total size however large that value is.

import ./joins { Join, joined }

// `source` is the writer's own name for the write, such as a worker or a line of a file.
pub data Write<V> { source: Text, value: V }

// Given writes whose join conflicts with `refused`, returns those that contradict it alone, oldest
// first. If there are none, it returns a group that contradict it together.
pub fn writes_against<V: Join>(history: [Write<V>], refused: V) -> List<Write<V>> {
  claim if is_lawful<V>() { is_fair_blame(result, history, refused) }

  direct = history.filter(write => refused.conflicts_with(write.value))
  if direct.is_empty() { group_against(history, refused) } else { direct }
}

// What one map has for a key: its kept writes, and the value that they make up.
pub data Side<V> { writes: [Write<V>], value: read V }

// Given two sides whose values conflict, returns the writes of each that contradict a single write
// of the other, oldest first. If there are none, it returns a group that contradict together.
pub fn writes_between<V: Join>(ours: Side<V>, theirs: Side<V>) -> (List<Write<V>>, List<Write<V>>) {
  claim if can_compare(ours, theirs) {
    is_fair_blame_between(result.0, result.1, ours.writes, theirs.writes)
  }

  direct = pairs_between(ours, theirs)
  proof clash_shows_incompatible(direct.0, direct.1)
  if direct.0.is_empty() { group_between(ours, theirs) } else { direct }
}

fn pairs_between<V: Join>(ours: Side<V>, theirs: Side<V>) -> (List<Write<V>>, List<Write<V>>) {
  claim every write in result.0 { is_among(write, ours.writes) }
  claim every write in result.1 { is_among(write, theirs.writes) }
  claim if can_compare(ours, theirs) and result.0.size > 0 {
    any other in result.1 { clash(result.0[0], other) }
  }

  claim if can_compare(ours, theirs) {
    has_every_pair(result.0, result.1, ours.writes, theirs.writes)
  }

  proof clashes_are_mutual<V>()
  their_suspects = suspects(theirs.writes, ours)
  our_direct = opposed_by(suspects(ours.writes, theirs), their_suspects)
  their_direct = opposed_by(their_suspects, our_direct)
  (our_direct, their_direct)
}

// A write can only contradict one of the other side's if it contradicts their join. Testing that
// first saves trying every pair from two long histories.
fn suspects<V: Join>(writes: [Write<V>], side: Side<V>) -> List<Write<V>> {
  claim every write in result { is_among(write, writes) }
  claim if is_mergeable<V>() and is_join_of(side.value, side.writes) {
    every write in writes {
      every other in side.writes {
        if clash(write, other) { is_among(write, result) }
      }
    }
  }

  proof clashes_reach_the_join(writes, side)
  writes.filter(write => side.value.conflicts_with(write.value))
}

// One opponent often contradicts many writes, as a large value or the newest bound on an axis does.
// So this tries those that it has found, and only then searches the others, newest first.
fn opposed_by<V: Join>(writes: [Write<V>], others: [Write<V>]) -> List<Write<V>> {
  claim every write in result { is_among(write, writes) }
  claim if is_mergeable<V>() {
    every write in result { is_opposed(write, others) }
  }

  claim every write in writes {
    if is_opposed(write, others) { is_among(write, result) }
  }

  proof clashes_are_mutual<V>()
  var opposed = List<Write<V>>(), opponents = Opponents<V> {}
  for at, write in writes {
    invariant every each in opposed { is_among(each, writes) }
    invariant if is_mergeable<V>() {
      every each in opposed { is_opposed(each, others) }
    }

    invariant every each in writes[..at] {
      if is_opposed(each, others) { is_among(each, opposed) }
    }

    if not opponents.oppose(write, others) {
      found = others.find_last_where(other => write.contradicts(other)) else continue
      opponents.add(found, others)
    }

    opposed.push(write)
  }

  opposed
}

// Some of the other side's writes, and their join. Testing that first saves trying them all for a
// write that needs a new opponent.
type Opponents<V> { positions: List<Size> = [], together: V? = none }

fn Opponents.oppose<V: Join>(self, write: Write<V>, others: [Write<V>]) -> Bool {
  claim if result {
    any other in others { clash(other, write) }
  }

  @together is some(value)
    and value.conflicts_with(write.value)
    and @positions.find_last_where(at => others[at].contradicts(write)) is not none
}

fn Opponents.add<V: Join>(edit self, at: Size, others: [Write<V>]) {
  @positions.push(at)
  if edit @together is some(value) {
    // One side's writes only conflict if their join breaks the laws.
    if not value.conflicts_with(others[at].value) { value.join(others[at].value) }
  } else {
    @together = others[at].value
  }
}

// A search that calls this takes twice as long if it isn't inlined.
inline fn Write.contradicts<V: Join>(self, other: Write<V>) -> Bool {
  claim result == clash(self, other)

  @value.conflicts_with(other.value)
}

// Each write in our group is needed against all of theirs, so it's still needed against fewer.
fn group_between<V: Join>(ours: Side<V>, theirs: Side<V>) -> (List<Write<V>>, List<Write<V>>) {
  claim result.0.size > 0 and every write in result.0 { is_among(write, ours.writes) }
  claim result.1.size > 0 and every write in result.1 { is_among(write, theirs.writes) }
  claim if is_mergeable<V>() { not are_compatible(result.0, result.1) }

  our_group = group_against(ours.writes, theirs.value)
  together = join_of(our_group)
  their_group = group_against(theirs.writes, together)

  // Whatever covered both groups would cover `together` too, and so conflict with itself.
  prove if is_mergeable<V>() {
    contradict(their_group, together) and every bound: V { not bound.conflicts_with(bound) }
  }

  (our_group, their_group)
}

fn join_of<V: Join>(writes: [Write<V>]) -> V {
  require writes.size > 0

  claim every bound: V {
    if is_mergeable<V>() and covers_writes(bound, writes) { bound.covers(result) }
  }

  var so_far = writes[0].value
  for at in 1..writes.size {
    invariant every bound: V {
      if is_mergeable<V>() and covers_writes(bound, writes) { bound.covers(so_far) }
    }

    so_far.join(writes[at].value)
  }

  so_far
}

// The first write that turns a run of the history into a conflict has to be in the group. So this
// takes that write, and searches the ones before it again, until the group is enough by itself.
// None of its writes can then be left out.
fn group_against<V: Join>(history: [Write<V>], refused: V) -> List<Write<V>> {
  claim result.size > 0 and every write in result { is_among(write, history) }
  claim if is_lawful<V>() { contradict(result, refused) }

  var group = List<Write<V>>(), known = refused, end = history.size
  loop {
    decreases end
    invariant every bound: V {
      if is_lawful<V>() and bound.covers(refused) and covers_writes(bound, group) {
        bound.covers(known)
      }
    }

    end = first_conflict(history[..end], known) else panic("this join depends on the order")
    needed = history[end]
    group.push(needed)
    if known.conflicts_with(needed.value) { return group.reversed() }
    known.join(needed.value)
  }
}

// Joins the writes into `known` in turn, and returns the position of the first that conflicts.
fn first_conflict<V: Join>(writes: [Write<V>], known: V) -> Int? {
  claim if result is some(at) { 0 <= at < writes.size }

  var so_far = known
  for at, write in writes {
    if so_far.conflicts_with(write.value) { return at }
    so_far.join(write.value)
  }

  none
}

// The claims are written in terms of these definitions, which are never compiled.

// The named writes were really made, and no value could include them and the refused one. They
// leave out no write that contradicts it alone.
pub spec fn is_fair_blame<V: Join>(named: [Write<V>], history: [Write<V>], refused: V) -> Bool {
  named.size > 0
    and (every write in named { is_among(write, history) })
    and contradict(named, refused)
    and every write in history {
      if refused.conflicts_with(write.value) { is_among(write, named) }
    }
}

// Each side has named writes, which it really keeps, and no value could include them all. They
// leave out no two writes that contradict each other.
pub spec fn is_fair_blame_between<V: Join>(
  our_named: [Write<V>],
  their_named: [Write<V>],
  ours: [Write<V>],
  theirs: [Write<V>],
) -> Bool {
  our_named.size > 0
    and their_named.size > 0
    and (every write in our_named { is_among(write, ours) })
    and (every write in their_named { is_among(write, theirs) })
    and not are_compatible(our_named, their_named)
    and has_every_pair(our_named, their_named, ours, theirs)
}

spec fn has_every_pair<V: Join>(
  our_named: [Write<V>],
  their_named: [Write<V>],
  ours: [Write<V>],
  theirs: [Write<V>],
) -> Bool {
  every write in ours {
    every other in theirs {
      if clash(write, other) { is_among(write, our_named) and is_among(other, their_named) }
    }
  }
}

spec fn clash<V: Join>(write: Write<V>, other: Write<V>) -> Bool {
  opaque  // Some proofs get stuck if they look inside a user's join.
  write.value.conflicts_with(other.value)
}

spec fn is_opposed<V: Join>(write: Write<V>, others: [Write<V>]) -> Bool {
  any other in others { clash(write, other) }
}

spec fn can_compare<V: Join>(ours: Side<V>, theirs: Side<V>) -> Bool {
  is_mergeable<V>()
    and is_join_of(ours.value, ours.writes)
    and is_join_of(theirs.value, theirs.writes)
}

// What naming a conflict's writes needs of a join. The claims suppose this, so that they're true of
// any user's join, and proved.stet shows that it holds for those there that can conflict.
pub spec fn is_lawful<V: Join>() -> Bool {
  every first: V {
    first.covers(first) and every second: V {
      every third: V { are_lawful(first, second, third) }
    }
  }
}

// What a merge needs of a join as well, since it decides by a key's whole value and then takes its
// writes singly: values conflict in either order but never with themselves, and covering is
// transitive.
pub spec fn is_mergeable<V: Join>() -> Bool {
  opaque
  is_lawful<V>() and every first: V {
    not first.conflicts_with(first) and every second: V {
      first.conflicts_with(second) == second.conflicts_with(first) and every third: V {
        if first.covers(second) and second.covers(third) { first.covers(third) }
      }
    }
  }
}

// A join says all that its two values do, and no more. Values conflict only if whatever covers both
// conflicts with itself.
spec fn are_lawful<V: Join>(first: V, second: V, third: V) -> Bool {
  covers_each = third.covers(first) and third.covers(second)
  if first.conflicts_with(second) { return not covers_each or third.conflicts_with(third) }
  joined(first, second) is some(both)
    and third.covers(both) == covers_each
    and if first.covers(third) or second.covers(third) { both.covers(third) }
}

// Any value that included all of these would conflict with itself.
spec fn contradict<V: Join>(writes: [Write<V>], refused: V) -> Bool {
  every bound: V {
    if bound.covers(refused) and covers_writes(bound, writes) { bound.conflicts_with(bound) }
  }
}

// The value says all that the writes do, and no more.
pub spec fn is_join_of<V: Join>(value: V, writes: [Write<V>]) -> Bool {
  writes.size > 0 and covers_writes(value, writes) and every bound: V {
    if covers_writes(bound, writes) { bound.covers(value) }
  }
}

// The history is the one from before, and then only writes that arrived.
pub spec fn is_extended_from<V: Join>(
  history: [Write<V>],
  before: [Write<V>],
  arrived: [Write<V>],
) -> Bool {
  before.size <= history.size
    and (every at, write in before { identical(history[at], write) })
    and every at in before.size..history.size { is_among(history[at], arrived) }
}

pub spec fn are_compatible<V: Join>(ours: [Write<V>], theirs: [Write<V>]) -> Bool {
  any bound: V { covers_writes(bound, ours) and covers_writes(bound, theirs) }
}

spec fn covers_writes<V: Join>(bound: V, writes: [Write<V>]) -> Bool {
  every write in writes { bound.covers(write.value) }
}

spec fn is_among<V: Join>(write: Write<V>, writes: [Write<V>]) -> Bool {
  any each in writes { identical(each, write) }
}

proof fn clashes_are_mutual<V: Join>() {
  claim if is_mergeable<V>() {
    every write: Write<V> {
      every other: Write<V> { clash(write, other) == clash(other, write) }
    }
  }
}

proof fn clashes_reach_the_join<V: Join>(writes: [Write<V>], side: Side<V>) {
  claim if is_mergeable<V>() and is_join_of(side.value, side.writes) {
    every write in writes {
      every other in side.writes {
        if clash(write, other) { side.value.conflicts_with(write.value) }
      }
    }
  }
}

proof fn clash_shows_incompatible<V: Join>(ours: [Write<V>], theirs: [Write<V>]) {
  claim if is_mergeable<V>() and ours.size > 0 and any other in theirs { clash(ours[0], other) } {
    not are_compatible(ours, theirs)
  }
}

pub proof fn cover_shows_compatible<V: Join>(bound: V, ours: [Write<V>], theirs: [Write<V>]) {
  claim if covers_writes(bound, ours) and covers_writes(bound, theirs) {
    are_compatible(ours, theirs)
  }
}
