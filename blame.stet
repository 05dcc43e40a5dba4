// Works out which earlier writes a conflict is with.
//
// Here one write *contradicts* another if the two conflict by themselves. A *group* is several
// writes that can't all be true, even if no two of them contradict each other.
//
// A conflict test may go through all of the value that it's passed. So to test one value against
// many writes, pass it each of them, which costs their total size however large that value is.

import ./assumptions { is_mergeable, supports_blame }
import ./joins { Join }

// `source` is the writer's own name for the write, such as a worker or a line of a file.
pub data Write<V> { source: Text, value: V }

// Given writes whose join conflicts with `refused`, returns those that contradict it alone, oldest
// first. If there are none, it returns a group that contradict it together.
pub fn writes_against<V: Join>(kept: [Write<V>], refused: V) -> List<Write<V>> {
  claim if supports_blame<V>() { is_fair_blame(result, kept, refused) }

  direct = kept.filter(write => refused.conflicts_with(write.value))
  if direct.is_empty() { group_against(kept, refused) } else { direct }
}

// What one map has for a key: its kept writes, and the value that they make up.
pub data Side<V> { writes: [Write<V>], value: read V }

// Given two sides whose values conflict, returns the writes of each that contradict a single write
// of the other, oldest first. If there are none, it returns a group that contradict together.
pub fn writes_between<V: Join>(ours: Side<V>, theirs: Side<V>) -> (List<Write<V>>, List<Write<V>>) {
  claim if can_compare(ours, theirs) {
    is_fair_blame_between(result.0, result.1, ours.writes, theirs.writes)
  }

  direct = pairs_between(ours, theirs)
  proof contradiction_shows_incompatible(direct.0, direct.1)
  if direct.0.is_empty() { group_between(ours, theirs) } else { direct }
}

fn pairs_between<V: Join>(ours: Side<V>, theirs: Side<V>) -> (List<Write<V>>, List<Write<V>>) {
  claim every write in result.0 { is_among(write, ours.writes) }
  claim every write in result.1 { is_among(write, theirs.writes) }
  claim if can_compare(ours, theirs) and result.0.size > 0 {
    any other in result.1 { is_contradicting_pair(result.0[0], other) }
  }

  claim if can_compare(ours, theirs) {
    has_every_pair(result.0, result.1, ours.writes, theirs.writes)
  }

  proof contradiction_is_mutual<V>()
  their_suspects = suspects(theirs.writes, ours)
  our_direct = those_contradicting_any(suspects(ours.writes, theirs), their_suspects)
  their_direct = those_contradicting_any(their_suspects, our_direct)
  (our_direct, their_direct)
}

// A write can only contradict one of the other side's if it contradicts their join. Testing that
// first saves trying every pair when both sides keep many writes.
fn suspects<V: Join>(writes: [Write<V>], side: Side<V>) -> List<Write<V>> {
  claim every write in result { is_among(write, writes) }
  claim if is_mergeable<V>() and is_join_of(side.value, side.writes) {
    every write in writes {
      every other in side.writes {
        if is_contradicting_pair(write, other) { is_among(write, result) }
      }
    }
  }

  proof contradiction_reaches_the_join(writes, side)
  writes.filter(write => side.value.conflicts_with(write.value))
}

fn those_contradicting_any<V: Join>(writes: [Write<V>], others: [Write<V>]) -> List<Write<V>> {
  claim every write in result { is_among(write, writes) }
  claim if is_mergeable<V>() {
    every write in result { contradicts_any(write, others) }
  }

  claim every write in writes {
    if contradicts_any(write, others) { is_among(write, result) }
  }

  var chosen = List<Write<V>>(), search = OpponentSearch<V> { candidates: others }
  for at, write in writes {
    invariant every each in chosen { is_among(each, writes) }
    invariant if is_mergeable<V>() {
      every each in chosen { contradicts_any(each, others) }
    }

    invariant every each in writes[..at] {
      if contradicts_any(each, others) { is_among(each, chosen) }
    }

    if search.finds_one_for(write) { chosen.push(write) }
  }

  chosen
}

// Searches one side's writes for an opponent, which is one that contradicts a given write. It
// remembers the positions of those that it has found, and their join.
type OpponentSearch<V> { candidates: [Write<V>], found: List<Size> = [], together: V? = none }

// One opponent often serves for many writes, as a large value or the newest bound on an axis does.
// So this tries those that it has found, and only then searches the candidates, newest first.
fn OpponentSearch.finds_one_for<V: Join>(edit self, write: Write<V>) -> Bool {
  claim if is_mergeable<V>() and result { contradicts_any(write, @candidates) }
  claim if contradicts_any(write, @candidates) { result }

  proof contradiction_is_mutual<V>()
  if @remembers_one_for(write) { return true }
  at = @candidates.find_last_where(other => write.contradicts(other)) else return false
  @remember(at)
  true
}

// Testing their join first saves trying them all for a write that needs a new opponent.
fn OpponentSearch.remembers_one_for<V: Join>(self, write: Write<V>) -> Bool {
  claim if result {
    any other in @candidates { is_contradicting_pair(other, write) }
  }

  @together is some(value)
    and value.conflicts_with(write.value)
    and @found.find_last_where(at => @candidates[at].contradicts(write)) is not none
}

fn OpponentSearch.remember<V: Join>(edit self, at: Size) {
  opponent = @candidates[at].value
  @found.push(at)
  if edit @together is some(value) {
    // One side's writes only conflict if their join breaks the laws.
    if not value.conflicts_with(opponent) { value.join(opponent) }
  } else {
    @together = opponent
  }
}

// A search that calls this takes twice as long if it isn't inlined.
inline fn Write.contradicts<V: Join>(self, other: Write<V>) -> Bool {
  claim result == is_contradicting_pair(self, other)

  @value.conflicts_with(other.value)
}

// Each write in our group is needed against all of theirs, so it's still needed against fewer.
fn group_between<V: Join>(ours: Side<V>, theirs: Side<V>) -> (List<Write<V>>, List<Write<V>>) {
  claim result.0.size > 0 and every write in result.0 { is_among(write, ours.writes) }
  claim result.1.size > 0 and every write in result.1 { is_among(write, theirs.writes) }
  claim if is_mergeable<V>() { not are_compatible(result.0, result.1) }

  our_group = group_against(ours.writes, theirs.value)
  together = join_of(our_group)
  their_group = group_against(theirs.writes, together)

  // Whatever covered both groups would cover `together` too, and so conflict with itself.
  prove if is_mergeable<V>() {
    group_excludes(their_group, together) and every bound: V { not bound.conflicts_with(bound) }
  }

  (our_group, their_group)
}

fn join_of<V: Join>(writes: [Write<V>]) -> V {
  require writes.size > 0

  claim every bound: V {
    if is_mergeable<V>() and covers_writes(bound, writes) { bound.covers(result) }
  }

  var so_far = writes[0].value
  for at in 1..writes.size {
    invariant every bound: V {
      if is_mergeable<V>() and covers_writes(bound, writes) { bound.covers(so_far) }
    }

    so_far.join(writes[at].value)
  }

  so_far
}

// The first write that turns a run of the kept ones into a conflict has to be in the group. So this
// takes that write, and searches the ones before it again, until the group is enough by itself.
// None of its writes can then be left out.
fn group_against<V: Join>(kept: [Write<V>], refused: V) -> List<Write<V>> {
  claim result.size > 0 and every write in result { is_among(write, kept) }
  claim if supports_blame<V>() { group_excludes(result, refused) }

  var group = List<Write<V>>(), known = refused, end = kept.size
  loop {
    decreases end
    invariant every bound: V {
      if supports_blame<V>() and bound.covers(refused) and covers_writes(bound, group) {
        bound.covers(known)
      }
    }

    end = first_conflict(kept[..end], known) else panic("this join depends on the order")
    needed = kept[end]
    group.push(needed)
    if known.conflicts_with(needed.value) { return group.reversed() }
    known.join(needed.value)
  }
}

// Joins the writes into `known` in turn, and returns the position of the first that conflicts.
fn first_conflict<V: Join>(writes: [Write<V>], known: V) -> Int? {
  claim if result is some(at) { 0 <= at < writes.size }

  var so_far = known
  for at, write in writes {
    if so_far.conflicts_with(write.value) { return at }
    so_far.join(write.value)
  }

  none
}

// The claims are written in terms of these definitions, which are never compiled.

// The named writes were really made, and no value could include them and the refused one. They
// leave out no write that contradicts it alone.
pub spec fn is_fair_blame<V: Join>(named: [Write<V>], kept: [Write<V>], refused: V) -> Bool {
  named.size > 0
    and (every write in named { is_among(write, kept) })
    and group_excludes(named, refused)
    and every write in kept {
      if refused.conflicts_with(write.value) { is_among(write, named) }
    }
}

// Each side has named writes, which it really keeps, and no value could include them all. They
// leave out no two writes that contradict each other.
pub spec fn is_fair_blame_between<V: Join>(
  our_named: [Write<V>],
  their_named: [Write<V>],
  ours: [Write<V>],
  theirs: [Write<V>],
) -> Bool {
  our_named.size > 0
    and their_named.size > 0
    and (every write in our_named { is_among(write, ours) })
    and (every write in their_named { is_among(write, theirs) })
    and not are_compatible(our_named, their_named)
    and has_every_pair(our_named, their_named, ours, theirs)
}

spec fn has_every_pair<V: Join>(
  our_named: [Write<V>],
  their_named: [Write<V>],
  ours: [Write<V>],
  theirs: [Write<V>],
) -> Bool {
  every write in ours {
    every other in theirs {
      if is_contradicting_pair(write, other) {
        is_among(write, our_named) and is_among(other, their_named)
      }
    }
  }
}

// What `Write.contradicts` tests.
spec fn is_contradicting_pair<V: Join>(write: Write<V>, other: Write<V>) -> Bool {
  opaque  // Some proofs get stuck if they look inside a user's join.
  write.value.conflicts_with(other.value)
}

spec fn contradicts_any<V: Join>(write: Write<V>, others: [Write<V>]) -> Bool {
  any other in others { is_contradicting_pair(write, other) }
}

spec fn can_compare<V: Join>(ours: Side<V>, theirs: Side<V>) -> Bool {
  is_mergeable<V>()
    and is_join_of(ours.value, ours.writes)
    and is_join_of(theirs.value, theirs.writes)
}

// Any value that included both the group and `refused` would conflict with itself.
spec fn group_excludes<V: Join>(group: [Write<V>], refused: V) -> Bool {
  every bound: V {
    if bound.covers(refused) and covers_writes(bound, group) { bound.conflicts_with(bound) }
  }
}

// The value says all that the writes do, and no more.
pub spec fn is_join_of<V: Join>(value: V, writes: [Write<V>]) -> Bool {
  writes.size > 0 and covers_writes(value, writes) and every bound: V {
    if covers_writes(bound, writes) { bound.covers(value) }
  }
}

pub spec fn are_compatible<V: Join>(ours: [Write<V>], theirs: [Write<V>]) -> Bool {
  any bound: V { covers_writes(bound, ours) and covers_writes(bound, theirs) }
}

spec fn covers_writes<V: Join>(bound: V, writes: [Write<V>]) -> Bool {
  every write in writes { bound.covers(write.value) }
}

pub spec fn is_among<V: Join>(write: Write<V>, writes: [Write<V>]) -> Bool {
  any each in writes { identical(each, write) }
}

proof fn contradiction_is_mutual<V: Join>() {
  claim if is_mergeable<V>() {
    every write: Write<V> {
      every other: Write<V> {
        is_contradicting_pair(write, other) == is_contradicting_pair(other, write)
      }
    }
  }
}

proof fn contradiction_reaches_the_join<V: Join>(writes: [Write<V>], side: Side<V>) {
  claim if is_mergeable<V>() and is_join_of(side.value, side.writes) {
    every write in writes {
      every other in side.writes {
        if is_contradicting_pair(write, other) { side.value.conflicts_with(write.value) }
      }
    }
  }
}

proof fn contradiction_shows_incompatible<V: Join>(ours: [Write<V>], theirs: [Write<V>]) {
  claim if is_mergeable<V>()
      and ours.size > 0
      and any other in theirs { is_contradicting_pair(ours[0], other) } {
    not are_compatible(ours, theirs)
  }
}

pub proof fn cover_shows_compatible<V: Join>(bound: V, ours: [Write<V>], theirs: [Write<V>]) {
  claim if covers_writes(bound, ours) and covers_writes(bound, theirs) {
    are_compatible(ours, theirs)
  }
}
