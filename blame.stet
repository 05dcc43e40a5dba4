// Works out which earlier writes a conflict is with.

import ./joins { Join }

// `source` is the writer's own name for the write, such as a worker or a line of a file.
pub data Write<V> { source: Text, value: V }

// Given writes whose join conflicts with `refused`, returns those that contradict it alone, oldest
// first. If there are none, it returns a group that contradict it together.
pub fn writes_against<V: Join>(history: [Write<V>], refused: V) -> List<Write<V>> {
  direct = history.filter(write => write.value.conflicts_with(refused))
  if direct.is_empty() { group_against(history, refused) } else { direct }
}

// The first write that turns a run of the history into a conflict has to be in the group. So this
// takes that write, and searches the ones before it again, until the group is enough by itself.
// None of its writes can then be left out.
fn group_against<V: Join>(history: [Write<V>], refused: V) -> List<Write<V>> {
  var group = List<Write<V>>(), known = refused, end = history.size
  loop {
    decreases end

    end = first_conflict(history[..end], known) else panic("this join depends on the order")
    needed = history[end]
    group.push(needed)
    if known.conflicts_with(needed.value) { return group.reversed() }
    known.join(needed.value)
  }
}

// Joins the writes into `known` in turn, and returns the position of the first that conflicts.
fn first_conflict<V: Join>(writes: [Write<V>], known: V) -> Int? {
  claim if result is some(at) { 0 <= at < writes.size }

  var so_far = known
  for at, write in writes {
    if so_far.conflicts_with(write.value) { return at }
    so_far.join(write.value)
  }

  none
}
