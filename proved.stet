// This file is only here for its proofs, and the package's users can't import it. It has five
// sections: samples, joins, order, routes and tickets.

import ./assumptions { is_mergeable, supports_blame }
import ./joins { Agree, Join, Max, Min, Union, joined }
import ./learnmap { LearningMap, Level, Threshold }

// ---- Samples ----
// These choose the types that the package's generic claims are proved for.

// Which of three options are still possible. Three of these can conflict when no two do, which
// never happens with a built-in join.
data Options { a: Bool, b: Bool, c: Bool } where a or b or c

Options is Join {
  fn join(edit self, other: Options) {
    self = Options { a: @a and other.a, b: @b and other.b, c: @c and other.c }
  }

  fn conflicts_with(self, other: Options) -> Bool {
    not ((@a and other.a) or (@b and other.b) or (@c and other.c))
  }

  fn covers(self, other: Options) -> Bool { @a <= other.a and @b <= other.b and @c <= other.c }
}

// Generic code is only proved for the types that it's given, so this gives each method each of the
// built-in joins, and Options.
pub fn use_each_join(n: Int) {
  use_with(Max(n))
  use_with(Min(n))
  use_with(Agree(n))
  use_with(Union([n]))
  use_with(Options { a: true, b: n > 0, c: false })
}

fn use_with<V: Join>(value: V) {
  // No step needs this lemma, but naming it has it proved for each join.
  proof assumptions_hold<V>()
  var map = LearningMap<Int, V>.new()
  threshold = map.when(0, :at_least(value))

  // A proof only covers the functions that the program stores. Without this one, the claims would
  // be proved for no `:passes` level at all.
  _ = map.when(0, :passes(is_exactly(_, value)))
  map.write(0, value, "proof")
  _ = map.merge(map)
  _ = map.merge_all_or_nothing(map)
  _ = map.status(threshold)
  _ = map.take_ticket(threshold)
  _ = map.take_tickets()
  map.freeze(0)
  _ = map.freeze_with_fallback(1, value, "proof")
  _ = map.get(0)
  map.freeze_all()
  _ = map.entries()
  _ = orders_agree([(0, value, :write)], [(0, value, :try_write)], 0)
  _ = routes_agree(:write(:new(1), (0, value, :write)), 0)
  _ = count_tickets(edit map, [(0, :at_least(value))], [:write(0, value)])
  _ = gives_up_too_soon(edit map, threshold, [:write(0, value)])
  _ = is_mistaken_for_own<V>(1, 2, [(0, :at_least(value))], [:write(0, value)], [:freeze_all])
}

// This test can stop passing as a value grows, so no proof can suppose that a reader's test won't.
fn is_exactly<V: Join>(held: V, wanted: V) -> Bool { held == wanted }

// ---- Joins ----
// The map's claims call the joins' own methods, so these say that each join does what its name
// says, and has the properties that the other proofs need.

pub proof fn numbers_join_as_named(a: Int, b: Int) {
  claim joined(Max(a), Max(b))?.value == max(a, b) and Max(a).covers(Max(b)) == (a >= b)
  claim joined(Min(a), Min(b))?.value == min(a, b) and Min(a).covers(Min(b)) == (a <= b)
  claim if joined(Agree(a), Agree(b)) is some(both) { both.value == a and a == b } else { a != b }
  claim Agree(a).covers(Agree(b)) == (a == b)
}

pub proof fn unions_join_as_named(first: Union<Int>, second: Union<Int>, members: List<Int>) {
  claim every n: Int { Union(members).has(n) == members.has(n) }
  claim joined(first, second) is some(both)
    and every n: Int { both.has(n) == (first.has(n) or second.has(n)) }
  claim first.covers(second) == every n: Int {
    if second.has(n) { first.has(n) }
  }
}

// A reader's test, such as a quorum, sees a union through these.
pub proof fn unions_show_their_members(union: Union<Int>) {
  spec sorted = union.sorted()

  claim every n: Int {
    sorted.has(n) == union.has(n) and union.unordered().has(n) == union.has(n)
  }

  claim sorted.size == union.size() and every at in 1..sorted.size { sorted[at - 1] < sorted[at] }
}

// A join that leaves all that it can to the trait's defaults, as a user's often will.
data Highest { value: Int }

Highest is Join {
  fn join(edit self, other: Highest) { @value = max(@value, other.value) }
}

pub proof fn defaults_follow_the_join(a: Int, b: Int) {
  claim Highest { value: a }.covers(Highest { value: b }) == (a >= b)
  claim not Highest { value: a }.conflicts_with(Highest { value: b })
}

// The map's claims about conflicts suppose this.
proof fn assumptions_hold<V: Join>() {
  claim V.never_conflicts or supports_blame<V>()
  claim V.never_conflicts or is_mergeable<V>()
  claim if V.never_conflicts {
    every first: V {
      every second: V { not first.conflicts_with(second) }
    }
  }
}

// A join says all that its two values do, and no more. Values conflict only if nothing covers both.
proof fn join_is_least_cover<V: Join>(first: V, second: V) {
  claim if joined(first, second) is some(both) {
    both.covers(first)
      and both.covers(second)
      and (every bound: V {
        bound.covers(both) == (bound.covers(first) and bound.covers(second))
      })
      and every lesser: V {
        if first.covers(lesser) { both.covers(lesser) }
      }
  }

  claim every bound: V {
    if bound.covers(first) and bound.covers(second) { not first.conflicts_with(second) }
  }
}

// ---- Order ----
// It doesn't matter in which order one map gets its writes.

// A key, a value, and the method that writes it.
type Sent<V> = (Int, V, Method)
type Method = write | try_write

spec fn covers_all<V: Join>(bound: V, key: Int, writes: [Sent<V>]) -> Bool {
  every write in writes { write.0 != key or bound.covers(write.1) }
}

// No value could cover all of the key's writes.
spec fn is_contradictory<V: Join>(key: Int, writes: [Sent<V>]) -> Bool {
  every bound: V { not covers_all(bound, key, writes) }
}

// Nothing is forgotten, and nothing is made up: each key holds the least value that covers all of
// its writes.
spec fn sums_up<V: Join>(map: LearningMap<Int, V>, writes: [Sent<V>]) -> Bool {
  (every write in writes { map.held(write.0) is some(held) and held.covers(write.1) })
    and (every key: Int {
      map.held(key) is none or any write in writes { write.0 == key }
    })
    and every key: Int {
      every bound: V {
        if map.held(key) is some(held) and covers_all(bound, key, writes) { bound.covers(held) }
      }
    }
}

// The outcome is a map that sums up the writes, or none if some key's writes can't all be true.
spec fn is_outcome_of<V: Join>(outcome: LearningMap<Int, V>?, writes: [Sent<V>]) -> Bool {
  opaque
  map = outcome else return any write in writes { is_contradictory(write.0, writes) }
  sums_up(map, writes) and is_open(map)
}

// The map is fit for more writes and merges, and none of them can be too late.
spec fn is_open<V: Join>(map: LearningMap<Int, V>) -> Bool {
  opaque
  map.can_explain_values() and every key: Int { not map.is_frozen(key) }
}

// The same writes, in any order, with any repeats and by either method, either meet a conflict both
// times or leave every key with the same value.
fn orders_agree<V: Join>(first: [Sent<V>], second: [Sent<V>], key: Int) -> Bool {
  proved require every write in first {
    any other in second { write.0 == other.0 and identical(write.1, other.1) }
  }

  proved require every write in second {
    any other in first { write.0 == other.0 and identical(write.1, other.1) }
  }

  claim result

  match (replay(first), replay(second)) {
    (some(one), some(other)) => frozen_value(one, key) == frozen_value(other, key)
    (none, none) => true
    else => false
  }
}

fn frozen_value<V: Join>(take map: LearningMap<Int, V>, key: Int) -> V? {
  var frozen = map
  frozen.freeze(key)
}

// Makes the writes on a new map, and returns none if one is refused. That only happens if no value
// could cover all of some key's writes.
fn replay<V: Join>(writes: [Sent<V>]) -> LearningMap<Int, V>? {
  claim if result is some(map) { sums_up(map, writes) }
  claim if result is none {
    any write in writes { is_contradictory(write.0, writes) }
  }

  var outcome: LearningMap<Int, V>? = LearningMap<Int, V>.new()
  for at, sent in writes {
    invariant is_outcome_of(outcome, writes[..at])

    outcome = after_write(outcome, writes[..at], sent)
  }

  outcome
}

// Makes one more write, and returns none if it's refused or an earlier one was. Only the claim
// reads `_writes`, which are those that led to `start`, since a map doesn't remember all of its
// writes.
fn after_write<V: Join>(
  take start: LearningMap<Int, V>?,
  _writes: [Sent<V>],
  sent: Sent<V>,
) -> LearningMap<Int, V>? {
  claim if is_outcome_of(old start, _writes) { is_outcome_of(result, _writes + [sent]) }

  var map = try start
  (key, value, method) = sent
  proof if map.held(key) is some(held) { join_is_least_cover(held, value) }
  match method {
    :write => _ = map.write(key, value, "proof") catch _ { return none }
    :try_write => if map.try_write(key, value, "proof") is :conflict(_) | :too_late { return none }
  }

  map
}

// ---- Routes ----
// It doesn't matter which maps the writes pass through on their way to one.

// How a map came to be. The same map, or an earlier state of it, may appear in any number of
// places.
type Route<V> = new(Int) | write(Route<V>, Sent<V>) | merge(Route<V>, Route<V>, Form)

type Form = ordinary | all_or_nothing

// However writes are spread over maps and then merged into one, they meet a conflict exactly when
// they would if they were made directly, and otherwise leave every key with the same value. By
// `orders_agree`, the direct writes could be in any other order too.
fn routes_agree<V: Join>(route: Route<V>, key: Int) -> Bool {
  claim result

  (outcome, writes) = follow(route)
  match (outcome, replay(writes)) {
    (some(one), some(other)) => frozen_value(one, key) == frozen_value(other, key)
    (none, none) => true
    else => false
  }
}

// Returns the map, or none if anything was refused on the way, and all of the route's writes.
fn follow<V: Join>(route: Route<V>) -> (LearningMap<Int, V>?, List<Sent<V>>) {
  claim is_outcome_of(result.0, result.1)

  match route {
    :new(id) => (LearningMap<Int, V>.new(id), [])
    :write(earlier, sent) => {
      (start, writes) = follow(earlier)
      (after_write(start, writes, sent), writes + [sent])
    }
    :merge(to, from, form) => {
      (receiver, ours) = follow(to)
      (giver, theirs) = follow(from)
      merged = after_merge(receiver, giver, form)
      proof pooling_sums_up(merged, receiver, giver, ours, theirs)
      (merged, ours + theirs)
    }
  }
}

fn after_merge<V: Join>(
  receiver: LearningMap<Int, V>?,
  giver: LearningMap<Int, V>?,
  form: Form,
) -> LearningMap<Int, V>? {
  claim is_pool_of(result, receiver, giver)

  start = try receiver
  given = try giver
  var map = start
  proof assumptions_hold<V>()
  match form {
    :ordinary => if not map.merge(given).refusals.is_empty() { return none }
    :all_or_nothing => if map.merge_all_or_nothing(given) is :refused(_) { return none }
  }

  prove every key: Int {
    if is_open(start) and is_open(given) { pools_key(map, start, given, key) }
  } by {
    merging_pools_key(map, start, given, key)
  }

  map
}

// Each key has the least value that covers both maps' values, or else some key has no such value.
spec fn is_pool_of<V: Join>(
  outcome: LearningMap<Int, V>?,
  receiver: LearningMap<Int, V>?,
  giver: LearningMap<Int, V>?,
) -> Bool {
  opaque
  ours = receiver else return outcome is none
  theirs = giver else return outcome is none
  if not is_open(ours) or not is_open(theirs) { return true }
  map = outcome else return any key: Int { ours.conflicts_on(key, theirs) }
  is_open(map) and every key: Int { pools_key(map, ours, theirs, key) }
}

spec fn pools_key<V: Join>(
  map: LearningMap<Int, V>,
  ours: LearningMap<Int, V>,
  theirs: LearningMap<Int, V>,
  key: Int,
) -> Bool {
  held = map.held(key) else return ours.held(key) is none and theirs.held(key) is none
  (ours.held(key) is not none or theirs.held(key) is not none)
    and covers_key(held, ours, key)
    and covers_key(held, theirs, key)
    and every bound: V {
      if covers_key(bound, ours, key) and covers_key(bound, theirs, key) { bound.covers(held) }
    }
}

spec fn covers_key<V: Join>(bound: V, map: LearningMap<Int, V>, key: Int) -> Bool {
  if map.held(key) is some(held) { bound.covers(held) } else { true }
}

proof fn merging_pools_key<V: Join>(
  map: LearningMap<Int, V>,
  ours: LearningMap<Int, V>,
  theirs: LearningMap<Int, V>,
  key: Int,
) {
  claim if ours.can_merge(theirs)
      and map.has_merged(theirs, ours)
      and not ours.refuses(key, theirs) {
    pools_key(map, ours, theirs, key)
  }

  if ours.held(key) is some(known) and theirs.held(key) is some(given) {
    join_is_least_cover(known, given)
  }
}

proof fn pooling_sums_up<V: Join>(
  outcome: LearningMap<Int, V>?,
  receiver: LearningMap<Int, V>?,
  giver: LearningMap<Int, V>?,
  ours: [Sent<V>],
  theirs: [Sent<V>],
) {
  claim if is_pool_of(outcome, receiver, giver)
      and is_outcome_of(receiver, ours)
      and is_outcome_of(giver, theirs) {
    is_outcome_of(outcome, ours + theirs)
  }
}

// ---- Tickets ----
// Whatever calls follow, a threshold that's reached gives one ticket, from its own map.

// Each of the calls that can change a map.
type Call<V: Join> =
  | write(Int, V)
  | try_write(Int, V)
  | merge(LearningMap<Int, V>)
  | merge_all_or_nothing(LearningMap<Int, V>)
  | when(Int, Level<V>)
  | when_all(List<(Int, Level<V>)>)
  | take_ticket(Threshold)
  | take_tickets
  | freeze(Int)
  | freeze_with_fallback(Int, V)
  | freeze_all

// This says what `meets` in thresholds.stet does. Keep the two apart, since this one checks it.
spec fn has_reached<V: Join>(map: LearningMap<Int, V>, key: Int, level: Level<V>) -> Bool {
  held = map.held(key) else return false
  match level {
    :written => true
    :at_least(floor) => held.covers(floor)
    :passes(test) => test(held)
  }
}

// Registers a threshold, lets anyone make any calls, and then asks for its ticket. Returns how many
// times that ticket was handed over in all.
fn count_tickets<V: Join>(
  edit map: LearningMap<Int, V>,
  goals: List<(Int, Level<V>)>,
  calls: [Call<V>],
) -> Int {
  proved require map.is_sound()

  // A ticket is never handed over twice, and never lost.
  claim result <= 1
  claim if every goal in goals { has_reached(map, goal.0, goal.1) } { result == 1 }

  mine = map.when_all(goals)
  var count = 0
  for call in calls {
    invariant map.is_sound()
    invariant match map.stage(mine) {
      :unused => false
      :waiting(wanted) => count == 0 and identical(wanted, goals)
      :ready(_) => count == 0
      :taken => count == 1
    }

    if hands_over(edit map, call, mine) { count += 1 }
  }

  if map.take_ticket(mine) is none { count } else { count + 1 }
}

// A reader who stops waiting for an `unreachable` threshold misses nothing, whatever calls follow.
fn gives_up_too_soon<V: Join>(
  edit map: LearningMap<Int, V>,
  mine: Threshold,
  calls: [Call<V>],
) -> Bool {
  proved require map.is_sound()

  claim not result

  if map.status(mine) is not :unreachable { return false }
  for call in calls {
    // A frozen key never changes, and a value that conflicts with a level still does as it grows.
    invariant map.stage(mine) is :waiting(goals) and map.rules_out(goals)

    if hands_over(edit map, call, mine) { return true }
  }

  map.status(mine) is not :unreachable
}

// Whatever two maps with different ids have been through, one doesn't accept the other's threshold.
fn is_mistaken_for_own<V: Join>(
  my_id: Int,
  their_id: Int,
  goals: List<(Int, Level<V>)>,
  my_calls: [Call<V>],
  their_calls: [Call<V>],
) -> Bool {
  claim if my_id != their_id { not result }

  var my_map = LearningMap<Int, V>.new(my_id), their_map = LearningMap<Int, V>.new(their_id)
  first = my_map.when_all([])
  for call in my_calls {
    invariant my_map.is_sound()

    _ = hands_over(edit my_map, call, first)
  }

  mine = my_map.when_all(goals)
  for call in their_calls { _ = hands_over(edit their_map, call, mine) }

  their_map.owns(mine)
}

// Makes the call, and returns whether it handed over this threshold's ticket.
fn hands_over<V: Join>(edit map: LearningMap<Int, V>, call: Call<V>, mine: Threshold) -> Bool {
  proved require map.is_sound()

  claim map.is_sound()
  claim match (old map).stage(mine) {
    :unused => not result
    :waiting(_) => {
      not result
        and (map.stage(mine) is :ready(_) or identical(map.stage(mine), (old map).stage(mine)))
    }
    :ready(_) => if result { map.stage(mine) is :taken } else { map.stage(mine) is :ready(_) }
    :taken => not result and map.stage(mine) is :taken
  }

  claim if (old map).stage(mine) is :waiting(goals) and (old map).rules_out(goals) {
    identical(map.stage(mine), (old map).stage(mine)) and map.rules_out(goals)
  }

  match call {
    :write(key, value) => _ = map.write(key, value, "proof") catch _ {}
    :try_write(key, value) => _ = map.try_write(key, value, "proof")
    :merge(giver) => _ = map.merge(giver)
    :merge_all_or_nothing(giver) => _ = map.merge_all_or_nothing(giver)
    :when(key, level) => _ = map.when(key, level)
    :when_all(goals) => _ = map.when_all(goals)
    :take_ticket(threshold) => {
      return map.owns(threshold) and map.take_ticket(threshold)?.threshold == mine
    }
    :take_tickets => return map.take_tickets().any(ticket => ticket.threshold == mine)
    :freeze(key) => _ = map.freeze(key)
    :freeze_with_fallback(key, value) => _ = map.freeze_with_fallback(key, value, "proof")
    :freeze_all => map.freeze_all()
  }

  false
}
