// Keeps the thresholds that readers have registered, and turns each into a ticket once.
//
// A threshold that hasn't fired is parked on just one key, that of a goal which it hasn't met. Only
// a change to that key can make it fire, so a write never looks at the other keys' thresholds.

import ./joins { Join }

// How far a key has to get: to any value, to one that covers the given one, or to one that passes
// a test. A test has to keep passing as the value grows, or else the order of writes will matter.
pub type Level<V> = written | at_least(V) | passes(fn(V) -> Bool)

// Names a threshold. Use it only with the map that it came from, or with a later copy of that map.
pub type Threshold { map_id: Int, number: Size }

Threshold is Ordered

// Says that all of a threshold's goals were met. It leaves out the values that met them, and the
// write that did, since those depend on the order of the writes.
pub type Ticket<K, V> { pub readonly threshold: Threshold, pub readonly goals: List<(K, Level<V>)> }

// An `unreachable` threshold will never fire, and a `waiting` one may. It's `ready` once it has
// fired, and `taken` once its ticket has been handed over.
pub type Status = waiting | unreachable | ready | taken

// `blocker` is the position of the goal on whose key the threshold is parked. `progress` is how
// much of that goal's level the key is known to have, which only saves time.
type Watch<K, V> { goals: List<(K, Level<V>)>, blocker: Size, progress: Size = 0 }
  where blocker < goals.size

pub type Thresholds<K: Key + Owned + Copy, V: Join> {
  map_id: Int,
  registered: Size,
  // These two hold just a threshold's number, which is quicker for each write to look up.
  waiting: Map<Size, Watch<K, V>>,
  parked: Map<K, List<Size>>,
  ready: Map<Threshold, Ticket<K, V>>,
}

pub fn Thresholds.new(map_id: Int) -> Thresholds<K, V> {
  claim every threshold: Threshold { result.stage(threshold) is :unused }
  claim every values: Map<K, V> { result.is_sound(values) }

  Thresholds { map_id, registered: 0, waiting: Map(), parked: Map(), ready: Map() }
}

pub fn Thresholds.add(edit self, take goals: List<(K, Level<V>)>, values: Map<K, V>) -> Threshold {
  spec was_sound = (old self).is_sound(values)

  claim if was_sound { @is_sound(values) and (old self).stage(result) is :unused }
  claim if was_sound { identical(@stage(result), stage_for(old goals, values)) }
  claim every other: Threshold {
    other == result or identical(@stage(other), (old self).stage(other))
  }

  threshold = @numbered(@registered)
  @registered += 1
  if find_unmet(goals, 0, values) is some(blocker) {
    @parked.get_or_insert(goals[blocker].0, []).push(threshold.number)
    @waiting[threshold.number] = Watch { goals, blocker }
  } else {
    @ready[threshold] = Ticket { threshold, goals }
  }

  threshold
}

fn Thresholds.numbered(self, number: Size) -> Threshold { Threshold { map_id: @map_id, number } }

pub fn Thresholds.has_issued(self, threshold: Threshold) -> Bool {
  threshold.map_id == @map_id and threshold.number < @registered
}

// Call this after each change to a key's value. Each threshold that's parked there stays, moves to
// another of its goals, or fires.
pub fn Thresholds.wake(edit self, key: read K, values: Map<K, V>) {
  // This says nothing of the values, since a merge may have changed keys that it has yet to wake.
  spec was_parked = (old self).is_all_parked()

  claim if was_parked { @is_all_parked() }
  claim if was_parked { @has_retested(key, [], old self, values) }
  claim if was_parked { @has_only_fired_what_is_met(old self, values) }

  woken = @parked.swap_remove(key) else return
  value = values[key]
  var staying = List<Size>()
  for at, number in woken {
    invariant if was_parked { @is_all_parked_or_in_hand(key, staying, woken[at..]) }
    invariant if was_parked { @has_retested(key, woken[at..], old self, values) }
    invariant if was_parked { @has_only_fired_what_is_met(old self, values) }

    if @waiting[number].is_still_blocked(value) {
      staying.push(number)
    } else {
      @advance(number, values)
    }
  }

  if not staying.is_empty() { @parked.get_or_insert(key, []).append(staying) }
}

// Call this once several keys have all changed, so that no threshold sees just some of the changes.
pub fn Thresholds.wake_each(edit self, keys: [K], values: Map<K, V>) {
  spec was_sound = (old self).is_sound_apart_from(keys, values)

  claim if was_sound { @is_sound(values) }
  claim if was_sound {
    every threshold: Threshold {
      identical(@stage(threshold), next_stage((old self).stage(threshold), values))
    }
  }

  for at, key in keys {
    invariant if was_sound { @is_sound_apart_from(keys[at..], values) }
    invariant if was_sound { @has_only_fired_what_is_met(old self, values) }

    @wake(key, values)
  }
}

// Tests the blocking goal from where the last test stopped. If that finds nothing missing,
// `advance` tests the whole goal, so `progress` can't make a threshold fire early.
fn Watch.is_still_blocked<K, V: Join>(edit self, value: V) -> Bool {
  level = @goals[@blocker].1
  :at_least(floor) = level else return not level.is_reached_by(value)
  @progress = value.find_missing(floor, @progress) else return false
  true
}

fn Thresholds.advance(edit self, number: Size, values: Map<K, V>) {
  spec advanced = (old self).numbered(number)

  claim if (old self).is_tidy() {
    @is_tidy() and identical(@stage(advanced), next_stage((old self).stage(advanced), values))
  }

  claim if @waiting.get(number) is some(watch) {
    @is_parked(number) and not meets(values, watch.blocking())
  }

  claim every other: Threshold {
    other == advanced or identical(@stage(other), (old self).stage(other))
  }

  claim every other: Size {
    other == number
      or (identical(@waiting.get(other), (old @waiting).get(other))
        and if (old self).is_parked(other) { @is_parked(other) })
  }

  edit watch = @waiting[number]
  if find_unmet(watch.goals, watch.blocker, values) is some(blocker) {
    watch.blocker = blocker
    watch.progress = 0
    @parked.get_or_insert(watch.goals[blocker].0, []).push(number)
  } else {
    fired = @waiting.swap_remove(number) else panic("it was just found")
    threshold = @numbered(number)
    @ready[threshold] = Ticket { threshold, goals: fired.goals }
  }
}

pub fn Thresholds.take_ticket(edit self, threshold: Threshold) -> Ticket<K, V>? {
  claim every values: Map<K, V> {
    if (old self).is_sound(values) { @is_sound(values) }
  }

  claim (result is not none) == ((old self).stage(threshold) is :ready(_))
  claim if (old self).is_tidy() and result is some(ticket) {
    ticket.threshold == threshold and @stage(threshold) is :taken
  }

  claim every other: Threshold {
    (other == threshold and result is not none) or identical(@stage(other), (old self).stage(other))
  }

  @ready.swap_remove(threshold)
}

pub fn Thresholds.take_tickets(edit self) -> List<Ticket<K, V>> {
  var tickets = List<Ticket<K, V>>()
  for (_, ticket) in take replace(edit @ready, Map()).into_list() { tickets.push(ticket) }
  tickets.sort_by_int(ticket => ticket.threshold.number)
  tickets
}

pub fn Thresholds.status(
  self,
  threshold: Threshold,
  values: Map<K, V>,
  is_frozen: fn(K) -> Bool,
) -> Status {
  if @ready.has(threshold) { return :ready }
  watch = @waiting.get(threshold.number) else return :taken
  for goal in watch.goals {
    if is_frozen(goal.0) and not is_met(goal, values) { return :unreachable }
    if goal.1 is :at_least(floor) and values.get(goal.0) is some(value) {
      if value.conflicts_with(floor) { return :unreachable }
    }
  }

  :waiting
}

// Starting from the last goal that blocked a threshold saves passing those before it again and
// again. They're only tested once more at the end, in case a reader's test has stopped passing.
fn find_unmet<K: Key, V: Join>(goals: [(K, Level<V>)], start: Size, values: Map<K, V>) -> Size? {
  claim if result is some(at) {
    at < goals.size and not meets(values, goals[at])
  } else {
    meets_all(values, goals)
  }

  for at in start..goals.size {
    if not is_met(goals[at], values) { return at }
  }

  goals[..start].find_where(goal => not is_met(goal, values))
}

fn is_met<K: Key, V: Join>(goal: (K, Level<V>), values: Map<K, V>) -> Bool {
  claim result == meets(values, goal)

  values.get(goal.0) is some(value) and goal.1.is_reached_by(value)
}

fn Level.is_reached_by<V: Join>(self, value: V) -> Bool {
  match self {
    :written => true
    :at_least(floor) => value.covers(floor)
    :passes(test) => test(value)
  }
}

// The claims are written in terms of these definitions, which are never compiled. They state what
// they rely on in an `if`, since a `proved require` would have to be proved by each user's program.

// A threshold goes through these in order, though it skips `waiting` if it's reached at the start.
pub spec type Stage<K, V> =
  | unused
  | waiting(List<(K, Level<V>)>)
  | ready(List<(K, Level<V>)>)
  | taken

pub spec fn Thresholds.stage(self, threshold: Threshold) -> Stage<K, V> {
  if @ready.get(threshold) is some(ticket) { return :ready(ticket.goals) }
  if threshold.map_id != @map_id { return :unused }
  if @waiting.get(threshold.number) is some(watch) { return :waiting(watch.goals) }
  if @has_issued(threshold) { :taken } else { :unused }
}

pub spec fn stage_for<K: Key, V: Join>(goals: [(K, Level<V>)], values: Map<K, V>) -> Stage<K, V> {
  if meets_all(values, goals) { :ready(goals) } else { :waiting(goals) }
}

// A waiting threshold fires exactly when all of its goals are met, and no other one moves.
pub spec fn next_stage<K: Key, V: Join>(stage: Stage<K, V>, values: Map<K, V>) -> Stage<K, V> {
  if stage is :waiting(goals) { stage_for(goals, values) } else { stage }
}

spec fn meets_all<K: Key, V: Join>(values: Map<K, V>, goals: [(K, Level<V>)]) -> Bool {
  every goal in goals { meets(values, goal) }
}

pub spec fn meets<K: Key, V: Join>(values: Map<K, V>, goal: (K, Level<V>)) -> Bool {
  opaque  // Most proofs needn't look inside a user's join, and some get stuck if they do.
  value = values.get(goal.0) else return false
  match goal.1 {
    :written => true
    :at_least(floor) => value.covers(floor)
    :passes(test) => test(value)
  }
}

// Each waiting threshold is parked on a goal that it hasn't met.
pub spec fn Thresholds.is_sound(self, values: Map<K, V>) -> Bool {
  @is_sound_apart_from([], values)
}

// The same, just after changes to `keys`, which may have met the goals that are parked there.
spec fn Thresholds.is_sound_apart_from(self, keys: [K], values: Map<K, V>) -> Bool {
  @is_all_parked() and every _, watch in @waiting {
    keys.has(watch.blocking().0) or not meets(values, watch.blocking())
  }
}

spec fn Thresholds.is_all_parked(self) -> Bool {
  @is_tidy() and every number, _ in @waiting { @is_parked(number) }
}

// The same, while `wake` has taken the key's thresholds out, and holds them in these two lists.
spec fn Thresholds.is_all_parked_or_in_hand(
  self,
  key: K,
  staying: [Size],
  untested: [Size],
) -> Bool {
  @is_tidy() and every number, watch in @waiting {
    is_in_hand = watch.blocking().0 == key and (staying.has(number) or untested.has(number))
    @is_parked(number) or is_in_hand
  }
}

// A threshold only waits on a goal that it has met if its turn is still to come, either on this key
// or on another.
spec fn Thresholds.has_retested(
  self,
  key: K,
  untested: [Size],
  before: Thresholds<K, V>,
  values: Map<K, V>,
) -> Bool {
  every number, watch in @waiting {
    goal = watch.blocking()
    is_untested = goal.0 == key and untested.has(number)
    is_left_on_other_key = goal.0 != key and before.is_blocked_by(number, goal)
    not meets(values, goal) or is_untested or is_left_on_other_key
  }
}

// Each threshold is where it was, or has fired with all of its goals met.
spec fn Thresholds.has_only_fired_what_is_met(
  self,
  before: Thresholds<K, V>,
  values: Map<K, V>,
) -> Bool {
  every each: Threshold {
    identical(@stage(each), before.stage(each))
      or identical(@stage(each), next_stage(before.stage(each), values))
  }
}

// Each threshold here was issued by this map, none is both waiting and ready, and each ticket is
// filed under its own threshold.
spec fn Thresholds.is_tidy(self) -> Bool {
  (every number, _ in @waiting { number < @registered and not @ready.has(@numbered(number)) })
    and every threshold, ticket in @ready {
      @has_issued(threshold) and ticket.threshold == threshold
    }
}

spec fn Thresholds.is_parked(self, number: Size) -> Bool {
  @waiting.get(number) is some(watch)
    and @parked.get(watch.blocking().0) is some(list)
    and list.has(number)
}

spec fn Thresholds.is_blocked_by(self, number: Size, goal: (K, Level<V>)) -> Bool {
  @waiting.get(number) is some(watch) and identical(watch.blocking(), goal)
}

spec fn Watch.blocking(self) -> (K, Level<V>) { @goals[@blocker] }
