// A map whose values can only gain information, so that the order of writes doesn't matter.
//
// Each write is joined with what its key already holds. A reader can ask for a ticket when keys
// reach a threshold, and can read a key's exact value once it's frozen.

pub module

part merge

import ./assumptions { is_mergeable, supports_blame }
import ./blame { are_compatible, is_among, is_fair_blame, is_fair_blame_between, is_join_of }
import ./joins { Join, joined }
import ./thresholds { Thresholds, meets, next_stage, stage_for }

pub type LearningMap<K: Key + Owned + Copy, V: Join> {
  values: Map<K, V>,
  // The writes that added something to each key, oldest first, for conflicts to name.
  kept_writes: Map<K, List<Write<V>>>,
  frozen_keys: Set<K>,
  is_all_frozen: Bool,
  readers: Thresholds<K, V>,
}
  // A frozen key stays frozen, and its value never changes.
  claim every pub method { @keeps_frozen_keys(old self) }

  // A key is only frozen when someone asks for that.
  claim every pub method except [freeze, freeze_with_fallback, freeze_all] {
    @freezes_same_keys(old self)
  }

  // No threshold is left waiting when all of its goals are met. This is claimed of `new` and each
  // method, since any importer with a claim would have to prove one that was about the type itself.
  claim every pub method {
    if (old self).is_sound() { @is_sound() }
  }

  // A key's kept writes account for all of its value, so a conflict has writes to name. A merge
  // claims this itself, since it needs the same of the giver.
  claim every pub method except [merge, merge_all_or_nothing] {
    if (old self).can_explain_values() { @can_explain_values() }
  }

  // Only a write, a merge or a fallback changes a value, or the writes that are kept.
  claim every pub method except [
    write,
    try_write,
    merge,
    merge_all_or_nothing,
    freeze_with_fallback,
  ] {
    identical(@values, old @values) and identical(@kept_writes, old @kept_writes)
  }

  // Plain freezing fires nothing.
  claim every pub method except [
    write,
    try_write,
    merge,
    merge_all_or_nothing,
    freeze_with_fallback,
    when,
    when_all,
    take_ticket,
    take_tickets,
  ] { identical(@readers, old @readers) }

pub type Write<V> = blame.Write<V>
pub type Level<V> = thresholds.Level<V>
pub type Threshold = thresholds.Threshold
pub type Status = thresholds.Status
pub type Ticket<K, V> = thresholds.Ticket<K, V>

// What came of a write. Only `added` changes the map.
//
// A `conflict` has the earlier writes that contradict this one, oldest first. If no write does so
// alone, it has a group that do together, of which none can be left out. A write that added nothing
// isn't named.
pub type Outcome<V> = added | already_known | conflict(List<Write<V>>) | too_late

// What came of freezing a key with a fallback. `value` is the key's exact value, which is only none
// if the key was already frozen without one.
pub data Settled<V> { value: V?, used_fallback: Bool }

// The write by `source` contradicts those by `earlier`. This and TooLate hold text, and not a K or
// a V, because a function can't pass on one generic failure from two types of map.
pub data Conflict { key: Text, source: Text, earlier: List<Text> }

// The write by `source` would have added something to a frozen key.
pub data TooLate { key: Text, source: Text }

// The value can't be read yet, because it could still change.
pub data NotFrozen {}

Conflict is Shown {
  fn text(self) -> Text {
    "the write to {@key} by {@source} conflicts with what {@earlier.join(", ")} wrote"
  }
}

TooLate is Shown {
  fn text(self) -> Text { "the write to {@key} by {@source} adds to a frozen key" }
}

NotFrozen is Shown {
  fn text(self) -> LogLine { "an exact value can't be read until it's frozen" }
}

// If a program has several maps, give each its own `id`, so that it can tell its thresholds from
// the others'. A map can't choose one itself, since every user would then have to grant it Random.
pub fn LearningMap.new(id: Int = 0) -> LearningMap<K, V> {
  claim every key: K { result.held(key) is none and not result.is_frozen(key) }
  claim every threshold: Threshold { result.stage(threshold) is :unused }
  claim result.is_sound() and result.can_explain_values()

  LearningMap {
    values: Map(),
    kept_writes: Map(),
    frozen_keys: Set(),
    is_all_frozen: false,
    readers: Thresholds.new(id),
  }
}

// Joins `value` into the key, and returns whether that added anything. Unlike the map that results,
// that answer depends on the order of the writes. `source` is what a conflict will call this write.
//
// A write that's refused changes nothing. One that contradicts a frozen key is a Conflict, as it
// would have been before the freeze.
pub fn LearningMap.write<K: Key + Owned + Copy + Shown, V: Join>(
  edit self,
  key: read K,
  take value: V,
  source: Str,
) -> ignorable Bool fails Conflict | TooLate {
  spec is_conflict = (old self).is_conflict(key, old value)
  spec is_news = (old self).is_news(key, old value)

  claim fails == (is_conflict or (is_news and (old self).is_frozen(key)))
  claim if is_conflict { fails Conflict(conflict) and conflict.key == "{key}" }
  claim if fails and not is_conflict {
    fails TooLate(late) and late.key == "{key}" and late.source == source
  }

  claim if fails Conflict(conflict) and supports_blame<V>() {
    conflict.source == source and any named: List<Write<V>> {
      is_fair_blame(named, @kept(key), old value)
        and conflict.earlier == named.map(write => write.source)
    }
  }

  claim if succeeds { result == is_news }
  claim if succeeds and is_news {
    is_written_over(@held(key), (old self).held(key), old value)
  } else {
    identical(self, old self)
  }

  claim every other: K {
    other == key or identical(@held(other), (old self).held(other))
  }

  claim if succeeds and is_news { @has_kept(key, old value, source, old self) }
  claim @has_fired_what_is_met(old self)

  match @try_write(key, value, source) {
    :added => true
    :already_known => false
    :conflict(earlier) => {
      fail Conflict { key: "{key}", source, earlier: earlier.map(write => write.source) }
    }
    :too_late => fail TooLate { key: "{key}", source }
  }
}

// The same as `write`, but it returns a refusal, with the values of the writes that it names.
pub fn LearningMap.try_write(edit self, key: read K, take value: V, source: Str) -> Outcome<V> {
  spec is_conflict = (old self).is_conflict(key, old value)
  spec is_news = (old self).is_news(key, old value)

  claim match result {
    :conflict(_) => is_conflict
    :already_known => not is_conflict and not is_news
    :too_late => not is_conflict and is_news and @is_frozen(key)
    :added => not is_conflict and is_news and not @is_frozen(key)
  }

  claim if result is :added {
    is_written_over(@held(key), (old self).held(key), old value)
  } else {
    identical(self, old self)
  }

  claim every other: K {
    other == key or identical(@held(other), (old self).held(other))
  }

  claim if result is :conflict(named) and supports_blame<V>() {
    is_fair_blame(named, @kept(key), old value)
  }

  claim if result is :added { @has_kept(key, old value, source, old self) }
  claim @has_fired_what_is_met(old self)

  match @judge(key, value) {
    :conflict => :conflict(blame.writes_against(@kept_writes_of(key), value))
    :already_known => :already_known
    :too_late => :too_late
    :adds => {
      if not V.never_conflicts {
        @kept_writes.get_or_insert(key, []).push(Write { source, value })
      }

      join_into(edit @values, key, value)
      @readers.wake(key, @values)
      :added
    }
  }
}

type Verdict = conflict | already_known | too_late | adds

// Decides what a write of this value would come to.
fn LearningMap.judge(self, key: read K, value: V) -> Verdict {
  if @values.get(key) is some(held) {
    if held.conflicts_with(value) { return :conflict }
    if held.covers(value) { return :already_known }
  }

  if @is_frozen(key) { :too_late } else { :adds }
}

// The kept writes of a key that has a value, and whose join can conflict.
fn LearningMap.kept_writes_of(self, key: read K) -> [Write<V>] {
  @kept_writes.get(key) else panic("values conflict, but their type says never_conflicts")
}

fn join_into<K: Key + Owned + Copy, V: Join>(edit values: Map<K, V>, key: read K, take value: V) {
  if edit values.get(key) is some(held) { held.join(value) } else { values.set(key, value) }
}

// Registers a threshold on one key. It fires on the first write that brings the key to the level,
// or at once if the key is already there. Its ticket then waits until it's taken.
pub fn LearningMap.when(edit self, key: read K, take level: Level<V>) -> Threshold {
  claim @has_registered(result, [(key, old level)], old self)

  @when_all([(key, level)])
}

// Registers a threshold that fires when every one of the keys has reached its level. A key may be
// listed more than once, and a threshold with no goals fires at once.
pub fn LearningMap.when_all(edit self, take goals: List<(K, Level<V>)>) -> Threshold {
  claim @has_registered(result, old goals, old self)

  @readers.add(goals, @values)
}

// Whether the threshold came from this map, as far as it can tell. It may mistake one from another
// map that has the same id for its own.
pub fn LearningMap.owns(self, threshold: Threshold) -> Bool {
  claim if @is_sound() { result == (@stage(threshold) is not :unused) }

  @readers.has_issued(threshold)
}

// Hands over a threshold's ticket, if it has fired and the ticket hasn't been taken.
pub fn LearningMap.take_ticket(edit self, threshold: Threshold) -> Ticket<K, V>? {
  require @owns(threshold)

  claim (result is not none) == ((old self).stage(threshold) is :ready(_))
  claim if (old self).is_sound() and result is some(ticket) {
    ticket.threshold == threshold and (old self).is_due(ticket) and @stage(threshold) is :taken
  }

  claim every other: Threshold {
    (other == threshold and result is not none) or identical(@stage(other), (old self).stage(other))
  }

  @readers.take_ticket(threshold)
}

// Hands over every ticket that hasn't been taken, in the order that their thresholds were
// registered.
pub fn LearningMap.take_tickets(edit self) -> List<Ticket<K, V>> {
  spec was_sound = (old self).is_sound()

  claim if was_sound {
    every threshold: Threshold {
      if (old self).stage(threshold) is :ready(_) {
        @stage(threshold) is :taken and any ticket in result { ticket.threshold == threshold }
      } else {
        identical(@stage(threshold), (old self).stage(threshold))
      }
    }
  }

  claim if was_sound {
    every ticket in result { (old self).is_due(ticket) }
  }

  claim if was_sound { result.all_distinct(ticket => ticket.threshold) }

  @readers.take_tickets()
}

// Tells a reader whether it's worth waiting. A threshold is `unreachable` once one of its keys is
// frozen short of its level, or holds a value that conflicts with it. One that's `waiting` may be
// hopeless for another reason, such as a test that nothing passes.
pub fn LearningMap.status(self, threshold: Threshold) -> Status {
  require @owns(threshold)

  claim match result {
    :waiting => @stage(threshold) is :waiting(goals) and not @rules_out(goals)
    :unreachable => @stage(threshold) is :waiting(goals) and @rules_out(goals)
    :ready => @stage(threshold) is :ready(_)
    :taken => @stage(threshold) is :taken
  }

  @readers.status(threshold, @values, key => @is_frozen(key))
}

// Stops a key from gaining anything more, and returns a copy of its exact value. If it hasn't been
// written, it stays empty. Freezing it again changes nothing.
pub fn LearningMap.freeze(edit self, key: read K) -> ignorable V? {
  claim identical(result, @held(key))
  claim every each: K {
    @is_frozen(each) == (each == key or (old self).is_frozen(each))
  }

  @frozen_keys.add(key)
  value = try @values.get(key)
  value
}

// Freezes a key, after writing `fallback` to it by `source` if it has no value. Otherwise the
// fallback is ignored. A key that's already frozen stays as it is, even if it's empty, so call this
// before `freeze_all`.
pub fn LearningMap.freeze_with_fallback(
  edit self,
  key: read K,
  take fallback: V,
  source: Str,
) -> Settled<V> {
  claim result.used_fallback == ((old self).held(key) is none and not (old self).is_frozen(key))
  claim identical(result.value, @held(key))
  claim if result.used_fallback {
    identical(@held(key), old fallback) and @has_kept(key, old fallback, source, old self)
  } else {
    identical(self, LearningMap { ..old self, frozen_keys: @frozen_keys })
  }

  // No real answer is ever changed, nor are the writes that a conflict with it can name.
  claim if (old self).held(key) is not none { identical(@slot(key), (old self).slot(key)) }
  claim every other: K {
    other == key or identical(@slot(other), (old self).slot(other))
  }

  claim every each: K {
    @is_frozen(each) == (each == key or (old self).is_frozen(each))
  }

  claim @has_fired_what_is_met(old self)

  used_fallback = not @values.has(key) and @try_write(key, fallback, source) is :added
  Settled { value: @freeze(key), used_fallback }
}

// Freezes every key, including those that haven't been written.
pub fn LearningMap.freeze_all(edit self) {
  claim @is_wholly_frozen() and every key: K { @is_frozen(key) }

  @is_all_frozen = true
}

pub fn LearningMap.is_frozen(self, key: read K) -> Bool { @is_all_frozen or @frozen_keys.has(key) }

// Lends a frozen key's exact value, or returns none if it was never written. A port can't lend, so
// tasks that share a map read it with `freeze`.
pub fn LearningMap.get(self, key: read K) -> read V? fails NotFrozen {
  claim succeeds == @is_frozen(key)
  claim if succeeds { identical(result, @held(key)) }

  if not @is_frozen(key) { fail NotFrozen {} }
  @values.get(key)
}

// After `freeze_all`, returns every entry in ascending order of key, which is the same whatever the
// order of the writes.
pub fn LearningMap.entries<K: Key + Owned + Copy + Ordered, V: Join>(self) -> List<(K, V)>
    fails NotFrozen {
  claim succeeds == @is_wholly_frozen()
  claim if succeeds {
    every entry in result { @is_frozen(entry.0) and identical(@held(entry.0), entry.1) }
  }

  claim if succeeds {
    every key: K {
      @held(key) is none or any entry in result { entry.0 == key }
    }
  }

  claim if succeeds {
    every at in 1..result.size { result[at - 1].0 < result[at].0 }
  }

  var entries = @unordered().into_list()
  entries.sort_with((a, b) => a.0 < b.0)
  entries
}

// The same, for keys that can't be sorted. The order of the Map depends on that of the writes,
// though `==` ignores it.
pub fn LearningMap.unordered(self) -> Map<K, V> fails NotFrozen {
  claim succeeds == @is_wholly_frozen()
  claim if succeeds {
    every key: K { @is_frozen(key) and identical(result.get(key), @held(key)) }
  }

  if not @is_all_frozen { fail NotFrozen {} }
  @values
}

// The claims above are written in terms of these definitions, which are never compiled.

// A key's value, whether or not it's frozen.
pub spec fn LearningMap.held(self, key: K) -> V? { @values.get(key) }

pub spec fn LearningMap.is_wholly_frozen(self) -> Bool { @is_all_frozen }

pub spec fn LearningMap.keeps_frozen_keys(self, before: LearningMap<K, V>) -> Bool {
  every key: K {
    if before.is_frozen(key) { @is_frozen(key) and identical(@held(key), before.held(key)) }
  }
}

pub spec fn LearningMap.freezes_same_keys(self, before: LearningMap<K, V>) -> Bool {
  every key: K { @is_frozen(key) == before.is_frozen(key) }
}

// A write of this value would conflict with what the key holds.
spec fn LearningMap.is_conflict(self, key: K, value: V) -> Bool {
  @held(key) is some(known) and known.conflicts_with(value)
}

// The value says something that the key doesn't yet.
spec fn LearningMap.is_news(self, key: K, value: V) -> Bool {
  not (@held(key) is some(known) and known.covers(value))
}

// A key holds `value` joined into what it held before, or just `value` if it was empty.
spec fn is_written_over<V: Join>(held: V?, before: V?, value: V) -> Bool {
  opaque  // A proof that looks inside has to show again that the join returns.
  known = before else return identical(held, value)
  joined(known, value) is some(both) and identical(held, both)
}

// The writes that a conflict on this key can name, oldest first.
pub spec fn LearningMap.kept(self, key: K) -> [Write<V>] {
  if @kept_writes.get(key) is some(writes) { writes } else { [] }
}

// Each key's value is just what its kept writes say. This is simply true for a join that never
// conflicts, which keeps no writes, and for one that fails `supports_blame`.
pub spec fn LearningMap.can_explain_values(self) -> Bool {
  V.never_conflicts
    or not supports_blame<V>()
    or every key: K { is_explained(@held(key), @kept(key)) }
}

spec fn is_explained<V: Join>(held: V?, kept: [Write<V>]) -> Bool {
  if held is some(value) { is_join_of(value, kept) } else { kept.size == 0 }
}

// This write has been kept as its key's newest, unless no write can conflict, and that's all.
pub spec fn LearningMap.has_kept(
  self,
  key: K,
  value: V,
  source: Str,
  before: LearningMap<K, V>,
) -> Bool {
  every each: K {
    if each == key and not V.never_conflicts {
      identical(@kept(each), before.kept(each) + [Write<V> { source, value }])
    } else {
      identical(@kept(each), before.kept(each))
    }
  }
}

// What the claims about thresholds suppose. It's true of a new map, and every call keeps it true.
pub spec fn LearningMap.is_sound(self) -> Bool { @readers.is_sound(@values) }

pub type Stage<K, V> = thresholds.Stage<K, V>

pub spec fn LearningMap.stage(self, threshold: Threshold) -> Stage<K, V> {
  @readers.stage(threshold)
}

// The ticket's threshold has fired, with these goals, and hasn't been taken.
pub spec fn LearningMap.is_due(self, ticket: Ticket<K, V>) -> Bool {
  @stage(ticket.threshold) is :ready(goals) and identical(goals, ticket.goals)
}

// A goal's key is frozen short of its level, or holds a value that conflicts with it.
pub spec fn LearningMap.rules_out(self, goals: [(K, Level<V>)]) -> Bool {
  any goal in goals {
    (@is_frozen(goal.0) and not meets(@values, goal))
      or (goal.1 is :at_least(floor)
        and @held(goal.0) is some(value)
        and value.conflicts_with(floor))
  }
}

// Each threshold that was waiting has fired if its goals are now met, and the rest haven't moved.
// This is simply true if `before` isn't sound.
pub spec fn LearningMap.has_fired_what_is_met(self, before: LearningMap<K, V>) -> Bool {
  not before.is_sound() or every threshold: Threshold {
    identical(@stage(threshold), next_stage(before.stage(threshold), @values))
  }
}

// The threshold is a new one, which has fired if its goals are met, and the rest haven't moved.
// This is simply true if `before` isn't sound.
pub spec fn LearningMap.has_registered(
  self,
  threshold: Threshold,
  goals: [(K, Level<V>)],
  before: LearningMap<K, V>,
) -> Bool {
  if not before.is_sound() { return true }
  before.stage(threshold) is :unused
    and identical(@stage(threshold), stage_for(goals, @values))
    and every other: Threshold {
      other == threshold or identical(@stage(other), before.stage(other))
    }
}
