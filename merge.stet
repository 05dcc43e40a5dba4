// Merges one map, the giver, into another, the receiver.
//
// A merge first decides every key without changing anything, and then takes in those that gain. So
// one that's refused has nothing to undo, and none has to copy the receiver.

part of learnmap

// `gained` counts the keys that the merge added something to. The refusals are in no fixed order.
pub data MergeReport<K> { gained: Size, refusals: List<Refusal<K>> }

// What came of an all-or-nothing merge: how many keys gained, or else why it changed nothing.
pub type MergeOutcome<K> = merged(Size) | refused(List<Refusal<K>>)

// A key that a merge left as it was.
pub data Refusal<K> { key: K, reason: Reason }

// A key is `too_late` if it would have added something, but is frozen in the receiver.
pub type Reason = conflict(Sources) | too_late

// Who first made the writes that each map has in a conflict, oldest first. Each of those writes
// contradicts a single one on the other side. If there's no such pair, they're a group that
// contradict together, of which none can be left out.
pub data Sources { receiver: List<Text>, giver: List<Text> }

Refusal<K: Shown> is Shown {
  fn text(self) -> Text {
    match @reason {
      :conflict(sources) => {
        "what {sources.giver.join(", ")} wrote to {@key} in the giver conflicts with "
          + "what {sources.receiver.join(", ")} wrote in the receiver"
      }
      :too_late => "the merge adds to {@key}, which is frozen in the receiver"
    }
  }
}

// Joins each of the giver's keys into this map, unless one write of its whole value would be
// refused. The giver's kept writes come with their sources. Its thresholds and freezes stay behind.
pub fn LearningMap.merge(edit self, giver: LearningMap<K, V>) -> MergeReport<K> {
  claim result.gained == (old self).count_gains(giver)
  claim (old self).are_refusals(result.refusals, giver)
  claim @has_merged(giver, old self)
  claim if (old self).can_merge(giver) { @can_explain_values() }
  claim every key: K { has_grown(@held(key), (old self).held(key)) }
  claim @has_fired_what_is_met(old self)

  MergePlan { gaining, refusals } = @plan_merge(giver)
  @take_in(giver, gaining)
  MergeReport { gained: gaining.size, refusals }
}

// The same as `merge` if no key is refused. Otherwise it changes nothing and fires nothing.
pub fn LearningMap.merge_all_or_nothing(edit self, giver: LearningMap<K, V>) -> MergeOutcome<K> {
  claim if result is :merged(gained) {
    gained == (old self).count_gains(giver)
      and (old self).are_refusals([], giver)
      and @has_merged(giver, old self)
  }

  claim if result is :refused(named) {
    named.size > 0 and (old self).are_refusals(named, giver) and identical(self, old self)
  }

  claim if (old self).can_merge(giver) { @can_explain_values() }
  claim every key: K { has_grown(@held(key), (old self).held(key)) }
  claim @has_fired_what_is_met(old self)

  MergePlan { gaining, refusals } = @plan_merge(giver)
  if not refusals.is_empty() { return :refused(refusals) }
  @take_in(giver, gaining)
  :merged(gaining.size)
}

type MergePlan<K> { gaining: List<K>, refusals: List<Refusal<K>> }

fn LearningMap.plan_merge(self, giver: LearningMap<K, V>) -> MergePlan<K> {
  claim every key: K { result.gaining.has(key) == @gains(key, giver) }
  claim result.gaining.all_distinct(key => key)
  claim result.gaining.size == @count_gains(giver)
  claim @are_refusals(result.refusals, giver)

  var gaining = List<K>(), refusals = List<Refusal<K>>()
  for at in 0..giver.values.size {
    invariant every each: K {
      gaining.has(each) == (giver.values.keys()[..at].has(each) and @gains(each, giver))
    }

    invariant gaining.all_distinct(each => each)
    invariant gaining.size == giver.values.keys()[..at].count(each => @gains(each, giver))
    invariant every each in giver.values.keys()[..at] {
      if @refuses(each, giver) {
        any refusal in refusals { refusal.key == each }
      }
    }

    invariant every refusal in refusals {
      giver.values.keys()[..at].has(refusal.key) and @is_fair(refusal, giver)
    }

    invariant refusals.all_distinct(refusal => refusal.key)

    key = giver.values.key_at(at)
    match @judge(key, giver.values.value_at(at)) {
      :conflict => refusals.push(Refusal { key, reason: :conflict(@sources_against(giver, key)) })
      :already_known => {}
      :too_late => refusals.push(Refusal { key, reason: :too_late })
      :adds => gaining.push(key)
    }
  }

  MergePlan { gaining, refusals }
}

fn LearningMap.sources_against(self, giver: LearningMap<K, V>, key: read K) -> Sources {
  claim @are_fair_sources(result, key, giver)

  (ours, theirs) = blame.writes_between(
    blame.Side { writes: @kept_writes_of(key), value: @values[key] },
    blame.Side { writes: giver.kept_writes_of(key), value: giver.values[key] },
  )

  Sources { receiver: ours.map(write => write.source), giver: theirs.map(write => write.source) }
}

fn LearningMap.take_in(edit self, giver: LearningMap<K, V>, keys: [K]) {
  spec before = old self
  spec is_planned = before.can_merge(giver)
    and keys.all_distinct(key => key)
    and every key in keys { not before.conflicts_on(key, giver) }

  claim every key: K { keys.has(key) or identical(@slot(key), before.slot(key)) }
  claim if is_planned {
    every key in keys { @slot(key).is_merge_of(before.slot(key), giver.slot(key)) }
  }

  claim every key: K { has_grown(@held(key), before.held(key)) }
  claim @has_fired_what_is_met(before)
  claim if before.is_sound() { @is_sound() }

  for at, key in keys {
    invariant every each: K { has_grown(@values.get(each), before.held(each)) }
    invariant every each: K {
      keys[..at].has(each) or identical(@slot(each), before.slot(each))
    }

    invariant if is_planned {
      every each in keys[..at] { @slot(each).is_merge_of(before.slot(each), giver.slot(each)) }
    }

    if V.never_conflicts {
      join_into(edit @values, key, giver.values[key])
    } else {
      proof writes_have_a_cover(before.slot(key), giver.slot(key))
      join_writes(
        edit @values,
        edit @kept_writes.get_or_insert(key, []),
        key,
        giver.kept_writes_of(key),
      )
    }
  }

  @readers.wake_each(keys, @values)
}

// Joins the writes into the key in turn, and keeps those that add something.
fn join_writes<K: Key + Owned + Copy, V: Join>(
  edit values: Map<K, V>,
  edit kept: List<Write<V>>,
  key: read K,
  arriving: [Write<V>],
) {
  spec can_join = is_mergeable<V>()
    and is_explained((old values).get(key), old kept)
    and are_compatible(old kept, arriving)

  claim every other: K {
    other == key or identical(values.get(other), (old values).get(other))
  }

  claim is_extended_from(kept, old kept, arriving)
  claim has_grown(values.get(key), (old values).get(key))
  claim if can_join {
    is_explained(values.get(key), kept) and includes(values.get(key), arriving)
  }

  for at, write in arriving {
    invariant every other: K {
      other == key or identical(values.get(other), (old values).get(other))
    }

    invariant is_extended_from(kept, old kept, arriving)
    invariant has_grown(values.get(key), (old values).get(key))
    invariant if can_join {
      is_explained(values.get(key), kept) and includes(values.get(key), arriving[..at])
    }

    if values.get(key) is some(held) {
      // A join is promised that it's never given values that conflict, even if it breaks the laws.
      if held.conflicts_with(write.value) { panic("this join depends on the order") }
      if held.covers(write.value) { continue }
    }

    kept.push(write)
    join_into(edit values, key, write.value)
  }
}

// If two values don't conflict, nor do the writes that make them up.
proof fn writes_have_a_cover<V: Join>(ours: Slot<V>, theirs: Slot<V>) {
  claim if is_mergeable<V>()
      and is_explained(ours.held, ours.kept)
      and theirs.held is some(given)
      and is_join_of(given, theirs.kept) {
    (ours.held is some(known) and known.conflicts_with(given))
      or are_compatible(ours.kept, theirs.kept)
  }

  if is_mergeable<V>() and ours.held is some(known) and theirs.held is some(given) {
    if joined(known, given) is some(both) {
      blame.cover_shows_compatible(both, ours.kept, theirs.kept)
    }
  }
}

// The claims above are written in terms of these definitions, which are never compiled.

pub spec fn LearningMap.conflicts_on(self, key: K, giver: LearningMap<K, V>) -> Bool {
  giver.held(key) is some(theirs) and @is_conflict(key, theirs)
}

// The giver knows something about the key that this map doesn't.
pub spec fn LearningMap.is_behind(self, key: K, giver: LearningMap<K, V>) -> Bool {
  giver.held(key) is some(theirs) and @is_news(key, theirs)
}

pub spec fn LearningMap.refuses(self, key: K, giver: LearningMap<K, V>) -> Bool {
  @conflicts_on(key, giver) or (@is_behind(key, giver) and @is_frozen(key))
}

pub spec fn LearningMap.gains(self, key: K, giver: LearningMap<K, V>) -> Bool {
  @is_behind(key, giver) and not @refuses(key, giver)
}

pub spec fn LearningMap.count_gains(self, giver: LearningMap<K, V>) -> Int {
  giver.values.keys().count(key => @gains(key, giver))
}

// The list has each refused key once, with its reason, and nothing else.
pub spec fn LearningMap.are_refusals(
  self,
  refusals: [Refusal<K>],
  giver: LearningMap<K, V>,
) -> Bool {
  (every key: K {
    if @refuses(key, giver) {
      any refusal in refusals { refusal.key == key }
    }
  })
    and refusals.all_distinct(refusal => refusal.key)
    and every refusal in refusals { @is_fair(refusal, giver) }
}

pub spec fn LearningMap.is_fair(self, refusal: Refusal<K>, giver: LearningMap<K, V>) -> Bool {
  key = refusal.key
  match refusal.reason {
    :conflict(sources) => @conflicts_on(key, giver) and @are_fair_sources(sources, key, giver)
    :too_late => @refuses(key, giver) and not @conflicts_on(key, giver)
  }
}

// The sources are those of writes that it's fair to name. This is simply true for a join that never
// conflicts, and for maps that fail `can_merge`.
pub spec fn LearningMap.are_fair_sources(
  self,
  sources: Sources,
  key: K,
  giver: LearningMap<K, V>,
) -> Bool {
  opaque
  V.never_conflicts or not @can_merge(giver) or any ours: List<Write<V>> {
    any theirs: List<Write<V>> {
      is_fair_blame_between(ours, theirs, @kept(key), giver.kept(key))
        and sources.receiver == ours.map(write => write.source)
        and sources.giver == theirs.map(write => write.source)
    }
  }
}

// What the claims suppose of a join that can conflict, and of the two maps.
pub spec fn LearningMap.can_merge(self, giver: LearningMap<K, V>) -> Bool {
  V.never_conflicts or (is_mergeable<V>() and @can_explain_values() and giver.can_explain_values())
}

// Each key that gains has taken in the giver's, and the rest are as they were. This says nothing of
// the keys that gain if the maps fail `can_merge`.
pub spec fn LearningMap.has_merged(
  self,
  giver: LearningMap<K, V>,
  before: LearningMap<K, V>,
) -> Bool {
  every key: K {
    if before.gains(key, giver) {
      if before.can_merge(giver) { @slot(key).is_merge_of(before.slot(key), giver.slot(key)) }
    } else {
      identical(@slot(key), before.slot(key))
    }
  }
}

// All that a map knows about one key.
pub spec data Slot<V: Join> { held: V?, kept: List<Write<V>> }

pub spec fn LearningMap.slot(self, key: K) -> Slot<V> {
  Slot { held: @held(key), kept: @kept(key) }
}

// The key says all that it did and all that the giver's does, and no more.
pub spec fn Slot.is_merge_of(self, ours: Slot<V>, theirs: Slot<V>) -> Bool {
  if V.never_conflicts {
    identical(@kept, ours.kept)
      and theirs.held is some(given)
      and is_written_over(@held, ours.held, given)
  } else {
    is_extended_from(@kept, ours.kept, theirs.kept)
      and is_explained(@held, @kept)
      and includes(@held, theirs.kept)
  }
}

// The kept writes are those from before, and then only ones that arrived.
spec fn is_extended_from<V: Join>(
  kept: [Write<V>],
  before: [Write<V>],
  arrived: [Write<V>],
) -> Bool {
  before.size <= kept.size
    and (every at, write in before { identical(kept[at], write) })
    and every at in before.size..kept.size { is_among(kept[at], arrived) }
}

// Nothing is forgotten. This is simply true for a join that fails `is_mergeable`, and for one that
// never conflicts, of which `is_merge_of` says more.
pub spec fn has_grown<V: Join>(held: V?, before: V?) -> Bool {
  known = before else return true
  V.never_conflicts or not is_mergeable<V>() or (held is some(value) and value.covers(known))
}

spec fn includes<V: Join>(held: V?, writes: [Write<V>]) -> Bool {
  every write in writes { held is some(value) and value.covers(write.value) }
}
