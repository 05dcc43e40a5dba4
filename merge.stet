// Merges one map, the giver, into another, the receiver.
//
// A merge first decides every key without changing anything, and then takes in those that gain. So
// one that's refused has nothing to undo, and none has to copy the receiver.

part of learnmap

// `gained` counts the keys that the merge added something to. The refusals are in no fixed order.
pub data MergeReport<K> { gained: Size, refusals: List<Refusal<K>> }

// What came of an all-or-nothing merge: how many keys gained, or else why it changed nothing.
pub type MergeOutcome<K> = merged(Size) | refused(List<Refusal<K>>)

// A key that a merge left as it was.
pub data Refusal<K> { key: K, reason: Reason }

// A key is `too_late` if it would have added something, but is frozen in the receiver.
pub type Reason = conflict(Sources) | too_late

// Who first made the writes that each map has in a conflict, oldest first. Each of those writes
// contradicts a single one on the other side. If there's no such pair, they're a group that
// contradict together, of which none can be left out.
pub data Sources { receiver: List<Text>, giver: List<Text> }

Refusal<K: Shown> is Shown {
  fn text(self) -> Text {
    match @reason {
      :conflict(sources) => {
        "what {sources.giver.join(", ")} wrote to {@key} in the giver conflicts with "
          + "what {sources.receiver.join(", ")} wrote in the receiver"
      }
      :too_late => "the merge adds to {@key}, which is frozen in the receiver"
    }
  }
}

// Joins each of the giver's keys into this map, unless one write of its whole value would be
// refused. The giver's kept writes come with their sources. Its thresholds and freezes stay behind.
pub fn LearningMap.merge(edit self, giver: LearningMap<K, V>) -> MergeReport<K> {
  MergePlan { gaining, refusals } = @plan_merge(giver)
  @take_in(giver, gaining)
  MergeReport { gained: gaining.size, refusals }
}

// The same as `merge` if no key is refused. Otherwise it changes nothing and fires nothing.
pub fn LearningMap.merge_all_or_nothing(edit self, giver: LearningMap<K, V>) -> MergeOutcome<K> {
  MergePlan { gaining, refusals } = @plan_merge(giver)
  if not refusals.is_empty() { return :refused(refusals) }
  @take_in(giver, gaining)
  :merged(gaining.size)
}

type MergePlan<K> { gaining: List<K>, refusals: List<Refusal<K>> }

fn LearningMap.plan_merge(self, giver: LearningMap<K, V>) -> MergePlan<K> {
  var gaining = List<K>(), refusals = List<Refusal<K>>()
  for key, value in giver.values {
    match @judge(key, value) {
      :conflict => refusals.push(Refusal { key, reason: :conflict(@sources_against(giver, key)) })
      :already_known => {}
      :too_late => refusals.push(Refusal { key, reason: :too_late })
      :adds => gaining.push(key)
    }
  }

  MergePlan { gaining, refusals }
}

fn LearningMap.sources_against(self, giver: LearningMap<K, V>, key: read K) -> Sources {
  (ours, theirs) = blame.writes_between(
    blame.Side { writes: @history_of(key), value: @values[key] },
    blame.Side { writes: giver.history_of(key), value: giver.values[key] },
  )

  Sources { receiver: ours.map(write => write.source), giver: theirs.map(write => write.source) }
}

fn LearningMap.take_in(edit self, giver: LearningMap<K, V>, keys: [K]) {
  for key in keys {
    if V.never_conflicts {
      join_into(edit @values, key, giver.values[key])
    } else {
      replay(edit @values, edit @history.get_or_insert(key, []), key, giver.history_of(key))
    }
  }

  @readers.wake_each(keys, @values)
}

// Joins the writes into the key in turn, and keeps those that add something.
fn replay<K: Key + Owned + Copy, V: Join>(
  edit values: Map<K, V>,
  edit kept: List<Write<V>>,
  key: read K,
  arriving: [Write<V>],
) {
  for write in arriving {
    if values.get(key) is some(held) and held.covers(write.value) { continue }
    kept.push(write)
    join_into(edit values, key, write.value)
  }
}
