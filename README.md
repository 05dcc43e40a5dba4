# learnmap
A map whose values can only gain information. Workers write what they know about a key, and each write is joined with what's there, so the order of the writes doesn't matter. Readers are handed a ticket when keys reach a threshold, and can read a key's exact value once it's frozen.

Add it with `stet add PATH/TO/THIS/FOLDER local/learnmap`.

```stet
import local/learnmap { LearningMap }
import local/learnmap/joins { Agree, Max }

fn main() {
  var progress = LearningMap<Text, Max<Int>>.new(id: 1)
  halfway = progress.when_all([("eu", :at_least(Max(50))), ("us", :at_least(Max(50)))])
  progress.write("eu", Max(80), "ann")
  progress.write("eu", Max(20), "bob")  // This is old news, and changes nothing.
  progress.write("us", Max(60), "cy")
  if progress.take_ticket(halfway) is not none { Console.print("both are halfway") }
  if progress.freeze("eu") is some(eu) { Console.print("eu ended at {eu.value}") }

  var settings = LearningMap<Text, Agree<Int>>.new(id: 2)
  settings.write("port", Agree(80), "ann")
  _ = settings.write("port", Agree(443), "bob") catch refusal { Console.print("{refusal}") }
}
```
```text
both are halfway
eu ended at 80
the write to port by bob conflicts with what ann wrote
```

| Call | What it does |
|-|-|
| `new(id)` | Makes an empty map. The id ties its thresholds to it, and is 0 if you leave it out. |
| `write(key, value, source)` | Joins the value in, and returns whether that added anything. It fails with `Conflict`, which names the sources involved, or with `TooLate` if it would add to a frozen key. |
| `try_write(key, value, source)` | The same, but returns an `Outcome`, where a conflict has the earlier writes' values too. |
| `merge(giver)` | Joins in each of another map's keys that isn't refused. It reports how many `gained`, and the `refusals`. |
| `merge_all_or_nothing(giver)` | The same if no key is refused, and returns `:merged(gained)`. Otherwise it changes nothing, and returns `:refused(refusals)`. |
| `when(key, level)` | Registers a threshold. A level is `:written`, `:at_least(value)` or `:passes(test)`. |
| `when_all(goals)` | Registers one that needs each of several keys to reach its level. |
| `take_ticket(threshold)`, `take_tickets()` | Hands over one threshold's ticket, or all that are ready. Each is handed over once. |
| `status(threshold)` | Returns `:waiting`, `:unreachable`, `:ready` or `:taken`. |
| `owns(threshold)` | Returns whether the threshold came from this map. `take_ticket` and `status` panic if it didn't. |
| `freeze(key)` | Freezes a key, and returns a copy of its exact value. |
| `freeze_with_fallback(key, fallback, source)` | The same, but first writes the fallback if the key has no value and isn't frozen yet. It returns a `Settled`, with the exact `value` and whether this call `used_fallback`. |
| `get(key)` | Lends a frozen key's value. It fails with `NotFrozen` for any other key. |
| `freeze_all()`, `entries()` | Freezes every key, and then lists the entries by key. Use `unordered()` if the keys can't be sorted. |

**If you have several maps, give each its own id,** such as a constant, or a random one as below. Maps with the same id can't tell their thresholds apart, so asking the wrong one may take a ticket that its own reader then never gets. A copy of a map has the same id, and its own ticket for each threshold that it was copied with. So two copies can't tell apart the thresholds that each registers afterward.

```stet
import clock { random_id }
import local/learnmap { LearningMap }
import local/learnmap/joins { Max }

fn main() {
  var scores = LearningMap<Text, Max<Int>>.new(id: random_id(Int.max_value()))
  has_score = scores.when("ann", :written)
  Console.print("{scores.status(has_score)}")
}
```
```text
waiting
```

The map is a plain value that never waits. Tasks can share one through a `shared port`, as in tests/workers.tests.

## Joins
`learnmap/joins` has `Max`, `Min`, `Union` and `Agree`. For your own type, say how to join two values, and when they conflict, if they can. Then test it with `laws.check`, since a join such as a sum would make the order matter. Have the samples generated, so that they include values that you didn't think of.

```stet
import local/learnmap/joins { Join }
import local/learnmap/laws

// The options that are still possible, one to a bit. A value with none would conflict with itself.
data Options { bits: u8 } where bits != 0

Options is Join {
  fn join(edit self, other: Options) { @bits &= other.bits }
  fn conflicts_with(self, other: Options) -> Bool { (@bits & other.bits) == 0 }
}

test "Options obeys the laws of a join" (samples: [Options; 4]) { laws.check(samples) }
```
A `Union` can't be generated, since its field is private. So if your join holds one, have lists generated, and make the samples from those.

```stet
import local/learnmap/joins { Join, Union }
import local/learnmap/laws

data Seen { numbers: Union<Int> }

Seen is Join {
  never_conflicts = true

  fn join(edit self, other: Seen) { @numbers.join(other.numbers) }
  fn covers(self, other: Seen) -> Bool { @numbers.covers(other.numbers) }
}

test "Seen obeys the laws of a join" (lists: [List<Int>; 4]) {
  laws.check(lists.map(numbers => Seen { numbers: Union(numbers) }))
}
```
**If your values can be large, have `conflicts_with` go through `other`,** and look each part up in its own value, whichever is larger. Do the same in `join` and `covers`. The map relies on that to keep a conflict quick.

```stet
import local/learnmap/joins { Join }
import local/learnmap/laws

// A table that may not give one name two facts.
data Facts { known: Map<Text, Text> }

Facts is Join {
  fn join(edit self, other: Facts) {
    for name, fact in other.known { @known[name] = fact }
  }

  fn conflicts_with(self, other: Facts) -> Bool {
    other.known.any((name, fact) => @known.get(name) is some(mine) and mine != fact)
  }

  fn covers(self, other: Facts) -> Bool {
    other.known.all((name, fact) => @known.get(name) is some(mine) and mine == fact)
  }
}

test "Facts obeys the laws of a join" (samples: [Facts; 4]) { laws.check(samples) }
```
demo/main.stet is a whole program with a join of its own, in which friends settle on a time to meet.

## Merging
Workers can each fill a map of their own, and merge it into another at any time, as often as they like. The giver needn't be frozen, and is left as it was.

```stet
import local/learnmap { LearningMap }
import local/learnmap/joins { Agree }

type Settings = LearningMap<Text, Agree<Int>>

fn main() {
  var pooled = Settings.new(id: 1), east = Settings.new(id: 2), west = Settings.new(id: 3)
  has_retries = pooled.when("retries", :written)
  east.write("port", Agree(80), "ann")
  west.write("retries", Agree(3), "cy")
  west.write("port", Agree(443), "bob")

  match pooled.merge_all_or_nothing(east) {
    :merged(gained) => Console.print("east added to {gained} key")
    :refused(refusals) => for refusal in refusals { Console.print("{refusal}") }
  }

  report = pooled.merge(west)
  Console.print("west added to {report.gained} key")
  for refusal in report.refusals { Console.print("{refusal}") }
  if pooled.take_ticket(has_retries) is not none { Console.print("retries is known") }
}
```
```text
east added to 1 key
west added to 1 key
what bob wrote to port in the giver conflicts with what ann wrote in the receiver
retries is known
```

- **Each key is decided as a whole,** as one write of the giver's value would be. Nothing of a refused key gets in. `merge` doesn't fail, so look at its `refusals`.
- **A `Refusal` has a `key` and a `reason`,** which is `:too_late` or `:conflict(sources)`. `sources.receiver` and `sources.giver` list the original writers, oldest first, of every kept write that contradicts a single one on the other side. If there's no such pair, they list a group that contradict together, of which none can be left out.
- **Sources travel.** When a key gains, the giver's kept writes arrive in their old order, and those that add something are kept for later conflicts to name.
- **The receiver's thresholds see a merge as one write.** The giver's thresholds, tickets and freezes stay behind.

## Fallbacks
When the workers are done, `freeze_with_fallback` gives a value to a key that nobody wrote. **Use it on the pooled map,** after the last merge, since a worker's own fallback could conflict with another worker's real answer, or be mixed into it.

```stet
import local/learnmap { LearningMap }
import local/learnmap/joins { Agree }

type Settings = LearningMap<Text, Agree<Int>>

const defaults: List<(Text, Int)> = [("port", 443), ("retries", 3)]

fn main() {
  var pooled = Settings.new(id: 1), east = Settings.new(id: 2)
  east.write("port", Agree(80), "ann")
  for refusal in pooled.merge(east).refusals { Console.print("{refusal}") }

  for (key, fallback) in defaults {
    settled = pooled.freeze_with_fallback(key, Agree(fallback), "defaults")
    how = if settled.used_fallback { "by default" } else { "as chosen" }
    if settled.value is some(setting) { Console.print("{key} is {setting.value}, {how}") }
  }
}
```
```text
port is 80, as chosen
retries is 3, by default
```

- **A key that has a value keeps it,** even an empty union. The fallback isn't combined, kept or checked for a conflict. So a repeated call gives the same value, and says that its fallback wasn't used.
- **A fallback that's used counts as a write by its source.** It fires thresholds, is named in conflicts and travels in merges. The freeze stays behind.
- **A key that was already frozen with no value stays empty,** since a frozen key never changes. Only then is `value` none. So give your fallbacks before you call `freeze_all`.

## What still depends on the order
- Which of two conflicting writes is refused, and whether a write gets in before a freeze, and so whether a fallback is used. Freeze a key once its writers are done.
- Whether a write "added anything", and so whether a conflict can name it. Of two workers who wrote the same value, only the first is named.
- The order of an `unordered()` result, and of a merge's refusals.
- Which of two values a key keeps, if they're `==` but can be told apart, as 0.0 and -0.0 can. It keeps the first.
- A `:passes` test that can stop passing as the value grows, such as "has exactly two members".

## Costs
A write that adds something tests each threshold that's waiting on its own key, and no others. A key keeps the writes that added to it, for conflicts to name, unless its join says `never_conflicts`, as `Max`, `Min` and `Union` do. Two million writes to a million keys, each with a threshold, take about a second. But thresholds on the same key multiply with its writes: 10,000 of each take a quarter of a second.

An `:at_least` threshold on a `Union` carries on from the member that it last found missing. So waiting for a million members, written singly, takes well under a second, whatever else the key holds. A `:passes` test, and the `covers` of a join of your own, start again on each write, so a slow one multiplies with the writes. If your values are large, give your join its own `covers` and `find_missing`, as `Union` does. The default `covers` copies the key's value on every write, so it makes even plain writes quadratic.

`status` goes through all of a waiting threshold's goals, so after each write call `take_ticket`, which doesn't. Asking for the status of a threshold on 40,000 keys after each of their writes takes about 3 seconds.

The costs of conflicts suppose a `conflicts_with` that goes through `other`, as under Joins. One that goes through its own value can make any of them quadratic.

A conflict takes time in proportion to the total size of its key's kept writes and the refused one, and copies those that it names. Refusing a table of 100,000 entries, against as many single writes, takes a few hundredths of a second at most. But each conflict pays that again, so many on one key multiply with its writes. If no write contradicts the refused one alone, it goes through them all again for each one that it names. A conflict that takes 10,000 writes together costs about a second, and one that takes 40,000 about 15.

A merge without conflicts goes through the giver's keys, and the kept writes of those that gain, but not through the receiver's other keys. Merging a million keys takes 0.1 to 0.4 seconds, which is up to about twice as long as writing them. Merging 10,000 maps of ten keys into a map of a million takes a few hundredths of a second in all. A repeated merge still looks at each of the giver's keys, but keeps nothing more. So merging a growing key after each of its writes is quadratic.

A merge's conflict goes through both sides' kept writes for that key, which takes about a tenth of a second for a million each. Each write that contradicts the other side's whole value then needs an opponent there, and it tries those that earlier writes found before it searches, newest first, for another. So it's quick if a few searches are enough, as they are against one large write, or for bounds that have crossed on several axes. Those take a few hundredths of a second for 100,000 writes. But each search may cost the total size of the other side's writes. So it's still quadratic if many writes each contradict a different one, or only contradict several together: 10,000 pairs take a fifth of a second, and 100,000 up to a minute. If it needs a group, that costs as a write's does, on each side.

`freeze_with_fallback` costs about as much as a write and a freeze. A million calls take 0.2 to 0.5 seconds.

## What's proved
The proofs are for `Max`, `Min`, `Agree` and `Union` of Int, and for one small join in which three values can conflict when no two do, all with Int keys. They're about calls that return, so they don't rule out a panic. A key's *kept writes* are the ones that it remembers, with their sources, for conflicts to name.
- **Order.** Make the same writes to a new map in any order, with any repeats, by `write` or `try_write`. Either every order meets a conflict, or every order gives each key the same value. That value says all that the key's writes do, and no more.
- **Refusals.** A write is refused exactly when it conflicts with the key's value, or would add to a frozen key. Its `Conflict` or `TooLate` has that write's key and source. A refused write changes nothing, and no write changes another key.
- **Freezing.** Only `freeze`, `freeze_with_fallback` and `freeze_all` freeze a key. It then stays frozen, and its value never changes. `get` gives a key's value exactly when it's frozen. `entries` and `unordered` only succeed when every key is frozen. They then give every entry, and `entries` sorts them by key.
- **Fallbacks.** A fallback is used exactly when its key has no value and isn't frozen. It then becomes the key's value, and a kept write if the join can conflict. Otherwise nothing changes but the freeze, so no conflict can name it. Either way, the call gives the key's value and says whether the fallback was used. The key ends up frozen, and no other key is changed or frozen.
- **Thresholds.** A threshold fires on the first write, merge or fallback after which all of its goals are met, or at once if they already are. Its ticket has its goals, waits until it's taken, and is handed over once by that map.
- **Status.** `status` is right about whether a threshold has fired, and whether its ticket was taken. One that hasn't fired is `:unreachable` exactly when a key is frozen short of its level or conflicts with it. It then never fires.
- **Several maps.** A map doesn't accept a threshold from a map with a different id. That doesn't protect copies of a map, or maps that were made without an id, since they share one.
- **Kept writes.** If a join can conflict, a key keeps each direct write that added to it, and its value is always just what its kept writes say. A merge leaves the receiver's kept writes in place, and adds only ones that the giver kept, with their sources. For a join that never conflicts, it adds none.
- **Conflicts.** A conflict names only kept writes, and at least one, or in a merge at least one from each side. They can't all be true, counting the refused write if there is one. It names every kept write that contradicts the refused write alone, or in a merge every two that contradict each other. That it blames no innocent write as well is only tested.
- **Merges.** A merge refuses a key exactly when a write of the giver's value would be refused, and reports each such key once, with that write's reason. It counts the keys that gain, and every key that doesn't gain keeps its value and its kept writes. An all-or-nothing merge is refused exactly when some key is, and then changes nothing at all.
- **Routes.** Spread writes over new maps with nothing frozen, and merge those into one by any route, with any repeats and by either form of merge. That meets a conflict exactly when writing them all to one map would. Otherwise it gives each key the same value as that would.
- **Joins.** `Max` keeps the larger value, `Min` the smaller and `Union` the members of both, and `Agree` conflicts exactly when two values differ. A union's `size`, `sorted` and `unordered` agree with its members. The default `covers` and `conflicts_with` are right for a join that keeps the larger number.

Your program proves none of this again unless a claim of its own relies on it. It then proves what it relies on, for its own types. The claims about thresholds suppose `map.is_sound()`, which is proved of a new map and after every call. So if your function is passed a map and relies on those, give it `proved require map.is_sound()`, as test/importer_claims.sh does. If your `join` has a loop, the prover may also ask for a claim on what that does, like the one on `Facts.join` in test/large.stet.

## What's only tested
- That each write that a conflict names either contradicts a single other one, or is needed in its group. Also that they're named oldest first, and the failures' messages.
- That a merge keeps just those of the giver's writes that add something, in their old order, and that both forms name the same sources.
- That an ignored fallback is never passed to the join.
- The order of `take_tickets`, and `laws.check`.
- Other types, such as text and floats, and other joins, such as this page's `Options`.
- That proper use doesn't panic, as the search for a conflict's writes would if it found none.
- Sharing a map between tasks, by simulation.
- That a program needn't prove the map's claims unless it relies on them.
- The costs. test/large.stet runs the large cases above and prints their times, apart from those of `status`, of a large group of writes and of 100,000 pairs, which were timed by hand. Only those of a large union among other members, of many small merges, of a million fallbacks, of conflicts with a large write and of crossed rectangles have a limit. tests/costs.tests limits the work of conflicts in other mixes of large and small writes, and of bounds on three axes.

## What's checked at run time
A NaN in a `Max`, `Min` or `Agree` panics, and so does passing `take_ticket` or `status` a threshold that the map doesn't own. A merge panics if one of the giver's writes conflicts with a key when their whole value didn't, which a lawful join rules out. Nothing else checks a join of your own unless you call `laws.check`, which tries up to three of your samples at a time.
