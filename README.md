# learnmap
This package is for programs whose workers each learn part of an answer, in no fixed order. They write what they know to a map whose values can only gain information. Unless their writes conflict, the map comes out the same in any order, and with any repeats.

- You choose a **join**, which combines each write with its key's value. `Max` keeps the larger, `Min` keeps the smaller, `Union` keeps the members of both, and `Agree` needs them to be equal.
- Each write has a **source**, which is your name for who made it.
- A write that can't be joined is a **conflict**, and is refused. So that it can name the sources involved, a key remembers the writes that added to it, which are its **kept writes**.
- A reader registers a **threshold**, which says how far some keys have to get. When they get there it *fires*, and the reader can take one **ticket** that says so.
- You **freeze** a key to read its exact value. It then refuses any write that would add to it.

## Getting started
Add the package with `stet add PATH/TO/THIS/FOLDER local/learnmap`, and run this program.

```stet
import local/learnmap { LearningMap }
import local/learnmap/joins { Agree, Max }

fn main() {
  var progress = LearningMap<Text, Max<Int>>.new(id: 1)
  halfway = progress.when_all([("eu", :at_least(Max(50))), ("us", :at_least(Max(50)))])
  progress.write("eu", Max(80), "ann")
  progress.write("eu", Max(20), "bob")  // This is old news, and changes nothing.
  progress.write("us", Max(60), "cy")
  if progress.take_ticket(halfway) is not none { Console.print("both are halfway") }
  if progress.freeze("eu") is some(eu) { Console.print("eu ended at {eu.value}") }

  var settings = LearningMap<Text, Agree<Int>>.new(id: 2)
  settings.write("port", Agree(80), "ann")
  _ = settings.write("port", Agree(443), "bob") catch refusal { Console.print("{refusal}") }
}
```
```text
both are halfway
eu ended at 80
the write to port by bob conflicts with what ann wrote
```

| Call | What it does |
|-|-|
| `write(key, value, source)` | Joins the value in, and returns whether that added anything. It fails with `Conflict` or, for a frozen key, `TooLate`. |
| `try_write(key, value, source)` | Does the same, but returns an `Outcome`, whose conflict has the earlier writes' values too. |
| `when(key, level)` | Registers a threshold. A level is `:written`, `:passes(test)` or `:at_least(value)`, which means that the key says all that the value does. So `Min(9)` is at least `Min(10)`. |
| `when_all(goals)` | Registers a threshold that needs all of its goals to be met. Each is a key and a level. |
| `take_ticket(threshold)`, `take_tickets()` | Hands over one threshold's ticket, or all that are ready. |
| `status(threshold)` | Returns `:waiting`, `:unreachable`, `:ready` or `:taken`. |
| `freeze(key)`, `freeze_all()` | Freezes one key and returns its value, or freezes every key. |
| `get(key)` | Lends a frozen key's value, or fails with `NotFrozen`. |
| `entries()`, `unordered()` | Gives every entry after `freeze_all`, either sorted by key or not. |

The map is a plain value that never waits. Tasks can share one through a `shared port`, as in tests/workers.tests.

## Merging maps
Workers can each fill a map of their own, and merge it into another at any time. The *giver* is left as it was. Its values and kept writes go to the *receiver*, whose thresholds see them all arrive at once. The giver's thresholds, tickets and freezes stay behind.

```stet
import local/learnmap { LearningMap }
import local/learnmap/joins { Agree }

type Settings = LearningMap<Text, Agree<Int>>

fn main() {
  var pooled = Settings.new(id: 1), east = Settings.new(id: 2), west = Settings.new(id: 3)
  has_retries = pooled.when("retries", :written)
  east.write("port", Agree(80), "ann")
  west.write("retries", Agree(3), "cy")
  west.write("port", Agree(443), "bob")

  match pooled.merge_all_or_nothing(east) {
    :merged(gained) => Console.print("east added to {gained} key")
    :refused(refusals) => for refusal in refusals { Console.print("{refusal}") }
  }

  report = pooled.merge(west)
  Console.print("west added to {report.gained} key")
  for refusal in report.refusals { Console.print("{refusal}") }
  if pooled.take_ticket(has_retries) is not none { Console.print("retries is known") }
}
```
```text
east added to 1 key
west added to 1 key
what bob wrote to port in the giver conflicts with what ann wrote in the receiver
retries is known
```

Each key is decided as one write of the giver's value would be, so nothing of a refused key gets in. **`merge` doesn't fail, so look at its `refusals`.** Each has a `key` and a `reason`, which is `:too_late` or `:conflict(sources)`. `merge_all_or_nothing` changes nothing if any key is refused.

**If you have several maps, give each its own id,** such as a constant, or a random one as below. The id is 0 if you leave it out. Maps with the same id can't tell their thresholds apart, so asking the wrong one may take a ticket that its own reader then never gets. A copy of a map has its own ticket for each earlier threshold, but has the same id, so two copies can't tell their later thresholds apart.

```stet
import clock { random_id }
import local/learnmap { LearningMap }
import local/learnmap/joins { Max }

fn main() {
  var scores = LearningMap<Text, Max<Int>>.new(id: random_id(Int.max_value()))
  has_score = scores.when("ann", :written)
  Console.print("{scores.status(has_score)}")
}
```
```text
waiting
```

## Fallbacks
When the workers are done, `freeze_with_fallback` freezes a key, after writing a fallback to it if it has no value. A fallback that's used counts as a write like any other, and one that isn't is ignored. The call returns the key's exact value, and whether it used its fallback. **Use it on the pooled map, after the last merge,** since a worker's own fallback could conflict with another's real answer, or be mixed into it.

```stet
import local/learnmap { LearningMap }
import local/learnmap/joins { Agree }

type Settings = LearningMap<Text, Agree<Int>>

const defaults: List<(Text, Int)> = [("port", 443), ("retries", 3)]

fn main() {
  var pooled = Settings.new(id: 1), east = Settings.new(id: 2)
  east.write("port", Agree(80), "ann")
  for refusal in pooled.merge(east).refusals { Console.print("{refusal}") }

  for (key, fallback) in defaults {
    settled = pooled.freeze_with_fallback(key, Agree(fallback), "defaults")
    how = if settled.used_fallback { "by default" } else { "as chosen" }
    if settled.value is some(setting) { Console.print("{key} is {setting.value}, {how}") }
  }
}
```
```text
port is 80, as chosen
retries is 3, by default
```

**Give your fallbacks before you call `freeze_all`.** A key that's already frozen with no value stays empty, so its `value` is none and `used_fallback` is false.

## Writing your own join
Say how to join two values, and when they conflict, if they can. **Test it with `laws.check`, on generated samples,** since a join such as a sum would make the order matter. demo/main.stet is a whole program with a join of its own.

```stet
import local/learnmap/joins { Join }
import local/learnmap/laws

// The options that are still possible, one to a bit. A value with none would conflict with itself.
data Options { bits: u8 } where bits != 0

Options is Join {
  fn join(edit self, other: Options) { @bits &= other.bits }
  fn conflicts_with(self, other: Options) -> Bool { (@bits & other.bits) == 0 }
}

test "Options obeys the laws of a join" (samples: [Options; 4]) { laws.check(samples) }
```
A `Union` can't be generated, so if your join holds one, make the samples from generated lists.

```stet
import local/learnmap/joins { Join, Union }
import local/learnmap/laws

data Seen { numbers: Union<Int> }

Seen is Join {
  never_conflicts = true

  fn join(edit self, other: Seen) { @numbers.join(other.numbers) }
  fn covers(self, other: Seen) -> Bool { @numbers.covers(other.numbers) }
}

test "Seen obeys the laws of a join" (lists: [List<Int>; 4]) {
  laws.check(lists.map(numbers => Seen { numbers: Union(numbers) }))
}
```
**If your values can be large, have `conflicts_with` go through `other`,** and look each part up in its own value, whichever is larger. Do the same in `join`, and in `covers`, which tests whether a value already says all that another does.

```stet
import local/learnmap/joins { Join }
import local/learnmap/laws

// A table that may not give one name two facts.
data Facts { known: Map<Text, Text> }

Facts is Join {
  fn join(edit self, other: Facts) {
    for name, fact in other.known { @known[name] = fact }
  }

  fn conflicts_with(self, other: Facts) -> Bool {
    other.known.any((name, fact) => @known.get(name) is some(mine) and mine != fact)
  }

  fn covers(self, other: Facts) -> Bool {
    other.known.all((name, fact) => @known.get(name) is some(mine) and mine == fact)
  }
}

test "Facts obeys the laws of a join" (samples: [Facts; 4]) { laws.check(samples) }
```

## What still depends on the order
- Of two conflicting writes, the later is refused.
- A write may or may not get in before a freeze or a fallback, so freeze a key once its writers are done.
- Of two writes of the same value, only the first adds anything, and only it can be named in a conflict.
- Of two values that are `==` but can be told apart, as 0.0 and -0.0 can, a key keeps the first.
- The result of `unordered()` and a merge's refusals come in no fixed order.
- A `:passes` test that can stop passing as the value grows, such as "has exactly two members", may or may not fire.

## Costs
All of these times are rough. These jobs are quick:

| Job | Time |
|-|-|
| Two million writes to a million keys, each with a threshold | 1 second |
| Waiting for a `Union` to gain a million members, one at a time | under 1 second |
| A million fallbacks | under 1 second |
| Merging a million keys, however many others the receiver has | under 1 second |
| Refusing a write or a merge, where one large write contradicts 100,000 small ones | 0.1 seconds |
| Refusing a merge of 100,000 bounds that have crossed, on one axis or several | 0.1 seconds |

These are quadratic, so ten times the size takes about a hundred times as long:

| Job | Time | What to do |
|-|-|-|
| Many thresholds on a key that has many writes | 0.5 seconds for 10,000 of each | Register the next threshold when the last has fired. |
| Calling `status` after each write, for a threshold on many keys | 6 seconds or more for 40,000 keys | Call `take_ticket` instead. |
| Many writes to a large value whose join has the default `covers` | 20 seconds for 100,000 | Give the join its own `covers`. |
| Waiting for a large level of your own join, or on a slow `:passes` test | | Use `:at_least`, and give the join a `find_missing`, as `Union` has. |
| Any conflict, if `conflicts_with` goes through its own value | | Go through `other`. |
| Many conflicts on a key that has many kept writes | | Stop a writer at its first conflict. |
| Merging a growing key after each of its writes | | Merge less often. |
| A conflict that takes many writes together | 2 seconds for 10,000 | Spread the value over more keys. |
| A merge in which many writes to one key each contradict a different one, or only several together | 1 minute for 100,000 pairs | Spread the value over more keys. |

Kept writes use memory without limit. If your join can't conflict, set `never_conflicts`, as `Seen` does above, and none are kept.

## What's proved
The proofs are for Int keys, with `Max`, `Min`, `Agree` and `Union` of Int, one small join in which three values can conflict when no two do, and one sample `:passes` test. They're about calls that return, so they don't rule out a panic.
- **Order.** If nothing is frozen, the same writes either always meet a conflict, or always give each key the same value, which says all that they do and no more. That holds in any order and with any repeats, whether they're made on one map or merged into it by any route.
- **Refusals.** A write is refused exactly when it conflicts with its key's value or would add to a frozen key, and it then changes nothing. No write changes another key.
- **Merges.** A merge refuses and reports just the keys that a write would, leaves those as they were, and counts those that gain. An all-or-nothing merge is refused exactly when some key is, and then changes nothing.
- **Kept writes.** If a join can conflict, a key's value is just what its kept writes say. A merge removes none, and adds only the giver's, with their sources.
- **Conflicts.** A conflict names only kept writes, and at least one from each map involved. They can't all be true, counting the refused write if there is one. It leaves out none that contradicts the refused write, or in a merge, a single write on the other side.
- **Thresholds.** A threshold fires as soon as all of its goals are met, and its ticket is handed over once. A map doesn't accept a threshold from one with a different id.
- **Status.** `status` is right about whether a threshold has fired and its ticket was taken. One that hasn't fired is `:unreachable` exactly when a key is frozen short of its level or conflicts with it, and it then never fires.
- **Freezing.** A key is only frozen when you ask, and its value then never changes. `get` gives a value only once its key is frozen, and `entries` and `unordered` give them all after `freeze_all`.
- **Fallbacks.** A fallback becomes its key's value exactly when the key has none and isn't frozen. Either way, the key ends up frozen, and no other is changed or frozen.
- **Joins.** The four built-in joins combine values as the top of this page says.

Your program proves none of this again unless a claim of its own relies on it. A function that's passed a map, and relies on the claims about thresholds, needs `proved require map.is_sound()`, as in test/importer_claims.sh. A `join` with a loop may need a claim too, like `Facts.join` in test/large.stet.

## What's only tested
- A conflict blames no innocent write, and names its writes oldest first.
- A merge keeps just those of the giver's writes that add something, in their old order, and both forms name the same sources.
- An ignored fallback is never passed to the join.
- The order of `take_tickets`, the failures' messages and the answers of `laws.check` are right.
- The map works with other joins and types, such as text and floats, and when tasks share it.
- Proper use doesn't panic.
- A program needn't prove the map's claims unless it relies on them.

test/large.stet times the quick jobs under Costs, and has a limit for some of them. tests/costs.tests limits the work of conflicts. No test limits the quadratic jobs.

## What's checked at run time
A NaN in a `Max`, `Min` or `Agree` panics. So does passing `take_ticket` or `status` a threshold that the map doesn't own, which `owns(threshold)` tests. If your join breaks the laws, a merge or a conflict may panic, but nothing else checks it unless you call `laws.check`, which tries up to three samples at a time.
