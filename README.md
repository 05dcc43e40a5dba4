# learnmap
A map whose values can only gain information. Workers write what they know about a key, and each write is joined with what's there, so the order of the writes doesn't matter. Readers are handed a ticket when keys reach a threshold, and can read a key's exact value once it's frozen.

Add it with `stet add PATH/TO/THIS/FOLDER local/learnmap`.

```stet
import local/learnmap { LearningMap }
import local/learnmap/joins { Agree, Max }

fn main() {
  var progress = LearningMap<Text, Max<Int>>.new(id: 1)
  halfway = progress.when_all([("eu", :at_least(Max(50))), ("us", :at_least(Max(50)))])
  progress.write("eu", Max(80), "ann")
  progress.write("eu", Max(20), "bob")  // This is old news, and changes nothing.
  progress.write("us", Max(60), "cy")
  if progress.take_ticket(halfway) is not none { Console.print("both are halfway") }
  if progress.freeze("eu") is some(eu) { Console.print("eu ended at {eu.value}") }

  var settings = LearningMap<Text, Agree<Int>>.new(id: 2)
  settings.write("port", Agree(80), "ann")
  _ = settings.write("port", Agree(443), "bob") catch refusal { Console.print("{refusal}") }
}
```
```text
both are halfway
eu ended at 80
the write to port by bob conflicts with what ann wrote
```

| Call | What it does |
|-|-|
| `new(id)` | Makes an empty map. The id ties its thresholds to it, and is 0 if you leave it out. |
| `write(key, value, source)` | Joins the value in, and returns whether that added anything. It fails with `Conflict`, which names the sources involved, or with `TooLate` if it would add to a frozen key. |
| `try_write(key, value, source)` | The same, but returns an `Outcome`, where a conflict has the earlier writes' values too. |
| `when(key, level)` | Registers a threshold. A level is `:written`, `:at_least(value)` or `:passes(test)`. |
| `when_all(goals)` | Registers one that needs each of several keys to reach its level. |
| `take_ticket(threshold)`, `take_tickets()` | Hands over one threshold's ticket, or all that are ready. Each is handed over once. |
| `status(threshold)` | Returns `:waiting`, `:unreachable`, `:ready` or `:taken`. |
| `owns(threshold)` | Returns whether the threshold came from this map. `take_ticket` and `status` panic if it didn't. |
| `freeze(key)` | Freezes a key, and returns a copy of its exact value. |
| `get(key)` | Lends a frozen key's value. It fails with `NotFrozen` for any other key. |
| `freeze_all()`, `entries()` | Freezes every key, and then lists the entries by key. Use `unordered()` if the keys can't be sorted. |

**If you have several maps, give each its own id,** such as a constant or `random_id(Int.max_value())`. Maps with the same id can't tell their thresholds apart, so asking the wrong one may take a ticket that its own reader then never gets. A copy of a map has the same id, and its own ticket for each threshold that it was copied with. So two copies can't tell apart the thresholds that each registers afterward.

The map is a plain value that never waits. Tasks can share one through a `shared port`, as in tests/workers.tests.

## Joins
`learnmap/joins` has `Max`, `Min`, `Union` and `Agree`. For your own type, say how to join two values, and when they conflict, if they can. Then test it with `laws.check`, since a join such as a sum would make the order matter. Have the samples generated, so that they include values that you didn't think of.

```stet
import local/learnmap/joins { Join }
import local/learnmap/laws

// The options that are still possible, one to a bit. A value with none would conflict with itself.
data Options { bits: u8 } where bits != 0

Options is Join {
  fn join(edit self, other: Options) { @bits &= other.bits }
  fn conflicts_with(self, other: Options) -> Bool { (@bits & other.bits) == 0 }
}

test "Options obeys the laws of a join" (samples: [Options; 4]) { laws.check(samples) }
```
demo/main.stet is a whole program with a join of its own, in which friends settle on a time to meet.

## What still depends on the order
- Which of two conflicting writes is refused, and whether a write gets in before a freeze. Freeze a key once its writers are done.
- Whether a write "added anything", and so whether a conflict can name it. Of two workers who wrote the same value, only the first is named.
- The order of an `unordered()` result.
- Which of two values a key keeps, if they're `==` but can be told apart, as 0.0 and -0.0 can. It keeps the first.
- A `:passes` test that can stop passing as the value grows, such as "has exactly two members".

## Costs
A write that adds something tests each threshold that's waiting on its own key, and no others. A key keeps the writes that added to it, for conflicts to name, unless its join says `never_conflicts`, as `Max`, `Min` and `Union` do. Two million writes to a million keys, each with a threshold, take about a second. But thresholds on the same key multiply with its writes: 10,000 of each take a quarter of a second.

An `:at_least` threshold on a `Union` carries on from the member that it last found missing. So waiting for a million members, written singly, takes well under a second, whatever else the key holds. A `:passes` test, and the `covers` of a join of your own, start again on each write, so a slow one multiplies with the writes. If your values are large, give your join its own `covers` and `find_missing`, as `Union` does.

`status` goes through all of a waiting threshold's goals, so after each write call `take_ticket`, which doesn't. Asking for the status of a threshold on 40,000 keys after each of their writes takes about 3 seconds.

A conflict goes through all of its key's kept writes, and copies those that it names. If none contradicts the refused write alone, it goes through them again for each one that it names. A conflict that takes 10,000 writes together costs about a second, and one that takes 40,000 about 15.

## What's proved
The proofs are for `Max`, `Min`, `Agree` and `Union` of Int, and for one small join in which three values can conflict when no two do, all with Int keys. They're about calls that return, so they don't rule out a panic.
- **Order.** The same writes to a new map, in any order, with any repeats and by `write` or `try_write`, either always meet a conflict or always leave each key with the same value. That's the least value that covers all of the key's writes.
- **Refusals.** A write is refused exactly when it conflicts with the key's value, or would add to a frozen key. Its `Conflict` or `TooLate` has that write's key and source. A refused write changes nothing, and no write changes another key.
- **Freezing.** Only `freeze` and `freeze_all` freeze a key. It then stays frozen, and its value never changes. `get` gives a key's value exactly when it's frozen. `entries` and `unordered` only succeed when every key is, and then give them all, with `entries` in order of key.
- **Thresholds.** A threshold fires on the first write after which all of its goals are met, or at once if they already are. Whatever calls follow on that map, its ticket waits until it's taken, is handed over once, and has the threshold's goals. `status` is right about whether it has fired, and whether its ticket was taken. It calls one that hasn't fired `:unreachable` exactly when a key is frozen short of its level or conflicts with it, and that one then never fires.
- **Several maps.** A map doesn't accept a threshold from a map with a different id. Nothing is proved of two maps with the same id.
- **Conflicts.** If a join can conflict, a key keeps each write that added to it, with its source, and its value is just what those writes say. A conflict names at least one of them and nothing else, and no value could include the named writes and the refused one. It leaves out no kept write that contradicts the refused one alone.
- **Joins.** `Max` keeps the larger value, `Min` the smaller and `Union` the members of both, and `Agree` conflicts exactly when two values differ. A union's `size`, `sorted` and `unordered` agree with its members. The default `covers` and `conflicts_with` are right for a join that keeps the larger number.

## What's only tested
- That a conflict names its writes oldest first and names none that it could do without, and the failures' messages.
- The order of `take_tickets`, and `laws.check`.
- Other types, such as text and floats, and other joins, such as this page's `Options`.
- That proper use doesn't panic, as the search for a conflict's writes would if it found none.
- Sharing a map between tasks, by simulation.
- The costs. test/large.stet runs the large cases above and prints their times, apart from those of `status` and of a large group of writes, which were timed by hand. Only that of a large union among other members has a limit.

## What's checked at run time
A NaN in a `Max`, `Min` or `Agree` panics, and so does passing `take_ticket` or `status` a threshold that the map doesn't own. Nothing checks a join of your own unless you call `laws.check`, which tries up to three of your samples at a time.
