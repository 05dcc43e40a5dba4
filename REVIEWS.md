# Reviews
Bugs 1 to 3, question 10 and the two pieces of advice below have been fixed. The owner settled questions 1 to 9 as the package stands.

## 2027-01-08, of 5329c23
I tried the package from programs that import it, and found two bugs. Neither is a wrong answer.

These were all right:
- Six million random writes, merges, thresholds and fallbacks on four maps, against a model of my own. Its conflicts took up to 12 writes together, and no group had one to spare.
- NaN alone and inside other values, infinities, -0.0, optional values, empty and odd text, the extreme Ints, and merging a map into itself.
- A million keys, members, goals, fallbacks or refusals, with Int and Text keys. Each took about a second or less.

### Bug 1: a program with a map-valued join can't be released once it has any claim
**Input.** Make a project with `stet new app tool empty`, add the package, and run `stet release` on this:

```stet
import local/learnmap { LearningMap }
import local/learnmap/joins { Join }

data Facts { known: Map<Text, Text> }

Facts is Join {
  fn join(edit self, other: Facts) {
    for name, fact in other.known { @known[name] = fact }
  }

  fn conflicts_with(self, other: Facts) -> Bool {
    other.known.any((name, fact) => @known.get(name) is some(mine) and mine != fact)
  }
}

fn double(n: u8) -> Int {
  claim result >= 0

  Int(n) * 2
}

fn main() {
  var map = LearningMap<Text, Facts>.new()
  map.write("k", Facts { known: Map.of_pairs([("a", "b")]) }, "ann")
  Console.print("{double(2)}")
}
```

**Right answer.** It's released. The join is lawful, and the program's one claim has nothing to do with the map. README.md asks only that a join be tested, and AGENTS.md says that a program needn't prove the map's claims again unless it relies on them.

**What it did.** `release: FAILED: the claim at deps/local.learnmap/learnmap.stet:34 isn't proved.` `stet prove` fails in the same way. It's released if the `claim` line is deleted, or if the join is README.md's `Options`. It still fails if `double` moves to a module that doesn't import the map, or if `Facts` has its own `covers`.

### Bug 2: refusing one large write can take minutes, where merging it takes milliseconds
**Input.** Use `Signs` from test/large.stet. Write `{i}` to key 0 by "w{i}", for each i in `0..n`. Then make one write to that key, whose set has the numbers in `n..2 * n` and, last, `~7`.

**Right answer.** A conflict with w7, in well under a second. One kept write contradicts it alone, so this is none of the three shapes that NOTES.md lets be quadratic. The same write without `~7` is accepted at once, and a merge of a map that holds just this write names w7 at once.

**What it did.** It named w7, in quadratic time:

| n | The refused write | The same as a merge | Accepted, without `~7` |
|-|-|-|-|
| 30,000 | 1.2 s | 2 ms | 1 ms |
| 100,000 | 19 s | 19 ms | 10 ms |
| 300,000 | 151 s | 49 ms | 40 ms |

So does `Facts` above, given its own `covers`. After 100,000 files' checksums were written singly, a whole manifest with its last checksum wrong took 39 s to refuse as a write, and 52 ms as a merge.

### For the owner to decide
README.md or NOTES.md allows each of these. I saw each happen, and it could hurt a user.
1. **Should `new` need an id?** Two maps made by `new()` share the id 0. Asking the second for the first's threshold took the second's own ticket, with no warning, and its reader never got one.
2. **Should a fallback after `freeze_all` be refused out loud?** It gives no value and "not used", so a caller who only looks at `used_fallback` takes the key for one that a worker chose. This is the open question in NOTES.md.
3. **May many conflicts on one key be quadratic?** With 300,000 kept writes of `Signs`, 30,000 small refused writes took 190 s in all. README.md's cost of one conflict implies it, but it isn't among NOTES.md's three slow shapes.
4. **May merging often be quadratic?** A worker that merged after each of its 60,000 writes of `Signs` to one key took 97 s. README.md gives the cost of one merge, but also invites merging "as often as they like".
5. **Is a warning enough for a join or a test that breaks the rules?** With a sum as the join, merging a 5 twice gave 10, though `laws.check` does catch that join. A `:passes` test for "exactly two members" fired in one order of writes and not in the other, and nothing checks for that.

A merge's conflict of 100,000 pairs took 75 s, which the owner has already accepted.

## 2027-01-08, of ba6b02c
The code is the same as in the review above, so I looked where that one didn't, and carry on its numbering. I found one more slow case, and no wrong answer.

These were all right:
- Eight workers on real cores, sharing maps through a `locked port`. As their writes and merges raced, each of 20,000 tickets was handed over once. As writes raced with fallbacks, each of 100,000 keys had one winner, whom its conflicts named.
- Keys that are optionals, bytes, variants, tuples or `Frozen`, values that are Decimals, Durations or records, and a join made of a `Max`, an `Agree` and a `Union`. A NaN still panics if it's inside a `Frozen`, or assigned to a `Max` afterward.
- A package that imports this one, which gave the same output when called from a released Stet program, from JavaScript and from Python. `stet release` of this package passes too.
- `stet prove` on programs with an unrelated claim, as in bug 1. It passed for ten types of the built-in joins, the demo's `Window`, a list-valued join and a set with its own `find_missing`. So did a program with `must only panic explicitly`.
- `laws.check` with generated samples, under `stet test --thorough`. It caught five likely mistakes, such as "the latest wins" with a tie, and agreeing within a tolerance.
- The times for keys that differ only in their high bits, 100,000 goals on one key, a `:passes` test that holds a large value, and late writes to a large frozen union.

### Bug 3: a merge can take minutes when many writes all contradict the same large one
**Input.** Use `Facts` from bug 1, given its own `covers`. In one map, write `"file{i}": "old{i}"` to key 0 by "w{i}", for each i in `0..n`. In another, make a single write to key 0 by "manifest", which has `"file{i}": "new{i}"` for every i. Merge the second into the first. A user would have this if one worker sent a whole manifest with another kind of checksum.

**Right answer.** A conflict of the n writers against "manifest", in about a second at most. README.md and NOTES.md let a merge's conflict be quadratic when the writes each contradict a *different* one. Here the giver has just one write, so there are only n pairs.

**What it did.** It named n sources against one, in quadratic time:

| n | `Facts` | `Signs`, with each `{i}` against one set of every `~i` |
|-|-|-|
| 30,000 | 1.4 s | 0.4 s |
| 100,000 | 16 s | 4.7 s |
| 300,000 | 126 s | 46 s |

Merging `Signs` the other way is as slow, and so is giving the manifest to `try_write`. This is close to bug 2, but there the merge was quick. If `Facts.conflicts_with` goes through the smaller of its two values, the merge at 300,000 takes 0.3 s. Nothing tells a user to write it that way, and the project's own `Signs` doesn't.

### For the owner to decide
README.md or NOTES.md allows each of these. I saw each happen, and it could hurt a user.

6. **Should a reader be able to tell that a key was disputed?** Two workers wrote port 80 and port 443. The reader's threshold fired, and `freeze` gave 80 in one order and 443 in the other, with no sign of the conflict. Only the second writer hears of it.
7. **May one bad write keep out all of a worker's others to that key?** A worker had one wrong checksum and 1,000 good ones under a key, and its merge brought in none. It can't take the bad write back, so every later merge of that key is refused too.
8. **May kept writes grow without limit?** A worker that wrote its whole set of `Signs` after each of 10,000 new members used 1.9 GB, for a value of 10,000 Ints. A maximum of the user's own, with no `conflicts_with`, used 920 MB for 20 million rising writes to one key, since it didn't also say `never_conflicts`.
9. **May the default `covers` make plain writes quadratic?** With a set whose join gives only `join`, 100,000 single members took 13 s to write, and 300,000 took 122 s. README.md warns of it under Costs, but it isn't among NOTES.md's three slow shapes.
10. **Should crossed bounds be quick in two dimensions too?** README.md calls a merge's conflict quick for bounds that have crossed, "where the newest settles it". With a rectangle narrowed by 100,000 writes on each side, it took 21 ms. After as many more on the other axis, it took 39 s.

Two pieces of README.md's advice don't work as written, though the compiler says so at once. `random_id` needs `import clock { random_id }`, which README.md doesn't mention. And samples can't be generated for a join that holds a `Union`, so a test written as README.md's is fails with `not-tested`.
