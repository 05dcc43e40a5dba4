# Reviews

## 2027-01-08, of 5329c23
I tried the package from programs that import it, and found two bugs. Neither is a wrong answer.

These were all right:
- Six million random writes, merges, thresholds and fallbacks on four maps, against a model of my own. Its conflicts took up to 12 writes together, and no group had one to spare.
- NaN alone and inside other values, infinities, -0.0, optional values, empty and odd text, the extreme Ints, and merging a map into itself.
- A million keys, members, goals, fallbacks or refusals, with Int and Text keys. Each took about a second or less.

### Bug 1: a program with a map-valued join can't be released once it has any claim
**Input.** Make a project with `stet new app tool empty`, add the package, and run `stet release` on this:

```stet
import local/learnmap { LearningMap }
import local/learnmap/joins { Join }

data Facts { known: Map<Text, Text> }

Facts is Join {
  fn join(edit self, other: Facts) {
    for name, fact in other.known { @known[name] = fact }
  }

  fn conflicts_with(self, other: Facts) -> Bool {
    other.known.any((name, fact) => @known.get(name) is some(mine) and mine != fact)
  }
}

fn double(n: u8) -> Int {
  claim result >= 0

  Int(n) * 2
}

fn main() {
  var map = LearningMap<Text, Facts>.new()
  map.write("k", Facts { known: Map.of_pairs([("a", "b")]) }, "ann")
  Console.print("{double(2)}")
}
```

**Right answer.** It's released. The join is lawful, and the program's one claim has nothing to do with the map. README.md asks only that a join be tested, and AGENTS.md says that a program needn't prove the map's claims again unless it relies on them.

**What it did.** `release: FAILED: the claim at deps/local.learnmap/learnmap.stet:34 isn't proved.` `stet prove` fails in the same way. It's released if the `claim` line is deleted, or if the join is README.md's `Options`. It still fails if `double` moves to a module that doesn't import the map, or if `Facts` has its own `covers`.

### Bug 2: refusing one large write can take minutes, where merging it takes milliseconds
**Input.** Use `Signs` from test/large.stet. Write `{i}` to key 0 by "w{i}", for each i in `0..n`. Then make one write to that key, whose set has the numbers in `n..2 * n` and, last, `~7`.

**Right answer.** A conflict with w7, in well under a second. One kept write contradicts it alone, so this is none of the three shapes that NOTES.md lets be quadratic. The same write without `~7` is accepted at once, and a merge of a map that holds just this write names w7 at once.

**What it did.** It named w7, in quadratic time:

| n | The refused write | The same as a merge | Accepted, without `~7` |
|-|-|-|-|
| 30,000 | 1.2 s | 2 ms | 1 ms |
| 100,000 | 19 s | 19 ms | 10 ms |
| 300,000 | 151 s | 49 ms | 40 ms |

So does `Facts` above, given its own `covers`. After 100,000 files' checksums were written singly, a whole manifest with its last checksum wrong took 39 s to refuse as a write, and 52 ms as a merge.

### For the owner to decide
README.md or NOTES.md allows each of these. I saw each happen, and it could hurt a user.
1. **Should `new` need an id?** Two maps made by `new()` share the id 0. Asking the second for the first's threshold took the second's own ticket, with no warning, and its reader never got one.
2. **Should a fallback after `freeze_all` be refused out loud?** It gives no value and "not used", so a caller who only looks at `used_fallback` takes the key for one that a worker chose. This is the open question in NOTES.md.
3. **May many conflicts on one key be quadratic?** With 300,000 kept writes of `Signs`, 30,000 small refused writes took 190 s in all. README.md's cost of one conflict implies it, but it isn't among NOTES.md's three slow shapes.
4. **May merging often be quadratic?** A worker that merged after each of its 60,000 writes of `Signs` to one key took 97 s. README.md gives the cost of one merge, but also invites merging "as often as they like".
5. **Is a warning enough for a join or a test that breaks the rules?** With a sum as the join, merging a 5 twice gave 10, though `laws.check` does catch that join. A `:passes` test for "exactly two members" fired in one order of writes and not in the other, and nothing checks for that.

A merge's conflict of 100,000 pairs took 75 s, which the owner has already accepted.
