# Notes

## Open questions about the spec
- **What does a conflict do to its key?** The spec doesn't say. The later write is refused and the key keeps its value, so nothing that a reader was told is taken back. Only the writer hears of the conflict. Which write loses depends on the order.
- **Which writes are "involved" in a conflict?** We name the refused write, and the earlier writes that contradict it. A write that added nothing to its key isn't kept, so that repeats cost no memory, and it's never named. So of two workers who wrote the same value, the one that's named depends on the order.
- **Does a threshold on several keys need all of them, or any?** We take it to be all.
- **Should a map choose its own id?** It refuses another map's threshold by the id that's passed to `new`. Two maps that are given none both have 0, so a caller who mixes up their thresholds can still take the wrong ticket. A random id would stop that, but every importer would have to grant `may use Random`, and those that exist wouldn't build until they did. So we leave it to the caller. Requiring an id would also break those importers, and neither way would tell two copies of a map apart.
- **Is "the same map" just one that's `==`?** We take it to be. Of 0.0 and -0.0 a key keeps the first, so `1.0 / value` can depend on the order. The alternative is joins just for floats, which would store one kind of zero.
- **How large do inputs get?** The spec gives no sizes, so three shapes take quadratic time: many thresholds on one key, calling `status` after each write for a threshold on many keys, and a conflict that takes many writes together. README.md has their times. The first and last can only be made linear by asking more of a join, and the second by making writes and freezes do more.

## Rules that must always hold
1. The same conflict-free writes give me the same map, in any order and with any repeats.
2. The map never forgets: a key's value includes every write that it accepted, and nothing else.
3. I get one ticket for my threshold, on the first write that satisfies it: never earlier, later or twice.
4. I can't read a key's exact value until it's frozen, and after that it never changes.
5. A frozen key accepts a write only if it adds nothing new.
6. A conflict names writes that were really made and really contradict each other.
7. A refused write changes nothing.

## Other rules
- A write that both conflicts and comes after a freeze is reported as a conflict.
- A conflict names every kept write that contradicts the refused one alone, oldest first. If none does, it names a group that do together, of which none can be left out.
- A key that's frozen before any write stays empty, and refuses even an empty union.
- A threshold with no goals fires at once, and a key may be listed in several goals.
- `take_tickets` gives tickets in the order that their thresholds were registered.
- A ticket doesn't say which write fired it, or what the values were.
- A `Threshold` only means something to the map that returned it, or to a later copy of that map. Any other map panics on it, unless that map has the same id and has registered as many thresholds.
- If a user's join breaks the laws, a conflict may panic when it looks for the writes to name. If its `find_missing` reports a part that isn't missing, a threshold may fire late or never.
