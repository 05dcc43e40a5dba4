# Notes

## Open questions about the spec
None.

## Rules that must always hold
1. The same conflict-free writes give me the same map, in any order and with any repeats.
2. The map never forgets: a key's value includes all that it accepted from writes and merges, and nothing else.
3. I get one ticket for my threshold, on the first write or merge that satisfies it: never earlier, later or twice.
4. I can't read a key's exact value until it's frozen, and after that it never changes.
5. A frozen key accepts a write or a merge only if it adds nothing new.
6. A conflict names only writes that were really made and really contradict each other, however many merges they came through.
7. A refused write changes nothing. A key that a merge refuses stays just as it was, and a refused all-or-nothing merge changes nothing at all.
8. However conflict-free writes are spread over maps with nothing frozen, merging them all into one, in any order, by any route and with any repeats, gives the same values and tickets as writing them there directly.
9. A fallback never changes a value that its key already has, and an ignored one is never named in a conflict.
10. After I freeze a key with a fallback, that key is frozen, and no other key has been changed or frozen.
11. Using my own lawful join doesn't stop me proving and releasing claims that have nothing to do with the map.

## Other rules
- A conflicting write is refused, and its key keeps its value. Only the writer hears of it.
- A write that both conflicts and comes after a freeze is reported as a conflict.
- A write that added nothing to its key isn't kept, and is never named.
- A write's conflict names every kept write that contradicts the refused one alone, oldest first. If none does, it names a group that do together, of which none can be left out.
- Values that are `==` count as the same, even 0.0 and -0.0.
- A key that's frozen before any write stays empty, and refuses even an empty union.
- A threshold on several keys needs them all. One with no goals fires at once, and a key may be listed in several goals.
- `take_tickets` gives tickets in the order that their thresholds were registered.
- A ticket doesn't say which write or merge fired it, or what the values were.
- The caller chooses a map's id, and may leave it out.
- A `Threshold` only means something to the map that returned it, or to a later copy of that map. Any other map panics on it, unless that map has the same id and has registered as many thresholds.
- A key's kept writes may grow without limit.
- A conflict may take time in proportion to the total size of the key's kept writes and the refused one. That's only promised of a join whose conflict test goes through the value that it's passed.
- These shapes may take quadratic time: many thresholds on one key, calling `status` after each write for a threshold on many keys, a conflict that takes many writes together, many conflicts on one key, merging a growing key after each write, and writes to a large value whose join has no covering test of its own.
- If a user's join breaks the laws, a merge may panic, and so may a conflict when it looks for the writes to name. If its `find_missing` reports a part that isn't missing, a threshold may fire late or never.

### Merging
- A merge decides each of the giver's keys as a whole, as one write of its value would be. Nothing of a refused key gets in.
- The giver is left unchanged. Its id doesn't matter, and its thresholds, tickets and freezes don't travel.
- Both forms of merge give the same refusals, in no promised order. A refusal holds its key and sources, and never a value.
- A merge's conflict names every kept write that contradicts a single one on the other side. If there's no such pair, it names a group from both sides, of which none can be left out. Each side is listed oldest first.
- When a key gains, the giver's kept writes arrive then, in their old order, so they're newer than all of the receiver's. One that adds nothing when it arrives isn't kept.
- Thresholds see a merge as one step, so none fires on a state in which only some of its keys have arrived.
- A merge without conflicts takes about as long as making the giver's writes directly, however many other keys the receiver has.
- A merge's conflict is quick when many writes contradict one large one, or when bounds cross on one axis or several. It may be quadratic when many writes to one key each contradict a different write on the other side, or only several together.

### Fallbacks
- A fallback is used only if its key has no value and isn't frozen yet. An empty union that was written is a value.
- A key that's already frozen with no value stays empty. The call gives no value, and says that its fallback wasn't used.
- Otherwise it's ignored: it isn't combined, kept or checked for a conflict.
- I'm told the key's exact value, and whether this call used its fallback. So a repeat, with any fallback, gives the same value and says that it wasn't used.
- A fallback that's used counts as a write by its source, in all of the rules above. It fires thresholds, is named in conflicts and travels in merges, though its freeze doesn't.
