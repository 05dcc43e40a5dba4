# Notes

## Open questions about the spec
None.

## Rules that must always hold
1. With nothing frozen, the same conflict-free writes give me the same values and tickets, in any order and with any repeats, whether I make them on one map or merge them into it by any route.
2. The map never forgets: a key's value includes all that it accepted from writes and merges, and nothing else.
3. I get one ticket for my threshold, on the first write or merge that satisfies it: never earlier, later or twice.
4. I can't read a key's exact value until it's frozen. After that it never changes, and the key accepts a write or a merge only if it adds nothing new.
5. A conflict names only writes that were really made and really contradict each other, however many merges they came through. It never names an ignored fallback.
6. A refused write or all-or-nothing merge changes nothing at all, and a key that a merge refuses stays just as it was.
7. Freezing a key with a fallback leaves that key frozen, never changes a value that it already has, and changes or freezes no other key.
8. Using my own lawful join doesn't stop me proving and releasing claims that have nothing to do with the map.

## Other rules

### Refusals
- Only the writer hears of a conflict.
- A write that both conflicts and comes after a freeze is reported as a conflict.
- A conflict names every kept write that by itself contradicts the refused write or, in a merge, a single write on the other side. If none does, it names a group that can't all be true, of which none can be left out. Each side is listed oldest first.
- When a key gains in a merge, the giver's kept writes count as newer than all of the receiver's.
- Both forms of merge give the same refusals, with each refused key once. A refusal never holds a value.
- An empty union is a value. So a key that has one ignores a fallback, and a key that was frozen before any write refuses one.

### Thresholds
- A threshold fires at once if its goals are already met, or if it has none. A key may be listed in several goals.
- `take_tickets` gives tickets in the order that their thresholds were registered.
- A ticket has its threshold's goals. It doesn't say which write or merge fired it, or what the values were.
- A map takes another's threshold for its own only if it has the same id and has registered as many. Ids don't matter to a merge.
- If a join's `find_missing` reports a part that isn't missing, a threshold may fire late or never.

### Costs
- A write tests only the thresholds that are waiting on its own key.
- A conflict may take time in proportion to the total size of the key's kept writes and the refused one.
- A merge without conflicts takes about as long as making the giver's writes directly.
