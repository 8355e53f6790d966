# Notes

## Open questions about the spec
None.

## Rules that must always hold
The basic format is that of `rankcode.encode`, and the sturdy format is that of `sturdy.encode`.

### In both formats
1. However the cells drain, if each group stays in order, I get back exactly the message that I wrote.
2. If two cells that are neighbours in rank trade places or tie, I still get my message back, even if that happens in every group at once. In the sturdy format neither this nor draining costs anything, so it holds with no spares.
3. I'm never handed a message that doesn't match the checksum stored with it. In the basic format, a capsule whose checksum has drained flat is refused, and random heavier damage has about one chance in 2^64 of passing. Other damage can give a wrong message that matches, even if no cell moves.
4. No readings, however damaged, crash a decoder.
5. A simulated cell never gains charge, whatever the floor, and the same seed always gives the same capsule. The same cells, leak and age give the same readings on any number of cores.
6. A megabyte is encoded, aged and decoded or refused within seconds, with any spares, any floor and any damage.
7. A capsule that's written today is read by every later version, so neither stored format ever changes.

### In the basic format
8. If a group is blamed, it's the first that no single swap explains. The count of corrected groups is of those that needed one.

### In the sturdy format
A capsule of G groups has S stripes, where S is G / 255 rounded up, and group i is in stripe i mod S. A group costs 1 if it's unreadable or its 12 cells all read the same, whatever it held. Otherwise it costs 0 if it reads as the value that was written, intact or corrected, and 2 if it reads as another.

9. If no stripe costs more than the spares, I get my exact message back from the readings alone, whatever it holds and whichever groups are damaged. The only exception is damage that forges another capsule.
10. The counts that come with a message are true: its spares, the groups of cost 0 that needed a swap undone, the groups of cost 1 or 2, and the highest cost of any stripe.
11. Past that limit, or if groups are dropped, repeated, moved or cut off, I get the exact message or `beyond_repair`, whatever the message holds, apart from a chance of at most one in 2^64. No group is blamed. A group that's dropped or cut off is only repaired if I fill its place, which costs 1 with 12 equal readings.
12. A capsule that's wholly flat, has no cells or is in the basic format is `beyond_repair`. Cells that don't make whole groups are `partial_group`.
13. A capsule has a group for each 3 bytes of message, rounded up, at most 20 groups of bookkeeping, and the chosen 0 to 128 spares for each stripe, in as few stripes as will hold that.

### With a floor
The floor is a whole number from 0 to 65,535, which is the same for all of a capsule's cells, and is 0 unless I give one. No decoder is told it.

14. A cell that's written at or above the floor reads as the floor, plus what a charge of the gap between them would read in that cell with no floor. So it never sinks below the floor, and a floor of 0 changes no reading.
15. A cell that's written below the floor reads as it was written, at every age. It never rises to the floor.

### In the demo
16. A group is counted as lost just if it's unreadable, reads as another value, or has 12 cells that all read the same. So a flat group never counts as good, whatever the message, format or floor.
17. I'm warned just when some cells are written below the floor, which is when it's above 5154. The warning is one line on standard error, says how many of each group's cells never change, and doesn't affect the rows or the exit code.

## Other rules
- A tie uses up its group's one swap, whether or not it's read the right way round. So nothing is promised for a group that has both a tie and a swap.
- A group that no single swap explains isn't guessed at.
- Checksums guard against leaks and accidents, and not against someone who forges a capsule.
- A capsule's rates depend on the seed and on each cell's position, and not on the message or the floor.
- A basic capsule whose groups have all drained flat fails with `bad_checksum`, and no group is blamed.
- A basic capsule's padding is covered by the checksum, but a reader doesn't otherwise ask that it's zero.
- A sturdy capsule with a stripe that costs more than the spares is always refused, even if only spare groups are damaged.
- A basic message can be made up so that its cells are also a damaged sturdy capsule. Those count as damage that forges another capsule: `sturdy.decode` refuses whatever `rankcode.decode` accepts.
- Readings that are within repair of another message's sturdy capsule give that message, as a partial rewrite can. That counts as forging another capsule, so rules 9 and 11 don't say which of the two I get.
