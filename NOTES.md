# Notes

## Open questions about the spec
None.

## Rules that must always hold
README.md defines the two formats, a flat group, a stripe, a group's cost and the floor.

### In both formats
1. However the cells drain, I get back exactly the message that I wrote if each group stays in order, apart from one pair of neighbours in rank that may trade places or tie. That can happen in every group at once, and it uses no spares.
2. I'm never handed a message that doesn't match the checksum stored with it.
3. No readings, however damaged, crash a decoder. A capsule that's wholly flat or has no cells is refused, and cells that don't make whole groups are `partial_group`.
4. A megabyte is encoded, aged and decoded or refused within seconds, with any spares, any floor and any damage.
5. A capsule that's written today is read by every later version, so neither stored format ever changes.

### In the basic format
6. A capsule whose checksum has drained flat is refused, and random heavier damage has about one chance in 2^64 of passing.
7. If a group is blamed, it's the first that no single swap explains. The count of corrected groups is of those that needed one.

### In the sturdy format
8. If no stripe costs more than the spares, I get my exact message back from the readings alone, whatever it holds and whichever groups are damaged. Otherwise it's `beyond_repair`, and no group is blamed.
9. Heavier damage never gives a wrong message, and nor do groups that are dropped, repeated, moved or cut off, whatever the message holds, apart from a chance of at most one in 2^64.
10. The only exception to rules 8 and 9 is forgery, which is any damage that makes the readings another capsule's. If they're within repair of another message's sturdy capsule, as they can be after a partial rewrite, I may get that message. If the basic decoder accepts them, they're `beyond_repair`, as every basic capsule is.
11. The spares and the three counts that come with a message are true.
12. A capsule has a group for each 3 bytes of message, rounded up, 14 groups of bookkeeping, and the chosen 0 to 128 spares for each stripe, in as few stripes as will hold that. With G groups there are S stripes, where S is G / 255 rounded up, and group i is in stripe i mod S.

### In the simulation
13. A cell never gains charge. If it's written below the floor, it reads as it was written at every age. Otherwise it reads as the floor, plus what a charge of the gap between them would read in that cell with no floor.
14. The same cells, leak and age always give the same readings, on any number of cores.

### In the demo
15. A group is counted as lost just if it's unreadable, reads as another value or is flat, whatever the message, format or floor.
16. I'm warned just when some cells are written below the floor. The warning doesn't affect the rows or the exit code.

## Other rules
- A tie uses up its group's one swap, whether or not it's read the right way round. So nothing is promised for a group that has both a tie and a swap.
- A group that no single swap explains isn't guessed at.
- A cell's rate depends on the seed and on its position, and not on the message or the floor.
- A basic capsule whose groups have all drained flat fails with `bad_checksum`, and no group is blamed.
- A basic capsule's padding is covered by the checksum, but a reader doesn't otherwise ask that it's zero.
