# Notes

## Open questions about the spec
- **Should the format change, so that lost, repeated or moved groups are noticed whatever the message?** Today some ordinary messages come back wrong with no error. Encode the 64-bit numbers -1, 0, -1, 42, 7 and drop the fourth group, and `decode` returns 37 bytes as good. Keep just the first eight groups, and it returns 15. README.md lists the cases. The damaged cells are exactly another message's, so only a new format could help, with the size in it and a hash in place of the CRC. That would break the second half of rule 7, though old capsules could still be read. The spec's damage is leaking, which moves no cells, so the format stays as it is.
- The spec says that one adjacent swap in each group is *always* corrected, and leaves ties to the builder. A tie between two neighbours is taken to use up that group's one swap, whether or not it's read the right way round. So nothing is promised for a group that has both a tie and a swap. In a trial about half of those were read rightly, three in ten were unreadable, and two in ten read as another value, which is left to the checksum.
- A group that no single swap explains is refused, and nothing is guessed. A guess from the weighted sum alone would sometimes be right, as when three cells in a row have reversed. In a trial that would have saved 5 more worn letters for every 16,000 that were read, but `unreadable_group` would then miss many groups that are beyond the code.
- A group that has drained flat reads as an intact 0, since ties go to the earlier cell. `decode` has the checksum to catch that, but a caller of `group.read` gets no warning. Calling it unreadable would give that warning, and would lose a message whose flat groups really did hold zeros.
- The checksum is taken to guard against leaks and accidents, and not against someone who forges a capsule.

## Rules that must always hold
1. However the cells drain, if each group stays in order, I get back exactly the message that I wrote.
2. If two cells that are neighbours in rank trade places, I still get my message back, even if that happens in every group at once.
3. I'm never handed a message that doesn't match the checksum stored with it. Heavier damage is an error, apart from the checksum's blind spots above, and so is a capsule whose checksum has drained flat.
4. No readings, however damaged, crash the decoder.
5. A simulated cell never gains charge, and the same seed always gives the same capsule.
6. A megabyte is encoded, aged and decoded within seconds.
7. A capsule that's written today is read by every later version, so the stored format never changes.
8. If a group is blamed, it's the first that no single swap explains. The count of corrected groups is of those that needed one.

## Other rules
- A capsule's rates depend on the seed and on each cell's position, and not on the message.
- A capsule whose groups have all drained flat fails with `bad_checksum`, and no group is blamed.
- The padding's bytes are covered by the checksum, but a reader doesn't otherwise ask that they're zero.
