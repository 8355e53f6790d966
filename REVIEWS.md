# Reviews

## 2027-01-06, at 43d9477
**No bug was found.** Four gaps that README.md or NOTES.md names could hurt a user, and are below for the owner. The first two reach further than README.md said.

### What was tried
All but the demo were called from a separate project, which added the package as README.md says. The first three ran with AVX-512 on four cores and three, and without it on one.
- **The leak.** 6,000 capsules, and about a billion readings, against the plain formula. They had sizes at the edges of rows and jobs, floors at and beside levels and charges, spreads from 0 to 1, and ages from 0 to 1e300 half-lives. None differed, and none rose with age.
- **Repair.** 10,320 sturdy capsules, with every number of spares and sizes at the edges of stripes. They were aged, or had flat, wrong, swapped and tied groups up to the limit and one past it. By a plain count of the costs, each gave its message and true counts, or was rightly refused.
- **Time.** The slowest sturdy megabyte took 1.3 s on one core to encode, age and decode or refuse, with floors up to 30000 and up to 128 spares. 32 MB took 10 s.
- **The demo.** The ticket's cases 4, 5, 6 and 8, extreme and malformed options, an empty file, a folder, a missing file, and 65,535 decades.
- README.md's two examples, a capsule written out twice, and damage that was built to pass the CRC.

### For the owner to decide
1. **Any long message in the basic format can have blind spots.** In each of these, `decode` returns a wrong message as good, with 0 corrected:
   - Encode the first `bytes(1 << 20)` of `random.new(2077)`, and let groups 70217 and 102984 trade places. A search found 13 such pairs among its 61 billion, each a multiple of 32,767 groups apart.
   - Encode the bytes 233, 115, 2 and then 98,301 zeros, and let groups 0 and 32767 trade places.
   - Encode two records, "apples" and "grapes", each followed by a zero byte and then its own CRC-64 (as in xz, lowest byte first). Keep just the first 60 cells, and the 30 bytes come back as "apples". Copy those cells over the next 60, and it's the first record twice.

   These aren't counted as bugs, since you've settled that the basic format stays as it is, with a warning about groups that move or go missing. But rule 3 in NOTES.md only excuses the blind spots that README.md lists, and it listed none of these. This review adds them, though no such list can be complete. Should rule 3 promise nothing of basic groups that are moved, repeated or missing?
2. **With a floor of 38401 or more, a capsule lasts for ever.** The demo with `--floor 40001 --decades 100` recovers a random megabyte at 1,000 years with 0 lost and no spares. With `--floor 38400` it's refused at 150. Cells below the floor keep their charge, so at most two in each group leak, and their swap or tie is always corrected. By the ticket's formula every cell would end at the floor, and the message would be lost. So a study of a high floor says that no spares are needed, where README.md only warns that capsules never age from 60000. This is NOTES.md's open question: should such cells rise to the floor?
3. **No number of spares makes up for a group that's cut off.** "We hope that the bees are well." with 128 spares is `beyond_repair` without its last 12 cells. Put 12 zeros in their place, and it comes back with 1 repaired. Rule 11 allows that, but README.md sends those whose groups "may go missing" to this format. Should it say that a missing group is only repaired if its place is filled?
4. **Damage to the spares alone loses a message that's intact.** With that message and 8 spares, overwrite groups 0 to 4 with `group.write(1)`. It's `beyond_repair`, though those are all spares, and the message and its checksum are untouched. NOTES.md says so. Should a message that matches its SHA-256 be returned past the limit?
