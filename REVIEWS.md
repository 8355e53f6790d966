# Reviews

## 2027-01-06, at 43d9477
**No bug was found.** Four gaps that README.md or NOTES.md names could hurt a user, and are below for the owner. The first two reach further than README.md said.

### What was tried
All but the demo were called from a separate project, which added the package as README.md says. The first three ran with AVX-512 on four cores and three, and without it on one.
- **The leak.** 6,000 capsules, and about a billion readings, against the plain formula. They had sizes at the edges of rows and jobs, floors at and beside levels and charges, spreads from 0 to 1, and ages from 0 to 1e300 half-lives. None differed, and none rose with age.
- **Repair.** 10,320 sturdy capsules, with every number of spares and sizes at the edges of stripes. They were aged, or had flat, wrong, swapped and tied groups up to the limit and one past it. By a plain count of the costs, each gave its message and true counts, or was rightly refused.
- **Time.** The slowest sturdy megabyte took 1.3 s on one core to encode, age and decode or refuse, with floors up to 30000 and up to 128 spares. 32 MB took 10 s.
- **The demo.** The ticket's cases 4, 5, 6 and 8, extreme and malformed options, an empty file, a folder, a missing file, and 65,535 decades.
- README.md's two examples, a capsule written out twice, and damage that was built to pass the CRC.

### For the owner to decide
1. **Any long message in the basic format can have blind spots.** In each of these, `decode` returns a wrong message as good, with 0 corrected:
   - Encode the first `bytes(1 << 20)` of `random.new(2077)`, and let groups 70217 and 102984 trade places. A search found 13 such pairs among its 61 billion, each a multiple of 32,767 groups apart.
   - Encode the bytes 233, 115, 2 and then 98,301 zeros, and let groups 0 and 32767 trade places.
   - Encode two records, "apples" and "grapes", each followed by a zero byte and then its own CRC-64 (as in xz, lowest byte first). Keep just the first 60 cells, and the 30 bytes come back as "apples". Copy those cells over the next 60, and it's the first record twice.

   These aren't counted as bugs, since you've settled that the basic format stays as it is, with a warning about groups that move or go missing. But rule 3 in NOTES.md only excuses the blind spots that README.md lists, and it listed none of these. This review adds them, though no such list can be complete. Should rule 3 promise nothing of basic groups that are moved, repeated or missing?
2. **With a floor of 38401 or more, a capsule lasts for ever.** The demo with `--floor 40001 --decades 100` recovers a random megabyte at 1,000 years with 0 lost and no spares. With `--floor 38400` it's refused at 150. Cells below the floor keep their charge, so at most two in each group leak, and their swap or tie is always corrected. By the ticket's formula every cell would end at the floor, and the message would be lost. So a study of a high floor says that no spares are needed, where README.md only warns that capsules never age from 60000. This is NOTES.md's open question: should such cells rise to the floor?
3. **No number of spares makes up for a group that's cut off.** "We hope that the bees are well." with 128 spares is `beyond_repair` without its last 12 cells. Put 12 zeros in their place, and it comes back with 1 repaired. Rule 11 allows that, but README.md sends those whose groups "may go missing" to this format. Should it say that a missing group is only repaired if its place is filled?
4. **Damage to the spares alone loses a message that's intact.** With that message and 8 spares, overwrite groups 0 to 4 with `group.write(1)`. It's `beyond_repair`, though those are all spares, and the message and its checksum are untouched. NOTES.md says so. Should a message that matches its SHA-256 be returned past the limit?

## 2027-01-06, a second review, at ba500b8
**No bug was found.** This review looked where the first didn't, and has four more gaps for the owner.

### What was tried
- **Every order of a group.** Of all 479,001,600, just 2^24 read as intact and 11 times as many as corrected, each to the right value.
- **The stored formats.** 780 capsules, basic and with every number of spares, matched a separate reader that was written in Python from the layouts in the comments.
- **Callers at once.** 48 studies shared a capsule, in a parallel loop, in tasks and in isolated tasks, some of which were stopped by limits on time and memory. All that finished matched the same study run alone.
- **Moved groups.** 45,516 sturdy capsules were rotated, cut at either end, or had a group dropped or repeated. Some had full stripes, or spelled out another capsule. None gave a wrong message.
- **Whole lives.** 3,000 basic capsules of random bytes, zeros or 255s were read every year for 250 years. None gave a wrong message.
- **The rates.** With six seeds, including the least and the greatest, they had the half-life and spread that were asked for. They showed no correlation between neighbours, groups or jobs, or with those of seed 0.
- **Size and time.** A basic gigabyte, which is over 2^32 cells, came back in 2 s, and a lost group near its end was rightly named. A sturdy 128 MB was encoded, aged and repaired in 13 s. A sturdy megabyte of noise, of one repeated group or in reverse was refused in 0.12 s at most. The slowest reading of a megabyte took 11 ms, at 1,450 years.
- **Other builds.** A caller's `stet release` passed, and gave the same readings as its `stet run`. arm64 and JavaScript weren't tried.
- **The demo,** on a pipe, a FIFO, a link, and a file whose name isn't UTF-8.
- **README.md's table of spares** matches bench/spares.stet in every number. Its years are medians, and a seed can fall well short: the letter with 2 spares lasts from 77 to 107, where the table has 99.

### For the owner to decide
5. **A sturdy capsule that's partly rewritten can return the old message.** Encode "The key is under the pear tree." and "The key is under the gate post.", each with 128 spares, which makes 153 groups. Copy the second's first 64 groups over the first's, and `sturdy.decode` returns "pear tree", with 64 repaired. It also does if you copy just the last 25, which are the whole new message and its checksum. Copy the first 65 to 85, and both are lost. Rule 9 asks for the old message here, since the new groups count as damage. Should README.md warn that a rewrite which stops partway can pass for a repair?
6. **The basic format has blind spots even if every cell stays in its place.** Encode "abc", then the bytes 128, 66, 15, 135, 215, 149, 87, 108, 201, and then "def". Set `cells[12..48]` to 0. `decode` returns zeros for those nine bytes as good, with 0 corrected. This isn't counted as a bug, since the bytes were chosen to be the CRC's own polynomial, and README.md says that no checksum catches all damage. But it goes against rule 3 as worded, since the blind spots that README.md lists are all of groups that move, repeat or go missing. So the rewording in gap 1 wouldn't be enough. Should rule 3 promise only that the message matches its checksum?
7. **A group that's nearly flat can cost twice as much as a flat one.** In README.md's sturdy example, leave a reading of 1 in the first cell of each of the five lost groups. They then read as `intact(0)` and cost 10, so the capsule is `beyond_repair`. Likewise, one cell that's stuck at 0 made its group read as another value in 40% of a million tries. That follows the table of costs, but someone who allows a spare for each dead group on a noisy device will have too few. Should README.md say to allow two?
8. **In the basic format, the demo's "lost" column hides the wear on a file of zeros.** For a megabyte of zeros with `--decades 18`, it peaks at 733 in year 110. It then falls to 3 in year 180, when every cell reads 0. A random megabyte has 48,105 and 349,529. Tied and flat cells tend to read as 0, which counts as right. The message is rightly refused, but a study of such a file makes the device look far better than it is. Should the demo count a flat group as lost, or README.md advise a random file?
