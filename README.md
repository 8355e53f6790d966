# rankcode
Stores a message in the *order* of cells' charges, which lasts long after any fixed threshold has failed, and corrects one swap of neighbours in each group of 12 cells. A second, [sturdy format](#the-sturdy-format) also repairs groups that have worse damage. It comes with a simulated time capsule to try them on.

Add it to your project with `stet add PATH/TO/THIS/FOLDER lab/rankcode`, and then:

```stet
import lab/rankcode
import lab/rankcode/capsule { Capsule, Leak }

fn main() {
  cells = rankcode.encode("We hope that the bees are well.")
  buried = Capsule.new(cells, Leak { half_life: 10.0, spread: 0.01, seed: 7 })

  decoded = rankcode.decode(buried.read_after(90.0)) catch e {
    Console.print("The message is lost: {e}")
    return
  }

  Console.print(decoded.message.utf8_lossy())
  Console.print("Groups corrected: {decoded.corrected_groups}")
}
```

| Call | What it does |
|-|-|
| `encode(message)` | Returns a `u16` charge for each cell: 4 cells a byte, and 36 to 44 more. |
| `decode(readings)` | Returns the message and how many groups were corrected, or fails with `partial_group`, `unreadable_group(index)` or `bad_checksum`. The readings can come from any leak model or device, on any scale. |
| `sturdy.encode(message, spares)`, `sturdy.decode(readings)` | The same for the sturdy format, below. The two calls above are the *basic* format. |
| `Capsule.new(cells, leak)` | Gives each cell its own rate of leaking. The same seed gives the same rates. A `Leak` has a `half_life`, a `spread`, a `seed` and a `floor`, and you can leave any of them out. |
| `read_after(years)` | Returns a capsule's readings at that age. It doesn't disturb the cells. |
| `group.write(value)`, `group.read(charges)` | The code for one group, in `lab/rankcode/group`, with no checksum, so a group that has drained flat reads as `intact(0)`. `group_at(cells, index)` picks a group out, so you can study a capsule that `decode` refuses. |

## The sturdy format
In the basic format, one lost group loses the message. This one adds spare groups, from which any others can be worked out, and its checksum has no blind spots.

```stet
import lab/rankcode/sturdy

fn main() {
  var cells = sturdy.encode("We hope that the bees are well.", spares: 8)
  cells[120..180].fill(0)  // Five groups are lost.

  decoded = sturdy.decode(cells) catch e {
    Console.print("The message is lost: {e}")
    return
  }

  Console.print(decoded.message.utf8_lossy())
  Console.print("It took {decoded.highest_cost} of the {decoded.spares} spares.")
}
```

A capsule's groups are dealt out in turn to *stripes* of up to 255, so a run of damage is shared among them. There's a group for each 3 bytes, 14 groups of bookkeeping, and your choice of 0 to 128 spares in each stripe. You get the message back if no stripe's damage costs more than that, whichever groups it's in:

| A group that | Costs |
|-|-|
| reads as it was written, even if a swap had to be undone | 0 |
| is unreadable, or whose 12 cells all read the same | 1 |
| reads as another value | 2 |

`sturdy.decode` needs only the readings. It returns the `message`, its `spares`, the `corrected_groups` (of cost 0, with a swap undone), the `repaired_groups` (of cost 1 or 2) and the `highest_cost` of any stripe. Or it fails with `partial_group` or `beyond_repair`. Neither format's decoder reads the other's capsules.

**A group that's dropped or cut off is only detected,** and the capsule is `beyond_repair` however many spares it has. To have the group repaired, fill its place with 12 equal readings, at a cost of 1.

**Erase every cell before you rewrite a capsule,** by setting them all to 0. Otherwise a rewrite that stops partway can give the old message, the new one or neither, since the readings can't say which you meant, and the other's groups pass for damage. Once every cell has been erased, you get the new message or `beyond_repair`.

Here's what spares cost and buy with the default leak. The years are the last before the message is first refused, and are the median of nine seeds (bench/spares.stet).

| Spares | Cells for a megabyte | Years | Cells for the demo's letter | Years |
|-|-:|-:|-:|-:|
| The basic format | 4,194,348 | 63 | 732 | 95 |
| 0 | 4,194,480 | 64 | 864 | 94 |
| 2 | 4,227,648 (+0.8%) | 77 | 888 | 99 |
| 8 | 4,330,416 (+3%) | 91 | 960 | 104 |
| 32 | 4,796,592 (+14%) | 103 | 1,248 | 113 |
| 64 | 5,600,688 (+34%) | 107 | 1,632 | 114 |
| 128 | 8,423,088 (+101%) | 113 | 2,400 | 115 |

## The demo
`stet build demo/main.stet -o tmp/demo` builds it. `tmp/demo` buries a short letter, `tmp/demo FILE` buries a file, and `--help` lists the leak's options. Here are some of its rows for a random megabyte:

    year  fullest  corrected    lost  message
       0    60000          0       0  recovered
      40     4216          1       0  recovered
      60     1117        276       0  recovered
      70      575       2265       4  refused: group 2959 has more damage than one swap

The emptiest cell starts at 5154, so by year 40 every cell is below every level that was written. One lost group loses the message, so a short one lasts longer: the letter is still read at 90 years.

In either format, **lost** counts the groups that are unreadable, read as another value or are *flat*, which means that their 12 cells all read the same. A flat group is lost whatever it held, though the basic decoder takes it for three zeros, and may be right by luck. **corrected** counts the other groups that needed a swap undone.

Ties favour zeros in the basic format, since equal cells rank in the order that stores 0. A file of zeros shows far less wear than the cells really have, so **a random file is the fair test of a device.**

`--spares N` uses the sturdy format. These rows are for a megabyte with 32 spares:

    year  fullest  corrected    lost  repaired  highest cost  message
      70      586       2642       6         6             1  recovered
     100       81      79876    7407      7407            23  recovered
     110       42     156230   55078         -             -  refused: the capsule is beyond repair

`--floor N` lets the cells settle at that charge, in either format. Here's the letter with a floor of 3000:

    year  fullest  corrected    lost  message
     100     3067          3       0  recovered
     110     3034         24       9  refused: group 6 has more damage than one swap

With a floor above 5154, the emptiest level, some cells are written below the floor and never change, so **the lifetimes shown may be too long.** The demo then prints one line of warning on standard error, which says how many of each group's 12 cells that is. The warning doesn't affect the rows or the exit code.

## How it works
- **The code.** Each 3 bytes become an order of 12 cells. Only orders whose weighted sum of inversions is a multiple of 24 are written. One adjacent swap changes that sum by an amount that says how to undo it, so nothing is searched. If no swap of neighbours would do that, the group is unreadable. group.stet has the details.
- **Ties.** Of two equal readings, the earlier cell counts as the fuller. So a tie between two neighbours costs at most the group's one swap.
- **The basic format's checksum.** Two swaps in a group can pass for one swap of another value, so a CRC-64 covers the whole message (frame.stet). Random damage has about one chance in 2^64 of matching it. It doesn't stop forgery.
- **That checksum's blind spots.** Some damage leaves readings that another message could have given, and that message is then returned as good. **These are only examples, and keeping the cells in their places doesn't rule blind spots out.**
  - If three groups in a row hold the bytes 128, 66, 15, 135, 215, 149, 87, 108, 201, and go flat where they are, those bytes come back as zeros.
  - The format doesn't record a message's size, so note how many cells there are. If a message starts with eight bytes of 255 and then zeros, as the 64-bit numbers -1 and 0 do, losing or repeating a group of those zeros gives a wrong message and no error, and so can cutting it short.
  - Records of one size that each end in their own CRC-64 can trade places or replace each other unnoticed, and a cut after the first can be missed too.
  - Even in a random message, a few pairs of groups that are a multiple of 32,767 apart can trade places unnoticed: a megabyte has about a dozen.

  The sturdy format has no such blind spots. But it only detects a missing group, unless you fill that group's place.
- **Repair.** Each stripe is three words of a Reed-Solomon code, one for each of a group's bytes (stripes.stet). The number of spares is in the last group, and is found even if that's lost, by trying each number on it.
- **The sturdy format's checksum** is the message's SHA-256 (envelope.stet). The message is also scrambled by it, so that one which spells out another capsule can't be cut down to that capsule. This hides nothing, and doesn't stop forgery.
- **The leak.** The gap between each charge and the floor decays exponentially, at a rate drawn from a log-normal distribution. A reading is what's left of the gap, to the nearest whole number, plus the floor. By default the half-life is 10 years, the rates differ by 1%, and the floor is 0.
- **The floor** is the charge that stays trapped in a cell, as in `Leak { floor: 3000 }`. It's a whole number from 0 to 65,535, is the same for all of a capsule's cells, and has no effect on their rates. Neither decoder is told it. No cell gains charge, so **one that's written below the floor keeps its charge**, and doesn't rise to it. Both formats write charges from 5154 to 60000, so a floor above 5154 keeps some cells from ever changing, and can make a lifetime too long. **From a floor of 38401, ageing never loses a message in either format,** since at most two cells of a group leak, and their swap or tie is corrected. From 60000, no cell changes.

## Speed
bench/lifetime.stet encodes and seals a megabyte, and then reads and decodes it at every tenth year from 0 to 100. On an x86-64 server with AVX-512, that takes about 10 ms on four cores or 30 ms on one, and 28 MB.

| Step | On four cores | How |
|-|-|-|
| `encode` | 0.45 ms | 32 groups at a time, one in each lane of a vector (block.stet) |
| `Capsule.new` | 1.9 ms | Each core leaps to its own part of the seed's sequence (draw.stet) |
| `read_after` | 0.45 ms | A polynomial settles nearly every reading, and `exp2` does the rest (drain.stet) |
| `decode` | 0.3 ms | As `encode`, and then the worn groups one at a time |

Large inputs use every core, unless `STET_CORES` sets a limit. The results don't depend on the cores or the processor. A capsule takes 4 bytes a cell, or 6 if it has charges that `encode` doesn't write. With a spread of several percent, a reading takes up to four times as long. With a floor above 0, a reading of the default leak takes nearly twice as long.

The sturdy format isn't tuned like that. With 32 spares, a megabyte takes about 50 ms to encode, and 140 ms to decode at 100 years. The slowest decoding that test/sturdy_megabyte.stet finds, with 128 spares all used up, takes 0.4 s on four cores or 1 s on one.

## What's proved
These hold for the calls that you make, with any message and any readings, so long as memory doesn't run out. Your own proofs can use the lemmas in promises.stet, sturdy_promises.stet and group.stet, as test/caller.stet does.

Here a group is *lightly worn* if its cells still read in the order that was written, with no ties, except that one pair of **neighbours in rank** may be swapped or tied. It doesn't matter how much charge they've lost.

**In both formats**
- If every group is lightly worn, decoding succeeds and returns exactly the message that was encoded.
- A capsule that has no cells, or has drained flat so that each group's cells all read the same, is refused.
- Decoding fails with `partial_group` just when the cells don't make whole groups.
- Encoding and decoding always finish, and never panic.

**In the basic format**
- A message is returned only if it matches the checksum that was read with it. That's checked on every call, and the proof shows that nothing gets around the check. After heavier damage **a wrong message can still match**, as in the blind spots above.
- If every group is lightly worn, `corrected_groups` is the number in which two cells rank the other way round. Of two equal cells the earlier ranks higher, so a tie isn't always counted.
- The last three groups hold the checksum, so a capsule is refused if they're all flat. Nearly flat groups tend to read as zeros, so it's also refused if the checksum reads as 0 and one of those groups has three equal cells.
- If the cells make whole groups, `unreadable_group` names the first that's more than one swap from every value. Any other failure is `bad_checksum`. A damaged group that passes for another value isn't named.
- `group.read` says `intact(value)` just when the cells rank as that value's do, and `corrected(value)` just when they're one swap of neighbours from that. After heavier damage, it may not be the value that was written.
- `encode` and `decode` give the same results as the plain loops in plain.stet.

**In the sturdy format**
- If every group is lightly worn, decoding reports the spares that you chose, with nothing repaired and a highest cost of 0. So light wear needs no spares.
- A message is returned only if the readings match the capsule that `sturdy.encode` writes for it, apart from damage that its spares cover. The counts are exactly those of that damage. That's checked on every call, and the proof shows that nothing gets around the check. **That a repair succeeds is only tested.**
- Whatever the basic `decode` accepts is `beyond_repair`. That includes any basic capsule whose groups are all lightly worn.
- A capsule has the size that's given above, with as few stripes as will hold it.

**In the simulation,** only the limits of a reading are proved, since the prover can't follow `exp` or the bits of a float. That cells leak as you asked, and that sealing and reading never panic, is only tested.
- No reading exceeds the charge that was sealed in its cell. That's checked for every reading, on every call, and the proof shows that none gets around the check. The call would panic if the check failed.
- A cell that's written at or above the floor never reads below it, and one that's written below the floor always reads as it was written.
- So from a floor of 38401, a capsule in either format decodes as its exact message at every age, with any leak and any spares (high_floor.stet).

**In the demo,** the counts of lost and corrected groups are exactly as [defined above](#the-demo), so a flat group never counts as good. That the rows show those counts is only tested.

## What's only tested
- That the stored formats stay as they are. The proofs would hold for other levels, weights or spare groups too, so tests/format.tests and tests/sturdy_format.tests have fixed numbers for the levels and for whole messages.
- That the sturdy format repairs all damage that's within its spares. The tests try every pattern of lost and wrong bytes in a short word, every split between them in full words with a few numbers of spares, and random damage of all kinds against a plain count of its cost.
- That a sturdy capsule with a missing group is refused until its place is filled, and that a partial rewrite of erased cells gives the new message or none. Each is tried at every group of one capsule.
- That sturdy groups which are dropped, repeated, moved or cut off never give a wrong message. That rests on SHA-256, and is tried on the basic format's blind spot and on a message that spells out a capsule.
- That the basic format refuses heavier damage: two swaps in a group, many random swaps, and groups that are missing or moved in an ordinary letter. No checksum can promise that for all damage, and this one has blind spots, such as those above. The chance of one in 2^64 comes from the checksum's size, and is too small to test.
- That a seed gives the same readings as it always has, by fixed numbers, and that the simulation has the half-life and spread that you ask for.
- That a capsule reads exactly as a plain simulation does, with a floor or without. test/compare.sh checks that, and the code, on whole megabytes in optimized builds: with AVX-512, without it, and on one core.
- That the demo warns just when some cells are written below the floor, and counts them rightly. That's tried at each level, on both sides of it, and with random floors.
- The facts about floats behind the simulation, which test/floats.sh tries on every F32 in their range. `exp2` never rises as its exponent falls, which is why a reading never rises with age. Every rate that can be drawn fits a cell, given that `random` keeps its normal numbers within 5.8, which is tried on its farthest draws. The polynomial brackets the true fraction at every rate, though only for a sample of 80 ages with four ranges each.
- That a megabyte takes no more than seconds, by test/megabyte.stet, test/sturdy_megabyte.stet and test/floor_megabyte.stet.
