# rankcode
This package is for experiments with archival storage. The charge in a memory cell drains for decades, so any fixed threshold for reading it fails in the end. The *order* of the cells' charges lasts much longer, so this package stores each 3 bytes of a message in the order of a *group* of 12 cells. It also simulates a time capsule, in which you can age those cells.

## Which format to choose
There are two formats, and neither reads the other's capsules. Both correct one swap or tie in each group, between two cells that are neighbours in rank.

- **Choose the sturdy format if the message matters.** It adds spare groups, with which it repairs groups that have worse damage, and its checksum has no blind spots.
- **Choose the basic format to study the code by itself, or for speed.** It's about a hundred times as fast on a megabyte. But one lost group loses the message, and [some damage gives a wrong message](#the-basic-formats-blind-spots).

## Encode, age and decode a message
Make a project with `stet new capsules tool empty`, and in its folder run `stet add PATH/TO/THIS/FOLDER lab/rankcode`. Then put this in src/main.stet:

```stet
import lab/rankcode/capsule { Capsule, Leak }
import lab/rankcode/sturdy

fn main() {
  cells = sturdy.encode("We hope that the bees are well.", spares: 8)
  buried = Capsule.new(cells, Leak { half_life: 10.0, spread: 0.01, seed: 7 })

  for years in [50.0, 110.0, 130.0] {
    decoded = sturdy.decode(buried.read_after(years)) catch e {
      Console.print("After {years} years, {e}.")
      continue
    }

    Console.print("After {years} years: {decoded.message.utf8_lossy()}")
    Console.print("  {decoded.corrected_groups} corrected, {decoded.repaired_groups} repaired")
  }
}
```

`stet run src/main.stet` prints:

```text
After 50 years: We hope that the bees are well.
  0 corrected, 0 repaired
After 110 years: We hope that the bees are well.
  10 corrected, 3 repaired
After 130 years, the capsule is beyond repair.
```

For the basic format, import `lab/rankcode`, and call `rankcode.encode` and `rankcode.decode`. Either decoder needs only the readings, which can come from any leak model or device, on any scale.

| Call | What it does |
|-|-|
| `sturdy.encode(message, spares)` | It returns a `u16` charge for each cell. |
| `sturdy.decode(readings)` | It returns the `message`, its `spares` and [three counts of the damage](#what-the-sturdy-format-repairs). It can fail with `partial_group` or `beyond_repair`. |
| `rankcode.encode(message)` | It returns 4 charges for each byte, and 36 to 44 more. |
| `rankcode.decode(readings)` | It returns the `message` and its `corrected_groups`. It can fail with `partial_group`, `unreadable_group(index)` or `bad_checksum`. |
| `Capsule.new(cells, leak)` | It gives each cell its own rate of [leaking](#how-the-cells-leak). |
| `buried.read_after(years)` | It returns the readings at that age, and doesn't disturb the cells. |
| `group.write(value)`, `group.read(charges)` | These are the code for one group, in `lab/rankcode/group`, and have no checksum. With `rankcode.group_at(cells, index)`, they let you study a capsule that's refused. |

## Try the demo
Build it with `stet build demo/main.stet -o tmp/demo`. Then `tmp/demo` buries a short letter in the basic format, and reads it every ten years. Here are some of its rows:

    year  fullest  corrected    lost  message
       0    60000          0       0  recovered
      40     4043          0       0  recovered
      90      139          3       0  recovered
     100       71         15       1  refused: the message doesn't match its checksum

The emptiest cell starts at 5154, so by year 40 every cell is below every level that was written. `tmp/demo FILE` buries a file, `--spares N` uses the sturdy format, and `--help` lists the leak's options.

**Lost** counts the groups that are unreadable, read as another value or are *flat*, which means that their 12 cells all read the same. **Corrected** counts the other groups that needed a swap undone.

Of two equal cells, the earlier counts as the fuller, which is the order that stores 0. So `group.read` and the basic decoder take a flat group for zeros, and may be right by luck. For the same reason, a file of zeros shows far less wear in the basic format than its cells really have, so **test a device with a random file.**

## What the sturdy format repairs
A capsule has a group for each 3 bytes, 14 groups of bookkeeping, and your choice of 0 to 128 spares in each *stripe*. The groups are dealt out in turn to stripes of up to 255, so a run of damage is shared among them. You get the message back if no stripe's damage costs more than its spares, and otherwise it's refused, even if only spare groups are damaged.

| A group that | Costs | And counts in |
|-|-|-|
| reads as it was written | 0 | `corrected_groups`, if a swap was undone |
| is unreadable or flat, whatever it held | 1 | `repaired_groups` |
| reads as another value, as a nearly flat group can | 2 | `repaired_groups` |

The third count is the `highest_cost` of any stripe.

**A group that's dropped or cut off is only detected,** and the capsule is `beyond_repair` however many spares it has. To have the group repaired, fill its place with 12 equal readings.

**Erase every cell before you rewrite a capsule,** by setting them all to 0. Otherwise a rewrite that stops partway can give the old message, the new one or neither, since the other's groups pass for damage. Once every cell has been erased, you get the new message or `beyond_repair`.

This table, from bench/spares.stet, shows what spares cost and buy with the default leak. The years are the last before the message is first refused. They're the median of nine seeds, and one seed can fall well short.

| Spares | Cells for a megabyte | Years | Cells for the demo's letter | Years |
|-|-:|-:|-:|-:|
| The basic format | 4,194,348 | 63 | 732 | 95 |
| 0 | 4,194,480 | 64 | 864 | 94 |
| 2 | 4,227,648 (+0.8%) | 77 | 888 | 99 |
| 8 | 4,330,416 (+3%) | 91 | 960 | 104 |
| 32 | 4,796,592 (+14%) | 103 | 1,248 | 113 |
| 64 | 5,600,688 (+34%) | 107 | 1,632 | 114 |
| 128 | 8,423,088 (+101%) | 113 | 2,400 | 115 |

**Neither format stops forgery.** The sturdy format scrambles its message by its checksum, a SHA-256, but that hides nothing.

## The basic format's blind spots
Two swaps in a group can pass for one swap of another value, so a CRC-64 covers the whole message. Random damage has about one chance in 2^64 of matching it. But **some damage gives a wrong message as good, even if every cell stays in its place.** These are only examples:
- If three groups in a row hold the bytes 128, 66, 15, 135, 215, 149, 87, 108, 201 and go flat, those bytes come back as zeros.
- The format doesn't record a message's size, so note how many cells there are. If a message starts with eight bytes of 255 and then zeros, losing or repeating a group of those zeros goes unnoticed, and so can cutting it short.
- Records of one size that each end in their own CRC-64 can trade places or replace each other, and a cut after the first can be missed.
- Even a random megabyte has about a dozen pairs of groups that can trade places, each a multiple of 32,767 apart.

## How the cells leak
The gap between each charge and the *floor* decays exponentially, at a rate that's drawn from a log-normal distribution. A reading is rounded to a whole number. You can leave out any of a `Leak`'s fields:
- The `half_life` is 10 years by default.
- The `spread` says how much the rates differ, and is 0.01 by default.
- The `seed` chooses the rates, and the same seed always gives the same ones.
- The `floor` is the charge that stays trapped in every cell. It's a whole number from 0 to 65,535, and is 0 by default.

**A floor above 5154 can make a lifetime too long, or endless.** Both formats write charges from 5154 to 60000, and a cell that's written below the floor keeps its charge and doesn't rise. So from a floor of 60000, no cell changes. Only the demo warns of a high floor, by a line on standard error that says how many of each group's cells never change.

## What's proved
These hold for any message and any readings, so long as memory doesn't run out. A group is *lightly worn* if its cells still read in the order that was written, with no ties, except that one pair of neighbours in rank may be swapped or tied. It doesn't matter how much charge they've lost.

**In both formats**
- If every group is lightly worn, decoding returns exactly the message that was encoded.
- A capsule is refused if it has no cells, or if every group is flat.
- Decoding fails with `partial_group` just when the cells don't make whole groups.
- Encoding and decoding always finish, and never panic.
- `group.read` says `intact(value)` just when the cells rank as that value's do, and `corrected(value)` just when they're one swap of neighbours from that. After heavier damage, it may not be the value that was written.

**In the sturdy format**
- If every group is lightly worn, decoding reports the spares that you chose, with nothing repaired and a highest cost of 0.
- A message is returned only if the readings match its own capsule, apart from damage that its spares cover, and the counts are exactly those of that damage. That's checked on every call, and the proof shows that nothing gets around the check.
- Whatever the basic decoder accepts is `beyond_repair`.
- A capsule has the size that's given above, with as few stripes as will hold it.

**In the basic format**
- A message is returned only if it matches the checksum that was read with it. That too is checked on every call.
- If every group is lightly worn, `corrected_groups` is the number in which two cells rank the other way round, so a tie isn't always counted.
- A capsule is refused if its last three groups, which hold the checksum, are all flat. It's also refused if the checksum reads as 0 and one of those groups has three equal cells.
- If the cells make whole groups, `unreadable_group` names the first that's more than one swap from every value, and any other failure is `bad_checksum`. A damaged group that passes for another value isn't named.
- `encode` and `decode` give the same results as the plain loops in plain.stet.

**In the simulation and the demo**
- No reading exceeds the charge that was written. That's checked on every call, which would panic if the check failed.
- A cell that's written at or above the floor never reads below it, and any other always reads as it was written.
- From a floor of 38401, ageing never loses a message in either format, since at most two cells of a group leak.
- The demo works out its counts of lost and corrected groups exactly as they're defined above.

Your own proofs can use the lemmas in promises.stet, sturdy_promises.stet and group.stet, as test/caller.stet does. From a separate project, a few of them, such as `answer_is_true`, get stuck on the limit to a list's size.

## What's only tested
- **The sturdy format repairs all damage that's within its spares.** The tests try every pattern of damage in a short Reed-Solomon word, every split between lost and wrong bytes in some full ones, and random damage against a plain count of its cost.
- Sturdy groups that are dropped, repeated, moved or cut off never give a wrong message, which rests on SHA-256. The advice on filling a place and on erasing is tried at every group of one capsule.
- The basic format refuses heavier damage to an ordinary message. The chance of one in 2^64 comes from the checksum's size, and is too small to test.
- Both stored formats, and each seed's readings, stay as they are. The tests have fixed numbers for them.
- The cells leak as you asked, and sealing and reading never panic. The prover can't follow `exp` or the bits of a float, so whole megabytes are compared with a plain simulation, with AVX-512, without it and on one core.
- A reading never rises with age, and every rate fits in a cell. The facts behind those are tried on every F32 in their range, given that `random` keeps its normal numbers within 5.8, which is tried on its farthest draws. The shortcut that settles most readings is tried at every rate, but only at 80 ages.
- The demo prints the counts that it worked out, and warns at just the right floors.
- A megabyte takes no more than seconds.

## Speed
These times are for a megabyte, on four cores of an x86-64 server with AVX-512. Large inputs use every core, unless `STET_CORES` sets a limit, and the results don't depend on the cores or the processor.

- The basic format takes about 0.5 ms to encode, and 0.3 ms to decode.
- With 32 spares, the sturdy format takes about 50 ms to encode, and 140 ms to decode at 100 years. The slowest decoding that the tests find takes 0.4 s, or 1 s on one core.
- `Capsule.new` takes about 2 ms, and `read_after` 0.5 ms. A reading takes nearly twice as long with a floor, and up to four times as long with a spread of several percent.
- A capsule takes 4 bytes a cell, or 6 if it has charges that `encode` doesn't write.

The comments at the top of rankcode.stet, sturdy.stet, group.stet and capsule.stet say how it all works.
