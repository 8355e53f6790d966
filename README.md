# rankcode
Stores a message in the *order* of cells' charges, which lasts long after any fixed threshold has failed, and corrects one swap of neighbours in each group of 12 cells. It comes with a simulated time capsule to try it on.

Add it to your project with `stet add PATH/TO/THIS/FOLDER lab/rankcode`, and then:

```stet
import lab/rankcode
import lab/rankcode/capsule { Capsule, Leak }

fn main() {
  cells = rankcode.encode("We hope that the bees are well.")
  buried = Capsule.new(cells, Leak { half_life: 10.0, spread: 0.01, seed: 7 })

  decoded = rankcode.decode(buried.read_after(90.0)) catch e {
    Console.print("The message is lost: {e}")
    return
  }

  Console.print(decoded.message.utf8_lossy())
  Console.print("Groups corrected: {decoded.corrected_groups}")
}
```

| Call | What it does |
|-|-|
| `encode(message)` | Returns a `u16` charge for each cell: 4 cells a byte, and 36 to 44 more. |
| `decode(readings)` | Returns the message and how many groups were corrected, or fails with `partial_group`, `unreadable_group(index)` or `bad_checksum`. The readings can come from any leak model or device, on any scale. |
| `Capsule.new(cells, leak)` | Gives each cell its own rate of leaking. The same seed gives the same rates. |
| `read_after(years)` | Returns a capsule's readings at that age. It doesn't disturb the cells. |
| `group.write(value)`, `group.read(charges)` | The code for one group, in `lab/rankcode/group`, with no checksum. `group_at(cells, index)` picks a group out, so you can study a capsule that `decode` refuses. |

## The demo
`stet build demo/main.stet -o tmp/demo` builds it. `tmp/demo` buries a short letter, `tmp/demo FILE` buries a file, and `--help` lists the leak's options. Here are some of its rows for a random megabyte:

    year  fullest  corrected    lost  message
       0    60000          0       0  recovered
      40     4226          1       0  recovered
      60     1122        293       0  recovered
      70      578       2315       3  refused: group 257748 has more damage than one swap

The emptiest cell starts at 5154, so by year 40 every cell is below every level that was written. One lost group loses the message, so a short one lasts longer: the letter is still read at 90 years.

## How it works
- **The code.** Each 3 bytes become an order of 12 cells. Only orders whose weighted sum of inversions is a multiple of 24 are written. One adjacent swap changes that sum by an amount that says how to undo it, so nothing is searched. group.stet has the details.
- **Ties.** Of two equal readings, the earlier cell counts as the fuller. So a tie between two neighbours costs at most the group's one swap.
- **The checksum.** Two swaps in a group can pass for one swap of another value, so a CRC-64 covers the whole message (frame.stet). Random damage has about one chance in 2^64 of matching it. It doesn't stop forgery.
- **The leak.** Each charge decays exponentially, at a rate drawn from a log-normal distribution, and is read to the nearest whole number. By default the half-life is 10 years, and the rates differ by 1%.
- **Speed.** On one core of an x86-64 server, a megabyte takes about 11 ms to encode, 30 ms to age and 13 ms to decode.

## What's proved
- If in each group at most one pair of cells is swapped or tied, and the rest are still in order, `decode` succeeds and returns exactly the message that was encoded. That holds for any message and any amount of draining, with a swap in every group or in none.
- A group whose cells are all still in order is read as intact, with the value that was written.
- `decode` returns a message only if it matches the checksum that was read with it. That's checked on every call, and the proof shows that nothing gets around the check.
- No readings make `decode` panic, short of running out of memory.

## What's only tested
- That heavier damage is refused: two swaps in a group, many random swaps, cells that have drained flat, and groups that are missing or moved. No checksum can promise that for all damage.
- The count of corrected groups, which failure is reported, and the way a tie is read. A group's reader is compared with a plain version.
- The simulation: its half-life and spread, that a seed repeats, and that a cell's charge never rises with age. That no reading exceeds what was written is also checked on every call.
- The speed, by test/megabyte.stet.
