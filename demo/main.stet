// Buries a message in a simulated capsule, and tries to read it back as the decades pass.

part wear_proofs

import cli
import io
import rankcode
import rankcode/capsule { Capsule, Floor, HalfLife, Leak, Spread }
import rankcode/group
import rankcode/sturdy { Spares }
import ./format { Format }
import ./sample { letter }

// Buries a message in a simulated capsule, and reads it back every ten years.
data Options {
  file: cli.File?,             // the message, in place of a short letter
  half_life: HalfLife = 10.0,  // the years in which a typical cell drains halfway to the floor
  spread: Spread = 0.01,       // how much the cells' rates differ
  seed: Int = 0,               // chooses the cells' rates
  floor: Floor = 0,            // the charge at which the cells settle, from 0 to 65535
  decades: u16 = 13,           // how long to go on
  spares: Spares?,             // uses the sturdy format, with this many spare groups in each stripe
}

Options is cli.Cli { file as "FILE" }

// How many groups the code put right, and how many had more damage than it could.
data Wear { corrected: Size = 0, lost: Size = 0 }

// The columns of one line of the table.
data Row {
  year: Text,
  fullest: Text,
  corrected: Text,
  lost: Text,
  repaired: Text = "-",
  highest_cost: Text = "-",
  outcome: Text = "",
}

const headings = Row {
  year: "year",
  fullest: "fullest",
  corrected: "corrected",
  lost: "lost",
  repaired: "repaired",
  highest_cost: "highest cost",
  outcome: "message",
}

fn main() -> u8 {
  options = cli.read<Options>("demo") catch e { return cli.report(e) }
  message = if options.file is some(file) { io.read(file.path()) } else { copy letter.bytes }
  format: Format = if options.spares is some(spares) { :sturdy(spares) } else { :basic }
  written = format.encode(message)

  leak = Leak {
    half_life: options.half_life,
    spread: options.spread,
    seed: options.seed,
    floor: options.floor,
  }

  warn_of_high_floor(leak.floor)
  capsule = Capsule.new(written, leak)
  Console.print(
    "{message.size.with_commas()} bytes in {(written.size / group.size).with_commas()} groups of {group.size} cells\n"
  )

  print_row(format, headings)
  for year in 0..=10 * Int(options.decades) by 10 {
    print_row(format, row_for(year, format, message, written, capsule.read_after(F64(year))))
  }

  0
}

fn warn_of_high_floor(floor: Floor) {
  // In both formats, every group has the same charges in some order.
  below = group.write(0).count(charge => charge < floor)
  if below > 0 {
    Log.line(
      "warning: with --floor {floor}, {below} of the {group.size} cells in each group are written below the floor and never change, so the lifetimes shown may be too long"
    )
  }
}

fn row_for(year: Int, format: Format, message: [u8], written: [u16], readings: [u16]) -> Row {
  fullest = readings.max() else panic("even an empty message has cells")
  wear = measure_wear(written, readings)
  var row = Row {
    year: "{year}",
    fullest: "{fullest}",
    corrected: "{wear.corrected}",
    lost: "{wear.lost}",
  }

  decoded = format.decode(readings) catch e { return Row { ..row, outcome: "refused: {e}" } }
  if decoded.repairs is some(repairs) {
    row.repaired = "{repairs.groups}"
    row.highest_cost = "{repairs.highest_cost}"
  }

  row.outcome = if decoded.message == message {
    "recovered"
  } else {
    "WRONG, but it matched its checksum"
  }

  row
}

// An experiment knows what was written, so unlike a real reader it can count the miscorrections.
fn measure_wear(written: [u16], readings: [u16]) -> Wear {
  // In either format, the lost groups are just those that a sturdy capsule would have to repair.
  claim result.lost == lost_before(written, readings, written.size / 12)
  claim result.corrected == corrected_before(written, readings, written.size / 12)

  // A dead capsule has no good groups, whatever it held.
  claim if rankcode.has_drained_flat(readings) { result.lost == written.size / 12 }

  var wear = Wear {}
  for index in 0..written.size / group.size {
    // Both counts are right for the groups so far.
    invariant wear.lost == lost_before(written, readings, index)
    invariant wear.corrected == corrected_before(written, readings, index)
    invariant if rankcode.has_drained_flat(readings) { wear.lost == index }

    :intact(original) =
      group.read(rankcode.group_at(written, index)) else panic("it's newly written")
    proof reading_gives_cost(written, readings, index, original)
    charges = rankcode.group_at(readings, index)
    match group.read(charges) {
      // A flat group reads as 0 whatever it held, so it's lost even if that happens to be right.
      _ if group.reads_flat(charges) => wear.lost += 1
      :intact(value) if value == original => {}
      :corrected(value) if value == original => wear.corrected += 1
      else => wear.lost += 1
    }
  }

  wear
}

fn print_row(format: Format, row: Row) {
  var line = "{row.year.pad_start(4)} {row.fullest.pad_start(8)}"
  line += " {row.corrected.pad_start(10)} {row.lost.pad_start(7)}"
  if format is :sturdy(_) {
    line += "  {row.repaired.pad_start(8)}  {row.highest_cost.pad_start(12)}"
  }

  Console.print("{line}  {row.outcome}")
}
