import random
import system { FakeDisk, FakeEnv, FakeLog, FakeStdout }
import ../helpers { cells_for }

data Run { code: u8, printed: List<Text>, logged: List<Text> }

// Runs the demo on a disk that has one note.
fn try_demo(take arguments: List<Text>, note: [u8] = "hello") -> Run {
  var stdout = FakeStdout.new(), log = FakeLog.new(), disk = FakeDisk.new()
  disk.files["note.txt"] = copy note
  env = FakeEnv { arguments, trusts_arguments: true }
  code = with Console = edit stdout, Log = edit log, Env = env, Fs, Disk, FileInfo = edit disk {
    main()
  }

  Run { code, printed: stdout.out.utf8_lossy().lines().map(line => "{line}"), logged: log.lines }
}

// Returns the lines that the demo prints, in a run that has to succeed.
fn run_demo(take arguments: List<Text>, note: [u8] = "hello") -> List<Text> {
  run = try_demo(arguments, note)
  expect run.code == 0
  run.printed
}

fn in_format(take arguments: List<Text>, format: Format) -> List<Text> {
  if format is :sturdy(spares) { arguments.push("--spares={spares}") }
  arguments
}

test "the letter is recovered for 90 years, and then refused" {
  lines = run_demo([])
  expect lines[0] == "174 bytes in 61 groups of 12 cells"
  expect lines.size == 17
  expect lines[3..13].all(line => line.ends_with("  recovered"))
  expect lines[13..].all(line => line.contains("  refused: "))
}

test "a file is buried with the leak that's asked for" {
  expect run_demo(["note.txt", "--half-life", "5", "--spread", "0", "--decades", "1"]) == [
    "5 bytes in 5 groups of 12 cells",
    "",
    "year  fullest  corrected    lost  message",
    "   0    60000          0       0  recovered",
    "  10    15000          0       0  recovered",
  ]
}

test "a group that reads as another value counts as lost" {
  written = cells_for([0, 0, 0])
  var readings = cells_for([0, 0, 7])
  readings.swap(0, 1)
  expect measure_wear(written, readings) == Wear { corrected: 1, lost: 1 }
}

test "groups of zeros count as lost once they're flat" {
  lines = run_demo(["note.txt", "--decades", "18"], List.filled(300, u8(0)))
  expect lines[0] == "300 bytes in 103 groups of 12 cells"
  expect lines[19].starts_with(" 160        1          1       3  refused: ")
  expect lines[20].starts_with(" 170        1          0      87  refused: ")
  expect lines[21].starts_with(" 180        0          0     103  refused: ")
}

test "a sturdy group that held 0 counts as lost once it's flat" {
  lines = run_demo(["note.txt", "--spares", "2", "--decades", "20"], [0])
  expect lines[0] == "1 bytes in 17 groups of 12 cells"
  expect lines[23]
    == " 200        0          0      17         -             -  refused: the capsule is beyond repair"
}

test "no row shows fewer groups lost than are flat, with any message, format or floor" (
  text: List<u8>,
  format: Format,
  seed: Int,
) {
  // A group only goes flat if none of its cells is below the floor, so most of these are that low.
  var rng = random.new(seed)
  floor = u16(rng.below(6000))
  message = text + List.filled(rng.below(30), u8(0))
  arguments = in_format(["note.txt", "--decades=20", "--floor={floor}", "--seed={seed}"], format)
  rows = run_demo(arguments, message)[3..]

  buried = Capsule.new(format.encode(message), Leak { seed, floor })
  for decade in 0..=20 {
    readings = buried.read_after(10.0 * F64(decade))
    flat = readings.chunks(12).filter(cells => cells.min() == cells.max()).size
    expect rows[decade].words().list()[3].to_int() is some(lost) and lost >= flat
  }
}

test "with spares, the rows show the repairs, or dashes once the letter is refused" {
  lines = run_demo(["--spares", "8", "--decades", "11"])
  expect lines[0] == "174 bytes in 80 groups of 12 cells"
  expect lines[2] == "year  fullest  corrected    lost  repaired  highest cost  message"
  expect lines[3] == "   0    60000          0       0         0             0  recovered"
  expect lines[13..] == [
    " 100       68         13       4         4             4  recovered",
    " 110       35         27      18         -             -  refused: the capsule is beyond repair",
  ]
}

test "no spares is still the sturdy format" {
  expect run_demo(["note.txt", "--spares", "0", "--decades", "0"]) == [
    "5 bytes in 16 groups of 12 cells",
    "",
    "year  fullest  corrected    lost  repaired  highest cost  message",
    "   0    60000          0       0         0             0  recovered",
  ]
}

test "an empty file is buried in either format" {
  expect run_demo(["note.txt", "--decades", "0"], "") == [
    "0 bytes in 3 groups of 12 cells",
    "",
    "year  fullest  corrected    lost  message",
    "   0    60000          0       0  recovered",
  ]
  expect run_demo(["note.txt", "--decades", "0", "--spares", "128"], "") == [
    "0 bytes in 142 groups of 12 cells",
    "",
    "year  fullest  corrected    lost  repaired  highest cost  message",
    "   0    60000          0       0         0             0  recovered",
  ]
}

test "the half-life, the spread, the floor and the spares work together" {
  options = "--half-life 20 --spread 0 --floor 1000 --spares 0 --decades 4"
  run = try_demo(options.words().map(word => "{word}"))
  expect run.code == 0 and run.logged.is_empty()
  expect run.printed[3..] == [
    "   0    60000          0       0         0             0  recovered",
    "  10    42719          0       0         0             0  recovered",
    "  20    30500          0       0         0             0  recovered",
    "  30    21860          0       0         0             0  recovered",
    "  40    15750          0       0         0             0  recovered",
  ]
}

test "a floor of 0 changes nothing" {
  expect run_demo(["--floor", "0"]) == run_demo([])
  expect run_demo(["--floor", "0", "--spares", "8"]) == run_demo(["--spares", "8"])
}

test "with a floor of 3000, the letter lasts another decade" {
  lines = run_demo(["--floor", "3000"])
  expect lines[2] == "year  fullest  corrected    lost  message"
  expect lines[13..15] == [
    " 100     3067          3       0  recovered",
    " 110     3034         24       9  refused: group 6 has more damage than one swap",
  ]
}

test "a floor works with spares" {
  expect run_demo(["--floor", "3000", "--spares", "8"])[13]
    == " 100     3065          7       1         1             1  recovered"
}

test "under the highest floor, no cell changes" {
  expect run_demo(["--floor", "65535"])[16] == " 130    60000          0       0  recovered"
}

fn floor_warning(floor: Floor, cells: Int) -> Text {
  "warning: with --floor {floor}, {cells} of the 12 cells in each group are written below the floor and never change, so the lifetimes shown may be too long"
}

test "there's no warning unless the floor is above the emptiest level" {
  options = each("", "--floor 3000", "--floor 5154")
  spares = each("", "--spares 8")
  run = try_demo("{options} {spares}".words().map(word => "{word}"))
  expect run.code == 0 and run.logged.is_empty()
}

test "a higher floor gets one warning, of how many cells never change" {
  (floor, cells) = each((5155, 1), (38_400, 9), (38_401, 10), (65_535, 12))
  spares = each("", "--spares 8")
  run = try_demo("--floor {floor} {spares}".words().map(word => "{word}"))
  expect run.code == 0
  expect run.logged == [floor_warning(u16(floor), cells)]
}

test "a letter that a floor keeps for 1,000 years comes with a warning" {
  run = try_demo(["--floor", "40001", "--decades", "100"])
  expect run.code == 0 and run.printed.size == 104
  expect run.printed[103] == "1000    40001         34       0  recovered"
  expect run.logged == [floor_warning(40_001, 10)]
}

// Ages the letter until it has settled, to see which of its cells never reach the floor.
fn expect_true_warning(floor: Floor, format: Format) {
  run = try_demo(in_format(["--decades=0", "--floor={floor}"], format))
  expect run.code == 0 and run.printed == run_demo(in_format(["--decades=0"], format))

  settled = Capsule.new(format.encode(letter), Leak { floor }).read_after(1000.0)
  for cells in settled.chunks(12) {
    stuck = cells.count(charge => charge != floor)
    expect run.logged == if stuck == 0 { [] } else { [floor_warning(floor, stuck)] }
  }
}

test "any floor gets a warning just if some cells never settle at it" (
  floor: Floor,
  format: Format,
) {
  expect_true_warning(floor, format)
}

test "the warning is right at each level, and on both sides of it" {
  for level in group.write(0) {
    for floor in [level - 1, level, level + 1] {
      expect_true_warning(floor, :basic)
      expect_true_warning(floor, :sturdy(8))
    }
  }
}

test "a floor that's out of range or isn't whole is refused" {
  run = try_demo(["--floor", each("65536", "-1", "2.5")])
  expect run.code == 2 and run.printed.is_empty()
  expect run.logged.size == 1 and run.logged[0].contains("--floor")
}

test "spares, a half-life or a spread that's out of range is refused" {
  (option, value) = each(("--spares", "129"), ("--half-life", "0"), ("--spread", "1.5"))
  run = try_demo([option, value])
  expect run.code == 2 and run.printed.is_empty()
  expect run.logged.size == 1 and run.logged[0].contains(option)
}
