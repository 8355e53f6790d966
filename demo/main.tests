import system { FakeDisk, FakeEnv, FakeLog, FakeStdout }

// Returns the lines that the demo prints, on a disk that has one note.
fn run_demo(take arguments: List<Text>) -> List<Text> {
  var stdout = FakeStdout.new(), disk = FakeDisk.new()
  disk.files["note.txt"] = copy "hello".bytes
  env = FakeEnv { arguments, trusts_arguments: true }
  code = with Console = edit stdout,
      Log = FakeLog.new(),
      Env = env,
      Fs, Disk, FileInfo = edit disk {
    main()
  }

  expect code == 0
  stdout.out.utf8_lossy().lines().map(line => "{line}")
}

test "the letter is recovered for 90 years, and then refused" {
  lines = run_demo([])
  expect lines[0] == "174 bytes in 61 groups of 12 cells"
  expect lines.size == 17
  expect lines[3..13].all(line => line.ends_with("  recovered"))
  expect lines[13..].all(line => line.contains("  refused: "))
}

test "a file is buried with the leak that's asked for" {
  expect run_demo(["note.txt", "--half-life", "5", "--spread", "0", "--decades", "1"]) == [
    "5 bytes in 5 groups of 12 cells",
    "",
    "year  fullest  corrected    lost  message",
    "   0    60000          0       0  recovered",
    "  10    15000          0       0  recovered",
  ]
}

test "a group that reads as another value counts as lost" {
  written = concat_groups([group.write(0), group.write(0), group.write(0)])
  var readings = concat_groups([group.write(0), group.write(0), group.write(7)])
  readings.swap(0, 1)
  expect measure_wear(written, readings) == Wear { corrected: 1, lost: 1 }
}

fn concat_groups(groups: [group.Charges]) -> List<u16> {
  groups.flat_map(charges => copy charges[..])
}
