import system { FakeLog, FakeStdout }

test "both reports arrive, in as few reads as can be known to be safe" {
  var stdout = FakeStdout.new()
  code = with Console = edit stdout, Log = FakeLog.new() { main() }
  expect code == 0
  expect stdout.out.utf8_lossy().lines() == [
    "sent 000706486172626f720206fff10c002a0009045069657201060003",
    "refused: integer 3 doesn't fit its field",
    "  reading 4 more bytes",
    "  reading 6 more bytes",
    "  reading 6 more bytes",
    "station 7, Harbor",
    "  6:00 -1.5 C",
    "  12:00 4.2 C",
    "  reading 4 more bytes",
    "  reading 4 more bytes",
    "  reading 3 more bytes",
    "station 9, Pier",
    "  6:00 0.3 C",
  ]
}
