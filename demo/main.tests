import system { FakeLog, FakeStdout }

test "the demo predicts both baths, with one restart between them" {
  var stdout = FakeStdout.new()
  code = with Console = edit stdout, Log = FakeLog.new() { main() }
  expect code == 0

  output = stdout.out.utf8_lossy()
  expect output.contains(" 60 s  reads 34.79  READY   37.01 (36.95 to 37.08), close in 71 s\n")
  expect output.contains(" 93 s  reads 35.12  disturbed") and output.count("disturbed") == 1
  expect output.contains("160 s  reads 26.01  READY   25.00 (24.95 to 25.06), close in 48 s\n")
}
