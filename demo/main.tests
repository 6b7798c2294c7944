import system { FakeLog, FakeStdout }

test "each panel is sent a turned arrow, and the camera sees them all point up" {
  var stdout = FakeStdout.new()
  code = with Console = edit stdout, Log = FakeLog.new() { main() }
  expect code == 0

  text = stdout.out.utf8_lossy()
  lines = text.lines()
  expect lines[0] == "A depth of 16 is too much for this wall, but 12 fits."
  expect lines[2] == "Output 1 sends chains [1, 2]: 576 of 600 bytes."
  expect lines[7] == "  . . ########. .   . . ####. . . .   . . . ####. . .   . . . . ####. ."
  expect lines[17] == "  . . ########. .   . . ########. .   . . ########. .   . . ########. ."
}
