import system { FakeStdout }

test "the wild quote doesn't distort the trend" {
  var stdout = FakeStdout.new()
  with Console = edit stdout { main() }
  expect stdout.out.utf8_lossy()
    == "14 slopes, 1 left out\nmedian: 55/36, or about 1.53 cents a minute\nsteepest: 90077/3\n"
}
