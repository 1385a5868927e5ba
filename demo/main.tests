import system { FakeStdout }

test "the wild quote doesn't distort the trend, and is named" {
  var stdout = FakeStdout.new()
  with Console = edit stdout { main() }
  expect stdout.out.utf8_lossy()
    == "14 slopes, 1 left out\nmedian: 55/36, or about 1.53 cents a minute\nsteepest: 90077/3\n"
      + "behind it: 1 pair\nfrom 10003 at minute 2 to 100080 at minute 5\n"
      + "fair price at minute 10: 10015.40 cents\nwild: quote 3, at minute 5, is 90072.24 off\n"
}
