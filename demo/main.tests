import system { FakeStdout }

test "the demo shows a caption's characters and previews" {
  var stdout = FakeStdout.new()
  with Console = edit stdout { show("Shot by @ann.lee 👍🏽") }
  expect stdout.out.utf8_lossy().lines() == [
    "Shot by @ann.lee 👍🏽",
    "  18 characters in 25 bytes",
    "  |S|h|o|t| |b|y| |@|a|n|n|.|l|e|e| |👍🏽|",
    "  within 24: Shot by @ann.lee 👍🏽",
    "  within 14: Shot by…",
    "  within 6: Shot…",
  ]
}
