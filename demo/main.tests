import system { FakeLog, FakeStdout }

test "the demo finds the tag and the dictionary, and catches three changes" {
  var stdout = FakeStdout.new()
  code = with Console = edit stdout, Log = FakeLog.new() { main() }
  printed = stdout.out.utf8_lossy()
  expect code == 0 and printed.contains("# .type is the tag") and printed.contains("# dictionary")
  expect printed.lines().last_items(4) == [
    "valid",
    `invalid: $.items["sku-9999"] was never text in the samples`,
    "invalid: $.amount is missing",
    `invalid: $.type was never "gift" in the samples`,
  ]
}
