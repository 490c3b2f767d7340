import system { FakeEnv, FakeLog, FakeStdin, FakeStdout }

// Returns the exit code and what was printed.
fn run_on(input: Str, args: [Text]) -> (u8, Text) {
  var stdout = FakeStdout.new()
  var stdin = FakeStdin { input: copy input.bytes }
  code = with Console = edit stdout,
      Stdin = edit stdin,
      Env = FakeEnv { arguments: copy args },
      Log = FakeLog.new() {
    main()
  }

  (code, stdout.out.utf8_lossy())
}

test "each line is a sample, and blank ones are skipped" {
  expect run_on("1\r\n\nnull", []) == (0, "$: 1 null, 1 integer\n")
  expect run_on("1\n", ["--json-schema"]).1.contains(`"type": "integer"`)
}

test "a bad line is an error, and no schema is printed" {
  expect run_on("1\n[\n2\n", []) == (1, "")
}

test "ranges are shown if they're asked for" {
  expect run_on("3\n-1\n", ["--ranges"]) == (0, "$: 2 integer (from -1 to 3)\n")
}
