import system { FakeStdout }

test "the report has the coverage, the variations, the mazes and an ancestry" {
  var stdout = FakeStdout.new()
  with Console = edit stdout { breed_and_print(1, 0) }
  report = stdout.out.utf8_lossy()
  expect report.starts_with("0 children filled 0% of the cells.\n\ntoggle       won 0 of 0 tries\n")
  expect report.contains(
    "0 to 16 walls\nnone found      none found      none found      20 steps\n"
  )
  expect report.ends_with("The best maze has 0 ancestors. Its line ends:\n  0: 20 steps, a seed\n")
}

// This is as long as the demo's own search, since mazes that are dense and lopsided turn up late.
test "the demo finds a maze of each of the sixteen kinds" {
  set_time_limit(120s)
  var stdout = FakeStdout.new()
  with Console = edit stdout { breed_and_print(1, 500_000) }
  expect stdout.out.utf8_lossy().count("none found") == 0
}
