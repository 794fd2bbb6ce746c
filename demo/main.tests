import system { FakeLog, FakeStdout }

test "the demo tells its story in order" {
  var stdout = FakeStdout.new()
  code = with Console = edit stdout, Log = FakeLog.new() { main() }
  expect code == 0
  expect stdout.out.utf8_lossy() == """
    You take a step.
      A trap springs.
    You're hit for 6.
      Your armor holds.
    You take a step.
      A trap springs.
    You're hit for 6.
      Your armor shatters.
    You die.
      The feather burns, and you rise again.
    You leave the dungeon.
    You take a step.
    "Hello!" (1)
    "Hello!" (2)
      The echo would go on forever, so you walk away.
    "Hello!" (3)

    """
}
