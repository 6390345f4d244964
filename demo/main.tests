import system { FakeEnv, FakeLog, FakeStdin, FakeStdout }

// Returns what the demo prints after its greeting.
fn play(arguments: List<Text>, input: Str) -> List<Text> {
  var stdout = FakeStdout.new()
  code = with Console = edit stdout,
      Log = FakeLog.new(),
      Env = FakeEnv { arguments },
      Stdin = FakeStdin.new(input) {
    main()
  }

  expect code == 0
  stdout.out.utf8_lossy().lines()[2..].map(line => copy line)
}

test "the player corners the host" {
  expect play(["--pegs", "1", "--colors", "2"], "0\n?\n1\n0\n") == [
    "0 exact, 0 misplaced. 1 secret left.",
    "It could be 1. For now.",
    "You've cornered me, in 2 guesses.",
  ]
}

test "a bad line is explained, and giving up shows a secret" {
  expect play(["--pegs", "2", "--colors", "2"], "red\n0\n02\n0 0\n01\n") == [
    "Type a digit for each peg, or ? to see a secret that fits.",
    "Try again: a code needs 2 pegs, not 1.",
    "Try again: this game has no color 2.",
    "1 exact, 0 misplaced. 2 secrets left.",
    "0 exact, 2 misplaced. 1 secret left.",
    "Giving up? It was 10 all along.",
  ]
}
