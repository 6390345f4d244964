import random
import system { FakeEnv, FakeLog, FakeStdin, FakeStdout }

import ../test/guesses { any_code }

fn printed(arguments: List<Text>, input: Str) -> List<Text> {
  var stdout = FakeStdout.new()
  code = with Console = edit stdout,
      Log = FakeLog.new(),
      Env = FakeEnv { arguments },
      Stdin = FakeStdin.new(input) {
    main()
  }

  expect code == 0
  stdout.out.utf8_lossy().lines().map(line => copy line)
}

// Returns what an ordinary round prints after its greeting.
fn play(arguments: List<Text>, input: Str) -> List<Text> { copy printed(arguments, input)[2..] }

test "the player corners the host" {
  expect play(["--pegs", "1", "--colors", "2"], "0\n?\n1\n0\n") == [
    "0 exact, 0 misplaced. 1 secret left.",
    "It could be 1. For now.",
    "You've cornered me, in 2 guesses.",
  ]
}

test "a bad line is explained, and giving up shows a secret" {
  expect play(["--pegs", "2", "--colors", "2"], "red\n0\n02\n0 0\n01\n") == [
    "Type a digit for each peg, or ? to see a secret that fits.",
    "Try again: a code needs 2 pegs, not 1.",
    "Try again: this game has no color 2.",
    "1 exact, 0 misplaced. 2 secrets left.",
    "0 exact, 2 misplaced. 1 secret left.",
    "Giving up? It was 10 all along.",
  ]
}

test "a line may end in a carriage return, and an empty one is too short" {
  expect play([], "0011\r\n\n")[..2]
    == ["0 exact, 0 misplaced. 256 secrets left.", "Try again: a code needs 4 pegs, not 0."]
}

test "more colors than there are digits start no game" {
  var stdout = FakeStdout.new()
  code = with Console = edit stdout,
      Log = FakeLog.new(),
      Env = FakeEnv { arguments: ["--colors", "11"] },
      Stdin = FakeStdin.new("0011\n") {
    main()
  }

  expect code == 2 and stdout.out.is_empty()
}

test "a ? before a guess previews it, and isn't a turn" {
  expect play(["--pegs", "2", "--colors", "2"], "?00\n?0\n?02\n?red\n00\n ? 0 1\n01\n10\n") == [
    "  1 exact, 0 misplaced: 2 secrets",
    "  0 exact, 0 misplaced: 1 secret",
    "  2 exact, 0 misplaced: 1 secret",
    "Try again: a code needs 2 pegs, not 1.",
    "Try again: this game has no color 2.",
    "Type a digit for each peg, or ? to see a secret that fits.",
    "1 exact, 0 misplaced. 2 secrets left.",
    "  0 exact, 2 misplaced: 1 secret",
    "  2 exact, 0 misplaced: 1 secret",
    "0 exact, 2 misplaced. 1 secret left.",
    "You've cornered me, in 3 guesses.",
  ]
}

test "a repeat is pointed out, and isn't in the winning score" {
  expect play([], "4545\n4545\n0232\n4545\n1030\n2133\n1201\n") == [
    "0 exact, 0 misplaced. 256 secrets left.",
    "You tried that as guess 1: 0 exact, 0 misplaced. No charge.",
    "1 exact, 1 misplaced. 46 secrets left.",
    "You tried that as guess 1: 0 exact, 0 misplaced. No charge.",
    "1 exact, 1 misplaced. 7 secrets left.",
    "0 exact, 2 misplaced. 1 secret left.",
    "You've cornered me, in 5 guesses.",
  ]
}

test "a repeat is numbered among the charged guesses, however it's spaced" {
  expect play([], "4545\n4545\n0232\n?0232\n0 2 3 2\n")[3..5] == [
    "  1 exact, 1 misplaced: 46 secrets",
    "You tried that as guess 2: 1 exact, 1 misplaced. No charge.",
  ]
}

test "a seed starts a varied round, whose strictness is 50 unless it's given" {
  expect printed(["--seed", "18446744073709551615"], "")[0]
    == "Seed 18446744073709551615, strictness 50."
  lines =
    printed(["--pegs", "2", "--colors", "3", "--seed", "20270107", "--strictness", "0"], "01\n")
  expect lines[0] == "Seed 20270107, strictness 0."
  expect lines[3] == "1 exact, 0 misplaced. 4 secrets left."
  expect printed(["--pegs", "2", "--colors", "3", "--seed", "1", "--strictness", "0"], "01\n")[3]
    == "0 exact, 1 misplaced. 2 secrets left."
}

test "a missing seed is drawn at random, and the one that's printed replays the round" {
  guesses = "0011\n2233\n0145\n"
  (first, second) =
    (printed(["--strictness", "0"], guesses), printed(["--strictness", "0"], guesses))
  expect first[0] != second[0] and first[0].ends_with(", strictness 0.")

  seed = first[0].trim_prefix("Seed ").cut(',').0
  expect printed(["--strictness", "0", "--seed", copy seed], guesses)[..6] == first[..6]
}

test "a bad strictness is refused" {
  strictness = each(101, -1)
  with Console = FakeStdout.new(),
      Log = FakeLog.new(),
      Env = FakeEnv { arguments: ["--strictness", "{strictness}"] },
      Stdin = FakeStdin.new("") {
    expect main() fails slippery.StrictnessError { found: strictness }
  }
}

test "a double click doesn't change a varied game" {
  expect printed(["--seed", "3"], "0011\n2233\n4455\n")[3..6] == [
    "0 exact, 1 misplaced. 256 secrets left.",
    "1 exact, 0 misplaced. 48 secrets left.",
    "0 exact, 2 misplaced. 12 secrets left.",
  ]

  expect printed(["--seed", "3"], "0011\n0011\n2233\n0011\n2233\n4455\n")[3..9] == [
    "0 exact, 1 misplaced. 256 secrets left.",
    "You tried that as guess 1: 0 exact, 1 misplaced. No charge.",
    "1 exact, 0 misplaced. 48 secrets left.",
    "You tried that as guess 1: 0 exact, 1 misplaced. No charge.",
    "You tried that as guess 2: 1 exact, 0 misplaced. No charge.",
    "0 exact, 2 misplaced. 12 secrets left.",
  ]
}

test "repeats can't be used to pick a reply" {
  input = "0011\n".repeat(258) + "2233\n3322\n"
  lines = printed(["--seed", "20270107", "--strictness", "0"], input)
  expect lines[261..263]
    == ["0 exact, 0 misplaced. 16 secrets left.", "0 exact, 0 misplaced. 16 secrets left."]

  expect lines[263].starts_with("Giving up?")
}

test "a game goes by its charged guesses alone, whatever is typed between them" (seed: u64) {
  var rng = random.new(seed)
  (pegs, colors) = (rng.between(1, 4), rng.between(1, 6))
  var quiet = Round.varied(pegs, colors, seed, rng.between(0, 100))
  var busy = copy quiet, charged = List<(Text, Reply)>()
  while not quiet.is_won() {
    for _ in 0..rng.below(4) {
      if charged.is_empty() { break }
      at = rng.below(charged.size)
      (earlier, reply) = charged[at]
      expect answer(edit busy, earlier)
        == "You tried that as guess {at + 1}: {reply.exact} exact, {reply.misplaced} misplaced. No charge."
      _ = answer(edit busy, ["?", "?{earlier}", "{earlier}0", "red"][rng.below(4)])
    }

    code = any_code(pegs, colors, edit rng)
    is_new = quiet.tried_as(code) is none
    line = code_text(if is_new and rng.chance(0.5) { code } else { quiet.reveal_secret() })
    expect answer(edit busy, line) == answer(edit quiet, line)
    charged.push((line, quiet.turns[charged.size].reply))
  }
}
