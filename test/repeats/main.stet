// Times repeats where they would cost the most: with many secrets left, and after many turns.

import slippery { Color, Group, Reply, Round }

fn within_time(
  limit: Duration,
  what: Str,
  work: fn() fails slippery.CodeError | slippery.RoundOver,
) {
  start = Clock.monotonic()
  work()
  taken = Clock.monotonic() - start
  Console.print("{what}: {taken}")
  if taken >= limit { panic("that's too slow") }
}

// Previews a guess that has been made and then repeats it, and panics if either tells anything new.
fn check_repeat(edit round: Round, guess: [Color], reply: Reply) {
  (remaining, score) = (round.remaining(), round.score())
  if round.preview(guess) != [Group { reply, size: remaining }] { panic("the preview is wrong") }
  if round.guess(guess) != reply { panic("the reply has changed") }
  if round.remaining() != remaining { panic("the count has changed") }
  if round.score() != score { panic("the repeat was charged") }
}

// Opens with all zeros, and repeats that a thousand times.
fn check_opening(edit round: Round) -> Reply {
  zeros = List.filled(round.pegs(), Color(0))
  reply = round.guess(zeros)
  within_time(1s, "1,000 repeats with {round.remaining().with_commas()} secrets left", () => {
    for _ in 0..1000 { check_repeat(edit round, zeros, reply) }
  })

  if round.score() != 1 { panic("the score is wrong") }
  reply
}

// Searching the turns for each of these guesses would take minutes.
fn check_long_round() {
  var round = Round.new(6, 10), guesses = List<List<Color>>()
  round.each_secret(code => if code[0] < 3 { guesses.push(copy code) })
  within_time(5s, "{guesses.size.with_commas()} different guesses, and a repeat of each", () => {
    replies = guesses.map(guess => round.guess(guess))
    for at, guess in guesses {
      if round.tried_as(guess) != at + 1 { panic("a guess has the wrong number") }
      check_repeat(edit round, guess, replies[at])
    }
  })

  if round.score() != guesses.size { panic("the score is wrong") }
}

fn main() {
  var round = Round.new(32, 2)
  if check_opening(edit round) != (Reply { exact: 16, misplaced: 0 }) {
    panic("the reply is wrong")
  }

  if round.remaining() != 601_080_390 { panic("the count is wrong") }

  for (pegs, colors) in [(32, 2), (20, 3), (8, 16), (4, 256)] {
    var varied = Round.varied(pegs, colors, 20270107, 50)
    _ = check_opening(edit varied)
  }

  check_long_round()
}
