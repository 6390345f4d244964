import random
import tasks

import ./test/guesses { any_code, next_guess }
import ./test/plain
import ./test/reading { preview_of, secrets_of }

// ---- Helpers ----

fn code(digits: Str) -> List<Color> { digits.bytes.map(digit => digit - '0') }

// Plays each guess, and returns its reply, with the secrets that it leaves and the score after it.
fn play(edit round: Round, guesses: Str) -> List<(plain.Reply, Int, Int)> {
  guesses.words().map(digits => {
    answer = round.guess(code(digits))
    ((answer.exact, answer.misplaced), round.remaining(), round.score())
  })
}

// Answers a guess as README.md shows, so that a repeat isn't a turn.
fn submit(edit round: Round, guess: [Color]) -> Reply {
  round.earlier_reply(guess) else round.guess(guess)
}

// Undoes a guess, and returns how many secrets that leaves.
fn undo_one(edit round: Round) -> Size {
  _ = round.undo()
  round.remaining()
}

// Plays a guess against both hosts, and checks all that the package promises about it.
fn play_both(edit round: Round, edit host: plain.Host, guess: [Color]) {
  was_last_secret = host.secrets == [copy guess]
  expect preview_of(round, guess) == plain.preview(host.secrets, guess)
  answer = round.guess(guess)
  expect (answer.exact, answer.misplaced) == host.guess(guess)
  expect round.remaining() == host.secrets.size
  expect round.is_won() == was_last_secret

  expect round.score() == host.charged.size
  for at, code in host.charged { expect round.tried_as(code) == at + 1 }
  for turn in round.turns { expect round.earlier_reply(turn.guess) == turn.reply }

  expect secrets_of(round) == host.secrets
  expect round.reveal_secret() == host.secrets[0]
}

fn drawn_board(edit rng: random.Rng) -> (Int, Int) { (rng.between(1, 5), rng.between(1, 6)) }

// Starts the same game with both hosts, on a small board.
fn drawn_game(seed: u64, is_varied: Bool, edit rng: random.Rng) -> (Round, plain.Host) {
  (pegs, colors) = drawn_board(edit rng)
  if not is_varied {
    return (Round.new(pegs, colors), plain.Host.new(pegs, colors))
  }

  strictness = [0, 100, rng.between(0, 100)][rng.below(3)]
  (Round.varied(pegs, colors, seed, strictness), plain.Host.varied(pegs, colors, seed, strictness))
}

// An earlier guess, with this chance. Otherwise it's as likely to be any code as one that fits.
fn drawn_guess(round: Round, edit rng: random.Rng, repeat_chance: F64 = 0.0) -> List<Color> {
  if rng.chance(repeat_chance) and rng.choice(round.turns) is some(turn) { return turn.guess }
  next_guess(round, edit rng, any_chance: 0.5)
}

// How often each reply answers a first guess, with the secrets that it leaves, over seeds from 1.
fn first_replies(
  pegs: Int,
  colors: Int,
  strictness: Int,
  guess: [Color],
  seeds: Size,
) -> Map<(plain.Reply, Int), Int> {
  var counts = Map<(plain.Reply, Int), Int>()
  for seed in 1..=seeds {
    var round = Round.varied(pegs, colors, u64(seed), strictness)
    answer = round.guess(guess)
    counts.increment(((answer.exact, answer.misplaced), round.remaining()))
  }

  counts
}

// ---- The host keeps the largest group, and never lies ----

test "Knuth's opening leaves 256 of the classic game's secrets, in a three-way tie" {
  var round = Round.new(4, 6)
  expect round.remaining() == 1296 and round.pegs() == 4 and round.colors() == 6
  expect round.guess(code("0011")) == Reply { exact: 0, misplaced: 0 }
  expect round.remaining() == 256
  expect round.turns == [Turn { guess: code("0011"), reply: Reply { exact: 0, misplaced: 0 } }]
}

// This uses nothing of the plain host but its scoring, so it doesn't share the rule for ties.
test "the secrets that remain are exactly those that fit, all the way to a win" (seed: u64) {
  var rng = random.new(seed)
  (pegs, colors) = drawn_board(edit rng)
  var round = Round.new(pegs, colors), fitting = plain.all_codes(pegs, colors)
  while not round.is_won() {
    guess = drawn_guess(round, edit rng)
    was_last_secret = fitting == [guess]
    answer = round.guess(guess)
    fitting.retain(secret => plain.score(secret, guess) == (answer.exact, answer.misplaced))

    expect round.remaining() == fitting.size > 0
    expect round.is_won() == was_last_secret
    for index, secret in fitting { expect round.reveal_secret(index) == secret }
  }
}

test "every game on a small board goes as it does with the plain host" {
  (pegs, colors) = each((1, 4), (2, 2), (2, 4), (3, 3), (4, 2))
  codes = plain.all_codes(pegs, colors)

  // Many games reach the same secrets, and only the first to get there is followed further.
  var games: List<(Round, plain.Host)> = [(Round.new(pegs, colors), plain.Host.new(pegs, colors))]
  var seen = Set<List<List<Color>>>()
  while games.pop() is some(game) {
    for guess in codes {
      var round = copy game.0, host = copy game.1
      play_both(edit round, edit host, guess)
      if not round.is_won() and not seen.has(host.secrets) {
        seen.add(host.secrets)
        games.push((round, host))
      }
    }
  }
}

test "a game from a million secrets goes as it does with the plain host" {
  set_time_limit(300s)
  var round = Round.new(6, 10), host = plain.Host.new(6, 10)
  expect round.remaining() == 1_000_000
  play_both(edit round, edit host, code("772920"))
  while not round.is_won() {
    play_both(edit round, edit host, round.reveal_secret(round.remaining() / 2))
  }
}

// ---- Winning ----

test "the host slips out of a tie with the winning guess" {
  var round = Round.new(1, 2)
  expect round.guess(code("0")) == Reply { exact: 0, misplaced: 0 }
  expect round.remaining() == 1 and not round.is_won()

  // Knowing the secret isn't enough. It has to be played.
  expect round.guess(code("0")) == Reply { exact: 0, misplaced: 0 }
  expect round.guess(code("1")) == Reply { exact: 1, misplaced: 0 }
  expect round.remaining() == 1 and round.is_won()
}

test "a game with one color is won at once" {
  var round = Round.new(32, 1)
  expect round.guess(code("0".repeat(32))) == Reply { exact: 32, misplaced: 0 }
  expect round.is_won()
}

test "a varied host admits defeat only on the last secret" (seed: u64, strictness: Strictness) {
  var round = Round.varied(1, 2, seed, strictness)
  expect round.guess(code("0")) == Reply { exact: 0, misplaced: 0 }
  expect round.guess(code("0")) == Reply { exact: 0, misplaced: 0 }
  expect round.guess(code("1")) == Reply { exact: 1, misplaced: 0 } and round.is_won()
  expect round.guess(code("1")) fails RoundOver {}
  expect round.preview(code("1")) fails RoundOver {}
}

test "a round that's won takes no more guesses" {
  var round = Round.new(1, 1)
  _ = round.guess(code("0"))
  expect round.guess(code("0")) fails RoundOver {}
  expect round.turns.size == 1 and round.is_won()
  expect "{RoundOver {}}" == "this round has already been won"
}

// ---- Refusals ----

test "a round needs a board that's in range" { expect Round.new(0, 6) fails :pegs_out_of_range(0) }

test "a bad strictness is refused by name, but a bad board is named first" {
  expect Round.varied(4, 6, 1, 101) fails StrictnessError { found: 101 }
  expect Round.varied(4, 6, 1, -1) fails StrictnessError { found: -1 }
  expect "{StrictnessError { found: 101 }}" == "a round's strictness is 0 to 100, not 101"
  expect Round.varied(0, 6, 1, 101) fails BoardError.pegs_out_of_range(0)
  expect Round.varied(4, 0, 1, 101) fails BoardError.colors_out_of_range(0)
  expect Round.varied(32, 3, 1, 101) fails BoardError.too_many_secrets
}

test "a refused guess changes nothing" {
  var round = Round.new(2, 2)
  expect round.guess(code("0")) fails :wrong_length(2, 1)
  expect round.guess(code("02")) fails :unknown_color(1, 2)
  expect round.remaining() == 4 and round.turns.is_empty()
}

test "a code is refused for its length before its colors, and for its first unknown color" {
  var round = Round.new(4, 6)
  expect round.guess(code("009")) fails :wrong_length(4, 3)
  expect round.preview(code("009")) fails :wrong_length(4, 3)
  expect round.guess(code("7090")) fails :unknown_color(0, 7)
}

test "a preview is refused with the error that its guess gets" {
  var round = Round.new(4, 6)
  expect round.preview(code("001")) fails :wrong_length(4, 3)
  expect round.guess(code("001")) fails :wrong_length(4, 3)
  expect round.preview(code("0016")) fails :unknown_color(3, 6)
  expect round.guess(code("0016")) fails :unknown_color(3, 6)

  while not round.is_won() { _ = round.guess(round.reveal_secret()) }
  expect round.preview(code("0011")) fails RoundOver {}
  expect round.preview(code("")) fails RoundOver {}
}

// ---- Looking at a round, and copying it ----

test "a preview lists every reply, the largest group first, and changes nothing" {
  var round = Round.new(2, 3)
  expect preview_of(round, code("01"))
    == [((1, 0), 4), ((0, 1), 2), ((0, 0), 1), ((0, 2), 1), ((2, 0), 1)]
  expect round.remaining() == 9 and round.turns.is_empty()
  expect round.guess(code("01")) == Reply { exact: 1, misplaced: 0 }
  expect preview_of(round, code("00")) == [((0, 0), 2), ((1, 0), 1), ((2, 0), 1)]
}

test "a preview of a million secrets counts even the smallest groups" {
  groups = preview_of(Round.new(6, 10), code("001122"))
  expect groups.size == 27 and groups.sum(group => group.1) == 1_000_000
  expect groups[..3] == [((0, 1), 201_684), ((1, 1), 157_626), ((0, 2), 148_323)]
  expect groups[25..] == [((0, 6), 10), ((6, 0), 1)]
}

test "the host isn't bound by a secret that it has revealed" {
  var round = Round.new(4, 6)
  shown = round.reveal_secret()
  expect round.remaining() == 1296
  expect round.guess(shown).exact < 4
}

test "a secret fits only if it gives every reply" {
  turns = [
    Turn { guess: code("001"), reply: Reply { exact: 1, misplaced: 1 } },
    Turn { guess: code("222"), reply: Reply { exact: 1, misplaced: 0 } },
  ]

  expect fits(code("012"), turns)
  expect not fits(code("013"), turns)
    and not fits(code("021"), turns)
    and not fits(code("01"), turns)
}

data Found { secret: List<Color> }

test "a visit to each secret stops at the first failure" {
  round = Round.new(2, 3)
  expect round.each_secret(secret => if secret[0] == 1 { fail Found { secret } }) fails Found(found)
    and found.secret == code("10")
}

test "a copy of a round plays on by itself" {
  var round = Round.new(4, 6)
  before = round
  _ = round.guess(code("0123"))
  expect before.remaining() == 1296 and round.remaining() == 312
}

test "no preview, revealed secret, refused guess or copy changes a later reply" {
  var quiet = Round.varied(6, 10, 20270107, 0), busy = Round.varied(6, 10, 20270107, 0)
  for guess in [code("001122"), code("334455"), code("667788")] {
    _ = busy.preview(code("012345"))
    _ = busy.reveal_secret()
    expect busy.guess(code("00112")) fails :wrong_length(6, 5)
    var astray = copy busy, twin = copy busy
    _ = astray.guess(code("999999"))

    answer = quiet.guess(guess)
    expect busy.guess(guess) == answer and twin.guess(guess) == answer
    expect secrets_of(busy) == secrets_of(quiet)
  }
}

test "a code isn't tried by being previewed, refused, revealed or guessed in a copy" {
  var round = Round.new(4, 6)
  _ = round.preview(code("4545"))
  expect round.guess(code("454")) fails :wrong_length(4, 3)
  expect round.guess(code("4546")) fails :unknown_color(3, 6)
  expect round.tried_as(round.reveal_secret()) is none
  expect round.score() == 0
  for digits in ["4545", "454", "4546"] { expect round.tried_as(code(digits)) is none }

  _ = round.guess(code("4545"))
  var other = copy round
  _ = other.guess(code("0232"))
  expect other.score() == 2 and round.score() == 1 and round.tried_as(code("0232")) is none
}

// ---- Varied rounds ----

test "a round tells its seed and strictness, or that it has none" {
  (seed, strictness) = (each(u64(0), u64.max_value()), each(0, 100))
  var round = Round.varied(4, 6, seed, strictness)
  _ = round.guess(code("0011"))
  expect round.variation is some(kept) and kept.seed == seed and kept.strictness == strictness
  expect Round.new(4, 6).variation is none
}

test "a varied round goes as it does with the plain host" (seed: u64) {
  var rng = random.new(seed)
  var (round, host) = drawn_game(seed, is_varied: true, edit rng)
  while not round.is_won() {
    play_both(edit round, edit host, drawn_guess(round, edit rng))
  }
}

fn small_board_replies(strictness: Int) -> List<plain.Reply> {
  first_replies(2, 3, strictness, code("01"), 200).keys().map(key => key.0).sorted()
}

test small_board_replies {
  51 => [(1, 0)]
  50 => [(0, 1), (1, 0)]
  26 => [(0, 1), (1, 0)]
  25 => [(0, 0), (0, 1), (0, 2), (1, 0)]
  0  => [(0, 0), (0, 1), (0, 2), (1, 0)]
}

test "a group of 81.25 percent of the largest is allowed at 81" {
  counts = first_replies(4, 6, 81, code("0011"), 100)
  expect counts.keys().sorted() == [((0, 0), 256), ((0, 1), 256), ((1, 0), 256), ((1, 1), 208)]
}

test "chances are in proportion to the groups' sizes" {
  counts = first_replies(2, 3, 0, code("01"), 8000)
  expect counts.keys().sorted() == [((0, 0), 1), ((0, 1), 2), ((0, 2), 1), ((1, 0), 4)]
  for (_, size), count in counts { expect (count - 1000 * size).abs() <= 200 }
}

test "the strictest hosts share a three-way tie evenly" {
  counts = first_replies(4, 6, each(100, 82), code("0011"), 900)
  expect counts.keys().sorted() == [((0, 0), 256), ((0, 1), 256), ((1, 0), 256)]
  for _, count in counts { expect (count - 300).abs() <= 50 }
}

test "the guesses that always win an ordinary round seldom win a varied one" {
  by_heart = "4545 0232 1030 2133 1201"
  var ordinary = Round.new(4, 6)
  left = play(edit ordinary, by_heart).map(played => played.1)
  expect left == [256, 46, 7, 1, 1] and ordinary.is_won()

  var wins = 0
  for seed in 1..=1000 {
    var round = Round.varied(4, 6, u64(seed), 50)
    for digits in by_heart.words() {
      if not round.is_won() { _ = round.guess(code(digits)) }
    }

    wins += Int(round.is_won())
  }

  expect wins < 30
}

// ---- The score, and repeats that are guessed ----

test "a repeat is free, and the winning guess is charged" {
  var round = Round.new(4, 6)
  expect play(edit round, "4545 4545 0232 4545 1030 2133 1201") == [
    ((0, 0), 256, 1),
    ((0, 0), 256, 1),
    ((1, 1), 46, 2),
    ((0, 0), 46, 2),
    ((1, 1), 7, 3),
    ((0, 2), 1, 4),
    ((4, 0), 1, 5),
  ]

  for over in [code("1201"), code("4545")] {
    expect round.guess(over) fails RoundOver {}
    expect round.preview(over) fails RoundOver {}
  }

  expect round.score() == 5 and round.turns.size == 7
  expect round.tried_as(code("0232")) == 2 and round.tried_as(code("1201")) == 5
}

test "a repeat is free in a varied round" {
  var round = Round.varied(4, 6, 20270107, 50)
  expect play(edit round, "0011 2233 0011") == [((1, 0), 256, 1), ((2, 0), 28, 2), ((1, 0), 28, 2)]
}

test "the same colors in another order are charged, even if they tell nothing new" {
  var round = Round.new(4, 6)
  expect play(edit round, "0011 1100 0011 1100")
    == [((0, 0), 256, 1), ((0, 0), 256, 2), ((0, 0), 256, 2), ((0, 0), 256, 2)]
  expect preview_of(round, code("0011")) == [((0, 0), 256)]
}

// These replies were recorded when the demo still passed repeats to its round.
test "a repeat that's guessed is a turn, and counts in the draw" {
  var round = Round.varied(4, 6, 3, 50)
  expect play(edit round, "0011 0011 2233 4455")
    == [((0, 1), 256, 1), ((0, 1), 256, 1), ((2, 0), 28, 2), ((1, 0), 12, 3)]
  expect round.turns.size == 4

  var steered = Round.varied(4, 6, 20270107, 0)
  _ = play(edit steered, "0011 ".repeat(258) + "2233 3322")
  expect steered.is_won() and steered.score() == 3
}

// These replies were recorded when repeats were still charged.
test "a varied round that was saved with repeats still replays" {
  var round = Round.varied(4, 6, 20270107, 0)
  expect play(edit round, "0011 0011 2233 0011 2233 0145 4532") == [
    ((0, 0), 256, 1),
    ((0, 0), 256, 1),
    ((0, 1), 32, 2),
    ((0, 0), 32, 2),
    ((0, 1), 32, 2),
    ((1, 1), 10, 3),
    ((0, 3), 3, 4),
  ]
}

test "a round that's full of repeats goes as it does with the plain host" (seed: u64) {
  var rng = random.new(seed)
  var (round, host) = drawn_game(seed, is_varied: rng.chance(0.5), edit rng)
  while not round.is_won() {
    asked = any_code(round.pegs(), round.colors(), edit rng)
    expect (round.tried_as(asked) is not none) == host.charged.has(asked)
    play_both(edit round, edit host, drawn_guess(round, edit rng, repeat_chance: 0.5))
  }
}

// ---- Looking up a repeat ----

// Read as numbers in base 6, all of these but the empty one equal 0010.
test "a code that's off the board isn't taken for one that was tried" {
  var round = Round.new(4, 6)
  _ = play(edit round, "0000 0010")
  stranger = code(each("", "10", "00010", "0006"))
  expect round.tried_as(stranger) is none and round.earlier_reply(stranger) is none
  expect round.guess(stranger) fails CodeError
}

test "any code can be asked about" (asked: List<Color>) {
  var round = Round.new(2, 256)
  _ = round.guess([255, 255])
  expect round.tried_as(asked) == if asked == [255, 255] { 1 } else { none }
  expect (round.earlier_reply(asked) is not none) == (asked == [255, 255])
}

test "a won round still tells its earlier replies, and takes a repeat once the win is undone" {
  var round = Round.new(4, 6)
  _ = play(edit round, "4545 0232 1030 2133 1201")
  expect round.is_won()
  expect round.earlier_reply(code("0232")) == Reply { exact: 1, misplaced: 1 }
  expect round.earlier_reply(code("5555")) is none
  expect round.guess(code("0232")) fails RoundOver {}

  _ = round.undo()
  expect preview_of(round, code("1201")) == [((4, 0), 1)]
  expect play(edit round, "0232 1201") == [((1, 1), 1, 4), ((4, 0), 1, 5)]
  expect round.is_won() and round.turns.size == 6
}

test "a game that looks up its repeats goes as if they hadn't been made" {
  var round = Round.varied(4, 6, 3, 50)
  played = "0011 0011 2233 0011 2233 4455".words().map(digits => {
    answer = submit(edit round, code(digits))
    ((answer.exact, answer.misplaced), round.remaining())
  })

  expect played
    == [((0, 1), 256), ((0, 1), 256), ((1, 0), 48), ((0, 1), 48), ((1, 0), 48), ((0, 2), 12)]
  expect round.score() == 3 and round.turns.size == 3
}

test "a game that looks up its repeats matches a plain host that never hears them" (seed: u64) {
  var rng = random.new(seed)
  var (round, host) = drawn_game(seed, is_varied: true, edit rng)
  var replies = Map<List<Color>, plain.Reply>()
  while not round.is_won() {
    guess = drawn_guess(round, edit rng, repeat_chance: 0.5)
    if not replies.has(guess) { replies[guess] = host.guess(guess) }

    answer = submit(edit round, guess)
    expect (answer.exact, answer.misplaced) == replies[guess]
    expect secrets_of(round) == host.secrets and round.score() == host.charged.size
  }
}

// ---- Undoing ----

test "undoing takes back the winning guess, and goes all the way to the start" {
  var round = Round.new(4, 6)
  _ = play(edit round, "4545 0232 1030 2133 1201")
  expect round.is_won()
  expect round.undo() == Turn { guess: code("1201"), reply: Reply { exact: 4, misplaced: 0 } }
  expect not round.is_won() and round.remaining() == 1 and round.score() == 4
  expect round.tried_as(code("1201")) is none

  for _ in 0..2 { _ = round.undo() }
  expect round.remaining() == 46
  expect play(edit round, "2133") == [((1, 1), 12, 3)]

  for _ in 0..3 { _ = round.undo() }
  expect round.remaining() == 1296 and round.turns.is_empty() and round.score() == 0
  expect round.undo() is none
  expect round.remaining() == 1296 and round.turns.is_empty() and round.score() == 0
}

test "a win on the first guess can be undone, and won again" {
  var round = Round.varied(32, 1, 5, 0)
  only = "0".repeat(32)
  expect play(edit round, only) == [((32, 0), 1, 1)] and round.is_won()

  expect undo_one(edit round) == 1
  expect not round.is_won() and round.turns.is_empty() and round.score() == 0
  expect play(edit round, only) == [((32, 0), 1, 1)] and round.is_won()
}

test "a guess that's undone and made again later is numbered by its new place" {
  var round = Round.new(4, 6)
  _ = play(edit round, "0011 2233")
  _ = round.undo()
  expect play(edit round, "4455 2233") == [((1, 1), 56, 2), ((1, 1), 24, 3)]
  expect round.tried_as(code("4455")) == 2 and round.tried_as(code("2233")) == 3
}

test "undoing a repeat takes its turn out of the draw, and leaves its first guess charged" {
  var round = Round.varied(4, 6, 3, 50)
  _ = play(edit round, "0011 0011 2233 4455")
  for _ in 0..2 { _ = round.undo() }
  expect round.turns.size == 2 and round.remaining() == 256 and round.score() == 1
  expect play(edit round, "2233") == [((2, 0), 28, 2)]

  for _ in 0..2 { _ = round.undo() }
  expect round.turns.size == 1 and round.score() == 1
  expect play(edit round, "2233") == [((1, 0), 48, 2)]
}

test "a varied round from a million secrets draws the same replies after undos" {
  var round = Round.varied(6, 10, 7, 30)
  expect play(edit round, "001122 334455 667788 012345 987654") == [
    ((0, 1), 201_684, 1),
    ((1, 1), 34_572, 2),
    ((1, 2), 4896, 3),
    ((1, 2), 870, 4),
    ((1, 2), 168, 5),
  ]

  for left in [870, 4896, 34_572] { expect undo_one(edit round) == left }
  expect play(edit round, "999999") == [((0, 0), 15_204, 3)]

  _ = round.undo()
  expect play(edit round, "667788") == [((1, 2), 4896, 3)]
  expect round.reveal_secret() == code("133668") and round.reveal_secret(4895) == code("887551")
}

test "a refused guess isn't taken back, and nor is a repeat that was only looked up" {
  var round = Round.new(4, 6)
  _ = play(edit round, "4545 0232")
  _ = submit(edit round, code("4545"))
  expect round.guess(code("454")) fails CodeError
  expect round.undo()?.guess == code("0232")
  expect round.turns.size == 1
}

test "undoing in a copy leaves its original alone" {
  var round = Round.new(4, 6)
  _ = play(edit round, "4545 0232")
  var other = copy round
  _ = other.undo()
  expect other.remaining() == 256 and round.remaining() == 46 and round.turns.size == 2
}

test "a round with undos goes as it does with a plain host that's put back" (seed: u64) {
  var rng = random.new(seed)
  var (round, host) = drawn_game(seed, is_varied: rng.chance(0.5), edit rng)
  var past = List<(List<Turn>, plain.Host)>()
  for _ in 0..20 {
    if round.is_won() or rng.chance(0.35) {
      last = round.turns.last()
      expect round.undo() == last
      (turns, earlier_host) = past.pop() else ([], host)
      host = earlier_host
      expect round.turns == turns and not round.is_won()
      expect secrets_of(round) == host.secrets and round.score() == host.charged.size
      if last is some(turn) {
        expect round.tried_as(turn.guess) == host.charged.find(turn.guess).map(at => at + 1)
      }
    } else {
      past.push((round.turns, host))
      play_both(edit round, edit host, drawn_guess(round, edit rng, repeat_chance: 1.0 / 3.0))
    }
  }
}

// ---- Memory ----

test "rounds that are won give back the memory of the secrets that they had" {
  set_time_limit(120s)
  kept = tasks.isolated(limits: tasks.Limits { memory: 1_500_000 }, () => {
    var rounds = List<Round>()
    for _ in 0..40 {
      var round = Round.new(20, 2)
      while not round.is_won() { _ = round.guess(round.reveal_secret(round.remaining() / 3)) }
      rounds.push(take round)
    }

    rounds.size
  })

  expect kept == 40
}
