// A game against the host, at a terminal. Each color is a digit.

import cli
import io

import slippery { Color, Group, Reply, Round }

// Guess the host's secret, if it has one.
data Options {
  pegs: Int = 4,           // pegs in a code
  colors: DigitCount = 6,  // colors to choose from
  seed: u64?,              // play a varied round from this seed (random with just --strictness)
  strictness: Int?,        // play a varied round this strict, from 0 to 100 (50 with just --seed)
}

type DigitCount = Int where 1 <= it <= 10

Options is cli.Cli

const default_strictness = 50

fn new_round(options: Options) -> Round {
  if options.seed is none and options.strictness is none {
    return Round.new(options.pegs, options.colors)
  }

  seed = options.seed else Random.bytes(8).load_le64(0)
  Round.varied(options.pegs, options.colors, seed, options.strictness else default_strictness)
}

fn parse_code(line: [u8]) -> List<Color>? {
  var code = List<Color>()
  for byte in line {
    if not byte.is_space() { code.push(Color(try byte.to_digit(10))) }
  }

  code
}

fn code_text(code: [Color]) -> Text { code.map(color => "{color}").join("") }

fn secrets_text(count: Size) -> Text {
  "{count.with_commas()} {if count == 1 { "secret" } else { "secrets" }}"
}

fn reply_text(reply: Reply) -> Text { "{reply.exact} exact, {reply.misplaced} misplaced" }

fn preview_text(groups: [Group]) -> Text {
  groups.map(group => "  {reply_text(group.reply)}: {secrets_text(group.size)}").join("\n")
}

// Returns what the host says to one line from the player.
fn answer(edit round: Round, line: [u8]) -> Text {
  // A line that the player isn't charged for leaves no trace, so it can't change a later reply.
  claim if round.score() == (old round).score() { identical(round, old round) }

  if line.trim() == "?" {
    return "It could be {code_text(any_secret(round))}. For now."
  }

  previewed = line.trim().strip_prefix("?")
  code = parse_code(previewed else line)
    else return "Type a digit for each peg, or ? to see a secret that fits."
  if previewed is not none {
    return preview_text(round.preview(code) catch e { return "Try again: {e}." })
  }

  if round.tried_as(code) is some(number) and round.earlier_reply(code) is some(earlier) {
    return "You tried that as guess {number}: {reply_text(earlier)}. No charge."
  }

  reply = round.guess(code) catch e { return "Try again: {e}." }
  if round.is_won() {
    return "You've cornered me, in {round.score().with_noun("guess", "guesses")}."
  }

  "{reply_text(reply)}. {secrets_text(round.remaining())} left."
}

fn any_secret(round: Round) -> List<Color> { round.reveal_secret(Random.below(round.remaining())) }

fn main() -> u8 {
  options = cli.read<Options>("demo") catch e { return cli.report(e) }
  var round = new_round(options)
  if round.variation is some(varied) {
    Console.print("Seed {varied.seed}, strictness {varied.strictness}.")
  }

  Console.print("I'm thinking of one of {secrets_text(round.remaining())}. Honestly.")
  Console.print(
    "Guess {round.pegs().with_noun("digit", "digits")} from 0 to {round.colors() - 1}, or type ? to see a secret that fits. Put ? before a guess to preview it."
  )

  var input = io.stdin()
  while input.read_line() is some(line) {
    Console.print(answer(edit round, line))
    if round.is_won() { return 0 }
  }

  Console.print("Giving up? It was {code_text(any_secret(round))} all along.")
  0
}
