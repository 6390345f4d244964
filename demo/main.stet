// A game against the host, at a terminal. Each color is a digit.

import cli
import io

import slippery { Color, Round }

// Guess the host's secret, if it has one.
data Options {
  pegs: Int = 4,           // pegs in a code
  colors: DigitCount = 6,  // colors to choose from
}

type DigitCount = Int where 1 <= it <= 10

Options is cli.Cli

fn parse_code(line: [u8]) -> List<Color>? {
  var code = List<Color>()
  for byte in line {
    if not byte.is_space() { code.push(Color(try byte.to_digit(10))) }
  }

  code
}

fn code_text(code: [Color]) -> Text { code.map(color => "{color}").join("") }

fn secrets_text(round: Round) -> Text {
  "{round.remaining().with_commas()} {if round.remaining() == 1 { "secret" } else { "secrets" }}"
}

// Returns what the host says to one line from the player.
fn answer(edit round: Round, line: [u8]) -> Text {
  if line.trim() == "?" {
    return "It could be {code_text(any_secret(round))}. For now."
  }

  code = parse_code(line) else return "Type a digit for each peg, or ? to see a secret that fits."
  reply = round.guess(code) catch e { return "Try again: {e}." }
  if round.is_won() {
    return "You've cornered me, in {round.turns.size.with_noun("guess", "guesses")}."
  }

  "{reply.exact} exact, {reply.misplaced} misplaced. {secrets_text(round)} left."
}

fn any_secret(round: Round) -> List<Color> { round.reveal_secret(Random.below(round.remaining())) }

fn main() -> u8 {
  options = cli.read<Options>("demo") catch e { return cli.report(e) }
  var round = Round.new(options.pegs, options.colors)
  Console.print("I'm thinking of one of {secrets_text(round)}. Honestly.")
  Console.print(
    "Guess {round.pegs().with_noun("digit", "digits")} from 0 to {round.colors() - 1}, or type ? to see a secret that fits."
  )

  var input = io.stdin()
  while input.read_line() is some(line) {
    Console.print(answer(edit round, line))
    if round.is_won() { return 0 }
  }

  Console.print("Giving up? It was {code_text(any_secret(round))} all along.")
  0
}
