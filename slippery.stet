// A host for colored-peg guessing games that puts off choosing its secret for as long as it can.
//
// It keeps every secret that fits what it has said. For each guess, it groups them by the reply
// that each would give, and keeps the largest group.

pub module

import ./board { Board }
import ./reply { choose_group, score }
import ./secrets { SecretSet }

pub type Color = board.Color
pub type Reply = reply.Reply
pub type BoardError = board.BoardError
pub type CodeError = board.CodeError

pub data Turn { guess: List<Color>, reply: Reply }

// A guess was made after the round had been won.
pub data RoundOver {}

RoundOver is Shown {
  fn text(self) -> Text { "this round has already been won" }
}

// One game against the host. A copy plays on by itself, so it can be kept to undo a guess.
pub type Round { board: Board, secrets: SecretSet, pub readonly turns: List<Turn> }
  claim @secrets.is_valid()

// Starts a round in which every code is a possible secret. Colors are numbered from 0, and a code
// may repeat them.
pub fn Round.new(pegs: Int, colors: Int) -> Round fails BoardError {
  claim succeeds == (1 <= pegs <= 32 and 1 <= colors <= 256 and colors.power(pegs) <= 1 << 32)
  claim if succeeds {
    result.pegs() == pegs and result.colors() == colors and not result.is_won()
  }

  new_board = Board.new(pegs, colors)
  Round { board: new_board, secrets: :all(new_board), turns: [] }
}

pub fn Round.pegs(self) -> Int { @board.pegs }

pub fn Round.colors(self) -> Int { @board.colors }

// The number of secrets that fit every reply so far. It's never 0.
pub fn Round.remaining(self) -> Size { @secrets.size() }

// Whether the host has admitted defeat.
pub fn Round.is_won(self) -> Bool { @turns.last() is some(turn) and turn.reply.exact == @pegs() }

// Answers a guess with the reply that leaves the most secrets. A tie goes to the fewest exact pegs,
// and then the fewest misplaced.
pub fn Round.guess(edit self, code: [Color]) -> Reply fails CodeError | RoundOver {
  claim succeeds
    == (not (old self).is_won() and code.size == @pegs() and code.all(color => color < @colors()))
  claim if fails { identical(self, old self) }
  claim if succeeds { @turns == old @turns + [Turn { guess: code, reply: result }] }
  claim if succeeds { @is_won() == (result.exact == code.size) }
  claim @pegs() == (old self).pegs() and @colors() == (old self).colors()

  if @is_won() { fail RoundOver {} }
  @board.check(code)

  // allow(slow-guard): a guess has at most 32 pegs.
  answer = @secrets.narrow(code, :largest_group, choose_group)
  @turns.push(Turn { guess: code, reply: answer })
  answer
}

// Whether this secret would have given the reply of every turn.
pub fn fits(secret: [Color], turns: [Turn]) -> Bool {
  turns.all(turn => turn.guess.size == secret.size and score(secret, turn.guess) == turn.reply)
}

// Returns a secret that fits everything the host has said. The index chooses among those that
// remain, in dictionary order. This doesn't bind the host, who keeps all of them.
pub fn Round.reveal_secret(self, index: Size = 0) -> List<Color> {
  require index < @remaining()

  claim fits(result, @turns)

  // The vector code isn't proved, so its answer is checked with the one-at-a-time scoring.
  secret = @secrets.at(index)
  if not fits(secret, @turns) {
    panic("a secret that was kept doesn't fit the host's replies")
  }

  secret
}

// Calls visit with each secret that remains, in dictionary order. It stops if visit fails.
pub fn Round.each_secret<E>(self, visit: fn([Color]) fails E) fails E { @secrets.each(visit) }
