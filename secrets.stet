// A set of secrets, in whichever form is quickest for its size.

import ./board { Board, Color, offer }
import ./codes { all_codes }
import ./grid { Grid, members_rise }
import ./groups { Group, is_split }
import ./policy { Policy }
import ./reply { Reply }
import ./roster { Roster }
import ./rules { gives }

// A set starts as every code of a board. Its first guess makes it a grid, or a roster if it's
// small.
pub type SecretSet = all(Board) | grid(Grid) | roster(Roster)

// A board with at most this many codes never has a grid. That covers every board of one peg.
const few_codes = 512

// The secrets that a set stands for, in dictionary order.
pub spec fn SecretSet.members(self) -> [List<Color>] {
  match self {
    :all(board) => all_codes(board.pegs, board.colors)
    :grid(grid) => grid.members()
    :roster(roster) => roster.members()
  }
}

pub spec fn SecretSet.is_on(self, pegs: Int, colors: Int) -> Bool {
  match self {
    :all(board) => board.pegs == pegs and board.colors == colors
    :grid(grid) => grid.packing.pegs == pegs and grid.packing.colors == colors
    :roster(roster) => roster.packing.pegs == pegs and roster.packing.colors == colors
  }
}

pub spec fn SecretSet.is_valid(self) -> Bool {
  match self {
    :all(_) => true
    :grid(grid) => grid.is_valid()
    :roster(roster) => roster.size > 0
  }
}

pub fn SecretSet.size(self) -> Size {
  claim if @is_valid() { result == @members().size > 0 }

  match self {
    :all(board) => board.code_count
    :grid(grid) => grid.size
    :roster(roster) => roster.size
  }
}

// Returns the secret at this position in dictionary order.
internal fn SecretSet.at(self, index: Size) -> List<Color> {
  require index < @size()
  proved require @is_valid()

  claim result == @members()[index]
  claim never panics
  claim terminates

  match self {
    :all(board) => board.code_at(index)
    :grid(grid) => grid.at(index)
    :roster(roster) => roster.at(index)
  }
}

// Calls visit with each secret in dictionary order, and stops if it fails.
internal fn SecretSet.each<E>(self, visit: fn([Color]) fails E) fails E {
  proved require @is_valid()

  claim before offer(code, _) { @members().get(offer.calls.size) == code } except [visit]
  claim if succeeds { offer.calls.size == @members().size } except [visit]

  match self {
    :all(board) => board.each_code(visit)
    :grid(grid) => grid.each(visit)
    :roster(roster) => roster.each(visit)
  }
}

// Whether a guess is one of the board's codes.
pub fn SecretSet.can_score(self, guess: [Color]) -> Bool {
  (pegs, colors) = match self {
    :all(board) => (board.pegs, board.colors)
    :grid(grid) => (grid.packing.pegs, grid.packing.colors)
    :roster(roster) => (roster.packing.pegs, roster.packing.colors)
  }

  guess.size == pegs and guess.all(color => color < colors)
}

// Groups the secrets by their replies to the guess.
internal fn SecretSet.split(self, guess: [Color]) -> List<Group> {
  require @can_score(guess)
  proved require @is_valid()

  claim is_split(result, @members(), guess)
  claim never panics
  claim terminates

  match self {
    :all(board) if board.code_count <= few_codes => Roster.all(board).split(guess)
    :all(board) => Grid.all(board).split(guess)
    :grid(grid) => grid.split(guess)
    :roster(roster) => roster.split(guess)
  }
}

// Groups the secrets by their replies to the guess, and keeps the group that's chosen.
//
// The claims here and below are proved for `choose_by`, which is all that a round passes. Tests
// pass other functions. Don't call `choose` from a `proved require`: a program that imports the
// package could then prove none of its own guards from a round's claims (slow/claims.sh).
internal fn SecretSet.narrow(
  edit self,
  guess: [Color],
  policy: Policy,
  choose: fn([Group], Policy, Int) -> Group,
) -> Reply {
  require @can_score(guess)
  proved require @is_valid()
  proved require @members().count(secret => secret == guess) <= 1

  claim @is_valid()
  claim every colors in 1..=256 {
    if (old self).is_on(guess.size, colors) { @is_on(guess.size, colors) }
  }

  claim policy.gives((old self).members(), guess, result)
  claim @members()
    == (old self).members().filter(secret => gives(secret, guess, result.exact, result.misplaced))
  claim never panics
  claim terminates

  if self is :all(board) and board.code_count <= few_codes { self = :roster(Roster.all(board)) }

  prove @is_valid() and @members() == (old self).members()

  reply = match edit self {
    :all(board) => {
      (opened, first_reply) = Grid.open(board, guess, policy, choose)
      self = :grid(opened)
      first_reply
    }
    :grid(grid) => grid.narrow(guess, policy, choose)
    :roster(roster) => roster.narrow(guess, policy, choose)
  }

  spec kept = @members()
  prove kept
    == (old self).members().filter(secret => gives(secret, guess, reply.exact, reply.misplaced))
  if self is :grid(grid) and grid.is_sparse() {
    proof members_rise(grid)
    self = :roster(Roster.new(grid.packing, grid.list()))
  }

  prove @members() == kept
  reply
}
