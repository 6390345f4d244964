// A host for colored-peg guessing games that puts off choosing its secret for as long as it can.
//
// It keeps every secret that fits what it has said. For each guess, it groups them by the reply
// that each would give, and keeps one group. That's the largest in an ordinary round, and is drawn
// from a seed in a varied one.

pub module

part proofs/slippery, proofs/repeats, proofs/undoing

import ./board { Board, offer }
import ./codes { all_codes }
import ./draw { Draw }
import ./groups { are_groups, ranked_groups, ranks_before }
import ./policy { Policy, choose_by, policy_after }
import ./proofs/sums
import ./reply { reply_to }
import ./rules { gives, is_allowed_reply, is_best_reply, is_drawn_reply }
import ./secrets { SecretSet }

pub type Color = board.Color
pub type Reply = reply.Reply
pub type Group = groups.Group
pub type BoardError = board.BoardError
pub type CodeError = board.CodeError
pub type Strictness = draw.Strictness
pub type StrictnessError = draw.StrictnessError
pub type Variation = draw.Variation

pub data Turn { guess: List<Color>, reply: Reply }

// A guess was made or previewed after the round had been won.
pub data RoundOver {}

RoundOver is Shown {
  fn text(self) -> Text { "this round has already been won" }
}

// One game against the host. A copy plays on by itself, and takes as much memory as its original.
pub type Round {
  board: Board,
  secrets: SecretSet,
  // The reply to each different guess, by its index on the board, in the order they were charged.
  charged: Map<Int, Reply>,
  pub readonly turns: List<Turn>,      // Every accepted guess, repeats included.
  pub readonly variation: Variation?,  // The seed and strictness, or none in an ordinary round.
}
  claim @secrets.is_valid() and @secrets.is_on(@board.pegs, @board.colors)
  // The host keeps just the secrets that fit its replies, and there's always one.
  claim @secrets.members() == @fitting() and @fitting().size > 0
  claim lists_charged(@charged.entry_list(), @board, @turns)
  // Each turn is the one that the plain host gives, so the turns can be played again.
  claim is_history(@board, @variation, @turns)

pub spec fn gives_every_reply(secret: [Color], turns: [Turn]) -> Bool {
  every turn in turns {
    turn.guess.size == secret.size
      and gives(secret, turn.guess, turn.reply.exact, turn.reply.misplaced)
  }
}

// Every code of the board that fits these turns, in dictionary order.
spec fn fitting_codes(board: Board, turns: [Turn]) -> [List<Color>] {
  all_codes(board.pegs, board.colors).filter(secret => gives_every_reply(secret, turns))
}

// The codes that fit the replies so far. This is the list that a plain host would keep.
pub spec fn Round.fitting(self) -> [List<Color>] { fitting_codes(@board, @turns) }

pub spec fn was_guessed(code: [Color], turns: [Turn]) -> Bool {
  any turn in turns { turn.guess == code }
}

// Each code that was guessed, once, in the order of their first turns.
pub spec fn different_guesses(turns: [Turn]) -> [List<Color>] {
  last = turns.last() else return []
  earlier = turns[..turns.size - 1]
  if was_guessed(last.guess, earlier) {
    different_guesses(earlier)
  } else {
    different_guesses(earlier) + [last.guess]
  }
}

// Starts an ordinary round, in which every code is a possible secret. Colors are numbered from 0,
// and a code may repeat them.
pub fn Round.new(pegs: Int, colors: Int) -> Round fails BoardError {
  claim succeeds == (1 <= pegs <= 32 and 1 <= colors <= 256 and colors.power(pegs) <= 1 << 32)
  claim if not (1 <= pegs <= 32) {
    fails BoardError.pegs_out_of_range(found) and found == pegs
  } else if not (1 <= colors <= 256) {
    fails BoardError.colors_out_of_range(found) and found == colors
  } else {
    succeeds or fails BoardError.too_many_secrets
  }

  claim if succeeds {
    result.pegs() == pegs and result.colors() == colors and not result.is_won()
  }

  claim if succeeds {
    result.turns.is_empty() and result.fitting() == all_codes(pegs, colors)
  }

  claim if succeeds { result.variation is none }
  claim never panics
  claim terminates

  Round.empty(Board.new(pegs, colors), variation: none)
}

// Starts a round whose host draws each reply, by the seed, from those whose groups hold at least
// strictness percent of the largest. The same arguments and guesses always get the same replies.
pub fn Round.varied(pegs: Int, colors: Int, seed: u64, strictness: Int) -> Round
    fails BoardError | StrictnessError {
  claim if not (1 <= pegs <= 32) {
    fails BoardError.pegs_out_of_range(found) and found == pegs
  } else if not (1 <= colors <= 256) {
    fails BoardError.colors_out_of_range(found) and found == colors
  } else if colors.power(pegs) > 1 << 32 {
    fails BoardError.too_many_secrets
  } else if not (0 <= strictness <= 100) {
    fails StrictnessError { found } and found == strictness
  } else {
    succeeds
  }

  claim if succeeds {
    result.pegs() == pegs and result.colors() == colors and not result.is_won()
  }

  claim if succeeds {
    result.turns.is_empty() and result.fitting() == all_codes(pegs, colors)
  }

  claim if succeeds {
    result.variation is some(kept) and kept.seed == seed and kept.strictness == strictness
  }

  claim never panics
  claim terminates

  new_board = Board.new(pegs, colors)
  percent = Strictness.of(strictness) else fail StrictnessError { found: strictness }
  Round.empty(new_board, Variation { seed, strictness: percent })
}

// A round before its first guess.
inline fn Round.empty(board: Board, variation: Variation?) -> Round {
  Round { board, secrets: :all(board), charged: Map(), turns: [], variation }
}

pub fn Round.pegs(self) -> Int { @board.pegs }

pub fn Round.colors(self) -> Int { @board.colors }

// The number of secrets that fit every reply so far. It's never 0.
pub fn Round.remaining(self) -> Size {
  claim result == @fitting().size > 0
  claim never panics

  @secrets.size()
}

// Whether the host has admitted defeat.
pub fn Round.is_won(self) -> Bool { @turns.last() is some(turn) and turn.reply.exact == @pegs() }

// The number of guesses that the player has been charged for. A repeat is free.
pub fn Round.score(self) -> Size {
  claim result == different_guesses(@turns).size
  claim never panics

  @charged.size
}

// A code's key in `charged`, and the earlier guess of it, if there was one.
data Lookup { key: Int, earlier: Charge? }

// Which charged guess a code was, counting from 1, and the reply that it got.
data Charge { number: Size, reply: Reply }

// Searches for an earlier guess of this code. It fails if the code isn't one of the board's.
inline fn Round.look_up(self, code: [Color]) -> Lookup fails CodeError {
  claim if fails { not was_guessed(code, @turns) }
  claim if succeeds { result.key == codes.number_of(code, @board.colors) }
  claim if succeeds { (result.earlier is not none) == was_guessed(code, @turns) }
  claim if succeeds { (result.earlier is not none) == @charged.has(result.key) }
  claim if succeeds and result.earlier is some(earlier) {
    different_guesses(@turns).get(earlier.number - 1) == code
      and @turns.has(Turn { guess: code, reply: earlier.reply })
  }

  proof finds_repeats(@charged.entry_list(), @board, @turns, code)
  @board.check(code)
  key = @board.index_of(code)
  at = @charged.position(key) else return Lookup { key, earlier: none }
  Lookup { key, earlier: Charge { number: at + 1, reply: @charged.value_at(at) } }
}

// The same for a guess or a preview, which a round that's won refuses.
inline fn Round.look_up_guess(self, code: [Color]) -> Lookup fails CodeError | RoundOver {
  if @is_won() { fail RoundOver {} }
  @look_up(code)
}

// Says which charged guess this code was, counting from 1, or none if it hasn't been tried.
pub fn Round.tried_as(self, code: [Color]) -> Size? {
  claim (result is not none) == was_guessed(code, @turns)
  claim if result is some(number) { different_guesses(@turns).get(number - 1) == code }
  claim never panics
  claim terminates

  found = @look_up(code) catch _ { return none }
  found.earlier?.number
}

// Returns the reply that this code got, or none if it hasn't been tried. Answer a repeat with this
// and not with `guess`, and it can't change a later reply.
pub fn Round.earlier_reply(self, code: [Color]) -> Reply? {
  claim (result is not none) == was_guessed(code, @turns)
  claim every turn in @turns {
    if turn.guess == code { result == turn.reply }
  }

  claim never panics
  claim terminates

  found = @look_up(code) catch _ { return none }
  found.earlier?.reply
}

// Answers a guess. An ordinary round gives the reply that leaves the most secrets, and a tie goes
// to the fewest exact pegs, and then the fewest misplaced. A varied round draws an allowed reply.
// A repeat gets its earlier reply at once, and isn't charged. But it's a turn, so it moves a varied
// round's draw on. Ask `earlier_reply` first to avoid that.
pub fn Round.guess(edit self, code: [Color]) -> Reply fails CodeError | RoundOver {
  claim succeeds
    == (not (old self).is_won() and code.size == @pegs() and code.all(color => color < @colors()))
  claim if (old self).is_won() {
    fails RoundOver
  } else if code.size != @pegs() {
    fails CodeError.wrong_length(expected, found) and expected == @pegs() and found == code.size
  } else {
    succeeds
      or (fails CodeError.unknown_color(peg, color)
        and code.get(peg) == color
        and color >= @colors()
        and code[..peg].all(earlier => earlier < @colors()))
  }

  claim if fails { identical(self, old self) }
  claim if succeeds { @turns == old @turns + [Turn { guess: code, reply: result }] }
  claim if succeeds { @is_won() == (result.exact == code.size) }
  claim @pegs() == (old self).pegs() and @colors() == (old self).colors()
  claim @variation == old @variation

  spec before = (old self).fitting()

  // The reply and the survivors are the plain host's.
  claim if succeeds and @variation is none {
    is_best_reply(before, code, result.exact, result.misplaced)
  }

  claim if succeeds and @variation is some(varied) {
    number = Draw.new(varied, old @turns.size).number
    is_allowed_reply(before, code, varied.strictness, result.exact, result.misplaced)
      and is_drawn_reply(before, code, varied.strictness, number, result.exact, result.misplaced)
  }

  claim if succeeds {
    @fitting() == before.filter(secret => gives(secret, code, result.exact, result.misplaced))
  }

  // The player wins by guessing the last secret, and in no other way.
  claim if succeeds { @is_won() == (before == [code]) }

  // The host never contradicts itself, and can't stall a player whose guesses fit.
  claim if succeeds {
    every turn in old @turns {
      if turn.guess == code { result == turn.reply }
    }
  }

  claim if succeeds and before.has(code) { @is_won() or @remaining() < (old self).remaining() }

  // A repeat costs nothing and rules nothing out. Any other guess costs one.
  claim if succeeds and was_guessed(code, old @turns) {
    @score() == (old self).score() and @fitting() == before
  }

  claim if succeeds and not was_guessed(code, old @turns) { @score() == (old self).score() + 1 }
  claim never panics
  claim terminates

  found = @look_up_guess(code)
  policy = policy_after(@variation, @turns.size)
  spec entries = @charged.entry_list()
  answer = if found.earlier is some(earlier) {
    proof after_repeat(@board, @turns, policy, Turn { guess: code, reply: earlier.reply })
    proof repeat_is_listed(entries, @board, @turns, Turn { guess: code, reply: earlier.reply })
    earlier.reply
  } else {
    proof fits_once(@board, @turns, code)

    // allow(slow-guard): a guess has at most 32 pegs.
    chosen = @secrets.narrow(code, policy, choose_by)
    proof charge_is_listed(entries, @board, @turns, found.key, Turn { guess: code, reply: chosen })
    @charged[found.key] = chosen
    chosen
  }

  proof after_reply(@board, @turns, policy, Turn { guess: code, reply: answer })
  proof history_grows(@board, @variation, @turns, Turn { guess: code, reply: answer })
  @turns.push(Turn { guess: code, reply: answer })
  answer
}

// Takes back the last accepted guess, even a repeat or the winning one, and returns its turn. With
// nothing to take back, it returns none. It plays the earlier guesses again, so it can take as long
// as they did, and needs no more memory.
pub fn Round.undo(edit self) -> Turn? {
  claim result == (old @turns).last()
  claim if result is some(last) {
    old @turns == @turns + [last] and not @is_won()
  } else {
    identical(self, old self)
  }

  claim @pegs() == (old self).pegs() and @colors() == (old self).colors()
  claim @variation == old @variation
  claim never panics
  claim terminates

  var played = copy @turns
  last = try played.pop()

  // The secrets are dropped first, so that two sets of them are never held at once.
  self = Round.empty(@board, @variation)

  for at, turn in played {
    invariant @turns == played[..at] and @board == old @board and @variation == old @variation

    proof is_accepted(@board, @variation, old @turns, at)
    answer = @guess(turn.guess) catch _ { panic("a guess that was accepted has been refused") }
    proof same_turn(@board, @variation, old @turns, at, Turn { guess: turn.guess, reply: answer })
  }

  proof is_accepted(@board, @variation, old @turns, played.size)

  last
}

// Says how a guess would split the remaining secrets, without making it. The largest group comes
// first, and ties go to the fewest exact pegs, and then the fewest misplaced.
pub fn Round.preview(self, code: [Color]) -> List<Group> fails CodeError | RoundOver {
  claim succeeds
    == (not @is_won() and code.size == @pegs() and code.all(color => color < @colors()))
  claim if @is_won() {
    fails RoundOver
  } else if code.size != @pegs() {
    fails CodeError.wrong_length(expected, found) and expected == @pegs() and found == code.size
  } else {
    succeeds
      or (fails CodeError.unknown_color(peg, color)
        and code.get(peg) == color
        and color >= @colors()
        and code[..peg].all(earlier => earlier < @colors()))
  }

  claim if succeeds { are_groups(result, @fitting(), code) }
  claim if succeeds { result.sum(group => group.size) == @remaining() }
  claim if succeeds {
    every at in 1..result.size { ranks_before(result[at - 1], result[at]) }
  }

  claim never panics
  claim terminates

  if @look_up_guess(code).earlier is some(earlier) {
    proof one_group(@board, @turns, Turn { guess: code, reply: earlier.reply })
    return [Group { reply: earlier.reply, size: @remaining() }]
  }

  // allow(slow-guard): a guess has at most 32 pegs.
  var groups = @secrets.split(code)
  spec unsorted = groups
  groups.sort_by(group => group.rank())
  proof ranked_groups(unsorted, groups, @fitting(), code)
  groups
}

// Whether this secret would have given the reply of every turn.
pub fn fits(secret: [Color], turns: [Turn]) -> Bool {
  claim result == gives_every_reply(secret, turns)
  claim never panics
  claim terminates

  turns.all(turn => turn.guess.size == secret.size and reply_to(secret, turn.guess) == turn.reply)
}

// Returns a secret that fits everything the host has said. The index chooses among those that
// remain, in dictionary order. This doesn't bind the host, who keeps all of them.
pub fn Round.reveal_secret(self, index: Size = 0) -> List<Color> {
  require index < @remaining()

  claim fits(result, @turns)
  claim result == @fitting()[index]
  claim never panics
  claim terminates

  // The proof shows that this never panics. It's kept in case a build's vector code is at fault.
  secret = @secrets.at(index)
  if not fits(secret, @turns) {
    panic("a secret that was kept doesn't fit the host's replies")
  }

  secret
}

// Calls visit with each secret that remains, in dictionary order. It stops if visit fails.
pub fn Round.each_secret<E>(self, visit: fn([Color]) fails E) fails E {
  claim before offer(code, _) { @fitting().get(offer.calls.size) == code } except [visit]
  claim if succeeds { offer.calls.size == @fitting().size } except [visit]

  @secrets.each(visit)
}
