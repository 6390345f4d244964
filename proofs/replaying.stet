// Why a round can be replayed: its board, seed, strictness and turns decide its next reply, however
// it came by them. So the same guesses give the same turns, one after another.
//
// Nothing imports this.

import ../codes
import ../policy { one_reply, policy_after }
import ../slippery { Color, Round }

pub fn answer_alike(take first: Round, take second: Round, code: [Color]) -> Bool {
  require first.pegs() == second.pegs() and first.colors() == second.colors()
  require first.variation == second.variation and first.turns == second.turns

  claim result

  spec (secrets, turns) = (first.fitting(), first.turns.size)
  prove second.fitting() == secrets
  a: slippery.Reply? = first.guess(code) catch _ { none }
  b: slippery.Reply? = second.guess(code) catch _ { none }
  proof if a is some(x) and b is some(y) {
    codes.all_codes_has_each(first.pegs(), first.colors())
    one_reply(policy_after(first.variation, turns), secrets, code, x, y)
  }

  a == b and first.turns == second.turns
}

// After a guess and its undo, a round answers as it would have before.
pub fn undo_restores(before: Round, undone: [Color], next: [Color]) -> Bool {
  claim result

  var round = copy before
  _ = round.guess(undone) catch _ { return true }
  _ = round.undo()
  round.remaining() == before.remaining()
    and round.score() == before.score()
    and round.is_won() == before.is_won()
    and round.earlier_reply(next) == before.earlier_reply(next)
    and answer_alike(round, before, next)
}
