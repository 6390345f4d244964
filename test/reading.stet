// Puts the package's answers in the plain host's form, so that tests can compare the two.

import slippery { Color, Round }

import ./plain

pub fn preview_of(round: Round, guess: [Color]) -> List<(plain.Reply, Int)> {
  round.preview(guess).map(group => ((group.reply.exact, group.reply.misplaced), group.size))
}

// Lists the secrets that a round, a set or a grid hands to its visitor.
pub fn visited(visit_each: fn(fn([Color]))) -> List<List<Color>> {
  var secrets = List<List<Color>>()
  visit_each(secret => secrets.push(copy secret))
  secrets
}

pub fn secrets_of(round: Round) -> List<List<Color>> { visited(visit => round.each_secret(visit)) }
