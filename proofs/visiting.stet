// What a visitor is really handed. The claims of `each_secret` stop at the helper that calls it.
//
// Nothing imports this. If it were named proved.stet, `each_secret` would no longer be proved for
// a visitor that can fail.

import ../slippery { Color, Round }

pub fn visited_secrets(round: Round) -> List<List<Color>> {
  claim result == round.fitting()
  claim never panics
  claim terminates

  var visited = List<List<Color>>()
  round.each_secret(secret => {
    invariant every at, each in visited { round.fitting().get(at) == each }

    visited.push(copy secret)
  })

  visited
}
