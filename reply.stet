// What the host can say about a guess, and which of those things it chooses to say.

import ./board { Color }

// exact counts the pegs with the right color in the right place. misplaced counts the other pegs
// that would be exact if the guess were put in its best order.
pub data Reply { exact: Size, misplaced: Size }

// Returns the reply that one secret gives to a guess of the same length.
pub fn score(secret: [Color], guess: [Color]) -> Reply {
  require secret.size == guess.size

  claim (result.exact == guess.size) == (secret == guess)

  var exact = 0, unmatched = [0; 256], misplaced = 0
  for peg, color in secret {
    invariant exact <= peg and (exact == peg) == (secret[..peg] == guess[..peg])

    if color == guess[peg] { exact += 1 } else { unmatched[color] += 1 }
  }

  for peg, color in guess {
    if color != secret[peg] and unmatched[color] > 0 {
      unmatched[color] -= 1
      misplaced += 1
    }
  }

  Reply { exact, misplaced }
}

// The number of secrets that would give one reply.
pub data Group { reply: Reply, size: Size }

// Returns the largest group. A tie goes to the fewest exact pegs, and then the fewest misplaced.
pub fn choose_group(groups: [Group]) -> Group {
  require not groups.is_empty()

  claim groups.has(result)
  claim every group in groups { group.size <= result.size }
  claim every group in groups {
    if group.size == result.size {
      result.reply.exact < group.reply.exact
        or (result.reply.exact == group.reply.exact
          and result.reply.misplaced <= group.reply.misplaced)
    }
  }

  groups.min_by(group => (-group.size, group.reply.exact, group.reply.misplaced))
    else panic("there is at least one group")
}

// The host never gives up while it has another reply to give. Only the guess itself gets every peg
// exact, so the winning group has one secret.
pub proof fn never_concedes_early(groups: [Group], pegs: Int) {
  require every group in groups {
    if group.reply.exact == pegs { group.size == 1 }
  }

  require any group in groups { group.reply.exact < pegs and group.size > 0 }

  claim choose_group(groups).reply.exact != pegs
}
