// Counts the groups of a guess on a board that's too large for the plain host to list. It scores
// with the plain host, and shares no code with the package.
//
// A secret's exact pegs are the sum of its two halves', and its matched pegs depend only on its
// colors. So halves that are alike in both ways are counted together.

import ./plain { Reply }

pub data Turn { guess: List<u8>, reply: Reply }

// For each sorted list of colors, how many halves have each list of exact pegs.
type Kinds = Map<List<u8>, Map<List<Int>, Int>>

// A peg is matched if the earlier pegs of its color have left one in the guess.
fn matched(secret: [u8], guess: [u8]) -> Int {
  var count = 0
  for peg, color in secret {
    count += Int(secret[..peg].count(each => each == color) < guess.count(each => each == color))
  }

  count
}

// Sorts the halves that cover these pegs, with an exact count for each turn and then the guess.
fn kinds(from: Size, to: Size, colors: Int, turns: [Turn], guess: [u8]) -> Kinds {
  guesses = turns.map(turn => turn.guess) + [copy guess]
  used = Set.of(guesses.flatten())
  unused = List.filled_by(colors, color => u8(color)).find_where(color => not used.has(color))

  var found = Kinds()
  for half in plain.all_codes(to - from, colors) {
    if turns.any(turn => matched(half, turn.guess) > turn.reply.0 + turn.reply.1) { continue }

    // No reply can tell apart the colors that were never guessed.
    alike = half.map(color => if unused is some(first) and not used.has(color) {
      u8(first)
    } else {
      color
    })

    exact = guesses.map(each => plain.score(half, each[from..to]).0)
    found.get_or_insert(alike.sorted(), Map()).increment(exact)
  }

  found
}

// Returns how many of the secrets that fit the turns give each reply to the guess.
pub fn group_sizes(colors: Int, turns: [Turn], guess: [u8]) -> Map<Reply, Int> {
  require turns.all(turn => turn.guess.size == guess.size)

  // The package gives the odd peg to the head, so this gives it to the tail.
  cut = guess.size / 2
  (heads, tails) =
    (kinds(0, cut, colors, turns, guess), kinds(cut, guess.size, colors, turns, guess))

  var sizes = Map<Reply, Int>()
  for head_colors, head_counts in heads {
    for tail_colors, tail_counts in tails {
      both = copy head_colors + tail_colors
      if turns.any(turn => matched(both, turn.guess) != turn.reply.0 + turn.reply.1) { continue }

      matched_now = matched(both, guess)
      for in_head, head_count in head_counts {
        var wanted = List.filled_by(turns.size, at => turns[at].reply.0 - in_head[at]) + [0]
        for in_tail in 0..=guess.size - cut {
          wanted[turns.size] = in_tail
          tail_count = tail_counts.get(wanted) else continue
          exact = in_head[turns.size] + in_tail
          sizes.get_or_insert((exact, matched_now - exact), 0) += head_count * tail_count
        }
      }
    }
  }

  sizes
}
