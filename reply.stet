// Scores one secret against a guess. To see how the host chooses its reply, start at policy.stet.

import ./board { Color }
import ./rules { gives, matched_pegs, pegs_of }

// exact counts the pegs with the right color in the right place. misplaced counts the other pegs
// that would be exact if the guess were put in its best order.
pub data Reply { exact: Size, misplaced: Size }

// Returns the reply that one secret gives to a guess of the same length.
pub fn reply_to(secret: [Color], guess: [Color]) -> Reply {
  require secret.size == guess.size

  claim gives(secret, guess, result.exact, result.misplaced)
  claim (result.exact == guess.size) == (secret == guess)
  claim never panics

  var exact = 0
  for peg, color in secret {
    invariant exact == range_list(0, peg).count(each => secret[each] == guess[each])

    exact += Int(color == guess[peg])
  }

  proof rules.exact_within_matched(secret, guess)
  matched = if secret.size < 256 { match_short(secret, guess) } else { match_long(secret, guess) }
  Reply { exact, misplaced: matched - exact }
}

// A peg is "matched" if it's exact or misplaced. Each color matches as many pegs as the smaller of
// its count in the guess and its count in the secret.
fn match_long(secret: [Color], guess: [Color]) -> Size {
  claim result == matched_pegs(secret, guess)
  claim never panics

  var counts = [(0, 0); 256]
  for peg, color in secret {
    invariant every each in 0..256 {
      counts[each].0 == pegs_of(secret[..peg], each) and counts[each].1 == 0
    }

    counts[color].0 += 1
  }

  for peg, color in guess {
    invariant every each in 0..256 {
      counts[each].0 == pegs_of(secret, each) and counts[each].1 == pegs_of(guess[..peg], each)
    }

    counts[color].1 += 1
  }

  proof unfold matched_pegs(secret, guess)
  proof rules.matched_within_size(secret, guess)
  prove counts.sum(((in_secret, in_guess)) => min(in_secret, in_guess))
    == matched_pegs(secret, guess)
  counts.sum(((in_secret, in_guess)) => min(in_secret, in_guess))
}

// The same where a count fits in a byte. That table is much quicker to clear.
inline fn match_short(secret: [Color], guess: [Color]) -> Size {
  proved require secret.size < 256

  claim result == matched_pegs(secret, guess)
  claim never panics

  var unmatched = [u8(0); 256], matched = 0
  for peg, color in secret {
    invariant every each in 0..256 { unmatched[each] == pegs_of(secret[..peg], each) }

    unmatched[color] += 1
  }

  proof rules.matched_within_size(guess[..0], secret)
  for peg, color in guess {
    invariant 0 <= matched <= peg and matched == matched_pegs(guess[..peg], secret)
    invariant every each in 0..256 {
      unmatched[each] == max(pegs_of(secret, each) - pegs_of(guess[..peg], each), 0)
    }

    proof rules.matched_with_peg(guess[..peg], color, secret)
    prove guess[..peg + 1] == guess[..peg] + [color]
    is_matched = unmatched[color] > 0
    unmatched[color] -= u8(is_matched)
    matched += Int(is_matched)
  }

  proof rules.matched_both_ways(secret, guess)
  matched
}
