// What the host can say about a guess, and which of those things it chooses to say.

import ./board { Color, PegCount, max_pegs }
import ./rules { exact_pegs, gives, matched_pegs, pegs_of }

// exact counts the pegs with the right color in the right place. misplaced counts the other pegs
// that would be exact if the guess were put in its best order.
pub data Reply { exact: Size, misplaced: Size }

// Returns the reply that one secret gives to a guess of the same length.
pub fn score(secret: [Color], guess: [Color]) -> Reply {
  require secret.size == guess.size

  claim gives(secret, guess, result.exact, result.misplaced)
  claim (result.exact == guess.size) == (secret == guess)
  claim never panics

  var exact = 0
  for peg, color in secret {
    invariant exact == range_list(0, peg).count(each => secret[each] == guess[each])

    exact += Int(color == guess[peg])
  }

  proof rules.exact_within_matched(secret, guess)
  matched = if secret.size < 256 { match_short(secret, guess) } else { match_long(secret, guess) }
  Reply { exact, misplaced: matched - exact }
}

// A peg is "matched" if it's exact or misplaced. Each color matches as many pegs as the smaller of
// its count in the guess and its count in the secret.
fn match_long(secret: [Color], guess: [Color]) -> Size {
  claim result == matched_pegs(secret, guess)
  claim never panics

  var counts = [(0, 0); 256]
  for peg, color in secret {
    invariant every each in 0..256 {
      counts[each].0 == pegs_of(secret[..peg], each) and counts[each].1 == 0
    }

    counts[color].0 += 1
  }

  for peg, color in guess {
    invariant every each in 0..256 {
      counts[each].0 == pegs_of(secret, each) and counts[each].1 == pegs_of(guess[..peg], each)
    }

    counts[color].1 += 1
  }

  proof unfold matched_pegs(secret, guess)
  proof rules.matched_within_size(secret, guess)
  prove counts.sum(((in_secret, in_guess)) => min(in_secret, in_guess))
    == matched_pegs(secret, guess)
  counts.sum(((in_secret, in_guess)) => min(in_secret, in_guess))
}

// The same where a count fits in a byte. That table is much quicker to clear.
inline fn match_short(secret: [Color], guess: [Color]) -> Size {
  proved require secret.size < 256

  claim result == matched_pegs(secret, guess)
  claim never panics

  var unmatched = [u8(0); 256], matched = 0
  for peg, color in secret {
    invariant every each in 0..256 { unmatched[each] == pegs_of(secret[..peg], each) }

    unmatched[color] += 1
  }

  proof rules.matched_within_size(guess[..0], secret)
  for peg, color in guess {
    invariant 0 <= matched <= peg and matched == matched_pegs(guess[..peg], secret)
    invariant every each in 0..256 {
      unmatched[each] == max(pegs_of(secret, each) - pegs_of(guess[..peg], each), 0)
    }

    proof rules.matched_with_peg(guess[..peg], color, secret)
    prove guess[..peg + 1] == guess[..peg] + [color]
    is_matched = unmatched[color] > 0
    unmatched[color] -= u8(is_matched)
    matched += Int(is_matched)
  }

  proof rules.matched_both_ways(secret, guess)
  matched
}

// The number of secrets that would give one reply.
pub data Group { reply: Reply, size: Size }

pub data ColorUse { color: Color, count: u8 }

// Each color of a guess once, with the number of pegs that have it.
pub type ColorUses { uses: [ColorUse; max_pegs], size: Size }

pub fn ColorUses.new(guess: [Color]) -> ColorUses {
  var counts = [u8(0); 256], uses = [ColorUse { color: 0, count: 0 }; max_pegs], size = 0
  for color in guess { counts[color] += 1 }
  for color in guess {
    // A color that has been listed has a count of 0, and its second entry is written over.
    count = replace(edit counts[color], 0)
    uses[size] = ColorUse { color, count }
    size += Int(count > 0)
  }

  ColorUses { uses, size }
}

pub inline fn ColorUses.list(self) -> [ColorUse] { @uses[..@size] }

// Whether a caller has to see every group, or may be spared some that `choose_group` wouldn't pick.
pub type Needed = every_group | largest_group

// Counts secrets by their exact and matched pegs.
pub type Tally { pub readonly pegs: PegCount, sizes: List<Size> }

pub fn Tally.new(pegs: PegCount) -> Tally {
  Tally { pegs, sizes: List.filled((pegs + 1) * (pegs + 1), 0) }
}

pub inline fn Tally.add(edit self, exact: Size, matched: Size, secrets: Size) {
  @sizes[exact * (@pegs + 1) + matched] += secrets
}

// Says whether the rest of a count can be skipped, because `choose_group` would pick a group with
// fewer exact pegs than `below` wherever the other secrets fell. Those groups have to be complete.
pub fn Tally.is_decided(self, below: Size, total: Size) -> Bool {
  complete = @sizes.first_items(below * (@pegs + 1))
  rival = @sizes[complete.size..].max() else 0
  rival + (total - @sizes.sum()) <= (complete.max() else 0)
}

// Returns a group for each reply that was counted, and has fewer exact pegs than `below`.
pub fn Tally.groups(self, below: Size) -> List<Group> {
  var groups = List<Group>()
  groups.reserve(@sizes.size)
  for exact in 0..min(below, @pegs + 1) {
    for misplaced, size in @sizes[exact * (@pegs + 1)..][exact..=@pegs] {
      // Which groups are empty is hard to predict, so they're dropped without a branch.
      groups.push(Group { reply: Reply { exact, misplaced }, size })
      groups.truncate(groups.size - Int(size == 0))
    }
  }

  groups
}

// Returns the largest group. A tie goes to the fewest exact pegs, and then the fewest misplaced.
pub fn choose_group(groups: [Group]) -> Group {
  require not groups.is_empty()

  claim groups.has(result)
  claim every group in groups { group.size <= result.size }
  claim every group in groups {
    if group.size == result.size {
      result.reply.exact < group.reply.exact
        or (result.reply.exact == group.reply.exact
          and result.reply.misplaced <= group.reply.misplaced)
    }
  }

  groups.min_by(group => (-group.size, group.reply.exact, group.reply.misplaced))
    else panic("there is at least one group")
}

// The host never gives up while it has another reply to give. Only the guess itself gets every peg
// exact, so the winning group has one secret.
pub proof fn never_concedes_early(groups: [Group], pegs: Int) {
  require every group in groups {
    if group.reply.exact == pegs { group.size == 1 }
  }

  require any group in groups { group.reply.exact < pegs and group.size > 0 }

  claim choose_group(groups).reply.exact != pegs
}
