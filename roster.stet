// A set of secrets that's small enough to list, each packed into one number.
//
// A guess is scored against eight secrets at a time, with a secret in each lane of a vector.

part proofs/roster

import sorted/numbers

import ./board { Board, Color, offer }
import ./codes as code_lists
import ./color_uses { ColorUse, ColorUses, lists_colors, matched_by_uses, use_is_in_guess }
import ./groups { Group, is_split, leads_to_best }
import ./packing { Packing, packs_any_code }
import ./policy { Policy, choice_is_plain, has_a_choice }
import ./proofs/sums
import ./reply { Reply }
import ./rules { exact_pegs, gives, group_size, matched_pegs, pegs_of }
import ./tally { Tally, decided_tally_leads_to_best, full_tally_is_split }

pub const lanes = 8

// A roster of at most this many secrets keeps its room as it narrows, which saves an allocation.
const few_secrets = 1024

pub type Roster {
  pub readonly packing: Packing,
  codes: List<u64>,  // The secrets in dictionary order, and then filler up to a whole vector.
  pub readonly size: Size,
}
  claim @codes.size % lanes == 0 and @size <= @codes.size
  claim every packed in @codes { @packing.is_packed(packed) }

// The secrets that a roster stands for.
pub spec fn Roster.members(self) -> [List<Color>] {
  @codes[..@size].map(packed => @packing.unpacked(packed))
}

// The codes can be in any order.
internal fn Roster.new(packing: Packing, take codes: List<u64>) -> Roster {
  proved require every packed in codes { packing.is_packed(packed) }

  claim identical(result.packing, packing) and result.size == codes.size
  claim every secrets: List<List<Color>> {
    if is_rising(secrets, packing)
        and is_permutation(codes.map(packed => packing.unpacked(packed)), secrets) {
      result.members() == secrets
    }
  }

  claim never panics
  claim terminates

  spec listed = codes
  numbers.sort_u64s(edit codes)
  prove every secrets: List<List<Color>> {
    if is_rising(secrets, packing)
        and is_permutation(listed.map(packed => packing.unpacked(packed)), secrets) {
      codes.map(packed => packing.unpacked(packed)) == secrets
    }
  } by {
    if is_rising(secrets, packing)
        and is_permutation(listed.map(packed => packing.unpacked(packed)), secrets) {
      sorts_secrets(packing, listed, codes, secrets)
    }
  }

  Roster.of_sorted(packing, codes)
}

fn Roster.of_sorted(packing: Packing, take codes: List<u64>) -> Roster {
  proved require every packed in codes { packing.is_packed(packed) }

  claim identical(result.packing, packing) and result.secrets() == codes

  proof zero_is_packed(packing)
  size = codes.size
  codes.grow_to(size.round_up(lanes), 0)
  Roster { packing, codes, size }
}

pub fn Roster.all(board: Board) -> Roster {
  spec all = code_lists.all_codes(board.pegs, board.colors)

  claim result.packing.pegs == board.pegs and result.packing.colors == board.colors
  claim result.members() == all
  claim never panics
  claim terminates

  packing = Packing.new(board)
  var codes = List<u64>()
  codes.reserve(board.code_count.round_up(lanes))
  board.each_code(code => {
    invariant every at, packed in codes {
      packing.is_packed(packed) and all.get(at) == packing.unpacked(packed)
    }

    proof packs_any_code(packing, code)

    // allow(slow-guard): a code has at most 32 pegs.
    codes.push(packing.pack(code))
  })

  Roster.of_sorted(packing, codes)
}

// Returns the packed secrets, in dictionary order.
pub fn Roster.secrets(self) -> [u64] { @codes[..@size] }

// Returns the secret at this position in dictionary order.
pub fn Roster.at(self, index: Size) -> List<Color> {
  require index < @size

  claim result == @members()[index]
  claim never panics
  claim terminates

  var secret = List.filled(@packing.pegs, Color(0))
  @packing.unpack(@secrets()[index], edit secret)
  secret
}

// Calls visit with each secret in dictionary order, and stops if it fails.
pub fn Roster.each<E>(self, visit: fn([Color]) fails E) fails E {
  claim before offer(code, _) { @members().get(offer.calls.size) == code } except [visit]
  claim if succeeds { offer.calls.size == @members().size } except [visit]

  var secret = List.filled(@packing.pegs, Color(0))
  for at, packed in @secrets() {
    invariant offer.calls.size == at and secret.size == @packing.pegs

    @packing.unpack(packed, edit secret)
    offer(secret, visit)
  }
}

// Groups the secrets by their replies to the guess.
internal fn Roster.split(self, guess: [Color]) -> List<Group> {
  proved require @size > 0
  proved require code_lists.is_code(guess, @packing.pegs, @packing.colors)

  claim is_split(result, @members(), guess)
  claim never panics
  claim terminates

  @groups(@score_all(guess), proof_only(guess))
}

inline fn Roster.groups(self, scores: [u16], guess: ProofOnly<List<Color>>) -> List<Group> {
  proved require @size > 0 and guess.size == @packing.pegs and scores.size == @codes.size
  proved require every at, score in scores {
    score == score_of(@packing.unpacked(@codes[at]), guess)
  }

  spec secrets = @members()

  claim leads_to_best(result, secrets, guess) and is_split(result, secrets, guess)
  claim never panics
  claim terminates

  var tally = Tally.new(@packing.pegs)
  for at, score in scores[..@size] {
    invariant has_counted(tally, secrets[..at], guess)

    proof score_has_both(secrets[at], guess, score)
    tally.add(Int(score >> 8), Int(score & 0xff), 1)
  }

  groups = tally.groups(@packing.pegs + 1)
  proof decided_tally_leads_to_best(tally, @packing.pegs + 1, groups, secrets, guess)
  proof full_tally_is_split(tally, @packing.pegs + 1, groups, secrets, guess)
  groups
}

// Groups the secrets by their replies to the guess, and keeps the group that's chosen.
internal fn Roster.narrow(
  edit self,
  guess: [Color],
  policy: Policy,
  choose: fn([Group], Policy, Int) -> Group,
) -> Reply {
  proved require @size > 0
  proved require code_lists.is_code(guess, @packing.pegs, @packing.colors)
  proved require @members().count(secret => secret == guess) <= 1

  spec secrets = (old self).members()

  claim identical(@packing, old @packing)
  claim policy.gives(secrets, guess, result) and @size > 0
  claim @members() == secrets.filter(secret => gives(secret, guess, result.exact, result.misplaced))
  claim never panics
  claim terminates

  scores = @score_all(guess)
  groups = @groups(scores, proof_only(guess))
  proof has_a_choice(policy, groups, secrets, guess)
  chosen = choose(groups, policy, guess.size)
  proof choice_is_plain(policy, groups, secrets, guess, chosen)
  reply = chosen.reply
  proof rules.group_is_possible(secrets, guess, reply.exact, reply.misplaced)

  wanted = (reply.exact << 8) | (reply.exact + reply.misplaced)
  prove wanted == reply.exact * 256 + reply.exact + reply.misplaced
  var kept = 0
  for i, score in scores[..@size] {
    invariant 0 <= kept <= i and @codes.size == old @codes.size and @codes[i..] == (old @codes)[i..]
    invariant every packed in @codes { @packing.is_packed(packed) }
    invariant @codes[..kept].map(packed => @packing.unpacked(packed))
      == secrets[..i].filter(secret => gives(secret, guess, reply.exact, reply.misplaced))

    prove (score == wanted) == gives(secrets[i], guess, reply.exact, reply.misplaced) by {
      rules.exact_within_matched(secrets[i], guess)
    }

    spec before = @codes[..kept]
    @codes[kept] = @codes[i]
    kept += Int(score == wanted)
    prove @codes[..kept] == if score == wanted { before + [(old @codes)[i]] } else { before }
  }

  @codes.truncate(kept.round_up(lanes))
  if @size > few_secrets { @codes.shrink_to_fit() }
  @size = kept
  reply
}

// Returns a score for each code, with its exact pegs in the high byte and its matched in the low.
simd fn Roster.score_all(self, guess: [Color]) -> List<u16> {
  proved require code_lists.is_code(guess, @packing.pegs, @packing.colors)

  claim guess.size == @packing.pegs and result.size == @codes.size
  claim every at, score in result { score == score_of(@packing.unpacked(@codes[at]), guess) }
  claim never panics

  packing = copy @packing

  // allow(slow-guard): a guess has at most 32 pegs.
  packed_guess = packing.pack(guess)
  proof packs_any_code(packing, guess)
  uses = ColorUses.new(guess)
  var scores = List.filled(@codes.size, u16(0))
  for at in 0..@codes.size by lanes {
    invariant at % lanes == 0 and scores.size == @codes.size
    invariant every done in 0..at {
      scores[done] == score_of(packing.unpacked(@codes[done]), guess)
    }

    score = score_lanes(packing, @codes[at..][..lanes], packed_guess, uses.list())
    prove every k in 0..lanes { 0 <= score[k] < 1 << 16 } by {
      rules.exact_within_matched(packing.unpacked(@codes[at + k]), guess)
    }

    edit out = scores[at..][..lanes]
    for k in 0..lanes { out[k] = u16(score[k]) }
  }

  scores
}

inline fn score_lanes(
  packing: Packing,
  codes: [u64],
  guess: u64,
  uses: [ColorUse],
) -> [Int; lanes] {
  require codes.size == lanes

  proved require packing.is_packed(guess) and every packed in codes { packing.is_packed(packed) }
  proved require lists_colors(uses, packing.unpacked(guess))

  claim every k in 0..lanes {
    result[k] == score_of(packing.unpacked(codes[k]), packing.unpacked(guess))
  } by {
    matched_by_uses(uses, packing.unpacked(guess), packing.unpacked(codes[k]))
  }

  var score = [0; lanes]
  for k in 0..lanes {
    score[k] = (packing.pegs - packing.count_unequal(codes[k], guess)) * 256
  }

  for at, use in uses {
    invariant every k in 0..lanes {
      score[k]
        == exact_pegs(packing.unpacked(codes[k]), packing.unpacked(guess)) * 256
          + matched_so_far(packing.unpacked(codes[k]), uses[..at])
    }

    all_alike = packing.all_of(use.color)
    proof use_is_in_guess(uses, packing.unpacked(guess), at)
    proof packs_any_code(packing, repeated_byte(use.color, packing.pegs))
    prove every k in 0..lanes {
      exact_pegs(packing.unpacked(codes[k]), packing.unpacked(all_alike))
        == pegs_of(packing.unpacked(codes[k]), use.color)
    } by {
      exact_against_color(packing.unpacked(codes[k]), use.color)
    }

    for k in 0..lanes {
      score[k] += min(packing.pegs - packing.count_unequal(codes[k], all_alike), Int(use.count))
    }
  }

  score
}
