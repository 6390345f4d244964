// How a varied host draws its reply. Saved rounds depend on every detail of this, and README.md
// gives it in full, so it uses no library's generator.

import ./groups { Group, choose_group }

pub type Strictness = Int where 0 <= it <= 100

// What makes a round varied.
pub data Variation { seed: u64, strictness: Strictness }

pub data StrictnessError { found: Int }

StrictnessError is Shown {
  fn text(self) -> Text { "a round's strictness is 0 to 100, not {@found}" }
}

// All that one turn's reply depends on, besides the groups.
pub data Draw { strictness: Strictness, number: u64 }

// Returns the draw for the guess that follows this many accepted ones. The seed is mixed first, so
// that no simple step between two seeds gives the same numbers a turn apart.
pub fn Draw.new(variation: Variation, turns: Size) -> Draw {
  step: u64 = 0x9e37_79b9_7f4a_7c15
  number = mix(mix(variation.seed) +% step *% u64(turns + 1))
  Draw { strictness: variation.strictness, number }
}

// SplitMix64's mixer.
fn mix(bits: u64) -> u64 {
  first = (bits ^ (bits >> 30)) *% 0xbf58_476d_1ce4_e5b9
  second = (first ^ (first >> 27)) *% 0x94d0_49bb_1331_11eb
  second ^ (second >> 31)
}

// Whether a group may be drawn, on a board with this many pegs.
pub spec fn Draw.allows(self, groups: [Group], pegs: Int, group: Group) -> Bool {
  (group.reply.exact != pegs or groups.size == 1)
    and every other in groups { 100 * group.size >= @strictness * other.size }
}

// The secrets in the allowed groups among the first few.
pub spec fn Draw.places(self, groups: [Group], pegs: Int, count: Int) -> Int {
  groups.first_items(max(count, 0))
    .sum(group => if @allows(groups, pegs, group) { group.size } else { 0 })
}

pub spec fn Draw.can_choose(self, groups: [Group], pegs: Int) -> Bool {
  groups.size > 0 and 0 < @places(groups, pegs, groups.size) <= 1 << 56
}

// Whether the number falls in the group at this position.
pub spec fn Draw.falls_in(self, groups: [Group], pegs: Int, at: Int) -> Bool {
  total = @places(groups, pegs, groups.size)
  total > 0 and @places(groups, pegs, at) <= @number % total < @places(groups, pegs, at + 1)
}

// Lays the allowed groups end to end, and returns the one that the number falls in. The groups have
// to be all of a guess's, in the order of their replies.
internal fn Draw.choose(self, groups: [Group], pegs: Int) -> Group {
  proved require @can_choose(groups, pegs)

  claim any at, group in groups { group == result and @falls_in(groups, pegs, at) }
  claim never panics
  claim terminates

  largest = choose_group(groups).size
  weights = groups.map(group => {
    is_large = 100 * group.size >= @strictness * largest
    if is_large and (group.reply.exact != pegs or groups.size == 1) { group.size } else { 0 }
  })

  prove every at, group in groups {
    weights[at] == if @allows(groups, pegs, group) { group.size } else { 0 }
  }

  prove every count in 0..=groups.size { weights[..count].sum() == @places(groups, pegs, count) }
  groups[weighted_index(weights, @number)]
}

fn weighted_index(weights: [Size], number: u64) -> Size {
  proved require 0 < weights.sum() <= 1 << 56

  claim result < weights.size
  claim weights[..result].sum() <= number % weights.sum() < weights[..result + 1].sum()
  claim never panics
  claim terminates

  // This isn't `sum`, whose guard a program that says `must not panic` can't rule out.
  var total = 0
  for at, weight in weights {
    invariant total == weights[..at].sum()

    total += weight
  }

  var place = Int(number % u64(total))
  for at, weight in weights {
    invariant 0 <= place and place + weights[..at].sum() == number % total

    if place < weight { return at }
    place -= weight
  }

  panic("the place is below the total")
}
