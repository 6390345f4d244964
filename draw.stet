// How a varied host draws its reply. Saved rounds depend on every detail of this, and README.md
// gives it in full, so it uses no library's generator.

import ./reply { Group }

pub type Strictness = Int where 0 <= it <= 100

// What makes a round varied.
pub data Variation { seed: u64, strictness: Strictness }

pub data StrictnessError { found: Int }

StrictnessError is Shown {
  fn text(self) -> Text { "a round's strictness is 0 to 100, not {@found}" }
}

// All that one turn's reply depends on, besides the groups.
pub data Draw { strictness: Strictness, number: u64 }

// Returns the draw for the guess that follows this many accepted ones. The seed is mixed first, so
// that no simple step between two seeds gives the same numbers a turn apart.
pub fn Draw.new(variation: Variation, turns: Size) -> Draw {
  step: u64 = 0x9e37_79b9_7f4a_7c15
  number = mix(mix(variation.seed) +% step *% u64(turns + 1))
  Draw { strictness: variation.strictness, number }
}

// SplitMix64's mixer.
fn mix(bits: u64) -> u64 {
  first = (bits ^ (bits >> 30)) *% 0xbf58_476d_1ce4_e5b9
  second = (first ^ (first >> 27)) *% 0x94d0_49bb_1331_11eb
  second ^ (second >> 31)
}

// Lays the allowed groups end to end, and returns the one that the number falls in. The groups have
// to be all of a guess's, in the order of their replies.
internal fn Draw.choose(self, groups: [Group], pegs: Int) -> Group {
  largest = reply.choose_group(groups).size
  allowed = groups.filter(group => {
    100 * group.size >= @strictness * largest and (group.reply.exact != pegs or groups.size == 1)
  })

  var total = 0
  for group in allowed { total += group.size }

  var place = Int(@number % u64(total))
  for group in allowed {
    if place < group.size { return group }
    place -= group.size
  }

  panic("the place is below the total")
}
