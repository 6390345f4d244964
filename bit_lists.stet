// Visits the set bits of many masks, when most of them have only a few.
//
// A loop over each mask would end after a number of steps that the processor can't predict. So this
// takes one bit from every mask in each round, and drops those that are empty without a branch.

part proofs/bit_lists

import masks

// Masks, each with a tag that says what its bits stand for.
pub type BitLists<Tag: Plain> { pub readonly items: List<(u64, Tag)> }
  claim every item in @items { item.0 != 0 }

pub inline fn BitLists.new(room: Size) -> BitLists<Tag> {
  claim result.items.size == 0

  var items = List<(u64, Tag)>()
  items.reserve(room + 1)
  BitLists { items }
}

internal inline fn BitLists.of(take items: List<(u64, Tag)>) -> BitLists<Tag> {
  proved require every item in items { item.0 != 0 }

  claim identical(result.items, items)

  BitLists { items }
}

pub inline fn BitLists.add(edit self, bits: u64, tag: Tag) {
  claim identical(@items, if bits == 0 { old @items } else { old @items + [(bits, tag)] })

  @items.push((bits, tag))
  @items.truncate(@items.size - Int(bits == 0))
}

// The tags of the masks that have this bit.
pub spec fn tags_with<Tag: Exact>(items: [(u64, Tag)], bit: Int) -> [Tag] {
  items.filter(item => has_bit(item.0, bit)).map(item => item.1)
}

// Whether each set bit of each mask is visited once, and no other bit is.
pub spec fn visits_each<Tag: Exact>(visits: [(Tag, masks.Lane64)], items: [(u64, Tag)]) -> Bool {
  opaque
  every bit in 0..64 { is_permutation(tags_at(visits, bit), tags_with(items, bit)) }
}

// Returns each set bit with its mask's tag, in no particular order. It's a list, and not calls of a
// closure, so that a caller can prove its guards from what it knows of the bits.
pub inline fn BitLists.set_bits<Tag: Plain>(take self) -> List<(Tag, masks.Lane64)> {
  claim visits_each(result, @items)
  claim terminates

  spec all = @items
  var items = take @items, visits = List<(Tag, masks.Lane64)>()
  visits.reserve(2 * items.size)
  while not items.is_empty() {
    decreases weight(items)
    invariant is_split(all, visits, items)

    spec round = items
    var kept = 0
    for at in 0..items.size {
      invariant 0 <= kept <= at and items.size == round.size and identical(items[at..], round[at..])
      invariant is_split(all, visits, items[..kept] + round[at..])
      invariant weight(items[..kept]) + at <= weight(round[..at])

      (bits, tag) = items[at]
      spec before = items[..kept]
      prove identical(items[at], round[at])
        and identical(round[at..], [round[at]] + round[at + 1..])
      proof take_first_bit(all, visits, before, bits, tag, round[at + 1..])
      visits.push((tag, masks.first_set_bit(bits)))
      left = masks.clear_first_set_bit(bits)
      items[kept] = (left, tag)
      kept += Int(left != 0)
      prove identical(items[..kept], if left == 0 { before } else { before + [(left, tag)] })
    }

    items.truncate(kept)
  }

  proof all_visited(all, visits, items)
  visits
}
