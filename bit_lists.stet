// Visits the set bits of many masks, when most of them have only a few.
//
// A loop over each mask would end after a number of steps that the processor can't predict. So this
// takes one bit from every mask in each round, and drops those that are empty without a branch.

part proofs/bit_lists

import masks

// Masks, each with a tag that says what its bits stand for.
pub type BitLists<Tag: Plain> { pub readonly items: List<(u64, Tag)> }
  claim every item in @items { item.0 != 0 }

pub inline fn BitLists.new(room: Size) -> BitLists<Tag> {
  claim result.items.size == 0

  var items = List<(u64, Tag)>()
  items.reserve(room + 1)
  BitLists { items }
}

internal inline fn BitLists.of(take items: List<(u64, Tag)>) -> BitLists<Tag> {
  proved require every item in items { item.0 != 0 }

  claim identical(result.items, items)

  BitLists { items }
}

// The number of masks that aren't empty.
pub inline fn BitLists.size(self) -> Size { @items.size }

pub inline fn BitLists.add(edit self, bits: u64, tag: Tag) {
  claim identical(@items, if bits == 0 { old @items } else { old @items + [(bits, tag)] })

  @items.push((bits, tag))
  @items.truncate(@items.size - Int(bits == 0))
}

// The tags of the masks that have this bit.
pub spec fn tags_with<Tag: Exact>(items: [(u64, Tag)], bit: Int) -> [Tag] {
  items.filter(item => has_bit(item.0, bit)).map(item => item.1)
}

pub spec fn has_set_bit<Tag: Exact>(items: [(u64, Tag)], tag: Tag, bit: Int) -> Bool {
  any item in items { identical(item.1, tag) and has_bit(item.0, bit) }
}

// Whether each set bit of each mask is visited once, and no other bit is.
pub spec fn visits_each<Tag: Exact>(visits: [(Tag, masks.Lane64)], items: [(u64, Tag)]) -> Bool {
  opaque
  every bit in 0..64 { is_permutation(tags_at(visits, bit), tags_with(items, bit)) }
}

// Each call of make goes through this, since a claim can't say that a closure's call returns.
inline fn made_from<Tag: Plain, Made: Plain>(
  visit: (Tag, masks.Lane64),
  make: fn(Tag, masks.Lane64) -> Made,
) -> Made {
  make(visit.0, visit.1)
}

// Adds a value to a list for each set bit, in no particular order. For proofs, it returns the tag
// and the bit that each one was made from.
pub inline fn BitLists.map_bits<Tag: Plain, Made: Plain>(
  take self,
  edit out: List<Made>,
  make: fn(Tag, masks.Lane64) -> Made,
) -> ProofOnly<List<(Tag, masks.Lane64)>> {
  claim visits_each(result, @items)
  claim out.size == old out.size + result.size and identical(out[..old out.size], old out)
  claim every visit in result { made_from(visit, make) returns _ }
  claim every at, visit in result { identical(out[old out.size + at], made_from(visit, make)) }

  claim terminates

  spec all = @items
  var items = take @items
  spec var visits = List<(Tag, masks.Lane64)>()
  while not items.is_empty() {
    decreases weight(items)
    invariant is_split(all, visits, items)
    invariant out.size == old out.size + visits.size and identical(out[..old out.size], old out)
    invariant every visit in visits { made_from(visit, make) returns _ }
    invariant every at, visit in visits {
      identical(out[old out.size + at], made_from(visit, make))
    }

    spec round = items
    var kept = 0
    for at in 0..items.size {
      invariant 0 <= kept <= at and items.size == round.size and identical(items[at..], round[at..])
      invariant is_split(all, visits, items[..kept] + round[at..])
      invariant weight(items[..kept]) + at <= weight(round[..at])
      invariant out.size == old out.size + visits.size and identical(out[..old out.size], old out)
      invariant every visit in visits { made_from(visit, make) returns _ }
      invariant every done, visit in visits {
        identical(out[old out.size + done], made_from(visit, make))
      }

      (bits, tag) = items[at]
      spec before = items[..kept]
      prove identical(items[at], round[at])
        and identical(round[at..], [round[at]] + round[at + 1..])
      proof take_first_bit(all, visits, before, bits, tag, round[at + 1..])
      prove has_bit(bits, masks.first_set_bit(bits))
        and has_set_bit(all, tag, masks.first_set_bit(bits))
      out.push(made_from((tag, masks.first_set_bit(bits)), make))
      spec visits = visits + [(tag, masks.first_set_bit(bits))]
      left = masks.clear_first_set_bit(bits)
      items[kept] = (left, tag)
      kept += Int(left != 0)
      prove identical(items[..kept], if left == 0 { before } else { before + [(left, tag)] })
    }

    items.truncate(kept)
  }

  proof all_visited(all, visits, items)
  proof_only(visits)
}
