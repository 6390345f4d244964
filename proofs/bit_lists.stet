// Why each bit is visited once.

part of bit_lists

spec fn tags_at<Tag: Exact>(visits: [(Tag, masks.Lane64)], bit: Int) -> [Tag] {
  visits.filter(visit => visit.1 == bit).map(visit => visit.0)
}

spec fn weight<Tag: Exact>(items: [(u64, Tag)]) -> Int { items.sum(item => item.0) }

// Whether each bit has either been visited, or is in one of the masks that are left.
spec fn is_split<Tag: Exact>(
  all: [(u64, Tag)],
  visits: [(Tag, masks.Lane64)],
  left: [(u64, Tag)],
) -> Bool {
  (every item in left { item.0 != 0 }) and every bit in 0..64 {
    is_permutation(tags_at(visits, bit) + tags_with(left, bit), tags_with(all, bit))
  }
}

proof fn take_first_bit<Tag: Exact>(
  all: [(u64, Tag)],
  visits: [(Tag, masks.Lane64)],
  before: [(u64, Tag)],
  bits: u64,
  tag: Tag,
  after: [(u64, Tag)],
) {
  require is_split(all, visits, before + ([(bits, tag)] + after))

  spec (first, left) = (masks.first_set_bit(bits), masks.clear_first_set_bit(bits))
  spec kept = if left == 0 { before } else { before + [(left, tag)] }

  claim bits != 0 and is_split(all, visits + [(tag, first)], kept + after)

  prove (before + ([(bits, tag)] + after))[before.size].0 == bits
  prove every item in kept + after { item.0 != 0 }
  prove every bit in 0..64 {
    is_permutation(
      tags_at(visits + [(tag, first)], bit) + tags_with(kept + after, bit),
      tags_with(all, bit),
    )
  } by {
    (seen, earlier, later) = (tags_at(visits, bit), tags_with(before, bit), tags_with(after, bit))
    prove identical(
      tags_with(before + ([(bits, tag)] + after), bit),
      earlier + (if has_bit(bits, bit) { [tag] } else { [] }) + later,
    )
    prove identical(
      tags_with(kept + after, bit),
      earlier + (if has_bit(left, bit) { [tag] } else { [] }) + later,
    )
    prove identical(
      tags_at(visits + [(tag, first)], bit),
      seen + if bit == first { [tag] } else { [] },
    )
  }
}

proof fn all_visited<Tag: Exact>(
  all: [(u64, Tag)],
  visits: [(Tag, masks.Lane64)],
  left: [(u64, Tag)],
) {
  require is_split(all, visits, left), left.size == 0

  claim visits_each(visits, all)

  unfold visits_each(visits, all)
}

// The visits to one bit can be counted among the masks.
pub proof fn count_visits<Tag: Exact>(
  visits: [(Tag, masks.Lane64)],
  items: [(u64, Tag)],
  bit: Int,
  test: fn(Tag) -> Bool,
) {
  require visits_each(visits, items), 0 <= bit < 64

  claim visits.count(visit => visit.1 == bit and test(visit.0))
    == items.count(item => has_bit(item.0, bit) and test(item.1))

  unfold visits_each(visits, items)
  permutation_sum(tags_at(visits, bit), tags_with(items, bit), tag => Int(test(tag)))
  count_tags_at(visits, bit, test)
  count_tags_with(items, bit, test)
}

proof fn count_tags_at<Tag: Exact>(visits: [(Tag, masks.Lane64)], bit: Int, test: fn(Tag) -> Bool) {
  claim visits.count(visit => visit.1 == bit and test(visit.0))
    == tags_at(visits, bit).sum(tag => Int(test(tag)))

  if visits.size > 0 { count_tags_at(visits[..visits.size - 1], bit, test) }
}

proof fn count_tags_with<Tag: Exact>(items: [(u64, Tag)], bit: Int, test: fn(Tag) -> Bool) {
  claim items.count(item => has_bit(item.0, bit) and test(item.1))
    == tags_with(items, bit).sum(tag => Int(test(tag)))

  if items.size > 0 { count_tags_with(items[..items.size - 1], bit, test) }
}

// What's true of each set bit is true of each visit.
pub proof fn visits_are_set<Tag: Exact>(
  visits: [(Tag, masks.Lane64)],
  items: [(u64, Tag)],
  test: fn(Tag, Int) -> Bool,
) {
  require visits_each(visits, items)
  require every item in items {
    every bit in 0..64 {
      if has_bit(item.0, bit) { test(item.1, bit) }
    }
  }

  claim every visit in visits { test(visit.0, visit.1) } by {
    bit = Int(visit.1)
    count_visits(visits, items, bit, tag => not test(tag, bit))
    count_range(visits, each => each.1 == bit and not test(each.0, bit))
    count_range(items, item => has_bit(item.0, bit) and not test(item.1, bit))
  }
}
