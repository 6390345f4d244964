// Visits the set bits of many masks, when most of them have only a few.
//
// A loop over each mask would end after a number of steps that the processor can't predict. So this
// takes one bit from every mask in each round, and drops those that are empty without a branch.

import masks

// Masks, each with a tag that says what its bits stand for.
pub type BitLists<Tag: Plain> { items: List<(u64, Tag)> }

pub inline fn BitLists.new(room: Size) -> BitLists<Tag> {
  var items = List<(u64, Tag)>()
  items.reserve(room + 1)
  BitLists { items }
}

// The number of masks that aren't empty.
pub inline fn BitLists.size(self) -> Size { @items.size }

pub inline fn BitLists.add(edit self, bits: u64, tag: Tag) {
  @items.push((bits, tag))
  @items.truncate(@items.size - Int(bits == 0))
}

// Calls visit for each set bit, in no particular order, and leaves no masks.
pub inline fn BitLists.each_bit(edit self, visit: fn(Tag, masks.Lane64)) {
  while not @items.is_empty() {
    var kept = 0
    for at in 0..@items.size {
      (bits, tag) = @items[at]
      visit(tag, masks.first_set_bit(bits))
      left = masks.clear_first_set_bit(bits)
      @items[kept] = (left, tag)
      kept += Int(left != 0)
    }

    @items.truncate(kept)
  }
}
