// Lemmas about sums and counts, which know nothing of the game.

// Counting the items of each key counts every item once.
pub proof fn count_by_key<T: Exact>(items: [T], key: fn(T) -> Int, keys: Int) {
  require every item in items { 0 <= key(item) < keys }

  claim range_list(0, keys).sum(each => items.count(item => key(item) == each)) == items.size

  if items.last() is some(last) {
    start = items[..items.size - 1]
    count_by_key(start, key, keys)
    sum_differs_at(
      range_list(0, keys),
      key(last),
      each => items.count(item => key(item) == each),
      each => start.count(item => key(item) == each),
    )
  }
}

// If no term is negative, none is more than the sum.
pub proof fn term_within_sum(count: Int, at: Int, term: fn(Int) -> Int) {
  require 0 <= at < count, every i in 0..count { term(i) >= 0 }

  claim term(at) <= range_list(0, count).sum(term)
}

// The rows of a flat table don't overlap.
pub proof fn table_index(row: Int, column: Int, width: Int, rows: Int) {
  require 0 <= row < rows, 0 <= column < width

  claim 0 <= row * width + column < rows * width
  claim (row * width + column) / width == row and (row * width + column) % width == column
}

// If no item is over its limit, none falls short of it by more than they all do.
pub proof fn gap_within_sum(items: [Size], limit: fn(Int) -> Int, at: Int) {
  require 0 <= at < items.size, every i in 0..items.size { items[i] <= limit(i) }

  claim limit(at) - items[at] <= range_list(0, items.size).sum(limit) - items.sum()

  prove every n in 0..=items.size {
    range_list(0, n).sum(limit) - items[..n].sum() >= if at < n { limit(at) - items[at] } else { 0 }
  }
}

pub proof fn divide_twice(number: Int, first: Int, second: Int) {
  require number >= 0, first >= 1, second >= 1

  claim first * second >= 1 and number / first / second == number / (first * second)

  scaling_keeps_order(number / first % second, second, first)
  division_is_unique(
    number,
    first * second,
    number / first / second,
    number / first % second * first + number % first,
  )
}

// Where a term depends only on an item's key, the items can be counted a key at a time.
pub proof fn sum_by_key<T: Exact>(
  items: [T],
  is_kept: fn(T) -> Bool,
  key: fn(T) -> Int,
  keys: Int,
  term: fn(Int) -> Int,
) {
  require every item in items { 0 <= key(item) < keys }

  claim items.sum(item => if is_kept(item) { term(key(item)) } else { 0 })
    == range_list(0, keys)
      .sum(each => items.count(item => is_kept(item) and key(item) == each) * term(each))

  if items.last() is some(last) {
    start = items[..items.size - 1]
    sum_by_key(start, is_kept, key, keys, term)
    sum_differs_at(
      range_list(0, keys),
      key(last),
      each => items.count(item => is_kept(item) and key(item) == each) * term(each),
      each => start.count(item => is_kept(item) and key(item) == each) * term(each),
    )
  }
}

pub proof fn sum_by_rows(rows: Int, width: Int, term: fn(Int) -> Int) {
  require rows >= 0, width >= 0
  decreases rows

  claim range_list(0, rows * width).sum(term) == range_list(0, rows)
    .sum(row => range_list(0, width).sum(column => term(row * width + column)))

  if rows > 0 {
    sum_by_rows(rows - 1, width, term)
    sum_of_more((rows - 1) * width, width, term)
  }
}

pub proof fn sum_of_more(count: Int, more: Int, term: fn(Int) -> Int) {
  require count >= 0, more >= 0
  decreases more

  claim range_list(0, count + more).sum(term)
    == range_list(0, count).sum(term) + range_list(0, more).sum(i => term(count + i))

  if more > 0 { sum_of_more(count, more - 1, term) }
}

proof fn sum_of_next(count: Int, term: fn(Int) -> Int) {
  require count >= 0

  claim range_list(0, count + 1).sum(term) == range_list(0, count).sum(term) + term(count)
}

pub proof fn sum_of_four(term: fn(Int) -> Int) {
  claim range_list(0, 4).sum(term) == term(0) + term(1) + term(2) + term(3)

  sum_of_next(0, term)
  sum_of_next(1, term)
  sum_of_next(2, term)
  sum_of_next(3, term)
}

pub proof fn sum_by_digits(
  count: Int,
  ones: fn(Int) -> Bool,
  twos: fn(Int) -> Bool,
  fours: fn(Int) -> Bool,
  term: fn(Int) -> Int,
) {
  require every i in 0..count {
    term(i) == Int(ones(i)) + 2 * Int(twos(i)) + 4 * Int(fours(i))
  }

  claim range_list(0, count).sum(term)
    == range_list(0, count).count(ones)
      + 2 * range_list(0, count).count(twos)
      + 4 * range_list(0, count).count(fours)
}

pub proof fn ones_are_bits(word: u64) {
  claim word.count_ones() == range_list(0, 64).count(bit => has_bit(word, bit))
}

proof fn ones_of_byte(bits: u8) {
  claim bits.count_ones() == range_list(0, 8).sum(bit => Int(has_bit(bits, bit)))

  sum_of_more(4, 4, bit => Int(has_bit(bits, bit)))
  sum_of_four(bit => Int(has_bit(bits, bit)))
  sum_of_four(bit => Int(has_bit(bits, 4 + bit)))
}

// If each set bit of a byte stands for one item, there are as many of those items as set bits.
pub proof fn count_by_bits<T: Exact>(
  items: [T],
  is_kept: fn(T) -> Bool,
  bit_of: fn(T) -> Int,
  bits: u8,
  is_counted: fn(T) -> Bool,
) {
  require every item in items { 0 <= bit_of(item) < 8 }
  require every item in items {
    is_counted(item) == (is_kept(item) and has_bit(bits, bit_of(item)))
  }

  require every bit in 0..8 {
    if has_bit(bits, bit) {
      items.count(item => is_kept(item) and bit_of(item) == bit) == 1
    }
  }

  claim items.count(is_counted) == bits.count_ones()

  count_as_sum(items, is_counted, item => if is_kept(item) {
    Int(has_bit(bits, bit_of(item)))
  } else {
    0
  })

  sum_by_key(items, is_kept, bit_of, 8, bit => Int(has_bit(bits, bit)))
  sum_same(
    range_list(0, 8),
    bit => items.count(item => is_kept(item) and bit_of(item) == bit) * Int(has_bit(bits, bit)),
    bit => Int(has_bit(bits, bit)),
  )
  ones_of_byte(bits)
}

pub proof fn filter_twice<T: Exact>(
  items: [T],
  first: fn(T) -> Bool,
  second: fn(T) -> Bool,
  both: fn(T) -> Bool,
) {
  require every item in items { both(item) == (first(item) and second(item)) }

  claim identical(items.filter(both), items.filter(first).filter(second))
}

pub proof fn sum_of_two(
  count: Int,
  first: fn(Int) -> Int,
  second: fn(Int) -> Int,
  both: fn(Int) -> Int,
) {
  require every i in 0..count { both(i) == first(i) + second(i) }
  decreases count

  claim range_list(0, count).sum(both)
    == range_list(0, count).sum(first) + range_list(0, count).sum(second)

  if count > 0 { sum_of_two(count - 1, first, second, both) }
}

pub proof fn count_as_sum<T: Exact>(items: [T], is_counted: fn(T) -> Bool, term: fn(T) -> Int) {
  require every item in items { term(item) == Int(is_counted(item)) }

  claim items.count(is_counted) == items.sum(term)
}

pub proof fn count_of_either<T: Exact>(
  items: [T],
  first: fn(T) -> Bool,
  second: fn(T) -> Bool,
  either: fn(T) -> Bool,
) {
  require every item in items { Int(either(item)) == Int(first(item)) + Int(second(item)) }

  claim items.count(either) == items.count(first) + items.count(second)
}

pub proof fn sum_of_multiples(
  count: Int,
  a: Int,
  first: fn(Int) -> Int,
  b: Int,
  second: fn(Int) -> Int,
  both: fn(Int) -> Int,
) {
  require every i in 0..count { both(i) == a * first(i) + b * second(i) }
  decreases count

  claim range_list(0, count).sum(both)
    == a * range_list(0, count).sum(first) + b * range_list(0, count).sum(second)

  if count > 0 { sum_of_multiples(count - 1, a, first, b, second, both) }
}

pub proof fn count_side_by_side<A: Exact, B: Exact>(
  a: [A],
  in_a: fn(A) -> Bool,
  b: [B],
  in_b: fn(B) -> Bool,
) {
  require a.size == b.size, every i in 0..a.size { in_a(a[i]) == in_b(b[i]) }

  claim a.count(in_a) == b.count(in_b)

  if a.size > 0 {
    count_side_by_side(a[..a.size - 1], in_a, b[..b.size - 1], in_b)
  }
}

pub proof fn sum_of_both<T: Exact>(
  items: [T],
  first: fn(T) -> Int,
  second: fn(T) -> Int,
  both: fn(T) -> Int,
) {
  require every item in items { both(item) == first(item) + second(item) }

  claim items.sum(both) == items.sum(first) + items.sum(second)

  if items.size > 0 { sum_of_both(items[..items.size - 1], first, second, both) }
}

// Terms that are 0 on either side of a window can be left out.
pub proof fn sum_of_window(count: Int, start: Int, width: Int, term: fn(Int) -> Int) {
  require 0 <= start, 0 <= width, start + width <= count
  require every i in 0..count { start <= i < start + width or term(i) == 0 }

  claim range_list(0, count).sum(term) == range_list(0, width).sum(i => term(start + i))

  sum_of_more(start, width, term)
  sum_bounds(range_list(0, start), term, 0, 0)
  prove every end in start + width..=count {
    range_list(0, end).sum(term) == range_list(0, start + width).sum(term)
  }
}

pub proof fn sum_grows(fewer: Int, count: Int, term: fn(Int) -> Int) {
  require fewer <= count, every i in 0..count { term(i) >= 0 }
  decreases count - fewer

  claim range_list(0, fewer).sum(term) <= range_list(0, count).sum(term)

  if fewer < count { sum_grows(fewer, count - 1, term) }
}

pub proof fn count_of_start<T: Exact>(items: [T], is_counted: fn(T) -> Bool, count: Int) {
  require 0 <= count <= items.size, every i, item in items { is_counted(item) == (i < count) }

  claim items.count(is_counted) == count

  if items.size > 0 {
    count_of_start(items[..items.size - 1], is_counted, min(count, items.size - 1))
  }
}
