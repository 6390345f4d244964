// Why a head's rest and a tail's matches of it add up to a secret's matched pegs.

part of matches

// The number of rests, which is also what the next color's digit would be worth.
spec fn rest_count(uses: [ColorUse]) -> Int {
  claim result >= 1

  last = uses.last() else return 1
  rest_count(uses[..uses.size - 1]) * (last.count + 1)
}

spec fn left_by(head: [Color], use: ColorUse) -> Int {
  use.count - min(pegs_of(head, use.color), use.count)
}

spec fn rest_number(uses: [ColorUse], head: [Color]) -> Int {
  last = uses.last() else return 0
  start = uses[..uses.size - 1]
  rest_number(start, head) + left_by(head, last) * rest_count(start)
}

// The pegs of a rest that a code matches.
spec fn rest_matches(uses: [ColorUse], rest: Int, code: [Color]) -> Int {
  last = uses.last() else return 0
  start = uses[..uses.size - 1]
  rest_matches(start, rest % rest_count(start), code)
    + min(rest / rest_count(start), pegs_of(code, last.color))
}

spec fn rest_size(uses: [ColorUse], rest: Int) -> Int {
  if uses.size == 0 { return 0 }
  start = uses[..uses.size - 1]
  rest_size(start, rest % rest_count(start)) + rest / rest_count(start)
}

proof fn rest_of_head(uses: [ColorUse], head: [Color], tail: [Color]) {
  claim 0 <= rest_number(uses, head) < rest_count(uses)
  claim rest_size(uses, rest_number(uses, head)) == uses.sum(use => left_by(head, use))
  claim rest_matches(uses, rest_number(uses, head), tail)
    == uses.sum(use => min(left_by(head, use), pegs_of(tail, use.color)))

  if uses.last() is some(last) {
    start = uses[..uses.size - 1]
    rest_of_head(start, head, tail)
    sums.table_index(
      left_by(head, last),
      rest_number(start, head),
      rest_count(start),
      last.count + 1,
    )
  }
}

// The head takes its matches first, and the tail's are those of the rest.
proof fn head_then_tail(uses: [ColorUse], guess: [Color], head: [Color], tail: [Color]) {
  require lists_colors(uses, guess)

  spec rest = rest_number(uses, head)

  claim 0 <= rest < rest_count(uses)
  claim guess.size - rest_size(uses, rest) == matched_pegs(head, guess)
  claim matched_pegs(head + tail, guess)
    == matched_pegs(head, guess) + rest_matches(uses, rest, tail)
  claim 0 <= rest_matches(uses, rest, tail) <= tail.size

  rest_of_head(uses, head, tail)
  color_uses.matched_by_uses(uses, guess, head)
  color_uses.matched_by_uses(uses, guess, head + tail)
  color_uses.uses_within_code(uses, guess, tail)
  rest_matches_within(uses, rest, tail)
  prove every n in 0..=uses.size {
    uses[..n].sum(use => use.count) - uses[..n].sum(use => left_by(head, use))
      == uses[..n].sum(use => min(pegs_of(head, use.color), use.count))
  }

  prove every n in 0..=uses.size {
    uses[..n].sum(use => min(pegs_of(head + tail, use.color), use.count))
      == uses[..n].sum(use => min(pegs_of(head, use.color), use.count))
        + uses[..n].sum(use => min(left_by(head, use), pegs_of(tail, use.color)))
  }
}

proof fn rest_matches_within(uses: [ColorUse], rest: Int, code: [Color]) {
  require rest >= 0

  claim 0 <= rest_matches(uses, rest, code) <= uses.sum(use => pegs_of(code, use.color))

  if uses.size > 0 {
    start = uses[..uses.size - 1]
    rest_matches_within(start, rest % rest_count(start), code)
  }
}

// A rest has one more peg of the last color than the rest that's one place before it.
proof fn one_more_peg(uses: [ColorUse], done: Int, rest: Int, code: [Color]) {
  require 0 <= done < uses.size, rest >= 0

  spec (start, more) = (uses[..done], uses[..done + 1])
  spec place = rest_count(start)

  claim rest_count(more) == place * (uses[done].count + 1)
  claim if rest < place {
    rest_size(more, rest) == rest_size(start, rest)
      and rest_matches(more, rest, code) == rest_matches(start, rest, code)
  } else {
    rest_size(more, rest) == rest_size(more, rest - place) + 1
      and rest_matches(more, rest, code)
        == rest_matches(more, rest - place, code)
          + Int(pegs_of(code, uses[done].color) >= rest / place)
  }

  prove more[..done] == start
  if rest >= place {
    division_is_unique(rest - place, place, rest / place - 1, rest % place)
  } else {
    division_is_unique(rest, place, 0, rest)
  }
}

// The colors of one lane of a batch.
spec fn tail_at(tails: Half, batch: Int, lane: Int) -> [Color] {
  tails.code_at(batch * batch_lanes + lane, 0)
}

spec fn has_more_than(mask: Mask, tails: Half, batch: Int, color: Color, fewer: Int) -> Bool {
  opaque
  every lane in 0..batch_lanes {
    has_lane(mask, lane) == (pegs_of(tail_at(tails, batch, lane), color) > fewer)
  }
}

// Where a color's masks start, in a list that has one for each peg of the guess.
spec fn first_peg(uses: [ColorUse], use: Int) -> Int {
  uses.first_items(max(use, 0)).sum(each => each.count)
}

spec fn has_masks(
  having: [Mask],
  pegs: Int,
  tails: Half,
  batch: Int,
  uses: [ColorUse],
  done: Int,
) -> Bool {
  every at in 0..min(done, uses.size) {
    every fewer in 0..uses[at].count {
      0 <= first_peg(uses, at) + fewer < min(pegs, having.size)
        and has_more_than(having[first_peg(uses, at) + fewer], tails, batch, uses[at].color, fewer)
    }
  }
}

// Whether a tail belongs in this entry of a table, which has one for each rest and number of pegs.
spec fn belongs(uses: [ColorUse], entry: Int, tail: [Color]) -> Bool {
  opaque
  entry % (tail.size + 1) == rest_matches(uses, entry / (tail.size + 1), tail)
}

spec fn is_entry(mask: Mask, tails: Half, batch: Int, uses: [ColorUse], entry: Int) -> Bool {
  opaque
  every lane in 0..batch_lanes {
    has_lane(mask, lane) == belongs(uses, entry, tail_at(tails, batch, lane))
  }
}

spec fn has_entries(table: [Mask], count: Int, tails: Half, batch: Int, uses: [ColorUse]) -> Bool {
  count <= table.size
    and every entry in 0..count { is_entry(table[entry], tails, batch, uses, entry) }
}

proof fn first_entries(table: [Mask], tails: Half, batch: Int, uses: [ColorUse]) {
  require uses.size == 0, table.size > tails.pegs, table[0] == full_mask
  require every entry in 1..=tails.pegs { table[entry] == [0; batch_rows] }

  claim has_entries(table, tails.pegs + 1, tails, batch, uses)

  prove every entry in 0..=tails.pegs {
    every lane in 0..batch_lanes {
      has_lane(table[entry], lane) == belongs(uses, entry, tail_at(tails, batch, lane))
    }
  } by {
    unfold belongs(uses, entry, tail_at(tails, batch, lane))
    division_is_unique(entry, tails.pegs + 1, 0, entry)
  }
}

proof fn entry_stays(mask: Mask, tails: Half, batch: Int, uses: [ColorUse], done: Int, entry: Int) {
  require 0 <= done < uses.size, 0 <= entry < rest_count(uses[..done]) * (tails.pegs + 1)
  require is_entry(mask, tails, batch, uses[..done], entry)

  claim is_entry(mask, tails, batch, uses[..done + 1], entry)

  unfold is_entry(mask, tails, batch, uses[..done], entry)
  unfold is_entry(mask, tails, batch, uses[..done + 1], entry)
  prove every lane in 0..batch_lanes {
    belongs(uses[..done], entry, tail_at(tails, batch, lane))
      == belongs(uses[..done + 1], entry, tail_at(tails, batch, lane))
  } by {
    unfold belongs(uses[..done], entry, tail_at(tails, batch, lane))
    unfold belongs(uses[..done + 1], entry, tail_at(tails, batch, lane))
    one_more_peg(uses, done, entry / (tails.pegs + 1), tail_at(tails, batch, lane))
  }
}

proof fn rest_moves(
  uses: [ColorUse],
  guess: [Color],
  done: Int,
  fewer: Int,
  entry: Int,
  tail: [Color],
  step: Int,
) {
  require lists_colors(uses, guess), 0 <= done < uses.size, fewer >= 0
  require step == rest_count(uses[..done]) * (tail.size + 1),
    step * (fewer + 1) <= entry < step * (fewer + 2)

  spec (more, width) = (uses[..done + 1], tail.size + 1)

  claim entry >= step > 0 and (entry - step) % width == entry % width
  claim rest_matches(more, entry / width, tail)
    == rest_matches(more, (entry - step) / width, tail)
      + Int(pegs_of(tail, uses[done].color) > fewer)
  claim 0 <= rest_matches(more, (entry - step) / width, tail)
    and rest_matches(more, entry / width, tail) <= tail.size
  claim if entry == step * (fewer + 1) { entry % width == 0 }

  place = rest_count(uses[..done])
  prove entry >= step > 0
  sums.divide_twice(entry, width, place)
  division_is_unique(entry, step, fewer + 1, entry - step * (fewer + 1))
  prove entry / width / place == fewer + 1
  prove entry / width >= place
  division_is_unique(entry - step, width, entry / width - place, entry % width)
  division_is_unique(step * (fewer + 1), width, place * (fewer + 1), 0)
  one_more_peg(uses, done, entry / width, tail)
  rest_matches_within(more, entry / width, tail)
  rest_matches_within(more, entry / width - place, tail)
  color_uses.uses_within_code(uses, guess, tail)
  prove more.sum(use => pegs_of(tail, use.color)) <= uses.sum(use => pegs_of(tail, use.color))
}

// A tail with enough of the color comes from the entry for one match fewer.
proof fn tail_moves(
  uses: [ColorUse],
  guess: [Color],
  done: Int,
  fewer: Int,
  entry: Int,
  tail: [Color],
  step: Int,
) {
  require lists_colors(uses, guess), 0 <= done < uses.size, fewer >= 0
  require step == rest_count(uses[..done]) * (tail.size + 1),
    step * (fewer + 1) <= entry < step * (fewer + 2)

  spec more = uses[..done + 1]

  claim belongs(more, entry, tail)
    == if pegs_of(tail, uses[done].color) > fewer {
      entry > step * (fewer + 1) and belongs(more, entry - step - 1, tail)
    } else {
      belongs(more, entry - step, tail)
    }

  width = tail.size + 1
  unfold belongs(more, entry, tail)
  unfold belongs(more, entry - step, tail)
  unfold belongs(more, entry - step - 1, tail)
  rest_moves(uses, guess, done, fewer, entry, tail, step)
  if entry > step * (fewer + 1) {
    rest_moves(uses, guess, done, fewer, entry - 1, tail, step)
    if entry % width > 0 {
      division_is_unique(entry - 1, width, entry / width, entry % width - 1)
    } else {
      division_is_unique(entry - 1, width, entry / width - 1, width - 1)
    }
  }
}

// The tails that move on from one entry to the next.
spec fn is_carry(
  moving: Mask,
  enough: Mask,
  tails: Half,
  batch: Int,
  uses: [ColorUse],
  from: Int,
  is_first: Bool,
) -> Bool {
  every lane in 0..batch_lanes {
    has_lane(moving, lane)
      == (not is_first
        and has_lane(enough, lane)
        and belongs(uses, from, tail_at(tails, batch, lane)))
  }
}

proof fn next_entry(
  tails: Half,
  batch: Int,
  uses: [ColorUse],
  guess: [Color],
  done: Int,
  fewer: Int,
  entry: Int,
  step: Int,
  enough: Mask,
  before: Mask,
  moved: Mask,
  after: Mask,
  moving: Mask,
) {
  require lists_colors(uses, guess), 0 <= done < uses.size, fewer >= 0
  require step == rest_count(uses[..done]) * (tails.pegs + 1),
    step * (fewer + 1) <= entry < step * (fewer + 2)
  require has_more_than(enough, tails, batch, uses[done].color, fewer)
  require is_entry(before, tails, batch, uses[..done + 1], entry - step)
  require is_carry(
    moved,
    enough,
    tails,
    batch,
    uses[..done + 1],
    entry - step - 1,
    entry == step * (fewer + 1),
  )
  require every r in 0..batch_rows {
    after[r] == moved[r] | before[r] & ~enough[r] and moving[r] == before[r] & enough[r]
  }

  claim is_entry(after, tails, batch, uses[..done + 1], entry)
  claim is_carry(moving, enough, tails, batch, uses[..done + 1], entry - step, false)

  unfold has_more_than(enough, tails, batch, uses[done].color, fewer)
  unfold is_entry(before, tails, batch, uses[..done + 1], entry - step)
  unfold is_entry(after, tails, batch, uses[..done + 1], entry)
  prove every lane in 0..batch_lanes {
    has_lane(after, lane)
        == (has_lane(moved, lane) or has_lane(before, lane) and not has_lane(enough, lane))
      and has_lane(moving, lane) == (has_lane(before, lane) and has_lane(enough, lane))
  }

  prove every lane in 0..batch_lanes {
    has_lane(after, lane) == belongs(uses[..done + 1], entry, tail_at(tails, batch, lane))
  } by {
    tail_moves(uses, guess, done, fewer, entry, tail_at(tails, batch, lane), step)
  }
}

// Whether a batch's part of the whole table is filled in.
spec fn has_batch(
  by_tail: [Mask],
  per_batch: Int,
  tails: Half,
  batch: Int,
  uses: [ColorUse],
) -> Bool {
  every entry in 0..per_batch {
    by_tail.get(batch * per_batch + entry) is some(mask)
      and is_entry(mask, tails, batch, uses, entry)
  }
}

proof fn pair_is_scored(
  by_tail: [Mask],
  uses: [ColorUse],
  guess: [Color],
  head: [Color],
  tails: Half,
  tail: Int,
  more: Int,
) {
  require lists_colors(uses, guess), tail >= 0, 0 <= more <= tails.pegs
  require has_batch(by_tail, rest_count(uses) * (tails.pegs + 1), tails, tail / batch_lanes, uses)

  claim by_tail.get(
    (tail / batch_lanes * rest_count(uses) + rest_number(uses, head)) * (tails.pegs + 1) + more
  ) is some(mask)
    and has_lane(mask, tail % batch_lanes)
      == (matched_pegs(head, guess) + more == matched_pegs(head + tails.code_at(tail, 0), guess))

  (batch, width) = (tail / batch_lanes, tails.pegs + 1)
  entry = rest_number(uses, head) * width + more
  head_then_tail(uses, guess, head, tails.code_at(tail, 0))
  sums.table_index(rest_number(uses, head), more, width, rest_count(uses))
  prove by_tail.get(batch * (rest_count(uses) * width) + entry) is some(found)
    and is_entry(found, tails, batch, uses, entry)
  unfold is_entry(by_tail[batch * (rest_count(uses) * width) + entry], tails, batch, uses, entry)
  prove tail_at(tails, batch, tail % batch_lanes) == tails.code_at(tail, 0)
  unfold belongs(uses, entry, tails.code_at(tail, 0))
}

proof fn rest_size_within(uses: [ColorUse], done: Int, rest: Int) {
  require 0 <= done <= uses.size, 0 <= rest < rest_count(uses[..done])
  decreases done

  claim rest_size(uses[..done], rest)
    <= uses[..done].sum(use => use.count)
    <= uses.sum(use => use.count)

  if done > 0 {
    prove uses[..done][..done - 1] == uses[..done - 1]
    rest_size_within(uses, done - 1, rest % rest_count(uses[..done - 1]))
    prove rest / rest_count(uses[..done - 1]) <= uses[done - 1].count
  }
}

spec fn has_few_rests(uses: [ColorUse]) -> Bool {
  rest_count(uses) <= 768
    and every done in 0..=uses.size { rest_count(uses[..done]) <= rest_count(uses) }
}

// For each number of colors up to nine, and each number of pegs, the most rests that a guess has.
const most_rests = list_most_rests()

fn list_most_rests() -> [[Int; 33]; 10] {
  var most = [[1; 33]; 10]
  for colors in 1..10 {
    for pegs in 0..=32 {
      for count in 0..=pegs {
        most[colors][pegs] = max(most[colors][pegs], most[colors - 1][pegs - count] * (count + 1))
      }
    }
  }

  most
}

// The build works this out, so the proof needn't trust how the table was made.
const is_most_rests_enough: Bool = is_enough(most_rests)

fn is_enough(most: [[Int; 33]; 10]) -> Bool {
  every colors in 0..9 {
    every pegs in 0..33 {
      1 <= most[colors][pegs] <= most[colors + 1][pegs] <= 1 << 32 and every count in 0..33 - pegs {
        most[colors][pegs] * (count + 1) <= most[colors + 1][pegs + count]
      }
    }
  }
}

proof fn within_table(uses: [ColorUse], colors: Int, most: [[Int; 33]; 10]) {
  require uses.size <= colors <= 9, uses.sum(use => use.count) <= 32
  require every row in 0..9 {
    every pegs in 0..33 {
      1 <= most[row][pegs] <= most[row + 1][pegs] and every count in 0..33 - pegs {
        most[row][pegs] * (count + 1) <= most[row + 1][pegs + count]
      }
    }
  }

  decreases colors

  claim rest_count(uses) <= most[colors][uses.sum(use => use.count)]

  if uses.last() is some(last) {
    start = uses[..uses.size - 1]
    within_table(start, colors - 1, most)
    scaling_keeps_order(
      rest_count(start),
      most[colors - 1][start.sum(use => use.count)],
      last.count + 1,
    )
  } else if colors > 0 {
    within_table(uses, colors - 1, most)
  }
}

proof fn within_power_of_two(uses: [ColorUse]) {
  claim rest_count(uses) <= Int(2).power(uses.sum(use => use.count))

  if uses.last() is some(last) {
    start = uses[..uses.size - 1]
    within_power_of_two(start)
    power_of_sum(2, start.sum(use => use.count), last.count)
    prove every count in 0..=255 { count + 1 <= Int(2).power(count) }
    scaling_keeps_order(
      rest_count(start),
      Int(2).power(start.sum(use => use.count)),
      last.count + 1,
    )
    scaling_keeps_order(
      last.count + 1,
      Int(2).power(last.count),
      Int(2).power(start.sum(use => use.count)),
    )
  }
}

proof fn rests_grow(uses: [ColorUse], done: Int) {
  require 0 <= done <= uses.size
  decreases uses.size - done

  claim rest_count(uses[..done]) <= rest_count(uses)

  if done < uses.size {
    rests_grow(uses, done + 1)
    one_more_peg(uses, done, 0, [])
  }
}

// The most colors that a board of ten pegs or more can have.
spec fn most_colors(pegs: Int) -> Int {
  if pegs <= 10 {
    9
  } else if pegs <= 11 {
    7
  } else if pegs <= 12 {
    6
  } else if pegs <= 13 {
    5
  } else if pegs <= 16 {
    4
  } else if pegs <= 20 {
    3
  } else {
    2
  }
}

proof fn at_most_768_rests(uses: [ColorUse], guess: [Color], colors: Int) {
  require lists_colors(uses, guess), is_code(guess, guess.size, colors)
  require guess.size <= 32, 1 <= colors <= 256, colors.power(guess.size) <= 1 << 32

  claim has_few_rests(uses)

  pegs = guess.size
  prove every done in 0..=uses.size { rest_count(uses[..done]) <= rest_count(uses) } by {
    rests_grow(uses, done)
  }

  color_uses.uses_within_code(uses, guess, guess)
  if pegs < 10 {
    within_power_of_two(uses)
    power_grows_with_exponent(2, pegs, 9)
  } else {
    prove (most_colors(pegs) + 1).power(pegs) > 1 << 32 by { cases pegs }
    if colors > most_colors(pegs) { power_grows_with_base(most_colors(pegs) + 1, colors, pegs) }
    color_uses.uses_within_colors(uses, guess, colors)
    prove is_most_rests_enough
    within_table(uses, most_colors(pegs), most_rests)
    prove most_rests[most_colors(pegs)][pegs] <= 768 by { cases pegs }
  }
}
