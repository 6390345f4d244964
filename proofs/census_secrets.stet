// Why what the census adds up by bundles is the number of secrets in each group.

part of census

spec fn Pass.has_sets(self) -> Bool {
  (heads, tails) = (@scores.matches.of_heads, @scores.matches.of_tails)
  heads.is_set(@heads) and tails.is_set(@tails) and heads.colors == tails.colors
}

spec fn Pass.head_bits(self, layer: Int, head: Int) -> u8 {
  with_exact(@scores.matches.of_heads, @heads, @scores.heads_by_exact, @low + layer, head)
}

spec fn Pass.tail_bits(self, exact: Int, tail: Int) -> u8 {
  with_exact(@scores.matches.of_tails, @tails, @scores.tails_by_exact, exact, tail)
}

// The tails that put one layer of a bundle's heads in a group.
spec fn Pass.partners(self, head: Int, layer: Int, exact: Int, matched: Int) -> Int {
  range_list(0, @tails.size * lanes).sum(tail => if @goes_with(head, tail, matched) {
    @tail_count(tail, exact - @low - layer)
  } else {
    0
  })
}

spec fn Pass.is_in_layer(self, secret: [Color], layer: Int, exact: Int, matched: Int) -> Bool {
  is_pair(
    @scores.matches.of_heads,
    @scores.matches.of_tails,
    head => @head_bits(layer, head),
    tail => @tail_bits(exact - @low - layer, tail),
    (head, tail) => @goes_with(head, tail, matched),
    secret,
  )
}

proof fn gain_by_layers(pass: Pass, head: Int, exact: Int, matched: Int) {
  require pass.has_sets()

  claim pass.gain(head, exact, matched)
    == pass.head_count(head, 0) * pass.partners(head, 0, exact, matched)
      + pass.head_count(head, 1) * pass.partners(head, 1, exact, matched)

  batches = pass.scores.matches.batches
  unfold pass.gain(head, exact, matched)
  sums.sum_by_rows(batches, batch_lanes, tail => pass.pair_gain(head, tail, exact, matched))
  prove every batch in 0..batches {
    pass.batch_gain(head, batch, exact, matched) == range_list(0, batch_lanes)
      .sum(lane => pass.pair_gain(head, batch * batch_lanes + lane, exact, matched))
  } by {
    unfold pass.batch_gain(head, batch, exact, matched)
  }

  prove pass.gain(head, exact, matched) == range_list(0, pass.tails.size * lanes)
    .sum(tail => pass.pair_gain(head, tail, exact, matched))
  prove pass.partners(head, 0, exact, matched)
    == range_list(0, pass.tails.size * lanes).sum(tail => if pass.goes_with(head, tail, matched) {
      pass.tail_count(tail, exact - pass.low)
    } else {
      0
    })

  prove pass.partners(head, 1, exact, matched)
    == range_list(0, pass.tails.size * lanes).sum(tail => if pass.goes_with(head, tail, matched) {
      pass.tail_count(tail, exact - pass.low - 1)
    } else {
      0
    })

  sums.sum_of_multiples(
    pass.tails.size * lanes,
    pass.head_count(head, 0),
    tail => if pass.goes_with(head, tail, matched) {
      pass.tail_count(tail, exact - pass.low)
    } else {
      0
    },
    pass.head_count(head, 1),
    tail => if pass.goes_with(head, tail, matched) {
      pass.tail_count(tail, exact - pass.low - 1)
    } else {
      0
    },
    tail => pass.pair_gain(head, tail, exact, matched),
  )
}

proof fn layer_is_counted(pass: Pass, layer: Int, exact: Int, matched: Int) {
  require pass.has_sets()

  spec (heads, tails) = (pass.scores.matches.of_heads, pass.scores.matches.of_tails)

  claim all_codes(pass.pegs(), heads.colors)
      .count(secret => pass.is_in_layer(secret, layer, exact, matched))
    == range_list(0, pass.heads.size * lanes)
      .sum(head => pass.head_count(head, layer) * pass.partners(head, layer, exact, matched))

  in_tail = exact - pass.low - layer
  prove every head in 0..heads.rows * lanes {
    pass.head_count(head, layer) == pass.head_bits(layer, head).count_ones()
  } by {
    unfold pass.head_count(head, layer)
  }

  prove every tail in 0..tails.rows * lanes {
    pass.tail_count(tail, in_tail) == pass.tail_bits(in_tail, tail).count_ones()
  } by {
    unfold pass.tail_count(tail, in_tail)
  }

  count_by_bundles(
    heads,
    tails,
    head => pass.head_bits(layer, head),
    tail => pass.tail_bits(in_tail, tail),
    (head, tail) => pass.goes_with(head, tail, matched),
    head => pass.partners(head, layer, exact, matched),
  )
}

proof fn has_with_exact(
  codes_in: Half,
  set: [Row],
  by_exact: [Row],
  guess: [Color],
  exact: Int,
  code: [Color],
) {
  require codes_in.is_by_exact(by_exact, guess), is_code(code, codes_in.pegs, codes_in.colors)

  claim has_bit(
    with_exact(codes_in, set, by_exact, exact, codes_in.bundle_of(code)),
    half.order_of(code),
  ) == (codes_in.has(set, code) and exact_pegs(code, guess) == exact)

  if 0 <= exact <= codes_in.pegs { half.layer_has(codes_in, by_exact, guess, exact, code) }
}

proof fn secret_in_layers(pass: Pass, secret: [Color], exact: Int, matched: Int) {
  spec (heads, tails, guess) =
    (pass.scores.matches.of_heads, pass.scores.matches.of_tails, pass.scores.matches.guess)

  require pass.has_sets(), is_code(secret, pass.pegs(), heads.colors)

  claim Int(pass.has(secret) and gives(secret, guess, exact, matched - exact))
    == Int(pass.is_in_layer(secret, 0, exact, matched))
      + Int(pass.is_in_layer(secret, 1, exact, matched))

  (head, tail) = (secret[..heads.pegs], secret[heads.pegs..])
  (first, second) = (guess[..heads.pegs], guess[heads.pegs..])
  prove head + tail == secret and first + second == guess
  rules.exact_by_halves(head, tail, first, second)
  matches.matched_by_bundles(pass.scores.matches, head, tail)
  has_with_exact(heads, pass.heads, pass.scores.heads_by_exact, first, pass.low, head)
  has_with_exact(heads, pass.heads, pass.scores.heads_by_exact, first, pass.low + 1, head)
  has_with_exact(tails, pass.tails, pass.scores.tails_by_exact, second, exact - pass.low, tail)
  has_with_exact(tails, pass.tails, pass.scores.tails_by_exact, second, exact - pass.low - 1, tail)
}

proof fn gains_are_secrets(pass: Pass, exact: Int, matched: Int) {
  require pass.has_sets()

  claim pass.group_size(exact, matched)
    == if exact <= matched { pass.gains(pass.heads.size * lanes, exact, matched) } else { 0 }

  (colors, guess) = (pass.scores.matches.of_heads.colors, pass.scores.matches.guess)
  all = all_codes(pass.pegs(), colors)
  codes.all_codes_has_each(pass.pegs(), colors)
  if exact > matched {
    prove every secret in all { not gives(secret, guess, exact, matched - exact) } by {
      rules.exact_within_matched(secret, guess)
    }

    return
  }

  prove every secret in all {
    Int(pass.has(secret) and gives(secret, guess, exact, matched - exact))
      == Int(pass.is_in_layer(secret, 0, exact, matched))
        + Int(pass.is_in_layer(secret, 1, exact, matched))
  } by {
    secret_in_layers(pass, secret, exact, matched)
  }

  sums.count_of_either(
    all,
    secret => pass.is_in_layer(secret, 0, exact, matched),
    secret => pass.is_in_layer(secret, 1, exact, matched),
    secret => pass.has(secret) and gives(secret, guess, exact, matched - exact),
  )
  layer_is_counted(pass, 0, exact, matched)
  layer_is_counted(pass, 1, exact, matched)
  prove every head in 0..pass.heads.size * lanes {
    pass.gain(head, exact, matched)
      == pass.head_count(head, 0) * pass.partners(head, 0, exact, matched)
        + pass.head_count(head, 1) * pass.partners(head, 1, exact, matched)
  } by {
    gain_by_layers(pass, head, exact, matched)
  }

  sums.sum_of_two(
    pass.heads.size * lanes,
    head => pass.head_count(head, 0) * pass.partners(head, 0, exact, matched),
    head => pass.head_count(head, 1) * pass.partners(head, 1, exact, matched),
    head => pass.gain(head, exact, matched),
  )
}
