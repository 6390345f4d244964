// The plain host that the package is compared with. It keeps a list of secrets and scores them one
// at a time. It's written from the spec's words, and shares no code with the package.

// The exact pegs, and then the misplaced ones.
pub type Reply = (Int, Int)

// Every code, in dictionary order.
pub fn all_codes(pegs: Int, colors: Int) -> List<List<u8>> {
  var codes: List<List<u8>> = [[]]
  for _ in 0..pegs {
    var longer = List<List<u8>>()
    for code in codes {
      for color in 0..colors { longer.push(code + [u8(color)]) }
    }

    codes = longer
  }

  codes
}

// Sets the exact pairs aside, and then pairs off the pegs that are left.
pub fn score(secret: [u8], guess: [u8]) -> Reply {
  require secret.size == guess.size

  var secret_left = List<u8>(), guess_left = List<u8>()
  for peg, color in secret {
    if color != guess[peg] {
      secret_left.push(color)
      guess_left.push(guess[peg])
    }
  }

  var misplaced = 0
  for color in guess_left {
    if secret_left.find(color) is some(at) {
      _ = secret_left.remove(at)
      misplaced += 1
    }
  }

  (guess.size - guess_left.size, misplaced)
}

// Sorts the secrets by the reply that each gives to the guess.
pub fn groups(secrets: [List<u8>], guess: [u8]) -> Map<Reply, List<List<u8>>> {
  require every secret in secrets { secret.size == guess.size }

  var by_reply = Map<Reply, List<List<u8>>>()
  for secret in secrets {
    by_reply.get_or_insert(score(secret, guess), []).push(secret)
  }

  by_reply
}

// Each reply with the size of its group. The largest is first, and a tie goes to the least reply.
pub fn preview(secrets: [List<u8>], guess: [u8]) -> List<(Reply, Int)> {
  require every secret in secrets { secret.size == guess.size }

  by_reply = groups(secrets, guess)
  by_reply.keys().sorted().map(reply => (reply, by_reply[reply].size)).sorted_by(entry => -entry.1)
}

// SplitMix64's mixer, as README.md gives it.
fn mix(start: u64) -> u64 {
  var z = start
  z = (z ^ (z >> 30)) *% 0xbf58476d1ce4e5b9
  z = (z ^ (z >> 27)) *% 0x94d049bb133111eb
  z ^ (z >> 31)
}

// The draw of a varied round, from README.md's words.
pub type Dice { state: u64, strictness: Int }

pub fn Dice.new(seed: u64, strictness: Int) -> Dice { Dice { state: mix(seed), strictness } }

// Draws the reply to the next guess, given the size of each group that isn't empty.
pub fn Dice.draw(edit self, sizes: Map<Reply, Int>, pegs: Int) -> Reply {
  @state = @state +% 0x9e3779b97f4a7c15
  largest = sizes.values().max() else panic("no secret is left")
  allowed = sizes.keys().sorted().filter(reply => {
    if reply.0 == pegs {
      sizes.values().sum() == 1
    } else {
      sizes[reply] * 100 >= largest * @strictness
    }
  })

  place = mix(@state) % u64(allowed.sum(reply => sizes[reply]))
  var total = 0
  allowed.first_where(reply => {
    total += sizes[reply]
    u64(total) > place
  }) else panic("the running total ends above the place")
}

// A host with no dice plays an ordinary round. It lists the guesses that it has charged for.
pub data Host { secrets: List<List<u8>>, dice: Dice? = none, charged: List<List<u8>> = [] }

pub fn Host.new(pegs: Int, colors: Int) -> Host { Host { secrets: all_codes(pegs, colors) } }

pub fn Host.varied(pegs: Int, colors: Int, seed: u64, strictness: Int) -> Host {
  Host { secrets: all_codes(pegs, colors), dice: Dice.new(seed, strictness) }
}

// Keeps the group that's drawn, or else the largest. Replies are tried from the least, so a tie
// goes to that one. A repeat is free, but is answered like any other guess.
pub fn Host.guess(edit self, guess: [u8]) -> Reply {
  require every secret in @secrets { secret.size == guess.size }

  @charged.push_unique(copy guess)
  by_reply = groups(@secrets, guess)
  if edit @dice is some(dice) {
    drawn = dice.draw(Map.of(by_reply.keys(), reply => (reply, by_reply[reply].size)), guess.size)
    @secrets = by_reply[drawn]
    return drawn
  }

  var best = (0, 0)
  @secrets = []
  for reply in by_reply.keys().sorted() {
    if by_reply[reply].size > @secrets.size {
      best = reply
      @secrets = by_reply[reply]
    }
  }

  best
}
