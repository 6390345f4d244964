# Programs that several scripts try as importers, each with what it has to print. A script may put
# `must` lines above one. Load them after test/importing.inc.

one_guess='import games/slippery { Round }

fn main() {
  var round = Round.new(pegs: 4, colors: 6)
  reply = round.guess([0, 0, 1, 1])
  Console.print("{reply.exact} exact, {reply.misplaced} misplaced, {round.remaining()} left")
}'
one_guess_output='0 exact, 0 misplaced, 256 left'

# Add each new call here. The program's own code has to pass `must not panic`.
every_call='import games/slippery { Round, fits }

fn main() {
  var round = Round.new(pegs: 6, colors: 10)
  _ = round.guess([0, 0, 1, 1, 2, 2])
  var seen = 0, all_fit = fits(round.reveal_secret(), round.turns)
  round.each_secret(secret => {
    seen = seen +% 1
    all_fit = all_fit and fits(secret, round.turns)
  })

  Console.print("{round.pegs()} by {round.colors()}, {round.remaining()} left, {seen} seen")
  Console.print("all fit: {all_fit}, won: {round.is_won()}")

  var varied = Round.varied(pegs: 2, colors: 3, seed: 1, strictness: 0)
  sizes = varied.preview([0, 1]).map(group => group.size)
  _ = varied.guess([0, 1])
  Console.print("{varied.remaining()} left of {sizes}")

  _ = varied.guess([0, 1])
  Console.print("score {varied.score()}, tried first: {varied.tried_as([0, 1]) == 1}")
  Console.print("same reply: {varied.earlier_reply([0, 1]) == varied.turns.get(1)?.reply}")

  _ = varied.undo()
  Console.print("{varied.turns.size} turn, {varied.remaining()} left")
}'
every_call_output='6 by 10, 201684 left, 201684 seen
all fit: true, won: false
2 left of [4, 2, 1, 1, 1]
score 1, tried first: true
same reply: true
1 turn, 2 left'

benchmark=$(sed 's|^import slippery|import games/slippery|' "$package/bench/main.stet")
benchmark_output='5000 games, 54035 guesses
In all: 62809 exact, 111301 misplaced, 1280330989 remaining'
