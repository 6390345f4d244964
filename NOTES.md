# Notes

## Open questions
None.

## Rules that must always hold
1. The host never lies. At any point it can show a secret that fits every reply it has given.
2. The host forgets nothing. The secrets that remain are exactly those that fit its replies, and
   the count that it reports is their number.
3. In an ordinary round, the host keeps the largest group.
4. I win when my guess is the last secret left, and never before.
5. Replies and surviving secrets are those of a plain one-at-a-time host, even when colors repeat.
   In an ordinary round it breaks ties, and in a varied one it draws, as README.md says.
6. A guess that's refused costs me nothing: the round stays as it was.
7. The host takes any game of up to 32 pegs, 256 colors and 2^32 secrets, and refuses anything
   larger by name.
8. Revealing a secret doesn't bind the host: the round goes on with every secret that it had.
9. A program that adds the package as README.md says, and uses it rightly, passes its proof check
   and can be released, whichever calls it makes, even if it says `must not panic`. That works the
   first time, on a machine that has never proved the package, with nothing to copy or edit by hand.
10. A varied host gives only allowed replies. Such a reply's group isn't empty, and holds at least
    strictness percent of the largest group, with no rounding. Rules 1, 2 and 4 bind it too.
11. I can replay a varied round from its board, seed, strictness and guesses, on any machine. No
    preview, revealed secret or refused guess changes a later reply, and a copy answers as its
    original would. A repeat that `guess` accepts is a turn and counts in the draw, so rounds that
    were saved with repeats still replay.
12. A varied host's chances are in proportion to the allowed groups' sizes. Neighboring seeds give
    unrelated games, and one turn's draw tells nothing of the next.
13. A strictness outside 0 to 100 is refused by name, but a bad board is named first.
14. A preview's numbers are exact, and add up to the secrets that remain. It changes nothing, and is
    refused just when that guess would be, with the same error.
15. My score is the number of different guesses that the round has accepted from me.
16. A repeat gets its earlier reply, and changes neither my score nor the secrets that remain.
17. In the demo, and in a game that handles repeats as README.md shows, the same board, seed,
    strictness and charged guesses give the same replies, whatever I repeat between them.
18. An undo takes back my last accepted guess, even a repeat or the winning one. My round is then as
    it was before that guess, and answers every later call as it would have then. With nothing to
    take back, it stays as it is. In the other rules, a guess that's undone was never made.
19. The memory that undoing needs doesn't grow with the number of guesses, beyond the turns
    themselves. On the largest boards, a game with undo peaks at no more than about twice the memory
    of the same game without it. One undo may take as long as playing the game so far.

## Other rules
- A player who has cornered the host still has to guess the last secret, and that guess counts.
- A guess may contradict the replies, or tell nothing new. It's charged unless it's a repeat.
- A repeat and its preview are answered at once, on any board and however long the round has been.
  Looking for one doesn't slow a game that has none.
- After a win, every guess and preview is refused as `RoundOver`, even a repeat or a malformed one,
  unless the win is undone.
- The owner has settled that `fits` doesn't check a secret's colors, that a round sets no limit on
  guesses or their cost, that a short list of secrets may be scored without vectors, and that a seed
  is never negative.
- The owner has settled that only callers in Stet are promised, so the package's types needn't be
  passed to other languages.
- A thousand varied games of six pegs and ten colors take a few seconds at most.
- A round that's down to a few secrets holds only a few KB, on any board, besides its turns and an
  index of its charged guesses.
- The demo writes colors as digits, so it takes at most ten. Ending its input gives up, and it then
  shows one of the remaining secrets at random.
