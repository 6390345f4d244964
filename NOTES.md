# Notes

## Open questions
None.

## Rules that must always hold
1. The host never lies, and forgets nothing. The secrets that remain are exactly those that fit its
   replies, the count that it reports is their number, and it can always show one.
2. I win when I guess the last secret left, and never before. Cornering the host isn't enough: I
   still have to make that guess, and it counts.
3. Replies and surviving secrets are those of a plain one-at-a-time host, even when colors repeat.
   In an ordinary round it keeps the largest group, and breaks ties as README.md says.
4. A varied host gives only allowed replies. Such a reply's group isn't empty, and holds at least
   strictness percent of the largest group, with no rounding. The host draws as README.md says, with
   chances in proportion to those groups' sizes. Neighboring seeds give unrelated games, and one
   turn's draw tells nothing of the next.
5. The host takes any game of up to 32 pegs, 256 colors and 2^32 secrets, and any strictness from 0
   to 100. It refuses anything else by name, and names a bad board first.
6. Only an accepted guess or an undo changes my round. A refused guess, a preview, a revealed secret
   or a repeat that's looked up costs me nothing, binds the host to nothing, and changes no later
   reply. The demo looks up its repeats, and so does a game that follows README.md.
7. I can replay a round from its board, seed, strictness and accepted guesses, on any machine, and a
   copy answers as its original would. A repeat that `guess` accepts is a turn and counts in the
   draw, so rounds that were saved with repeats still replay.
8. A preview's numbers are exact, and add up to the secrets that remain. It's refused just when that
   guess would be, with the same error.
9. My score is the number of different guesses that the round has accepted from me. A repeat is
   free, gets its earlier reply and rules out no secret.
10. An undo takes back my last accepted guess, even a repeat or the winning one. My round is then as
    it was before that guess, and answers every later call as it would have then. With nothing to
    take back, it stays as it is. In the other rules, a guess that's undone was never made.
11. The memory that undoing needs doesn't grow with the number of guesses, beyond the turns
    themselves. On the largest boards, a game with undo peaks at no more than about twice the memory
    of the same game without it.
12. A program that adds the package as README.md says, and uses it rightly, passes its proof check
    and can be released, whichever calls it makes, even if it says `must not panic`. That works the
    first time, on a machine that has never proved the package, with nothing to copy or edit by hand.

## Other rules
- A guess may contradict the replies, or tell nothing new. It's charged unless it's a repeat, and a
  round sets no limit on the number of guesses.
- After a win, even a repeat or a malformed code is refused as `RoundOver`, as a guess or a preview.
- Looking for a repeat doesn't slow a game that has none, however long the round has been.
- A round that's down to a few secrets holds only a few KB, on any board, besides its turns and an
  index of its charged guesses.
- A short list of secrets may be scored without vector instructions.
- Only callers in Stet are promised, so the package's types needn't be passed to other languages.
