# Reviews

## 2027-01-07, at 53248b6

No bug was found.

### What was tried
All of it was with the built program, on a terminal.
- 40,000 random lesson lines, with numbers and denominators up to the limits, against a separate
  model. Each was accepted or refused as the model said.
- 600 of the accepted problems, by about 16,000 keys: random moves and undos, and then hints. The
  lanes matched the model after each key, and each count of fewest moves matched a search of every
  order of moves.
- Puzzles 1 to 24 of 16 seeds by the hints, negative seeds, and the largest seed and puzzle number.
- Odd numbers (signs, decimals, commas, zeros, other scripts, 200,000 digits), roots in the millions,
  and stories in Arabic, in 150 wide characters, and with "=" or an escape in them.
- A lesson through a link or a pipe, and one that's deleted during play.
- Undoing a finish and finishing again, leaving and coming back, keys sent in a burst, an account of
  1,204 moves, and resizing down to 1 by 1.

### For the owner to decide
README.md or NOTES.md allows each of these, but a user could be hurt by it.
1. **b still often says to restore first**, which the last ticket wanted to end. It happens in the
   sample lesson's best-known problem, `(100 dirhams and 2 squares) less 20 roots = 58 dirhams`, where
   the left side would come to nothing. The refusal depends on the root, which the student doesn't
   know yet, so they can't tell beforehand which balancings are allowed. This is the open question in
   NOTES.md.
2. **A problem that's numbered with # is dropped without a word.** `#1: 2 roots = 8 dirhams` is a
   comment. The other way round, `  # old: 2 roots = 6 dirhams`, with spaces before it, is played, and
   its story is "# old".
3. **A short screen can hide a refusal or a hint altogether.** At 60 by 15, with
   `--seed 1 --puzzle 19`, pressing r changes nothing on the screen. The line that says why has no row,
   though the sentence and the keys keep theirs. At 60 by 12, the problem in item 1 ends with "The root
   is …", and its roots are only in the account, which has one row to scroll in.
4. **A space between thousands can be read as a mixed number.** `1 000/4 dirhams = 2 roots` opens with
   "1 dirham", and not 250. `1 000 dirhams` and `1,000 dirhams` are refused.
