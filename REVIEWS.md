# Reviews

## 2027-01-07, at 53248b6

No bug was found.

### What was tried
All of it was with the built program, on a terminal.
- 40,000 random lesson lines, with numbers and denominators up to the limits, against a separate
  model. Each was accepted or refused as the model said.
- 600 of the accepted problems, by about 16,000 keys: random moves and undos, and then hints. The
  lanes matched the model after each key, and each count of fewest moves matched a search of every
  order of moves.
- Puzzles 1 to 24 of 16 seeds by the hints, negative seeds, and the largest seed and puzzle number.
- Odd numbers (signs, decimals, commas, zeros, other scripts, 200,000 digits), roots in the millions,
  and stories in Arabic, in 150 wide characters, and with "=" or an escape in them.
- A lesson through a link or a pipe, and one that's deleted during play.
- Undoing a finish and finishing again, leaving and coming back, keys sent in a burst, an account of
  1,204 moves, and resizing down to 1 by 1.

### For the owner to decide
README.md or NOTES.md allows each of these, but a user could be hurt by it.
1. **b still often says to restore first**, which the last ticket wanted to end. It happens in the
   sample lesson's best-known problem, `(100 dirhams and 2 squares) less 20 roots = 58 dirhams`, where
   the left side would come to nothing. The refusal depends on the root, which the student doesn't
   know yet, so they can't tell beforehand which balancings are allowed. This is the open question in
   NOTES.md.
2. **A problem that's numbered with # is dropped without a word.** `#1: 2 roots = 8 dirhams` is a
   comment. The other way round, `  # old: 2 roots = 6 dirhams`, with spaces before it, is played, and
   its story is "# old".
3. **A short screen can hide a refusal or a hint altogether.** At 60 by 15, with
   `--seed 1 --puzzle 19`, pressing r changes nothing on the screen. The line that says why has no row,
   though the sentence and the keys keep theirs. At 60 by 12, the problem in item 1 ends with "The root
   is …", and its roots are only in the account, which has one row to scroll in.
4. **A space between thousands can be read as a mixed number.** `1 000/4 dirhams = 2 roots` opens with
   "1 dirham", and not 250. `1 000 dirhams` and `1,000 dirhams` are refused.

## 2027-01-07, at 7477e00

No bug was found. This review looked where the one above didn't, and the code is the same.

### What was tried
- Puzzles 1 to 24 of all 10,000 seeds that the game can choose, by every order of moves (7.4 million
  equations), through a caller that isn't committed. Each needs its level's count of moves and ends in
  its own form, each round has all six forms, and no seed repeats a puzzle. After any move, the sentence
  and the line that tells the move need at most the six rows that they have at 80 by 24.

The rest was with the built program, on a terminal.
- About 540 random problems with large fractions, on screens 40 to 700 columns wide. Each picture's
  marks were counted, and each account was scrolled to its end with no word lost. The roots and the
  recipe's squaring and sum were read back from their words, and checked with separate arithmetic.
- Lessons with a byte-order mark, other line endings, UTF-16, Latin-1, no-break spaces, a problem given
  twice, and two files joined. Odd file names, a folder, and bad or repeated options.
- Stories of about 150 characters that wrap badly, or have emoji, combining marks or a change of direction.
- Ctrl-C, four signals, a closed terminal, and Ctrl-Z with a resize before `fg`. Function keys, Alt,
  pastes, mouse reports and bytes that aren't UTF-8, none of which makes a move. Keys behind the help,
  3,000 presses of n, and terminals of 2,000 by 500 and of no stated size.

### For the owner to decide
None of these breaks a rule in README.md or NOTES.md, but a user could be hurt by it.
1. **A story can swallow a problem without a word**, since it's all that comes before the last colon.
   `2 roots = 8 dirhams  # answer: 1 root = 4 dirhams` plays the answer. It opens finished, with 0 moves,
   and the problem is its story. Likewise, if two lessons are joined and the first has no last newline,
   `2 roots = 8 dirhamsSecond: 3 roots = 9 dirhams` is accepted, and only the second is played.
2. **A lesson that looks right can be refused for what can't be seen.** If two files that each begin
   with a byte-order mark are joined, the second one's first line is refused. `3 roots = 9 dirhams` is
   told that "a term begins with a positive number". A file whose lines end in a carriage return alone,
   and which begins with a comment, "has no problems".
3. **A very short screen hides terms, and a move still works on one.** At 60 by 10, with
   `--seed 1 --puzzle 19`, each lane loses its last term, and the only sign is an ellipsis on its border.
   Right, Down, Down leaves no pointer on the screen, and r then restores a shortfall that isn't shown.
4. **A lesson piped to standard input blames the terminal.** On a working terminal,
   `echo '2 roots = 8 dirhams' | tmp/main --lesson /dev/stdin` says "can't use the terminal: the path
   or the operation is invalid".
5. **One refusal asks for a move that's refused too.** In `40 dirhams less 1 square = 3 roots`, s on the
   roots says "Scale the squares". The only square is a shortfall, so s on it says to restore it first.
