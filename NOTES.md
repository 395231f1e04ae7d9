# Notes

## Rules that must always hold
1. No move of mine, and no undo, gains or loses a positive solution.
2. Every amount is an exact fraction, and nothing is ever rounded.
3. I never meet a negative amount. A shortfall always hangs under an amount or a pair of amounts, and
   at each root that's larger than its shortfalls together.
4. A finished form is recognized whatever the order of its terms and its sides, and nothing else is.
5. Every puzzle but a teacher's is built backward from a form. Whatever moves I've made, in a
   teacher's puzzle too, the hints finish it by a shortest way, and the count of fewest moves is right.
6. The solutions that I'm shown are the puzzle's positive solutions, all of them.
7. The account at the end tells the steps that I took, in my order.
8. Going to other puzzles and back never changes a puzzle's steps, and nothing that I do in one puzzle
   changes another's.
9. No picture is cut off, and on one screen a larger amount never has fewer whole marks than a smaller
   one of its kind.
10. Every "=" outside a lesson's comments joins the sides of a problem that I can play, with exactly the
    terms that were written, in their order. Or else the lesson is refused, for one of the README's
    reasons that's true of it.
11. Balancing takes exactly the same amount from each side, and changes no other term's number.
12. No move is made while a term has no row on the screen.
13. I'm told to scale only when something can be scaled.

## Other rules

### Moves
- A restored shortfall joins the other lane's amount of its kind, if there is one, even in a pair.
- Shortfalls nest one level deep.
- Zero doesn't count as a root, so "a square equals five roots" has just one.
- A refused move says why, and doesn't count. Nor does a hint or a step that was undone, and the
  account leaves them out.
- s on an amount of the wrong kind says "Scale the squares" if some other term can be scaled, and
  otherwise "Nothing can be scaled now. Restore or balance first."
- A hint or a refusal goes when I point at another term.
- Letter keys work in either case.

### Going from puzzle to puzzle
- A form that's been reached stays marked until the game ends.
- Nothing is asked before I leave a puzzle. When I come back, the line under the lanes is its opening
  line, and a finished one shows its account from the top.

### Pictures
- A kind's one scale serves both lanes, amounts and shortfalls alike, and above an account too. Its
  pictures have to fit at the screen's present width, both in the equation that's shown and in every
  earlier one of the puzzle's steps. The "×5" at a picture's end counts toward its width.

### Small screens
- On a screen smaller than 80 by 24, the six forms are listed only in the help. The sentence is cut
  short first, and then the keys. "There's no step to take back." has its rows as a refusal does, but an
  opening line or one that tells a step gives way before the keys. What has no row at all is left out.
- After a finished puzzle's roots, rows go to its form's title, a row of the account, and then the keys.
  The blank row in lanes of one term each comes last, and doesn't count toward the rows that they need.
- "Make the window taller." has the heading above it and its keys below, if there are rows for them. It
  goes by the lanes as they stand, so a move or an undo can bring it on.

### Lessons
- The heading counts the problems and has no seed, and n does nothing on the last. With no story, the
  opening line is "Bring the equation to one of the six forms." The account has a story just above
  "At the start".
- A problem that's already in a form opens finished, with 0 moves, and marks that form then.
- At 80 by 24, a problem shows every term and its opening line, and its sentence is cut short if it has
  no room. Under 72 columns, the longest of its terms may end in an ellipsis.
- A lesson that isn't UTF-8 is a file that can't be read, and gets one message. Bad lines are
  reported before a `--puzzle` that's past the last.
- A story loses the spaces at its ends, and one that's then empty is no story. Its characters are
  counted as Unicode code points. A line or paragraph separator in it is shown as a space.
