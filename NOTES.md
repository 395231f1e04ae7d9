# Notes

## Rules that must always hold
1. No move of mine, and no undo, gains or loses a positive solution.
2. Every amount is an exact fraction, and nothing is ever rounded.
3. I never meet a negative amount. A shortfall always hangs under an amount or a pair of amounts, and
   at each root that's larger than its shortfalls together.
4. A finished form is recognized whatever the order of its terms and its sides, and nothing else is.
5. Every puzzle but a teacher's is built backward from a form. I can finish any puzzle, a teacher's
   too, whatever moves I've made.
6. The solutions that I'm shown are the puzzle's positive solutions, all of them.
7. The account at the end tells the steps that I took, in my order.
8. Going to other puzzles and back never changes a puzzle's steps, and nothing that I do in one puzzle
   changes another's.
9. No picture is cut off, and on one screen a larger amount never has fewer whole marks than a smaller
   one of its kind.
10. A teacher's problem opens with exactly the terms that were written, in their order. It's refused
    only for one of the README's reasons, and only if that's true of it.
11. Balancing takes exactly the same amount from each side, and changes no other term's number.
12. The count of fewest moves is right, and the hints finish by a shortest way from wherever I've got to.
13. Every "=" outside a comment joins the sides of a problem that I can play, or else the lesson is
    refused.
14. No move is made while a term has no row on the screen.
15. I'm told to scale only when something can be scaled.

## Other rules
- A restored shortfall joins the other lane's amount of its kind, if there is one, so a lane never has
  two amounts of one kind.
- Shortfalls nest one level deep, and are of another kind than the amount or the pair above them.
  They can't be balanced or chosen for scaling, only restored.
- An amount with shortfalls under it can be balanced, and they stay under what's left, in their order.
  That's refused just when, at one of the puzzle's roots, what's left of either amount or its pair
  wouldn't be larger than its shortfalls together. So a lone amount with a shortfall is never used up.
- Either amount of a pair may be balanced, scaled, or joined by a restored shortfall of its kind. If
  one is used up, the other keeps the shortfall as an ordinary amount. If the shortfall is restored,
  they're two ordinary amounts, in the same order.
- "Roots equal numbers" has no square, and is finished at a single root.
- Scaling is allowed before the other moves, and balancing before restoring, though either may then
  have to be done again.
- Zero doesn't count as a root, so "a square equals five roots" has just one. The fifth form may have two,
  and both are shown.
- A refused move says why, and doesn't count. Nor does a hint or a step that was undone, and the
  account leaves them out.
- s on an amount of the wrong kind says "Scale the squares" if some other term can be scaled, and
  otherwise "Nothing can be scaled now. Restore or balance first."
- A hint or a refusal is about the term that's pointed at, so it goes when I point at another.
- A form that's been reached stays marked until the game ends. A teacher's problem that's already in
  a form opens finished, with 0 moves, and marks that form when it's opened.
- Each puzzle keeps its steps and its cursor until the game ends, and nothing is asked before I leave
  it. When I come back, the line under the lanes is its opening line, and a finished one shows its
  account from the top. One that I haven't visited opens at its start.
- Each kind has one scale for its pictures, in both lanes, for amounts and shortfalls alike, and above
  an account too. It's the smallest of 1, 2, 5, 10, 20, 50 and so on at which each of the kind's
  pictures fits in its row at the screen's present width, both in the equation that's shown and in
  every earlier one of the puzzle's steps. If none fits, that kind has no pictures.
- A picture has as many whole marks as the scale goes into the amount, and then the mark for a part of
  one if anything is left over. At any scale but 1 it ends with a space and the scale, as in "×5",
  which counts toward its width.
- On a screen smaller than 80 by 24, the sentence is cut short first, and then the keys. "There's no
  step to take back." has its rows as a refusal does, but an opening line or one that tells a step gives
  way before the keys. What has no row at all is left out. The six forms are listed only in the help.
- After a finished puzzle's roots, rows go to its form's title, a row of the account, and then the keys.
  The blank row in lanes of one term each comes last, and doesn't count toward the rows that they need.
- "Make the window taller." has the heading above it and its keys below, if there are rows for them. It
  goes by the lanes as they stand, so a move or an undo can bring it on. A hint, a refusal and the place
  in an account all outlast it.
- Letter keys work in either case.
- In a lesson, the heading counts the problems and has no seed, and n does nothing on the last. The
  opening line is the story, or else "Bring the equation to one of the six forms.", and the account
  has the story just above "At the start".
- At 80 by 24, a teacher's problem shows every term and its opening line. Its sentence is cut short
  if it has no room. Under 72 columns, the longest of its terms may end in an ellipsis.
- A lesson that isn't UTF-8 is a file that can't be read, and gets one message. Bad lines are
  reported before a `--puzzle` that's past the last.
- A story loses the spaces at its ends, and one that's then empty is no story. Its characters are
  counted as Unicode code points. A line or paragraph separator in it is shown as a space.
- A mixed number's whole part may be 0, and its fraction needn't be in lowest terms.
