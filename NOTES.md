# Notes

## Open questions
- The spec says "scale to a single square", but one of the six forms, roots equal numbers, has no
  square. For now it's finished when it has a single root, as in al-Khwarizmi's book.
- May a player cancel an amount that has a shortfall under it? What's left could be less than the
  shortfall, and so negative. For now that's refused until the shortfall is restored.
- Should a puzzle keep its steps when the player leaves it? For now one press of n or p loses them,
  and a finished puzzle's account too, with no warning and no undo. The game could ask first, or
  keep each puzzle's steps until it ends.
- Should a large amount's picture be drawn to a smaller scale? For now it's cut off with an ellipsis,
  at 80 columns above 112 dirhams or 28 roots, so 126 and 279 dirhams differ only in their digits.
  From the seventh puzzle on, about one in six starts with such a picture.

## Rules that must always hold
1. No move of mine, and no undo, gains or loses a positive solution.
2. Every amount is an exact fraction, and nothing is ever rounded.
3. I never meet a negative amount. A shortfall always hangs under an amount that's larger than it.
4. A finished form is recognized whatever the order of its terms and its sides, and nothing else is.
5. Every puzzle is built backward from a form, and I can finish it whatever moves I've made.
6. The solutions that I'm shown are the puzzle's positive solutions, all of them.
7. The account at the end tells the steps that I took, in my order.

## Other rules
- A restored shortfall joins the other lane's amount of its kind, if there is one, so a lane never has
  two amounts of one kind.
- Shortfalls nest one level deep, and are of another kind than the amount above them. They can't be
  balanced or chosen for scaling, only restored.
- Scaling is allowed before the other moves, though it may then have to be done again.
- Zero doesn't count as a root, so "a square equals five roots" has just one. The fifth form may have two,
  and both are shown.
- A refused move says why, and doesn't count. Nor does a hint or a step that was undone, and the
  account leaves them out.
- A hint or a refusal is about the term that's pointed at, so it goes when I point at another.
- A form that's been reached stays marked until the game ends.
- On a screen smaller than 80 by 24, the lanes come first. The sentence is cut short, and then the
  notice and the keys, before any term is. What's cut ends in an ellipsis. The six forms are listed
  only in the help.
- Letter keys work in either case.
