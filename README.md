# Restore and Balance

A terminal puzzle about algebra before negative numbers. Carry terms between two lanes of squares,
roots and plain numbers (dirhams) until the equation takes one of al-Khwarizmi's six forms. Then read
the solution and your own steps in words.

    ╭───────────────────────────────────╮    ╭───────────────────────────────────╮
    │▸1 square            ■             │ ══ │ 36 dirhams          ⣿⣿⣿⣿⡇         │
    │ └ less 8 roots      ‖‖‖‖          │    │                                   │
    │ 27 dirhams          ⣿⣿⣿⡆          │    │                                   │
    ╰───────────────────────────────────╯    ╰───────────────────────────────────╯

## Playing

    stet build
    tmp/main                           # a new set of puzzles
    tmp/main --seed 4821 --puzzle 7    # the same puzzles for a whole class, from the seventh

It's best on a UTF-8 terminal of 80 by 24 or more. It saves nothing.

| Key | What it does |
|-|-|
| Arrows | Point at a term, or scroll a page |
| r | **Restore** a shortfall, by adding it to both sides |
| b | **Balance** like terms, by taking the smaller from both sides |
| s | **Scale** to a single square, or to a single root if there are no squares |
| u, h | Undo a step, or get a hint |
| n, p | Go to the next or the previous puzzle. Each keeps its steps until you quit |
| ?, q | Read the help, or quit |

The first three puzzles teach one move each, and each round of six has all six forms. Fractional
factors come in at puzzle 13, and fractional roots at 19.

A large amount is drawn to a smaller scale. In a picture that ends with "×5", each mark stands for
five. A screen that's too narrow for a kind's pictures leaves them out.

## What's proved

The proofs are about the game's own values. They stop before anything is written in digits or words.

- **Puzzles.** A puzzle has the same solutions as the standard form that it was built from, and at
  least one is a positive fraction.
- **Moves.** Each move does what its name says with the chosen term, and is refused only when one of
  the rules forbids it. No move or undo changes the equation's positive solutions.
- **Amounts.** The fraction that's worked out for each term is exact. At each of the puzzle's roots,
  every amount is larger than its shortfalls, at the start and after any moves. The builder gets
  that by checking each shortfall that it draws. (A shortfall can't stand alone, because the types
  have no place for one.) A lane never has two amounts of one kind, nor a shortfall under its own
  kind.
- **Forms.** An equation counts as finished exactly when it's in one of the six forms, in any order
  of its terms and sides, and it's given the right form.
- **Finishing.** After any moves, there's a move left to make unless the puzzle is finished. The
  hints reach the finish by a shortest way, and the count of fewest moves is right. A hint or a
  refusal is kept only while it's true of the term that you're pointing at.
- **Solutions.** The finish always finds the roots. They're positive and solve the equation that you
  began with, and no other positive fraction does. Two roots are distinct and rising. Each number
  that's worked out for a recipe is the one that the recipe calls for.
- **Steps.** The record has the moves that you made and didn't undo, in your order, each with the
  amount that it moved and the equation that it left. A refusal, a hint or pointing adds nothing to
  it.
- **Seeds.** Going to the next or the previous puzzle keeps the seed, and opens that seed's puzzle.
- **Coming back.** A puzzle that you've visited has the steps and the cursor that you left it with,
  and no hint or refusal. Any other opens at its start. No move, undo, hint or pointing in one puzzle
  changes another.
- **Scales.** The count of a picture's whole marks is how many times the scale goes into the amount,
  and a part of one is called for just when something is left over. At one scale, a larger amount never
  has a lower count. Given a kind's amounts and the room for each, the game finds the smallest of its
  scales at which they all fit, if there is one, by drawing and measuring them. Gathering the amounts,
  working out the room and drawing the marks are only tested.

## What's only tested

- That the screen says what the game holds. The tests play whole games by the keys, and read back
  the lanes, the sentence, the roots, the account and the recipe. They check those with arithmetic
  of their own.
- That the builder's search for a puzzle ends, that a puzzle needs as many moves as its level
  should, and that each round has all six forms.
- That a puzzle ends in the very form that it was built from. The tests try every order of moves on
  96 puzzles, and random moves on others.
- That a seed's puzzles stay the same from one release to the next, on eight of them.
- That fractions are in lowest terms.
- That every term is shown on any screen that has the rows for it, and that the equation's sentence
  is whole at 80 by 24.
- That the pictures on the screen are whole, and that each kind's are at the smallest scale that has
  fitted since the puzzle's start. The tests read them back at every width from 32 to 104 columns,
  and at some others.
- That an account is shown from its top when you come back to it.
- Which key does what, the words for a refusal, where the cursor goes, the marks on the forms, the
  rest of the layout and the options.

Overflow is checked as the game runs, so no number wraps around. The proofs cover numbers that fit
in 64 bits.

## The code

| In src/ | What it has |
|-|-|
| fraction, equation, moves | Amounts, lanes and the three moves |
| forms, solution | Recognizing and solving the six forms |
| puzzles | Building a puzzle backward |
| numerals, words | Everything in words |
| pictures | An amount in marks, and the choice of a scale |
| attempt, app | A player's steps, and the state of the interface |
| view, lanes, account, guide, main | The screen and its keys |
| proofs/ | The lemmas behind the claims |
| games.tests, reading.tests | Whole games, and a reader of the game's words |
