# Restore and Balance

A terminal puzzle about algebra before negative numbers. Carry terms between two lanes of squares,
roots and plain numbers (dirhams) until the equation takes one of al-Khwarizmi's six forms. Then read
the solution and your own steps in words.

    ╭───────────────────────────────────╮    ╭───────────────────────────────────╮
    │▸100 dirhams         ⣿⣿⣿⣿⣿⣿⣿⣿⣿⣿⣿⣿⡇ │ ══ │ 58 dirhams          ⣿⣿⣿⣿⣿⣿⣿⡄      │
    │ └ less 20 roots     ‖‖‖‖‖‖‖‖‖‖    │    │                                   │
    │ 2 squares           ■■            │    │                                   │
    ╰───────────────────────────────────╯    ╰───────────────────────────────────╯

## Playing

    stet build
    tmp/main                           # a new set of puzzles
    tmp/main --seed 4821 --puzzle 7    # the same puzzles for a whole class, from the seventh

It's best on a UTF-8 terminal of 80 by 24 or more. It saves nothing.

| Key | What it does |
|-|-|
| Arrows | Point at a term, or scroll a page |
| r | **Restore** a shortfall, by adding it to both sides |
| b | **Balance** like terms, by taking the smaller from both sides |
| s | **Scale** to a single square, or to a single root if there are no squares |
| u, h | Undo a step, or get a hint |
| n, p | Go to the next or the previous puzzle |
| ?, q | Read the help, or quit |

The first three puzzles teach one move each, and each round of six has all six forms. Fractional
factors come in at puzzle 13, and fractional roots at 19.

## What's proved

- No move or undo changes the equation's positive solutions.
- The fraction that's worked out for each term is exact. Writing it in digits or words is only tested.
- If each amount is larger than its shortfalls at the start, it stays so after any moves. (A
  shortfall can't stand alone, because the types have no place for one.)
- An equation counts as finished exactly when it's in one of the six forms, in any order of its terms
  and sides, and it's given the right form.
- The roots that are found at the finish are positive and solve the equation that you began with, and
  no other positive fraction does.

## What's only tested

- That each move does just what its name says, and is refused only when it should be.
- That a puzzle starts with no amount outweighed by its shortfalls, can be finished after any moves,
  and ends in the form that it was built from. The tests try every order of moves on 96 puzzles, and
  random moves on others. That its roots are fractions is also checked as the game runs.
- That hints give a shortest way, and the count of fewest moves.
- The words, the numbers in the middle of a recipe, the screen and the keys.

Overflow is checked as the game runs.

## The code

| In src/ | What it has |
|-|-|
| fraction, equation, moves | Amounts, lanes and the three moves |
| forms, solution | Recognizing and solving the six forms |
| puzzles | Building a puzzle backward |
| numerals, words | Everything in words |
| attempt, app | A player's steps, and the state of the interface |
| view, lanes, account, guide, main | The screen and its keys |
