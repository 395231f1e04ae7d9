# Restore and Balance

A terminal puzzle about algebra before negative numbers. Carry terms between two lanes of squares,
roots and plain numbers (dirhams) until the equation takes one of al-Khwarizmi's six forms. Then read
the solution and your own steps in words.

    ╭───────────────────────────────────╮    ╭───────────────────────────────────╮
    │▸1 square            ■             │ ══ │ 36 dirhams          ⣿⣿⣿⣿⡇         │
    │ └ less 8 roots      ‖‖‖‖          │    │                                   │
    │ 27 dirhams          ⣿⣿⣿⡆          │    │                                   │
    ╰───────────────────────────────────╯    ╰───────────────────────────────────╯

## Playing

    stet build
    tmp/main                           # a new set of puzzles
    tmp/main --seed 4821 --puzzle 7    # the same puzzles for a whole class, from the seventh
    tmp/main --lesson lessons/al-khwarizmi.txt    # a teacher's problems

It's best on a UTF-8 terminal of 80 by 24 or more. It saves nothing.

If the heading, the lanes and two more rows don't fit, "Make the window taller." takes the puzzle's
place. Only n, p, ? and quitting work then. Once there's room, the puzzle is back as you left it.
After the heading and the lanes, rows go first to a hint, a refusal or a finished puzzle's roots. The
sentence, the keys and the account give way to those, and what still doesn't fit ends in an ellipsis.

| Key | What it does |
|-|-|
| Arrows | Point at a term, or scroll a page |
| r | **Restore** a shortfall, by adding it to both sides |
| b | **Balance** like terms, by taking the smaller from both sides |
| s | **Scale** to a single square, or to a single root if there are no squares |
| u, h | Undo a step, or get a hint |
| n, p | Go to the next or the previous puzzle. Each keeps its steps until you quit |
| ?, q | Read the help, or quit |

You can scale first, or balance before you restore, though you may then have to do it again. When you
balance, any shortfalls stay under what's left of their amount, and if one of a pair is used up, the
other keeps the shortfall. Since there are no negative amounts, it's refused if, at one of the puzzle's
roots, what's left wouldn't be larger than its shortfalls. A shortfall itself can only be restored.
Hints restore first, then balance, then scale.

The first three puzzles teach one move each, and each round of six has all six forms. Fractional
factors come in at puzzle 13, and fractional roots at 19.

Each kind is drawn to the smallest scale of 1, 2, 5, 10, 20, 50 and so on at which its pictures fit. In
a picture that ends with "×5", each mark stands for five. A screen that's too narrow for a kind's
pictures leaves them out.

## Writing a lesson

`--lesson FILE` plays your own problems, in your order. It can be used with `--puzzle`, but not with
`--seed`. [lessons/al-khwarizmi.txt](lessons/al-khwarizmi.txt) is a sample.

    # Al-Khwarizmi's problems
    1 square = 40 roots less 4 squares
    100 dirhams = 2 7/9 squares
    I divided ten into two parts: (100 dirhams and 2 squares) less 20 roots = 58 dirhams

Each line of the UTF-8 file is a problem, unless it's blank or a comment. A comment's first character
after any spaces or tabs is #. Anywhere else, # is ordinary text. A problem is two sides joined by "=".

- A **term** is a positive number (`3`, `7/12`, `25/9` or `2 7/9`) and then square, root or dirham,
  with or without an s. Capitals and extra spaces don't matter.
- A **mixed number**'s fraction must be less than one, and its top can't begin with 0. It needn't be
  in lowest terms, and the whole part may be 0. Thousands aren't set apart, so write `1000/4`, and not
  `1 000/4` or `1,000/4`.
- A **side** is amounts joined by "and". Each "less" and its term is a shortfall under the last amount
  before it, as in `20 dirhams less 1 root less 1 square and 3 roots`.
- A **pair** of amounts in round brackets shares the shortfall that must follow it. Use one where
  neither amount alone outweighs the shortfall. Either can be balanced or scaled, and once the
  shortfall is restored they're ordinary amounts, in the same order.
- What comes before the line's last colon is its **story**, which is shown under the lanes and in the
  account. It can't have "=", a tab or any other control character.

The whole lesson is checked first. If any line is bad, nothing is played, the exit status is 1, and
standard error has "line N: " and the first of these reasons that applies, for each bad line.

| Reason | When |
|-|-|
| can't be read | It doesn't follow the notation |
| too large | A term's number is over 1,000, the least common denominator of all its terms is over 1,000, a side has more than three shortfalls, or the story is over 150 characters. Numbers count in lowest terms |
| repeats a kind | Among a side's amounts, or among an amount or a pair and its shortfalls |
| every number solves it | The sides come to the same |
| has no positive root | Not even an irrational one |
| its root isn't a fraction | As in `1 square = 2 dirhams` |
| at the root R, a shortfall isn't smaller than what it diminishes | R is the lowest such root. An amount's shortfalls count together |

A file that can't be read or has no problems, a `--puzzle` past its last, or a `--seed` also gets a
message and status 1.

## What's proved

These rules are proved of the numbers and equations that the game holds, for a seed's puzzles and a
teacher's alike. Showing them on the screen, in digits, words or pictures, is only tested. So is that
the game never stops on an error, such as a number too large for 64 bits. No number wraps around.

- **Puzzles.** A seed's puzzle has the same solutions as the standard form that it was built from,
  and at least one is a positive fraction.
- **Lessons.** A teacher's equation is accepted, unchanged, exactly when it repeats no kind, some
  positive fraction solves it but not every one, and its shortfalls are small enough at each root.
  Otherwise the reason for refusing it is true, and a root that's named is the lowest where a shortfall
  is too large. A lesson that's accepted has as many problems as it has "=" outside comments, and each
  problem's line has just one. Reading the equations from the file and checking their sizes are only
  tested.
- **Moves.** Restoring adds the chosen shortfall to both sides, and scaling divides every term by the
  chosen amount. A move is refused only when a rule forbids it. No move or undo changes the equation's
  positive solutions.
- **Balancing.** It takes the smaller of two like amounts from each side. Every other term keeps its
  number and its order, and the shortfalls stay under what's left. It's refused for two like amounts
  exactly when, at some root, it would leave an amount or a pair no larger than its shortfalls together.
- **Amounts.** Each term is an exact fraction, and a shortfall never stands alone. At each of the
  puzzle's roots, every amount or pair is larger than its shortfalls. The game checks that whenever it
  builds a puzzle, reads a problem or balances, and the other moves can't break it. A lane never has
  two amounts of one kind, nor a shortfall under its own kind.
- **Forms.** An equation counts as finished exactly when it's in one of the six forms, in any order
  of its terms and sides, and it's given the right form.
- **Finishing.** After any moves, there's a move left to make unless the puzzle is finished. The
  hints reach the finish by a shortest way, and the count of fewest moves is right. A hint or a
  refusal is kept only while it's true of the term that you're pointing at. The hint and the refusal
  that tell you to scale are given only when some term can be scaled, and the refusal that says nothing
  can be only when none can.
- **Solutions.** A finished puzzle always gets its roots. They're positive and solve the equation that
  you began with, and no other positive fraction does. If there are two, they differ, and the smaller
  is first. Each number in al-Khwarizmi's recipe is worked out correctly.
- **Steps.** The game keeps the moves that you made and didn't undo, in your order, each with the
  amount that it moved and the equation that it left. A refusal, a hint or pointing is never a step.
- **Changing puzzles.** The next or the previous puzzle is from the same seed or lesson. One that
  you've visited has the steps and the cursor that you left it with, and no hint or refusal. Any other
  opens at its start. Opening a puzzle marks its form as reached if it's finished, and changes no other
  mark. No move, undo, hint or pointing in one puzzle changes another.
- **Pictures.** The count of whole marks is how many times the scale goes into the amount, with a part
  of a mark exactly when something is left over. So at one scale, a larger amount never has a lower
  count. The game takes the smallest of its scales at which all of a kind's pictures fit, if there is
  one. Which pictures it measures, how much room each has, and drawing the marks are only tested.

## What's only tested

- That the screen says what the game holds. The tests play whole games by the keys, and read back
  the lanes, the sentence, the roots, the account and the recipe. They check those with arithmetic
  of their own.
- That a line is read as exactly the terms that were written, that the limits on its size are
  applied, and the words and line numbers of the messages. Besides examples, 3,000 random problems
  are compared with a plain model that finds roots by trial.
- That the builder's search for a puzzle ends, that a puzzle needs as many moves as its level
  should, and that each round has all six forms.
- That a puzzle ends in the very form that it was built from. The tests try every order of moves on
  96 puzzles, and random moves on others.
- That a seed's puzzles stay the same from one release to the next, on eight of them.
- That fractions are in lowest terms.
- That every term is shown on any screen that has the rows and columns for it, and that at 80 by 24 a seed's
  puzzle has its whole sentence, and a teacher's problem its whole story.
- That a puzzle with too few rows takes no move, and comes back as it was.
- That a hint, a refusal or the roots are whole if the rows under the lanes can hold them, at every
  width from 26 to 82 columns.
- That the pictures on the screen are whole, and that each kind's are at the smallest scale that has
  fitted since the puzzle's start. The tests read them back at every width from 32 to 104 columns,
  and at some others.
- That an account is shown from its top when you come back to it.
- That an opening line tells you to scale only when you can.
- Which key does what, the words for a refusal, where the cursor goes, the marks that moves put on
  the forms, that n stops at a lesson's last problem, the rest of the layout and the options.

## The code

| In src/ | What it has |
|-|-|
| fraction, equation, moves | Amounts, lanes and the three moves |
| forms, solution | Recognizing and solving the six forms |
| puzzles | Building a puzzle backward |
| wording, problem, lesson | Reading a teacher's line, checking its equation, and a whole file of them |
| course | A seed's puzzles or a lesson's, by number |
| numerals, words | Everything in words |
| pictures | An amount in marks, and the choice of a scale |
| attempt, app | A player's steps, and the state of the interface |
| view, lanes, account, guide, main | The screen and its keys |
| proofs/ | The lemmas behind the claims |
| games.tests, reading.tests | Whole games, and a reader of the game's words |
| balancing.tests | Every order of moves, with a plain model of balancing |
| classes.tests, drafts.tests | A class's games by the keys, and random problems with a model of their checks |
