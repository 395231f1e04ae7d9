# Restore and Balance

Restore and Balance is a puzzle game for the terminal. It lets students feel how algebra worked before
there were negative numbers. An equation is shown as two lanes of squares, roots and plain numbers,
which are counted in dirhams. You carry terms between the lanes until the equation takes one of
al-Khwarizmi's six forms, and then you read its solution and your own steps in words.

The game can build its own puzzles, or play a teacher's. It's best on a UTF-8 terminal of 80 by 24 or
more, and it saves nothing.

## A first puzzle

Build the game, and open the fourth puzzle of seed 4821.

```sh
stet build
tmp/main --seed 4821 --puzzle 4
```

Today we'd write this one as x² − 8x + 27 = 36. Here the eight roots aren't a negative amount, but a
*shortfall*, which hangs under the square that it diminishes. Each term has a picture of its amount.
The screens below leave out the heading, the blank rows and the lists of forms and keys.

```text
╭───────────────────────────────────╮    ╭───────────────────────────────────╮
│▸1 square            ■             │ ══ │ 36 dirhams          ⣿⣿⣿⣿⡇         │
│ └ less 8 roots      ‖‖‖‖          │    │                                   │
│ 27 dirhams          ⣿⣿⣿⡆          │    │                                   │
╰───────────────────────────────────╯    ╰───────────────────────────────────╯
A square less eight roots, and twenty-seven dirhams equal thirty-six dirhams.
Bring the equation to one of the six forms.
```

Press **Down** to point at the shortfall, and then **r** to restore it. That adds eight roots to both
sides.

```text
╭───────────────────────────────────╮    ╭───────────────────────────────────╮
│ 1 square            ■             │ ══ │ 36 dirhams          ⣿⣿⣿⣿⡇         │
│▸27 dirhams          ⣿⣿⣿⡆          │    │ 8 roots             ‖‖‖‖          │
╰───────────────────────────────────╯    ╰───────────────────────────────────╯
A square and twenty-seven dirhams equal thirty-six dirhams and eight roots.
You restored the shortfall of eight roots, adding it to both sides.
```

Both sides have dirhams, and you're now pointing at the 27. Press **b** to balance them, which takes
the smaller amount from both sides. That leaves one of the six forms, so the game gives its root.

```text
╭───────────────────────────────────╮    ╭───────────────────────────────────╮
│ 1 square            ■             │ ══ │ 9 dirhams           ⣿⡀            │
│                                   │    │ 8 roots             ‖‖‖‖          │
╰───────────────────────────────────╯    ╰───────────────────────────────────╯
Form 6: roots and numbers equal squares. The root is nine.
```

Below the root is an account of your two steps, and then al-Khwarizmi's recipe for the solution. Press
**n** for the next puzzle, or **q** to quit.

## Playing

```sh
tmp/main                                      # a new set of puzzles
tmp/main --seed 4821                          # the same puzzles for a whole class
tmp/main --seed 4821 --puzzle 7               # those puzzles, from the seventh
tmp/main --lesson lessons/al-khwarizmi.txt    # a teacher's problems
```

| Key | What it does |
|-|-|
| Arrows | Point at a term, or scroll a page |
| r | **Restore** a shortfall, by adding it to both sides |
| b | **Balance** like terms, by taking the smaller from both sides |
| s | **Scale** to a single square, or to a single root if there are no squares |
| u, h | Undo a step, or get a hint |
| n, p | Go to the next or the previous puzzle. Each keeps its steps and its cursor until you quit |
| ?, q | Read the help, or quit |

The first three puzzles teach one move each, and each round of six has all six forms. Fractional
factors come in at puzzle 13, and fractional roots at 19.

### The order of moves

Hints restore first, then balance, then scale. You can scale first, or balance before you restore,
though you may then have to do it again. A shortfall itself can only be restored.

When you balance, any shortfalls stay under what's left of their amount. In a teacher's problem, a
*pair* of amounts may share a shortfall, and if one of them is used up, the other keeps it. Since there
are no negative amounts, a balancing is refused if, at one of the puzzle's roots, what's left wouldn't
be larger than its shortfalls together.

### Pictures

A tile is a square, a stroke is a root and a dot is a dirham. Each kind is drawn to the smallest scale
of 1, 2, 5, 10, 20, 50 and so on at which its pictures fit. In a picture that ends with "×5", each mark
stands for five. A small ▪ or · is a part of a mark. A screen that's too narrow for a kind's pictures
leaves them out.

### Small screens

If the heading, the lanes and two more rows don't fit, "Make the window taller." takes the puzzle's
place. Only n, p, ? and quitting work then. Once there's room, the puzzle is back as you left it.

After the heading and the lanes, rows go first to a hint, a refusal or a finished puzzle's roots. The
sentence, the keys and the account give way to those, and what still doesn't fit ends in an ellipsis.

## Writing a lesson

`--lesson FILE` plays your own problems, in your order. It can be used with `--puzzle`, but not with
`--seed`. [lessons/al-khwarizmi.txt](lessons/al-khwarizmi.txt) is a sample.

    # Al-Khwarizmi's problems
    1 square = 40 roots less 4 squares
    100 dirhams = 2 7/9 squares
    I divided ten into two parts: (100 dirhams and 2 squares) less 20 roots = 58 dirhams

Each line of the UTF-8 file is a problem, unless it's blank or a comment. A comment's first character
after any spaces or tabs is #. Anywhere else, # is ordinary text. A problem is two sides joined by "=".

- A **term** is a positive number (`3`, `7/12`, `25/9` or `2 7/9`) and then square, root or dirham,
  with or without an s. Capitals and extra spaces don't matter.
- A **mixed number**'s fraction must be less than one, and its top can't begin with 0. It needn't be
  in lowest terms, and the whole part may be 0. Thousands aren't set apart, so write `1000/4`, and not
  `1 000/4` or `1,000/4`.
- A **side** is amounts joined by "and". Each "less" and its term is a shortfall under the last amount
  before it, as in `20 dirhams less 1 root less 1 square and 3 roots`.
- A **pair** of amounts in round brackets shares the shortfall that must follow it. Use one where
  neither amount alone outweighs the shortfall. Either can be balanced or scaled, and once the
  shortfall is restored they're ordinary amounts, in the same order.
- What comes before the line's last colon is its **story**, which is shown under the lanes and in the
  account. It can't have "=", a tab or any other control character.

The whole lesson is checked first. If any line is bad, nothing is played, the exit status is 1, and
standard error has "line N: " and the first of these reasons that applies, for each bad line.

| Reason | When |
|-|-|
| can't be read | It doesn't follow the notation |
| too large | A term's number is over 1,000, the least common denominator of all its terms is over 1,000, a side has more than three shortfalls, or the story is over 150 characters. Numbers count in lowest terms |
| repeats a kind | Among a side's amounts, or among an amount or a pair and its shortfalls |
| every number solves it | The sides come to the same |
| has no positive root | Not even an irrational one |
| its root isn't a fraction | As in `1 square = 2 dirhams` |
| at the root R, a shortfall isn't smaller than what it diminishes | R is the lowest such root. An amount's shortfalls count together |

A file that can't be read or has no problems, a `--puzzle` past its last, or a `--seed` also gets a
message and status 1.

## What's proved

`stet prove` proves these rules of the numbers and equations that the game holds, for a seed's puzzles
and a teacher's alike. Each rule says what's true of an answer when the game gives one.

**Moves**
- No move or undo changes the equation's positive solutions.
- Restoring adds the chosen shortfall to both sides, and scaling divides every term by the chosen amount.
- Balancing takes the smaller of two like amounts from each side. Every other term keeps its number and
  its order, and the shortfalls stay under what's left.
- A move is refused exactly when a rule forbids it. Two like amounts are refused just when, at some
  root, balancing them would leave an amount or a pair no larger than its shortfalls together.

**Amounts**
- Each term is an exact fraction, and a shortfall never stands alone.
- At each of the puzzle's roots, every amount or pair is larger than its shortfalls. The game checks
  that whenever it builds a puzzle, reads a problem or balances, and the other moves can't break it.
- A lane never has two amounts of one kind, nor a shortfall under its own kind.

**Finishing**
- An equation counts as finished exactly when it's in one of the six forms, in any order of its terms
  and sides, and it's given the right form.
- There's always a move to make until the puzzle is finished. The hints take a shortest way, and the
  count of fewest moves is right.
- A finished puzzle's roots are all the positive fractions that solve the equation that you began with.
  If there are two, the smaller is first. Each number in the recipe is worked out correctly.

**Steps, hints and refusals**
- A puzzle's steps are the moves that you made and didn't undo, in your order, each with the amount that
  it moved and the equation that it left.
- A hint or a refusal is kept only while it's true of the term that you're pointing at.
- The hint and the refusal that tell you to scale are given only when some term can be scaled. The
  refusal that says nothing can be is given only when none can.

**Puzzles and lessons**
- A seed's puzzle has the same solutions as the form that it was built from, and at least one is a
  positive fraction.
- A teacher's equation, once it's been read, is accepted unchanged exactly when it repeats no kind, some
  positive fraction solves it but not every one, and its shortfalls are small enough at each root.
  Otherwise the reason for refusing it is true.
- An accepted lesson has one problem for each "=" outside its comments.
- The next or the previous puzzle is from the same seed or lesson. It has the steps and the cursor that
  you left it with, or else opens at its start. Nothing that you do in one puzzle changes another's steps.

**Pictures**
- The count of whole marks is how many times the scale goes into the amount, with a part of a mark just
  when something is left over. So at one scale, a larger amount never has a lower count.
- Given some pictures and the room for each, the game takes the smallest of its scales at which they fit.

## What's only tested

`stet test --scripts` runs the tests, which check these on examples and on generated input.

- The screen says what the game holds. The tests play whole games by the keys, read back the lanes, the
  sentence, the roots, the account and the recipe, and check them with arithmetic of their own.
- The game doesn't stop on an error, such as a number that's too large for 64 bits, and its search for
  a new puzzle ends.
- A lesson's line is read as exactly the terms that were written, the limits on its size are applied,
  and the messages have the right words and line numbers. Besides examples, 3,000 random problems are
  compared with a plain model that finds roots by trial.
- A puzzle needs as many moves as its level should, and each round has all six forms. A seed's puzzles
  stay the same from one release to the next, which is checked on eight of them.
- A puzzle ends in the very form that it was built from. The tests try every order of moves on 96
  puzzles, and random moves on others.
- Fractions are in lowest terms.
- Every term is shown on any screen that has the rows and columns for it. At 80 by 24, a seed's puzzle
  has its whole sentence, and a teacher's problem has its whole story.
- A puzzle with too few rows takes no move, and comes back as it was.
- A hint, a refusal or the roots are whole if the rows under the lanes can hold them, at every width from
  26 to 82 columns.
- The pictures on the screen are whole and have the right marks, at the smallest scale that has fitted
  since the puzzle's start. The tests read them back at every width from 32 to 104 columns.
- An opening line tells you to scale only when you can.
- An account is shown from its top when you come back to it.
- The keys, the cursor's movements, the words, the colors, the marks that moves put on the forms, the
  rest of the layout and the options are only tested too.

## The code

| In src/ | What it has |
|-|-|
| fraction, equation, moves | Amounts, lanes and the three moves |
| forms, solution | Recognizing the six forms, and finding the roots of a form or of any equation |
| puzzles | Building a puzzle backward |
| parser, problem, lesson | Reading a teacher's line, checking its equation, and a whole file of them |
| course | A seed's puzzles or a lesson's, by number |
| numerals, writer | Writing numbers, equations, moves and solutions in words |
| pictures | An amount in marks, and the choice of a scale |
| attempt, app | A player's steps, and the state of the interface |
| measures, styles | The screen's margin and sizes, and the styles that its parts share |
| layout | What gets a row on each page, and in what order |
| view | Choosing a page, and drawing it |
| lanes, notices, account, guide | The parts of a page: the lanes, the line under them, the account, and the help and forms |
| keys | What each key does, and the lists of keys |
| main | The options and the terminal |
| proofs/ | Lemmas behind the claims, each in a file that's named for its module |

A module's tests are beside it, in a .tests file of the same name. These have no module of their own:

| In src/ | What it has |
|-|-|
| player.tests | The one way that tests play by the keys |
| reading.tests, notation.tests | Reading the game's words and lanes back, and equations in modern notation |
| drafts.tests | Random problems, with a plain model of their checks |
| games.tests | Whole games, and this README's first puzzle |
| balancing.tests | Balancing before restoring, in every order of moves and by the keys |

The scripts in test/ run the built program, on a real terminal and on a very long lesson.
