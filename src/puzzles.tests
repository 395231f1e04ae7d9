import ./forms
import ./moves { Action, next_equations }
import ./notation { write }
import ./solution

// A plain model of what a pile is worth at a root, from the fractions that the player sees. The
// answer is in quarters of the equation's parts, which is exact for a root that's so many halves.
fn worth_of(sides: Equation, term: Term, root: Fraction) -> Int {
  amount = sides.quantity(term).amount
  power = match term.kind {
    :square => 2
    :root => 1
    :number => 0
  }

  top = amount.top * root.top.pow(power) * sides.parts_per_whole * 4
  bottom = amount.bottom * root.bottom.pow(power)
  expect top % bottom == 0
  top / bottom
}

fn pile_worths(sides: Equation, side: Side, root: Fraction) -> List<Int> {
  sides.lane(side).piles.map(pile => {
    worth_of(sides, pile.term, root) - pile.shortfalls.sum(term => worth_of(sides, term, root))
  })
}

// The puzzle's roots solve the equation, no other half from 1/2 to 20 does, and nothing is
// negative.
fn check_sound(sides: Equation, roots: [Fraction]) {
  for halves in 1..=40 {
    root = Fraction(halves, 2)
    (left, right) = (pile_worths(sides, :left, root), pile_worths(sides, :right, root))
    expect (left.sum() == right.sum()) == roots.has(root)
    if roots.has(root) { expect (left + right).all(worth => worth > 0) }
  }

  for side in Side.all {
    kinds = sides.lane(side).piles.map(pile => pile.term.kind)
    expect not kinds.is_empty() and Set.of(kinds).size == kinds.size
  }
}

fn check_finished(sides: Equation, puzzle: Puzzle) {
  standard = forms.recognize(sides) else panic("stuck at {write(sides)}")
  found = solution.solve(standard) else panic("{write(sides)} has no solution")
  expect standard.form == forms.recognize(puzzle.goal)?.form
  expect found.roots == puzzle.roots.sorted_by(root => 2 * root.top / root.bottom)
}

// Tries every order of moves, a move at a time.
fn check_every_way(puzzle: Puzzle) {
  var reached: List<Equation> = [puzzle.start], seen = Set<Text>(), count = 0
  var shortest: Int? = none
  while not reached.is_empty() {
    var further = List<Equation>()
    for sides in reached {
      check_sound(sides, puzzle.roots)
      next = next_equations(sides)
      expect next.is_empty() == (forms.recognize(sides) is not none)
      if next.is_empty() {
        check_finished(sides, puzzle)
        shortest = shortest else count
      }

      for after in next {
        if seen.add(write(after)) { further.push(after) }
      }
    }

    reached = further
    count += 1
  }

  expect shortest == moves.fewest(puzzle.start)
}

// Follows the hints, from wherever a player's choices have led.
fn check_one_way(puzzle: Puzzle, choices: [u8]) {
  var sides = puzzle.start
  for choice in choices {
    next = next_equations(sides)
    if not next.is_empty() { sides = next[choice % next.size] }
    check_sound(sides, puzzle.roots)
  }

  while moves.suggest(sides) is some(move) { sides = moves.make(sides, move).after }
  check_finished(sides, puzzle)
}

test "every order of moves keeps the roots, and gets stuck only at the puzzle's form" {
  check_every_way(build(each(0..4), each(1..=24)))
}

test "any puzzle can be finished after any moves" (seed: Int, number: Positive, choices: [u8; 6]) {
  check_one_way(build(seed, number), choices)
}

test "each round of six has all six forms" {
  (seed, first) = (each(0..5), each(1, 7, 13, 19, 25))
  found = List.filled_by(6, at => forms.recognize(build(seed, first + at).goal)?.form)
  expect Form.all.all(form => found.has(form))
}

test "the first three puzzles take one move each, and later ones take more" {
  seed = each(0..12)
  expect [1, 2, 3].map(number => moves.suggest(build(seed, number).start)?.action)
    == [Action.restore, Action.balance, Action.scale]
  expect [1, 2, 3, 4, 5, 7, 13, 19].map(number => moves.fewest(build(seed, number).start))
    == [1, 1, 1, 2, 3, 4, 5, 6]
}

test "fractional factors come in at puzzle 13, and fractional roots at 19" {
  number = each(1..=24)
  built = List.filled_by(40, seed => build(seed, number))
  expect built.any(puzzle => puzzle.start.parts_per_whole > 1) == (number >= 13)
  expect built.any(puzzle => puzzle.roots.any(root => root.bottom > 1)) == (number >= 19)
}

test "a seed repeats its puzzles, and another seed has others" {
  expect build(7, 20) == build(7, 20) and build(7, 20) != build(8, 20)
}

// A class may share a seed across machines and releases.
test "a seed's puzzles stay the same" {
  expect [1, 2, 3, 4, 5, 7, 13, 19].map(number => write(build(4821, number).start)) == [
    "4x = 117 - xx",
    "9x = xx + 2x",
    "32x = 2xx + 126",
    "xx - 8x + 27 = 36",
    "26 - 2x = 22",
    "279 - 16x + 3xx = 5xx - 27",
    "28 + x - 3 + 1/3xx - x = 15 + 3 2/3x",
    "8 1/2x - 1/3xx + 8 = 7x - 1 + 9 - x",
  ]
}

test "in the first two rounds, no lane starts with an amount and a shortfall of one kind" {
  start = build(each(0..6), each(1..=12)).start
  for lane in [start.left, start.right] {
    expect Kind.all.all(kind => lane.find(kind) is none or not is_short_of(lane, kind))
  }
}
