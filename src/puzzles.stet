// Builds each puzzle backward: it starts from a standard form whose roots it has chosen, and undoes
// a scaling, then balancings, then restorations.
part proofs/puzzles

import random { Rng }
import ./equation { Equation, Kind, Lane, Pile, Side, Term, Worth }
import ./forms { Form }
import ./fraction { Fraction, Positive, zero_product }

// `goal` is the standard form that `start` was built from, and `roots` are its solutions.
pub data Puzzle { start: Equation, goal: Equation, roots: List<Fraction> }

type Scaling = single | whole_factor | any_factor

// How many of each move a puzzle takes, and what else makes it harder.
data Level {
  shortfalls: Size,
  like_terms: Size,
  scaling: Scaling = :single,
  is_tangled: Bool = false,  // a lane may have an amount and a shortfall of one kind
  has_halves: Bool = false,  // the root may end in a half
}

// The first three puzzles teach one move each.
table level_of(number: Int) -> Level {
  1       => Level { shortfalls: 1, like_terms: 0 }
  2       => Level { shortfalls: 0, like_terms: 1 }
  3       => Level { shortfalls: 0, like_terms: 0, scaling: :whole_factor }
  4       => Level { shortfalls: 1, like_terms: 1 }
  5..=6   => Level { shortfalls: 1, like_terms: 1, scaling: :whole_factor }
  7..=12  => Level { shortfalls: 2, like_terms: 1, scaling: :whole_factor }
  13..=18 => Level { shortfalls: 2, like_terms: 2, scaling: :any_factor, is_tangled: true }
  else    => Level { shortfalls: 3, like_terms: 2, scaling: :any_factor, is_tangled: true, has_halves: true }
}

const whole_factors: List<(Positive, Positive)> = [(2, 1), (3, 1), (4, 1)]

const fractional_factors: List<(Positive, Positive)> = [
  (1, 2),
  (1, 3),
  (2, 3),
  (3, 4),
  (3, 2),
  (5, 2),
]

// The most of each kind that's added to both sides.
table most_added(kind: Kind) -> Int {
  :square => 3
  :root   => 9
  :number => 30
}

// The same seed and number always give the same puzzle.
pub fn build(seed: Int, number: Positive) -> Puzzle {
  claim result.is_built_from(form_of(seed, number))

  form = form_of(seed, number)
  var rng = random.stream(seed, number)
  loop {
    if draw_puzzle(form, level_of(number), edit rng) is some(puzzle) { return puzzle }
  }
}

// Each round of six puzzles has every form once, in an order of its own.
fn form_of(seed: Int, number: Positive) -> Form {
  var round = Form.all.map(form => form)
  var rng = random.stream(seed, -((number - 1) / round.size))
  rng.shuffle(edit round)
  round[(number - 1) % round.size]
}

// Returns none if the amounts that it drew have no room for the level's shortfalls.
fn draw_puzzle(form: Form, level: Level, edit rng: Rng) -> Puzzle? {
  claim if result is some(puzzle) { puzzle.is_built_from(form) }

  (goal, roots) = draw_goal(form, level.has_halves, edit rng)
  var start = goal
  match level.scaling {
    :single => {}
    :whole_factor => multiply(edit start, pick(whole_factors, edit rng))
    :any_factor => multiply(edit start, pick(whole_factors + fractional_factors, edit rng))
  }

  for kind in rng.sample(Kind.all, level.like_terms) {
    invariant every worth: Worth { start.is_positive(worth) }

    term = Term { kind, parts: rng.between(1, most_added(kind)) * start.parts_per_whole }
    start.left.add(term)
    start.right.add(term)
  }

  worths = roots.map(root => Worth.at(root))
  for _ in 0..level.shortfalls {
    invariant start.has_solutions_of(goal) and start.is_tidy()
    invariant every worth in worths { start.is_positive(worth) }  // No shortfall is too large.

    start = try with_a_shortfall(start, worths, level.is_tangled, edit rng)
  }

  shuffle(edit start.left, edit rng)
  shuffle(edit start.right, edit rng)
  if rng.below(2) == 0 { swap(edit start.left, edit start.right) }
  prove start.has_solutions_of(goal)  // The order of the terms and the sides doesn't matter.
  proof equation.sound_at_its_roots(start, roots, worths)
  Puzzle { start, goal, roots }
}

fn shuffle(edit lane: Lane, edit rng: Rng) {
  claim every worth: Worth { lane.value(worth) == (old lane).value(worth) }
  claim every worth: Worth {
    if (old lane).is_positive(worth) { lane.is_positive(worth) }
  }

  claim if (old lane).is_tidy() { lane.is_tidy() }

  rng.shuffle(edit lane.piles)
}

// Chooses the root first, so that the solution is always a fraction.
fn draw_goal(form: Form, has_halves: Bool, edit rng: Rng) -> (Equation, List<Fraction>) {
  claim forms.is_in_form(result.0, form) and result.0.is_tidy() and result.0.has_no_shortfalls()
  claim 1 <= result.1.size <= 2 and result.0.has_roots(result.1)

  root = if has_halves { Fraction(rng.between(3, 16), 2) } else { Fraction(rng.between(2, 9), 1) }
  whole = root.bottom * root.bottom
  (square, root_parts) = (root.top * root.top, root.top * root.bottom)
  one_square = Term { kind: :square, parts: whole }
  var roots: List<Fraction> = [root]
  spec var drawn = 0
  (left, right) = match form {
    :squares_equal_roots => (lane_of([one_square]), lane_of([roots_of(root_parts)]))
    :squares_equal_numbers => (lane_of([one_square]), lane_of([numbers_of(square)]))
    :roots_equal_numbers => (lane_of([roots_of(whole)]), lane_of([numbers_of(root_parts)]))
    :squares_and_roots_equal_numbers => {
      count = rng.between(1, 10)
      spec drawn = count
      (
        lane_of([one_square, roots_of(count * whole)]),
        lane_of([numbers_of(square + count * root_parts)]),
      )
    }
    :squares_and_numbers_equal_roots => {
      other = rng.between(1, 9)
      roots.push_unique(Fraction(other, 1))
      spec drawn = other
      (
        lane_of([one_square, numbers_of(other * root_parts)]),
        lane_of([roots_of(root_parts + other * whole)]),
      )
    }
    :roots_and_numbers_equal_squares => {
      count = rng.between(1, (root.top - 1) / root.bottom)  // less than the root
      spec drawn = count
      (
        lane_of([roots_of(count * whole), numbers_of(square - count * root_parts)]),
        lane_of([one_square]),
      )
    }
  }

  goal = Equation { left, right, parts_per_whole: whole }
  proof drawn_roots(goal, form, root, drawn, roots)
  (goal, roots)
}

fn lane_of(terms: [Term]) -> Lane {
  claim every kind: Kind {
    result.amount(kind) == terms.sum(term => term.parts_of(kind)) and result.lack(kind) == 0
  }

  Lane { piles: terms.map(term => Pile { term }) }
}

fn roots_of(parts: Positive) -> Term { Term { kind: :root, parts } }

fn numbers_of(parts: Positive) -> Term { Term { kind: :number, parts } }

fn multiply(edit sides: Equation, factor: (Positive, Positive)) {
  proved require sides.has_no_shortfalls() and sides.is_tidy()
  claim sides.has_no_shortfalls() and sides.is_tidy() and sides.has_solutions_of(old sides)

  multiply_lane(edit sides.left, factor.0)
  multiply_lane(edit sides.right, factor.0)
  sides.parts_per_whole *= factor.1
}

fn multiply_lane(edit lane: Lane, factor: Positive) {
  proved require lane.is_tidy() and every pile in lane.piles { pile.shortfalls.is_empty() }
  proved require lane.has_no_pairs()  // So there's no partner to multiply.
  claim lane.is_tidy() and every pile in lane.piles { pile.shortfalls.is_empty() }
  claim every worth: Worth { lane.value(worth) == factor * (old lane).value(worth) }

  for edit pile in lane.piles { pile.term.parts *= factor }
  proof multiplied((old lane).piles, lane.piles, factor)
}

// Undoes a restoration: some or all of a pile leaves its lane, and becomes a shortfall under an
// amount of another kind in the other lane.
fn with_a_shortfall(
  sides: Equation,
  worths: [Worth],
  is_tangled: Bool,
  edit rng: Rng,
) -> Equation? {
  proved require sides.is_tidy()
  claim if result is some(after) { can_replace(after, sides, worths) }

  var ways = List<List<Equation>>()
  for side in Side.all {
    invariant every way in ways {
      every after in way { can_replace(after, sides, worths) }
    }

    for host, pile in sides.lane(side).piles {
      for source, giver in sides.lane(side.other()).piles {
        kind = giver.term.kind
        if pile.has_amount(kind) or is_short_of(sides.lane(side), kind) { continue }
        if not is_tangled and sides.lane(side).find(kind) is not none { continue }
        carried = amounts_to_carry(giver, sides.parts_per_whole)
          .map(parts => carry(sides, side, host, source, parts))
          .filter(after => worths.all(worth => after.has_no_negatives(worth)))
        if not carried.is_empty() { ways.push(carried) }
      }
    }
  }

  // Small amounts make dull puzzles, so half of the time this carries the most that it can.
  amounts = try rng.choice(ways)
  if rng.below(2) == 0 { amounts.last() } else { rng.choice(amounts) }
}

fn is_short_of(lane: Lane, kind: Kind) -> Bool {
  lane.piles.any(pile => pile.shortfalls.any(shortfall => shortfall.kind == kind))
}

// Each whole amount that's less than the pile, and then all of it, unless it has shortfalls to
// hold.
fn amounts_to_carry(pile: Pile, whole: Positive) -> List<Positive> {
  var amounts = List<Positive>()
  for parts in whole..pile.term.parts by whole { amounts.push(parts) }
  if pile.shortfalls.is_empty() { amounts.push(pile.term.parts) }
  amounts
}

fn carry(sides: Equation, side: Side, host: Size, source: Size, parts: Positive) -> Equation {
  require host < sides.lane(side).piles.size and source < sides.lane(side.other()).piles.size
  claim every worth: Worth { result.tilt(worth) == sides.tilt(worth) }
  claim if sides.is_tidy()
      and not sides.lane(side).piles[host]
        .has_amount(sides.lane(side.other()).piles[source].term.kind) {
    result.is_tidy()
  }

  var after = sides
  term = Term { kind: sides.lane(side.other()).piles[source].term.kind, parts }
  after.lane(side.other()).take_away(source, term)
  after.lane(side).piles[host].shortfalls.push(term)
  after
}

fn pick<T: Copy>(items: [T], edit rng: Rng) -> T { items[rng.below(items.size)] }

// What a puzzle has to be, for the claims.

pub spec fn Puzzle.is_built_from(self, form: Form) -> Bool {
  forms.is_in_form(@goal, form)
    and @start.has_solutions_of(@goal)
    and @start.has_roots(@roots)
    and @start.is_sound()
}

spec fn can_replace(after: Equation, before: Equation, worths: [Worth]) -> Bool {
  after.has_solutions_of(before)
    and after.is_tidy()
    and every worth in worths { after.is_positive(worth) }
}
