// Finds roots. A standard form is solved by al-Khwarizmi's recipe for it, keeping the working to
// show the player, and any other equation by the form that it comes to.
part proofs/solution

import ./equation { Equation, Kind, Lane, Worth }
import ./forms { Form, Standard }
import ./fraction { Fraction, Natural, Positive, zero_product }

// The forms with three terms are solved by halving the roots.
pub data Halving {
  half: Fraction,
  half_squared: Fraction,
  combined: Fraction,  // with the numbers added, or in the fifth form taken away
  combined_root: Fraction,
}

pub type Working =
  | by_roots  // the root is the number of roots
  | by_square_root(square: Fraction)
  | by_numbers  // the root is the number
  | by_halving(Halving)

// The roots are in rising order. Only the fifth form can have two.
pub data Solution { working: Working, roots: List<Fraction> }

// Why an equation has no list of positive fractions for its roots.
pub type Unsolvable = always_true | no_positive_root | irrational_root

// Any equation's positive roots, in rising order. It fails with an Unsolvable if there's no such
// list of fractions.
pub fn find_roots(sides: Equation) -> List<Fraction> {
  claim if succeeds { sides.has_roots(result) and is_one_or_two_rising(result) }

  claim if fails Unsolvable(reason) { is_true_of(reason, sides) }

  proof equation.tilt_by_kinds(sides)
  (squares, roots, numbers) = (net(sides, :square), net(sides, :root), net(sides, :number))
  if squares == 0 and roots == 0 and numbers == 0 { fail Unsolvable.always_true }
  standard = forms.reduce(squares, roots, numbers) else fail Unsolvable.no_positive_root
  if is_impossible(standard) {
    proof never_level(sides)
    fail Unsolvable.no_positive_root
  }

  found = solve(standard) else {
    // A fraction that solved the equation would solve its form too.
    prove every worth: Worth { not sides.is_solved_at(worth) } by {
      if sides.is_solved_at(worth) { has_a_root(sides, standard) }
    }

    fail Unsolvable.irrational_root
  }

  proof same_roots(sides, standard, found.roots)
  found.roots
}

// Al-Khwarizmi's own test: half the roots times itself is less than the number.
fn is_impossible(standard: Standard) -> Bool {
  standard.form is :squares_and_numbers_equal_roots
    and standard.roots * standard.roots < 4 * standard.parts_per_whole * standard.numbers
}

// How many more parts of a kind the left lane comes to than the right.
fn net(sides: Equation, kind: Kind) -> Int { held(sides.left, kind) - held(sides.right, kind) }

fn held(lane: Lane, kind: Kind) -> Int {
  claim result == lane.amount(kind) - lane.lack(kind)

  var parts = 0
  for pile in lane.piles {
    if pile.term.kind == kind { parts += pile.term.parts }
    if pile.partner is some(partner) and partner.kind == kind { parts += partner.parts }
    parts -= pile.shortfalls.sum(shortfall => if shortfall.kind == kind {
      shortfall.parts
    } else {
      0
    })
  }

  parts
}

// Returns none if no fraction solves the equation, which is never so for a puzzle.
pub fn solve(standard: Standard) -> Solution? {
  claim if result is some(found) { is_right(standard, found) } else { has_no_root(standard) }

  match standard.form {
    :squares_equal_roots | :roots_equal_numbers => read_off(standard)
    :squares_equal_numbers => solve_by_square_root(standard)
    else => solve_by_halving(standard)
  }
}

fn read_off(standard: Standard) -> Solution {
  require standard.form is :squares_equal_roots | :roots_equal_numbers
  claim is_right(standard, result)

  if standard.form is :squares_equal_roots {
    Solution { working: :by_roots, roots: [Fraction(standard.roots, standard.parts_per_whole)] }
  } else {
    Solution { working: :by_numbers, roots: [Fraction(standard.numbers, standard.parts_per_whole)] }
  }
}

fn solve_by_square_root(standard: Standard) -> Solution? {
  require standard.form is :squares_equal_numbers
  claim if result is some(found) { is_right(standard, found) } else { has_no_root(standard) }

  whole = standard.parts_per_whole
  side = exact_root(standard.numbers * whole) else {
    proof roots_need_a_square(standard, standard.numbers * whole)
    return none
  }

  prove every top: Positive, bottom: Positive {
    is_root(standard, top, bottom) == (side * bottom == top * whole)
  } by {
    quadratic_formula(whole, 0, -standard.numbers, 2 * side, top, bottom)
  }

  Solution {
    working: :by_square_root(Fraction(standard.numbers, whole)),
    roots: [Fraction(side, whole)],
  }
}

// Counting in half parts keeps every number of the recipe whole.
fn solve_by_halving(standard: Standard) -> Solution? {
  require standard.form is not :squares_equal_roots | :squares_equal_numbers | :roots_equal_numbers
  claim if result is some(found) { is_right(standard, found) } else { has_no_root(standard) }

  Standard { form, roots: half, numbers, parts_per_whole } = standard
  whole = 2 * parts_per_whole
  change = 4 * parts_per_whole * numbers
  combined = half * half + if form is :squares_and_numbers_equal_roots { -change } else { change }
  side = exact_root(combined) else {
    proof roots_need_a_square(standard, combined)
    return none
  }

  // The signs that the terms would have if they were all on the square's side.
  spec b = if form is :squares_and_roots_equal_numbers { half } else { -half }
  spec c = if form is :squares_and_numbers_equal_roots { numbers } else { -numbers }
  prove every top: Positive, bottom: Positive {
    is_root(standard, top, bottom)
      == ((side - b) * bottom == top * whole or (-side - b) * bottom == top * whole)
  } by {
    quadratic_formula(parts_per_whole, b, c, side, top, bottom)
  }

  prove if form is :squares_and_numbers_equal_roots { side < half } else { side > half }

  roots: List<Fraction> = match form {
    :squares_and_roots_equal_numbers => [Fraction(side - half, whole)]
    :squares_and_numbers_equal_roots if side > 0 => [
      Fraction(half - side, whole),
      Fraction(half + side, whole),
    ]
    else => [Fraction(half + side, whole)]
  }

  halving = Halving {
    half: Fraction(half, whole),
    half_squared: Fraction(half * half, whole * whole),
    combined: Fraction(combined, whole * whole),
    combined_root: Fraction(side, whole),
  }

  proof halving_follows_the_recipe(standard, side, halving, roots)
  Solution { working: :by_halving(halving), roots }
}

fn exact_root(square: Int) -> Natural? {
  if square < 0 { return none }
  side = square.isqrt()
  if side * side == square { side } else { none }
}

// What a right answer is, for the claims.

pub spec fn is_right(standard: Standard, found: Solution) -> Bool {
  are_the_roots(standard, found.roots)
    and is_one_or_two_rising(found.roots)
    and follows_the_recipe(standard, found)
}

// Each root is positive, and a positive fraction solves the equation just when it's one of them.
pub spec fn are_the_roots(standard: Standard, roots: [Fraction]) -> Bool {
  (every root in roots { root.top > 0 }) and every top: Positive, bottom: Positive {
    is_root(standard, top, bottom) == any root in roots { root.is_ratio(top, bottom) }
  }
}

pub spec fn has_no_root(standard: Standard) -> Bool {
  every top: Positive, bottom: Positive { not is_root(standard, top, bottom) }
}

pub spec fn is_root(standard: Standard, top: Int, bottom: Int) -> Bool {
  standard.is_level(top * top, top * bottom, bottom * bottom)
}

pub spec fn is_one_or_two_rising(roots: [Fraction]) -> Bool {
  roots.size == 1 or (roots.size == 2 and roots[0].is_less_than(roots[1]))
}

// Each form has its own recipe, and each number in the working is what the recipe says it is.
spec fn follows_the_recipe(standard: Standard, found: Solution) -> Bool {
  (form, is_single) = (standard.form, found.roots.size == 1)
  match found.working {
    :by_roots => form is :squares_equal_roots and is_single
    :by_numbers => form is :roots_equal_numbers and is_single
    :by_square_root(square) => form is :squares_equal_numbers
      and is_single
      and square.is_ratio(standard.numbers, standard.parts_per_whole)
    :by_halving(halving) => is_halving(standard, halving, found.roots)
  }
}

spec fn is_halving(standard: Standard, halving: Halving, roots: [Fraction]) -> Bool {
  standard.form is not :squares_equal_roots | :squares_equal_numbers | :roots_equal_numbers
    and halving.half.is_ratio(standard.roots, 2 * standard.parts_per_whole)
    and halving.half_squared.is_square_of(halving.half)
    and halving.combined.is_sum(
      halving.half_squared,
      signed_number(standard),
      standard.parts_per_whole,
    )
    and halving.combined.is_square_of(halving.combined_root)
    and ends_at_the_roots(standard.form, halving, roots)
}

// The fifth form's recipe takes its number away, and the others add theirs.
spec fn signed_number(standard: Standard) -> Int {
  if standard.form is :squares_and_numbers_equal_roots {
    -standard.numbers
  } else {
    standard.numbers
  }
}

spec fn ends_at_the_roots(form: Form, halving: Halving, roots: [Fraction]) -> Bool {
  (half, side) = (halving.half, halving.combined_root)
  match form {
    :squares_and_roots_equal_numbers =>
      roots.size == 1 and roots[0].is_sum(side, -half.top, half.bottom)
    :squares_and_numbers_equal_roots if halving.combined.top > 0 => roots.size == 2
      and roots[0].is_sum(half, -side.top, side.bottom)
      and roots[1].is_sum(half, side.top, side.bottom)
    else => roots.size == 1 and roots[0].is_sum(half, side.top, side.bottom)
  }
}

// What each reason for having no roots means, for the claims.

pub spec fn is_true_of(reason: Unsolvable, sides: Equation) -> Bool {
  match reason {
    :always_true => every worth: Worth { sides.tilt(worth) == 0 }
    :no_positive_root => always_leans(sides, 1) or always_leans(sides, -1)
    :irrational_root => has_a_real_root(sides)
      and every worth: Worth { not sides.is_solved_at(worth) }
  }
}

// The same lane is the heavier at every positive fraction, so they aren't level in between either.
spec fn always_leans(sides: Equation, way: Int) -> Bool {
  every worth: Worth {
    if worth.is_consistent() { way * sides.tilt(worth) > 0 }
  }
}

// A positive one, by the quadratic formula: the two roots' product is negative, or else they're
// real and their sum is positive.
spec fn has_a_real_root(sides: Equation) -> Bool {
  (a, b, c) = (sides.net(:square), sides.net(:root), sides.net(:number))
  a * c < 0 or (a * b < 0 and b * b >= 4 * a * c)
}
