// Solves a standard form by al-Khwarizmi's recipe for it, keeping the working to show the player.
import ./forms { Standard }
import ./fraction { Fraction, Natural, Positive }

// The forms with three terms are solved by halving the roots.
pub data Halving {
  half: Fraction,
  half_squared: Fraction,
  combined: Fraction,  // with the numbers added, or in the fifth form taken away
  combined_root: Fraction,
}

pub type Working =
  | by_roots  // the root is the number of roots
  | by_square_root(square: Fraction)
  | by_numbers  // the root is the number
  | by_halving(Halving)

// The roots are in rising order. Only the fifth form can have two.
pub data Solution { working: Working, roots: List<Fraction> }

// Returns none if no fraction solves the equation, which is never so for a puzzle.
pub fn solve(standard: Standard) -> Solution? {
  claim if result is some(found) { are_the_roots(standard, found.roots) }

  match standard.form {
    :squares_equal_roots | :roots_equal_numbers => read_off(standard)
    :squares_equal_numbers => solve_by_square_root(standard)
    else => solve_by_halving(standard)
  }
}

fn read_off(standard: Standard) -> Solution {
  require standard.form is :squares_equal_roots | :roots_equal_numbers
  claim are_the_roots(standard, result.roots)

  if standard.form is :squares_equal_roots {
    Solution { working: :by_roots, roots: [Fraction(standard.roots, standard.parts_per_whole)] }
  } else {
    Solution { working: :by_numbers, roots: [Fraction(standard.numbers, standard.parts_per_whole)] }
  }
}

fn solve_by_square_root(standard: Standard) -> Solution? {
  require standard.form is :squares_equal_numbers
  claim if result is some(found) { are_the_roots(standard, found.roots) }

  whole = standard.parts_per_whole
  side = try exact_root(standard.numbers * whole)
  prove every top: Positive, bottom: Positive {
    is_root(standard, top, bottom) == (side * bottom == top * whole)
  } by {
    quadratic_formula(whole, 0, -standard.numbers, 2 * side, top, bottom)
  }

  Solution {
    working: :by_square_root(Fraction(standard.numbers, whole)),
    roots: [Fraction(side, whole)],
  }
}

// Counting in half parts keeps every number of the recipe whole.
fn solve_by_halving(standard: Standard) -> Solution? {
  require standard.form is not :squares_equal_roots | :squares_equal_numbers | :roots_equal_numbers
  claim if result is some(found) { are_the_roots(standard, found.roots) }

  Standard { form, roots: half, numbers, parts_per_whole } = standard
  whole = 2 * parts_per_whole
  change = 4 * parts_per_whole * numbers
  combined = half * half + if form is :squares_and_numbers_equal_roots { -change } else { change }
  if combined < 0 { return none }
  side = try exact_root(combined)

  // The signs that the terms would have if they were all on the square's side.
  spec b = if form is :squares_and_roots_equal_numbers { half } else { -half }
  spec c = if form is :squares_and_numbers_equal_roots { numbers } else { -numbers }
  prove every top: Positive, bottom: Positive {
    is_root(standard, top, bottom)
      == ((side - b) * bottom == top * whole or (-side - b) * bottom == top * whole)
  } by {
    quadratic_formula(parts_per_whole, b, c, side, top, bottom)
  }

  prove if form is :squares_and_numbers_equal_roots { side < half } else { side > half }

  roots: List<Fraction> = match form {
    :squares_and_roots_equal_numbers => [Fraction(side - half, whole)]
    :squares_and_numbers_equal_roots if side > 0 => [
      Fraction(half - side, whole),
      Fraction(half + side, whole),
    ]
    else => [Fraction(half + side, whole)]
  }

  halving = Halving {
    half: Fraction(half, whole),
    half_squared: Fraction(half * half, whole * whole),
    combined: Fraction(combined, whole * whole),
    combined_root: Fraction(side, whole),
  }

  Solution { working: :by_halving(halving), roots }
}

fn exact_root(square: Natural) -> Natural? {
  side = square.isqrt()
  if side * side == square { side } else { none }
}

// Each root is positive, and a positive fraction solves the equation just when it's one of them.
pub spec fn are_the_roots(standard: Standard, roots: [Fraction]) -> Bool {
  (every root in roots { root.top > 0 }) and every top: Positive, bottom: Positive {
    is_root(standard, top, bottom) == any root in roots { root.is_ratio(top, bottom) }
  }
}

spec fn is_root(standard: Standard, top: Int, bottom: Int) -> Bool {
  standard.is_level(top * top, top * bottom, bottom * bottom)
}

proof fn quadratic_formula(a: Int, b: Int, c: Int, side: Int, top: Int, bottom: Int) {
  require a > 0 and side * side == b * b - 4 * a * c

  spec sum = a * (top * top) + b * (top * bottom) + c * (bottom * bottom)
  spec first = top * (2 * a) - (side - b) * bottom
  spec second = top * (2 * a) - (-side - b) * bottom
  claim (sum == 0) == (first == 0 or second == 0)

  prove 4 * a * sum == first * second  // This is completing the square.
  zero_product(first, second)
}

proof fn zero_product(a: Int, b: Int) { claim (a * b == 0) == (a == 0 or b == 0) }
