part of solution

proof fn quadratic_formula(a: Int, b: Int, c: Int, side: Int, top: Int, bottom: Int) {
  require a > 0 and side * side == b * b - 4 * a * c

  spec sum = a * (top * top) + b * (top * bottom) + c * (bottom * bottom)
  spec first = top * (2 * a) - (side - b) * bottom
  spec second = top * (2 * a) - (-side - b) * bottom
  claim (sum == 0) == (first == 0 or second == 0)

  prove 4 * a * sum == first * second  // This is completing the square.
  zero_product(first, second)
}

proof fn zero_product(a: Int, b: Int) { claim (a * b == 0) == (a == 0 or b == 0) }

// The code counts in half parts, and the recipe is about the fractions that the player reads.
proof fn halving_follows_the_recipe(
  standard: Standard,
  side: Int,
  halving: Halving,
  roots: [Fraction],
) {
  spec half = standard.roots
  spec whole = 2 * standard.parts_per_whole
  spec number = signed_number(standard)

  require standard.form is not :squares_equal_roots | :squares_equal_numbers | :roots_equal_numbers
  require side >= 0 and side * side == half * half + 2 * whole * number
  require halving.half.is_ratio(half, whole) and halving.combined_root.is_ratio(side, whole)
  require halving.half_squared.is_ratio(half * half, whole * whole)
  require halving.combined.is_ratio(side * side, whole * whole)
  require match standard.form {
    :squares_and_roots_equal_numbers => roots is [only] and only.is_ratio(side - half, whole)
    :squares_and_numbers_equal_roots if side > 0 => roots is [low, high]
      and low.is_ratio(half - side, whole)
      and high.is_ratio(half + side, whole)
    else => roots is [only] and only.is_ratio(half + side, whole)
  }

  claim is_halving(standard, halving, roots) and is_one_or_two_rising(roots)

  (middle, gap) = (halving.half, halving.combined_root)
  squared(halving.half_squared, middle, half, whole)
  squared(halving.combined, gap, side, whole)
  added(
    halving.combined,
    halving.half_squared,
    number,
    standard.parts_per_whole,
    half * half,
    2 * whole * number,
    whole * whole,
  )
  prove (halving.combined.top > 0) == (side > 0)
  if standard.form is :squares_and_roots_equal_numbers {
    added(roots[0], gap, -middle.top, middle.bottom, side, -half, whole)
  } else {
    added(roots[roots.size - 1], middle, gap.top, gap.bottom, half, side, whole)
    if roots.size == 2 {
      added(roots[0], middle, -gap.top, gap.bottom, half, -side, whole)
    }
  }
}

proof fn squared(square: Fraction, side: Fraction, top: Int, bottom: Int) {
  require bottom > 0 and side.is_ratio(top, bottom) and square.is_ratio(top * top, bottom * bottom)
  claim square.is_square_of(side)
}

// Fractions add up as their parts do, when there are `whole` parts to one.
proof fn added(
  sum: Fraction,
  first: Fraction,
  top: Int,
  bottom: Int,
  first_parts: Int,
  more_parts: Int,
  whole: Int,
) {
  require whole > 0 and first.is_ratio(first_parts, whole) and top * whole == more_parts * bottom
  require sum.is_ratio(first_parts + more_parts, whole)
  claim sum.is_sum(first, top, bottom)
}
