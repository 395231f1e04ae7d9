part of solution

proof fn quadratic_formula(a: Int, b: Int, c: Int, side: Int, top: Int, bottom: Int) {
  require a > 0 and side * side == b * b - 4 * a * c

  spec sum = a * (top * top) + b * (top * bottom) + c * (bottom * bottom)
  spec first = top * (2 * a) - (side - b) * bottom
  spec second = top * (2 * a) - (-side - b) * bottom
  claim (sum == 0) == (first == 0 or second == 0)

  prove 4 * a * sum == first * second  // This is completing the square.
  zero_product(first, second)
}

// The code counts in half parts, and the recipe is about the fractions that the player reads.
proof fn halving_follows_the_recipe(
  standard: Standard,
  side: Int,
  halving: Halving,
  roots: [Fraction],
) {
  spec half = standard.roots
  spec whole = 2 * standard.parts_per_whole
  spec number = signed_number(standard)

  require standard.form is not :squares_equal_roots | :squares_equal_numbers | :roots_equal_numbers
  require side >= 0 and side * side == half * half + 2 * whole * number
  require halving.half.is_ratio(half, whole) and halving.combined_root.is_ratio(side, whole)
  require halving.half_squared.is_ratio(half * half, whole * whole)
  require halving.combined.is_ratio(side * side, whole * whole)
  require match standard.form {
    :squares_and_roots_equal_numbers => roots is [only] and only.is_ratio(side - half, whole)
    :squares_and_numbers_equal_roots if side > 0 => roots is [low, high]
      and low.is_ratio(half - side, whole)
      and high.is_ratio(half + side, whole)
    else => roots is [only] and only.is_ratio(half + side, whole)
  }

  claim is_halving(standard, halving, roots) and is_one_or_two_rising(roots)

  (middle, gap) = (halving.half, halving.combined_root)
  squared(halving.half_squared, middle, half, whole)  // The recipe has two squares.
  squared(halving.combined, gap, side, whole)
  added(
    halving.combined,
    halving.half_squared,
    number,
    standard.parts_per_whole,
    half * half,
    2 * whole * number,
    whole * whole,
  )
  prove (halving.combined.top > 0) == (side > 0)

  // Each root is the sum or the difference of the half and the square root.
  if standard.form is :squares_and_roots_equal_numbers {
    added(roots[0], gap, -middle.top, middle.bottom, side, -half, whole)
  } else {
    added(roots[roots.size - 1], middle, gap.top, gap.bottom, half, side, whole)
    if roots.size == 2 {
      added(roots[0], middle, -gap.top, gap.bottom, half, -side, whole)
    }
  }
}

proof fn squared(square: Fraction, side: Fraction, top: Int, bottom: Int) {
  require bottom > 0 and side.is_ratio(top, bottom) and square.is_ratio(top * top, bottom * bottom)
  claim square.is_square_of(side)
}

// Fractions add up as their parts do, when there are `whole` parts to one.
proof fn added(
  sum: Fraction,
  first: Fraction,
  top: Int,
  bottom: Int,
  first_parts: Int,
  more_parts: Int,
  whole: Int,
) {
  require whole > 0 and first.is_ratio(first_parts, whole) and top * whole == more_parts * bottom
  require sum.is_ratio(first_parts + more_parts, whole)
  claim sum.is_sum(first, top, bottom)
}

// A root that's a fraction would make `square` the square of a fraction, and so of a whole number.
proof fn roots_need_a_square(standard: Standard, square: Int) {
  spec a = standard.parts_per_whole
  spec b = if standard.form is :squares_and_roots_equal_numbers {
    standard.roots
  } else {
    -standard.roots
  }

  require standard.form is not :squares_equal_roots | :roots_equal_numbers
  require square
    == if standard.form is :squares_equal_numbers {
      a * standard.numbers
    } else {
      b * b + 4 * a * signed_number(standard)
    }

  require square <= Int.max_value()

  spec side = max(square, 0).isqrt()

  require side * side != square

  claim has_no_root(standard)

  prove every top: Positive, bottom: Positive { not is_root(standard, top, bottom) } by {
    if standard.form is :squares_equal_numbers {
      is_no_square(square, side, a * top, bottom)
    } else {
      is_no_square(square, side, 2 * a * top + b * bottom, bottom)
    }
  }
}

// A number between two whole squares isn't the square of a fraction. If it were that of
// top / bottom, it would also be that of a fraction with a smaller bottom, and so on forever.
proof fn is_no_square(number: Int, side: Int, top: Int, bottom: Int) {
  require bottom > 0
  require number < 0 or (side >= 0 and side * side < number < (side + 1) * (side + 1))
  claim top * top != number * (bottom * bottom)
  decreases bottom

  size = max(top, -top)
  if number >= 0 and top * top == number * (bottom * bottom) {
    prove (side * bottom) * (side * bottom) < size * size
    prove side * bottom < size < (side + 1) * bottom  // So the new bottom is smaller, and positive.
    is_no_square(number, side, number * bottom - side * size, size - side * bottom)
  }
}

// From a standard form's roots to those of an equation that it stands for.

pub spec fn stands_for(standard: Standard, sides: Equation) -> Bool {
  every worth: Worth {
    standard.is_level(worth.square, worth.root, worth.number) == (sides.tilt(worth) == 0)
  }
}

pub proof fn has_a_root(sides: Equation, standard: Standard) {
  require stands_for(standard, sides) and any worth: Worth { sides.is_solved_at(worth) }
  claim not has_no_root(standard)

  prove every worth: Worth {
    if sides.is_solved_at(worth) { not has_no_root(standard) }
  } by {
    level_at_a_root(standard, worth)
  }
}

pub proof fn same_roots(sides: Equation, standard: Standard, roots: [Fraction]) {
  require stands_for(standard, sides) and are_the_roots(standard, roots)
  claim sides.has_roots(roots)

  prove every worth: Worth {
    sides.is_solved_at(worth) == any root in roots { worth.is_at(root) }
  } by {
    if worth.is_consistent() { level_at_a_root(standard, worth) }
  }
}

proof fn level_at_a_root(standard: Standard, worth: Worth) {
  require worth.is_consistent()
  claim standard.is_level(worth.square, worth.root, worth.number)
    == is_root(standard, worth.root, worth.number)

  scaled_level(standard, worth.square, worth.root, worth.number, worth.number)
}

proof fn scaled_level(standard: Standard, square: Int, root: Int, unit: Int, factor: Int) {
  require factor > 0
  claim standard.is_level(square, root, unit)
    == standard.is_level(square * factor, root * factor, unit * factor)
}

proof fn never_level(sides: Equation) {
  spec a = sides.net(:square)
  spec b = sides.net(:root)
  spec c = sides.net(:number)

  require b * b < 4 * a * c

  claim always_leans(sides, 1) or always_leans(sides, -1)

  equation.tilt_by_kinds(sides)
  prove every worth: Worth {
    if worth.is_consistent() {
      if a > 0 { sides.tilt(worth) > 0 } else { sides.tilt(worth) < 0 }
    }
  } by {
    if worth.is_consistent() { keeps_its_sign(a, b, c, worth) }
  }
}

proof fn keeps_its_sign(a: Int, b: Int, c: Int, worth: Worth) {
  require worth.is_consistent() and b * b < 4 * a * c

  spec tilt = a * worth.square + b * worth.root + c * worth.number
  claim if a > 0 { tilt > 0 } else { tilt < 0 }

  // This is completing the square.
  spec side = 2 * a * worth.root + b * worth.number
  prove 4 * a * worth.number * tilt
    == side * side + (4 * a * c - b * b) * (worth.number * worth.number)
  prove side * side >= 0
}
