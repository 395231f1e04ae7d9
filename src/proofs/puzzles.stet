part of puzzles

// `drawn` is the number of roots that `draw_goal` chose, or in the fifth form its other root.
proof fn drawn_roots(goal: Equation, form: Form, root: Fraction, drawn: Int, roots: [Fraction]) {
  spec whole = root.bottom * root.bottom
  spec parts = root.top * root.bottom
  spec square = root.top * root.top
  spec nets = (goal.net(:square), goal.net(:root), goal.net(:number))

  require root.top > 0 and 1 <= roots.size <= 2 and roots[0] == root
  require if form is :squares_and_numbers_equal_roots {
    roots[roots.size - 1].is_ratio(drawn, 1)
  } else {
    roots.size == 1
  }

  require match form {
    :squares_equal_roots => nets == (whole, -parts, 0)
    :squares_equal_numbers => nets == (whole, 0, -square)
    :roots_equal_numbers => nets == (0, whole, -parts)
    :squares_and_roots_equal_numbers =>
      drawn > 0 and nets == (whole, drawn * whole, -(square + drawn * parts))
    :squares_and_numbers_equal_roots =>
      drawn > 0 and nets == (whole, -(parts + drawn * whole), drawn * parts)
    :roots_and_numbers_equal_squares =>
      square > drawn * parts and nets == (-whole, drawn * whole, square - drawn * parts)
  }

  claim goal.has_roots(roots)

  roots_by_factoring(goal, root, roots)
}

// One root gives one factor of the equation. The other factor has a positive root only if the
// squares and the numbers are on one side, and then the two roots multiply to the number.
proof fn roots_by_factoring(goal: Equation, root: Fraction, roots: [Fraction]) {
  spec a = goal.net(:square)
  spec b = goal.net(:root)
  spec c = goal.net(:number)

  require root.top > 0 and roots.size > 0 and roots[0] == root
  require a * (root.top * root.top) + b * (root.top * root.bottom) + c * (root.bottom * root.bottom)
    == 0

  spec other = roots[roots.size - 1]

  require if a > 0 and c > 0 {
    roots.size <= 2 and other.top > 0 and other.is_ratio(c * root.bottom, a * root.top)
  } else {
    roots.size == 1 and ((a >= 0 and c <= 0) or (a <= 0 and c >= 0)) and a != c
  }

  claim goal.has_roots(roots)

  equation.tilt_by_kinds(goal)
  prove every worth: Worth {
    goal.is_solved_at(worth) == (worth.is_at(root) or worth.is_at(other))
  } by {
    if worth.is_consistent() {
      factors(a, b, c, root.top, root.bottom, worth)
      if a > 0 and c > 0 {
        same_ratio(other, c * root.bottom, a * root.top, worth.root, worth.number)
      }
    }
  }
}

proof fn factors(a: Int, b: Int, c: Int, top: Int, bottom: Int, worth: Worth) {
  require top > 0 and bottom > 0 and worth.is_consistent()
  require a * top * top + b * top * bottom + c * bottom * bottom == 0

  spec tilt = a * worth.square + b * worth.root + c * worth.number
  spec first = bottom * worth.root - top * worth.number
  spec second = a * top * worth.root - c * bottom * worth.number
  claim (tilt == 0) == (first == 0 or second == 0)

  prove top * bottom * worth.number * tilt == first * second
  zero_product(top * bottom * worth.number, tilt)
}

proof fn same_ratio(value: Fraction, top: Int, bottom: Int, other_top: Int, other_bottom: Int) {
  require bottom > 0 and value.is_ratio(top, bottom)
  claim value.is_ratio(other_top, other_bottom) == (top * other_bottom == other_top * bottom)
}

proof fn multiplied(before: [Pile], after: [Pile], factor: Int) {
  require after.size == before.size
  require every at, pile in before {
    pile.shortfalls.is_empty()
      and after[at].shortfalls.is_empty()
      and after[at].term.kind == pile.term.kind
      and after[at].term.parts == pile.term.parts * factor
  }

  claim every worth: Worth {
    after.sum(pile => pile.value(worth)) == factor * before.sum(pile => pile.value(worth))
  }

  claim every kind: Kind {
    after.count(pile => pile.term.kind == kind) == before.count(pile => pile.term.kind == kind)
  }

  if before.size > 0 {
    multiplied(before[..before.size - 1], after[..after.size - 1], factor)
  }
}
