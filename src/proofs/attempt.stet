part of attempt

spec fn stands_for(standard: Standard, sides: Equation) -> Bool {
  every worth: Worth {
    standard.is_level(worth.square, worth.root, worth.number) == (sides.tilt(worth) == 0)
  }
}

proof fn has_a_root(sides: Equation, standard: Standard) {
  require sides.is_sound() and stands_for(standard, sides)
  claim not solution.has_no_root(standard)

  prove every worth: Worth {
    if sides.is_solved_at(worth) { not solution.has_no_root(standard) }
  } by {
    level_at_a_root(standard, worth)
  }
}

proof fn same_roots(sides: Equation, standard: Standard, roots: [Fraction]) {
  require stands_for(standard, sides) and solution.are_the_roots(standard, roots)
  claim sides.has_roots(roots)

  prove every worth: Worth {
    sides.is_solved_at(worth) == any root in roots { worth.is_at(root) }
  } by {
    if worth.is_consistent() { level_at_a_root(standard, worth) }
  }
}

proof fn level_at_a_root(standard: Standard, worth: Worth) {
  require worth.is_consistent()
  claim standard.is_level(worth.square, worth.root, worth.number)
    == solution.is_root(standard, worth.root, worth.number)

  scaled_level(standard, worth.square, worth.root, worth.number, worth.number)
}

proof fn scaled_level(standard: Standard, square: Int, root: Int, unit: Int, factor: Int) {
  require factor > 0
  claim standard.is_level(square, root, unit)
    == standard.is_level(square * factor, root * factor, unit * factor)
}
