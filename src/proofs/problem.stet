part of problem

proof fn never_level(sides: Equation) {
  spec a = sides.net(:square)
  spec b = sides.net(:root)
  spec c = sides.net(:number)

  require b * b < 4 * a * c

  claim always_leans(sides, 1) or always_leans(sides, -1)

  equation.tilt_by_kinds(sides)
  prove every worth: Worth {
    if worth.is_consistent() {
      if a > 0 { sides.tilt(worth) > 0 } else { sides.tilt(worth) < 0 }
    }
  } by {
    if worth.is_consistent() { keeps_its_sign(a, b, c, worth) }
  }
}

proof fn keeps_its_sign(a: Int, b: Int, c: Int, worth: Worth) {
  require worth.is_consistent() and b * b < 4 * a * c

  spec tilt = a * worth.square + b * worth.root + c * worth.number
  claim if a > 0 { tilt > 0 } else { tilt < 0 }

  // This is completing the square.
  spec side = 2 * a * worth.root + b * worth.number
  prove 4 * a * worth.number * tilt
    == side * side + (4 * a * c - b * b) * (worth.number * worth.number)
  prove side * side >= 0
}

proof fn lowest_outweighed(sides: Equation, roots: [Fraction], worths: [Worth], at: Int) {
  require sides.has_roots(roots) and solution.is_one_or_two_rising(roots)
  require worths.size == roots.size and 0 <= at < roots.size
  require every index, worth in worths { worth.is_at(roots[index]) }
  require not sides.is_positive(worths[at]) and (at == 0 or sides.is_positive(worths[0]))
  claim is_lowest_outweighed(sides, roots[at])

  prove sides.is_solved_at(worths[at])
  prove every worth: Worth {
    if sides.is_solved_at(worth) and worth.root * roots[at].bottom < roots[at].top * worth.number {
      sides.is_positive(worth)
    }
  } by {
    if at == 1 and worth.is_at(roots[0]) {
      equation.measure_is_ignored(sides, roots[0], worths[0], worth)
    }
  }
}
