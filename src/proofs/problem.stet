part of problem

proof fn lowest_outweighed(sides: Equation, roots: [Fraction], worths: [Worth], at: Int) {
  require sides.has_roots(roots) and solution.is_one_or_two_rising(roots)
  require worths.size == roots.size and 0 <= at < roots.size
  require every index, worth in worths { worth.is_at(roots[index]) }
  require not sides.is_positive(worths[at]) and (at == 0 or sides.is_positive(worths[0]))
  claim is_lowest_outweighed(sides, roots[at])

  prove sides.is_solved_at(worths[at])
  prove every worth: Worth {
    if sides.is_solved_at(worth) and worth.root * roots[at].bottom < roots[at].top * worth.number {
      sides.is_positive(worth)
    }
  } by {
    if at == 1 and worth.is_at(roots[0]) {
      equation.measure_is_ignored(sides, roots[0], worths[0], worth)
    }
  }
}
