part of equation

pub proof fn tilt_by_kinds(sides: Equation) {
  claim every worth: Worth {
    sides.tilt(worth)
      == sides.net(:square) * worth.square
        + sides.net(:root) * worth.root
        + sides.net(:number) * worth.number
  }

  prove every worth: Worth {
    sides.tilt(worth)
      == sides.net(:square) * worth.square
        + sides.net(:root) * worth.root
        + sides.net(:number) * worth.number
  } by {
    piles_by_kinds(sides.left.piles, worth)
    piles_by_kinds(sides.right.piles, worth)
  }
}

spec fn net_parts(piles: [Pile], kind: Kind) -> Int {
  piles.sum(pile => pile.amount(kind))
    - piles.sum(pile => pile.shortfalls.sum(shortfall => shortfall.parts_of(kind)))
}

proof fn piles_by_kinds(piles: [Pile], worth: Worth) {
  claim piles.sum(pile => pile.value(worth))
    == net_parts(piles, :square) * worth.square
      + net_parts(piles, :root) * worth.root
      + net_parts(piles, :number) * worth.number

  if piles.size > 0 {
    terms_by_kinds(piles[piles.size - 1].shortfalls, worth)
    piles_by_kinds(piles[..piles.size - 1], worth)
  }
}

proof fn terms_by_kinds(terms: [Term], worth: Worth) {
  claim terms.sum(term => term.value(worth))
    == terms.sum(term => term.parts_of(:square)) * worth.square
      + terms.sum(term => term.parts_of(:root)) * worth.root
      + terms.sum(term => term.parts_of(:number)) * worth.number

  if terms.size > 0 { terms_by_kinds(terms[..terms.size - 1], worth) }
}

// Two worths at one root differ only in their measure, so the same amounts are positive at both.
pub proof fn measure_is_ignored(sides: Equation, root: Fraction, known: Worth, other: Worth) {
  require known.is_at(root) and other.is_at(root) and sides.is_positive(known)
  claim sides.is_positive(other)

  prove known.square * other.number * (known.number * other.number)
    == other.square * known.number * (known.number * other.number)
  prove every pile in sides.left.piles { pile.value(other) > 0 } by {
    pile_in_proportion(pile, known, other)
  }

  prove every pile in sides.right.piles { pile.value(other) > 0 } by {
    pile_in_proportion(pile, known, other)
  }
}

// So too a pile outweighs the same terms at both.
pub proof fn outweighs_in_any_measure(
  pile: Pile,
  term: Term,
  root: Fraction,
  known: Worth,
  other: Worth,
) {
  require known.is_at(root) and other.is_at(root)
  claim (pile.value(known) > term.value(known)) == (pile.value(other) > term.value(other))

  prove known.square * other.number * (known.number * other.number)
    == other.square * known.number * (known.number * other.number)

  pile_in_proportion(pile, known, other)
  prove term.value(known) * other.number == term.value(other) * known.number
}

proof fn pile_in_proportion(pile: Pile, known: Worth, other: Worth) {
  require known.root * other.number == other.root * known.number
  require known.square * other.number == other.square * known.number
  claim pile.value(known) * other.number == pile.value(other) * known.number
  claim (pile.value(known) > 0) == (pile.value(other) > 0)

  terms_by_kinds(pile.shortfalls, known)
  terms_by_kinds(pile.shortfalls, other)  // Both values are made of the same parts.
}

pub proof fn sound_at_its_roots(sides: Equation, roots: [Fraction], worths: [Worth]) {
  require sides.is_tidy()
    and sides.has_roots(roots)
    and 1 <= roots.size <= 2
    and worths.size == roots.size
  require every at, worth in worths { worth.is_at(roots[at]) and sides.is_positive(worth) }
  claim sides.is_sound()

  // Two roots can't be one, two and three.
  prove not sides.is_solved_at(Worth { square: 1, root: 1, number: 1 })
    or not sides.is_solved_at(Worth { square: 4, root: 2, number: 1 })
    or not sides.is_solved_at(Worth { square: 9, root: 3, number: 1 })
  prove every worth: Worth {
    if sides.is_solved_at(worth) { sides.is_positive(worth) }
  } by {
    at = if worth.is_at(roots[0]) { 0 } else { 1 }
    measure_is_ignored(sides, roots[at], worths[at], worth)
  }
}
