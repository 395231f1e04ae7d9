part of equation

pub proof fn tilt_by_kinds(sides: Equation) {
  claim every worth: Worth {
    sides.tilt(worth)
      == sides.net(:square) * worth.square
        + sides.net(:root) * worth.root
        + sides.net(:number) * worth.number
  }

  prove every worth: Worth {
    sides.tilt(worth)
      == sides.net(:square) * worth.square
        + sides.net(:root) * worth.root
        + sides.net(:number) * worth.number
  } by {
    piles_by_kinds(sides.left.piles, worth)
    piles_by_kinds(sides.right.piles, worth)
  }
}

spec fn net_parts(piles: [Pile], kind: Kind) -> Int {
  piles.sum(pile => pile.term.parts_of(kind))
    - piles.sum(pile => pile.shortfalls.sum(shortfall => shortfall.parts_of(kind)))
}

proof fn piles_by_kinds(piles: [Pile], worth: Worth) {
  claim piles.sum(pile => pile.value(worth))
    == net_parts(piles, :square) * worth.square
      + net_parts(piles, :root) * worth.root
      + net_parts(piles, :number) * worth.number

  if piles.size > 0 {
    terms_by_kinds(piles[piles.size - 1].shortfalls, worth)
    piles_by_kinds(piles[..piles.size - 1], worth)
  }
}

proof fn terms_by_kinds(terms: [Term], worth: Worth) {
  claim terms.sum(term => term.value(worth))
    == terms.sum(term => term.parts_of(:square)) * worth.square
      + terms.sum(term => term.parts_of(:root)) * worth.root
      + terms.sum(term => term.parts_of(:number)) * worth.number

  if terms.size > 0 { terms_by_kinds(terms[..terms.size - 1], worth) }
}
