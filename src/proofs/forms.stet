part of forms

// With no shortfalls, each lane's amount of each kind is all that there is to know of an equation.
proof fn only_amounts_matter(sides: Equation) {
  require sides.has_no_shortfalls()
  claim has_plain_amounts(sides.left) and has_plain_amounts(sides.right)
  claim every worth: Worth {
    sides.tilt(worth)
      == (sides.left.amount(:square) - sides.right.amount(:square)) * worth.square
        + (sides.left.amount(:root) - sides.right.amount(:root)) * worth.root
        + (sides.left.amount(:number) - sides.right.amount(:number)) * worth.number
  }

  equation.tilt_by_kinds(sides)
  prove every kind: Kind { sides.left.lack(kind) == 0 and sides.right.lack(kind) == 0 }
  plain_amounts(sides.left.piles)
  plain_amounts(sides.right.piles)  // The right lane is like the left.
}

spec fn has_plain_amounts(lane: Lane) -> Bool {
  is_plain_amount(lane.piles, :square)
    and is_plain_amount(lane.piles, :root)
    and is_plain_amount(lane.piles, :number)
}

// With no pile of the kind there's none of it, and a lone pile is all of it.
spec fn is_plain_amount(piles: [Pile], kind: Kind) -> Bool {
  count = piles.count(pile => pile.term.kind == kind)
  amount = piles.sum(pile => pile.amount(kind))
  (count > 0) == (any pile in piles { pile.term.kind == kind })
    and (count > 0 or amount == 0)
    and (count > 1 or every pile in piles { pile.term.kind != kind or pile.term.parts == amount })
}

proof fn plain_amounts(piles: [Pile]) {
  require every pile in piles { pile.shortfalls.is_empty() }
  claim is_plain_amount(piles, :square)
    and is_plain_amount(piles, :root)
    and is_plain_amount(piles, :number)

  if piles.size > 0 { plain_amounts(piles[..piles.size - 1]) }
}
