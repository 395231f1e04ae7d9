part of moves

spec fn is_restored(sides: Equation) -> Bool {
  sides.has_no_shortfalls()
    and sides.shortfall_count() == 0
    and every kind: Kind { sides.left.lack(kind) == 0 and sides.right.lack(kind) == 0 }
}

spec fn is_balanced(sides: Equation) -> Bool {
  every kind: Kind {
    sides.left.amount(kind) == 0 or sides.right.amount(kind) == 0
  }
}

spec fn allows_no(sides: Equation, action: Action) -> Bool {
  every place: Place { not is_allowed(sides, Move { action, place }) }
}

proof fn no_restoring_means_restored(sides: Equation) {
  require allows_no(sides, :restore)
  claim is_restored(sides)

  prove every side: Side {
    every at, pile in sides.lane(side).piles {
      is_allowed(sides, Move {
        action: :restore,
        place: Place { side, pile: at, spot: :shortfall(0) },
      }) == (pile.shortfalls.size > 0)
    }
  }
}

proof fn no_balancing_means_balanced(sides: Equation) {
  require is_restored(sides) and allows_no(sides, :balance)
  claim is_balanced(sides)

  prove every kind: Kind {
    sides.left.amount(kind) == 0 or sides.right.amount(kind) == 0
  } by {
    if sides.left.find(kind) is some(at) {
      prove not is_allowed(sides, Move { action: :balance, place: Place { side: :left, pile: at } })
    }
  }
}

proof fn no_scaling_means_finished(sides: Equation) {
  require sides.is_sound()
    and is_restored(sides)
    and is_balanced(sides)
    and allows_no(sides, :scale)
  claim moves_left(sides) == 0

  never_negative(sides)
  has_both_signs(sides)
  kind: Kind = if square_parts(sides) > 0 { :square } else { :root }
  side: Side = if sides.left.amount(kind) > 0 { :left } else { :right }
  pile_of_a_kind(sides.lane(side).piles, kind)
  if sides.lane(side).find(kind) is some(at) {
    prove not is_allowed(sides, Move { action: :scale, place: Place { side, pile: at } })
  }
}

proof fn finished_is_stuck(sides: Equation) {
  require sides.is_tidy() and moves_left(sides) == 0
  claim is_stuck(sides)

  no_shortfall_is_left(sides)
  never_negative(sides)
  prove every move: Move { not is_allowed(sides, move) } by {
    if sides.has_place(move.place) and move.place.spot is not :shortfall(_) {
      like_terms_are_whole(sides, move.place)
    }
  }
}

proof fn finished_is_in_form(sides: Equation) {
  require sides.is_sound() and moves_left(sides) == 0
  claim any form: Form { forms.is_in_form(sides, form) }

  no_shortfall_is_left(sides)

  // No kind is in both lanes and neither lane is empty, and there are just six ways to do that.
  has_both_signs(sides)
  piles_of_each_kind(sides.left)
  piles_of_each_kind(sides.right)
}

proof fn in_form_is_finished(sides: Equation, form: Form) {
  require sides.is_tidy() and forms.is_in_form(sides, form)
  claim moves_left(sides) == 0 by { cases form }

  prove sides.has_no_shortfalls() by { cases form }
  prove is_restored(sides)

  piles_of_each_kind(sides.left)
  piles_of_each_kind(sides.right)
}

proof fn no_shortfall_is_left(sides: Equation) {
  require moves_left(sides) == 0
  claim is_restored(sides)
}

// Lanes that are level at some root, but not at all of them, each have more of some kind.
proof fn has_both_signs(sides: Equation) {
  require sides.is_sound()
  claim sides.net(:square) > 0 or sides.net(:root) > 0 or sides.net(:number) > 0
  claim sides.net(:square) < 0 or sides.net(:root) < 0 or sides.net(:number) < 0

  equation.tilt_by_kinds(sides)
}

// In tidy lanes, a pile and its like term are all that there is of their kind.
proof fn like_terms_are_whole(sides: Equation, place: Place) {
  require sides.is_tidy() and sides.has_place(place)

  require place.spot is not :shortfall(_)

  spec chosen = sides.term_at(place)
  claim sides.lane(place.side).amount(chosen.kind) == chosen.parts
  claim sides.lane(place.side.other()).amount(chosen.kind)
    == (like_term(sides, place.side, chosen.kind)?.amount(chosen.kind) else 0)

  pile_of_a_kind(sides.left.piles, chosen.kind)
  pile_of_a_kind(sides.right.piles, chosen.kind)
}

proof fn never_negative(sides: Equation) {
  claim every kind: Kind {
    sides.left.amount(kind) >= 0 and sides.right.amount(kind) >= 0
  }
}

proof fn piles_of_each_kind(lane: Lane) {
  require lane.is_tidy() and every pile in lane.piles { pile.shortfalls.is_empty() }
  claim is_lone_amount(lane, :square)
    and is_lone_amount(lane, :root)
    and is_lone_amount(lane, :number)

  pile_of_a_kind(lane.piles, :square)
  pile_of_a_kind(lane.piles, :root)
  pile_of_a_kind(lane.piles, :number)
  no_pairs(lane.piles)
}

// As `is_whole_amount`, for a lane with no pairs, where a pile has just its own term.
spec fn is_lone_amount(lane: Lane, kind: Kind) -> Bool {
  (count, amount) = (lane.piles.count(pile => pile.term.kind == kind), lane.amount(kind))
  amount >= 0
    and count == Int(amount > 0)
    and (count > 0) == (any pile in lane.piles { pile.term.kind == kind })
    and every pile in lane.piles { pile.term.kind != kind or pile.term.parts == amount }
}

proof fn no_pairs(piles: [Pile]) {
  require every pile in piles { pile.shortfalls.is_empty() }
  claim every kind: Kind {
    piles.count(pile => pile.has_amount(kind)) == piles.count(pile => pile.term.kind == kind)
  }

  if piles.size > 0 { no_pairs(piles[..piles.size - 1]) }
}

// There's an amount of the kind just when there's a pile of it, and a lone pile is all of it.
spec fn is_whole_amount(piles: [Pile], kind: Kind) -> Bool {
  count = piles.count(pile => pile.has_amount(kind))
  amount = piles.sum(pile => pile.amount(kind))
  amount >= 0
    and (amount > 0) == (count > 0)
    and (count > 0) == (any pile in piles { pile.has_amount(kind) })
    and (count > 1
      or every pile in piles { not pile.has_amount(kind) or pile.amount(kind) == amount })
}

proof fn pile_of_a_kind(piles: [Pile], kind: Kind) {
  claim is_whole_amount(piles, kind)

  if piles.size > 0 { pile_of_a_kind(piles[..piles.size - 1], kind) }
}

// One worth at each root settles it for all of them.
proof fn weighed_at_its_roots(
  sides: Equation,
  pile: Pile,
  term: Term,
  roots: [Fraction],
  worths: [Worth],
) {
  require sides.has_roots(roots) and 1 <= roots.size <= 2 and worths.size == roots.size
  require pile.shortfalls.size > 0 and every at, worth in worths { worth.is_at(roots[at]) }
  claim would_fall_short(sides, pile, term.kind, term.parts)
    == any worth in worths { pile.value(worth) <= term.value(worth) }

  prove every worth: Worth {
    if sides.is_solved_at(worth) and pile.value(worth) <= term.value(worth) {
      any known in worths { pile.value(known) <= term.value(known) }
    }
  } by {
    at = if worth.is_at(roots[0]) { 0 } else { 1 }
    equation.outweighs_in_any_measure(pile, term, roots[at], worths[at], worth)
  }
}
