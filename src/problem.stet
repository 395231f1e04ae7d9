// A teacher's problem. It wasn't built backward, so it's checked for all that the builder ensures.
part proofs/problem

import ./equation { Equation, Kind, Lane, Pile, Worth }
import ./fraction { Fraction }
import ./solution { Unsolvable }

pub type Problem { pub readonly start: Equation, pub readonly story: Text? }
  claim @start.is_sound()

// Why an equation can't be played. It gets the first of these that applies.
pub type Flaw =
  | repeats_a_kind
  | unsolvable(Unsolvable)
  | outweighed_at(Fraction)  // the lowest root at which some shortfall is too large

// Fails with a Flaw.
pub fn Problem.new(take start: Equation, take story: Text? = none) -> Problem {
  claim if succeeds { result.start == start and result.story == story }

  // It's refused only for a reason that's true, and never if it's fit to play.
  claim if fails Flaw(flaw) { is_true_of(flaw, start) }
  claim (fails Flaw.repeats_a_kind) == has_repeats(start)
  claim succeeds == (start.is_sound() and not has_repeats(start))

  if repeats_a_kind(start.left) or repeats_a_kind(start.right) { fail Flaw.repeats_a_kind }
  roots = solution.find_roots(start) catch reason { fail Flaw.unsolvable(reason) }
  worths = roots.map(root => Worth.at(root))
  if worths.find_where(worth => not start.has_no_negatives(worth)) is some(at) {
    proof lowest_outweighed(start, roots, worths, at)
    fail Flaw.outweighed_at(roots[at])
  }

  proof equation.sound_at_its_roots(start, roots, worths)
  Problem { start, story }
}

fn repeats_a_kind(lane: Lane) -> Bool {
  claim result == is_repetitive(lane)
  claim result or lane.is_tidy()

  Kind.all.any(kind => {
    lane.piles.count(pile => pile.has_amount(kind)) > 1
      or lane.piles.any(pile => count_terms(pile, kind) > 1)
  })
}

fn count_terms(pile: Pile, kind: Kind) -> Int {
  Int(pile.term.kind == kind)
    + Int(pile.partner?.kind == kind)
    + pile.shortfalls.count(shortfall => shortfall.kind == kind)
}

// What each flaw means, for the claims.

spec fn is_true_of(flaw: Flaw, sides: Equation) -> Bool {
  match flaw {
    :repeats_a_kind => has_repeats(sides)
    :unsolvable(reason) => solution.is_true_of(reason, sides)
    :outweighed_at(root) => is_lowest_outweighed(sides, root)
  }
}

spec fn has_repeats(sides: Equation) -> Bool {
  is_repetitive(sides.left) or is_repetitive(sides.right)
}

// It has two amounts of one kind, or a pile with two terms of one kind.
spec fn is_repetitive(lane: Lane) -> Bool {
  not lane.is_tidy() or any pile in lane.piles {
    any kind: Kind {
      pile.shortfalls.count(shortfall => shortfall.kind == kind) > 1
    }
  }
}

// Some shortfall is too large at this root, and none is at any lower root.
spec fn is_lowest_outweighed(sides: Equation, root: Fraction) -> Bool {
  (any worth: Worth {
    worth.is_at(root) and sides.is_solved_at(worth) and not sides.is_positive(worth)
  })
    and every worth: Worth {
      if sides.is_solved_at(worth) and worth.root * root.bottom < root.top * worth.number {
        sides.is_positive(worth)
      }
    }
}
