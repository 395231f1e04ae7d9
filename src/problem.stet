// A teacher's problem. It wasn't built backward, so it's checked for all that the builder ensures.
part proofs/problem

import ./equation { Equation, Kind, Lane, Pile, Worth }
import ./forms { Standard }
import ./fraction { Fraction }
import ./solution

pub type Problem { pub readonly start: Equation, pub readonly story: Text? }
  claim @start.is_sound()

// Why an equation can't be played. It gets the first of these that applies.
pub type Flaw =
  | repeats_a_kind
  | always_true
  | no_positive_root
  | irrational_root
  | outweighed_at(Fraction)  // the lowest root at which some shortfall is too large

// Fails with a Flaw.
pub fn Problem.new(take start: Equation, take story: Text? = none) -> Problem {
  claim if succeeds { result.start == start and result.story == story }

  // It's refused only for a reason that's true, and never if it's fit to play.
  claim if fails Flaw(flaw) { is_true_of(flaw, start) }
  claim (fails Flaw.repeats_a_kind) == has_repeats(start)
  claim succeeds == (start.is_sound() and not has_repeats(start))

  if repeats_a_kind(start.left) or repeats_a_kind(start.right) { fail Flaw.repeats_a_kind }
  roots = find_roots(start)
  worths = roots.map(root => Worth.at(root))
  if worths.find_where(worth => not start.has_no_negatives(worth)) is some(at) {
    proof lowest_outweighed(start, roots, worths, at)
    fail Flaw.outweighed_at(roots[at])
  }

  proof equation.sound_at_its_roots(start, roots, worths)
  Problem { start, story }
}

fn repeats_a_kind(near: Lane) -> Bool {
  claim result == is_repetitive(near)
  claim result or near.is_tidy()

  Kind.all.any(kind => {
    near.piles.count(pile => pile.has_amount(kind)) > 1
      or near.piles.any(pile => count_terms(pile, kind) > 1)
  })
}

fn count_terms(pile: Pile, kind: Kind) -> Int {
  Int(pile.term.kind == kind)
    + Int(pile.partner?.kind == kind)
    + pile.shortfalls.count(shortfall => shortfall.kind == kind)
}

// The positive roots in rising order. It fails with a Flaw if there's no such list of fractions.
pub fn find_roots(sides: Equation) -> List<Fraction> {
  claim if succeeds {
    sides.has_roots(result) and solution.is_one_or_two_rising(result)
  }

  claim if fails Flaw(flaw) {
    flaw is :always_true | :no_positive_root | :irrational_root and is_true_of(flaw, sides)
  }

  proof equation.tilt_by_kinds(sides)
  (squares, roots, numbers) = (net(sides, :square), net(sides, :root), net(sides, :number))
  if squares == 0 and roots == 0 and numbers == 0 { fail Flaw.always_true }
  standard = forms.reduce(squares, roots, numbers) else fail Flaw.no_positive_root
  if is_impossible(standard) {
    proof never_level(sides)
    fail Flaw.no_positive_root
  }

  found = solution.solve(standard) else {
    prove every worth: Worth { not sides.is_solved_at(worth) } by {
      if sides.is_solved_at(worth) { solution.has_a_root(sides, standard) }
    }

    fail Flaw.irrational_root
  }

  proof solution.same_roots(sides, standard, found.roots)
  found.roots
}

// Al-Khwarizmi's own test: half the roots times itself is less than the number.
fn is_impossible(standard: Standard) -> Bool {
  standard.form is :squares_and_numbers_equal_roots
    and standard.roots * standard.roots < 4 * standard.parts_per_whole * standard.numbers
}

// How many more parts of a kind the left lane comes to than the right.
fn net(sides: Equation, kind: Kind) -> Int { held(sides.left, kind) - held(sides.right, kind) }

fn held(near: Lane, kind: Kind) -> Int {
  claim result == near.amount(kind) - near.lack(kind)

  var parts = 0
  for pile in near.piles {
    if pile.term.kind == kind { parts += pile.term.parts }
    if pile.partner is some(partner) and partner.kind == kind { parts += partner.parts }
    parts -= pile.shortfalls.sum(shortfall => if shortfall.kind == kind {
      shortfall.parts
    } else {
      0
    })
  }

  parts
}

// What each flaw means, for the claims.

spec fn is_true_of(flaw: Flaw, sides: Equation) -> Bool {
  match flaw {
    :repeats_a_kind => has_repeats(sides)
    :always_true => every worth: Worth { sides.tilt(worth) == 0 }
    :no_positive_root => always_leans(sides, 1) or always_leans(sides, -1)
    :irrational_root => has_a_real_root(sides)
      and every worth: Worth { not sides.is_solved_at(worth) }
    :outweighed_at(root) => is_lowest_outweighed(sides, root)
  }
}

spec fn has_repeats(sides: Equation) -> Bool {
  is_repetitive(sides.left) or is_repetitive(sides.right)
}

// It has two amounts of one kind, or a pile with two terms of one kind.
spec fn is_repetitive(near: Lane) -> Bool {
  not near.is_tidy() or any pile in near.piles {
    any kind: Kind {
      pile.shortfalls.count(shortfall => shortfall.kind == kind) > 1
    }
  }
}

// The same lane is the heavier at every positive fraction, so they aren't level in between either.
spec fn always_leans(sides: Equation, way: Int) -> Bool {
  every worth: Worth {
    if worth.is_consistent() { way * sides.tilt(worth) > 0 }
  }
}

// A positive one, by the quadratic formula: the two roots' product is negative, or else they're
// real and their sum is positive.
spec fn has_a_real_root(sides: Equation) -> Bool {
  (a, b, c) = (sides.net(:square), sides.net(:root), sides.net(:number))
  a * c < 0 or (a * b < 0 and b * b >= 4 * a * c)
}

// Some shortfall is too large at this root, and none is at any lower root.
spec fn is_lowest_outweighed(sides: Equation, root: Fraction) -> Bool {
  (any worth: Worth {
    worth.is_at(root) and sides.is_solved_at(worth) and not sides.is_positive(worth)
  })
    and every worth: Worth {
      if sides.is_solved_at(worth) and worth.root * root.bottom < root.top * worth.number {
        sides.is_positive(worth)
      }
    }
}
