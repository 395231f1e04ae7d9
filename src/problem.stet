// A teacher's problem. It wasn't built backward, so it's checked for all that the builder ensures.
import ./equation { Equation, Kind, Lane, Pile, Worth }
import ./forms { Standard }
import ./fraction { Fraction }
import ./solution

pub type Problem { pub readonly start: Equation, pub readonly story: Text? }
  claim @start.is_sound()

// Why an equation can't be played. It gets the first of these that applies.
pub type Flaw =
  | repeats_a_kind
  | always_true
  | no_positive_root
  | irrational_root
  | outweighed_at(Fraction)  // the lowest root at which some shortfall is too large

// Fails with a Flaw.
pub fn Problem.new(take start: Equation, take story: Text? = none) -> Problem {
  if repeats_a_kind(start.left) or repeats_a_kind(start.right) { fail Flaw.repeats_a_kind }
  for root in find_roots(start) {
    if not start.has_no_negatives(Worth.at(root)) { fail Flaw.outweighed_at(root) }
  }

  Problem { start, story }
}

fn repeats_a_kind(near: Lane) -> Bool {
  Kind.all.any(kind => {
    near.piles.count(pile => pile.has_amount(kind)) > 1
      or near.piles.any(pile => count_terms(pile, kind) > 1)
  })
}

fn count_terms(pile: Pile, kind: Kind) -> Int {
  Int(pile.term.kind == kind)
    + Int(pile.partner?.kind == kind)
    + pile.shortfalls.count(shortfall => shortfall.kind == kind)
}

// The positive roots in rising order. It fails with a Flaw if there's no such list of fractions.
fn find_roots(sides: Equation) -> List<Fraction> {
  (squares, roots, numbers) = (net(sides, :square), net(sides, :root), net(sides, :number))
  if squares == 0 and roots == 0 and numbers == 0 { fail Flaw.always_true }
  standard = forms.reduce(squares, roots, numbers) else fail Flaw.no_positive_root
  if is_impossible(standard) { fail Flaw.no_positive_root }
  found = solution.solve(standard) else fail Flaw.irrational_root
  found.roots
}

// Al-Khwarizmi's own test: half the roots times itself is less than the number.
fn is_impossible(standard: Standard) -> Bool {
  standard.form is :squares_and_numbers_equal_roots
    and standard.roots * standard.roots < 4 * standard.parts_per_whole * standard.numbers
}

// How many more parts of a kind the left lane comes to than the right.
fn net(sides: Equation, kind: Kind) -> Int { held(sides.left, kind) - held(sides.right, kind) }

fn held(near: Lane, kind: Kind) -> Int {
  var parts = 0
  for pile in near.piles {
    if pile.term.kind == kind { parts += pile.term.parts }
    if pile.partner is some(partner) and partner.kind == kind { parts += partner.parts }
    parts -= pile.shortfalls.sum(shortfall => if shortfall.kind == kind {
      shortfall.parts
    } else {
      0
    })
  }

  parts
}
