// The three moves: restoring a shortfall, balancing like terms, and scaling to a single square.
part proofs/moves

import ./equation { Equation, Kind, Lane, Pile, Place, Quantity, Side, Term, Worth }
import ./forms { Form }
import ./fraction { Fraction }
import ./solution

pub type Action = restore | balance | scale
pub data Move { action: Action, place: Place }

// What a move did, with its amount as it was before the move.
pub type Deed = restored(Quantity) | balanced(Quantity) | scaled(Quantity)

pub data Step { deed: Deed, after: Equation }

pub type Refusal =
  | not_a_shortfall
  | is_a_shortfall
  | no_like_term
  | leaves_too_little  // what's left of a like term wouldn't be larger than its shortfalls
  | not_the_leading_kind
  | nothing_to_scale  // it's not of the leading kind, and no other term can be scaled either
  | already_single

// Makes a move, or fails with a Refusal.
pub fn make(before: Equation, move: Move) -> Step {
  require before.has_place(move.place)

  // Whatever the root is worth, the lanes differ by as many parts as they did. So they're equal
  // for just the same roots, rational or not.
  claim if succeeds {
    every worth: Worth { result.after.tilt(worth) == before.tilt(worth) }
  }

  // No move leaves an amount that its shortfalls outweigh at a root. Only a balancing can do so
  // anywhere else.
  claim if succeeds {
    every worth: Worth {
      if before.is_positive(worth) and (before.is_solved_at(worth) or move.action is not :balance) {
        result.after.is_positive(worth)
      }
    }
  }

  // A move is refused only for a reason that's true, and otherwise does what its name says.
  claim fails == (refusal(before, move) is not none)
  claim if fails Refusal(reason) { refusal(before, move) == reason }
  claim if succeeds { carries_out(before, move, result) }
  claim if succeeds and before.is_tidy() { result.after.is_tidy() }
  claim if succeeds and before.is_sound() { result.after.is_sound() }

  match move.action {
    :restore => restore(before, move.place)
    :balance => balance(before, move.place)
    :scale => scale(before, move.place)
  }
}

// Al-jabr: adds a shortfall to both sides, which makes good the amount that it diminished.
fn restore(before: Equation, place: Place) -> Step {
  require before.has_place(place)
  claim fails == (place.spot is not :shortfall(_))
  claim if succeeds { is_restoration(before, place, result) }

  :shortfall(at) = place.spot else fail Refusal.not_a_shortfall
  var after = before
  shortfall = after.lane(place.side).make_good(place.pile, at)
  after.lane(place.side.other()).add(shortfall)
  Step { deed: :restored(before.quantity(shortfall)), after }
}

// Al-muqabala: takes the smaller of two like terms from both sides.
fn balance(before: Equation, place: Place) -> Step {
  require before.has_place(place)
  claim if succeeds { is_balancing(before, place, result) }
  claim if succeeds {
    every worth: Worth {
      if before.is_solved_at(worth) and before.is_positive(worth) {
        result.after.is_positive(worth)
      }
    }
  }

  if place.spot is :shortfall(_) { fail Refusal.is_a_shortfall }
  (near, kind) = (before.lane(place.side).piles[place.pile], before.term_at(place).kind)
  far_at = before.lane(place.side.other()).find(kind) else fail Refusal.no_like_term
  far = before.lane(place.side.other()).piles[far_at]
  common = Term { kind, parts: min(before.term_at(place).parts, far.amount_of(kind).parts) }
  if not can_spare(before, near, common) or not can_spare(before, far, common) {
    fail Refusal.leaves_too_little
  }

  var after = before
  after.lane(place.side).take_away(place.pile, common)
  after.lane(place.side.other()).take_away(far_at, common)
  Step { deed: :balanced(before.quantity(common)), after }
}

// Whether the pile's shortfalls, if it has any, would be smaller at each root than what's left.
fn can_spare(sides: Equation, pile: Pile, term: Term) -> Bool {
  claim result == not would_fall_short(sides, pile, term.kind, term.parts)

  if pile.shortfalls.is_empty() { return true }
  roots = solution.find_roots(sides) catch _ {
    prove not sides.is_sound()  // No player gets here.
    panic("every puzzle's roots are fractions")
  }

  worths = roots.map(root => Worth.at(root))
  proof weighed_at_its_roots(sides, pile, term, roots, worths)
  worths.all(worth => pile.outweighs(term, worth))
}

// Divides every term by the chosen one's amount, which makes that a single square or root.
fn scale(before: Equation, place: Place) -> Step {
  require before.has_place(place)
  claim if succeeds {
    result.after.term_at(place).parts == result.after.parts_per_whole
  }

  claim if succeeds { is_scaling(before, place, result) }

  if place.spot is :shortfall(_) { fail Refusal.is_a_shortfall }
  term = before.term_at(place)
  if term.kind != leading_kind(before) {
    fail if can_scale(before) { Refusal.not_the_leading_kind } else { Refusal.nothing_to_scale }
  }

  if term.parts == before.parts_per_whole { fail Refusal.already_single }
  Step {
    deed: :scaled(before.quantity(term)),
    after: Equation { ..before, parts_per_whole: term.parts },
  }
}

// Whether some amount of the leading kind isn't single yet.
fn can_scale(sides: Equation) -> Bool {
  claim result == has_amount_to_scale(sides)

  kind = leading_kind(sides)
  sides.all_places().any(place => {
    term = sides.term_at(place)
    place.spot is not :shortfall(_) and term.kind == kind and term.parts != sides.parts_per_whole
  })
}

// The kind that has to become single: squares, or roots if there are no squares.
fn leading_kind(sides: Equation) -> Kind {
  if sides.left.mentions(:square) or sides.right.mentions(:square) { :square } else { :root }
}

// The next move of a shortest way to finish, or none if there's nothing left to do. A balance
// before a restoration may have to be repeated, as may a scaling before either, so they come last.
pub fn suggest(sides: Equation) -> Move? {
  claim if result is some(move) { is_first_allowed(sides, move) } else { is_stuck(sides) }

  places = sides.all_places()
  for rank, action in Action.all {
    invariant every move: Move {
      if Int(move.action) < rank { not is_allowed(sides, move) }
    }

    for at, place in places {
      invariant every tried in places[..at] { not is_allowed(sides, Move { action, place: tried }) }

      move = Move { action, place }
      _ = make(sides, move) catch _ { continue }
      return move
    }
  }

  none
}

// How many moves the shortest way to finish takes.
pub fn fewest(start: Equation) -> Size {
  proved require start.is_sound()
  claim terminates
  claim result == moves_left(start)

  var sides = start, count = 0
  while suggest(sides) is some(move) {
    invariant sides.is_sound() and count + moves_left(sides) == moves_left(start)
    decreases moves_left(sides)

    step = make(sides, move) catch _ { panic("a suggested move is never refused") }
    proof a_hint_saves_a_move(sides, move, step)
    sides = step.after
    count += 1
  }

  proof stuck_only_when_finished(sides)
  count
}

// These three show that any sound equation can be finished, and that the hints are a shortest way.

pub proof fn stuck_only_when_finished(sides: Equation) {
  require sides.is_sound()
  claim is_stuck(sides) == (moves_left(sides) == 0)
  claim (moves_left(sides) == 0) == any form: Form { forms.is_in_form(sides, form) }

  if is_stuck(sides) {
    no_restoring_means_restored(sides)
    no_balancing_means_balanced(sides)
    no_scaling_means_finished(sides)
  }

  if moves_left(sides) == 0 {
    finished_is_in_form(sides)
    finished_is_stuck(sides)
  }

  prove every form: Form {
    if forms.is_in_form(sides, form) { moves_left(sides) == 0 }
  } by {
    in_form_is_finished(sides, form)
  }
}

pub proof fn a_hint_saves_a_move(before: Equation, move: Move, step: Step) {
  require before.is_tidy() and is_first_allowed(before, move) and carries_out(before, move, step)
  claim moves_left(step.after) == moves_left(before) - 1

  if move.action is not :restore {
    no_restoring_means_restored(before)
    like_terms_are_whole(before, move.place)
  }

  if move.action is :scale { no_balancing_means_balanced(before) }
  never_negative(before)
}

pub proof fn no_move_saves_more(before: Equation, move: Move, step: Step) {
  require carries_out(before, move, step)
  claim moves_left(step.after) >= moves_left(before) - 1
}

// The rules of the moves, for the claims.

pub spec fn is_allowed(sides: Equation, move: Move) -> Bool {
  sides.has_place(move.place) and refusal(sides, move) is none
}

// It's allowed, and no move of an earlier action is.
pub spec fn is_first_allowed(sides: Equation, move: Move) -> Bool {
  is_allowed(sides, move) and every other: Move {
    if Int(other.action) < Int(move.action) { not is_allowed(sides, other) }
  }
}

pub spec fn allows_scaling(sides: Equation) -> Bool {
  any place: Place { is_allowed(sides, Move { action: :scale, place }) }
}

pub spec fn is_stuck(sides: Equation) -> Bool {
  every move: Move { not is_allowed(sides, move) }
}

// A move for each shortfall, one for each kind that's then on both sides, and perhaps a scaling.
pub spec fn moves_left(sides: Equation) -> Int {
  claim result >= 0

  sides.shortfall_count()
    + Int(will_be_on_both_sides(sides, :square))
    + Int(will_be_on_both_sides(sides, :root))
    + Int(will_be_on_both_sides(sides, :number))
    + Int(not will_be_single(sides))
}

spec fn will_be_on_both_sides(sides: Equation, kind: Kind) -> Bool {
  sides.left.amount(kind) + sides.right.lack(kind) > 0
    and sides.right.amount(kind) + sides.left.lack(kind) > 0
}

spec fn will_be_single(sides: Equation) -> Bool {
  leading = if sides.net(:square) != 0 { sides.net(:square) } else { sides.net(:root) }
  max(leading, -leading) == sides.parts_per_whole
}

pub spec fn refusal(sides: Equation, move: Move) -> Refusal? {
  Move { action, place } = move
  if action is :restore {
    return if place.spot is :shortfall(_) { none } else { :not_a_shortfall }
  }

  if place.spot is :shortfall(_) { return :is_a_shortfall }
  near = sides.lane(place.side).piles.get(place.pile) else return none
  term = near.term_at(place.spot) else return none
  if action is :balance {
    far = like_term(sides, place.side, term.kind) else return :no_like_term
    smaller = min(term.parts, far.amount_of(term.kind).parts)
    is_too_much = would_fall_short(sides, near, term.kind, smaller)
      or would_fall_short(sides, far, term.kind, smaller)
    return if is_too_much { :leaves_too_little } else { none }
  }

  if not is_leading(sides, term) {
    return if has_amount_to_scale(sides) { :not_the_leading_kind } else { :nothing_to_scale }
  }

  if term.parts == sides.parts_per_whole { :already_single } else { none }
}

spec fn is_leading(sides: Equation, term: Term) -> Bool {
  term.kind == if square_parts(sides) > 0 { :square } else { :root }
}

spec fn has_amount_to_scale(sides: Equation) -> Bool {
  any place: Place {
    sides.has_place(place)
      and place.spot is not :shortfall(_)
      and is_leading(sides, sides.term_at(place))
      and sides.term_at(place).parts != sides.parts_per_whole
  }
}

// At some root, the pile's shortfalls would come to as much as what's left of it, or more.
spec fn would_fall_short(sides: Equation, pile: Pile, kind: Kind, taken: Int) -> Bool {
  pile.shortfalls.size > 0 and any worth: Worth {
    sides.is_solved_at(worth) and pile.value(worth) <= taken * worth.of_kind(kind)
  }
}

spec fn like_term(sides: Equation, side: Side, kind: Kind) -> Pile? {
  sides.lane(side.other()).piles.first_where(pile => pile.has_amount(kind))
}

spec fn square_parts(sides: Equation) -> Int {
  sides.left.amount(:square)
    + sides.left.lack(:square)
    + sides.right.amount(:square)
    + sides.right.lack(:square)
}

pub spec fn carries_out(before: Equation, move: Move, step: Step) -> Bool {
  before.has_place(move.place) and match move.action {
    :restore => is_restoration(before, move.place, step)
    :balance => is_balancing(before, move.place, step)
    :scale => is_scaling(before, move.place, step)
  }
}

// The chosen shortfall goes, the other lane gains as much, and the deed names it.
spec fn is_restoration(before: Equation, place: Place, step: Step) -> Bool {
  if not before.has_place(place) { return false }
  :shortfall(at) = place.spot else return false
  (near, far, term) = (place.side, place.side.other(), before.term_at(place))
  (after, host) = (step.after, before.lane(near).piles[place.pile])
  step.deed is :restored(told)
    and told.is_term(term, before)
    and after.parts_per_whole == before.parts_per_whole
    and after.lane(near).piles.get(place.pile) is some(pile)
    and pile.term == host.term
    and pile.shortfalls == host.shortfalls.without(at)
    and keeps_partner(after.lane(near), place.pile, host.partner)
    and after.lane(near).differs_by(before.lane(near), term.kind, amount: 0, lack: -term.parts)
    and after.lane(far).differs_by(before.lane(far), term.kind, amount: term.parts, lack: 0)
    and after.shortfall_count() == before.shortfall_count() - 1
}

// A pair stays one while it has a shortfall, and then its second amount stands right after its
// first.
spec fn keeps_partner(after: Lane, at: Size, partner: Term?) -> Bool {
  pile = after.piles.get(at) else return false
  if pile.shortfalls.is_empty() and partner is some(term) {
    after.piles.get(at + 1) is some(next) and next.term == term and next.shortfalls.is_empty()
  } else {
    pile.partner == partner
  }
}

// Each lane loses the smaller of the two like terms and nothing else, and the deed names it.
spec fn is_balancing(before: Equation, place: Place, step: Step) -> Bool {
  if not before.has_place(place) { return false }
  (near, after) = (before.term_at(place), step.after)
  far = like_term(before, place.side, near.kind) else return false
  like = far.amount_of(near.kind)
  smaller = if near.parts < like.parts { near } else { like }
  step.deed is :balanced(told)
    and told.is_term(smaller, before)
    and after.parts_per_whole == before.parts_per_whole
    and after.left.differs_by(before.left, smaller.kind, amount: -smaller.parts, lack: 0)
    and after.right.differs_by(before.right, smaller.kind, amount: -smaller.parts, lack: 0)
    and after.lane(place.side).has_lost(before.lane(place.side), place.pile, smaller)
    and before.lane(place.side.other()).find(near.kind) is some(far_at)
    and after.lane(place.side.other()).has_lost(before.lane(place.side.other()), far_at, smaller)
    and after.shortfall_count() == before.shortfall_count()
}

// Every term keeps its parts, the chosen one's now make a whole, and the deed names what it was.
spec fn is_scaling(before: Equation, place: Place, step: Step) -> Bool {
  if not before.has_place(place) { return false }
  (term, after) = (before.term_at(place), step.after)
  step.deed is :scaled(told)
    and told.is_term(term, before)
    and after.parts_per_whole == term.parts
    and after.left == before.left
    and after.right == before.right
}
