// The three moves: restoring a shortfall, balancing like terms, and scaling to a single square.
import ./equation { Equation, Kind, Lane, Place, Quantity, Term, Worth }

pub type Action = restore | balance | scale
pub data Move { action: Action, place: Place }

// What a move did, with its amount as it was before the move.
pub type Deed = restored(Quantity) | balanced(Quantity) | scaled(Quantity)

pub data Step { deed: Deed, after: Equation }

pub type Refusal =
  | not_a_shortfall
  | is_a_shortfall
  | no_like_term
  | is_diminished  // one of the two like terms has a shortfall
  | not_the_leading_kind
  | already_single

// Makes a move, or fails with a Refusal.
pub fn make(before: Equation, move: Move) -> Step {
  require before.has_place(move.place)

  // Whatever the root is worth, the lanes differ by as many parts as they did. So they're equal
  // for just the same roots, rational or not.
  claim if succeeds {
    every worth: Worth { result.after.tilt(worth) == before.tilt(worth) }
  }

  // No move leaves an amount that its shortfalls outweigh.
  claim if succeeds {
    every worth: Worth {
      if before.is_positive(worth) { result.after.is_positive(worth) }
    }
  }

  match move.action {
    :restore => restore(before, move.place)
    :balance => balance(before, move.place)
    :scale => scale(before, move.place)
  }
}

// Al-jabr: adds a shortfall to both sides, which makes good the amount that it diminished.
fn restore(before: Equation, place: Place) -> Step {
  require before.has_place(place)
  claim fails == (place.shortfall is none)

  at = place.shortfall else fail Refusal.not_a_shortfall
  var after = before
  shortfall = after.lane(place.side).make_good(place.pile, at)
  after.lane(place.side.other()).add(shortfall)
  Step { deed: :restored(before.quantity(shortfall)), after }
}

// Al-muqabala: takes the smaller of two like terms from both sides.
fn balance(before: Equation, place: Place) -> Step {
  require before.has_place(place)

  if place.shortfall is not none { fail Refusal.is_a_shortfall }
  near = before.lane(place.side).piles[place.pile]
  far_at = before.lane(place.side.other()).find(near.term.kind) else fail Refusal.no_like_term
  far = before.lane(place.side.other()).piles[far_at]

  // What's left of a diminished amount could be less than its shortfall.
  if not near.shortfalls.is_empty() or not far.shortfalls.is_empty() { fail Refusal.is_diminished }

  common = Term { kind: near.term.kind, parts: min(near.term.parts, far.term.parts) }
  var after = before
  after.lane(place.side).take_away(place.pile, common.parts)
  after.lane(place.side.other()).take_away(far_at, common.parts)
  Step { deed: :balanced(before.quantity(common)), after }
}

// Divides every term by the chosen one's amount, which makes that a single square or root.
fn scale(before: Equation, place: Place) -> Step {
  require before.has_place(place)
  claim if succeeds {
    result.after.term_at(place).parts == result.after.parts_per_whole
  }

  if place.shortfall is not none { fail Refusal.is_a_shortfall }
  term = before.term_at(place)
  if term.kind != leading_kind(before) { fail Refusal.not_the_leading_kind }
  if term.parts == before.parts_per_whole { fail Refusal.already_single }
  Step {
    deed: :scaled(before.quantity(term)),
    after: Equation { ..before, parts_per_whole: term.parts },
  }
}

// The kind that has to become single: squares, or roots if there are no squares.
pub fn leading_kind(sides: Equation) -> Kind {
  if sides.left.mentions(:square) or sides.right.mentions(:square) { :square } else { :root }
}

// The next move of a shortest way to finish, or none if there's nothing left to do. A balance
// before a restoration may have to be repeated, as may a scaling before either, so they come last.
pub fn suggest(sides: Equation) -> Move? {
  places = sides.all_places()
  for action in Action.all {
    for place in places {
      move = Move { action, place }
      _ = make(sides, move) catch _ { continue }
      return move
    }
  }

  none
}

// How many moves the shortest way to finish takes.
pub fn fewest(start: Equation) -> Size {
  var sides = start, count = 0
  while suggest(sides) is some(move) {
    step = make(sides, move) catch _ { panic("a suggested move is never refused") }
    sides = step.after
    count += 1
  }

  count
}
