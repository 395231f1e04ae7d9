// An equation: two lanes of squares, roots and numbers, with no negative amounts.
part proofs/equation

import ./fraction { Fraction, Positive }

pub type Kind = square | root | number
pub type Side = left | right

// So many parts of a square, a root or a number. Its equation says how many parts make a whole.
pub data Term { kind: Kind, parts: Positive }

// An amount with the shortfalls that diminish it, as in "ten less a root". A shortfall has nowhere
// else to be, so it can't stand alone. With a partner, the two amounts are a pair, and share the
// shortfalls.
pub data Pile { term: Term, partner: Term? = none, shortfalls: List<Term> = [] }
  where partner is none or shortfalls.size > 0

pub data Lane { piles: List<Pile> }

// All the amounts have one denominator, `parts_per_whole`. So moves only add and subtract whole
// numbers of parts, and scaling only changes how many of them make a whole.
pub data Equation { left: Lane, right: Lane, parts_per_whole: Positive = 1 }

// A term as the player sees it.
pub data Quantity { kind: Kind, amount: Fraction }

// Which of a pile's terms: its own amount, that one's partner, or one of the shortfalls under them.
pub type Spot = amount | partner | shortfall(Size)

pub data Place { side: Side, pile: Size, spot: Spot = :amount }

// What a square, a root and a unit are worth at some value of the root, in a common measure.
pub data Worth { square: Positive, root: Positive, number: Positive }

pub fn Side.other(self) -> Side {
  if self is :left { :right } else { :left }
}

pub fn Worth.at(root: Fraction) -> Worth {
  require root.top > 0
  claim result.is_at(root)

  Worth {
    square: root.top * root.top,
    root: root.top * root.bottom,
    number: root.bottom * root.bottom,
  }
}

pub fn Worth.of_kind(self, kind: Kind) -> Positive {
  match kind {
    :square => @square
    :root => @root
    :number => @number
  }
}

pub fn Pile.has_amount(self, kind: Kind) -> Bool {
  claim result == (@amount(kind) > 0)

  @term.kind == kind or @partner?.kind == kind
}

pub fn Pile.amount_of(self, kind: Kind) -> Term {
  require @has_amount(kind)

  if @partner is some(partner) and @term.kind != kind { partner } else { @term }
}

pub fn Pile.term_at(self, spot: Spot) -> Term? {
  match spot {
    :amount => @term
    :partner => @partner
    :shortfall(at) => @shortfalls.get(at)
  }
}

// From top to bottom.
fn Pile.spots(self) -> List<Spot> {
  claim every spot: Spot { result.has(spot) == (@term_at(spot) is not none) }

  var spots: List<Spot> = [:amount]
  if @partner is not none { spots.push(:partner) }
  for at in 0..@shortfalls.size {
    invariant every spot: Spot {
      spots.has(spot)
        == if spot is :shortfall(index) { index < at } else { @term_at(spot) is not none }
    }

    spots.push(:shortfall(at))
  }

  spots
}

pub fn Lane.find(self, kind: Kind) -> Size? { @piles.find_where(pile => pile.has_amount(kind)) }

pub fn Lane.mentions(self, kind: Kind) -> Bool {
  claim result == (@amount(kind) + @lack(kind) > 0)

  @piles.any(pile => pile.has_amount(kind) or pile.shortfalls.any(term => term.kind == kind))
}

// The term joins the lane's amount of its kind, or else starts a new pile at the end.
pub fn Lane.add(edit self, term: Term) {
  claim every worth: Worth { @value(worth) == (old self).value(worth) + term.value(worth) }
  claim every worth: Worth {
    if (old self).is_positive(worth) { @is_positive(worth) }
  }

  claim @differs_by(old self, term.kind, amount: term.parts, lack: 0)
  claim @shortfall_count() == (old self).shortfall_count()
  claim if (old self).is_tidy() { @is_tidy() }

  at = @find(term.kind) else {
    @piles.push(Pile { term })
    return
  }

  joined = Term { ..term, parts: @piles[at].amount_of(term.kind).parts + term.parts }
  if @piles[at].term.kind == term.kind {
    @piles[at].term = joined
  } else {
    @piles[at].partner = joined
  }
}

// Takes a term from a pile's amount of its kind. If that's used up it goes, and leaves any
// shortfalls to the other of its pair. That mustn't strand a shortfall.
pub fn Lane.take_away(edit self, at: Size, term: Term) {
  require at < @piles.size and @piles[at].has_amount(term.kind)
  require term.parts <= @piles[at].amount_of(term.kind).parts
  require term != @piles[at].term
    or @piles[at].partner is not none
    or @piles[at].shortfalls.is_empty()
  claim every worth: Worth { @value(worth) == (old self).value(worth) - term.value(worth) }
  claim every worth: Worth {
    if (old self).is_positive(worth)
        and ((old @piles)[at].shortfalls.is_empty()
          or (old @piles)[at].value(worth) > term.value(worth)) {
      @is_positive(worth)
    }
  }

  claim @has_lost(old self, at, term)
  claim @differs_by(old self, term.kind, amount: -term.parts, lack: 0)
  claim @shortfall_count() == (old self).shortfall_count()
  claim if (old self).is_tidy() { @is_tidy() }

  edit pile = @piles[at]
  rest = pile.amount_of(term.kind).parts - term.parts
  if pile.term.kind != term.kind {
    pile.partner = if rest > 0 { Term { ..term, parts: rest } } else { none }
  } else if rest > 0 {
    pile.term.parts = rest
  } else if pile.partner.take() is some(partner) {
    pile.term = partner
  } else {
    _ = @piles.remove(at)
  }
}

// Removes one of a pile's shortfalls and returns it, which adds that much to the lane. A pair that
// has nothing left to share becomes two piles.
pub fn Lane.make_good(edit self, at: Size, shortfall: Size) -> Term {
  require at < @piles.size and shortfall < @piles[at].shortfalls.size
  claim every worth: Worth {
    @value(worth) == (old self).value(worth) + result.value(worth)
  }

  claim every worth: Worth {
    if (old self).is_positive(worth) { @is_positive(worth) }
  }

  claim @differs_by(old self, result.kind, amount: 0, lack: -result.parts)
  claim @shortfall_count() == (old self).shortfall_count() - 1
  claim if (old self).is_tidy() { @is_tidy() }

  if @piles[at].partner is some(partner) and @piles[at].shortfalls is [only] {
    @piles[at] = Pile { term: @piles[at].term }
    @piles.insert(at + 1, Pile { term: partner })
    return only
  }

  @piles[at].shortfalls.remove(shortfall)
}

pub fn Equation.lane(self, side: Side) -> edit Lane {
  if side is :left { @left } else { @right }
}

pub fn Equation.has_place(self, place: Place) -> Bool {
  pile = @lane(place.side).piles.get(place.pile) else return false
  pile.term_at(place.spot) is not none
}

pub fn Equation.term_at(self, place: Place) -> Term {
  require @has_place(place)

  @lane(place.side).piles[place.pile].term_at(place.spot) else never
}

// A lane's terms from top to bottom, with each pile's shortfalls right after it.
pub fn Equation.places(self, side: Side) -> List<Place> {
  claim every place: Place {
    result.has(place) == (place.side == side and @has_place(place))
  }

  var places = List<Place>()
  for at, pile in @lane(side).piles {
    invariant every place: Place {
      places.has(place) == (place.side == side and @has_place(place) and place.pile < at)
    }

    places.append(pile.spots().map(spot => Place { side, pile: at, spot }))
  }

  places
}

pub fn Equation.all_places(self) -> List<Place> {
  claim every place: Place { result.has(place) == @has_place(place) }

  @places(:left) + @places(:right)
}

pub fn Equation.quantity(self, term: Term) -> Quantity {
  claim result.kind == term.kind
  claim result.amount.top * @parts_per_whole == term.parts * result.amount.bottom

  Quantity { kind: term.kind, amount: Fraction(term.parts, @parts_per_whole) }
}

pub fn Equation.has_no_negatives(self, worth: Worth) -> Bool {
  claim result == @is_positive(worth)

  @left.piles.all(pile => pile.weight(worth) > 0)
    and @right.piles.all(pile => pile.weight(worth) > 0)
}

// Whether the pile would still be larger than its shortfalls, if this term were taken from it.
pub fn Pile.outweighs(self, term: Term, worth: Worth) -> Bool {
  claim result == (@value(worth) > term.value(worth))

  @weight(worth) > term.weight(worth)
}

fn Pile.weight(self, worth: Worth) -> i128 {
  @term.weight(worth)
    + (@partner?.weight(worth) else 0)
    - @shortfalls.sum(shortfall => shortfall.weight(worth))
}

// A lesson's root can be in the millions, and then one term can nearly fill an Int.
fn Term.weight(self, worth: Worth) -> i128 { i128(@parts) * worth.of_kind(@kind) }

// What an equation means, for the claims. Values are counted in parts.

pub spec fn Term.value(self, worth: Worth) -> Int { @parts * worth.of_kind(@kind) }

pub spec fn Pile.value(self, worth: Worth) -> Int {
  @term.value(worth)
    + (@partner?.value(worth) else 0)
    - @shortfalls.sum(shortfall => shortfall.value(worth))
}

pub spec fn Lane.value(self, worth: Worth) -> Int { @piles.sum(pile => pile.value(worth)) }

// How much more the left lane is worth than the right. It's 0 exactly at the solutions.
pub spec fn Equation.tilt(self, worth: Worth) -> Int { @left.value(worth) - @right.value(worth) }

// Every amount, or pair of amounts, is larger than its shortfalls together.
pub spec fn Lane.is_positive(self, worth: Worth) -> Bool {
  every pile in @piles { pile.value(worth) > 0 }
}

pub spec fn Equation.is_positive(self, worth: Worth) -> Bool {
  @left.is_positive(worth) and @right.is_positive(worth)
}

// The square is the root times itself, so this is the worth at the root `@root / @number`.
pub spec fn Worth.is_consistent(self) -> Bool { @square * @number == @root * @root }

pub spec fn Worth.is_at(self, root: Fraction) -> Bool {
  @is_consistent() and root.is_ratio(@root, @number)
}

pub spec fn Equation.is_solved_at(self, worth: Worth) -> Bool {
  worth.is_consistent() and @tilt(worth) == 0
}

// These are positive, and are all the positive fractions that solve the equation.
pub spec fn Equation.has_roots(self, roots: [Fraction]) -> Bool {
  (every root in roots { root.top > 0 }) and every worth: Worth {
    @is_solved_at(worth) == any root in roots { worth.is_at(root) }
  }
}

// Whatever the root is worth, rational or not, both equations hold or neither does.
pub spec fn Equation.has_solutions_of(self, other: Equation) -> Bool {
  every worth: Worth { (@tilt(worth) == 0) == (other.tilt(worth) == 0) }
}

// Fit to play: some positive fraction solves it, not everything does, and at each solution every
// amount is larger than its shortfalls.
pub spec fn Equation.is_sound(self) -> Bool {
  @is_tidy()
    and (any worth: Worth { @is_solved_at(worth) })
    and (any worth: Worth { @tilt(worth) != 0 })
    and every worth: Worth {
      if @is_solved_at(worth) { @is_positive(worth) }
    }
}

pub spec fn Term.parts_of(self, kind: Kind) -> Int {
  if @kind == kind { @parts } else { 0 }
}

pub spec fn Pile.amount(self, kind: Kind) -> Int {
  @term.parts_of(kind) + (@partner?.parts_of(kind) else 0)
}

// How much of a kind the lane has, leaving its shortfalls aside.
pub spec fn Lane.amount(self, kind: Kind) -> Int { @piles.sum(pile => pile.amount(kind)) }

// How much of a kind the lane is short of.
pub spec fn Lane.lack(self, kind: Kind) -> Int {
  @piles.sum(pile => pile.shortfalls.sum(shortfall => shortfall.parts_of(kind)))
}

pub spec fn Lane.shortfall_count(self) -> Int { @piles.sum(pile => pile.shortfalls.size) }

// How much more of a kind the left lane comes to than the right.
pub spec fn Equation.net(self, kind: Kind) -> Int {
  (@left.amount(kind) - @left.lack(kind)) - (@right.amount(kind) - @right.lack(kind))
}

// One kind has changed by this much, and no other has.
pub spec fn Lane.differs_by(self, before: Lane, changed: Kind, amount: Int, lack: Int) -> Bool {
  every kind: Kind {
    @amount(kind) == before.amount(kind) + (if kind == changed { amount } else { 0 })
      and @lack(kind) == before.lack(kind) + (if kind == changed { lack } else { 0 })
  }
}

// That pile's amounts have lost just this term, and every other term is as it was, in its order.
pub spec fn Lane.has_lost(self, before: Lane, at: Size, term: Term) -> Bool {
  pile = before.piles.get(at) else return false
  if pile.term == term and pile.shortfalls.is_empty() { return @piles == before.piles.without(at) }
  rest = @piles.get(at) else return false
  @piles.size == before.piles.size
    and (every index, other in before.piles { index == at or @piles[index] == other })
    and rest.shortfalls == pile.shortfalls
    and (rest.partner is none
      or (rest.term.kind, rest.partner?.kind) == (pile.term.kind, pile.partner?.kind))
    and every kind: Kind { rest.amount(kind) == pile.amount(kind) - term.parts_of(kind) }
}

// No two amounts are of one kind, and no shortfall is of a kind above it.
pub spec fn Lane.is_tidy(self) -> Bool {
  (every kind: Kind { @piles.count(pile => pile.has_amount(kind)) <= 1 }) and every pile in @piles {
    pile.partner?.kind != pile.term.kind
      and every shortfall in pile.shortfalls { not pile.has_amount(shortfall.kind) }
  }
}

// Then each pile's `term` is its only amount. A pair always has a shortfall, as Pile's `where`
// says, so this is true of any lane that has none.
pub spec fn Lane.has_no_pairs(self) -> Bool {
  every pile in @piles { pile.partner is none }
}

pub spec fn Equation.has_no_shortfalls(self) -> Bool {
  (every pile in @left.piles { pile.shortfalls.is_empty() })
    and every pile in @right.piles { pile.shortfalls.is_empty() }
}

pub spec fn Equation.is_tidy(self) -> Bool { @left.is_tidy() and @right.is_tidy() }

pub spec fn Equation.shortfall_count(self) -> Int {
  @left.shortfall_count() + @right.shortfall_count()
}

// Whether this is exactly what the term comes to, in the equation's wholes.
pub spec fn Quantity.is_term(self, term: Term, sides: Equation) -> Bool {
  @kind == term.kind and @amount.is_ratio(term.parts, sides.parts_per_whole)
}
