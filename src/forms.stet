// The six standard forms, and how a finished equation is recognized.
part proofs/forms

import ./equation { Equation, Kind, Lane, Pile, Worth }
import ./fraction { Natural, Positive }

// In al-Khwarizmi's order.
pub table Form                    | title: Str {
  squares_equal_roots             | "squares equal roots"
  squares_equal_numbers           | "squares equal numbers"
  roots_equal_numbers             | "roots equal numbers"
  squares_and_roots_equal_numbers | "squares and roots equal numbers"
  squares_and_numbers_equal_roots | "squares and numbers equal roots"
  roots_and_numbers_equal_squares | "roots and numbers equal squares"
}

// An equation in a standard form. Its square is single, or its root if it has no square. The
// amounts are in parts, and are 0 for a kind that the form doesn't have.
pub data Standard { form: Form, roots: Natural, numbers: Natural, parts_per_whole: Positive }
  where (roots == 0) == (form is :squares_equal_numbers)
    and (numbers == 0) == (form is :squares_equal_roots)

pub fn Form.number(self) -> Int { Int(self) + 1 }

pub fn recognize(sides: Equation) -> Standard? {
  claim every form: Form { (result?.form == form) == is_in_form(sides, form) }

  // What's recognized has the equation's solutions.
  claim if result is some(standard) {
    every worth: Worth {
      standard.is_level(worth.square, worth.root, worth.number) == (sides.tilt(worth) == 0)
    }
  }

  if has_shortfall(sides.left) or has_shortfall(sides.right) { return none }
  proof only_amounts_matter(sides)

  // A pair always has a shortfall, so from here on each pile is a single term.
  (left, right) = (tally(sides.left), tally(sides.right))
  form = try (form_with(left, right) else form_with(right, left))
  leading: Kind = if form is :roots_equal_numbers { :root } else { :square }
  if total(sides, leading) != sides.parts_per_whole { return none }
  Standard {
    form,
    roots: total(sides, :root),
    numbers: total(sides, :number),
    parts_per_whole: sides.parts_per_whole,
  }
}

fn has_shortfall(lane: Lane) -> Bool { lane.piles.any(pile => not pile.shortfalls.is_empty()) }

// How many piles of squares, of roots and of numbers a lane has, which says nothing of their order.
fn tally(lane: Lane) -> (Size, Size, Size) {
  proved require lane.has_no_pairs()

  (
    lane.piles.count(pile => pile.term.kind == :square),
    lane.piles.count(pile => pile.term.kind == :root),
    lane.piles.count(pile => pile.term.kind == :number),
  )
}

table form_with(first: (Size, Size, Size), second: (Size, Size, Size)) -> Form? {
  (1, 0, 0) | (0, 1, 0) => :squares_equal_roots
  (1, 0, 0) | (0, 0, 1) => :squares_equal_numbers
  (0, 1, 0) | (0, 0, 1) => :roots_equal_numbers
  (1, 1, 0) | (0, 0, 1) => :squares_and_roots_equal_numbers
  (1, 0, 1) | (0, 1, 0) => :squares_and_numbers_equal_roots
  (0, 1, 1) | (1, 0, 0) => :roots_and_numbers_equal_squares
  _         | _         => none
}

fn total(sides: Equation, kind: Kind) -> Natural {
  proved require sides.left.has_no_pairs() and sides.right.has_no_pairs()

  parts_of(sides.left, kind) + parts_of(sides.right, kind)
}

fn parts_of(lane: Lane, kind: Kind) -> Natural {
  proved require lane.has_no_pairs()
  claim result == lane.amount(kind)

  lane.piles.sum(pile => if pile.term.kind == kind { pile.term.parts } else { 0 })
}

// The form that an equation comes to, given how much more of each kind one lane has than the other.
// It's none unless each lane has more of something.
pub fn reduce(squares: Int, roots: Int, numbers: Int) -> Standard? {
  claim (result is none)
    == (min(squares, min(roots, numbers)) >= 0 or max(squares, max(roots, numbers)) <= 0)
  claim if result is some(standard) {
    every worth: Worth {
      standard.is_level(worth.square, worth.root, worth.number)
        == (squares * worth.square + roots * worth.root + numbers * worth.number == 0)
    }
  }

  leading = if squares != 0 { squares } else { roots }
  way = leading.sign()
  form = try form_with_signs(way * squares.sign(), way * roots.sign(), way * numbers.sign())
  Standard { form, roots: roots.abs(), numbers: numbers.abs(), parts_per_whole: leading.abs() }
}

// A kind is 1 if it ends up in the leading kind's lane, and -1 if in the other.
table form_with_signs(squares: Int, roots: Int, numbers: Int) -> Form? {
  1 | -1 | 0  => :squares_equal_roots
  1 | 0  | -1 => :squares_equal_numbers
  0 | 1  | -1 => :roots_equal_numbers
  1 | 1  | -1 => :squares_and_roots_equal_numbers
  1 | -1 | 1  => :squares_and_numbers_equal_roots
  1 | -1 | -1 => :roots_and_numbers_equal_squares
  _ | _  | _  => none
}

// The forms as the book defines them, for the claims.

// Whether the form's sides are equal when a square, a root and a unit are worth this much.
pub spec fn Standard.is_level(self, square: Int, root: Int, unit: Int) -> Bool {
  (squares, roots, numbers) = (@parts_per_whole * square, @roots * root, @numbers * unit)
  match @form {
    :squares_equal_roots => squares == roots
    :squares_equal_numbers => squares == numbers
    :roots_equal_numbers => @parts_per_whole * root == numbers
    :squares_and_roots_equal_numbers => squares + roots == numbers
    :squares_and_numbers_equal_roots => squares + numbers == roots
    :roots_and_numbers_equal_squares => roots + numbers == squares
  }
}

pub spec fn is_in_form(sides: Equation, form: Form) -> Bool {
  match form {
    :squares_equal_roots => has_sides(sides, [:square], [:root], :square)
    :squares_equal_numbers => has_sides(sides, [:square], [:number], :square)
    :roots_equal_numbers => has_sides(sides, [:root], [:number], :root)
    :squares_and_roots_equal_numbers => has_sides(sides, [:square, :root], [:number], :square)
    :squares_and_numbers_equal_roots => has_sides(sides, [:square, :number], [:root], :square)
    :roots_and_numbers_equal_squares => has_sides(sides, [:root, :number], [:square], :square)
  }
}

spec fn has_sides(sides: Equation, one: [Kind], other: [Kind], single: Kind) -> Bool {
  is_either_way = (has_just(sides.left, one) and has_just(sides.right, other))
    or (has_just(sides.left, other) and has_just(sides.right, one))
  is_either_way and is_single(sides, sides.left, single) and is_single(sides, sides.right, single)
}

// The lane has one pile of each of these kinds, in any order, and nothing else. With no shortfalls
// it has no pairs, so `term` is all of a pile, here and in `is_single`.
spec fn has_just(lane: Lane, kinds: [Kind]) -> Bool {
  (every pile in lane.piles { pile.shortfalls.is_empty() }) and every kind: Kind {
    lane.piles.count(pile => pile.term.kind == kind) == if kinds.has(kind) { 1 } else { 0 }
  }
}

spec fn is_single(sides: Equation, lane: Lane, kind: Kind) -> Bool {
  every pile in lane.piles {
    pile.term.kind != kind or pile.term.parts == sides.parts_per_whole
  }
}
