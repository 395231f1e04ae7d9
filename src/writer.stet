// Writes equations, moves and solutions in words, which is how the first algebra was written.
import ./equation { Equation, Kind, Lane, Quantity }
import ./forms { Form, Standard }
import ./fraction { Fraction }
import ./moves { Deed }
import ./numerals { spell }
import ./solution { Halving, Solution }

// Plain numbers are counted in dirhams, as in al-Khwarizmi's book.
pub table noun(kind: Kind) -> Str {
  :square => "square"
  :root   => "root"
  :number => "dirham"
}

pub fn of_quantity(quantity: Quantity) -> Text {
  name = noun(quantity.kind)
  match (quantity.amount.top, quantity.amount.bottom) {
    (1, 1) => "a {name}"
    (1, 2) => "half a {name}"
    _ if quantity.amount.is_over_one() => "{spell(quantity.amount)} {name}s"
    else => "{spell(quantity.amount)} of a {name}"
  }
}

fn of_lane(sides: Equation, lane: Lane) -> Text {
  var text = ""
  for at, pile in lane.piles {
    // Without the comma, this pile could be read as more of the shortfall before it.
    if at > 0 {
      text.add(if lane.piles[at - 1].shortfalls.is_empty() { " and " } else { ", and " })
    }

    text.add(of_quantity(sides.quantity(pile.term)))
    if pile.partner is some(partner) {
      text.add(" and {of_quantity(sides.quantity(partner))} together")
    }

    for index, shortfall in pile.shortfalls {
      text.add(if index == 0 { " less " } else { " and less " })
      text.add(of_quantity(sides.quantity(shortfall)))
    }
  }

  text
}

// Such as "a square and ten roots equal thirty-nine dirhams".
pub fn of_equation(sides: Equation) -> Text {
  is_singular = sides.left.piles is [only]
    and only.partner is none
    and not sides.quantity(only.term).amount.is_over_one()
  verb = if is_singular { "equals" } else { "equal" }
  "{of_lane(sides, sides.left)} {verb} {of_lane(sides, sides.right)}"
}

pub fn of_deed(deed: Deed) -> Text {
  match deed {
    :restored(shortfall) =>
      "You restored the shortfall of {of_quantity(shortfall)}, adding it to both sides."
    :balanced(common) => "You balanced the sides, taking {of_quantity(common)} from each."
    :scaled(leading) if leading.amount.is_over_one() =>
      "You reduced {of_quantity(leading)} to one, dividing everything by {spell(leading.amount)}."
    :scaled(leading) => {
      factor = spell(Fraction(leading.amount.bottom, leading.amount.top))
      "You completed {of_quantity(leading)} to a whole one, multiplying everything by {factor}."
    }
  }
}

// Such as "The root is three, or else seven."
pub fn of_roots(found: Solution) -> Text {
  "The root is {found.roots.map(root => spell(root)).join(", or else ")}."
}

// The form's recipe with this equation's numbers, a sentence at a time.
pub fn of_working(standard: Standard, found: Solution) -> List<Text> {
  first = spell(found.roots[0])
  match found.working {
    :by_roots => ["The square is the root times itself, and also the root times {first}."]
    :by_square_root(square) => ["The square is {spell(square)}. Take its root: {first}."]
    :by_numbers => ["A single root stands against the number, so the root is {first}."]
    :by_halving(halving) =>
      of_halving(standard, halving) + last_steps(standard.form, halving, found)
  }
}

fn of_halving(standard: Standard, halving: Halving) -> List<Text> {
  number = spell(Fraction(standard.numbers, standard.parts_per_whole))
  change = if standard.form is :squares_and_numbers_equal_roots { "Take away" } else { "Add" }
  [
    "Halve the number of roots: {spell(halving.half)}.",
    "Multiply that by itself: {spell(halving.half_squared)}.",
    "{change} the number, {number}: {spell(halving.combined)}.",
  ]
}

fn last_steps(form: Form, halving: Halving, found: Solution) -> List<Text> {
  first = spell(found.roots[0])
  if halving.combined.is_zero() { return ["So the root is just half the roots: {first}."] }
  take_root = "Take the root of that: {spell(halving.combined_root)}."
  match form {
    :squares_and_roots_equal_numbers => [take_root, "Take away half the roots: {first}."]
    :squares_and_numbers_equal_roots => [
      take_root,
      "Take it from half the roots: {first}. Or add it to them: {spell(found.roots[1])}.",
    ]
    else => [take_root, "Add half the roots: {first}."]
  }
}

pub fn sentence(text: Str) -> Text { "{text.first_bytes(1).upper_ascii()}{text[1..]}." }
