// Helpers for tests: equations in modern notation, such as "100 - 20x + 2xx = 58". Each `-` is a
// shortfall under the last amount before it, and `&` joins a pair, as in "100 & 2xx - 20x = 58".
import ./equation { Equation, Kind, Lane, Pile, Term }
import ./fraction { Fraction }

// Al-Khwarizmi's best-known problem, which takes one of each move.
pub const dividing_ten = "100 - 20x + 2xx = 58"

table symbol(kind: Kind) -> Str {
  :square => "xx"
  :root   => "x"
  :number => ""
}

fn parse_term(word: Str) -> Term {
  kind: Kind = if word.ends_with("xx") {
    :square
  } else if word.ends_with("x") {
    :root
  } else {
    :number
  }

  digits = word.trim_suffix(symbol(kind))
  Term { kind, parts: if digits.is_empty() { 1 } else { digits.to_int() else panic("not a term") } }
}

fn parse_lane(text: Str) -> Lane {
  Lane {
    piles: text.split_text(" + ").map(pile => {
      parts = pile.split_text(" - ")
      (first, second) = parts[0].cut_text(" & ")
      Pile {
        term: parse_term(first),
        partner: second.map(word => parse_term(word)),
        shortfalls: parts[1..].map(word => parse_term(word)),
      }
    }),
  }
}

// Every amount in the text is divided by `over`.
pub fn parse(text: Str, over: Int = 1) -> Equation {
  (left, some(right)) = text.cut_text(" = ") else panic("not an equation")
  Equation { left: parse_lane(left), right: parse_lane(right), parts_per_whole: over }
}

fn write_term(sides: Equation, term: Term) -> Text {
  amount = sides.quantity(term).amount
  is_implied = amount == Fraction(1, 1) and term.kind is not :number
  if is_implied { "{symbol(term.kind)}" } else { "{amount}{symbol(term.kind)}" }
}

fn write_lane(sides: Equation, lane: Lane) -> Text {
  piles = lane.piles.map(pile => {
    var text = write_term(sides, pile.term)
    if pile.partner is some(partner) { text.add(" & {write_term(sides, partner)}") }
    for shortfall in pile.shortfalls { text.add(" - {write_term(sides, shortfall)}") }
    text
  })

  piles.join(" + ")
}

pub fn write(sides: Equation) -> Text {
  "{write_lane(sides, sides.left)} = {write_lane(sides, sides.right)}"
}
