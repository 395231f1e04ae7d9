// Helpers for tests: equations in modern notation, such as "100 - 20x + 2xx = 58". Each `-` is a
// shortfall under the last amount before it.
import ./equation { Equation, Kind, Lane, Pile, Term }
import ./fraction { Fraction }

table symbol(kind: Kind) -> Str {
  :square => "xx"
  :root   => "x"
  :number => ""
}

fn parse_term(word: Str) -> Term {
  kind: Kind = if word.ends_with("xx") {
    :square
  } else if word.ends_with("x") {
    :root
  } else {
    :number
  }

  digits = word.trim_suffix(symbol(kind))
  Term { kind, parts: if digits.is_empty() { 1 } else { digits.to_int() else panic("not a term") } }
}

fn parse_lane(text: Str) -> Lane {
  Lane {
    piles: text.split_text(" + ").map(pile => {
      terms = pile.split_text(" - ").map(word => parse_term(word))
      Pile { term: terms[0], shortfalls: terms[1..] }
    }),
  }
}

// Every amount in the text is divided by `over`.
pub fn parse(text: Str, over: Int = 1) -> Equation {
  (left, some(right)) = text.cut_text(" = ") else panic("not an equation")
  Equation { left: parse_lane(left), right: parse_lane(right), parts_per_whole: over }
}

fn write_term(sides: Equation, term: Term) -> Text {
  amount = sides.quantity(term).amount
  is_implied = amount == Fraction(1, 1) and term.kind is not :number
  if is_implied { "{symbol(term.kind)}" } else { "{amount}{symbol(term.kind)}" }
}

fn write_lane(sides: Equation, lane: Lane) -> Text {
  piles = lane.piles.map(pile => {
    terms: List<Term> = [pile.term]
    (terms + pile.shortfalls).map(term => write_term(sides, term)).join(" - ")
  })

  piles.join(" + ")
}

pub fn write(sides: Equation) -> Text {
  "{write_lane(sides, sides.left)} = {write_lane(sides, sides.right)}"
}
