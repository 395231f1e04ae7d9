// Numbers in English words.
import ./fraction { Fraction, Natural, Positive }

const below_twenty = [
  "nothing", "one", "two", "three", "four", "five", "six", "seven", "eight", "nine", "ten",
  "eleven", "twelve", "thirteen", "fourteen", "fifteen", "sixteen", "seventeen", "eighteen",
  "nineteen",
]

const tens = ["twenty", "thirty", "forty", "fifty", "sixty", "seventy", "eighty", "ninety"]

const large_units = [
  (1_000_000_000_000_000_000, "quintillion"),
  (1_000_000_000_000_000, "quadrillion"),
  (1_000_000_000_000, "trillion"),
  (1_000_000_000, "billion"),
  (1_000_000, "million"),
  (1_000, "thousand"),
  (100, "hundred"),
]

// The endings that don't just take "th".
const ordinal_endings = [
  ("one", "first"),
  ("two", "second"),
  ("three", "third"),
  ("five", "fifth"),
  ("eight", "eighth"),
  ("nine", "ninth"),
  ("twelve", "twelfth"),
  ("ty", "tieth"),
]

// There's no "and" after "hundred", since that word joins the terms of an equation.
fn cardinal(number: Natural) -> Text {
  if number < 20 { return below_twenty[number] }
  for (size, name) in large_units {
    if number < size { continue }
    head = "{cardinal(number / size)} {name}"
    return if number % size == 0 { head } else { "{head} {cardinal(number % size)}" }
  }

  ten = tens[number / 10 - 2]
  if number % 10 == 0 { ten } else { "{ten}-{below_twenty[number % 10]}" }
}

// The hyphens show where a fraction's top ends and its bottom begins.
fn ordinal(number: Positive) -> Text {
  words = cardinal(number).replace(" ", "-")
  for (ending, replacement) in ordinal_endings {
    if words.strip_suffix(ending) is some(stem) { return "{stem}{replacement}" }
  }

  "{words}th"
}

fn part_of_one(top: Natural, bottom: Positive) -> Text {
  match (top, bottom) {
    (1, 2) => "a half"
    (1, 3) => "a third"
    (1, 4) => "a quarter"
    (3, 4) => "three quarters"
    (1, _) => "one {ordinal(bottom)}"
    else => "{cardinal(top)} {ordinal(bottom)}s"
  }
}

pub fn spell(value: Fraction) -> Text {
  rest = value.remainder()
  if rest.is_zero() { return cardinal(value.whole()) }
  part = part_of_one(rest.top, rest.bottom)
  if value.whole() == 0 { part } else { "{cardinal(value.whole())} and {part}" }
}
