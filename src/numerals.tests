import ./reading { ratio, read_number }

test "whole numbers are spelled in words" {
  expect [0, 7, 19, 20, 39, 99].map(number => cardinal(number))
    == ["nothing", "seven", "nineteen", "twenty", "thirty-nine", "ninety-nine"]
  expect cardinal(100) == "one hundred"
  expect cardinal(252) == "two hundred fifty-two"
  expect cardinal(2_000_015) == "two million fifteen"
  expect cardinal(Int.max_value())
    .starts_with("nine quintillion two hundred twenty-three quadrillion")
}

test "fractions are spelled in words" {
  expect spell(Fraction(1, 2)) == "a half"
  expect spell(Fraction(2, 3)) == "two thirds"
  expect spell(Fraction(25, 4)) == "six and a quarter"
  expect spell(Fraction(11, 4)) == "two and three quarters"
  expect spell(Fraction(1, 8)) == "one eighth"
  expect spell(Fraction(163, 16)) == "ten and three sixteenths"
  expect spell(Fraction(7, 121)) == "seven one-hundred-twenty-firsts"
}

test "ordinals are spelled in words" {
  expect [5, 9, 12, 20, 22, 24, 100].map(number => ordinal(number))
    == ["fifth", "ninth", "twelfth", "twentieth", "twenty-second", "twenty-fourth", "one-hundredth"]
}

test "no two amounts have the same words" {
  var meanings = Map<Text, Fraction>()
  for bottom in 1..=40 {
    for top in 0..=1200 {
      value = Fraction(top, bottom)
      expect meanings.get_or_insert(spell(value), value) == value
    }
  }
}

test "small amounts read back from their words" {
  for bottom in 1..=130 {
    for top in [1, 2, 3, bottom - 1, bottom + 1, 7 * bottom + 5, bottom * bottom] {
      expect read_number(spell(Fraction(top, bottom))) == ratio(top, bottom)
    }
  }
}

test "any amount reads back from its words" (whole: u16, top: u16, bottom: u16) {
  (parts, parts_per_whole) = (Int(whole) * (Int(bottom) + 1) + top, Int(bottom) + 1)
  expect read_number(spell(Fraction(parts, parts_per_whole))) == ratio(parts, parts_per_whole)
}
