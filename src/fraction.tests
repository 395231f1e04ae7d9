test "a fraction is written as a mixed number in lowest terms" {
  expect "{Fraction(12, 4)}" == "3"
  expect "{Fraction(6, 8)}" == "3/4"
  expect "{Fraction(14, 6)}" == "2 1/3"
  expect "{Fraction(0, 5)}" == "0"
}

test "a fraction splits into a whole number and a remainder" {
  expect Fraction(23, 4).whole() == 5 and Fraction(23, 4).remainder() == Fraction(3, 4)
  expect Fraction(8, 4).remainder().is_zero()
  expect Fraction(5, 4).is_over_one() and not Fraction(4, 4).is_over_one()
}

test "equal values are equal fractions" (top: u8, bottom: u8, factor: u8) {
  (below, times) = (Int(bottom) + 1, Int(factor) + 1)
  expect Fraction(top * times, below * times) == Fraction(top, below)
}
