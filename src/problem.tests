import ./notation { parse }

fn accepts(text: Str, over: Int = 1) -> Bool {
  Problem(parse(text, over)).start == parse(text, over)
}

test "a problem is kept as it was given, whichever form it leads to" {
  expect accepts(each("xx = 40x - 4xx", "9xx = 25", "10 - x = 4x", "xx + 7x + 12 = 240"))
  expect accepts(each("100 & 2xx - 20x = 58", "xx + 25 = 10x", "xx = 12x + 288"))
  expect accepts(each("xx + 2x = xx + 6", "xx + 5 = 2x + 5"))
}

test "a kind can't be repeated among a lane's amounts, or within a pile" {
  text = each(
    "x + 2x = 6",
    "6 = xx + x + 2xx",
    "3x - x = 6",
    "20 - x - 2x = 8",
    "x & 2x - 3 = 6",
    "xx & 9x - x = 9",
    "9x & xx - x = 9",
    "9 & xx - x + 2xx = 19",
    "9 & xx - x - 2x = 7",
  )
  expect accepts(text) fails :repeats_a_kind
}

test "a kind may fall short under two amounts, and be an amount beside them" {
  expect accepts("9 - x + xx - x + x = 11")
}

test "an equation that every number solves is refused, before its shortfalls are weighed" {
  expect accepts(each("3x + 5 = 5 + 3x", "x - 5 = x - 5", "9 - x + x = 9")) fails Flaw.unsolvable(
    :always_true
  )
}

test "zero, a negative number and an imaginary one aren't roots" {
  text = each("3 = 4", "2x = x", "xx + x = x", "xx + 3x = 2x", "xx + 3x + 2 = 1", "xx + 26 = 10x")
  expect accepts(text) fails Flaw.unsolvable(:no_positive_root)
}

test "an irrational root is told from none, in each form that can have one" {
  text = each("xx = 2", "xx + x = 1", "xx + 23 = 10x", "10x = xx + 23", "x + 1 = xx")
  expect accepts(text) fails Flaw.unsolvable(:irrational_root)
}

test "a shortfall that's too large is reported at the lowest root where it is" {
  (text, root) = each(
    ("100 - 20x + 2xx = 58", Fraction(7, 1)),
    ("2xx - 20x + 100 = 58", Fraction(3, 1)),
    ("xx - 3x = 3x - 9", Fraction(3, 1)),
    ("2x - 5 + 9 = 9", Fraction(5, 2)),
    ("6 - x - xx + 4x = 8", Fraction(2, 1)),
    ("xx & 2 - 3x + x = 2", Fraction(2, 1)),
  )
  expect accepts(text) fails Flaw.outweighed_at(root)
}

// At the first root, each of the first two shortfalls is worth nearly 2^63.
test "the largest amounts are weighed without overflow" {
  left = "1000000 - 1000000xx - 999998x + 1000000x - 999999xx"
  expect accepts("{left} = 1000000xx - 1000000 + x - 1000000", over: 1000) fails Flaw.outweighed_at(
    Fraction(3_000_000, 2_999_999)
  )
  expect accepts("1000000xx - 1000000x = 999999xx + 1000000x", over: 1000)
}
