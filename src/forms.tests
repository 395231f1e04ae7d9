import ./notation { parse }

fn form_of(text: Str) -> Form? { recognize(parse(text))?.form }

test "each form is recognized in every order of its terms and sides" {
  (text, number) = each(
    ("xx = 5x", 1),
    ("xx = 9", 2),
    ("x = 3", 3),
    ("xx + 10x = 39", 4),
    ("xx + 21 = 10x", 5),
    ("3x + 4 = xx", 6),
  )
  var sides = parse(text)
  if each(false, true) { sides.left.piles.reverse() }
  if each(false, true) { swap(edit sides.left, edit sides.right) }
  expect recognize(sides)?.form.number() == number
  expect recognize(sides) == recognize(parse(text))
}

test "an equation with a move left to make isn't finished" {
  expect form_of(each("xx = 10x - 21", "xx + 5 = 14", "2xx = 18", "2x = 6", "2xx = x")) is none
}

test "an equation with like terms in a lane isn't finished" {
  expect form_of(each("xx + 3x + 7x = 39", "xx + xx = 8")) is none
}

test "a single square is a whole one, however many parts that is" {
  expect recognize(parse("xx + 10x = 56", over: 2)) is none
  expect recognize(parse("2xx + 10x = 48", over: 2)) == Standard {
    form: :squares_and_roots_equal_numbers,
    roots: 10,
    numbers: 48,
    parts_per_whole: 2,
  }
}
