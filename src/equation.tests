import ./notation { parse, write }

test "amounts are exact fractions of a whole" {
  expect write(parse("3xx + 20 - 4x = 6x", over: 6)) == "1/2xx + 3 1/3 - 2/3x = x"
}

test "a term joins the pile of its kind, or starts a new one" {
  var sides = parse("10x - 3 = xx")
  sides.left.add(Term { kind: :root, parts: 2 })
  sides.left.add(Term { kind: :number, parts: 5 })
  expect write(sides) == "12x - 3 + 5 = xx"
}

test "a pile goes when all of it is taken" {
  var sides = parse("2xx + 5 = 7x")
  sides.left.take_away(1, Term { kind: :number, parts: 4 })
  expect write(sides) == "2xx + 1 = 7x"
  sides.left.take_away(1, Term { kind: :number, parts: 1 })
  expect write(sides) == "2xx = 7x"
}

test "either of a pair can be taken from, and if it's used up the other keeps the shortfall" {
  (kind, parts, rest) = each(
    (Kind.number, 46, "54 & 2xx - 20x"),
    (Kind.square, 1, "100 & xx - 20x"),
    (Kind.number, 100, "2xx - 20x"),
    (Kind.square, 2, "100 - 20x"),
  )
  var sides = parse("100 & 2xx - 20x + 3x = 58")
  sides.left.take_away(0, Term { kind, parts })
  expect write(sides) == "{rest} + 3x = 58"
}

test "places run down each lane, with shortfalls under their amounts" {
  sides = parse("100 - 20x - xx + 2xx = 58")
  expect sides.all_places().map(place => sides.term_at(place).parts) == [100, 20, 1, 2, 58]
  expect not sides.has_place(Place { side: :right, pile: 1 })
  expect not sides.has_place(Place { side: :left, pile: 1, spot: :shortfall(0) })
}

test "a pair's places come before its shortfall's" {
  sides = parse("3x + 100 & 2xx - 20x = 58")
  expect sides.all_places().map(place => sides.term_at(place).parts) == [3, 100, 2, 20, 58]
  expect not sides.has_place(Place { side: :left, pile: 0, spot: :partner })
}
