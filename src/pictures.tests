import ./reading { count_in }

test "a picture has a mark for each whole one, and a scrap for any fraction" {
  (kind, bottom) = (each(Kind.all), each(1, 2, 7))
  for top in 1..=200 {
    cells = draw(Quantity { kind, amount: Fraction(top, bottom) }, 1).char_list()
    expect cells.sum(cell => count_in(cell)) == top / bottom
    expect cells.count(cell => count_in(cell) == 0) == if top % bottom == 0 { 0 } else { 1 }
  }
}

test "at another scale, a mark stands for that many, and the picture ends with the scale" {
  (kind, bottom, scale) = (each(Kind.all), each(1, 2, 7), each(2, 5, 10, 100))
  for top in 1..=800 {
    text = draw(Quantity { kind, amount: Fraction(top, bottom) }, scale)
    cells = (text.strip_suffix(" ×{scale}") else panic("{text} has no scale")).char_list()
    expect cells.sum(cell => count_in(cell)) == top / (bottom * scale)
    expect cells.count(cell => count_in(cell) == 0) == Int(top % (bottom * scale) > 0)
  }
}

expect draw(Quantity { kind: :number, amount: Fraction(27, 1) }, 5) == "⣇· ×5"
expect draw(Quantity { kind: :square, amount: Fraction(3, 1) }, 2) == "■▪ ×2"
expect draw(Quantity { kind: :root, amount: Fraction(1, 1) }, 10) == "· ×10"

expect scales[..7] == [1, 2, 5, 10, 20, 50, 100] and scales.last() == 5_000_000_000_000_000_000

test "the smallest scale that fits is chosen, though a larger one may not fit" {
  (dirhams, columns, scale) = each(
    (112, 14, some(1)),
    (113, 14, some(2)),
    (176, 14, some(2)),
    (177, 14, some(5)),
    (8, 1, some(1)),
    (9, 1, none),
    (40, 4, some(5)),
    (41, 4, none),
    (41, 5, some(5)),
    (46, 5, some(50)),
    (1, 0, none),
  )
  slot = Slot { quantity: Quantity { kind: :number, amount: Fraction(dirhams, 1) }, columns }
  expect choose_scale(:number, [slot]) == scale and choose_scale(:root, [slot]) == 1
}
