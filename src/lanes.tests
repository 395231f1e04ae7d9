import ./fraction { Fraction }

// What a student counts in a cell. Each bit of a Braille character is one of its dots.
fn count_in(cell: Char) -> Int {
  match cell {
    '■' | '|' => 1
    '‖' => 2
    '\u{2800}'..='⣿' => u8(Int(cell) - 0x2800).count_ones()
    else => 0
  }
}

test "a picture has a mark for each whole one, and a scrap for any fraction" {
  (kind, bottom) = (each(Kind.all), each(1, 2, 7))
  for top in 1..=200 {
    cells = picture(Quantity { kind, amount: Fraction(top, bottom) }).char_list()
    expect cells.sum(cell => count_in(cell)) == top / bottom
    expect cells.count(cell => count_in(cell) == 0) == if top % bottom == 0 { 0 } else { 1 }
  }
}
