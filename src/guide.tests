import ./player { Player, down, flowing, screen_after }

test "the forms are listed, and one that's been reached stays marked" {
  expect screen_after("2xx = 18", "").contains("◇ 2 squares equal numbers")
  screen = screen_after("2xx = 18", "sn")
  expect screen.contains("◆ 2 squares equal numbers") and screen.contains("1 of 6 forms reached")
  expect screen.contains("◇ 6 roots and numbers equal squares")
}

test "a screen that's a row too short for the forms has them in the help" {
  var player = Player.given("2xx = 18", (80, 23))
  pages = player.press("") + player.press("?") + player.press(down.repeat(40))
  expect pages.contains("5 squares and numbers equal roots")
}

test "all six forms can be read before a move is made, on any screen" {
  size = (each(32, 40, 65, 79, 80, 120), each(8, 14, 23, 24, 50))
  var player = Player.given("2xx = 18", size)
  var seen = player.press("") + player.press("?")
  for _ in 0..80 { seen.add(player.press(down)) }
  text = flowing(seen)
  expect Form.all.all(form => text.contains("{form.number()} {form.title}"))
}

test "a round marks all six forms, and neither an undo nor a new puzzle unmarks one" {
  var player = Player.seeded(4821, 1)
  for count in 1..=6 {
    _ = player.press("hrhbhs".repeat(2))
    expect player.press("u").contains("{count} of 6 forms reached")
    expect player.press("n").count("◆") == count
  }
}

test "help opens and closes, and no move is made behind it" {
  var player = Player.given("2xx = 18")
  expect player.press("?sn").contains("Restore (al-jabr)")
  expect player.press(each("?", "\x1b")).contains("▸2 squares")
}

test "the help says when an amount with a shortfall can be balanced" {
  var player = Player.given("2xx = 18", (80, 50))
  expect flowing(player.press("?")).contains(
    "You needn't restore first: any shortfalls stay under what's left, so long as that's still larger"
  )
}

test "the help says what a picture's scale means" {
  expect flowing(screen_after("2xx = 18", "?"))
    .contains("If a picture ends in ×5, each of its marks stands for five")
}
