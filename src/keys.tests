// Pointing, moving and undoing by the keys.
import ./notation { dividing_ten }
import ./player { Player, down, equation_after, left, right, screen_after, up }

test "the keys move the term at the cursor" {
  expect equation_after(dividing_ten, "{down}r") == "100 + 2xx = 58 + 20x"
  expect equation_after(dividing_ten, "{down}R{right}{up}B") == "42 + 2xx = 20x"
  expect equation_after(dividing_ten, "{right}{left}{down}{down}s") == "50 - 10x + xx = 29"
  expect screen_after(dividing_ten, "{down}r")
    .contains("You restored the shortfall of twenty roots")
}

test "the cursor stops at the ends of a lane" {
  expect screen_after(dividing_ten, "{up}{left}").contains("▸100 dirhams")
  expect screen_after(dividing_ten, down.repeat(5)).contains("▸2 squares")
  expect screen_after(dividing_ten, "{down}{down}{right}").contains("▸58 dirhams")
}

test "letter keys work in either case" {
  keys = each("h", "hr", "hru", "hrb", "{down}{down}s", "n", "p")
  expect screen_after(dividing_ten, keys.upper_ascii()) == screen_after(dividing_ten, keys)
  expect screen_after(dividing_ten, keys) != screen_after(dividing_ten, "")
}

test "u takes back a step" {
  expect equation_after(dividing_ten, "{down}ru") == dividing_ten
  expect screen_after(dividing_ten, "{down}ru").contains("You took back your last step.")
  expect screen_after(dividing_ten, "u").contains("There's no step to take back.")
}

test "if u takes away the term at the cursor, the cursor goes to another" {
  keys = "{down}r{right}{down}"
  expect screen_after(dividing_ten, keys).contains("▸20 roots")
  expect screen_after(dividing_ten, "{keys}u").contains("▸58 dirhams")
}

test "u goes back from the finish to the lanes" {
  expect screen_after("2xx = 18", "su").contains("▸2 squares")
}

test "the cursor is on a term after any keys, on any screen" (
  seed: u8,
  number: u8,
  columns: u8,
  rows: u8,
  choices: List<u8>,
) {
  var player = Player.seeded(seed, Int(number) + 1, (columns, rows))
  choosable = [up, down, left, right, "r", "b", "s", "u", "hr", "hb", "hs", "n", "p", "?"]
  for choice in choices.first_items(40) {
    _ = player.press(choosable[choice % choosable.size])
    expect player.app.work.current().has_place(player.app.cursor)
  }
}
