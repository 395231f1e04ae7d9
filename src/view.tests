import ./notation { dividing_ten, write }
import ./player { Player, down, equation_after, flowing, left, right, screen_after, up }

test "the keys move the term at the cursor" {
  expect equation_after(dividing_ten, "{down}r") == "100 + 2xx = 58 + 20x"
  expect equation_after(dividing_ten, "{down}R{right}{up}B") == "42 + 2xx = 20x"
  expect equation_after(dividing_ten, "{right}{left}{down}{down}s") == "50 - 10x + xx = 29"
  expect screen_after(dividing_ten, "{down}r")
    .contains("You restored the shortfall of twenty roots")
}

test "the cursor stops at the ends of a lane" {
  expect screen_after(dividing_ten, "{up}{left}").contains("▸100 dirhams")
  expect screen_after(dividing_ten, down.repeat(5)).contains("▸2 squares")
  expect screen_after(dividing_ten, "{down}{down}{right}").contains("▸58 dirhams")
}

test "letter keys work in either case" {
  keys = each("h", "hr", "hru", "hrb", "{down}{down}s", "n", "p")
  expect screen_after(dividing_ten, keys.upper_ascii()) == screen_after(dividing_ten, keys)
  expect screen_after(dividing_ten, keys) != screen_after(dividing_ten, "")
}

test "u takes back a step" {
  expect equation_after(dividing_ten, "{down}ru") == dividing_ten
  expect screen_after(dividing_ten, "{down}ru").contains("You took back your last step.")
  expect screen_after(dividing_ten, "u").contains("There's no step to take back.")
}

test "if u takes away the term at the cursor, the cursor goes to another" {
  keys = "{down}r{right}{down}"
  expect screen_after(dividing_ten, keys).contains("▸20 roots")
  expect screen_after(dividing_ten, "{keys}u").contains("▸58 dirhams")
}

test "the finish shows the solution, and the player's steps in the order that they were taken" {
  var player = Player.given(dividing_ten, (80, 40))
  screen = flowing(player.press("{down}{down}s{up}r{up}b"))
  expect screen.contains(
    "Form 5: squares and numbers equal roots. The root is three, or else seven."
  )
  expect screen.contains(
    [
      "Your steps (3 moves, the fewest possible)",
      "At the start, one hundred dirhams less twenty roots, and two squares equal fifty-eight dirhams.",
      "1. You reduced two squares to one, dividing everything by two.",
      "Then fifty dirhams less ten roots, and a square equal twenty-nine dirhams.",
      "2. You restored the shortfall of ten roots, adding it to both sides.",
      "Then fifty dirhams and a square equal twenty-nine dirhams and ten roots.",
      "3. You balanced the sides, taking twenty-nine dirhams from each.",
      "Then twenty-one dirhams and a square equal ten roots.",
      "The solution, by al-Khwarizmi's recipe",
      "Halve the number of roots: five.",
    ].join(" ")
  )
}

test "a step that was undone isn't told" {
  screen = screen_after("2xx - 8 = 10", "su{down}rs")
  expect screen.contains("1.  You restored") and screen.contains("2.  You reduced")
  expect not screen.contains("3.")
}

test "a roundabout way is told that there's a shorter one" {
  expect screen_after("3xx = xx + 8", "sbs").contains("3 moves, but 2 would do")
}

test "a long account scrolls, and the answer stays" {
  var player = Player.given(dividing_ten)
  expect not player.press("hrhbhs").contains("Or add it to them: seven.")
  screen = player.press(down.repeat(20))
  expect screen.contains("Or add it to them: seven.")
    and screen.contains("The root is three, or else seven.")
}

test "u goes back from the finish to the lanes" {
  expect screen_after("2xx = 18", "su").contains("▸2 squares")
}

test "the forms are listed, and one that's been reached stays marked" {
  expect screen_after("2xx = 18", "").contains("◇ 2 squares equal numbers")
  screen = screen_after("2xx = 18", "sn")
  expect screen.contains("◆ 2 squares equal numbers") and screen.contains("1 of 6 forms reached")
  expect screen.contains("◇ 6 roots and numbers equal squares")
}

test "a screen that's a row too short for the forms has them in the help" {
  var player = Player.given("2xx = 18", (80, 23))
  pages = player.press("") + player.press("?") + player.press(down.repeat(40))
  expect pages.contains("5 squares and numbers equal roots")
}

test "all six forms can be read before a move is made, on any screen" {
  size = (each(32, 40, 65, 79, 80, 120), each(8, 14, 23, 24, 50))
  var player = Player.given("2xx = 18", size)
  var seen = player.press("") + player.press("?")
  for _ in 0..80 { seen.add(player.press(down)) }
  text = flowing(seen)
  expect Form.all.all(form => text.contains("{form.number()} {form.title}"))
}

test "a round marks all six forms, and neither an undo nor a new puzzle unmarks one" {
  var player = Player.seeded(4821, 1)
  for count in 1..=6 {
    _ = player.press("hrhbhs".repeat(2))
    expect player.press("u").contains("{count} of 6 forms reached")
    expect player.press("n").count("◆") == count
  }
}

test "help opens and closes, and no move is made behind it" {
  var player = Player.given("2xx = 18")
  expect player.press("?sn").contains("Restore (al-jabr)")
  expect player.press(each("?", "\x1b")).contains("▸2 squares")
}

test "the help says when an amount with a shortfall can be balanced" {
  var player = Player.given("2xx = 18", (80, 50))
  expect flowing(player.press("?")).contains(
    "You needn't restore first: any shortfalls stay under what's left, so long as that's still larger"
  )
}

test "the help says what a picture's scale means" {
  expect flowing(screen_after("2xx = 18", "?"))
    .contains("If a picture ends in ×5, each of its marks stands for five")
}

test "n and p go through the puzzles, and stop at the ends" {
  expect screen_after(dividing_ten, "nnp").contains("Puzzle 8 ")
  expect screen_after(dividing_ten, "p".repeat(9)).contains("Puzzle 1 ")
  var last = App(1, Int.max_value())
  last.next_puzzle()
  expect last.number == Int.max_value()
}

test "n and p keep the class's seed" {
  (keys, number) = each(("n", 8), ("p", 6), ("nnp", 8), ("hrnpu", 7))
  var player = Player.seeded(4821, 7)
  expect player.press(keys).contains("seed 4821")
  expect player.app.work == App(4821, number).work
}

test "a puzzle is found as it was left, and its steps can be taken back" {
  var player = Player.seeded(4821, 7)
  before = player.press("{down}r")
  screen = player.press(each("np", "pn", "nnpppn", "nhrp"))
  expect write(player.app.work.current()) == "279 + 3xx = 5xx - 27 + 16x"
  expect screen.contains("▸3 squares") and screen.lines()[..12] == before.lines()[..12]
  expect screen.contains("Bring the equation to one of the six forms.")

  undone = player.press("u").lines()
  expect undone[3].contains("279 dirhams") and undone[4].contains("└ less 16 roots")
  expect player.press("u").contains("There's no step to take back.")
}

test "a finished puzzle shows its account again" {
  var player = Player.seeded(4821, 1)
  _ = player.press("{right}{down}rnb")
  (first, second, third) = (player.press("p"), player.press("n"), player.press("n"))
  expect ["(1 move,", "1.  You restored", "The root is nine."].all(text => first.contains(text))
  expect ["(1 move,", "1.  You balanced", "The root is seven."].all(text => second.contains(text))
  expect third.contains("Puzzle 3 ") and player.app.work == App(4821, 3).work
  expect [first, second, third].all(screen => screen.contains("2 of 6 forms reached"))
}

test "an account is shown from its top, however far it or another was scrolled" {
  var player = Player.seeded(4821, 7, (80, 14))
  _ = player.press("{"hrhbhs".repeat(2)}n")
  eighth = player.press("hrhbhs".repeat(2))
  expect eighth.contains("Your steps") and not player.press(down.repeat(3)).contains("Your steps")
  expect player.press("p").contains("Your steps")
  expect not player.press(down.repeat(3)).contains("Your steps")
  expect player.press("n") == eighth
  expect player.press(down.repeat(3) + each("pn", "np")) == eighth
}

test "coming back finds the cursor where it was, but no hint or refusal" {
  var player = Player.seeded(4821, 7)
  screen = player.press(each("hpn", "{down}bpn"))
  expect screen.contains("▸└ less 16 roots")
  expect not screen.contains("Hint") and not screen.contains("Restore it first")
  expect screen.contains("Bring the equation to one of the six forms.")
}

// The model is a game for each puzzle, which gets that puzzle's keys and is never left.
test "each puzzle plays as if it were the only one" (seed: u8, first: u8, choices: List<u8>) {
  var number = first % 24 + 1, alone = Map<Int, Player>()
  var player = Player.seeded(seed, number)
  choosable = ["n", "p", "n", "p", up, down, left, right, "r", "b", "s", "u", "hr", "hb", "hs"]
  for choice in choices.first_items(40) {
    keys = choosable[choice % choosable.size]
    _ = player.press(keys)
    if keys == "n" { number += 1 }
    if keys == "p" and number > 1 { number -= 1 }
    edit model = alone.get_or_insert_by(number, () => Player.seeded(seed, number))

    if keys != "n" and keys != "p" { _ = model.press(keys) }
    expect player.app.number == number
    expect player.app.work == model.app.work and player.app.cursor == model.app.cursor
  }
}

test "the cursor is on a term after any keys, on any screen" (
  seed: u8,
  number: u8,
  columns: u8,
  rows: u8,
  choices: List<u8>,
) {
  var player = Player.seeded(seed, Int(number) + 1, (columns, rows))
  choosable = [up, down, left, right, "r", "b", "s", "u", "hr", "hb", "hs", "n", "p", "?"]
  for choice in choices.first_items(40) {
    _ = player.press(choosable[choice % choosable.size])
    expect player.app.work.current().has_place(player.app.cursor)
  }
}
