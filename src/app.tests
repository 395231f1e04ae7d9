// Going from puzzle to puzzle, and some helpers for other tests.
import ./equation { Equation }
import ./notation { dividing_ten, write }
import ./player { Player, down, left, right, screen_after, up }

// A game that opens on any equation, even one that no seed builds and no lesson would accept. It
// stands in for puzzle 7 of seed 1, so n and p lead to that seed's puzzles. It's here because only
// this module can put an App together.
pub fn app_on(start: Equation) -> App {
  App { course: :seeded(1), number: 7, work: Attempt(start) }
}

// What the game comes to after each move, whether it's allowed or refused.
pub fn after_each_try(game: App) -> List<App> {
  var found = List<App>()
  for side in Side.all {
    rows = game.work.current().places(side).size
    for row in 0..rows {
      for action in Action.all {
        var next = copy game
        next.cross_to(side)
        next.move_cursor(-rows)
        next.move_cursor(row)
        next.act(action)
        found.push(next)
      }
    }
  }

  found
}

pub fn after_each_move(game: App) -> List<App> {
  after_each_try(game).filter(next => next.notice is :did(_))
}

test "n and p go through the puzzles, and stop at the ends" {
  expect screen_after(dividing_ten, "nnp").contains("Puzzle 8 ")
  expect screen_after(dividing_ten, "p".repeat(9)).contains("Puzzle 1 ")
  var last = App(1, Int.max_value())
  last.next_puzzle()
  expect last.number == Int.max_value()
}

test "n and p keep the class's seed" {
  (keys, number) = each(("n", 8), ("p", 6), ("nnp", 8), ("hrnpu", 7))
  var player = Player.seeded(4821, 7)
  expect player.press(keys).contains("seed 4821")
  expect player.app.work == App(4821, number).work
}

test "a puzzle is found as it was left, and its steps can be taken back" {
  var player = Player.seeded(4821, 7)
  before = player.press("{down}r")
  screen = player.press(each("np", "pn", "nnpppn", "nhrp"))
  expect write(player.app.work.current()) == "279 + 3xx = 5xx - 27 + 16x"
  expect screen.contains("▸3 squares") and screen.lines()[..12] == before.lines()[..12]
  expect screen.contains("Bring the equation to one of the six forms.")

  undone = player.press("u").lines()
  expect undone[3].contains("279 dirhams") and undone[4].contains("└ less 16 roots")
  expect player.press("u").contains("There's no step to take back.")
}

test "a finished puzzle shows its account again" {
  var player = Player.seeded(4821, 1)
  _ = player.press("{right}{down}rnb")
  (first, second, third) = (player.press("p"), player.press("n"), player.press("n"))
  expect ["(1 move,", "1.  You restored", "The root is nine."].all(text => first.contains(text))
  expect ["(1 move,", "1.  You balanced", "The root is seven."].all(text => second.contains(text))
  expect third.contains("Puzzle 3 ") and player.app.work == App(4821, 3).work
  expect [first, second, third].all(screen => screen.contains("2 of 6 forms reached"))
}

test "coming back finds the cursor where it was, but no hint or refusal" {
  var player = Player.seeded(4821, 7)
  screen = player.press(each("hpn", "{down}bpn"))
  expect screen.contains("▸└ less 16 roots")
  expect not screen.contains("Hint") and not screen.contains("Restore it first")
  expect screen.contains("Bring the equation to one of the six forms.")
}

// The model is a game for each puzzle, which gets that puzzle's keys and is never left.
test "each puzzle plays as if it were the only one" (seed: u8, first: u8, choices: List<u8>) {
  var number = first % 24 + 1, alone = Map<Int, Player>()
  var player = Player.seeded(seed, number)
  choosable = ["n", "p", "n", "p", up, down, left, right, "r", "b", "s", "u", "hr", "hb", "hs"]
  for choice in choices.first_items(40) {
    keys = choosable[choice % choosable.size]
    _ = player.press(keys)
    if keys == "n" { number += 1 }
    if keys == "p" and number > 1 { number -= 1 }
    edit model = alone.get_or_insert_by(number, () => Player.seeded(seed, number))

    if keys != "n" and keys != "p" { _ = model.press(keys) }
    expect player.app.number == number
    expect player.app.work == model.app.work and player.app.cursor == model.app.cursor
  }
}
