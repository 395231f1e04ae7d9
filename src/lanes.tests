import ./notation { dividing_ten }
import ./player { Player, down, right, screen_after }
import ./reading { labels }

test "the lanes stand side by side, with a shortfall under its amount" {
  screen = screen_after(dividing_ten, "")
  expect screen.lines()[3..6] == [
    " │▸100 dirhams         ⣿⣿⣿⣿⣿⣿⣿⣿⣿⣿⣿⣿⡇ │ ══ │ 58 dirhams          ⣿⣿⣿⣿⣿⣿⣿⡄      │",
    " │ └ less 20 roots     ‖‖‖‖‖‖‖‖‖‖    │    │                                   │",
    " │ 2 squares           ■■            │    │                                   │",
  ]
  expect screen.contains("One hundred dirhams less twenty roots, and two squares equal fifty-eight")
}

test "a lane shows an amount's fraction" {
  expect screen_after("23 - 2x = 3xx + x", "", over: 3).lines()[3..5] == [
    " │▸7 2/3 dirhams       ⣷·            │ ══ │ 1 square            ■             │",
    " │ └ less 2/3 root     ·             │    │ 1/3 root            ·             │",
  ]
}

test "two shortfalls hang under one amount" {
  screen = screen_after("40 - 3x - 2xx = 5", "", over: 2)
  expect screen.contains("│ ├ less 1 1/2 roots ") and screen.contains("│ └ less 1 square ")
}

test "a pair is bracketed above its shortfall" {
  expect screen_after("100 & 2xx - 20x = 58", down).lines()[3..6] == [
    " │ ┌ 100 dirhams       ⣿⣿⣿⣿⣿⣿⣿⣿⣿⣿⣿⣿⡇ │ ══ │ 58 dirhams          ⣿⣿⣿⣿⣿⣿⣿⡄      │",
    " │▸├ 2 squares         ■■            │    │                                   │",
    " │ └ less 20 roots     ‖‖‖‖‖‖‖‖‖‖    │    │                                   │",
  ]
}

test "a narrow screen has one lane above the other" {
  var player = Player.given(dividing_ten, (40, 24))
  screen = player.press("")
  expect ["100 dirhams", "└ less 20 roots", "2 squares", "58 dirhams"].all(
    term => screen.contains(term)
  )
  expect not screen.lines().any(line => line.contains("100") and line.contains("58"))
  expect screen.contains("▸100 dirhams") and player.press(right).contains("▸58 dirhams")
}

test "the longest label that a scaling can make is whole" {
  var player = Player.taught("500 squares less 999 999/1000 dirhams = 500 roots and 1/1000 dirham")
  if each(false, true) { player.session.resize((72, 24)) }
  expect labels(player.press("s"))
    == [["1 square", "└ less 1 499999/500000 dirhams"], ["1 root", "1/500000 dirham"]]
  expect player.follow_hints().contains("The root is two.")
}
