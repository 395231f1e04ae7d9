import ./notation { dividing_ten }
import ./player { Player, down, flowing, screen_after, up }

test "the finish shows the solution, and the player's steps in the order that they were taken" {
  var player = Player.given(dividing_ten, (80, 40))
  screen = flowing(player.press("{down}{down}s{up}r{up}b"))
  expect screen.contains(
    "Form 5: squares and numbers equal roots. The root is three, or else seven."
  )
  expect screen.contains(
    [
      "Your steps (3 moves, the fewest possible)",
      "At the start, one hundred dirhams less twenty roots, and two squares equal fifty-eight dirhams.",
      "1. You reduced two squares to one, dividing everything by two.",
      "Then fifty dirhams less ten roots, and a square equal twenty-nine dirhams.",
      "2. You restored the shortfall of ten roots, adding it to both sides.",
      "Then fifty dirhams and a square equal twenty-nine dirhams and ten roots.",
      "3. You balanced the sides, taking twenty-nine dirhams from each.",
      "Then twenty-one dirhams and a square equal ten roots.",
      "The solution, by al-Khwarizmi's recipe",
      "Halve the number of roots: five.",
    ].join(" ")
  )
}

test "a step that was undone isn't told" {
  screen = screen_after("2xx - 8 = 10", "su{down}rs")
  expect screen.contains("1.  You restored") and screen.contains("2.  You reduced")
  expect not screen.contains("3.")
}

test "a roundabout way is told that there's a shorter one" {
  expect screen_after("3xx = xx + 8", "sbs").contains("3 moves, but 2 would do")
}

test "a long account scrolls, and the answer stays" {
  var player = Player.given(dividing_ten)
  expect not player.press("hrhbhs").contains("Or add it to them: seven.")
  screen = player.press(down.repeat(20))
  expect screen.contains("Or add it to them: seven.")
    and screen.contains("The root is three, or else seven.")
}

test "an account is shown from its top, however far it or another was scrolled" {
  var player = Player.seeded(4821, 7, (80, 14))
  _ = player.press("{"hrhbhs".repeat(2)}n")
  eighth = player.press("hrhbhs".repeat(2))
  expect eighth.contains("Your steps") and not player.press(down.repeat(3)).contains("Your steps")
  expect player.press("p").contains("Your steps")
  expect not player.press(down.repeat(3)).contains("Your steps")
  expect player.press("n") == eighth
  expect player.press(down.repeat(3) + each("pn", "np")) == eighth
}
