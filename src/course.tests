// Plays a teacher's lessons by the keys.
import ./lesson { sample }
import ./player { Player, down, flowing, left, right, up }
import ./reading { labels }

const plain_opening = "Bring the equation to one of the six forms."
const fifth_story = "I divided ten into two parts, and their squares came to fifty-eight"

test "the sample lesson ends in the six forms in turn, and then n does nothing" {
  var player = Player.taught(sample)
  for at, (count, roots) in [
    ("2 moves", "eight"),
    ("1 move", "six"),
    ("2 moves", "two"),
    ("2 moves", "twelve"),
    ("3 moves", "three, or else seven"),
    ("1 move", "twenty-four"),
  ] {
    if at > 0 { _ = player.press("n") }
    screen = player.follow_hints()
    expect screen.contains("Form {at + 1}: ") and screen.contains("The root is {roots}.")
    expect screen.contains("({count}, the fewest possible)")
  }

  last = player.press("")
  expect last.lines()[0].trim() == "Restore and Balance   Puzzle 6 of 6   6 of 6 forms reached"
  expect player.press("n") == last
  hinted = player.press("uh")
  expect player.press("n") == hinted
}

test "the sample lesson's pair is shown, can't spare 58 dirhams, and comes back with an undo" {
  var player = Player.taught(sample, 5)
  start = player.press("")
  expect labels(start) == [["┌ 100 dirhams", "├ 2 squares", "└ less 20 roots"], ["58 dirhams"]]
  expect flowing(start).contains(
    "One hundred dirhams and two squares together less twenty roots equal fifty-eight dirhams. {fifth_story} ◇"
  )
  for keys in ["b", "{right}b"] {
    expect player.press(keys).contains("That would leave an amount no larger than its shortfall.")
  }

  expect labels(player.press("{left}{down}{down}r"))
    == [["100 dirhams", "2 squares"], ["58 dirhams", "20 roots"]]
  expect labels(player.press("u")) == labels(start)
}

test "a pair stays one while other moves are made" {
  var player = Player.taught("(100 dirhams and 2 squares) less 20 roots = 64 dirhams less 2 roots")
  expect flowing(player.press("{right}{down}r")).contains(
    "One hundred dirhams and two squares together less twenty roots, and two roots equal sixty-four dirhams."
  )
  expect labels(player.press("{left}{down}s"))[0]
    == ["┌ 50 dirhams", "├ 1 square", "└ less 10 roots", "1 root"]
  end = player.follow_hints()
  expect end.contains("Form 5: ") and end.contains("The root is three, or else six.")
  expect end.contains("5 moves, the fewest possible")
}

const first_example = "Page 8: his first example: 1 Square  and 20/2 root=39 DIRHAMS"

test "a problem that's in a form opens finished, with its story just above the start" {
  var player = Player.taught(first_example)
  screen = player.press(each("", "u", "hrbs", "np"))
  expect labels(screen) == [["1 square", "10 roots"], ["39 dirhams"]]
  expect ["Form 4: ", "The root is three.", "1 of 6 forms reached"].all(
    text => screen.contains(text)
  )
  expect flowing(screen)
    .contains("(0 moves, the fewest possible) Page 8: his first example At the start, a square")
}

test "a problem that's in a form marks that form when it's opened, and it stays marked" {
  var player =
    Player.taught("2 roots = 6 dirhams\n{first_example}\n3 roots = 6 dirhams", each(1, 3))
  expect player.press("").contains("0 of 6 forms reached")
  (there, back) = if player.app.number == 1 { ("n", "p") } else { ("p", "n") }
  expect player.press(there).contains("1 of 6 forms reached")
  screen = player.press(back)
  expect screen.count("◆") == 1 and screen.contains("◆ 4 ")
}

test "roots may be small fractions, or in the millions" {
  (line, roots) = each(
    (
      "(25/144 square and 16 dirhams) less 3 1/3 roots = 1 root and 12 dirhams",
      "twenty-four twenty-fifths, or else twenty-four",
    ),
    ("1000 squares less 1000 roots = 999 999/1000 squares and 1000 roots", "two million"),
  )
  var player = Player.taught(line)
  end = player.follow_hints()
  expect end.contains("The root is {roots}.") and end.contains("(3 moves, the fewest possible)")
}

test "with no story the opening line is the plain one, even in a lesson's first three problems" {
  var player = Player.taught(sample, each(1, 2, 3, 4, 6))
  expect player.press("").contains(plain_opening)
  expect player.follow_hints().contains("the fewest possible) At the start")
}

test "a problem is found as it was left, under its own story" {
  var player = Player.taught(sample, 5)
  before = player.press("{down}s{up}b")
  expect not player.press(each("n", "p")).contains(fifth_story)
  screen = player.press(if player.app.number == 6 { "p" } else { "n" })
  expect screen.lines()[..12] == before.lines()[..12] and screen.contains(fifth_story)
}
