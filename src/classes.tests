// Plays a class's lessons and seeds by the keys, at 80 by 24 unless a test gives a size.
import ./lesson { sample }
import ./player { Player, down, flowing, left, right, up }
import ./reading { labels }

const plain_opening = "Bring the equation to one of the six forms."
const dividing_ten = "I divided ten into two parts, and their squares came to fifty-eight"

test "the sample ends in the six forms in turn, and then n does nothing" {
  var player = Player.taught(sample)
  for at, (count, roots) in [
    ("2 moves", "eight"),
    ("1 move", "six"),
    ("2 moves", "two"),
    ("2 moves", "twelve"),
    ("3 moves", "three, or else seven"),
    ("1 move", "twenty-four"),
  ] {
    if at > 0 { _ = player.press("n") }
    screen = player.follow_hints()
    expect screen.contains("Form {at + 1}: ") and screen.contains("The root is {roots}.")
    expect screen.contains("({count}, the fewest possible)")
  }

  last = player.press("")
  expect last.lines()[0].trim() == "Restore and Balance   Puzzle 6 of 6   6 of 6 forms reached"
  expect player.press("n") == last
  hinted = player.press("uh")
  expect player.press("n") == hinted
}

test "the fifth problem's pair is shown, can't spare 58 dirhams, and comes back with an undo" {
  var player = Player.taught(sample, 5)
  start = player.press("")
  expect labels(start) == [["┌ 100 dirhams", "├ 2 squares", "└ less 20 roots"], ["58 dirhams"]]
  expect flowing(start).contains(
    "One hundred dirhams and two squares together less twenty roots equal fifty-eight dirhams. {dividing_ten} ◇"
  )
  for keys in ["b", "{right}b"] {
    expect player.press(keys).contains("That would leave an amount no larger than its shortfall.")
  }

  expect labels(player.press("{left}{down}{down}r"))
    == [["100 dirhams", "2 squares"], ["58 dirhams", "20 roots"]]
  expect labels(player.press("u")) == labels(start)
}

test "a pair stays one while other moves are made" {
  var player = Player.taught("(100 dirhams and 2 squares) less 20 roots = 64 dirhams less 2 roots")
  expect flowing(player.press("{right}{down}r")).contains(
    "One hundred dirhams and two squares together less twenty roots, and two roots equal sixty-four dirhams."
  )
  expect labels(player.press("{left}{down}s"))[0]
    == ["┌ 50 dirhams", "├ 1 square", "└ less 10 roots", "1 root"]
  end = player.follow_hints()
  expect end.contains("Form 5: ") and end.contains("The root is three, or else six.")
  expect end.contains("5 moves, the fewest possible")
}

test "balancing before restoring is one move, and is told like any other" {
  var player = Player.seeded(1, 8)
  told = "You balanced the sides, taking seventeen dirhams from each."
  screen = player.press("b")
  expect labels(screen) == [["1 square"], ["270 dirhams", "├ less 2 squares", "└ less 27 roots"]]
  expect screen.contains(told)
  end = player.follow_hints()
  expect end.contains("Form 4: ") and end.contains("The root is six.")
  expect end.contains("(4 moves, the fewest possible)")
  expect end.contains(
    "1. {told} Then a square equals two hundred seventy dirhams less two squares and less twenty-seven roots."
  )
}

test "it can be taken back, and a shortfall itself still can't be balanced" {
  var player = Player.seeded(2, 16)
  expect labels(player.press("{right}b"))
    == [["11 1/4 dirhams", "└ less 2 1/2 roots"], ["3/4 square", "└ less 1 root"]]
  undone = labels(player.press("u"))
  expect undone.map(lane => lane[0]) == ["3 squares", "3 3/4 squares"]
  screen = player.press("{down}b")
  expect labels(screen) == undone and screen.contains("A shortfall is something missing")
}

test "a pair stays one when it's balanced, with both roots" {
  var player = Player.taught("(100 dirhams and 2 squares) less 20 roots = 46 dirhams and 4 roots")
  expect labels(player.press("b"))
    == [["┌ 54 dirhams", "├ 2 squares", "└ less 20 roots"], ["4 roots"]]
  end = player.follow_hints()
  expect end.contains("Form 5: ") and end.contains("The root is three, or else nine.")
  expect end.contains("(3 moves, the fewest possible)")
}

test "if a pair's second is used up its first is an ordinary amount, until that's undone" {
  var player = Player.taught("(30 dirhams and 1 square) less 2 roots = 1 square and 4 roots")
  screen = player.press("{down}b")
  expect labels(screen) == [["30 dirhams", "└ less 2 roots"], ["4 roots"]]
  expect screen.contains("Thirty dirhams less two roots equal four roots.")
  expect labels(player.press("u"))
    == [["┌ 30 dirhams", "├ 1 square", "└ less 2 roots"], ["1 square", "4 roots"]]
}

test "if a pair's first is used up, its second keeps the shortfall" {
  var player = Player.taught("(1 square and 45 dirhams) less 2 roots = 3 squares less 3 roots")
  expect labels(player.press("{right}b"))
    == [["45 dirhams", "└ less 2 roots"], ["2 squares", "└ less 3 roots"]]
  end = player.follow_hints()
  expect end.contains("Form 6: ") and end.contains("The root is five.")
  expect end.contains("(5 moves, the fewest possible)")
}

test "an early balancing may have to be done again" {
  var player =
    Player.taught("40 dirhams less 1 root and 2 roots less 4 dirhams = 6 dirhams and 6 roots")
  expect flowing(player.press("b"))
    .contains("Thirty-four dirhams less a root, and two roots less four dirhams equal six roots.")
  end = player.follow_hints()
  expect end.contains("Form 3: ") and end.contains("The root is six.")
  expect end.contains("(6 moves, but 5 would do)")
}

test "a balancing that would leave too little doesn't count, and is allowed after restoring" {
  var player =
    Player.taught("10 dirhams less 1 root and 3 roots = 9 dirhams and 1 square and 1/2 root")
  start = player.press("")
  screen = player.press("b")
  expect labels(screen) == labels(start) and screen.contains("no larger than its shortfall.")
  expect labels(player.press("{down}r{up}b"))
    == [["1 dirham", "3 roots"], ["1 square", "1 1/2 roots"]]
  expect player.follow_hints().contains("(3 moves, the fewest possible)")
}

test "a balancing is weighed exactly at a root in the millions" {
  var player = Player.taught("1000 squares less 1000 roots = 999 999/1000 squares and 1000 roots")
  expect labels(player.press("b")) == [["1/1000 square", "└ less 1000 roots"], ["1000 roots"]]
  expect player.follow_hints().contains("The root is two million.")
}

const first_example = "Page 8: his first example: 1 Square  and 20/2 root=39 DIRHAMS"

test "a problem that's in a form opens finished, with its story just above the start" {
  var player = Player.taught(first_example)
  screen = player.press(each("", "u", "hrbs", "np"))
  expect labels(screen) == [["1 square", "10 roots"], ["39 dirhams"]]
  expect ["Form 4: ", "The root is three.", "1 of 6 forms reached"].all(
    text => screen.contains(text)
  )
  expect flowing(screen)
    .contains("(0 moves, the fewest possible) Page 8: his first example At the start, a square")
}

test "its form is marked when it's opened, and stays so" {
  var player =
    Player.taught("2 roots = 6 dirhams\n{first_example}\n3 roots = 6 dirhams", each(1, 3))
  expect player.press("").contains("0 of 6 forms reached")
  (there, back) = if player.app.number == 1 { ("n", "p") } else { ("p", "n") }
  expect player.press(there).contains("1 of 6 forms reached")
  screen = player.press(back)
  expect screen.count("◆") == 1 and screen.contains("◆ 4 ")
}

test "roots may be small fractions, or in the millions" {
  (line, roots) = each(
    (
      "(25/144 square and 16 dirhams) less 3 1/3 roots = 1 root and 12 dirhams",
      "twenty-four twenty-fifths, or else twenty-four",
    ),
    ("1000 squares less 1000 roots = 999 999/1000 squares and 1000 roots", "two million"),
  )
  var player = Player.taught(line)
  end = player.follow_hints()
  expect end.contains("The root is {roots}.") and end.contains("(3 moves, the fewest possible)")
}

test "with no story the opening line is the plain one, even in the first three" {
  var player = Player.taught(sample, each(1, 2, 3, 4, 6))
  expect player.press("").contains(plain_opening)
  expect player.follow_hints().contains("the fewest possible) At the start")
}

test "a problem is found as it was left, under its own story" {
  var player = Player.taught(sample, 5)
  before = player.press("{down}s{up}b")
  expect not player.press(each("n", "p")).contains(dividing_ten)
  screen = player.press(if player.app.number == 6 { "p" } else { "n" })
  expect screen.lines()[..12] == before.lines()[..12] and screen.contains(dividing_ten)
}
