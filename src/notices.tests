import ./app { after_each_move, after_each_try }
import ./notation { dividing_ten, write }
import ./player { Player, down, equation_after, flowing, left, right, screen_after, up }

test "a refused move says why, and changes nothing" {
  expect screen_after(dividing_ten, "b")
    .contains("That would leave an amount no larger than its shortfall. Restore that first.")
  expect equation_after(dividing_ten, "rbs") == dividing_ten
}

test "each refusal has its own reason" {
  (text, keys, reason) = each(
    (dividing_ten, "r", "Only a shortfall can be restored."),
    (dividing_ten, "{down}b", "A shortfall is something missing"),
    (dividing_ten, "{down}{down}b", "The other side has no amount of this kind"),
    (dividing_ten, "s", "Scale the squares."),
    ("xx + 5 = 14", "s", "a single one already."),
  )
  expect screen_after(text, keys).contains(reason)
}

test "a hint points at a term, and leaves the move to the player" {
  screen = screen_after(dividing_ten, "h")
  expect screen.contains("▸└ less 20 roots") and screen.contains("Press r to restore it.")
  expect equation_after(dividing_ten, "hrhbhs") == "21 + xx = 10x"
}

test "a hint or a refusal goes when the player points at another term" {
  (text, keys, arrow, notice) = each(
    ("2xx + 126 = 32x", "h", down, "there should be just one of these"),
    ("2xx - 8 = 10", "h", right, "this shortfall diminishes the amount above it"),
    ("xx + 27 = 36", "s", down, "a single one already"),
  )
  expect screen_after(text, keys).contains(notice)
  expect not screen_after(text, "{keys}{arrow}").contains(notice)
}

test "a hint stays if the cursor does, and so do the first puzzle's directions" {
  expect screen_after("2xx = 18", "h{up}{down}{left}").contains("Press s to scale.")
  var player = Player.seeded(4821, 1)
  expect flowing(player.press(each(right, "r{right}"))).contains(opening_text(1))
}

test "coming back to one of the first puzzles finds its own directions" {
  var player = Player.seeded(4821, 3)
  expect flowing(player.press("hnp")).contains(opening_text(3))
}

const nothing_to_scale = "Nothing can be scaled now. Restore or balance first."

test "if nothing can be scaled, s says so" {
  (start, keys) = each(
    (Player.taught("40 dirhams less 1 square = 3 roots").app, "{right}s"),
    (Player.seeded(1, 1).app, "{right}s"),
    (Player.taught("10 dirhams less 1 root = 4 dirhams").app, "s"),
  )
  var player = Player(start)
  expect player.press(keys).contains(nothing_to_scale) and player.app.work.steps.is_empty()
}

test "s says why it refuses the wrong kind, a single one or a shortfall" {
  var player = Player.taught("2 squares = 8 dirhams")
  expect player.press("{right}s")
    .contains("Scale the squares. Only when there are none do you scale the roots.")
  player = Player.seeded(1, 1)
  expect player.press("s").contains("That's a single one already.")
  player = Player.taught("40 dirhams less 1 square = 3 roots")
  expect player.press("{down}s").contains("A shortfall is something missing")
}

// It goes by the words, so it covers an opening line as well as a hint or a refusal.
test "after any order of moves, what's said about scaling is true" {
  var waiting: List<App> = [App(each(0..4), each(1..=24))], seen = Set<Text>()
  while waiting.pop() is some(game) {
    if game.work.finish() is not none or not seen.add(write(game.work.current())) { continue }
    tries = after_each_try(game)
    can_scale = tries.any(next => next.notice is :did(:scaled(_)))
    var hinted = copy game
    hinted.hint()
    for said in (tries + [game, hinted]).map(shown => notice_text(shown)) {
      if said.contains("Scale ") or said.contains(" to scale") { expect can_scale }
      if said.contains("Nothing can be scaled") {
        expect not can_scale and tries.any(next => next.notice is :did(_))
      }
    }

    waiting.append(after_each_move(game))
  }
}
