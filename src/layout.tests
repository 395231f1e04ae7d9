// What gets a row: at 80 by 24, on a shorter screen, and on one that's too short for the puzzle.
import ./app { App, after_each_move }
import ./lesson { sample }
import ./moves
import ./notation { dividing_ten, write }
import ./notices
import ./player { Key, Keys, Player, down, draw_problem, flowing, right, typed, up }
import ./reading { Row, labels, read_lanes, rows_of }
import ./writer

fn rows_on(screen: Str) -> List<Text> { screen.lines().map(line => "{line.trim()}") }

fn rows_under_lanes(screen: Str) -> List<Text> {
  rows = rows_on(screen)
  border = rows.find_last_where(row => row.contains("╯")) else panic("no lanes in {screen}")
  rows[border + 1..]
}

// At 80 by 24.

test "at 80 by 24, no words are cut off at any step of the hints" {
  var player = Player.seeded(each(0..5), each(1..=30))
  while moves.suggest(player.app.work.current()) is some(move) {
    for keys in ["", "h"] {
      screen = flowing(player.press(keys))
      expect screen.contains(writer.sentence(writer.of_equation(player.app.work.current())))
      expect screen.contains(notices.line(player.app).text)
    }

    player.app.act(move.action)
  }
}

test "at 80 by 24, the long sentence after an early scaling is whole" {
  var player = Player.seeded(3, 20)
  expect flowing(player.press("{right}s")).contains("and four and four elevenths dirhams.")
}

// The last two have the longest sentences in puzzles 19 to 24 of the seeds that the game chooses.
test "at 80 by 24, the sentence and the last step are whole after any order of moves" {
  (seed, number) = each((0, 13), (1, 18), (2, 20), (4, 23), (5, 23), (1421, 21), (4290, 22))
  var waiting: List<App> = [App(seed, number)], seen = Set<Text>()
  while waiting.pop() is some(game) {
    for next in after_each_move(game) {
      if next.work.finish() is not none { continue }
      var player = Player(next)
      screen = flowing(player.press(""))
      expect screen.contains(writer.sentence(writer.of_equation(next.work.current())))
      expect screen.contains(notices.line(next).text)
      if seen.add(write(next.work.current())) { waiting.push(next) }
    }
  }
}

// Six terms in each lane, with a sentence that's longer than the screen has room for.
const crowded = "997 991/997 squares less 2 993/997 roots less 777/997 dirham and 773 771/997 roots less 1 773/997 dirhams and 777 777/997 dirhams = 997 991/997 squares less 2 993/997 roots less 777/997 dirham and 772 771/997 roots less 1 773/997 dirhams and 779 777/997 dirhams"

test "at 80 by 24, every term and the longest story are shown, and the sentence gives way" {
  letter = each("ā", "根", "한", "ａ", "🌱")
  (length, space) = (each(1, 9, 20, 26, 39, 79, 150), each(" ", "\u{2028}"))
  var story = ""
  for at in 1..=150 {
    story.add(if at % (length + 1) == 0 { space } else { letter })
  }

  var player = Player.taught("{story}: {crowded}")
  screen = player.press("")
  expect labels(screen).map(lane => lane.size) == [6, 6]
  expect screen.lines()[2..10].all(line => not line.contains("…"))
  expect screen.count(letter) == story.count(letter)
  expect screen.contains("Nine hundred ninety-seven") and screen.contains("…")
  expect screen.contains("◇ 6 ") and screen.contains("q quit")
}

// The terms, on a smaller screen.

// The heading, the lanes with their borders, and two more. On a narrow screen the lanes may be one
// above the other, with a row between them.
fn rows_for_puzzle(terms: [Row], columns: Int) -> Int {
  on_left = terms.count(term => term.side is :left)
  if columns >= 66 { 3 + max(on_left, terms.size - on_left) + 2 } else { 3 + terms.size + 5 }
}

// The narrowest screen here is just wide enough for the longest label.
test "every term and the cursor are shown, on any screen that has the rows for them" (
  seed: Int,
  number: u8,
  width: u8,
  spare_rows: u8,
  keys: Keys,
) {
  var player = Player.seeded(seed, number % 30 + 1, (80, 100))
  columns = 32 + width % 64
  for key in [Key.hint] + keys {
    _ = player.press(typed(key))
    terms = rows_of(player.app.work.current())
    screen = player.resize((columns, rows_for_puzzle(terms, columns) + spare_rows % 16))

    // Lanes that are one above the other are read as one.
    (shown, chosen) = read_lanes(screen)
    expect shown.map(row => Row { ..row, side: :left })
      == terms.map(row => Row { ..row, side: :left })
    expect (chosen is none) == (player.app.work.finish() is not none)
  }
}

test "a short or a narrow screen still shows the last term of each lane" {
  size = each((80, 14), (40, 24))
  var player = Player.seeded(4821, 13, size)
  screen = player.press("h{down}{down}")
  expect screen.contains("▸└ less 1 root") and screen.contains("3 2/3 roots")
}

test "a short screen's ellipsis never lands on a picture that fills its row" {
  var player = Player.given("2xx + 84 = 112 + 10x", (each(39, 80), each(1..=24)))
  for keys in ["", "hbhs"] {
    rows = player.press(keys).lines().filter(line => line.contains("│"))
    expect rows.all(row => not row.contains("…"))
  }
}

test "under 66 columns the lanes are stacked, and the sentence gives up its rows for that" {
  var player = Player.seeded(4821, 4)
  wide = player.resize((66, 14))
  expect labels(wide) == [["1 square", "└ less 8 roots", "27 dirhams"], ["36 dirhams"]]
  expect wide.contains("│ ══ │")
    and flowing(wide)
      .contains("A square less eight roots, and twenty-seven dirhams equal thirty-six dirhams.")

  narrow = player.resize((65, 14))
  expect labels(narrow) == [["1 square", "└ less 8 roots", "27 dirhams", "36 dirhams"], []]
  expect rows_on(narrow)[6] == "equal"
  below = rows_under_lanes(narrow)
  expect below[0].starts_with("A square less eight roots") and below[0].ends_with("…")
  expect below[1..] == [
    "Bring the equation to one of the six forms.",
    "←↑↓→ point  r restore  b balance  s scale  u undo",
    "h hint  n next  p previous  ? help  q quit",
  ]
}

// A window that's too short.

const taller = "Make the window taller."

// As they stand one above the other.
const nineteenth_terms: List<Text> = [
  "3 squares",
  "└ less 2 1/2 roots",
  "1 root",
  "3 squares",
  "├ less 2 1/4 dirhams",
  "└ less 1 root",
]

test "a window that's too short says so, and no move is made in it" {
  var player = Player.seeded(1, 19)
  short = player.resize((60, 10))
  expect short.contains(taller) and not short.contains("│")
  expect player.press("{right}{down}{down}rh") == short
  expect player.resize((60, 13)).contains(taller)

  start = player.resize((60, 14))
  expect labels(start)[0] == nineteenth_terms and start.lines()[2].contains("▸3 squares")
  expect not start.contains(taller)

  _ = player.press("hr")
  _ = player.resize((60, 10))
  _ = player.press("u")
  expect player.resize((80, 24)).contains("You restored") and player.app.work.steps.size == 1
}

test "a window that's too short gives its rows to the message, the heading and then the keys" {
  var player = Player.seeded(4821, 4)
  heading = "Restore and Balance   Puzzle 4   0 of 6 forms reached   seed 4821"
  expect rows_on(player.resize((80, 1))) == [taller]
  expect rows_on(player.resize((80, 2))) == [heading, taller]
  expect rows_on(player.resize((80, 3))) == [heading, taller, "n next  p previous  ? help  q quit"]
}

test "a move can make the lanes too tall, and can't be undone until the window grows" {
  var player = Player.taught("10 dirhams less 1 root = 2 squares and 7 dirhams", size: (80, 7))
  short = player.press("{down}r")
  expect short.contains(taller) and player.press("u") == short
  expect labels(player.resize((80, 8))) == [["10 dirhams"], ["2 squares", "7 dirhams", "1 root"]]
  expect labels(player.press("u")) == [["10 dirhams", "└ less 1 root"], ["2 squares", "7 dirhams"]]
}

test "n, p, the help and quitting still work in a window that's too short" {
  var player = Player.seeded(1, 19)
  short = player.resize((60, 10))
  expect player.press("n").contains("Puzzle 20 ") and player.press("p") == short
  help = player.press("?")
  expect help.contains("In Baghdad") and player.press(down) != help
  expect player.press("?") == short and short.contains(taller)
  _ = player.press("q")
  expect player.session.has_quit()
}

test "a finished puzzle waits for a taller window, and comes back with its account where it was" {
  var player = Player.taught(sample, 5)
  _ = player.follow_hints()
  before = player.press(down.repeat(2))
  expect not before.contains("Your steps")
  short = player.resize((each(60, 80), each(1, 2, 6)))
  expect short.contains(taller) and not short.contains("│") and not short.contains("The root")
  expect player.press(each("", "u", up, down, "\x1b[5~", "\x1b[6~", "\x1b[H", "\x1b[F")) == short
  expect player.resize((80, 24)) == before and player.press(up.repeat(2)).contains("Your steps")
}

// Each key is pressed at a height that's near what the lanes need. A hint brings a burst of moves.
fn check_heights(take game: App, columns: Int, presses: [(Key, u8)]) {
  var player = Player(game, (80, 100))
  for (key, height) in presses {
    roomy = player.resize((80, 24))
    before = player.app
    terms = rows_of(before.work.current())
    needed = rows_for_puzzle(terms, columns)
    size = (columns, max(needed + 2 - height % 9, 1))
    var watcher = Player(before, size)
    screen = watcher.resize(size)
    shown = read_lanes(screen).0
    _ = player.resize(size, if key is :hint { "hrhbhs" } else { typed(key) })

    // No move is made while a term is hidden.
    if player.app.work != before.work { expect shown.size == terms.size }

    expect screen.contains(taller) == (size.1 < needed)
    if size.1 < needed {
      expect shown.is_empty() and player.resize((80, 24)) == roomy
      expect player.app.work == before.work and player.app.cursor == before.cursor
    }
  }
}

test "a puzzle is shown whole, or else it waits as it was for a taller window" (
  seed: Int,
  number: u8,
  is_taught: Bool,
  width: u8,
  presses: List<(Key, u8)>,
) {
  game = if is_taught { draw_problem(seed, true).1 } else { App(seed, number % 30 + 1) }
  check_heights(game, 32 + width % 64, presses.first_items(20))
}

// The rows under the lanes.

test "on a small screen, the reason for a refusal is still whole" {
  var player = Player.given("3 - xx + xx - x + 3x = xx - x + 4x", (44, 24))
  expect flowing(player.press("r"))
    .contains("Only a shortfall can be restored. Look for one that says \"less\".")
}

test "on a short screen, a refusal and a hint are shown whole" {
  var player = Player.seeded(1, 19)
  _ = player.resize((60, each(15, 14)))
  for (key, said) in [
    ("r", "Only a shortfall can be restored. Look for one that says \"less\"."),
    ("h", "Hint: this shortfall diminishes the amount above it. Press r to restore it."),
    ("u", "There's no step to take back."),
  ] {
    screen = player.press(key)
    expect labels(screen)[0] == nineteenth_terms and flowing(screen).contains(said)
  }
}

test "on a short screen, each hint of a problem with a pair is whole, and so are its roots" {
  var player = Player.taught("(100 dirhams and 2 squares) less 20 roots = 58 dirhams")
  _ = player.resize((60, 12))
  for (key, hint) in [
    ("r", "Hint: this shortfall diminishes the amount above it. Press r to restore it."),
    ("b", "Hint: both sides have some of these. Press b to balance them."),
    ("s", "Hint: there should be just one of these. Press s to scale."),
  ] {
    expect flowing(player.press("h")).contains(hint)
    _ = player.press(key)
  }

  expect flowing(player.press("")).contains("The root is three, or else seven.")
}

test "after the roots, rows go to the account, the keys, a blank row in the lanes and the account" {
  var player = Player.taught("2 roots = 8 dirhams")
  _ = player.press("s")
  answer = "Form 3: roots equal numbers. The root is four."
  steps = "Your steps (1 move, the fewest possible)"
  start = "At the start, two roots equal eight dirhams."
  legend = "↑↓ scroll  n next  p previous  u undo  ? help  q quit"
  cases: List<(Int, Int, List<Str>)> = [
    (6, 1, [answer, steps]),
    (7, 1, [answer, steps, legend]),
    (8, 2, [answer, steps, legend]),
    (9, 2, [answer, steps, start, legend]),
  ]
  for (rows, lane_rows, below) in cases {
    screen = player.resize((80, rows))
    expect rows_on(screen).count(row => row.starts_with("│")) == lane_rows
    expect rows_under_lanes(screen).map(row => flowing(row)) == below.map(row => flowing(row))
  }
}

test "a form's title is cut short for the roots, and then left out" {
  var player = Player.taught("(100 dirhams and 2 squares) less 20 roots = 58 dirhams")
  _ = player.press("hrhbhs")
  expect rows_under_lanes(player.resize((36, 11)))
    == ["Form 5: squares and numbers equal…", "The root is three, or else seven."]
  expect rows_under_lanes(player.resize((30, 11))) == ["The root is three, or else", "seven."]
}

// The rows that a text takes, if each has as many of its words as fit. No word here has a hyphen.
fn wrap_words(text: Str, width: Int) -> List<Text> {
  var rows = List<Text>()
  for word in text.words() {
    if rows.last() is some(row) and row.size + 1 + word.size <= width {
      rows[rows.size - 1].add(" {word}")
    } else {
      rows.push(word)
    }
  }

  rows
}

// It's whole if the rows under the lanes can hold it. If not, it has them all, and an ellipsis.
fn check_comes_first(text: Str, screen: Str, size: (Int, Int)) {
  lines = screen.lines()
  border = lines.find_last_where(line => line.contains("╯")) else panic("no lanes in {screen}")
  (below, due) = (lines[border + 1..].map(line => line.trim()), wrap_words(text, size.0 - 2))
  room = size.1 - (border + 1)
  expect room >= 2 and lines[..border + 1].all(line => not line.contains("…") or line == lines[0])
  if due.size <= room {
    expect flowing(below.join(" ")).contains(text)
  } else {
    expect below.size == room and below[..room - 1] == due[..room - 1].map(row => row[..])
    expect below[room - 1].ends_with("…")
    expect due[room - 1].starts_with(below[room - 1].trim_suffix("…").trim())
  }
}

test "on any screen, a hint, a refusal or the roots have first call on the rows under the lanes" {
  (text, keys, said) = each(
    (
      dividing_ten,
      "h",
      "Hint: this shortfall diminishes the amount above it. Press r to restore it.",
    ),
    (dividing_ten, "hrh", "Hint: both sides have some of these. Press b to balance them."),
    (dividing_ten, "hrhbh", "Hint: there should be just one of these. Press s to scale."),
    (dividing_ten, "r", "Only a shortfall can be restored. Look for one that says \"less\"."),
    (dividing_ten, "{down}b", "A shortfall is something missing, not an amount. Restore it first."),
    (
      dividing_ten,
      "{down}{down}b",
      "The other side has no amount of this kind to balance it against.",
    ),
    (
      dividing_ten,
      "b",
      "That would leave an amount no larger than its shortfall. Restore that first.",
    ),
    (dividing_ten, "s", "Scale the squares. Only when there are none do you scale the roots."),
    ("xx + 5 = 14", "{down}s", "Nothing can be scaled now. Restore or balance first."),
    ("xx + 5 = 14", "s", "That's a single one already."),
    (dividing_ten, "u", "There's no step to take back."),
    (dividing_ten, "hrhbhs", "The root is three, or else seven."),
    ("2x = 8", "s", "The root is four."),
    ("2xx + 182 = 40x", "s", "The root is seven, or else thirteen."),
    (
      "3x = 953140",
      "s",
      "The root is three hundred seventeen thousand seven hundred thirteen and a third.",
    ),
  )
  var player = Player.given(text)
  _ = player.press(keys)
  for columns in 26..=82 {
    least = rows_for_puzzle(rows_of(player.app.work.current()), columns)
    for rows in least..least + 7 {
      check_comes_first(said, player.resize((columns, rows)), (columns, rows))
    }
  }
}
