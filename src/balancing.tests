// Balancing before restoring. The first tests try every order of moves on seeds' puzzles and drawn
// problems. Each balancing is compared with a plain model, and the count of fewest moves and the
// hint are checked after each. The rest play examples by the keys.
import random
import ./drafts { Draft }
import ./equation { Equation, Kind }
import ./forms
import ./lesson { Lesson }
import ./moves { Move, after_move, next_equations }
import ./notation { write }
import ./player { Player, down, flowing, right, up }
import ./puzzles
import ./reading { Ratio, Row, labels, ratio, rows_of }

// Each amount or pair, with its shortfalls.
fn groups_of(rows: [Row]) -> List<List<Row>> {
  var groups = List<List<Row>>()
  for row in rows {
    is_second = groups.last() is some([first]) and first.is_paired
    if row.is_shortfall or is_second {
      groups[groups.size - 1].push(row)
    } else {
      groups.push([row])
    }
  }

  groups
}

fn is_more_than_nothing(group: [Row], root: Ratio) -> Bool {
  var total = ratio(0)
  for row in group {
    power = 2 - Int(row.kind)
    worth = row.amount.times(ratio(root.top.pow(power), root.bottom.pow(power)))
    total = if row.is_shortfall { total.minus(worth) } else { total.plus(worth) }
  }

  total.top > 0
}

// The rows after that kind is balanced, or none if it can't be.
fn balanced(rows: [Row], kind: Kind, roots: [Ratio]) -> List<Row>? {
  [one, other] = rows.filter(row => row.kind == kind and not row.is_shortfall) else return none
  smaller = if one.amount.is_over(other.amount) { other.amount } else { one.amount }
  var after = List<Row>()
  for group in groups_of(rows) {
    rest = group
      .map(row => if row == one or row == other {
        Row { ..row, amount: row.amount.minus(smaller) }
      } else {
        row
      })
      .filter(row => row.amount != ratio(0))
    if rest.is_empty() { continue }
    if not roots.all(root => is_more_than_nothing(rest, root)) { return none }
    after.append(rest.map(row => Row {
      ..row,
      is_paired: row.is_paired and rest.size == group.size,
    }))
  }

  after
}

fn check_balancings(sides: Equation, roots: [Ratio]) {
  rows = rows_of(sides)
  for at, place in sides.all_places() {
    expect after_move(sides, Move { action: :balance, place }).map(after => rows_of(after))
      == if rows[at].is_shortfall { none } else { balanced(rows, rows[at].kind, roots) }
  }
}

// The count is the true distance if it's 0 at each finish, and elsewhere one more than the least
// that a move leads to.
fn check_count_and_hint(sides: Equation, next: [Equation]) {
  count = moves.fewest(sides)
  least = next.map(after => moves.fewest(after)).min() else {
    expect count == 0 and forms.recognize(sides) is not none
    return
  }

  hint = moves.suggest(sides) else panic("there's no hint at {write(sides)}")
  expect count == least + 1 and moves.fewest(moves.make(sides, hint).after) == least
  expect (hint.action is :restore) == rows_of(sides).any(row => row.is_shortfall)
}

fn check_every_way(start: Equation, roots: [Ratio]) {
  var waiting: List<Equation> = [start], seen = Set<Text>()
  while waiting.pop() is some(sides) {
    next = next_equations(sides)
    check_balancings(sides, roots)
    check_count_and_hint(sides, next)
    for after in next {
      if seen.add(write(after)) { waiting.push(after) }
    }
  }
}

test "in a seed's puzzles, balancing follows the model and the hints are a shortest way" {
  puzzle = puzzles.build(each(0..10), each(4..=24))
  check_every_way(puzzle.start, puzzle.roots.map(root => ratio(root.top, root.bottom)))
}

test "in a teacher's problems, balancing follows the model and the hints are a shortest way" {
  var rng = random.new(each(0..10)), count = 0
  while count < 50 {
    draft = Draft(edit rng)
    taught = Lesson(draft.line()) catch _ { continue }
    check_every_way(taught.problems[0].start, draft.roots())
    count += 1
  }
}

test "balancing before restoring is one move, and is told like any other" {
  var player = Player.seeded(1, 8)
  told = "You balanced the sides, taking seventeen dirhams from each."
  screen = player.press("b")
  expect labels(screen) == [["1 square"], ["270 dirhams", "├ less 2 squares", "└ less 27 roots"]]
  expect screen.contains(told)
  end = player.follow_hints()
  expect end.contains("Form 4: ") and end.contains("The root is six.")
  expect end.contains("(4 moves, the fewest possible)")
  expect end.contains(
    "1. {told} Then a square equals two hundred seventy dirhams less two squares and less twenty-seven roots."
  )
}

test "an early balancing can be taken back, and a shortfall itself can't be balanced" {
  var player = Player.seeded(2, 16)
  expect labels(player.press("{right}b"))
    == [["11 1/4 dirhams", "└ less 2 1/2 roots"], ["3/4 square", "└ less 1 root"]]
  undone = labels(player.press("u"))
  expect undone.map(lane => lane[0]) == ["3 squares", "3 3/4 squares"]
  screen = player.press("{down}b")
  expect labels(screen) == undone and screen.contains("A shortfall is something missing")
}

test "a pair stays one when it's balanced, with both roots" {
  var player = Player.taught("(100 dirhams and 2 squares) less 20 roots = 46 dirhams and 4 roots")
  expect labels(player.press("b"))
    == [["┌ 54 dirhams", "├ 2 squares", "└ less 20 roots"], ["4 roots"]]
  end = player.follow_hints()
  expect end.contains("Form 5: ") and end.contains("The root is three, or else nine.")
  expect end.contains("(3 moves, the fewest possible)")
}

test "if a pair's second is used up, its first is an ordinary amount, until that's undone" {
  var player = Player.taught("(30 dirhams and 1 square) less 2 roots = 1 square and 4 roots")
  screen = player.press("{down}b")
  expect labels(screen) == [["30 dirhams", "└ less 2 roots"], ["4 roots"]]
  expect screen.contains("Thirty dirhams less two roots equal four roots.")
  expect labels(player.press("u"))
    == [["┌ 30 dirhams", "├ 1 square", "└ less 2 roots"], ["1 square", "4 roots"]]
}

test "if a pair's first is used up, its second keeps the shortfall" {
  var player = Player.taught("(1 square and 45 dirhams) less 2 roots = 3 squares less 3 roots")
  expect labels(player.press("{right}b"))
    == [["45 dirhams", "└ less 2 roots"], ["2 squares", "└ less 3 roots"]]
  end = player.follow_hints()
  expect end.contains("Form 6: ") and end.contains("The root is five.")
  expect end.contains("(5 moves, the fewest possible)")
}

test "an early balancing may have to be done again" {
  var player =
    Player.taught("40 dirhams less 1 root and 2 roots less 4 dirhams = 6 dirhams and 6 roots")
  expect flowing(player.press("b"))
    .contains("Thirty-four dirhams less a root, and two roots less four dirhams equal six roots.")
  end = player.follow_hints()
  expect end.contains("Form 3: ") and end.contains("The root is six.")
  expect end.contains("(6 moves, but 5 would do)")
}

test "a balancing that would leave too little doesn't count, and is allowed after restoring" {
  var player =
    Player.taught("10 dirhams less 1 root and 3 roots = 9 dirhams and 1 square and 1/2 root")
  start = player.press("")
  screen = player.press("b")
  expect labels(screen) == labels(start) and screen.contains("no larger than its shortfall.")
  expect labels(player.press("{down}r{up}b"))
    == [["1 dirham", "3 roots"], ["1 square", "1 1/2 roots"]]
  expect player.follow_hints().contains("(3 moves, the fewest possible)")
}

test "a balancing is weighed exactly at a root in the millions" {
  var player = Player.taught("1000 squares less 1000 roots = 999 999/1000 squares and 1000 roots")
  expect labels(player.press("b")) == [["1/1000 square", "└ less 1000 roots"], ["1000 roots"]]
  expect player.follow_hints().contains("The root is two million.")
}
