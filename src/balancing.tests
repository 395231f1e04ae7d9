// Tries every order of moves on seeds' puzzles and drawn problems. Each balancing is compared with
// a plain model, and the count of fewest moves and the hint are checked after each.
import random
import ./drafts { Draft }
import ./equation { Equation, Kind }
import ./forms
import ./lesson { Lesson }
import ./moves { Move, after_move, next_equations }
import ./notation { write }
import ./puzzles
import ./reading { Ratio, Row, ratio, rows_of }

// Each amount or pair, with its shortfalls.
fn groups_of(rows: [Row]) -> List<List<Row>> {
  var groups = List<List<Row>>()
  for row in rows {
    is_second = groups.last() is some([first]) and first.is_paired
    if row.is_shortfall or is_second {
      groups[groups.size - 1].push(row)
    } else {
      groups.push([row])
    }
  }

  groups
}

fn is_more_than_nothing(group: [Row], root: Ratio) -> Bool {
  var total = ratio(0)
  for row in group {
    power = 2 - Int(row.kind)
    worth = row.amount.times(ratio(root.top.pow(power), root.bottom.pow(power)))
    total = if row.is_shortfall { total.minus(worth) } else { total.plus(worth) }
  }

  total.top > 0
}

// The rows after that kind is balanced, or none if it can't be.
fn balanced(rows: [Row], kind: Kind, roots: [Ratio]) -> List<Row>? {
  [left, right] = rows.filter(row => row.kind == kind and not row.is_shortfall) else return none
  smaller = if left.amount.is_over(right.amount) { right.amount } else { left.amount }
  var after = List<Row>()
  for group in groups_of(rows) {
    rest = group
      .map(row => if row == left or row == right {
        Row { ..row, amount: row.amount.minus(smaller) }
      } else {
        row
      })
      .filter(row => row.amount != ratio(0))
    if rest.is_empty() { continue }
    if not roots.all(root => is_more_than_nothing(rest, root)) { return none }
    after.append(rest.map(row => Row {
      ..row,
      is_paired: row.is_paired and rest.size == group.size,
    }))
  }

  after
}

fn check_balancings(sides: Equation, roots: [Ratio]) {
  rows = rows_of(sides)
  for at, place in sides.all_places() {
    expect after_move(sides, Move { action: :balance, place }).map(after => rows_of(after))
      == if rows[at].is_shortfall { none } else { balanced(rows, rows[at].kind, roots) }
  }
}

// The count is the true distance if it's 0 at each finish, and elsewhere one more than the least
// that a move leads to.
fn check_count_and_hint(sides: Equation, next: [Equation]) {
  count = moves.fewest(sides)
  least = next.map(after => moves.fewest(after)).min() else {
    expect count == 0 and forms.recognize(sides) is not none
    return
  }

  hint = moves.suggest(sides) else panic("there's no hint at {write(sides)}")
  expect count == least + 1 and moves.fewest(moves.make(sides, hint).after) == least
  expect (hint.action is :restore) == rows_of(sides).any(row => row.is_shortfall)
}

fn check_every_way(start: Equation, roots: [Ratio]) {
  var waiting: List<Equation> = [start], seen = Set<Text>()
  while waiting.pop() is some(sides) {
    next = next_equations(sides)
    check_balancings(sides, roots)
    check_count_and_hint(sides, next)
    for after in next {
      if seen.add(write(after)) { waiting.push(after) }
    }
  }
}

test "in a seed's puzzles, balancing follows the model and the hints are a shortest way" {
  puzzle = puzzles.build(each(0..10), each(4..=24))
  check_every_way(puzzle.start, puzzle.roots.map(root => ratio(root.top, root.bottom)))
}

test "so it is in a teacher's problems" {
  var rng = random.new(each(0..10)), count = 0
  while count < 50 {
    draft = Draft(edit rng)
    taught = Lesson(draft.line()) catch _ { continue }
    check_every_way(taught.problems[0].start, draft.roots())
    count += 1
  }
}
