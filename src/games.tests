// Plays whole games by the keys, and checks what's on the screen with a student's own arithmetic.
import ./app { App }
import ./equation { Kind, Side }
import ./player { Key, Keys, Player, down, draw_problem, flowing, typed }
import ./reading {
  Ratio, Row, ratio, read_digits, read_equation, read_kind, read_lanes, read_number, read_quantity,
  rows_of,
}

// Tall enough for the whole account.
const screen_size = (80, 100)

// A move that the referee saw happen: the lanes before it, and the term that was pointed at.
data Noted { key: Key, before: List<Row>, chosen: Row }

// Checks each screen that a player sees, and notes the moves.
type Referee { player: Player, screen: Text = "", notes: List<Noted> = [] }

fn Referee.check_screen(edit self, take screen: Text) {
  @screen = screen
  rows = read_lanes(@screen).0
  expect rows == rows_of(@player.app.work.current())
  if not @is_finished() {
    sentence = between(flowing(@screen), "╯ ╰", ".").cut_text("╯ ").1 else panic("no sentence")
    expect read_equation(sentence.lower_ascii()) == rows
  }
}

fn Referee.is_finished(self) -> Bool { @screen.contains("Your steps") }

fn Referee.watch(edit self, key: Key) {
  (before, chosen) = read_lanes(@screen)
  @check_screen(@player.press(typed(key)))
  if key is :undo {
    expect read_lanes(@screen).0 == (@notes.pop()?.before else before)
  } else if read_lanes(@screen).0 != before {
    @notes.push(Noted { key, before, chosen: chosen else panic("no term was pointed at") })
  }
}

fn Referee.watch_hints(edit self) {
  while not @is_finished() {
    @watch(:hint)
    letter = between(flowing(@screen), "Press ", " to")
    count = @notes.size
    @watch(Key.all.first_where(key => typed(key) == letter) else panic("{letter} isn't a key"))
    expect @notes.size == count + 1
  }
}

fn between(text: Str, opening: Str, closing: Str) -> Text {
  (_, some(rest)) = text.cut_text(opening) else panic("there's no {opening} in {text}")
  rest.cut_text(closing).0
}

// Each step is told in its place, with the amount that was moved and the lanes that it left.
fn check_account(text: Str, notes: [Noted], last: [Row]) {
  expect read_equation(between(text, "At the start, ", ".")) == notes[0].before
  expect between(text, "Your steps (", " move") == "{notes.size}"
  steps = between(text, "At the start, ", "The solution").split_text(". You ")[1..]
  expect steps.size == notes.size
  for at, note in notes {
    check_deed(steps[at], note)
    expect read_equation(between(steps[at], "Then ", "."))
      == if at + 1 < notes.size { notes[at + 1].before[..] } else { last }
  }
}

fn check_deed(told: Str, note: Noted) {
  Row { amount, kind, .. } = note.chosen
  match note.key {
    :restore =>
      expect read_quantity(between(told, "restored the shortfall of ", ",")) == (amount, kind)
    :balance => {
      like = note.before.filter(row => row.kind == kind and not row.is_shortfall)
      smaller = if like[0].amount.is_over(like[1].amount) { like[1] } else { like[0] }
      expect read_quantity(between(told, "balanced the sides, taking ", " from"))
        == (smaller.amount, kind)
    }
    :scale if amount.is_over(ratio(1)) => {
      expect read_quantity(between(told, "reduced ", " to one")) == (amount, kind)
      expect read_number(between(told, "dividing everything by ", ".")) == amount
    }
    :scale => {
      expect read_quantity(between(told, "completed ", " to a whole")) == (amount, kind)
      expect read_number(between(told, "multiplying everything by ", ".")).times(amount) == ratio(1)
    }
    else => panic("{note.key} changed the lanes")
  }
}

fn lane_worth(rows: [Row], side: Side, root: Ratio) -> Ratio {
  var total = ratio(0)
  for row in rows.filter(row => row.side == side) {
    worth = match row.kind {
      :square => row.amount.times(root).times(root)
      :root => row.amount.times(root)
      :number => row.amount
    }

    total = if row.is_shortfall { total.minus(worth) } else { total.plus(worth) }
  }

  total
}

// Every puzzle's roots are among these.
fn roots_by_trial(rows: [Row]) -> List<Ratio> {
  List
    .filled_by(40, at => ratio(at + 1, 2))
    .filter(root => lane_worth(rows, :left, root) == lane_worth(rows, :right, root))
}

// The title names the kinds in each lane. Returns the form's number.
fn read_form(text: Str, last: [Row]) -> Int {
  (number, some(title)) = between(text, "Form ", ".").cut_text(": ") else panic("no title")
  named = title.replace("numbers", "dirhams")
    .split_text(" equal ")
    .map(names => Set.of(names.words().filter_map(word => read_kind(word))))
  shown = Side.all.map(side => Set.of(last.filter(row => row.side == side).map(row => row.kind)))
  expect named == shown or named == shown.reversed()
  read_digits(number)
}

fn amount_of(rows: [Row], kind: Kind) -> Ratio {
  rows.first_where(row => row.kind == kind)?.amount else panic("there's no {kind}")
}

// Works the recipe out from the last lanes, and finds each of its numbers on the screen.
fn check_recipe(text: Str, form: Int, last: [Row], roots: [Ratio]) {
  match form {
    1 => expect read_number(between(text, "also the root times ", ".")) == roots[0]
    2 => {
      expect read_number(between(text, "The square is ", ".")) == amount_of(last, :number)
      expect read_number(between(text, "Take its root: ", ".")) == roots[0]
    }
    3 => expect read_number(between(text, "so the root is ", ".")) == roots[0]
    else => check_halving(text, form, last, roots)
  }
}

fn check_halving(text: Str, form: Int, last: [Row], roots: [Ratio]) {
  (half, number) = (amount_of(last, :root).over(ratio(2)), amount_of(last, :number))
  expect read_number(between(text, "Halve the number of roots: ", ".")) == half
  expect read_number(between(text, "Multiply that by itself: ", ".")) == half.times(half)
  combined = if form == 5 { half.times(half).minus(number) } else { half.times(half).plus(number) }
  change = if form == 5 { "Take away" } else { "Add" }
  expect between(text, "{change} the number, ", ".").split_text(": ").map(part => read_number(part))
    == [number, combined]
  if combined == ratio(0) {
    expect roots == [half] and read_number(between(text, "just half the roots: ", ".")) == half
    return
  }

  side = read_number(between(text, "Take the root of that: ", "."))
  expect side.times(side) == combined
  endings: List<(Str, Ratio)> = match form {
    4 => [("Take away half the roots: ", side.minus(half))]
    5 => [
      ("Take it from half the roots: ", half.minus(side)),
      ("Or add it to them: ", half.plus(side)),
    ]
    else => [("Add half the roots: ", side.plus(half))]
  }

  expect endings.map(ending => ending.1) == roots
  expect endings.map(ending => read_number(between(text, ending.0, "."))) == roots
}

fn check_game(seed: Int, number: Int, keys: [Key]) {
  game = App(seed, number)
  check_play(game, keys, roots_by_trial(rows_of(game.work.start)))
}

// Presses these keys, follows the hints to the end, and checks the last page.
fn check_play(game: App, keys: [Key], true_roots: [Ratio]) {
  var referee = Referee { player: Player(game, screen_size) }
  referee.check_screen(referee.player.press(""))
  for key in keys { referee.watch(key) }
  referee.watch_hints()

  (text, last) = (flowing(referee.screen), read_lanes(referee.screen).0)
  roots = between(text, "The root is ", ".").split_text(", or else ").map(root => read_number(root))
  expect roots == true_roots
  check_account(text, referee.notes, last)
  check_recipe(text, read_form(text, last), last, roots)
}

test "a game played by the hints shows only what's true" {
  check_game(each(0..3), each(1..=30), [])
}

test "a game with early scalings and a step taken back shows only what's true" {
  sweep = [Key.scale, :down, :scale, :down, :scale, :down, :scale]
  check_game(4821, each(7..=30), sweep + [Key.hint, :restore, :undo, :right] + sweep)
}

test "a game with any keys shows only what's true" (seed: Int, number: u8, keys: Keys) {
  check_game(seed, Int(number) + 1, keys)
}

test "a teacher's problem with any keys shows only what's true" (
  seed: Int,
  has_pair: Bool,
  keys: Keys,
) {
  (draft, game) = draw_problem(seed, has_pair)
  check_play(game, keys, draft.roots())
}

const readme: Str = embed "../README.md"

test "the README's first puzzle runs as it's shown" {
  expect readme.contains("tmp/main --seed 4821 --puzzle 4\n")
  var player = Player.seeded(4821, 4)
  screens = [player.press(""), player.press("{down}r"), player.press("b")]
  examples = readme.split_text("```text\n")[1..].map(rest => rest.cut_text("```").0)
  expect examples.size == screens.size
  for at, example in examples {
    expect example.lines().all(row => screens[at].lines().any(line => line.trim() == row))
  }
}
