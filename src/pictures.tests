import ./app { App }
import ./player { Key, Keys, Player, draw_problem, down, flowing, right, typed }
import ./reading { Row, count_in, ratio, read_digits, read_row, rows_of }

test "a picture has a mark for each whole one, and a scrap for any fraction" {
  (kind, bottom) = (each(Kind.all), each(1, 2, 7))
  for top in 1..=200 {
    cells = draw(Quantity { kind, amount: Fraction(top, bottom) }, 1).char_list()
    expect cells.sum(cell => count_in(cell)) == top / bottom
    expect cells.count(cell => count_in(cell) == 0) == if top % bottom == 0 { 0 } else { 1 }
  }
}

test "at a scale over 1, a mark stands for that many, and the picture ends with the scale" {
  (kind, bottom, scale) = (each(Kind.all), each(1, 2, 7), each(2, 5, 10, 100))
  for top in 1..=800 {
    text = draw(Quantity { kind, amount: Fraction(top, bottom) }, scale)
    cells = (text.strip_suffix(" ×{scale}") else panic("{text} has no scale")).char_list()
    expect cells.sum(cell => count_in(cell)) == top / (bottom * scale)
    expect cells.count(cell => count_in(cell) == 0) == Int(top % (bottom * scale) > 0)
  }
}

expect draw(Quantity { kind: :number, amount: Fraction(27, 1) }, 5) == "⣇· ×5"
expect draw(Quantity { kind: :square, amount: Fraction(3, 1) }, 2) == "■▪ ×2"
expect draw(Quantity { kind: :root, amount: Fraction(1, 1) }, 10) == "· ×10"

expect scales[..7] == [1, 2, 5, 10, 20, 50, 100] and scales.last() == 5_000_000_000_000_000_000

test "the smallest scale that fits is chosen, though a larger one may not fit" {
  (dirhams, columns, scale) = each(
    (112, 14, some(1)),
    (113, 14, some(2)),
    (176, 14, some(2)),
    (177, 14, some(5)),
    (8, 1, some(1)),
    (9, 1, none),
    (40, 4, some(5)),
    (41, 4, none),
    (41, 5, some(5)),
    (46, 5, some(50)),
    (1, 0, none),
  )
  slot = Slot { quantity: Quantity { kind: :number, amount: Fraction(dirhams, 1) }, columns }
  expect choose_scale(:number, [slot]) == scale and choose_scale(:root, [slot]) == 1
}

// The pictures as they're read back from the screen.

// The picture after this label.
fn picture_of(screen: Str, label: Str) -> Text {
  (_, some(rest)) = screen.cut_text("{label} ") else panic("there's no {label} in {screen}")
  rest.cut_text("│").0.trim()
}

test "a large amount is drawn to a smaller scale, and dividing it by two halves its picture" {
  var player = Player.seeded(4821, 3)
  start = player.press("")
  expect picture_of(start, "32 roots") == "‖‖‖‖‖‖‖‖ ×2" and picture_of(start, "2 squares") == "■■"
  expect picture_of(start, "126 dirhams") == "⣿⣿⣿⣿⣿⣿⣿⣷ ×2"
  end = player.press("{right}s")
  expect end.contains("Your steps")
  expect picture_of(end, "16 roots") == "‖‖‖‖ ×2" and picture_of(end, "1 square") == "■"
  expect picture_of(end, "63 dirhams") == "⣿⣿⣿⣷· ×2"
  expect player.press("np") == end
}

test "a kind has one scale for both lanes, and for its shortfalls" {
  var player = Player.seeded(4821, 7)
  start = player.press("")
  expect picture_of(start, "279 dirhams") == "⣿⣿⣿⣿⣿⣿⣷· ×5"
  expect picture_of(start, "less 27 dirhams") == "⣇· ×5"
  expect picture_of(start, "less 16 roots") == "‖‖‖‖‖‖‖‖"
  expect picture_of(player.press("{right}{down}r"), "306 dirhams") == "⣿⣿⣿⣿⣿⣿⣿⣇· ×5"
}

test "a scale outlasts the amount that called for it, until that step is undone" {
  var player = Player.given("112 + xx = 9x - 8 + 100")
  expect picture_of(player.press(""), "112 dirhams") == "⣿".repeat(14)
  expect picture_of(player.press("hr"), "120 dirhams") == "⣿⣿⣿⣿⣿⣿⣿⡇ ×2"
  expect picture_of(player.press("hb"), "20 dirhams") == "⣿⡄ ×2"
  expect picture_of(player.press("uu"), "112 dirhams") == "⣿".repeat(14)
}

test "the scale follows the screen's width" {
  var player = Player.seeded(4821, 3, (100, 30))
  wide = player.press("")
  expect picture_of(wide, "32 roots") == "‖".repeat(16) and not wide.contains("×")
  expect picture_of(wide, "126 dirhams") == "⣿".repeat(15) + "⣧"
  narrowed = player.resize((80, 30))
  expect ["32 roots", "2 squares", "126 dirhams"].map(label => picture_of(narrowed, label))
    == ["‖‖‖‖‖‖‖‖ ×2", "■■", "⣿⣿⣿⣿⣿⣿⣿⣷ ×2"]
  expect player.resize((100, 30)) == wide
}

test "where no scale fits there are no pictures, and no row ends in an ellipsis" {
  var player = Player.seeded(4821, 3, (each(16..=26), 24))
  rows = player.press("").lines().filter_map(line => line.split_text("│").get(1))
  expect rows.map(row => flowing(row)) == ["▸32 roots", "2 squares", "126 dirhams"]
}

test "one kind's pictures may be left out while another's are drawn" {
  var player = Player.seeded(4821, 3, (27, 24))
  screen = player.press("")
  expect ["32 roots", "2 squares", "126 dirhams"].map(label => picture_of(screen, label))
    == ["", "■■", ""]
}

// A row's term and picture, and the columns that the row has for a picture.
data Drawn { term: Row, picture: Text, room: Int }

fn read_pictures(screen: Str) -> List<Drawn> {
  var found = List<Drawn>()
  for line in screen.lines() {
    for column in [1, 3] {
      cell = line.split_text("│").get(column) else continue
      label_end = 1 + (cell.chars.list().find_last_where(c => c is 'a'..='z') else continue)
      found.push(Drawn {
        term: read_row(:left, cell.trim_prefix("▸")),
        picture: cell.char_list()[label_end..].map(c => "{c}").join("").trim(),
        room: cell.char_count() - max(label_end, 20) - 1,
      })
    }
  }

  found
}

// The whole marks, and whether anything is left over.
fn marks_due(term: Row, scale: Int) -> (Int, Bool) {
  scaled = term.amount.over(ratio(scale))
  (scaled.top / scaled.bottom, scaled.bottom > 1)
}

fn columns_due(term: Row, scale: Int) -> Int {
  (whole, has_scrap) = marks_due(term, scale)
  per_cell = match term.kind {
    :square => 1
    :root => 2
    :number => 8
  }

  whole.ceil_div(per_cell) + Int(has_scrap) + if scale == 1 { 0 } else { 2 + "{scale}".size }
}

// `pages` has the rows of each equation from the start to the one that's shown.
fn check_pictures(pages: [List<Drawn>]) {
  shown = pages[pages.size - 1]
  for row in shown {
    like = pages.flat_map(page => page.filter(other => other.term.kind == row.term.kind))
    scale = [1, 2, 5, 10, 20, 50, 100, 200, 500, 1000, 2000, 5000, 10_000].first_where(
      tried => like.all(other => columns_due(other.term, tried) <= other.room)
    )
    if scale is some(due) {
      (marks, written) = row.picture.cut_text(" ×")
      cells = marks.char_list()
      expect read_digits(written else "1") == due
      expect row.picture.char_count() == columns_due(row.term, due)
      expect (cells.sum(cell => count_in(cell)), cells.any(cell => count_in(cell) == 0))
        == marks_due(row.term, due)
    } else {
      expect row.picture == ""
    }
  }

  // Whatever the scale is, nothing is cut, and more never looks like less.
  for row in shown {
    expect not row.picture.contains("…")
    for other in shown.filter(other => other.term.kind == row.term.kind) {
      if row.term.amount.is_over(other.term.amount) {
        expect row.picture.char_list().sum(cell => count_in(cell))
          >= other.picture.char_list().sum(cell => count_in(cell))
      }
    }
  }
}

fn check_pictures_of_game(take start: App, columns: Int, keys: [Key]) {
  var player = Player(start, (columns, 24)), pages = List<List<Drawn>>()
  for key in [Key.left] + keys {
    screen = player.press(typed(key))
    pages.truncate(player.app.work.steps.size)
    pages.push(read_pictures(screen))
    expect pages[pages.size - 1].size == rows_of(player.app.work.current()).size
    check_pictures(pages)
  }
}

test "at every width, each kind is drawn whole, at the smallest scale that has fitted so far" {
  sweep = [Key.scale, :down, :scale, :down, :scale, :right, :scale]
  hinted = [Key.hint, :restore, :hint, :balance, :hint, :scale]
  (seed, number) = each((4821, 7), (4821, 13), (3, 20), (4290, 22))
  keys = sweep[..] + hinted + hinted + hinted + [Key.undo]
  check_pictures_of_game(App(seed, number), each(32..=104), keys)
}

test "after any keys, each kind is drawn whole, at the smallest scale that has fitted so far" (
  seed: Int,
  number: u8,
  width: u8,
  keys: Keys,
) {
  check_pictures_of_game(App(seed, number % 30 + 1), 32 + width % 96, [Key.hint, :restore] + keys)
}

test "beside a pair, each kind is drawn whole, at the smallest scale that has fitted so far" (
  seed: Int,
  width: u8,
  keys: Keys,
) {
  check_pictures_of_game(draw_problem(seed, true).1, 32 + width % 96, keys)
}
