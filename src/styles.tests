// The screen's colors and weights, in puzzle 4 of seed 4821.
import extra/tui { Frame, Style }
import ./player { Player, right }

fn frame_after(keys: Str) -> Frame {
  var player = Player.seeded(4821, 4)
  _ = player.press(keys)
  player.frame()
}

// The style of this text wherever it's drawn, in reading order.
fn styles_of(text: Str, frame: Frame) -> List<Style> {
  frame.runs().flat_map(row => row.flat_map(run => List.filled(run.text.count(text), run.style)))
}

test "a term and its picture have their kind's color, or red, and only the chosen label is reversed" {
  (text, style) = each(
    ("1 square ", Style { color: :cyan, reverse: true }),
    ("■", Style { color: :cyan }),
    ("└ less 8 roots", Style { color: :red }),
    ("‖‖‖‖", Style { color: :red }),
    ("27 dirhams", Style { color: :yellow }),
    ("⣿⣿⣿⡆", Style { color: :yellow }),
    ("36 dirhams", Style { color: :yellow }),
    ("⣿⣿⣿⣿⡇", Style { color: :yellow }),
  )
  expect styles_of(text, frame_after("")).first() == style
}

test "a restored shortfall takes its kind's color" {
  expect styles_of("8 roots", frame_after("hr")) == [Style { color: :green }]
}

test "the lane without the cursor has a dim border" {
  expect styles_of("╭", frame_after("")) == [Style {}, Style { dim: true }]
  expect styles_of("╭", frame_after(right)) == [Style { dim: true }, Style {}]
}

test "the sentence is in italics" {
  expect styles_of("A square less eight roots", frame_after("")) == [Style { italic: true }]
}

test "a refusal and a hint are bold, and the other lines under the lanes aren't" {
  (keys, text, is_bold) = each(
    ("", "Bring the equation to one of the six forms.", false),
    ("b", "The other side has no amount", true),
    ("bh", "Hint: ", true),
    ("bhr", "You restored", false),
    ("u", "There's no step to take back.", false),
  )
  expect styles_of(text, frame_after(keys)) == [Style { bold: is_bold }]
}

test "a finished form's title is bold, and its root is bold and green" {
  end = frame_after("bhrhb")
  expect styles_of("Form 6: roots and numbers equal squares.", end) == [Style { bold: true }]
  expect styles_of("The root is nine.", end) == [Style { color: :green, bold: true }]
}

test "a form that's been reached is green in the list, and the others are dim" {
  next = frame_after("bhrhbn")
  expect styles_of("◆ 6", next) == [Style { color: :green }]
  expect styles_of("◇", next) == List.filled(5, Style { dim: true })
}
