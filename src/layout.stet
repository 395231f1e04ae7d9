// Shares out the screen's rows among the parts of each page, and draws nothing. In each function,
// the parts get their rows in the order of its lines.
import extra/tui { Run }
import ./app { Notice }
import ./equation { Equation }
import ./lanes { Padding }
import ./measures { Screen }

const heading_rows = 1

// A puzzle is shown only if it has this many rows for what's said under the lanes.
const min_rows_below = 2

// The rows that haven't been given out yet.
type Supply { rest: Size }

// Gives as many of these rows as there are, and returns how many that was.
fn Supply.give(edit self, rows: Size) -> Size {
  given = min(rows, @rest)
  @rest -= given
  given
}

// Returns false if there's none left to give.
fn Supply.give_row(edit self) -> Bool { @give(1) == 1 }

// The heading and every term come first. This is what they leave for the rest of a puzzle's page,
// or none if the puzzle has to wait for a taller window.
pub fn rows_below_lanes(sides: Equation, screen: Screen) -> Size? {
  rest = screen.rows - heading_rows - lanes.height(sides, screen)
  if rest >= min_rows_below { rest } else { none }
}

// On each page, `key_rows` is the most that the list of keys may take.
pub data Waiting { has_heading: Bool, key_rows: Size }

pub fn of_waiting(message: Run, screen: Screen) -> Waiting {
  var supply = Supply { rest: screen.rows }
  _ = supply.give(wrapped_rows([message], screen))
  has_heading = supply.give(heading_rows) == heading_rows
  Waiting { has_heading, key_rows: supply.rest }
}

pub data Board { lanes: Padding, has_sentence: Bool, has_forms: Bool, key_rows: Size }

// Rows that the keys don't need go to the notice, if it has had none, and then to the rest of the
// sentence. That's last because the lanes say the same.
pub fn of_board(notice: Notice, line: Run, screen: Screen, rows_below: Size) -> Board {
  var supply = Supply { rest: rows_below }
  if is_only_reply(notice) { _ = supply.give(wrapped_rows([line], screen)) }
  first_key_row = supply.give(1)
  has_sentence = supply.give_row()
  Board {
    has_sentence,
    key_rows: first_key_row + supply.rest,
    lanes: if screen.is_roomy { :full } else { :tight },
    has_forms: screen.is_roomy,
  }
}

// Whether the key that brought this notice would seem to do nothing without it.
fn is_only_reply(notice: Notice) -> Bool { notice is :hint(_) | :refused(_) | :nothing_to_undo }

// A form's title runs on into the roots if both fit. If not, it has the rows that the roots leave.
pub type Title = run_on | above(rows: Size)

pub data Ending { lanes: Padding, title: Title, has_account: Bool, key_rows: Size }

// Rows that the keys don't need go to the rest of the account.
pub fn of_ending(title: Run, roots: Run, screen: Screen, rows_below: Size) -> Ending {
  var supply = Supply { rest: rows_below }
  answer_rows = wrapped_rows([title, roots], screen)
  if answer_rows > supply.rest {
    _ = supply.give(wrapped_rows([roots], screen))
    return Ending { title: :above(supply.rest), has_account: false, key_rows: 0, lanes: :tight }
  }

  _ = supply.give(answer_rows)
  has_account = supply.give_row()
  first_key_row = supply.give(1)

  // Only lanes that are side by side have a blank row, and there the keys need just their first.
  has_blank_row = supply.rest > 0
  Ending {
    title: :run_on,
    has_account,
    key_rows: first_key_row + supply.rest,
    lanes: if has_blank_row { :slight } else { :tight },
  }
}

// How many rows a paragraph takes.
fn wrapped_rows(runs: [Run], screen: Screen) -> Size {
  tui.wrap(runs, max(screen.page_columns, 1)).size
}
