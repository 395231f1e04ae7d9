// What each key does, and the rows that list them. The view runs again after every key, so the
// state changes only inside these handlers.
import extra/term_ui as ui
import extra/tui { Run }
import ./app { App }
import ./styles { bold, faint }

// These work on every page.
pub fn handle_anywhere(edit app: App) {
  if not app.is_reading_help and is_letter('n') { app.next_puzzle() }
  if not app.is_reading_help and is_letter('p') { app.previous_puzzle() }
  if ui.is_pressed(:char('?')) { app.is_reading_help = not app.is_reading_help }
  if is_letter('q') { ui.quit() }
}

pub fn handle_help(edit app: App) {
  if ui.is_pressed(:escape) { app.is_reading_help = false }
}

pub fn handle_board(edit app: App) {
  if ui.is_pressed(:up) { app.move_cursor(-1) }
  if ui.is_pressed(:down) { app.move_cursor(1) }
  if ui.is_pressed(:left) { app.cross_to(:left) }
  if ui.is_pressed(:right) { app.cross_to(:right) }
  if is_letter('r') { app.act(:restore) }
  if is_letter('b') { app.act(:balance) }
  if is_letter('s') { app.act(:scale) }
  if is_letter('h') { app.hint() }
}

pub fn handle_undo(edit app: App) {
  if is_letter('u') { app.undo() }
}

// Works with Caps Lock on, too.
fn is_letter(letter: Char) -> Bool {
  ui.is_pressed(:char(letter)) or ui.is_pressed(:char(letter.upper_ascii()))
}

pub fn list_for_help() { list([("↑↓", "scroll"), ("?", "back"), ("q", "quit")]) }

pub fn list_for_waiting() {
  list([("n", "next"), ("p", "previous"), ("?", "help"), ("q", "quit")])
}

pub fn list_for_board() {
  list([("←↑↓→", "point"), ("r", "restore"), ("b", "balance"), ("s", "scale"), ("u", "undo")])
  list([("h", "hint"), ("n", "next"), ("p", "previous"), ("?", "help"), ("q", "quit")])
}

pub fn list_for_ending() {
  list([
    ("↑↓", "scroll"),
    ("n", "next"),
    ("p", "previous"),
    ("u", "undo"),
    ("?", "help"),
    ("q", "quit"),
  ])
}

fn list(meanings: [(Str, Str)]) {
  var runs = List<Run>()
  for (key, meaning) in meanings {
    if not runs.is_empty() { runs.push(Run { text: "  " }) }
    runs.push(Run { text: key, style: bold })
    runs.push(Run { text: " {meaning}", style: faint })
  }

  ui.styled_text(runs)
}
