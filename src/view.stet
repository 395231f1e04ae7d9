// Chooses the page that the screen shows, and draws it.
import extra/term_ui as ui
import extra/tui { Run, Style }
import ./account
import ./app { App }
import ./attempt { Finish }
import ./forms { Form }
import ./guide
import ./keys
import ./lanes
import ./measures { Screen }
import ./notices
import ./styles { bold, faint }
import ./words

// Three piles and three shortfalls, so that the lanes keep their size as terms move.
const lane_rows = 6

// A puzzle is shown only if it has this many rows for what's said under the lanes.
const min_rows_below = 2

const heading_rows = 1

pub fn show(edit app: App) {
  ui.with_size((columns, rows) => {
    screen = Screen(columns, rows)
    rows_below = rows - heading_rows - lanes.height(app.work.current(), screen)
    ui.column(
      height: :fill,
      gap: if screen.is_roomy { 1 } else { 0 },
      padding: (measures.margin_columns, 0),
      () => {
        if app.is_reading_help {
          help_page(edit app)
        } else if rows_below < min_rows_below {
          waiting_page(app, screen)
        } else {
          puzzle_page(edit app, screen, rows_below)
        }
      },
    )
  })

  keys.handle_anywhere(edit app)
}

fn help_page(edit app: App) {
  heading(app)
  guide.show_help()
  keys.list_for_help()
  keys.handle_help(edit app)
}

// It stands in for a puzzle that has no room, and takes none of that puzzle's keys.
fn waiting_page(app: App, screen: Screen) {
  message = [Run { text: "Make the window taller.", style: bold }]
  spare_rows = screen.rows - wrapped_rows(message, screen)
  if spare_rows >= heading_rows { heading(app) }
  ui.styled_text(message)
  cut_to(spare_rows - heading_rows, () => keys.list_for_waiting())
  if app.work.finish() is not none { account.hide(app.number) }
}

// How many rows a paragraph takes.
fn wrapped_rows(runs: [Run], screen: Screen) -> Size {
  tui.wrap(runs, max(screen.page_columns, 1)).size
}

// What needs more rows than this ends in an ellipsis, or is left out if there are none.
fn cut_to(rows: Int, children: fn()) {
  if rows > 0 { ui.column(height: :at_most(rows), children) }
}

fn puzzle_page(edit app: App, screen: Screen, rows_below: Size) {
  heading(app)
  if app.work.finish() is some(end) {
    ending(app, end, screen, rows_below)
  } else {
    board(edit app, screen, rows_below)
  }

  keys.handle_undo(edit app)
}

fn heading(app: App) {
  (total, origin) = match app.course {
    :seeded(seed) => ("", "   seed {seed}")
    :taught(_) => (" of {app.course.last_number()}", "")
  }

  ui.styled_text(
    [
      Run { text: "Restore and Balance", style: bold },
      Run { text: "   Puzzle {app.number}{total}" },
      Run { text: "   {app.reached.size} of {Form.all.size} forms reached" },
      Run { text: origin, style: faint },
    ],
    wraps: false,
  )
}

// The answer stays in sight, and the account below it scrolls. On a short screen the rows go to the
// roots, the form's title, a row of the account and the keys, in that order.
fn ending(app: App, end: Finish, screen: Screen, rows_below: Size) {
  (title, roots) = account.answer(end)
  spare_rows = rows_below - wrapped_rows([title, roots], screen)
  ui.column(() => {
    // Lanes of one term each have a blank row, once the account and the keys have one too.
    lanes.show(app.work, none, screen, if spare_rows > 2 { 2 } else { 0 })
    if spare_rows >= 0 {
      ui.styled_text([title, roots])
    } else {
      cut_to(rows_below - wrapped_rows([roots], screen), () => ui.styled_text([title]))
      ui.styled_text([roots])
    }
  })

  if spare_rows > 0 {
    account.show(app.number, app.course.story(app.number), app.work, end)
  } else {
    account.hide(app.number)
  }

  cut_to(spare_rows - 1, () => keys.list_for_ending())
}

fn board(edit app: App, screen: Screen, rows_below: Size) {
  lanes.show(app.work, app.cursor, screen, if screen.is_roomy { lane_rows } else { 0 })

  // A hint or a refusal has its rows first, or the key that asked for it would seem to do nothing.
  notice = [notices.line(app)]
  comes_first = app.notice.is_about_the_cursor() or app.notice is :nothing_to_undo
  spare_rows = rows_below - if comes_first { wrapped_rows(notice, screen) } else { 0 }
  has_sentence = spare_rows > 1  // A single row goes to the keys.

  // The longest sentence needs every row down to the notice, so there's no gap between them. On a
  // smaller screen it's the first thing to be cut short, since the lanes say the same.
  ui.column(height: :fill, () => {
    if has_sentence {
      sentence = words.sentence(words.of_equation(app.work.current()))
      ui.column(height: :fill, () => ui.text(sentence, style: Style { italic: true }))
    }

    ui.styled_text(notice)
  })

  if screen.is_roomy { guide.show_forms(app.reached) }
  cut_to(spare_rows - Int(has_sentence), () => keys.list_for_board())
  keys.handle_board(edit app)
}
