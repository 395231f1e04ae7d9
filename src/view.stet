// Chooses the page that the screen shows, and draws it in the rows that layout.stet gives out.
import extra/term_ui as ui
import extra/tui { Run, Style }
import ./account
import ./app { App }
import ./attempt { Finish }
import ./forms { Form }
import ./guide
import ./keys
import ./lanes
import ./layout
import ./measures { Screen }
import ./notices
import ./styles { bold, faint }
import ./writer

pub fn show(edit app: App) {
  ui.with_size((columns, rows) => {
    screen = Screen(columns, rows)
    gap = if screen.is_roomy { 1 } else { 0 }
    ui.column(height: :fill, gap: gap, padding: (measures.margin_columns, 0), () => {
      if app.is_reading_help {
        help_page(edit app)
      } else if layout.rows_below_lanes(app.work.current(), screen) is some(rows_below) {
        puzzle_page(edit app, screen, rows_below)
      } else {
        waiting_page(app, screen)
      }
    })
  })

  keys.handle_anywhere(edit app)
}

fn help_page(edit app: App) {
  heading(app)
  guide.show_help()
  keys.list_for_help()
  keys.handle_help(edit app)
}

// It stands in for a puzzle that has no room, and takes none of that puzzle's keys.
fn waiting_page(app: App, screen: Screen) {
  message = Run { text: "Make the window taller.", style: bold }
  plan = layout.of_waiting(message, screen)
  if plan.has_heading { heading(app) }
  ui.styled_text([message])
  cut_to(plan.key_rows, () => keys.list_for_waiting())
  if app.work.finish() is not none { account.hide(app.number) }
}

fn puzzle_page(edit app: App, screen: Screen, rows_below: Size) {
  heading(app)
  if app.work.finish() is some(end) {
    ending(app, end, screen, rows_below)
  } else {
    board(app, screen, rows_below)
    keys.handle_board(edit app)
  }

  keys.handle_undo(edit app)
}

fn board(app: App, screen: Screen, rows_below: Size) {
  line = notices.line(app)
  plan = layout.of_board(app.notice, line, screen, rows_below)
  lanes.show(app.work, app.cursor, screen, plan.lanes)

  // The longest sentence needs every row down to the notice, so there's no gap between them.
  ui.column(height: :fill, () => {
    if plan.has_sentence {
      sentence = writer.sentence(writer.of_equation(app.work.current()))
      ui.column(height: :fill, () => ui.text(sentence, style: Style { italic: true }))
    }

    ui.styled_text([line])
  })

  if plan.has_forms { guide.show_forms(app.reached) }
  cut_to(plan.key_rows, () => keys.list_for_board())
}

// The answer stays in sight, and the account below it scrolls.
fn ending(app: App, end: Finish, screen: Screen, rows_below: Size) {
  (title, roots) = account.answer(end)
  plan = layout.of_ending(title, roots, screen, rows_below)
  ui.column(() => {
    lanes.show(app.work, none, screen, plan.lanes)
    match plan.title {
      :run_on => ui.styled_text([title, roots])
      :above(rows) => {
        cut_to(rows, () => ui.styled_text([title]))
        ui.styled_text([roots])
      }
    }
  })

  if plan.has_account {
    account.show(app.number, app.course.story(app.number), app.work, end)
  } else {
    account.hide(app.number)
  }

  cut_to(plan.key_rows, () => keys.list_for_ending())
}

fn heading(app: App) {
  (total, origin) = match app.course {
    :seeded(seed) => ("", "   seed {seed}")
    :taught(_) => (" of {app.course.last_number()}", "")
  }

  ui.styled_text(
    [
      Run { text: "Restore and Balance", style: bold },
      Run { text: "   Puzzle {app.number}{total}" },
      Run { text: "   {app.reached.size} of {Form.all.size} forms reached" },
      Run { text: origin, style: faint },
    ],
    wraps: false,
  )
}

// What needs more rows than this ends in an ellipsis, or is left out if there are none.
fn cut_to(rows: Size, children: fn()) {
  if rows > 0 { ui.column(height: :at_most(rows), children) }
}
