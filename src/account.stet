// The page that ends a puzzle: its solution, and the player's own steps in words.
import extra/term_ui as ui
import extra/tui { Run, Style }
import ./attempt { Attempt, Finish }
import ./moves
import ./styles { bold }
import ./writer

// Each entry is indented this far, to leave room for a step's number.
const mark_columns = 4

// The form's title, and the roots.
pub fn answer(end: Finish) -> (Run, Run) {
  form = end.standard.form
  (
    Run { text: "Form {form.number()}: {form.title}. ", style: bold },
    Run { text: writer.of_roots(end.solution), style: Style { color: :green, bold: true } },
  )
}

pub fn show(number: Int, story: Str?, work: Attempt, end: Finish) {
  ui.scroll(scroll_name(number), () => {
    ui.text("Your steps ({score(work)})", style: bold)
    if story is some(told) { entry("", told) }
    entry("", "At the start, {writer.of_equation(work.start)}.")
    for at, step in work.steps {
      entry("{at + 1}.", "{writer.of_deed(step.deed)} Then {writer.of_equation(step.after)}.")
    }

    ui.label("")
    ui.text("The solution, by al-Khwarizmi's recipe", style: bold)
    for line in writer.of_working(end.standard, end.solution) { entry("", line) }
  })
}

// Keeps the account's place while it has no rows. A scroll that isn't drawn at all loses it.
pub fn hide(number: Int) {
  ui.intercept_keys(event => event is :key(:page_up | :page_down, _))
  ui.scroll(scroll_name(number), takes_focus: false, height: :fixed(0), () => {})
}

// A scroll's position goes by its name, so one puzzle's doesn't pass to the next.
fn scroll_name(number: Int) -> Text { "account {number}" }

fn score(work: Attempt) -> Text {
  (made, fewest) = (work.steps.size, moves.fewest(work.start))
  count = made.with_noun("move", "moves")
  if made == fewest { "{count}, the fewest possible" } else { "{count}, but {fewest} would do" }
}

fn entry(mark: Str, text: Str) {
  ui.row(() => {
    ui.label(mark, width: :fixed(mark_columns))
    ui.text(text, width: :fill)
  })
}
