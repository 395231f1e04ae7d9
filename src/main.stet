// restore-and-balance
//
// Runs the game on the terminal until the player quits.
import cli
import io
import screen_io { ScreenIo }
import terminal
import extra/term_ui as ui
import ./app { App }
import ./fraction { Positive }
import ./lesson { Lesson, Rejection }
import ./view

// A puzzle of carrying terms between the two sides of an equation, until it takes one of the six
// forms of early Arabic algebra.
data Options {
  seed: Int?,            // the same seed gives everyone the same puzzles
  lesson: cli.File?,     // play a teacher's problems, which are one to a line in this file
  puzzle: Positive = 1,  // the puzzle to begin with
}

Options is cli.Cli {
  seed as "--seed N", lesson as "--lesson FILE", puzzle as "--puzzle N"
}

// A seed that the game chooses is short enough to read out to a class.
const chosen_seeds = 10_000

// How long the program has to finish after a signal such as SIGTERM.
const time_to_stop = 5s

// Takes over the terminal, runs the view until it ends, and then puts the terminal back.
fn run_on_screen(edit app: App) -> ui.Ending {
  (ending, received) = terminal.full_screen(time_to_stop, screen => with ScreenIo = screen.io() {
    ui.run(
      edit app,
      ui.Options { uses_mouse: false },
      (edit draft, edit provider) => with ui.View = edit provider { view.show(edit draft) },
    )
  })

  // If a signal stopped the program, it exits by that signal once main has returned.
  if received is some(signal) { Signals.exit_with_signal(signal) }
  ending
}

// Says why on standard error, and returns none, if the lesson can't be played.
fn open_lesson(file: cli.File, options: Options) -> App? {
  if options.seed is not none {
    Log.line("restore-and-balance: --seed can't be used with --lesson, which has its own problems")
    return none
  }

  taught = Lesson(io.read_text(file.path())) catch e {
    match e {
      io.Error(reason) => Log.line("restore-and-balance: can't read the lesson: {reason}")
      Rejection(:no_problems) => Log.line("restore-and-balance: the lesson has no problems")
      Rejection(:bad_lines(messages)) => io.print_error(messages.join("\n"))
    }

    return none
  }

  last = taught.problems.size
  if options.puzzle > last {
    Log.line(
      "restore-and-balance: there's no puzzle {options.puzzle}, as the lesson's last is {last}"
    )
    return none
  }

  App.starting(:taught(Frozen.of(taught)), options.puzzle)
}

fn main() -> u8 {
  options = cli.read<Options>("restore-and-balance") catch e { return cli.report(e) }
  var app = match options.lesson {
    some(file) => open_lesson(file, options) else return 1
    none => App(options.seed else Random.below(chosen_seeds), options.puzzle)
  }

  ending = run_on_screen(edit app) catch e {
    return io.report(1, "restore-and-balance: can't use the terminal: {e}")
  }

  match ending {
    :quit => 0
    :interrupted => 130  // as a shell reports Ctrl-C
  }
}
