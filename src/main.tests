// These tests run the real main on a fake terminal. Time is simulated, so waiting takes no time.
import sockets { FakeSignals }
import system { FakeEnv, FakeLog, FakeStdin, FakeStdout }
import unix { FakeTerminal }
import extra/tui

with Env = FakeEnv.new(),
  Log = FakeLog.new(),
  Signals = FakeSignals.new(),
  Stdin = FakeStdin { input: [], stays_open: true },
  Stdout, Console = FakeStdout.new(),
  Terminal = FakeTerminal.new()

test "q quits, and the terminal is put back" {
  // If the q were lost, the program would rightly keep running.
  run_as_written()
  Stdin.after(1s, "h")
  Stdin.after(2s, each("q", "Q"))
  expect main() == 0 and Terminal.mode is :normal
  expect Stdout.out.contains("Restore and Balance") and Stdout.out.contains("Hint:")
}

// What was on the screen just before the program left it.
fn last_screen() -> Text {
  var screen = tui.Pane.new(80, 24, 0)
  _ = screen.push(Stdout.out.cut_bytes("\x1b[?1049l").0)
  screen.frame(0).text()
}

test "the options choose the puzzle" {
  run_as_written()
  Env.arguments = ["--seed", "4821", "--puzzle", "19"]
  Stdin.after(1s, "q")
  expect main() == 0
  text = last_screen()
  expect text.contains("Puzzle 19 ") and text.contains("seed 4821")
  expect text.contains("▸8 1/2 roots") and text.contains("└ less 1/3 square")
}

test "with no seed, the game draws one of four digits at most, and shows it" {
  run_as_written()
  drawn = each(0, 4821, 9999)
  Random.below.answer_next(drawn)
  Stdin.after(1s, "q")
  expect main() == 0 and Random.below.calls[0].args.n == 10_000
  expect last_screen().words().list().join(" ").contains("seed {drawn} ")
}

test "there's no puzzle 0" {
  run_as_written()
  Env.arguments = ["--puzzle", "0"]
  expect main() == 2 and Terminal.mode is :normal
}

test "Ctrl-C isn't a success" {
  run_as_written()
  Stdin.after(1s, "\x03")
  expect main() == 130
}

test "the terminal is put back after SIGTERM" {
  run_as_written()  // If the signal were lost, the program would rightly keep running.
  Signals.after(1s, :term)
  _ = main()
  expect Terminal.mode is :normal and Signals.exit_signal == :term
}

test "it says so if there's no terminal" {
  Terminal.attached = false
  expect main() == 1 and Log.lines.any(line => line.contains("can't use the terminal"))
}
