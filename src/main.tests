// These tests run the real main on a fake terminal. Time is simulated, so waiting takes no time.
import sockets { FakeSignals }
import system { FakeDisk, FakeEnv, FakeLog, FakeStdin, FakeStdout }
import unix { FakeStderr, FakeTerminal }
import extra/tui
import ./lesson { sample }
import ./player { flowing }
import ./reading { labels }

with Env = FakeEnv.new(),
  Fs, Disk, FileInfo, FileControl = FakeDisk.new(),
  Log = FakeLog.new(),
  Stderr = FakeStderr {},
  Signals = FakeSignals.new(),
  Stdin = FakeStdin { input: [], stays_open: true },
  Stdout, Console = FakeStdout.new(),
  Terminal = FakeTerminal.new()

test "q quits, and the terminal is put back" {
  // If the q were lost, the program would rightly keep running.
  run_as_written()
  Stdin.after(1s, "h")
  Stdin.after(2s, each("q", "Q"))
  expect main() == 0 and Terminal.mode is :normal
  expect Stdout.out.contains("Restore and Balance") and Stdout.out.contains("Hint:")
}

// What was on the screen just before the program left it.
fn last_screen() -> Text {
  var screen = tui.Pane.new(80, 24, 0)
  _ = screen.push(Stdout.out.cut_bytes("\x1b[?1049l").0)
  screen.frame(0).text()
}

test "the options choose the puzzle" {
  run_as_written()
  Env.arguments = ["--seed", "4821", "--puzzle", "19"]
  Stdin.after(1s, "q")
  expect main() == 0
  text = last_screen()
  expect text.contains("Puzzle 19 ") and text.contains("seed 4821")
  expect text.contains("▸8 1/2 roots") and text.contains("└ less 1/3 square")
}

test "with no seed, the game draws one of four digits at most, and shows it" {
  run_as_written()
  drawn = each(0, 4821, 9999)
  Random.below.answer_next(drawn)
  Stdin.after(1s, "q")
  expect main() == 0 and Random.below.calls[0].args.n == 10_000
  expect flowing(last_screen()).contains("seed {drawn} ")
}

test "a seed may be negative" {
  run_as_written()
  Env.arguments = ["--seed", "-5"]
  Stdin.after(1s, "q")
  expect main() == 0
  screen = last_screen()
  expect labels(screen) == [["9 roots", "└ less 19 dirhams", "1 square"], ["17 dirhams"]]
  expect screen.lines()[0].trim().ends_with("seed -5")
}

test "a negative seed's puzzle can be finished" {
  run_as_written()
  Env.arguments = ["--seed", "-5"]
  Stdin.after(1s, "hr")
  Stdin.after(2s, "q")
  expect main() == 0 and last_screen().contains("The root is three.")
}

test "a bad option gets one line on standard error and status 2, and nothing is played" {
  run_as_written()
  Env.arguments = each("--seed abc", "--lesson", "--level 3").words().map(word => "{word}")
  expect main() == 2 and Stdout.out.is_empty()
  expect Log.lines.size + Stderr.bytes.count(byte => byte == '\n') == 1
}

test "there's no puzzle 0" {
  run_as_written()
  Env.arguments = ["--puzzle", "0"]
  expect main() == 2 and Terminal.mode is :normal
}

test "Ctrl-C isn't a success" {
  run_as_written()
  Stdin.after(1s, "\x03")
  expect main() == 130
}

test "the terminal is put back after SIGTERM" {
  run_as_written()  // If the signal were lost, the program would rightly keep running.
  Signals.after(1s, :term)
  _ = main()
  expect Terminal.mode is :normal and Signals.exit_signal == :term
}

test "with no terminal, the game says that it can't use one" {
  Terminal.attached = false
  expect main() == 1 and Log.lines.any(line => line.contains("can't use the terminal"))
}

fn set_lesson(contents: [u8], more: Str = "") {
  Fs.files["lesson.txt"] = copy contents
  Env.arguments = "--lesson lesson.txt {more}".words().map(word => "{word}")
}

test "a lesson is played from the chosen problem, with no seed" {
  run_as_written()
  number = each(1, 5, 6)
  set_lesson(sample, if number == 1 { "" } else { "--puzzle {number}" })
  Stdin.after(1s, "q")
  expect main() == 0 and Log.lines.is_empty() and Stderr.bytes.is_empty()
  text = last_screen()
  expect text.contains("Puzzle {number} of 6 ") and not text.contains("seed")
  expect text.contains("▸┌ 100 dirhams") == (number == 5)
}

test "a lesson with bad lines isn't played, and standard error has just a line for each" {
  run_as_written()
  set_lesson("1 square = 2 dirhams\n2 roots = 6 dirhams\n3 dirhams = 4 dirhams\n", "--puzzle 2")
  expect main() == 1 and Stdout.out.is_empty() and Log.lines.is_empty()
  expect Stderr.bytes.utf8() == "line 1: its root isn't a fraction\nline 3: has no positive root\n"
}

test "a story with an equals sign is refused, and says why" {
  run_as_written()
  lines = """
    2 roots = 8 dirhams  # answer: 1 root = 4 dirhams
    2 roots = 8 dirhamsSecond: 3 roots = 9 dirhams
    Page 8: his first example: 1 square and 10 roots = 39 dirhams
    We'd write 2x = 6: 2 roots = 6 dirhams
    """
  set_lesson(lines)
  Stdin.after(1s, "q")
  expect main() == 1 and Stdout.out.is_empty() and Log.lines.is_empty()
  reason = "can't be read: a story, which is all that comes before the last colon, can't have \"=\""
  expect Stderr.bytes.utf8() == "line 1: {reason}\nline 2: {reason}\nline 4: {reason}\n"
}

const indented_comments = "  # old: 2 roots = 6 dirhams\n\t# a note\n"

test "a comment may be indented, and # is ordinary text in a story" {
  run_as_written()
  set_lesson("{indented_comments}Problem #3: 3 roots = 9 dirhams\n")
  Stdin.after(1s, "q")
  expect main() == 0
  screen = last_screen()
  expect ["Puzzle 1 of 1 ", "▸3 roots", " 9 dirhams"].all(text => screen.contains(text))
  expect screen.lines().any(line => line.trim() == "Problem #3")
}

fn is_refused_with(message: Str) -> Bool {
  main() == 1 and Stdout.out.is_empty() and Log.lines is [only] and only.contains(message)
}

test "a lesson can't have a seed, or a puzzle past its last" {
  run_as_written()
  (more, message) =
    each(("--puzzle 7", "there's no puzzle 7"), ("--seed 1", "--seed can't be used"))
  set_lesson(sample, more)
  expect is_refused_with(message)
}

test "a lesson that's missing, isn't UTF-8 or has no problems gets a plain message" {
  run_as_written()
  Env.arguments = ["--lesson", "lesson.txt"]
  expect is_refused_with("can't read the lesson")
  Log.lines.clear()
  set_lesson(concat(["Caf", [u8(0xe9)], ": 2 roots = 6 dirhams"]))
  expect is_refused_with("can't read the lesson")
  Log.lines.clear()
  set_lesson("# Just a comment\n")
  expect is_refused_with("the lesson has no problems")
}

test "a lesson of indented comments has no problems" {
  run_as_written()
  set_lesson(indented_comments)
  expect is_refused_with("the lesson has no problems")
}
