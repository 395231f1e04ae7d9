// Helpers for tests: the one way to play by the keys. A Session runs the view with no terminal.
import random
import extra/term_ui as ui
import extra/tui
import ./app { App, app_on }
import ./drafts { Draft }
import ./lesson { Lesson }
import ./notation { parse, write }
import ./view

pub const up = "\x1b[A"
pub const down = "\x1b[B"
pub const right = "\x1b[C"
pub const left = "\x1b[D"

// The keys of an unfinished puzzle, for the tests that generate them.
pub type Key = up | down | left | right | restore | balance | scale | undo | hint
pub type Keys = List<Key> where it.size <= 20

pub table typed(key: Key) -> Str {
  :up      => up
  :down    => down
  :left    => left
  :right   => right
  :restore => "r"
  :balance => "b"
  :scale   => "s"
  :undo    => "u"
  :hint    => "h"
}

const usual_size = (80, 24)

pub data Player { app: App, session: ui.Session }

pub fn Player.new(take app: App, size: (Int, Int) = usual_size) -> Player {
  Player { app, session: ui.Session.new(size) }
}

pub fn Player.seeded(seed: Int, number: Int, size: (Int, Int) = usual_size) -> Player {
  Player(App(seed, number), size)
}

// `text` is what a lesson's file holds.
pub fn Player.taught(text: Str, number: Int = 1, size: (Int, Int) = usual_size) -> Player {
  Player(App.starting(:taught(Frozen.of(Lesson(text))), number), size)
}

// `text` is an equation in modern notation, and each of its amounts is divided by `over`.
pub fn Player.given(text: Str, size: (Int, Int) = usual_size, over: Int = 1) -> Player {
  Player(app_on(parse(text, over)), size)
}

// The screen with its styles.
pub fn Player.frame(edit self) -> tui.Frame {
  @session.render((edit provider) => with ui.View = edit provider { view.show(edit @app) })
}

// Returns the screen after these keys.
pub fn Player.press(edit self, keys: Str) -> Text {
  @session.send_keys(keys)
  @frame().text()
}

// Returns the screen after a change of size and then these keys, with no frame between them.
pub fn Player.resize(edit self, size: (Int, Int), keys: Str = "") -> Text {
  @session.resize(size)
  @press(keys)
}

// Returns the last screen's words.
pub fn Player.follow_hints(edit self) -> Text {
  loop {
    screen = flowing(@press("h"))
    advice = screen.cut_text("Press ").1 else return screen
    _ = @press(advice[..1])
  }
}

pub fn screen_after(text: Str, keys: Str, over: Int = 1) -> Text {
  var player = Player.given(text, over: over)
  player.press(keys)
}

pub fn equation_after(text: Str, keys: Str) -> Text {
  var player = Player.given(text)
  _ = player.press(keys)
  write(player.app.work.current())
}

// The screen's words, however they're wrapped or scrolled.
pub fn flowing(screen: Str) -> Text { screen.replace("┃", "").words().list().join(" ") }

// The first problem that's drawn from this seed, is accepted and isn't finished already.
pub fn draw_problem(seed: Int, has_pair: Bool) -> (Draft, App) {
  var rng = random.new(seed)
  loop {
    draft = Draft(edit rng)
    if draft.rows().any(row => row.is_paired) != has_pair { continue }
    player = Player.taught(draft.line()) catch _ { continue }
    if player.app.work.finish() is none { return (draft, player.app) }
  }
}
