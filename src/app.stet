// The state of the interface, and what the player can do to it. It knows nothing about the screen.
import ./attempt { Attempt }
import ./equation { Place, Side }
import ./forms { Form }
import ./fraction { Positive }
import ./moves { Action, Deed, Move, Refusal }
import ./puzzles

// What the game has to say about the last key.
pub type Notice = opening | did(Deed) | refused(Refusal) | hint(Action) | undid | nothing_to_undo

// The cursor is always on a term of the current equation.
pub data App {
  seed: Int,
  number: Positive,
  work: Attempt,
  cursor: Place = Place { side: :left, pile: 0 },
  notice: Notice = :opening,
  reached: Set<Form> = Set(),  // the forms of the puzzles that have been finished
  is_reading_help: Bool = false,
}

pub fn App.new(seed: Int, number: Positive) -> App {
  App { seed, number, work: Attempt(puzzles.build(seed, number).start) }
}

pub fn App.next_puzzle(edit self) {
  if @number < Int.max_value() { @open(@number + 1) }
}

pub fn App.previous_puzzle(edit self) {
  if @number > 1 { @open(@number - 1) }
}

fn App.open(edit self, number: Positive) { self = App { ..App(@seed, number), reached: @reached } }

pub fn App.act(edit self, action: Action) {
  row = @cursor_row()
  @work.play(Move { action, place: @cursor }) catch refusal {
    @notice = :refused(refusal)
    return
  }

  @notice = :did(@work.steps[@work.steps.size - 1].deed)
  if @work.finish() is some(end) { _ = @reached.add(end.standard.form) }
  @point_at(@cursor.side, row)
}

pub fn App.undo(edit self) {
  row = @cursor_row()
  @notice = if @work.undo() { :undid } else { :nothing_to_undo }
  @point_at(@cursor.side, row)
}

// Points at the term to move next, and leaves the move to the player.
pub fn App.hint(edit self) {
  move = moves.suggest(@work.current()) else return
  @cursor = move.place
  @notice = :hint(move.action)
}

pub fn App.move_cursor(edit self, rows: Int) { @point_at(@cursor.side, @cursor_row() + rows) }

pub fn App.cross_to(edit self, side: Side) { @point_at(side, @cursor_row()) }

fn App.cursor_row(self) -> Size {
  @work.current().places(@cursor.side).find(@cursor) else panic("the cursor is on a term")
}

// The cursor stops at the ends of a lane. No lane is ever empty, since each is worth as much as the
// other, and that's more than nothing.
fn App.point_at(edit self, side: Side, row: Int) {
  places = @work.current().places(side)
  @cursor = places[row.clamp(0, places.size - 1)]
}
