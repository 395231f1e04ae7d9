// The state of the interface, and what the player can do to it. It knows nothing about the screen.
import ./attempt { Attempt }
import ./course { Course }
import ./equation { Place, Side }
import ./forms { Form }
import ./fraction { Positive }
import ./moves { Action, Deed, Move, Refusal }

// What the game has to say, under the lanes.
pub type Notice = opening | did(Deed) | refused(Refusal) | hint(Action) | undid | nothing_to_undo

pub fn Notice.is_about_the_cursor(self) -> Bool { self is :refused(_) | :hint(_) }

// A puzzle as the player left it.
data Progress { work: Attempt, cursor: Place }

// The cursor is always on a term of the current equation.
pub type App {
  pub readonly course: Course,
  pub readonly number: Positive,
  pub readonly work: Attempt,
  pub readonly cursor: Place = Place { side: :left, pile: 0 },
  pub readonly notice: Notice = :opening,
  pub readonly reached: Set<Form> = Set(),  // the forms of the puzzles that have been finished
  pub is_reading_help: Bool = false,

  // The other puzzles that have been visited. They're frozen, since each key copies the App.
  set_aside: Map<Positive, Frozen<Progress>> = Map(),
}
  claim @number <= @course.last_number()
  // A hint or a refusal is true of the term that's pointed at, for as long as it's shown.
  claim match @notice {
    :hint(action) => moves.is_first_allowed(@work.current(), Move { action, place: @cursor })
    :refused(reason) => any action: Action {
      moves.refusal(@work.current(), Move { action, place: @cursor }) == reason
    }
    else => true
  }
  // The player is told to scale only when something can be scaled.
  claim if @notice is :hint(:scale) | :refused(:not_the_leading_kind) {
    moves.allows_scaling(@work.current())
  }
  claim if @notice is :refused(:nothing_to_scale) { not moves.allows_scaling(@work.current()) }

pub fn App.new(seed: Int, number: Positive) -> App {
  claim result.is_at_start_of(:seeded(seed), number) and result.set_aside.is_empty()

  App.starting(:seeded(seed), number)
}

pub fn App.starting(course: Course, number: Positive) -> App {
  require number <= course.last_number()
  claim result.is_at_start_of(course, number) and result.set_aside.is_empty()
  claim result.has_marked(Set())

  var app = App { course, number, work: Attempt(course.start(number)) }
  app.mark_form()
  app
}

pub fn App.next_puzzle(edit self) {
  claim if old @number < (old @course).last_number() {
    @has_turned_to(old @number + 1, old self)
  } else {
    identical(self, old self)
  }

  if @number < @course.last_number() { @open(@number + 1) }
}

pub fn App.previous_puzzle(edit self) {
  claim if old @number > 1 {
    @has_turned_to(old @number - 1, old self)
  } else {
    identical(self, old self)
  }

  if @number > 1 { @open(@number - 1) }
}

fn App.open(edit self, number: Positive) {
  require number <= @course.last_number()
  claim @has_turned_to(number, old self) and @has_marked(old @reached)

  @set_aside[@number] = Frozen.of(Progress { work: @work, cursor: @cursor })
  opened = match @set_aside.swap_remove(number) {
    some(left) => App { course: @course, number, work: left.work, cursor: left.cursor }
    none => App.starting(@course, number)
  }

  self = App { ..opened, reached: @reached, set_aside: @set_aside }
  @mark_form()
}

// A move may finish a puzzle, and a teacher's may be finished as it opens.
fn App.mark_form(edit self) {
  if @work.finish() is some(end) { _ = @reached.add(end.standard.form) }
}

pub fn App.act(edit self, action: Action) {
  claim @is_same_puzzle(old self)

  // The move at the cursor is added to the steps, or else it's refused and they stay as they were.
  claim match moves.refusal((old @work).current(), Move { action, place: old @cursor }) {
    some(reason) => @work == old @work and @notice == :refused(reason)
    none => @work.steps is [.., step]
      and @work.steps == (old @work).steps + [step]
      and moves.carries_out((old @work).current(), Move { action, place: old @cursor }, step)
      and @notice == :did(step.deed)
  }

  row = @cursor_row()
  @work.play(Move { action, place: @cursor }) catch refusal {
    @notice = :refused(refusal)
    return
  }

  @notice = :did(@work.steps[@work.steps.size - 1].deed)
  @mark_form()
  @point_at(@cursor.side, row)
}

pub fn App.undo(edit self) {
  claim @is_same_puzzle(old self)
  claim @work.steps == (old @work).steps[..max((old @work).steps.size - 1, 0)]

  row = @cursor_row()
  @notice = if @work.undo() { :undid } else { :nothing_to_undo }
  @point_at(@cursor.side, row)
}

// Points at the term to move next, and leaves the move to the player.
pub fn App.hint(edit self) {
  claim @is_same_puzzle(old self) and @work == old @work
  claim moves.is_stuck(@work.current())
    or (@notice is :hint(action)
      and moves.is_first_allowed(@work.current(), Move { action, place: @cursor }))

  move = moves.suggest(@work.current()) else return
  @cursor = move.place
  @notice = :hint(move.action)
}

pub fn App.move_cursor(edit self, rows: Int) {
  claim @is_same_puzzle(old self) and @work == old @work

  @point_at(@cursor.side, @cursor_row() + rows)
}

pub fn App.cross_to(edit self, side: Side) {
  claim @is_same_puzzle(old self) and @work == old @work

  @point_at(side, @cursor_row())
}

fn App.cursor_row(self) -> Size {
  @work.current().places(@cursor.side).find(@cursor) else panic("the cursor is on a term")
}

// The cursor stops at the ends of a lane. No lane is ever empty, since each is worth as much as the
// other, and that's more than nothing.
fn App.point_at(edit self, side: Side, row: Int) {
  places = @work.current().places(side)
  place = places[row.clamp(0, places.size - 1)]
  if place != @cursor and @notice.is_about_the_cursor() { @notice = :opening }
  @cursor = place
}

// Which puzzle the player is on, for the claims.

pub spec fn App.is_at_start_of(self, course: Course, number: Positive) -> Bool {
  @course == course
    and @number == number
    and course.begins_with(number, @work.start)
    and @work.steps.is_empty()
}

// Just those forms are marked, and the one that this puzzle is in, if it's finished.
spec fn App.has_marked(self, before: Set<Form>) -> Bool {
  every form: Form {
    @reached.has(form) == (before.has(form) or forms.is_in_form(@work.current(), form))
  }
}

// It's the same puzzle, and no other has been touched.
pub spec fn App.is_same_puzzle(self, before: App) -> Bool {
  @course == before.course
    and @number == before.number
    and @work.start == before.work.start
    and identical(@set_aside, before.set_aside)
}

// That puzzle is open as it was left, or else at its start, and every other is kept as it was.
pub spec fn App.has_turned_to(self, number: Positive, before: App) -> Bool {
  @course == before.course
    and @number == number
    and @notice == :opening
    and (before.progress(number) is not none or @is_at_start_of(before.course, number))
    and every other: Positive {
      @progress(other) == before.progress(other)
        or (other == number and before.progress(other) is none)
    }
}

// It's none for a puzzle that hasn't been visited.
spec fn App.progress(self, number: Positive) -> Progress? {
  if number == @number { return Progress { work: @work, cursor: @cursor } }
  (try @set_aside.get(number)).value
}
