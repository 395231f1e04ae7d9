import ./fraction { Fraction }
import ./moves { Action }
import ./notation { parse, write }

fn Attempt.act(edit self, action: Action, at: Size) {
  @play(Move { action, place: @current().all_places()[at] })
}

test "al-Khwarizmi's problem of dividing ten" {
  var work = Attempt(parse("100 - 20x + 2xx = 58"))
  work.act(:restore, 1)
  work.act(:scale, 1)
  expect write(work.current()) == "50 + xx = 29 + 10x" and work.finish() is none
  work.act(:balance, 0)
  end = work.finish() else panic("it isn't finished")
  expect end.standard.form == :squares_and_numbers_equal_roots
  expect end.solution.roots == [Fraction(3, 1), Fraction(7, 1)]
}

test "a refused move isn't a step" {
  var work = Attempt(parse("10x - xx = 21"))
  expect work.act(:balance, 0) fails :no_like_term
  expect work.steps.is_empty()
}

test "undo goes back a step at a time, even from the finish" {
  var work = Attempt(parse("2xx - 8 = 10"))
  work.act(:restore, 1)
  work.act(:scale, 0)
  expect work.finish() is not none
  expect work.undo() and write(work.current()) == "2xx = 18" and work.finish() is none
  expect work.undo() and work.current() == work.start
  expect not work.undo()
}
