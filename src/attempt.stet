// A player's work on one puzzle: the steps so far, undo, and the finish.
import ./equation { Equation, Worth }
import ./forms { Standard }
import ./fraction { Fraction }
import ./moves { Move, Refusal, Step }
import ./solution { Solution }

pub type Attempt { pub readonly start: Equation, pub readonly steps: List<Step> = [] }
  // After any moves and undos, each equation has the same solutions as the puzzle.
  claim every step in @steps {
    every worth: Worth { step.after.tilt(worth) == @start.tilt(worth) }
  }
  // At the puzzle's roots, no amount is ever outweighed by its shortfalls.
  claim every step in @steps {
    every worth: Worth {
      if @start.is_solved_at(worth) { step.after.is_positive(worth) }
    }
  }
  // The start is sound, as `new` requires, and so is every equation after it.
  claim @start.is_sound() and every step in @steps { step.after.is_sound() }
  // The steps join up from the start, and each deed is what led from the equation before it.
  claim every at, step in @steps {
    any move: Move {
      moves.carries_out(if at == 0 { @start } else { @steps[at - 1].after }, move, step)
    }
  }

pub data Finish { standard: Standard, solution: Solution }

pub fn Attempt.new(start: Equation) -> Attempt {
  proved require start.is_sound()
  claim result.start == start and result.steps.is_empty()

  Attempt { start }
}

pub fn Attempt.current(self) -> read Equation {
  claim result == (@steps.last()?.after else @start)
  claim result.is_sound()

  if @steps.is_empty() { @start } else { @steps[@steps.size - 1].after }
}

// Fails with a Refusal.
pub fn Attempt.play(edit self, move: Move) {
  require @current().has_place(move.place)
  claim @start == old @start
  claim fails == (moves.refusal((old self).current(), move) is not none)
  claim if fails Refusal(reason) { moves.refusal((old self).current(), move) == reason }
  claim if fails { @steps == old @steps }
  claim if succeeds {
    @steps == old @steps + [moves.make((old self).current(), move)]
  }

  @steps.push(moves.make(@current(), move))
}

// Returns false if there's no step to take back.
pub fn Attempt.undo(edit self) -> Bool {
  claim @start == old @start
  claim result == ((old @steps).size > 0)
  claim @steps == (old @steps)[..max((old @steps).size - 1, 0)]

  @steps.pop() is not none
}

// Returns none until the equation is in a standard form.
pub fn Attempt.finish(self) -> Finish? {
  claim (result is none) == (forms.recognize(@current()) is none)

  // The roots are those of the equation that the player began with, and the working is right.
  claim if result is some(end) {
    solution.is_right(end.standard, end.solution) and every worth: Worth {
      end.standard.is_level(worth.square, worth.root, worth.number) == (@start.tilt(worth) == 0)
    }
  }

  claim if result is some(end) { @start.has_roots(end.solution.roots) }

  standard = try forms.recognize(@current())
  proof solution.has_a_root(@current(), standard)
  found = solution.solve(standard) else {
    prove false  // No player gets here.
    panic("every puzzle's roots are fractions")
  }

  proof solution.same_roots(@start, standard, found.roots)
  Finish { standard, solution: found }
}
