// Where a game's puzzles come from: a seed that they're built from, or a teacher's lesson.
import ./equation { Equation }
import ./fraction { Positive }
import ./lesson { Lesson }
import ./puzzles

// The lesson is frozen, since each key copies the App.
pub type Course = seeded(Int) | taught(Frozen<Lesson>)

pub fn Course.last_number(self) -> Positive {
  match self {
    :seeded(_) => Int.max_value()
    :taught(taught) => taught.problems.size
  }
}

pub fn Course.start(self, number: Positive) -> Equation {
  require number <= @last_number()
  claim result.is_sound() and @begins_with(number, result)

  match self {
    :seeded(seed) => puzzles.build(seed, number).start
    :taught(taught) => taught.problems[number - 1].start
  }
}

pub fn Course.story(self, number: Positive) -> Text? {
  require number <= @last_number()

  match self {
    :seeded(_) => none
    :taught(taught) => taught.problems[number - 1].story
  }
}

// Whether this is how that puzzle starts, for the claims.
pub spec fn Course.begins_with(self, number: Positive, sides: Equation) -> Bool {
  match self {
    :seeded(seed) => sides == puzzles.build(seed, number).start
    :taught(taught) => taught.problems.get(number - 1)?.start == sides
  }
}
