// Helpers for tests. Only this module can put an App together.
import ./equation { Equation }

// A game that opens on any equation, even one that no seed builds and no lesson would accept. It
// stands in for puzzle 7 of seed 1, so n and p lead to that seed's puzzles.
pub fn app_on(start: Equation) -> App {
  App { course: :seeded(1), number: 7, work: Attempt(start) }
}
