// Helpers for tests. Only this module can put an App together.
import ./equation { Equation }

// A game that opens on any equation, even one that no seed builds and no lesson would accept. It
// stands in for puzzle 7 of seed 1, so n and p lead to that seed's puzzles.
pub fn app_on(start: Equation) -> App {
  App { course: :seeded(1), number: 7, work: Attempt(start) }
}

// What the game comes to after each move, whether it's allowed or refused.
pub fn after_each_try(game: App) -> List<App> {
  var found = List<App>()
  for side in Side.all {
    rows = game.work.current().places(side).size
    for row in 0..rows {
      for action in Action.all {
        var next = copy game
        next.cross_to(side)
        next.move_cursor(-rows)
        next.move_cursor(row)
        next.act(action)
        found.push(next)
      }
    }
  }

  found
}

pub fn after_each_move(game: App) -> List<App> {
  after_each_try(game).filter(next => next.notice is :did(_))
}
