import ./fraction { Fraction }
import ./notation { parse, write }

// `at` counts the terms as they're written, from 0.
fn step(sides: Equation, action: Action, at: Size) -> Step {
  make(sides, Move { action, place: sides.all_places()[at] })
}

fn after(text: Str, action: Action, at: Size) -> Text { write(step(parse(text), action, at).after) }

// It's none if the move is refused.
pub fn after_move(sides: Equation, move: Move) -> Equation? {
  made = make(sides, move) catch _ { return none }
  made.after
}

// What each move that's allowed leads to, for the tests that try every order of moves.
pub fn next_equations(sides: Equation) -> List<Equation> {
  Action.all.flat_map(action => sides.all_places()
    .filter_map(place => after_move(sides, Move { action, place })))
}

test "restoring adds the shortfall to both sides" {
  expect after("100 - 20x + 2xx = 58", :restore, 1) == "100 + 2xx = 58 + 20x"
  expect after("xx = 40x - 4xx", :restore, 2) == "5xx = 40x"
  expect after("20 - x - xx = 3x - 1", :restore, 1) == "20 - xx = 4x - 1"
}

test "only a shortfall can be restored" {
  expect after("10x - xx = 21", :restore, 0) fails :not_a_shortfall
}

test "balancing takes the smaller term from both sides, whichever is chosen" {
  expect after("100 + 2xx = 58 + 20x", :balance, each(0, 2)) == "42 + 2xx = 20x"
}

test "balancing equal terms takes both away" {
  expect after("xx + 3x = 3x + 9", :balance, 1) == "xx = 9"
}

test "shortfalls stay under what's left of a balanced amount, in their order" {
  expect after("xx + 17 = 287 - 2xx - 27x", :balance, each(1, 2)) == "xx = 270 - 2xx - 27x"
  expect after("40 - x + 2x - 4 = 6 + 6x", :balance, each(0, 4)) == "34 - x + 2x - 4 = 6x"
}

test "what a balancing leaves has to be larger than its shortfalls, whichever amount is chosen" {
  // The root is 2 in the first three, and leaves two dirhams, none and two too few.
  expect after("11 - x + 3x = 7 + 2xx", :balance, each(0, 3)) == "4 - x + 3x = 2xx"
  expect after("10 - x + 4x = 8 + 2xx", :balance, each(0, 3)) fails :leaves_too_little
  expect after("10 - 2x + 7x = 8 + 3xx", :balance, each(0, 3)) fails :leaves_too_little
  expect after("100 - 20x + 2xx = 58", :balance, each(0, 3)) fails :leaves_too_little
}

test "in a balancing, an amount's shortfalls count together" {
  expect after("10 - x - xx + 2x = 4 + xx", :balance, each(0, 4)) fails :leaves_too_little
}

test "a balancing has to leave enough at both roots" {
  // They're 1 and 2 in each. Only the higher is at fault in the first, and the lower in the second.
  expect after("4 - x + xx = 2 + 2x", :balance, each(0, 3)) fails :leaves_too_little
  expect after("2xx - x + 2 = xx + 2x", :balance, each(0, 3)) fails :leaves_too_little
}

test "a lone amount with a shortfall is never used up" {
  expect after("10 - x + 3x = 14", :balance, each(0, 3)) fails :leaves_too_little
  expect after("10 - x + 2xx = 10 + 3x", :balance, each(0, 3)) fails :leaves_too_little
  expect after("10 - x = 14 - xx - x", :balance, each(0, 2)) fails :leaves_too_little
}

test "balancing needs two like amounts" {
  expect after("100 - 20x + 2xx = 58", :balance, 1) fails :is_a_shortfall
  expect after("100 - 20x + 2xx = 58", :balance, 2) fails :no_like_term
  expect after("10 - x = 4x", :balance, 2) fails :no_like_term
}

test "scaling divides every term exactly, shortfalls too" {
  expect after("42 + 2xx = 20x", :scale, 1) == "21 + xx = 10x"
  expect after("3xx = 10 - 2x", :scale, 0) == "xx = 3 1/3 - 2/3x"
  expect write(step(parse("xx + 10x = 56", over: 2), :scale, 0).after) == "xx + 10x = 56"
}

test "roots are scaled only if there are no squares" {
  expect after("4x = 10", :scale, 0) == "x = 2 1/2"
  expect after("4x = 10", :scale, 1) fails :not_the_leading_kind
  expect after("4x = 2xx", :scale, 0) fails :not_the_leading_kind
  expect after("10x - xx = 21", :scale, 0) fails :nothing_to_scale
}

test "a refusal says to scale another term only if one can be scaled" {
  expect after("xx + 10x = 39", :scale, each(1, 2)) fails :nothing_to_scale
  expect after("40 - 2xx = 2x", :scale, each(0, 2)) fails :nothing_to_scale
  expect after("x + 3 = 7", :scale, each(1, 2)) fails :nothing_to_scale
  expect after("xx + 4x = 3xx", :scale, 1) fails :not_the_leading_kind
  expect after("xx + 4x = 3xx", :scale, 0) fails :already_single
}

test "a single square or a shortfall isn't scaled" {
  expect after("xx = 9", :scale, 0) fails :already_single
  expect after("10x - 2xx = 8", :scale, 1) fails :is_a_shortfall
}

test "a deed has the amount that the player saw" {
  sides = parse("3xx + 9 = 20 - 5x", over: 2)
  expect step(sides, :restore, 3).deed
    == :restored(Quantity { kind: :root, amount: Fraction(5, 2) })
  expect step(sides, :scale, 0).deed == :scaled(Quantity { kind: :square, amount: Fraction(3, 2) })
  expect step(parse("xx + 9 = 20", over: 2), :balance, 2).deed
    == :balanced(Quantity { kind: :number, amount: Fraction(9, 2) })
}

test "the suggestion is to restore, then to balance, then to scale" {
  expect suggest(parse("100 - 20x + 2xx = 58"))?.action == :restore
  expect suggest(parse("100 + 2xx = 58 + 20x"))?.action == :balance
  expect suggest(parse("42 + 2xx = 20x"))?.action == :scale
  expect suggest(parse("21 + xx = 10x")) is none
  expect fewest(parse("100 - 20x + 2xx = 58")) == 3
}

test "restoring a pair's shortfall leaves two ordinary amounts, where the pair was" {
  expect after("100 & 2xx - 20x = 58", :restore, 2) == "100 + 2xx = 58 + 20x"
  expect after("100 & 2xx - 20x + 2x = 64", :restore, 2) == "100 + 2xx + 2x = 64 + 20x"
  expect after("64 = 2x + 2xx & 100 - 20x", :restore, 4) == "64 + 20x = 2x + 2xx + 100"
}

test "a restored shortfall joins either amount of a pair" {
  expect after("100 & 2xx - 20x = 30x - 7", :restore, 4) == "107 & 2xx - 20x = 30x"
  expect after("100 & 2xx - 20x = 30x - xx", :restore, 4) == "100 & 3xx - 20x = 30x"
  expect after("100 & 2xx - 20x = 64 - 2x", :restore, 4) == "100 & 2xx - 20x + 2x = 64"
}

test "either of a pair can be balanced, from either lane, and it stays a pair" {
  expect after("100 & 2xx - 20x = 46 + 4x", :balance, each(0, 3)) == "54 & 2xx - 20x = 4x"
  expect after("2xx & 100 - 20x = 46 + 4x", :balance, each(1, 3)) == "2xx & 54 - 20x = 4x"
}

test "if one of a pair is used up, the other keeps the shortfall" {
  expect after("30 & xx - 2x = xx + 4x", :balance, each(1, 3)) == "30 - 2x = 4x"
  expect after("xx & 45 - 2x = 3xx - 3x", :balance, each(0, 3)) == "45 - 2x = 2xx - 3x"
  expect after("xx & 45 - 2x = 8x & 2xx - 30", :balance, each(0, 4)) == "45 - 2x = 8x & xx - 30"
}

test "what's left of a pair has to be larger than its shortfall" {
  expect after("100 & 2xx - 20x = 58", :balance, each(0, 3)) fails :leaves_too_little
  expect after("10 & xx - 2x = xx", :balance, each(1, 3)) fails :leaves_too_little
  expect after("xx & 6 - 3x + 4x = xx + 9", :balance, each(0, 4)) fails :leaves_too_little
}

test "a pair's amount needs a like term to be balanced, and can't be restored" {
  expect after("100 & 2xx - 20x = 58", :balance, 1) fails :no_like_term
  expect after("100 & 2xx - 20x = 58", :restore, each(0, 1)) fails :not_a_shortfall
}

test "either of a pair can be scaled" {
  expect after("100 & 2xx - 20x = 58", :scale, 1) == "50 & xx - 10x = 29"
  expect after("2xx & 100 - 20x = 58", :scale, 0) == "xx & 50 - 10x = 29"
  expect after("50 & xx - 10x = 29", :scale, 1) fails :already_single
  expect after("9 & 2xx - 3x = 4x", :scale, each(0, 3)) fails :not_the_leading_kind
}
