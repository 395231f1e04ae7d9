import ./forms
import ./moves { Action, Move }
import ./notation { parse }
import ./puzzles
import ./reading { read_equation, rows_of }
import ./solution

fn said(text: Str, over: Int = 1) -> Text { of_equation(parse(text, over)) }

fn deed(text: Str, action: Action, at: Size, over: Int = 1) -> Text {
  sides = parse(text, over)
  of_deed(moves.make(sides, Move { action, place: sides.all_places()[at] }).deed)
}

// The recipe, and then the answer.
fn recipe(text: Str, over: Int = 1) -> List<Text> {
  standard = forms.recognize(parse(text, over)) else panic("not a standard form")
  found = solution.solve(standard) else panic("no solution")
  of_working(standard, found) + [of_roots(found)]
}

test "an equation is a sentence" {
  expect sentence(said("xx + 10x = 39")) == "A square and ten roots equal thirty-nine dirhams."
  expect said("xx = 40x - 4xx") == "a square equals forty roots less four squares"
  expect said("3xx = 4x + 15", over: 6)
    == "half a square equals two thirds of a root and two and a half dirhams"
}

test "it's clear where a shortfall ends" {
  expect said("100 - 20x + 2xx = 58")
    == "one hundred dirhams less twenty roots, and two squares equal fifty-eight dirhams"
  expect said("20 - x - xx = 8")
    == "twenty dirhams less a root and less a square equal eight dirhams"
}

test "a pair falls short together, and takes a plural verb" {
  expect said("100 & 2xx - 20x + 2x = 64")
    == "one hundred dirhams and two squares together less twenty roots, and two roots equal sixty-four dirhams"
  expect said("xx & 9 - 2x = 8")
    == "a square and nine dirhams together less two roots equal eight dirhams"
}

test "a puzzle reads back from its sentence, in parts of any size" (
  seed: Int,
  number: u8,
  over: u8,
) {
  sides = Equation { ..puzzles.build(seed, Int(number) + 1).start, parts_per_whole: Int(over) + 1 }
  expect read_equation(of_equation(sides)) == rows_of(sides)
}

test "each move is told with its amount" {
  expect deed("10x - xx = 21", :restore, 1)
    == "You restored the shortfall of a square, adding it to both sides."
  expect deed("xx + 50 = 29 + 10x", :balance, 1)
    == "You balanced the sides, taking twenty-nine dirhams from each."
  expect deed("2xx = 18", :scale, 0)
    == "You reduced two squares to one, dividing everything by two."
  expect deed("2x = 18", :scale, 0, over: 3)
    == "You completed two thirds of a root to a whole one, multiplying everything by one and a half."
}

test "the recipes for the simple forms" {
  expect recipe("xx = 5x")
    == ["The square is the root times itself, and also the root times five.", "The root is five."]
  expect recipe("xx = 9") == ["The square is nine. Take its root: three.", "The root is three."]
  expect recipe("x = 4")
    == ["A single root stands against the number, so the root is four.", "The root is four."]
}

test "the recipe for the fourth form" {
  expect recipe("xx + 10x = 39") == [
    "Halve the number of roots: five.",
    "Multiply that by itself: twenty-five.",
    "Add the number, thirty-nine: sixty-four.",
    "Take the root of that: eight.",
    "Take away half the roots: three.",
    "The root is three.",
  ]
}

test "the recipe for the fifth form gives two roots, or one" {
  expect recipe("xx + 21 = 10x")[2..] == [
    "Take away the number, twenty-one: four.",
    "Take the root of that: two.",
    "Take it from half the roots: three. Or add it to them: seven.",
    "The root is three, or else seven.",
  ]
  expect recipe("xx + 25 = 10x")[2..] == [
    "Take away the number, twenty-five: nothing.",
    "So the root is just half the roots: five.",
    "The root is five.",
  ]
}

test "the recipe for the sixth form" {
  expect recipe("3x + 4 = xx") == [
    "Halve the number of roots: one and a half.",
    "Multiply that by itself: two and a quarter.",
    "Add the number, four: six and a quarter.",
    "Take the root of that: two and a half.",
    "Add half the roots: four.",
    "The root is four.",
  ]
}

test "the simple recipes keep a root's fraction" {
  expect recipe("2xx = 11x", over: 2) == [
    "The square is the root times itself, and also the root times five and a half.",
    "The root is five and a half.",
  ]
  expect recipe("4xx = 121", over: 4) == [
    "The square is thirty and a quarter. Take its root: five and a half.",
    "The root is five and a half.",
  ]
  expect recipe("2x = 11", over: 2) == [
    "A single root stands against the number, so the root is five and a half.",
    "The root is five and a half.",
  ]
}

test "after a scaling, a recipe quotes the amounts that the player sees" {
  expect recipe("3xx + 30x = 117", over: 3) == recipe("xx + 10x = 39")
  expect recipe("6xx + 33 = 39x", over: 6) == [
    "Halve the number of roots: three and a quarter.",
    "Multiply that by itself: ten and nine sixteenths.",
    "Take away the number, five and a half: five and one sixteenth.",
    "Take the root of that: two and a quarter.",
    "Take it from half the roots: one. Or add it to them: five and a half.",
    "The root is one, or else five and a half.",
  ]
}
