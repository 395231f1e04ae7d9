import ./forms
import ./notation { parse }

fn solved(text: Str, over: Int = 1) -> Solution? {
  solve(forms.recognize(parse(text, over)) else panic("not a standard form"))
}

fn roots(text: Str, over: Int = 1) -> Text {
  found = solved(text, over) else return "none"
  found.roots.map(root => "{root}").join(", ")
}

test "al-Khwarizmi's own examples have his answers" {
  expect roots("xx = 5x") == "5"
  expect roots("xx = 9") == "3"
  expect roots("x = 3") == "3"
  expect roots("xx + 10x = 39") == "3"
  expect roots("xx + 21 = 10x") == "3, 7"
  expect roots("3x + 4 = xx") == "4"
}

test "the fifth form may have one root, or none" {
  expect roots("xx + 25 = 10x") == "5"
  expect roots("xx + 26 = 10x") == "none"
}

test "roots are exact fractions" {
  expect roots("4xx = 25", over: 4) == "2 1/2"
  expect roots("6xx + 1 = 5x", over: 6) == "1/3, 1/2"
}

test "an irrational root isn't rounded" {
  expect roots(each("xx = 2", "xx + x = 1", "x + 1 = xx")) == "none"
}

test "the working has each number of the recipe" {
  expect solved("3x + 4 = xx")?.working == :by_halving(Halving {
    half: Fraction(3, 2),
    half_squared: Fraction(9, 4),
    combined: Fraction(25, 4),
    combined_root: Fraction(5, 2),
  })
}
