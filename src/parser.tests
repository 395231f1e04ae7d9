import ./notation { write }
import ./reading { Ratio, ratio, rows_of }

fn read_as(line: Str) -> Text { write(read_line(line).sides) }

fn story_of(line: Str) -> Text? { read_line(line).story }

test "a number is whole, a fraction or mixed" {
  expect read_as("3 squares and 7/12 root = 25/9 dirhams and 2 7/9 roots")
    == "3xx + 7/12x = 2 7/9 + 2 7/9x"
  expect read_as("20/2 roots and 007 squares = 0 1/2 dirham and 2 2/06 roots")
    == "10x + 7xx = 1/2 + 2 1/3x"
  expect read_line("1 4/3 roots = 2 dirhams") fails Unreadable.proper_fraction
}

test "capitals, plurals and extra spaces don't matter" {
  line = each(
    "1 Squares  and 2 1/2 root=39 DIRHAM",
    "  1 square AND\t2  1 / 2 roots  =  39\u{a0}dirhams ",
  )
  expect read_as(line) == "xx + 2 1/2x = 39"
}

test "a shortfall goes under the last amount before it" {
  expect read_as(
    "2 roots and 20 dirhams less 1 root less 1 square and 3 squares = 8 roots less 1 dirham"
  ) == "2x + 20 - x - xx + 3xx = 8x - 1"
}

test "a pair in brackets shares its shortfall" {
  expect read_as("(100 dirhams and 2 squares) less 20 roots and 2 roots = 58 dirhams")
    == "100 & 2xx - 20x + 2x = 58"
  expect read_as("58 dirhams = 2 roots and( 2 squares and 100 dirhams )LESS 20 roots")
    == "58 = 2x + 2xx & 100 - 20x"
}

test "the story is what comes before the last colon" {
  expect story_of(" Page 8: x is (1/2)  less #3 : 1 root = 2 dirhams")
    == "Page 8: x is (1/2)  less #3"
  expect story_of(each("1 root = 2 dirhams", ":1 root = 2 dirhams", "  : 1 root = 2 dirhams"))
    is none
}

test "a story has no equals sign, whatever else is wrong with the line" {
  expect read_line(
    each(
      " Page 8: x = (1/2)  less #3 : 1 root = 2 dirhams",
      "1 root = 2 dirhams:",
      "1 root = 2 dirhams\t# note: easy",
      "{"=".repeat(151)}: 1 root = 2 dirhams",
    )
  ) fails Unreadable.story_without_equals
}

test "a story has no control characters" {
  expect read_line(
    "A{each("\t", "\x1b", "\x7f", "\u{85}", "\r")}story: 1 root = 2 dirhams"
  ) fails Unreadable.plain_story
}

test "a problem has two sides, and each begins and ends with a term" {
  expect read_line(
    each("1 root", "1 root = 2 dirhams = 3 squares", "A story:")
  ) fails Unreadable.two_sides
  side = each("", "less 2 roots", "1 root and", "1 root less", "9 roots and less 1 square")
  expect read_line(each("{side} = 8 dirhams", "8 dirhams = {side}")) fails Unreadable.number
}

test "a number has to be positive, and in digits" {
  number = each(
    "",
    "0",
    "0/5",
    "1/0",
    "2 1/0",
    "-1",
    "+1",
    "1.5",
    "1,000",
    "1_0",
    "1/",
    "/2",
    "2 7",
    "a",
    "٣",
  )
  expect read_line("{number} roots = 2 dirhams") fails Unreadable.number
}

// It's none if the number is refused.
fn value_of(number: Str) -> Ratio? {
  parsed = read_line("{number} dirhams = 2 roots") catch _ { return none }
  rows_of(parsed.sides)[0].amount
}

test "a mixed number is read just when it lies between its whole part and the next" {
  (whole, bottom) = (each(0, 1, 2, 999), each(1, 2, 4, 9, 10, 11, 100, 999, 1000))
  for top in 0..=bottom + 11 {
    value = ratio(whole * bottom + top, bottom)
    is_between = value.is_over(ratio(whole)) and ratio(whole + 1).is_over(value)
    expect value_of("{whole} {top}/{bottom}") == if is_between { value } else { none }
    expect value_of("{whole} 0{top}/{bottom}") is none
  }
}

// Over a larger bottom, as in 1 250/300, it may be a true mixed number.
test "a top whose thousands are set apart is never played, over any bottom up to 100" {
  (thousands, bottom) = (each(1, 12), each(1..=100))
  for rest in 0..1000 {
    expect value_of("{thousands} {rest.zero_pad(3)}/{bottom}") is none
  }
}

test "a term ends with its kind, and the next is joined to it" {
  expect read_line(
    "{each("2", "2 cubes", "2 rootss", "1/2/3 root")} = 2 dirhams"
  ) fails Unreadable.kind
  expect read_line(
    "{each("1 root 1 square", "1 root plus 1 square", "1 root)")} = 2 dirhams"
  ) fails Unreadable.joining_word
}

test "brackets hold just two amounts, and a shortfall has to follow them" {
  inside =
    each("1 square", "1 square and 1 root and 1 dirham", "9 roots less 1 square and 1 dirham")
  expect read_line("({inside}) less 1 root = 9 dirhams") fails Unreadable.pair
  expect read_line(
    "(1 square and 10 roots){each("", " and 1 dirham less 1 root")} = 39 dirhams"
  ) fails Unreadable.shared_shortfall
}

test "a number's limit is on its value, however many digits it has" {
  zeros = "0".repeat(each(1, 30, 6_000))
  expect read_as("1000{zeros}/1{zeros} roots = {zeros}999 999/1000 dirhams")
    == "1000x = 999 999/1000"
  expect read_line(
    "1 root = {each("1001", "1000 1/1000", "2001/2", "1000{zeros}")} dirhams"
  ) fails TooLarge.number
}

test "the denominator is the least that's common to both sides" {
  expect read_line("1/8 square and 2/2000 root = 1/125 dirham").sides.parts_per_whole == 1000
  line =
    each("1/32 square = 1/33 root", "1/1001 root = 1 dirham", "1/{"9".repeat(30)} root = 1 dirham")
  expect read_line(line) fails TooLarge.denominator
}

test "each side may have three shortfalls, and a shared one counts once" {
  three = "(9 dirhams and 1 square) less 1 root and 9 roots less 1 square less 1 dirham"
  expect read_line("{three} = {three}").sides.all_places().size == 12
  expect read_line(
    each("{three} less 1 root = 1 root", "1 root = {three} less 1 root")
  ) fails TooLarge.shortfalls
}

test "a story may have 150 characters, however many bytes they take" {
  letter = each("a", "ā", "根")
  expect story_of("{letter.repeat(150)} : 1 root = 2 dirhams") == letter.repeat(150)
  expect read_line("{letter.repeat(151)}: 1 root = 2 dirhams") fails TooLarge.story
}

test "a line that can't be read isn't called too large, wherever the two are" {
  start = each("{"9".repeat(30)} roots", "1/1001 root", "{"a".repeat(151)}: 1 root")
  expect read_line("{start} = 2 cubes") fails Unreadable.kind
}
