import random
import ./drafts { Draft }
import ./notation { write }
import ./reading { rows_of }

pub const sample: Str = embed "../lessons/al-khwarizmi.txt"

fn equations(text: Str) -> List<Text> { Lesson(text).problems.map(found => write(found.start)) }

fn messages(text: Str) -> List<Text> {
  _ = Lesson(text) catch :bad_lines(found) { return found }
  []
}

test "the sample has al-Khwarizmi's six problems" {
  expect equations(sample) == [
    "xx = 40x - 4xx",
    "100 = 2 7/9xx",
    "10 - x = 4x",
    "1/12xx + 7/12x + 1 = 20",
    "100 & 2xx - 20x = 58",
    "1/12xx = x + 24",
  ]
}

test "blank lines and comments aren't problems, in a file from any editor" {
  lines = [
    "# One: 1 root = 9 dirhams",
    "",
    "2 roots = 6 dirhams",
    " \t",
    "#2",
    "1 root = 4 dirhams",
  ]
  (start, ending) = (each("", "\u{feff}"), each("\n", "\r\n"))
  expect equations(start + lines.join(ending) + each("", ending)) == ["2x = 6", "x = 4"]
}

test "a lesson needs a problem" {
  expect Lesson(each("", "\n\n", "# Just a comment\n")) fails :no_problems
}

test "each bad line gets its number and its first reason, in order" {
  text = """
    # Mistakes
    1 square = 2 dirhams
    1 square and 30 dirhams = 10 roots
    1 square and 3 roots and 2 dirhams = 1 dirham
    2 roots = 6 dirhams
    3 roots and 5 dirhams = 5 dirhams and 3 roots
    100 dirhams less 20 roots and 2 squares = 58 dirhams
    1 square less 3 roots = 3 roots less 9 dirhams
    1/3 root and 1/4 root = 7 dirhams
    (1 square and 9 roots) less 1 root = 9 dirhams
    1/32 square = 1/33 root
    less 2 roots = 6 dirhams
    (1 square and 10 roots) = 39 dirhams
    """
  expect messages(text) == [
    "line 2: its root isn't a fraction",
    "line 3: has no positive root",
    "line 4: has no positive root",
    "line 6: every number solves it",
    "line 7: at the root 7, a shortfall isn't smaller than what it diminishes",
    "line 8: at the root 3, a shortfall isn't smaller than what it diminishes",
    "line 9: repeats a kind",
    "line 10: repeats a kind",
    "line 11: too large: the least common denominator is over 1000",
    "line 12: can't be read: a term begins with a positive number, such as 3, 7/12 or 2 7/9",
    "line 13: can't be read: a pair in brackets is followed by \"less\" and its shortfall",
  ]
}

test "blank lines are counted, a size comes before a repeat, and a root is a mixed number" {
  expect messages(
    "\n1 root and 1001 roots = 1 root\n\n2 roots less 5 dirhams and 9 dirhams = 9 dirhams"
  )
    == [
      "line 2: too large: a term's number is over 1000",
      "line 4: at the root 2 1/2, a shortfall isn't smaller than what it diminishes",
    ]
}

test "a mixed number's fraction is less than one, and its top doesn't begin with 0" {
  number = each("1 000/4", "1 250/4", "1 001/4", "2 4/4", "2 0/4")
  expect messages("{number} dirhams = 2 roots") == [
    "line 1: can't be read: a mixed number's fraction is less than one, its top can't begin with 0, and thousands aren't set apart",
  ]
}

test "a fraction that stands alone may be over one, and a mixed number's whole part may be 0" {
  expect equations(
    ["1000/4", "2 2/4", "0 1/2", "001/4"].map(number => "{number} dirhams = 2 roots").join("\n")
  ) == ["250 = 2x", "2 1/2 = 2x", "1/2 = 2x", "1/4 = 2x"]
}

test "any run of the notation's words is played or gets one message" (choices: List<u8>) {
  pieces = "1 0 2/3 1000 7 / root squares dirhams and less ( ) = : é".words().list()
  line = choices.map(choice => pieces[choice % pieces.size]).join(" ")
  expect messages("1 root = 2 dirhams\n{each("", "3 roots = 1 square and ")}{line}").size <= 1
}

// Each line has one or two problems, and no two in the lesson are alike.
test "a lesson plays each problem that's outside a comment, or else it's refused" {
  (indents, marks) = (["", " ", "\t", " \t "], ["", "#", "# old: ", "Page #3: ", "Page 8: first: "])
  joints = [" ", ": ", "  # answer: ", "Second: "]
  var rng = random.new(820)
  for _ in 0..3000 {
    var text = "1 root = 99 dirhams", set: List<Text> = ["x = 99"], is_well_written = true
    for line in 0..rng.between(1, 3) {
      (indent, mark) = (indents[rng.below(indents.size)], marks[rng.below(marks.size)])
      numbers = List.filled_by(rng.between(1, 2), at => 1 + 2 * line + at)
      written = numbers.map(number => "2 roots = {number} dirhams")
      text.add("\n{indent}{mark}{written.join(joints[rng.below(joints.size)])}")
      if mark.starts_with("#") { continue }
      set.append(numbers.map(number => "2x = {number}"))
      has_tab_in_story = indent.has('\t') and not mark.is_empty()
      if numbers.size > 1 or has_tab_in_story { is_well_written = false }
    }

    expect (text, messages(text).is_empty()) == (text, is_well_written)
    if is_well_written { expect equations(text) == set }
  }
}

test "a problem is refused just as a plain model says, or else has the terms that were written" {
  var rng = random.new(820), seen = Set<Text>()
  for _ in 0..3000 {
    draft = Draft(edit rng)
    (line, verdict) = (draft.line(), draft.verdict())
    if verdict is some(reason) {
      expect (line, messages(line).map(message => message.split_text(": ")[1]))
        == (line, [reason[..]])
    } else {
      expect rows_of(Lesson(line).problems[0].start) == draft.rows()
    }

    _ = seen.add((verdict else "played").cut(' ').0)
  }

  expect seen == Set.of(["too", "repeats", "every", "has", "its", "at", "played"])
}
