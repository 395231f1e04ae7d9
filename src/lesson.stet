// A teacher's lesson: a problem on each line, all of which are checked before any is played.
import unicode
import ./problem { Flaw, Problem }
import ./parser { TooLarge, Unreadable }

const blanks = ascii_set(" \t")

pub type Lesson { pub readonly problems: List<Problem> } where problems.size > 0

// `bad_lines` has a message for each, in order.
pub type Rejection = bad_lines(List<Text>) | no_problems

// Fails with a Rejection.
pub fn Lesson.new(text: Str) -> Lesson {
  // No problem is lost, and none comes from a comment.
  claim if succeeds { result.problems.size == equals_signs(text.lines()) }

  var problems = List<Problem>(), messages = List<Text>()
  for at, line in text.lines() {
    invariant if messages.is_empty() { problems.size == equals_signs(text.lines()[..at]) }

    if unicode.trim(line).is_empty() or line.trim_start_chars(blanks).starts_with("#") { continue }
    found = read_problem(line) catch e {
      reason = match e {
        Unreadable(needed) => "can't be read: {unreadable_text(needed)}"
        TooLarge(excess) => "too large: {too_large_text(excess)}"
        Flaw(flaw) => flaw_text(flaw)
      }

      messages.push("line {at + 1}: {reason}")
      continue
    }

    problems.push(found)
  }

  if not messages.is_empty() { fail Rejection.bad_lines(messages) }
  if problems.is_empty() { fail Rejection.no_problems }
  Lesson { problems }
}

fn read_problem(line: Str) -> Problem {
  parsed = parser.read_line(line)
  Problem(parsed.sides, parsed.story)
}

table unreadable_text(needed: Unreadable) -> Str {
  :story_without_equals => "a story, which is all that comes before the last colon, can't have \"=\""
  :plain_story          => "a story can't have a tab or any other control character"
  :two_sides            => "a problem is two sides joined by \"=\", after any story and its colon"
  :number               => "a term begins with a positive number, such as 3, 7/12 or 2 7/9"
  :proper_fraction      => "a mixed number's fraction is less than one, its top can't begin with 0, and thousands aren't set apart"
  :kind                 => "a term's number is followed by square, root or dirham"
  :joining_word         => "terms are joined by \"and\" or \"less\""
  :pair                 => "brackets hold two amounts joined by \"and\""
  :shared_shortfall     => "a pair in brackets is followed by \"less\" and its shortfall"
}

fn too_large_text(excess: TooLarge) -> Text {
  match excess {
    :number => "a term's number is over {parser.max_number}"
    :denominator => "the least common denominator is over {parser.max_denominator}"
    :shortfalls => "a side has more than {parser.max_shortfalls} shortfalls"
    :story => "the story is over {parser.max_story_chars} characters"
  }
}

fn flaw_text(flaw: Flaw) -> Text {
  match flaw {
    :repeats_a_kind => "repeats a kind"
    :unsolvable(:always_true) => "every number solves it"
    :unsolvable(:no_positive_root) => "has no positive root"
    :unsolvable(:irrational_root) => "its root isn't a fraction"
    :outweighed_at(root) => "at the root {root}, a shortfall isn't smaller than what it diminishes"
  }
}

// How many there are outside comments, for the claims.
spec fn equals_signs(lines: [Str]) -> Int {
  lines.sum(line => if is_comment(line) { 0 } else { line.bytes.count_of('=') })
}

spec fn is_comment(line: Str) -> Bool {
  any at, byte in line.bytes {
    byte == '#' and every earlier in line.bytes[..at] { earlier is ' ' | '\t' }
  }
}
