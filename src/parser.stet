// Reads a problem as a teacher words it, such as "A story: 10 dirhams less 1 root = 4 roots".
import big { Nat }
import unicode
import ./equation { Equation, Kind, Lane, Pile, Term }
import ./fraction { Fraction, Positive }
import ./writer

pub const max_number = 1_000
pub const max_denominator = 1_000
pub const max_shortfalls = 3  // on each side
pub const max_story_chars = 150

pub data Parsed { story: Text?, sides: Equation }

// What a line needs in order to be read.
pub type Unreadable =
  | story_without_equals
  | plain_story
  | two_sides
  | number
  | proper_fraction
  | kind
  | joining_word
  | pair
  | shared_shortfall

pub type TooLarge = number | denominator | shortfalls | story

// A term as it's written. Its digits may run to any length, and still come to a small number.
data Written { kind: Kind, top: Nat, bottom: Nat }
data Group { term: Written, partner: Written? = none, shortfalls: List<Written> = [] }

// Fails with an Unreadable if any of the line is, and only otherwise with a TooLarge.
pub fn read_line(line: Str) -> Parsed {
  claim if succeeds { line.bytes.count_of('=') == 1 }

  (before, after) = line.cut_last(':')
  story = if after is none { none } else { read_story(before) }
  [left_text, right_text] = (after else line).split('=').list() else fail Unreadable.two_sides
  (left, right) = (read_side(left_text), read_side(right_text))
  whole = common_denominator(left + right)
  sides = Equation {
    left: to_lane(left, whole),
    right: to_lane(right, whole),
    parts_per_whole: whole,
  }

  if story is some(told) and told.char_count() > max_story_chars { fail TooLarge.story }
  Parsed { story, sides }
}

fn read_story(text: Str) -> Text? {
  if text.has('=') { fail Unreadable.story_without_equals }
  if text.chars.any(c => unicode.category(c) is :control) { fail Unreadable.plain_story }

  // The screen would start a row at each of these separators, and has few rows to spare.
  story = unicode.trim(text).replace("\u{2028}", " ").replace("\u{2029}", " ")
  if story.is_empty() { none } else { story }
}

// A side's words, and how many of them have been read.
type Reader { tokens: List<Str>, at: Size = 0 }

fn read_side(text: Str) -> List<Group> {
  spaced = text.lower_ascii().replace("(", " ( ").replace(")", " ) ").replace("/", " / ")
  var reader = Reader { tokens: unicode.words(spaced) }
  var groups: List<Group> = [reader.group()]
  while reader.skip("and") { groups.push(reader.group()) }
  if reader.at < reader.tokens.size { fail Unreadable.joining_word }
  groups
}

fn Reader.group(edit self) -> Group {
  is_pair = @skip("(")
  var group = Group { term: @term() }
  if is_pair {
    if not @skip("and") { fail Unreadable.pair }
    group.partner = @term()
    if not @skip(")") { fail Unreadable.pair }
  }

  while @skip("less") { group.shortfalls.push(@term()) }
  if is_pair and group.shortfalls.is_empty() { fail Unreadable.shared_shortfall }
  group
}

fn Reader.term(edit self) -> Written {
  (top, bottom) = @number()
  for kind in Kind.all {
    if @skip(writer.noun(kind)) or @skip("{writer.noun(kind)}s") {
      return Written { kind, top, bottom }
    }
  }

  fail Unreadable.kind
}

// The top and the bottom of a positive number such as 3, 25/9 or 2 7/9. Fails with an Unreadable.
fn Reader.number(edit self) -> (Nat, Nat) {
  first = @digits() else fail Unreadable.number
  (top, bottom) = if @skip("/") { (first, @bottom()) } else { @whole_or_mixed(first) }
  if top.is_zero() { fail Unreadable.number }
  (top, bottom)
}

// Reads any fraction that follows this whole number, and adds the two.
fn Reader.whole_or_mixed(edit self, take whole: Nat) -> (Nat, Nat) {
  top_at = @at
  top = @digits() else return (whole, Nat.from_u64(1))
  if not @skip("/") { fail Unreadable.number }
  bottom = @bottom()

  // Otherwise 1 000/4, which is meant for 250, would be read as 1.
  if @tokens[top_at].starts_with("0") or top.compare(bottom) >= 0 {
    fail Unreadable.proper_fraction
  }

  (whole.mul(bottom).add(top), bottom)
}

// What follows a fraction's slash.
fn Reader.bottom(edit self) -> Nat {
  bottom = @digits() else fail Unreadable.number
  if bottom.is_zero() { fail Unreadable.number }
  bottom
}

// It's none, and reads nothing, unless the next word is all digits.
fn Reader.digits(edit self) -> Nat? {
  token = try @tokens.get(@at)
  number = try Nat.parse_decimal(token, token.size)
  @at += 1
  number
}

// Goes past the next word, if it's this one.
fn Reader.skip(edit self, word: Str) -> Bool {
  if @tokens.get(@at) != word { return false }
  @at += 1
  true
}

// In lowest terms. Fails with a TooLarge.
fn Written.amount(self) -> Fraction {
  if @top.compare(@bottom.mul(Nat.from_u64(max_number))) > 0 { fail TooLarge.number }
  common = @top.gcd(@bottom)
  bottom = quotient(@bottom, common) else fail TooLarge.denominator
  if bottom > max_denominator { fail TooLarge.denominator }
  Fraction(quotient(@top, common) else panic("it's within both limits"), bottom)
}

// It's none if it's too large for an Int.
fn quotient(number: Nat, divisor: Nat) -> Int? {
  division = number.div_rem(divisor) else panic("a positive number's divisor is positive")
  division.quotient.to_integer().to_int()
}

fn Group.terms(self) -> List<Written> {
  var terms: List<Written> = [@term]
  if @partner is some(partner) { terms.push(partner) }
  terms + @shortfalls
}

// The least one. Fails with a TooLarge.
fn common_denominator(groups: [Group]) -> Positive {
  var whole = 1
  for written in groups.flat_map(group => group.terms()) {
    bottom = written.amount().bottom
    whole = whole / whole.gcd(bottom) * bottom
    if whole > max_denominator { fail TooLarge.denominator }
  }

  whole
}

// Fails with a TooLarge.
fn to_lane(groups: [Group], whole: Positive) -> Lane {
  if groups.sum(group => group.shortfalls.size) > max_shortfalls { fail TooLarge.shortfalls }
  Lane {
    piles: groups.map(group => Pile {
      term: to_term(group.term, whole),
      partner: group.partner.map(partner => to_term(partner, whole)),
      shortfalls: group.shortfalls.map(shortfall => to_term(shortfall, whole)),
    }),
  }
}

fn to_term(written: Written, whole: Positive) -> Term {
  amount = written.amount()
  Term { kind: written.kind, parts: amount.top * (whole / amount.bottom) }
}
