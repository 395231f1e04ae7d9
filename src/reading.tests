// Helpers for tests: reads the game's words and digits back, as a student would. It shares no
// arithmetic and no word list with the game.
import ./equation { Equation, Kind, Side, Term }

// A fraction in lowest terms, which may be negative.
pub data Ratio { top: Int, bottom: Int }

pub fn ratio(top: Int, bottom: Int = 1) -> Ratio {
  common = top.gcd(bottom) * bottom.sign()
  Ratio { top: top / common, bottom: bottom / common }
}

pub fn Ratio.plus(self, other: Ratio) -> Ratio {
  ratio(@top * other.bottom + other.top * @bottom, @bottom * other.bottom)
}

pub fn Ratio.minus(self, other: Ratio) -> Ratio { @plus(ratio(-other.top, other.bottom)) }

pub fn Ratio.times(self, other: Ratio) -> Ratio { ratio(@top * other.top, @bottom * other.bottom) }

pub fn Ratio.over(self, other: Ratio) -> Ratio { ratio(@top * other.bottom, @bottom * other.top) }

pub fn Ratio.is_over(self, other: Ratio) -> Bool { @minus(other).top > 0 }

// A term as it was read. A shortfall belongs to the last amount or pair before it.
pub data Row { side: Side, is_shortfall: Bool, amount: Ratio, kind: Kind, is_paired: Bool = false }

// What should be read from an equation, however it's shown.
pub fn rows_of(sides: Equation) -> List<Row> {
  var rows = List<Row>()
  for side in Side.all {
    for pile in sides.lane(side).piles {
      var amounts: List<Term> = [pile.term]
      if pile.partner is some(partner) { amounts.push(partner) }
      for at, term in amounts + pile.shortfalls {
        (amount, is_shortfall) = (ratio(term.parts, sides.parts_per_whole), at >= amounts.size)
        is_paired = amounts.size == 2 and not is_shortfall
        rows.push(Row { side, is_shortfall, amount, kind: term.kind, is_paired })
      }
    }
  }

  rows
}

const counting = "a one two three four five six seven eight nine ten eleven twelve thirteen fourteen fifteen sixteen seventeen eighteen nineteen twenty thirty forty fifty sixty seventy eighty ninety hundred thousand million"

const ordering = "half first second third fourth fifth sixth seventh eighth ninth tenth eleventh twelfth thirteenth fourteenth fifteenth sixteenth seventeenth eighteenth nineteenth twentieth thirtieth fortieth fiftieth sixtieth seventieth eightieth ninetieth hundredth thousandth millionth"

// Such as "two hundred fifty-two".
fn read_count(text: Str) -> Int {
  var total = 0, group = 0
  for word in text.replace("-", " ").words() {
    at = counting.words().list().find(word) else panic("{word} isn't a number")
    match at {
      0 => group += 1
      1..=20 => group += at
      21..=27 => group += (at - 18) * 10
      28 => group *= 100
      else => {
        total += group * if at == 29 { 1_000 } else { 1_000_000 }
        group = 0
      }
    }
  }

  total + group
}

// Such as "thirds" or "twenty-firsts". It's none for a word that doesn't name a part.
fn read_part_name(name: Str) -> Int? {
  if name == "half" { return 2 }
  if name == "quarter" { return 4 }
  pieces = name.split('-').list()
  at = try ordering.words().list().find(pieces[pieces.size - 1])
  read_count("{pieces[..pieces.size - 1].join(" ")} {counting.words().list()[at]}")
}

// Such as "thirty-nine", "two thirds" or "six and a quarter".
pub fn read_number(text: Str) -> Ratio {
  if text == "nothing" { return ratio(0) }
  if text.cut_text(" and ") is (whole, some(rest)) {
    return ratio(read_count(whole)).plus(read_number(rest))
  }

  (top, some(name)) = text.cut_last(' ') else return ratio(read_count(text))
  bottom = read_part_name(name.trim_suffix("s")) else return ratio(read_count(text))
  expect name.ends_with("s") == (read_count(top) > 1)
  ratio(read_count(top), bottom)
}

pub fn read_kind(noun: Str) -> Kind? {
  match noun.trim_suffix("s") {
    "square" => :square
    "root" => :root
    "dirham" => :number
    else => none
  }
}

// Such as "half a square", "two thirds of a root" or "two and a half dirhams".
pub fn read_quantity(text: Str) -> (Ratio, Kind) {
  (count, some(noun)) = text.cut_last(' ') else panic("{text} isn't a quantity")
  amount = if count == "half a" { ratio(1, 2) } else { read_number(count.trim_suffix(" of a")) }
  expect noun.ends_with("s") == amount.is_over(ratio(1))
  (amount, read_kind(noun) else panic("{noun} isn't a kind"))
}

// Such as "ten dirhams less a root, and two squares equal nine dirhams". A noun ends each term.
pub fn read_equation(text: Str) -> List<Row> {
  var rows = List<Row>(), side = Side.left, is_shortfall = false, phrase = List<Text>()
  for word in text.replace(",", "").words() {
    match word {
      "equal" | "equals" => side = :right
      "less" => is_shortfall = true
      "together" => for at in rows.size - 2..rows.size { rows[at].is_paired = true }
      "and" if phrase.is_empty() => {}
      else => phrase.push(word)
    }

    if read_kind(word) is none { continue }
    (amount, kind) = read_quantity(phrase.join(" "))
    rows.push(Row { side, is_shortfall, amount, kind })
    is_shortfall = false
    phrase.clear()
  }

  expect phrase.is_empty()
  rows
}

// What a student counts in a cell. Each bit of a Braille character is one of its dots.
pub fn count_in(cell: Char) -> Int {
  match cell {
    '■' | '|' => 1
    '‖' => 2
    '\u{2800}'..='⣿' => u8(Int(cell) - 0x2800).count_ones()
    else => 0
  }
}

// The rows of the left lane and of the right, without the pointer and the pictures.
pub fn labels(screen: Str) -> List<List<Text>> {
  [1, 3].map(column => screen.lines().filter_map(line => {
    cell = (try line.split_text("│").get(column)).trim_prefix("▸")
    end = try cell.bytes.find_last_where(byte => byte is 'a'..='z')
    "{cell[..end + 1].trim()}"
  }))
}

// The terms in both lanes, and the one that's pointed at.
pub fn read_lanes(screen: Str) -> (List<Row>, Row?) {
  var rows = List<Row>(), chosen: Row? = none
  for (side, column) in [(Side.left, 1), (Side.right, 3)] {
    for line in screen.lines() {
      cell = line.split_text("│").get(column) else continue
      if cell.is_blank() { continue }
      row = read_row(side, cell.trim_prefix("▸"))
      rows.push(row)
      if cell.starts_with("▸") { chosen = row }
    }
  }

  (rows, chosen)
}

// Such as "└ less 7 2/3 dirhams ⣷·".
pub fn read_row(side: Side, cell: Str) -> Row {
  var amount = ratio(0)
  is_shortfall = cell.contains("less ")
  is_paired = cell.contains("┌") or (cell.contains("├") and not is_shortfall)
  for word in (cell.cut_text("less ").1 else cell).words() {
    if word is "┌" | "├" { continue }
    if read_kind(word) is some(kind) { return Row { side, is_shortfall, amount, kind, is_paired } }

    (top, bottom) = word.cut('/')
    amount = amount.plus(ratio(read_digits(top), read_digits(bottom else "1")))
  }

  panic("{cell} has no kind")
}

pub fn read_digits(text: Str) -> Int { text.to_int() else panic("{text} isn't a number") }
