// Helpers for tests: draws problems at random, words them, and judges them as the README's rules
// say. It shares no arithmetic with the game, and finds roots by trial.
import random { Rng }
import ./equation { Kind, Side }
import ./reading { Ratio, Row, ratio }

// An amount or a pair, and then its shortfalls.
type Group = List<Row>

pub data Draft { groups: List<Group> }

// Most of them repeat no kind, and the amounts are small so that many have fractions for roots.
pub fn Draft.new(edit rng: Rng) -> Draft {
  var groups = List<Group>()
  for side in Side.all {
    var kinds = rng.sample(Kind.all, rng.between(1, 3))
    while kinds.pop() is some(first) {
      var own: List<Kind> = [first]
      if rng.below(3) == 0 and kinds.pop() is some(second) { own.push(second) }
      is_paired = own.size == 2
      others = Kind.all.filter(kind => not own.has(kind))
      lacking = rng.sample(others, if is_paired { 1 } else { [0, 0, 0, 1, 1, 2][rng.below(6)] })
      groups.push(
        own.map(kind => Row { ..draw_row(side, kind, edit rng), is_paired })
          + lacking.map(kind => Row { ..draw_row(side, kind, edit rng), is_shortfall: true })
      )
    }
  }

  Draft { groups }
}

fn draw_row(side: Side, usual: Kind, edit rng: Rng) -> Row {
  kind = if rng.below(30) == 0 { Kind.all[rng.below(3)] } else { usual }
  amount = ratio(rng.between(1, [2, 9][rng.below(2)]), [1, 1, 1, 2][rng.below(4)])
  Row { side, is_shortfall: false, amount, kind }
}

pub fn Draft.rows(self) -> List<Row> { @groups.flat_map(group => group) }

fn Draft.on(self, side: Side) -> List<Group> { @groups.filter(group => group[0].side == side) }

pub fn Draft.line(self) -> Text {
  Side.all.map(side => @on(side).map(group => word(group)).join(" and ")).join(" = ")
}

fn word(group: Group) -> Text {
  var terms = group.map(row => {
    "{row.amount.top}/{row.amount.bottom} {["squares", "roots", "dirhams"][Int(row.kind)]}"
  })

  if group[0].is_paired { terms[0] = "({terms[0]} and {terms.remove(1)})" }
  terms.join(" less ")
}

// How the message for it begins, or none if it's to be played.
pub fn Draft.verdict(self) -> Text? {
  if Side.all.any(side => @rows().count(row => row.side == side and row.is_shortfall) > 3) {
    return "too large"
  }

  amounts = Side.all.map(side => @rows().filter(row => row.side == side and not row.is_shortfall))
  if (amounts + @groups).any(rows => Set.of(rows.map(row => row.kind)).size < rows.size) {
    return "repeats a kind"
  }

  if [1, 2, 3].all(number => @lean(ratio(number)) == 0) { return "every number solves it" }
  roots = @roots()
  if roots.is_empty() {
    // Sides that change places have been level somewhere between.
    leans = Set.of(List.filled_by(trials, at => @lean(ratio(at + 1, 100))) + [@lean(ratio(1000))])
    return if leans.size > 1 { "its root isn't a fraction" } else { "has no positive root" }
  }

  low = try roots.first_where(root => @groups.any(group => worth(group, root).top <= 0))
  (whole, rest) = (low.top / low.bottom, "{low.top % low.bottom}/{low.bottom}")
  digits = if low.bottom == 1 { "{whole}" } else if whole == 0 { rest } else { "{whole} {rest}" }
  "at the root {digits}, a shortfall isn't smaller than what it diminishes"
}

// The sides are compared at each hundredth, up to this many.
const trials = 1000

// In halves, no kind comes to more than this, so neither does a root's top or its bottom.
const max_halves = 54

pub fn Draft.roots(self) -> List<Ratio> {
  var found = List<Ratio>()
  for top in 1..=max_halves {
    for bottom in 1..=max_halves {
      if top.gcd(bottom) == 1 and @lean(ratio(top, bottom)) == 0 { found.push(ratio(top, bottom)) }
    }
  }

  found.sorted_by(root => F64(root.top) / F64(root.bottom))
}

// 1 if the left side is worth more at this root, and -1 if the right is.
fn Draft.lean(self, root: Ratio) -> Int {
  @groups.sum(group => worth(group, root).top * if group[0].side is :left { 1 } else { -1 }).sign()
}

// It isn't in lowest terms, so that all the groups' worths at a root have one bottom.
fn worth(group: Group, root: Ratio) -> Ratio {
  top = group.sum(row => {
    halves = 2 * row.amount.top / row.amount.bottom * if row.is_shortfall { -1 } else { 1 }
    halves * root.top.pow(2 - Int(row.kind)) * root.bottom.pow(Int(row.kind))
  })

  Ratio { top, bottom: 2 * root.bottom * root.bottom }
}
