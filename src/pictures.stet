// The picture of an amount, in tiles, strokes or dots. Each mark stands for as many as the scale.
import extra/tui { Color }
import ./equation { Kind, Quantity }
import ./fraction { Fraction, Natural, Positive }

// `pieces` has the cells that show one, two or more marks, and `scrap` shows a part of one.
data Tiles { pieces: Str, scrap: Str, color: Color }

table tiles_of(kind: Kind) -> Tiles {
  :square => Tiles { pieces: "■", scrap: "▪", color: :cyan }
  :root   => Tiles { pieces: "|‖", scrap: "·", color: :green }
  :number => Tiles { pieces: "⡀⡄⡆⡇⣇⣧⣷⣿", scrap: "·", color: :yellow }
}

data Marks { whole: Natural, has_scrap: Bool }

// An amount, and the columns that its row has left for its picture.
pub data Slot { quantity: Quantity, columns: Int }

// 1, 2, 5, 10, 20, 50 and so on, as far as an Int goes.
const scales: List<Positive> = List.filled_by(57, at => [1, 2, 5][at % 3] * Int(10).pow(at / 3))

pub fn color_of(kind: Kind) -> Color { tiles_of(kind).color }

// The smallest scale at which every picture of this kind fits, or none if there's no such scale. A
// larger one may not fit where a smaller does, since the scale itself takes up room.
pub fn choose_scale(kind: Kind, slots: [Slot]) -> Positive? {
  claim if result is some(chosen) { scales.has(chosen) and all_fit(kind, slots, chosen) }
  claim every scale in scales {
    if all_fit(kind, slots, scale) { result is some(chosen) and chosen <= scale }
  }

  prove scales.is_sorted()
  scales.first_where(scale => slots.all(slot => slot.quantity.kind != kind or slot.fits(scale)))
}

fn Slot.fits(self, scale: Positive) -> Bool { draw(@quantity, scale).char_count() <= @columns }

pub fn draw(quantity: Quantity, scale: Positive) -> Text {
  (tiles, marks) = (tiles_of(quantity.kind), count_marks(quantity.amount, scale))
  (pieces, count) = (tiles.pieces.char_list(), marks.whole)
  var text = "{pieces[pieces.size - 1]}".repeat(count / pieces.size)
  if count % pieces.size > 0 { text.push_char(pieces[count % pieces.size - 1]) }
  if marks.has_scrap { text.add(tiles.scrap) }
  if scale > 1 { text.add(" ×{scale}") }
  text
}

fn count_marks(amount: Fraction, scale: Positive) -> Marks {
  // As many whole marks as the scale goes into the amount, and a scrap if anything is left over.
  claim result.whole * scale * amount.bottom <= amount.top
  claim amount.top < (result.whole + 1) * scale * amount.bottom
  claim result.has_scrap == not amount.is_ratio(result.whole * scale, 1)

  Marks {
    whole: amount.whole() / scale,
    has_scrap: amount.whole() % scale > 0 or not amount.remainder().is_zero(),
  }
}

// What a student must be able to trust, at any one scale.
pub proof fn more_never_looks_like_less(smaller: Fraction, larger: Fraction, scale: Positive) {
  require smaller.is_less_than(larger)
  claim count_marks(smaller, scale).whole <= count_marks(larger, scale).whole

  prove smaller.whole() * larger.bottom <= larger.top
}

spec fn all_fit(kind: Kind, slots: [Slot], scale: Positive) -> Bool {
  every slot in slots {
    if slot.quantity.kind == kind { draw(slot.quantity, scale).char_count() <= slot.columns }
  }
}
