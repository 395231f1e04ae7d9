// Draws the two lanes of an equation: a row for each term, with a picture of its amount.
import extra/term_ui as ui
import extra/tui { Run, Style }
import ./attempt { Attempt }
import ./equation { Equation, Kind, Place, Quantity, Side }
import ./fraction { Positive }
import ./pictures { Slot }
import ./words

// On a narrower screen, one lane goes above the other.
const side_by_side_columns = 66
const label_columns = 19
const border_rows = 2

// What else takes up the screen's width, beside the labels and the pictures.
const margin_columns = 2   // the page's, on both sides
const between_columns = 4  // the equals sign, and a gap on each side of it
const border_columns = 2
const pointer_columns = 1
const space_columns = 1  // before a picture

// A kind that has no scale has no pictures.
type Scales = Map<Kind, Positive?>

// The fewest rows that show every term, on a screen that has this many columns.
pub fn height(sides: Equation, columns: Size) -> Size {
  (left_rows, right_rows) = (sides.places(:left).size, sides.places(:right).size)
  if columns < side_by_side_columns {
    left_rows + 1 + right_rows + 2 * border_rows
  } else {
    max(left_rows, right_rows) + border_rows
  }
}

// Side by side, the lanes are at least `rows` tall. Their height is fixed, so on a short screen
// it's the rest of the page that's cut, and not a term.
pub fn show(work: Attempt, cursor: Place?, columns: Size, rows: Size) {
  (sides, scales) = (work.current(), choose_scales(work, columns))
  if columns < side_by_side_columns {
    ui.column(height: :fixed(height(sides, columns)), () => {
      show_lane(sides, :left, cursor, columns, scales)
      ui.label("equal", align: :center)
      show_lane(sides, :right, cursor, columns, scales)
    })
  } else {
    ui.row(height: :fixed(max(rows + border_rows, height(sides, columns))), gap: 1, () => {
      show_lane(sides, :left, cursor, columns, scales)
      ui.column(width: :fixed(2), padding: (0, 1), () => ui.label("══", style: Style {
        bold: true,
      }))

      show_lane(sides, :right, cursor, columns, scales)
    })
  }
}

fn show_lane(sides: Equation, side: Side, cursor: Place?, columns: Size, scales: Scales) {
  border = Style { dim: cursor?.side != side }
  ui.panel("", width: :fill, border_style: border, () => {
    for place in sides.places(side) {
      ui.styled_text(term_row(sides, place, cursor == place, columns, scales), wraps: false)
    }
  })
}

// The earlier equations count too, so that a step that shrinks an amount shrinks its picture.
fn choose_scales(work: Attempt, columns: Size) -> Scales {
  var slots = slots_of(work.start, columns)
  for step in work.steps { slots.append(slots_of(step.after, columns)) }
  Map.of(Kind.all, kind => (kind, pictures.choose_scale(kind, slots)))
}

fn slots_of(sides: Equation, columns: Size) -> List<Slot> {
  sides.all_places().map(place => Slot {
    quantity: sides.quantity(sides.term_at(place)),
    columns: row_columns(place.side, columns)
      - (pointer_columns + term_text(sides, place, columns).char_count() + space_columns),
  })
}

// The columns inside a lane's border, on a screen that has this many. If there's an odd one to
// share, the layout gives it to the right lane.
fn row_columns(side: Side, columns: Size) -> Int {
  if columns < side_by_side_columns { return columns - margin_columns - border_columns }
  both = columns - margin_columns - between_columns
  (if side is :left { both / 2 } else { both - both / 2 }) - border_columns
}

fn term_row(
  sides: Equation,
  place: Place,
  is_chosen: Bool,
  columns: Size,
  scales: Scales,
) -> List<Run> {
  quantity = sides.quantity(sides.term_at(place))
  color = if place.spot is :shortfall(_) { :red } else { pictures.color_of(quantity.kind) }
  picture = scales[quantity.kind].map(scale => " {pictures.draw(quantity, scale)}") else ""
  [
    Run { text: if is_chosen { "▸" } else { " " }, style: Style { bold: true } },
    Run { text: term_text(sides, place, columns), style: Style { color, reverse: is_chosen } },
    Run { text: picture, style: Style { color } },
  ]
}

// The padding lines the pictures up. It stops at the border, or the row would end in an ellipsis.
fn term_text(sides: Equation, place: Place, columns: Size) -> Text {
  pile = sides.lane(place.side).piles[place.pile]
  branch = match place.spot {
    :amount => if pile.partner is none { "" } else { "┌ " }
    :partner => "├ "
    :shortfall(at) => if at + 1 < pile.shortfalls.size { "├ less " } else { "└ less " }
  }

  width = (row_columns(place.side, columns) - pointer_columns).clamp(0, label_columns)
  "{branch}{label(sides.quantity(sides.term_at(place)))}".pad_end(width)
}

fn label(quantity: Quantity) -> Text {
  plural = if quantity.amount.is_over_one() { "s" } else { "" }
  "{quantity.amount} {words.noun(quantity.kind)}{plural}"
}
