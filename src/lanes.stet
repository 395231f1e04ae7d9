// Draws the two lanes of an equation: a row for each term, with a picture of its amount.
import extra/term_ui as ui
import extra/tui { Run, Style }
import ./attempt { Attempt }
import ./equation { Equation, Kind, Place, Quantity, Side }
import ./fraction { Positive }
import ./measures { Screen }
import ./pictures { Slot }
import ./styles { bold }
import ./writer

const label_columns = 19
const border_rows = 2

// What else takes up a lane's width, beside the labels and the pictures.
const border_columns = 2
const pointer_columns = 1
const space_columns = 1  // before a picture

// What's between the lanes: the equals sign with a gap on each side, or else a row for "equal".
const sign_columns = 2
const gap_columns = 1
const between_columns = sign_columns + 2 * gap_columns
const between_rows = 1

// Side by side, lanes with few terms are filled out with blank rows, to at least this many rows.
// `slight` puts one under a lone term. `full` has room for three piles and three shortfalls, so
// that the lanes keep their size as terms move.
pub table Padding | rows: Size {
  tight           | 0
  slight          | 2
  full            | 6
}

// A kind that has no scale has no pictures.
type Scales = Map<Kind, Positive?>

// The fewest rows that show every term.
pub fn height(sides: Equation, screen: Screen) -> Size {
  (left_rows, right_rows) = (sides.places(:left).size, sides.places(:right).size)
  match screen.arrangement {
    :side_by_side => max(left_rows, right_rows) + border_rows
    :stacked => left_rows + between_rows + right_rows + 2 * border_rows
  }
}

// The lanes' height is fixed, so on a short screen it's the rest of the page that's cut, and not a
// term.
pub fn show(work: Attempt, cursor: Place?, screen: Screen, padding: Padding) {
  (sides, scales) = (work.current(), choose_scales(work, screen))
  needed = height(sides, screen)
  padded = max(needed, padding.rows + border_rows)
  match screen.arrangement {
    :side_by_side => ui.row(height: :fixed(padded), gap: gap_columns, () => {
      show_lane(sides, :left, cursor, screen, scales)
      ui.column(width: :fixed(sign_columns), padding: (0, 1), () => ui.label("══", style: bold))
      show_lane(sides, :right, cursor, screen, scales)
    })
    :stacked => ui.column(height: :fixed(needed), () => {
      show_lane(sides, :left, cursor, screen, scales)
      ui.label("equal", align: :center)
      show_lane(sides, :right, cursor, screen, scales)
    })
  }
}

fn show_lane(sides: Equation, side: Side, cursor: Place?, screen: Screen, scales: Scales) {
  border = Style { dim: cursor?.side != side }
  ui.panel("", width: :fill, border_style: border, () => {
    for place in sides.places(side) {
      ui.styled_text(term_row(sides, place, cursor == place, screen, scales), wraps: false)
    }
  })
}

// The earlier equations count too, so that a step that shrinks an amount shrinks its picture.
fn choose_scales(work: Attempt, screen: Screen) -> Scales {
  var slots = slots_of(work.start, screen)
  for step in work.steps { slots.append(slots_of(step.after, screen)) }
  Map.of(Kind.all, kind => (kind, pictures.choose_scale(kind, slots)))
}

fn slots_of(sides: Equation, screen: Screen) -> List<Slot> {
  sides.all_places().map(place => Slot {
    quantity: sides.quantity(sides.term_at(place)),
    columns: row_columns(place.side, screen)
      - (pointer_columns + term_text(sides, place, screen).char_count() + space_columns),
  })
}

// The columns inside a lane's border. If there's an odd one to share, term_ui gives it to the right
// lane.
fn row_columns(side: Side, screen: Screen) -> Int {
  both = screen.page_columns - between_columns
  lane_columns = match screen.arrangement {
    :side_by_side => if side is :left { both / 2 } else { both - both / 2 }
    :stacked => screen.page_columns
  }

  lane_columns - border_columns
}

fn term_row(
  sides: Equation,
  place: Place,
  is_chosen: Bool,
  screen: Screen,
  scales: Scales,
) -> List<Run> {
  quantity = sides.quantity(sides.term_at(place))
  color = if place.spot is :shortfall(_) { :red } else { pictures.color_of(quantity.kind) }
  picture = scales[quantity.kind].map(scale => " {pictures.draw(quantity, scale)}") else ""
  [
    Run { text: if is_chosen { "▸" } else { " " }, style: bold },
    Run { text: term_text(sides, place, screen), style: Style { color, reverse: is_chosen } },
    Run { text: picture, style: Style { color } },
  ]
}

// The padding lines the pictures up. It stops at the border, or the row would end in an ellipsis.
fn term_text(sides: Equation, place: Place, screen: Screen) -> Text {
  pile = sides.lane(place.side).piles[place.pile]
  branch = match place.spot {
    :amount => if pile.partner is none { "" } else { "┌ " }
    :partner => "├ "
    :shortfall(at) => if at + 1 < pile.shortfalls.size { "├ less " } else { "└ less " }
  }

  width = (row_columns(place.side, screen) - pointer_columns).clamp(0, label_columns)
  "{branch}{label(sides.quantity(sides.term_at(place)))}".pad_end(width)
}

fn label(quantity: Quantity) -> Text {
  plural = if quantity.amount.is_over_one() { "s" } else { "" }
  "{quantity.amount} {writer.noun(quantity.kind)}{plural}"
}
