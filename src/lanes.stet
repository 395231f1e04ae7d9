// Draws the two lanes of an equation: a row for each term, with a picture of its amount.
import extra/term_ui as ui
import extra/tui { Run, Style }
import ./equation { Equation, Place, Quantity, Side }
import ./pictures
import ./words

// On a narrower screen, one lane goes above the other.
const side_by_side_columns = 66
const label_columns = 19
const border_rows = 2

// Side by side, the lanes are at least `rows` tall. Their height is fixed, so on a short screen
// it's the rest of the page that's cut, and not a term.
pub fn show(sides: Equation, cursor: Place?, columns: Size, rows: Size) {
  (left_rows, right_rows) = (sides.places(:left).size, sides.places(:right).size)
  if columns < side_by_side_columns {
    ui.column(height: :fixed(left_rows + 1 + right_rows + 2 * border_rows), () => {
      show_lane(sides, :left, cursor)
      ui.label("equal", align: :center)
      show_lane(sides, :right, cursor)
    })
  } else {
    ui.row(height: :fixed(max(rows, max(left_rows, right_rows)) + border_rows), gap: 1, () => {
      show_lane(sides, :left, cursor)
      ui.column(width: :fixed(2), padding: (0, 1), () => ui.label("══", style: Style {
        bold: true,
      }))

      show_lane(sides, :right, cursor)
    })
  }
}

fn show_lane(sides: Equation, side: Side, cursor: Place?) {
  border = Style { dim: cursor?.side != side }
  ui.panel("", width: :fill, border_style: border, () => {
    for place in sides.places(side) {
      ui.styled_text(term_row(sides, place, cursor == place), wraps: false)
    }
  })
}

fn term_row(sides: Equation, place: Place, is_chosen: Bool) -> List<Run> {
  quantity = sides.quantity(sides.term_at(place))
  color = if place.shortfall is none { pictures.color_of(quantity.kind) } else { :red }
  branch = match place.shortfall {
    none => ""
    some(at) if at + 1 < sides.lane(place.side).piles[place.pile].shortfalls.size => "├ less "
    some(_) => "└ less "
  }

  text = "{branch}{label(quantity)}".pad_end(label_columns)
  [
    Run { text: if is_chosen { "▸" } else { " " }, style: Style { bold: true } },
    Run { text, style: Style { color, reverse: is_chosen } },
    Run { text: " {pictures.draw(quantity, 1)}", style: Style { color } },
  ]
}

fn label(quantity: Quantity) -> Text {
  plural = if quantity.amount.is_over_one() { "s" } else { "" }
  "{quantity.amount} {words.noun(quantity.kind)}{plural}"
}
