// What a new player needs to know: the six forms to aim for, and the page of help.
import extra/term_ui as ui
import extra/tui { Style }
import ./forms { Form }
import ./styles { bold, faint }

const simple_form_columns = 30

const sections = [
  (
    "The game",
    "In Baghdad around the year 820, al-Khwarizmi wrote algebra in words, and without negative numbers. He brought each problem to one of six forms, and had a recipe for each. Do the same, in as few moves as you can.",
  ),
  (
    "Roots, squares and dirhams",
    "The root is the unknown, and the square is the root times itself. Plain numbers are counted in dirhams, which are coins. An amount may fall short, as in \"ten dirhams less a root\", but nothing is ever less than nothing.",
  ),
  (
    "The pictures",
    "A tile is a square, a stroke is a root and a dot is a dirham. If a picture ends in ×5, each of its marks stands for five, and likewise for other numbers. A small ▪ or · at the end is a part of a mark.",
  ),
  (
    "r  Restore (al-jabr)",
    "Point at a shortfall, and add it to both sides. Its own amount is made whole, and the other side grows. This move gave algebra its name.",
  ),
  (
    "b  Balance (al-muqabala)",
    "Point at an amount whose kind is on both sides, and take the smaller from both. You needn't restore first: any shortfalls stay under what's left, so long as that's still larger than they are. If one of a pair is used up, the other keeps the shortfall.",
  ),
  (
    "s  Scale",
    "Point at the squares, and divide or multiply everything so that there's a single one. If there are no squares, make a single root.",
  ),
]

// The three simple forms, beside the three that have three terms.
pub fn show_forms(reached: Set<Form>) {
  ui.row(() => {
    ui.column(width: :fixed(simple_form_columns), () => {
      for form in Form.all[..3] { show_form(form, reached.has(form)) }
    })

    ui.column(width: :fill, () => {
      for form in Form.all[3..] { show_form(form, reached.has(form)) }
    })
  })
}

fn show_form(form: Form, is_reached: Bool) {
  (mark, style) = if is_reached { ("◆", Style { color: :green }) } else { ("◇", faint) }

  ui.label("{mark} {form.number()} {form.title}", style: style)
}

pub fn show_help() {
  ui.scroll("help", () => {
    for (title, text) in sections {
      ui.text(title, style: bold)
      ui.text(text)
      ui.label("")
    }

    // A small screen has no other list of them.
    ui.text("The six forms", style: bold)
    for form in Form.all { ui.text("{form.number()} {form.title}") }
  })
}
