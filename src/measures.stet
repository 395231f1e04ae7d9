// The screen's measures, and what follows from its size alone.

// The blank columns on each side of a page.
pub const margin_columns = 1

// A smaller screen does without the list of forms, the lanes' spare rows and the gaps.
const roomy_columns = 80
const roomy_rows = 24

// On a narrower screen, one lane goes above the other.
const side_by_side_columns = 66

pub type Arrangement = side_by_side | stacked

pub type Screen {
  pub readonly page_columns: Size,  // between the margins
  pub readonly rows: Size,
  pub readonly is_roomy: Bool,
  pub readonly arrangement: Arrangement,  // of the lanes
}

pub fn Screen.new(columns: Size, rows: Size) -> Screen {
  Screen {
    page_columns: max(columns - 2 * margin_columns, 0),
    rows,
    is_roomy: columns >= roomy_columns and rows >= roomy_rows,
    arrangement: if columns < side_by_side_columns { :stacked } else { :side_by_side },
  }
}
