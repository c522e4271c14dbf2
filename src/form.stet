// Which figures a report has, and what they're counted in.

pub type Unit = cents | dollars

pub table Form | figure_names: Str {
  earnings     | "written earned earned_to_date unearned"
  roll_forward | "opening new returned earned closing advance"
}

// The headings of the figures' columns, as CSV.
pub fn Form.headings(self, unit: Unit) -> Text {
  @figure_names.words().map(name => "{name}_{unit.name}").join(",")
}

// The number of figures on a line.
pub fn Form.width(self) -> Size {
  match self {
    :earnings => 4
    :roll_forward => 6
  }
}
