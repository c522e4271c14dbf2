// Which figures a report has, and what they're counted in.

pub type Unit = cents | dollars

pub table Form | headings: Str {
  earnings     | "written_cents,earned_cents,earned_to_date_cents,unearned_cents"
  roll_forward | "opening_cents,new_cents,returned_cents,earned_cents,closing_cents,advance_cents"
}

pub fn Form.headings_in(self, unit: Unit) -> Text { @headings.replace("_cents", "_{unit.name}") }

// The number of figures on a line.
pub fn Form.width(self) -> Size {
  match self {
    :earnings => 4
    :roll_forward => 6
  }
}
