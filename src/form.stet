// Which figures a report has.

pub type Form = earnings | roll_forward
