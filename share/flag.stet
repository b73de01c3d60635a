// A report that an entry proved wrong.

pub table Problem | label: Str {
  hours           | "Wrong days or hours"
  conditions      | "Wrong conditions"
  contact         | "Wrong address or phone"
  gone            | "No longer running"
  other           | "Something else is wrong"
}

pub type Remark = Text where it.char_count() <= 500, "Keep this to 500 characters."

pub table Finding | label: Str {
  corrected       | "Corrected"
  was_right       | "No change needed"
}
