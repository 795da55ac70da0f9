// The kinds of work that parents do.
import fields

pub table Job | label: Str {
  classroom   | "Classroom"
  cleaning    | "Cleaning"
  garden      | "Garden"
  repairs     | "Repairs"
  snacks      | "Snacks"
  fundraising | "Fundraising"
  committee   | "Committee"
  other       | "Other"
}

pub Job is fields.Fields
