// Hours and dollars, which are both exact.

pub type Hours = Decimal(2)
pub type Usd = Decimal(2)

pub fn is_in_quarters(hours: Hours) -> Bool { hours.units % 25 == 0 }

// The number without the zeros at its end.
pub fn figure(hours: Hours) -> Text {
  text = "{hours}"
  text.strip_suffix(".00") else text.strip_suffix("0") else text
}

pub fn in_words(hours: Hours) -> Text {
  if hours == 1 { "1 hour" } else { "{figure(hours)} hours" }
}

expect figure(0) == "0" and figure(20) == "20" and figure(1.5) == "1.5" and figure(0.25) == "0.25"
expect in_words(1) == "1 hour" and in_words(10) == "10 hours"
