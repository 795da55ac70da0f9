// How amounts and dates are written on the page.
import locale
import time
import /share/units { Usd, in_words }
import /src/rows { TermPlan, Work }
import /src/schedule { Slot }

pub fn dollars(amount: Usd) -> Text {
  locale.money(amount, "USD", decimals: if amount.units % 100 == 0 { 0 } else { 2 })
}

pub fn term_days(plan: TermPlan) -> Text {
  "{locale.date(plan.first_day, :month_and_day)} to {locale.date(plan.last_day)}"
}

pub fn describe(work: Work) -> Text {
  "{in_words(work.hours)} on {locale.date(work.day, :month_and_day)}"
}

pub fn short_day(day: time.Date) -> Text {
  "{locale.date(day, :short_weekday)}, {locale.date(day, :month_and_day)}"
}

pub fn shift_name(slot: Slot) -> Text { "{slot.job.label} on {short_day(slot.day)}" }

pub fn places_free(free: Int) -> Text {
  if free == 0 { "Full" } else { "{free.with_noun("place", "places")} free" }
}
