// How amounts and dates are written on the page.
import locale
import /share/units { Usd }
import /src/rows { TermPlan }

pub fn dollars(amount: Usd) -> Text {
  locale.money(amount, "USD", decimals: if amount.units % 100 == 0 { 0 } else { 2 })
}

pub fn term_days(plan: TermPlan) -> Text {
  "{locale.date(plan.first_day, :month_and_day)} to {locale.date(plan.last_day)}"
}
