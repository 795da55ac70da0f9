// Which days hours and shifts can be for. The server doesn't know the school's time zone, so a day
// counts as begun once it has begun anywhere, and as ended once it has ended everywhere.
import calls
import time
import ./rows { TermPlan }

const furthest_ahead_of_utc = 14h
const furthest_behind_utc = 12h

pub fn has_begun_somewhere(day: time.Date, now: Moment) -> Bool {
  day <= time.date(now + furthest_ahead_of_utc)
}

pub fn has_ended_everywhere(day: time.Date, now: Moment) -> Bool {
  day < time.date(now - furthest_behind_utc)
}

pub fn check_in_term(day: time.Date, term: TermPlan, field: Str) {
  if not (term.first_day <= day <= term.last_day) {
    fail calls.invalid("That day isn't in {term.name}.", field: field)
  }
}
