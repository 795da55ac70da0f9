// The rows that the server saves. A form shows the message that follows each `where`.
import fields
import time
import /share/jobs { Job }
import /share/units { Hours, is_in_quarters }
import ./ledger { Rate, Requirement }

pub type UserName = Text
  where not it.is_blank() and it.char_count() <= 100, "Enter a name of up to 100 characters."

pub type Title = Text
  where not it.is_blank() and it.char_count() <= 40, "Enter a name of up to 40 characters."

pub type Note = Text where it.char_count() <= 300, "Keep this to 300 characters."

pub type Reason = Text
  where not it.is_blank() and it.char_count() <= 300, "Say why, in up to 300 characters."

pub type HoursWorked = Hours
  where 0 < it <= 24 and is_in_quarters(it),
    "Enter up to 24 hours, to the quarter hour, such as 1.5."

// A family's first and last days at the school. Either may be left open.
pub data Stay { first_day: time.Date? = none, last_day: time.Date? = none }

spec fn Stay.has_day(self, day_number: Int) -> Bool {
  (if @first_day is some(first) { first.day_number() <= day_number })
    and (if @last_day is some(last) { day_number <= last.day_number() })
}

// A family that has left the school is no longer enrolled, and keeps its records.
pub data Family { name: Title, is_enrolled: Bool = true, stay: Stay = Stay {} }

// Everyone at the school may see this. `rate` is the fee for each hour that's missed.
pub data TermPlan {
  name: Title,
  first_day: time.Date,
  last_day: time.Date,
  required: Requirement,
  rate: Rate,
}

// First and last days count.
pub fn TermPlan.shares_a_day_with(self, other: TermPlan) -> Bool {
  claim result == any day: time.Date {
    @first_day <= day <= @last_day and other.first_day <= day <= other.last_day
  }

  latest_start = if @first_day < other.first_day { other.first_day } else { @first_day }
  latest_start <= @last_day and latest_start <= other.last_day
}

// How many of the term's days fall within the stay. First and last days count.
pub fn TermPlan.days_within(self, stay: Stay) -> Int {
  spec term_days = range_list(@first_day.day_number(), @last_day.day_number() + 1)
  claim result == term_days.count(day => stay.has_day(day))

  first = max(@first_day.day_number(), (stay.first_day else @first_day).day_number())
  last = min(@last_day.day_number(), (stay.last_day else @last_day).day_number())
  proof count_days(stay, @first_day.day_number(), @last_day.day_number() + 1)
  max(0, last - first + 1)
}

proof fn count_days(stay: Stay, start: Int, end: Int) {
  spec from = if stay.first_day is some(first) { max(start, first.day_number()) } else { start }
  spec to = if stay.last_day is some(last) { min(end, last.day_number() + 1) } else { end }
  claim range_list(start, end).count(day => stay.has_day(day)) == max(0, to - from)

  decreases max(0, end - start)

  if start < end {
    count_days(stay, start, end - 1)
    prove range_list(start, end) == range_list(start, end - 1) + [end - 1]
  }
}

pub fn TermPlan.days(self) -> Int { @days_within(Stay {}) }

// The part of the requirement that falls to a family with these dates, rounded down to the quarter
// hour.
pub fn TermPlan.required_for(self, stay: Stay) -> Requirement {
  // Dates never cost a family more, and having none changes nothing.
  claim result <= @required
  claim if stay.first_day is none and stay.last_day is none { result == @required }

  (part, whole) = (@days_within(stay), @days())
  if part == whole { return @required }
  quarters = @required.units / 25 * part / whole
  Hours.units(quarters * 25)
}

// This stands apart, since its products would slow every proof that calls `required_for`.
pub proof fn a_part_is_rounded_down_to_the_quarter(plan: TermPlan, stay: Stay) {
  // What rounding drops, times the term's days.
  spec dropped =
    plan.required.units * plan.days_within(stay) - plan.required_for(stay).units * plan.days()
  claim if plan.first_day <= plan.last_day { 0 <= dropped < 25 * plan.days() }
}

pub data Term { plan: TermPlan, is_closed: Bool = false }

pub data Work { day: time.Date, hours: HoursWorked, job: Job = :classroom, note: Note }

pub Work is fields.Fields

pub type Status = waiting | approved(user_id: Text) | sent_back(user_id: Text, reason: Reason)

// `logged_by` is the parent who last logged or edited it. If a shift credited it, it's the
// coordinator who last set its hours.
pub data Entry {
  term_id: Text,
  work: Work,
  logged_by: Text,
  status: Status = :waiting,
  shift_id: Text? = none,
}

// The id of the hours that a shift credits to a family. There's only the one, so a shift can't
// credit a family twice, and it tells that family nothing about who else was credited.
pub fn credit_id(shift_id: Str, family_id: Str) -> Text { "{shift_id}-{family_id}" }

pub fn Entry.is_credited(self) -> Bool { @shift_id is not none }

pub fn Entry.is_approved(self) -> Bool { @status is :approved(_) }

pub fn Entry.approved_hours(self) -> Hours {
  if @is_approved() { @work.hours } else { 0 }
}
