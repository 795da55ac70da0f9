// The rows that the server saves. A form shows the message that follows each `where`.
import time
import ./ledger { Rate, Requirement }

pub type UserName = Text
  where not it.is_blank() and it.char_count() <= 100, "Enter a name of up to 100 characters."

pub type Title = Text
  where not it.is_blank() and it.char_count() <= 40, "Enter a name of up to 40 characters."

// A family that has left the school is no longer enrolled, and keeps its records.
pub data Family { name: Title, is_enrolled: Bool = true }

// Everyone at the school may see this. `rate` is the fee for each hour that's missed.
pub data TermPlan {
  name: Title,
  first_day: time.Date,
  last_day: time.Date,
  required: Requirement,
  rate: Rate,
}

pub data Term { plan: TermPlan, is_closed: Bool = false }
