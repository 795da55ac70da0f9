// A shift as it's saved. A form shows the message that follows each `where`.
import fields
import time
import /share/jobs { Job }
import /share/units { Hours, is_in_quarters }
import ./rows { Note, TermPlan }

pub type Length = Hours
  where 0 < it <= 12 and is_in_quarters(it),
    "Enter up to 12 hours, to the quarter hour, such as 2.5."

pub type PlacesOffered = Int where 1 <= it <= 100, "Enter 1 to 100 places."

// What a family signs up for. `start` is by the school's clock, and is only shown.
pub data Slot { day: time.Date, start: time.TimeOfDay, length: Length, job: Job = :classroom }

// Everyone at the school may see this.
pub data ShiftPlan { slot: Slot, note: Note, places: PlacesOffered }

pub type Stage = planned | cancelled

pub Slot is fields.Fields
pub ShiftPlan is fields.Fields
pub Stage is fields.Fields

// `revision` counts the changes, so that a decision can tell if there has been one since.
pub data Shift { term_id: Text, plan: ShiftPlan, stage: Stage = :planned, revision: Int = 0 }

pub fn Shift.is_left_out_of(self, term: TermPlan) -> Bool {
  @stage is not :cancelled and not (term.first_day <= @plan.slot.day <= term.last_day)
}

// For a refusal, which has to say which shift is in the way.
pub fn Shift.name(self) -> Text {
  Slot { day, start, job, .. } = @plan.slot
  date = "{time.month_names[day.month - 1]} {day.day}, {day.year}"
  "{job.label} on {date} at {start.hour}:{start.minute.zero_pad(2)}"
}
