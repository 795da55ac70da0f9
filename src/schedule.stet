// A shift as it's saved. A form shows the message that follows each `where`.
import fields
import time
import /share/jobs { Job }
import /share/units { Hours, is_in_quarters }
import ./rows { Note }

pub type Length = Hours
  where 0 < it <= 12 and is_in_quarters(it),
    "Enter up to 12 hours, to the quarter hour, such as 2.5."

pub type PlacesOffered = Int where 1 <= it <= 100, "Enter 1 to 100 places."

// What a family signs up for. `start` is by the school's clock, and is only shown.
pub data Slot { day: time.Date, start: time.TimeOfDay, length: Length, job: Job = :classroom }

// Everyone at the school may see this.
pub data ShiftPlan { slot: Slot, note: Note, places: PlacesOffered }

pub Slot is fields.Fields
pub ShiftPlan is fields.Fields

pub data Shift { term_id: Text, plan: ShiftPlan }
