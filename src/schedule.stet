// A shift as it's saved. A form shows the message that follows each `where`.
import fields
import time
import server/store
import /share/jobs { Job }
import /share/units { Hours, is_in_quarters }
import ./rows { Entry, Note, TermPlan }

pub type Length = Hours
  where 0 < it <= 12 and is_in_quarters(it),
    "Enter up to 12 hours, to the quarter hour, such as 2.5."

pub type PlacesOffered = Int where 1 <= it <= 100, "Enter 1 to 100 places."
pub type Places = Int where 0 <= it <= 2, "A family can hold one or two places."

// What a family signs up for. `start` is by the school's clock, and is only shown.
pub data Slot { day: time.Date, start: time.TimeOfDay, length: Length, job: Job = :classroom }

pub fn Slot.when(self) -> (time.Date, time.TimeOfDay) { (@day, @start) }

// Everyone at the school may see this.
pub data ShiftPlan { slot: Slot, note: Note, places: PlacesOffered }

pub type Stage = planned | attended | cancelled

pub Slot is fields.Fields
pub ShiftPlan is fields.Fields
pub Stage is fields.Fields

// Who holds places is private. main.stet lists the code that may call the functions that tell.
pub type SignUps { by_family: Map<Text, Places> = Map() }

pub SignUps is store.Row

// `revision` counts the changes, so that a decision can tell if there has been one since.
pub data Shift {
  term_id: Text,
  plan: ShiftPlan,
  sign_ups: SignUps = SignUps {},
  stage: Stage = :planned,
  revision: Int = 0,
}

pub fn Shift.places_of(self, family_id: Str) -> Places { @sign_ups.by_family.get(family_id) else 0 }

pub fn Shift.held(self) -> Int { @sign_ups.by_family.values().sum() }

pub fn Shift.free(self) -> Int { @plan.places - @held() }

// The hours that these places are signed up for, which count toward nothing.
pub fn Shift.hours_for(self, places: Places) -> Hours {
  if @stage is :planned { Hours(@plan.slot.length) * places } else { 0 }
}

// Returns none if there's no room.
pub fn Shift.with_places(self, family_id: Str, places: Places) -> Shift? {
  spec wanted = @held() - @places_of(family_id) + places
  claim (result is not none) == (wanted <= @plan.places)
  claim if result is some(changed) { changed.held() == wanted }
  claim if result is some(changed) { changed.places_of(family_id) == places }
  claim if result is some(changed) { changed.differs_only_in_places_of(self, family_id) }

  if places - @places_of(family_id) > @free() { return none }
  var changed = copy self
  if places == 0 {
    _ = changed.sign_ups.by_family.swap_remove(family_id)
  } else {
    changed.sign_ups.by_family[family_id] = places
  }

  changed
}

pub fn Shift.differs_only_in_places_of(self, other: Shift, family_id: Str) -> Bool {
  claim if result {
    every id: Text { id == family_id or @places_of(id) == other.places_of(id) }
  }

  (@term_id, @plan, @stage) == (other.term_id, other.plan, other.stage)
    and @sign_ups.by_family.all((id, places) => id == family_id or other.places_of(id) == places)
    and other.sign_ups.by_family.all((id, places) => id == family_id or @places_of(id) == places)
}

pub fn Shift.holds_up_closing(self) -> Bool { @stage is :planned and @held() > 0 }

pub fn Shift.is_left_out_of(self, term: TermPlan) -> Bool {
  @stage is not :cancelled and not (term.first_day <= @plan.slot.day <= term.last_day)
}

// Whether the entry is as this shift would credit it, whatever its hours.
pub fn Shift.could_credit(self, id: Str, entry: Entry) -> Bool {
  entry.shift_id == id
    and entry.is_approved()
    and entry.term_id == @term_id
    and (entry.work.day, entry.work.job) == (@plan.slot.day, @plan.slot.job)
}

// For a refusal, which has to say which shift is in the way.
pub fn Shift.name(self) -> Text {
  Slot { day, start, job, .. } = @plan.slot
  date = "{time.month_names[day.month - 1]} {day.day}, {day.year}"
  "{job.label} on {date} at {start.hour}:{start.minute.zero_pad(2)}"
}
