// The shifts that a family can sign up for, and those that it has.
import icons
import locale
import /share/units { in_words }
import /src/sign_ups { FamilyShifts, OfferedShift }
import ../parts { Card }
import ../shifts/places_picker { PlacesPicker }
import ../wording { places_free, shift_name }

// A term may have a shift every day, which would bury the rest of a phone's screen.
const shown_at_first = 4

// Where a shift is listed. One that's called off is among the coming ones, by its date, but isn't
// one of them.
type Listing = coming | called_off | earlier

fn listing_of(shift: OfferedShift) -> Listing {
  if shift.is_over { return :earlier }
  if shift.stage is :cancelled { :called_off } else { :coming }
}

pub view ShiftsCard(offered: FamilyShifts) {
  <Card title="Shifts" icon={icons.calendar_clock} class="shifts">
    // This is here even at 0, so that signing up doesn't move the buttons below it.
    if not offered.shifts.is_empty() {
      <p>
        <strong>"{in_words(offered.signed_up)} signed up for. "</strong>
        "Hours count once attendance is taken, so there's no need to log them."
      </p>
    }
    <ComingShifts
      shifts={offered.shifts.filter(shift => listing_of(shift) is :coming | :called_off)}
    />
    <EarlierShifts
      shifts={offered.shifts.filter(shift => listing_of(shift) is :earlier).reversed()}
    />
  </Card>
}

view ComingShifts(shifts: List<OfferedShift>) {
  live coming = shifts.count(shift => listing_of(shift) is :coming)

  if @coming == 0 { <p class="muted">"No shifts are coming up."</p> }
  if not shifts.is_empty() {
    <ShiftList
      shifts={shifts}
      at_first={soonest_and_own(shifts)}
      button="Show all {@coming} coming shifts"
    />
  }
}

// The first few that are coming, and every one that the family has places in.
fn soonest_and_own(shifts: [OfferedShift]) -> List<OfferedShift> {
  var shown = List<OfferedShift>(), coming = 0
  for shift in shifts {
    if coming < shown_at_first or shift.sign_up.places > 0 { shown.push(shift) }
    if listing_of(shift) is :coming { coming += 1 }
  }

  shown
}

view EarlierShifts(shifts: List<OfferedShift>) {
  if not shifts.is_empty() {
    <h3>"Earlier"</h3>
    <ShiftList
      shifts={shifts}
      at_first={shifts[..min(shifts.size, shown_at_first)].list()}
      button="Show all {shifts.size} earlier shifts"
    />
  }
}

// Starts with some of the shifts, and has a button that shows the rest.
view ShiftList(shifts: List<OfferedShift>, at_first: List<OfferedShift>, button: Str) {
  var shows_all = false
  live shown = if @shows_all { shifts } else { at_first }

  <ul class="list">
    for shift in @shown key shift.sign_up.shift_id { <ShiftRow shift={shift}/> }
  </ul>
  if @shown.size < shifts.size {
    <div><button on.click={@shows_all = true}>{button}</button></div>
  }
}

view ShiftRow(shift: OfferedShift) {
  live slot = shift.sign_up.slot

  <li>
    <div>
      <strong>{shift_name(@slot)}</strong>
      <small>
        "{locale.time(@slot.start)} · {in_words(@slot.length)}"
        if listing_of(shift) is :coming { " · {places_free(shift.free)}" }
      </small>
      if not shift.note.is_blank() { <small>{shift.note}</small> }
    </div>
    if shift.may_change {
      <PlacesPicker
        sign_up={shift.sign_up}
        free={shift.free}
        about="{shift_name(@slot)} at {locale.time(@slot.start)}"
      />
    } else if shift.stage is :cancelled {
      <span class="status danger">"Cancelled"</span>
    } else if shift.stage is :attended {
      <span class="status">"Attendance taken"</span>
    } else if shift.sign_up.places > 0 {
      <span class="status">
        "Signed up for {shift.sign_up.places.with_noun("place", "places")}"
      </span>
    }
  </li>
}
