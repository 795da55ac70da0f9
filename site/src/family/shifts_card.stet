// The shifts that a family can sign up for, and those that it has.
import icons
import locale
import /share/units { in_words }
import /src/sign_ups { FamilyShifts, OfferedShift }
import ../parts { Card }
import ../shifts/places_picker { PlacesPicker }
import ../wording { places_free, shift_name }

// A term may have a shift every day, which would bury the rest of a phone's screen.
const shown_at_first = 4

pub view ShiftsCard(offered: FamilyShifts) {
  live ahead = offered.shifts.filter(shift => not shift.is_past)
  live earlier = offered.shifts.filter(shift => shift.is_past).reversed()

  <Card title="Shifts" icon={icons.calendar_clock} class="shifts">
    // This is here even at 0, so that signing up doesn't move the buttons below it.
    if not offered.shifts.is_empty() {
      <p>
        <strong>"{in_words(offered.signed_up)} signed up for. "</strong>
        "Hours count once attendance is taken, so there's no need to log them."
      </p>
    }
    if not @ahead.any(is_counted) { <p class="muted">"No shifts are coming up."</p> }
    if not @ahead.is_empty() { <ShiftList shifts={@ahead} kind="coming"/> }
    if not @earlier.is_empty() {
      <h3>"Earlier"</h3>
      <ShiftList shifts={@earlier} kind="earlier"/>
    }
  </Card>
}

view ShiftList(shifts: List<OfferedShift>, kind: Str) {
  var shows_all = false
  live shown = if @shows_all { shifts } else { first_few(shifts) }

  <ul class="list">
    for shift in @shown key shift.sign_up.shift_id { <ShiftRow shift={shift}/> }
  </ul>
  if @shown.size < shifts.size {
    <div>
      <button on.click={@shows_all = true}>
        "Show all {shifts.count(is_counted)} {kind} shifts"
      </button>
    </div>
  }
}

// A cancelled shift is listed among the coming ones until its day has ended, but isn't one of them.
fn is_counted(shift: OfferedShift) -> Bool { shift.is_past or shift.stage is not :cancelled }

// Until it's past, a shift that the family has places in is never left out.
fn first_few(shifts: [OfferedShift]) -> List<OfferedShift> {
  var shown = List<OfferedShift>(), counted = 0
  for shift in shifts {
    if counted < shown_at_first or (shift.sign_up.places > 0 and not shift.is_past) {
      shown.push(shift)
    }

    if is_counted(shift) { counted += 1 }
  }

  shown
}

view ShiftRow(shift: OfferedShift) {
  live slot = shift.sign_up.slot

  <li>
    <div>
      <strong>{shift_name(@slot)}</strong>
      <small>
        "{locale.time(@slot.start)} · {in_words(@slot.length)}"
        if shift.stage is :planned and not shift.is_past { " · {places_free(shift.free)}" }
      </small>
      if not shift.note.is_blank() { <small>{shift.note}</small> }
    </div>
    if shift.may_change {
      <PlacesPicker
        sign_up={shift.sign_up}
        free={shift.free}
        about="{shift_name(@slot)} at {locale.time(@slot.start)}"
      />
    } else if shift.stage is :cancelled {
      <span class="status danger">"Cancelled"</span>
    } else if shift.stage is :attended {
      <span class="status">"Attendance taken"</span>
    } else if shift.sign_up.places > 0 {
      <span class="status">
        "Signed up for {shift.sign_up.places.with_noun("place", "places")}"
      </span>
    }
  </li>
}
