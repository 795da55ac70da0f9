// The places that families hold in shifts. No answer here depends on another family, except by the
// number of places free.
import calls { Seen }
import server/backend { Now, User }
import /share/units { Hours }
import ./access { Viewer }
import ./rows { Note }
import ./schedule { Places, Shift, Slot, Stage, has_ended_everywhere }
import ./state { State }
import ./terms

// All that a change of places depends on. The places free aren't here, so that a family which is
// beaten to one place can still have another.
pub data SignUp { shift_id: Text, family_id: Text, slot: Slot, places: Places }

pub fn shown(viewer: Viewer, id: Str, shift: Shift, family_id: Str) -> SignUp {
  places = access.places_of(viewer, shift, family_id)
  SignUp { shift_id: id, family_id, slot: shift.plan.slot, places }
}

pub data OfferedShift {
  sign_up: SignUp,
  note: Note,
  free: Int,
  stage: Stage,
  is_past: Bool,
  may_change: Bool,
}

pub data FamilyShifts { signed_up: Hours, shifts: List<OfferedShift> }

// The coming shifts, and any others that the family has places in. This takes the same ids as
// `statements.of_family`, and is none if that has no statement.
export query of_family(
  user: User,
  now: Now,
  db: State,
  family_id: Text?,
  term_id: Text?,
) -> FamilyShifts? {
  viewer = access.viewer(db, user)
  id = family_id else try viewer.family_id
  _ = access.family_of(db, viewer, id)
  term = try terms.chosen_or_current(db, term_id, now)
  _ = try access.find_ledger(db, viewer, term.id, id)

  posted = db.shifts_in(term.id)
  all = posted.map(((shift_id, shift)) => offered(viewer, now, term.is_closed, shift_id, shift, id))
  FamilyShifts {
    signed_up: hours_of(viewer, posted, id),
    shifts: all.filter(it => it.sign_up.places > 0 or (it.stage is :planned and not it.is_past)),
  }
}

fn offered(
  viewer: Viewer,
  now: Moment,
  is_closed: Bool,
  id: Str,
  shift: Shift,
  family_id: Str,
) -> OfferedShift {
  day = shift.plan.slot.day
  OfferedShift {
    sign_up: shown(viewer, id, shift, family_id),
    note: shift.plan.note,
    free: shift.free(),
    stage: shift.stage,
    is_past: has_ended_everywhere(day, now),
    may_change: shift.stage is :planned and not is_closed and viewer.may_sign_up_for(day, now),
  }
}

// The hours that a family has signed up for, which count toward nothing.
pub fn hours_of(viewer: Viewer, posted: [(Text, Shift)], family_id: Str) -> Hours {
  Hours.units(posted.sum(((_, shift)) => {
    places = access.places_of(viewer, shift, family_id)
    if shift.stage is :planned { shift.plan.slot.length.units * places } else { 0 }
  }))
}

// Changes are made one at a time, so if two families want the last place, the second finds it gone.
export mutation set(user: User, now: Now, edit db: State, seen: Seen<SignUp>, places: Places) {
  viewer = access.viewer(db, user)
  (id, family_id) = (seen.value.shift_id, seen.value.family_id)
  saved = db.planned_shift(id)
  _ = access.ledger_of(db, viewer, saved.term_id, family_id)
  if not viewer.may_sign_up_for(saved.plan.slot.day, now) {
    fail calls.invalid("That shift is over, so only a coordinator can change its places.")
  }

  current = shown(viewer, id, saved, family_id)
  seen.check_unchanged(current)
  if places == current.places { return }
  changed = saved.with_places(family_id, places) else fail calls.invalid(
    if saved.free() == 0 { "That shift is full." } else { "That shift has only 1 place free." }
  )

  db.revise_shift(id, changed)
}
