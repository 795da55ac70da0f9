// The places that families hold in shifts. No answer here depends on another family, except by the
// number of places free.
import calls { Seen }
import json { Json }
import server/backend { Now, User }
import /share/units { Hours }
import ./access { Viewer }
import ./days { has_ended_everywhere }
import ./rows { Note }
import ./schedule { Places, Shift, Slot, Stage }
import ./state { State }
import ./terms { ListedTerm }

// All that a change of places depends on. The places free aren't here, so that a family which is
// beaten to one place can still have another.
pub data SignUp { shift_id: Text, family_id: Text, slot: Slot, places: Places }

pub fn shown(viewer: Viewer, id: Str, shift: Shift, family_id: Str) -> SignUp {
  places = access.places_of(viewer, shift, family_id)
  SignUp { shift_id: id, family_id, slot: shift.plan.slot, places }
}

pub data OfferedShift {
  sign_up: SignUp,
  hours: Hours,  // signed up for
  note: Note,
  free: Int,
  stage: Stage,
  is_over: Bool,  // Its attendance has been taken, or its day has ended everywhere.
  may_change: Bool,
}

// That's the name that a page from an earlier release reads.
pub OfferedShift is Json { is_over as "is_past" }

pub data FamilyShifts { signed_up: Hours, shifts: List<OfferedShift> }

// The coming shifts, and any others that the family has places in. This takes the same ids as
// `statements.of_family`, and is none if that has no statement.
export query of_family(
  user: User,
  now: Now,
  db: State,
  family_id: Text?,
  term_id: Text?,
) -> FamilyShifts? {
  viewer = access.viewer(db, user)
  id = family_id else try viewer.family_id
  _ = access.family_of(db, viewer, id)
  term = try terms.chosen_or_current(db, term_id, now)
  _ = try access.find_ledger(db, viewer, term.id, id)

  all = offered_in(db, viewer, now, term, id)
  wanted = all.filter(it => it.sign_up.places > 0 or (it.stage is :planned and not it.is_over))
  FamilyShifts {
    signed_up: all.sum(it => it.hours),
    shifts: wanted.sorted_by(it => it.sign_up.slot.when()),
  }
}

pub fn offered_in(
  db: State,
  viewer: Viewer,
  now: Moment,
  term: ListedTerm,
  family_id: Str,
) -> List<OfferedShift> {
  claim if viewer.may_see(family_id) { succeeds }
  claim if succeeds {
    identical(result, offered_from(db.shifts.entries(), viewer, now, term, family_id))
  }

  db.shifts_in(term.id).map(((id, shift)) => {
    offered(viewer, now, term, shift, shown(viewer, id, shift, family_id))
  })
}

fn offered(
  viewer: Viewer,
  now: Moment,
  term: ListedTerm,
  shift: Shift,
  sign_up: SignUp,
) -> OfferedShift {
  day = shift.plan.slot.day
  OfferedShift {
    sign_up,
    hours: shift.hours_for(sign_up.places),
    note: shift.plan.note,
    free: shift.free(),
    stage: shift.stage,
    is_over: shift.stage is :attended or has_ended_everywhere(day, now),
    may_change: shift.stage is :planned and not term.is_closed and viewer.may_sign_up_for(day, now),
  }
}

pub spec fn offered_from(
  saved: [(Text, Shift)],
  viewer: Viewer,
  now: Moment,
  term: ListedTerm,
  family_id: Str,
) -> [OfferedShift] {
  saved.filter(((_, shift)) => shift.term_id == term.id).map(((shift_id, shift)) => {
    places = shift.places_of(family_id)
    offered(viewer, now, term, shift, SignUp { shift_id, family_id, slot: shift.plan.slot, places })
  })
}

// Changes are made one at a time, so if two families want the last place, the second finds it gone.
export mutation set(user: User, now: Now, edit db: State, seen: Seen<SignUp>, places: Places) {
  claim if succeeds {
    db.shifts.row(seen.value.shift_id)?.places_of(seen.value.family_id) == places
  }

  viewer = access.viewer(db, user)
  (id, family_id) = (seen.value.shift_id, seen.value.family_id)
  _ = access.family_of(db, viewer, family_id)
  saved = db.planned_shift(id)
  _ = access.ledger_of(db, viewer, saved.term_id, family_id)
  if not viewer.may_sign_up_for(saved.plan.slot.day, now) {
    fail calls.invalid("That shift is over, so only a coordinator can change its places.")
  }

  current = shown(viewer, id, saved, family_id)
  seen.check_unchanged(current)
  if places == current.places { return }
  changed = saved.with_places(family_id, places) else fail calls.invalid(
    if saved.free() == 0 { "That shift is full." } else { "That shift has only 1 place free." }
  )

  db.revise_shift(id, changed)
}
