// The shifts that a coordinator posts.
import calls { Edit, Seen }
import fields
import time
import unicode
import server/backend { Now, Staff, Tx }
import ./access { Viewer }
import ./days { check_in_term, has_begun_somewhere }
import ./rows { HoursWorked }
import ./same_work
import ./schedule { Shift, ShiftPlan, Stage }
import ./sign_ups { SignUp }
import ./state { State }
import ./terms { ListedTerm }

// Only a coordinator may see this. A decision is refused if it has changed, so nothing in it
// depends on the time.
pub data ListedShift {
  key id: Text,
  plan: ShiftPlan,
  held: Int,
  stage: Stage,
  holds_up_closing: Bool,
  revision: Int,
}

pub ListedShift is fields.Fields

// `begun` has the ids of the shifts whose day has come, so that attendance can be taken.
pub data TermShifts { term: ListedTerm, shifts: List<ListedShift>, begun: Set<Text> }

pub fn listed(id: Str, shift: Shift) -> ListedShift {
  ListedShift {
    id,
    plan: shift.plan,
    held: shift.held(),
    stage: shift.stage,
    holds_up_closing: shift.holds_up_closing(),
    revision: shift.revision,
  }
}

// This is none if the school has no terms.
export query of_term(_: Staff, now: Now, db: State, term_id: Text?) -> TermShifts? {
  term = try terms.chosen_or_current(db, term_id, now)
  all = db.shifts_in(term.id).map(((id, shift)) => listed(id, shift))
  begun = all.filter(shift => has_begun_somewhere(shift.plan.slot.day, now))
  TermShifts {
    term,
    shifts: all.sorted_by(shift => shift.plan.slot.when()),
    begun: Set.of(begun.map(shift => shift.id)),
  }
}

// `has_logged` is whether the family has logged the shift's day and job itself, and
// `has_other_credit` whether another shift has credited it for them.
pub data SheetLine {
  key id: Text,
  name: Text,
  sign_up: SignUp,
  credited: HoursWorked?,
  has_logged: Bool,
  has_other_credit: Bool,
}

// This has a line for every family in the term, in the order of their names.
pub data ShiftSheet {
  shift: ListedShift,
  term: ListedTerm,
  has_begun: Bool,
  families: List<SheetLine>,
}

export query sheet(staff: Staff, now: Now, db: State, id: Text) -> ShiftSheet {
  viewer = access.coordinator(db, staff)
  shift = db.shift(id)
  lines = access.all_ledgers(db, viewer, shift.term_id).map(((family_id, _)) => {
    alike = same_work.matching_slot(db, viewer, family_id, shift.plan.slot)
    SheetLine {
      id: family_id,
      name: access.family_of(db, viewer, family_id).name,
      sign_up: sign_ups.shown(viewer, id, shift, family_id),
      credited: access.credit_of(db, viewer, id, family_id)?.work.hours,
      has_logged: alike.any(entry => not entry.is_credited()),
      has_other_credit: alike.any(entry => entry.is_credited() and entry.shift_id != id),
    }
  })

  ShiftSheet {
    shift: listed(id, shift),
    term: terms.with_id(db, shift.term_id),
    has_begun: has_begun_somewhere(shift.plan.slot.day, now),
    families: lines.sorted_by(line => unicode.name_key(line.name)),
  }
}

// Returns the new shifts' ids, soonest first.
export mutation post(
  _: Staff,
  edit db: State,
  edit tx: Tx,
  term_id: Text,
  plan: ShiftPlan,
  weekly_until: time.Date?,
) -> List<Text> {
  term = db.open_term(term_id).plan
  (first, last) = (plan.slot.day, weekly_until else plan.slot.day)
  check_in_term(first, term, field: "slot.day")
  check_in_term(last, term, field: "weekly_until")
  if last < first {
    fail calls.invalid("That's before the first shift.", field: "weekly_until")
  }

  var ids = List<Text>(), next = copy plan
  while first <= next.slot.day <= last {
    invariant every other: Text {
      identical((old db).shifts.row(other), db.shifts.row(other))
        or db.shifts.row(other)?.stage is some(:planned)
    }

    id = tx.new_id()
    db.shifts.insert(id, Shift { term_id, plan: next })
    ids.push(id)
    next.slot.day = next.slot.day.plus_days(7) else break
  }

  ids
}

export mutation update(_: Staff, edit db: State, id: Text, change: Edit<ShiftPlan>) -> ShiftPlan {
  saved = db.planned_shift(id)
  plan = change.over(saved.plan)
  check_in_term(plan.slot.day, db.open_term(saved.term_id).plan, field: "slot.day")
  if saved.held() > 0 and plan.slot != saved.plan.slot {
    fail calls.invalid(
      "Families hold places in this shift, so only its note and places can change."
    )
  }

  if plan.places < saved.held() {
    fail calls.invalid("Families already hold {saved.held()} places.", field: "places")
  }

  if plan != saved.plan { db.revise_shift(id, Shift { ..saved, plan }) }
  plan
}

export mutation cancel(_: Staff, edit db: State, seen: Seen<ListedShift>) {
  id = seen.value.id
  saved = db.open_shift(id)
  seen.check_unchanged(listed(id, saved))
  if db.has_credits(id) {
    fail calls.invalid("That shift has credited hours. Correct its attendance to nobody first.")
  }

  db.revise_shift(id, Shift { ..saved, stage: :cancelled })
}
