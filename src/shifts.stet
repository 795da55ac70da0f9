// The shifts that a coordinator posts.
import calls
import fields
import time
import server/backend { Now, Staff, Tx }
import ./rows { TermPlan }
import ./schedule { Shift, ShiftPlan }
import ./state { State }
import ./terms { ListedTerm }

// Only a coordinator may see this.
pub data ListedShift { key id: Text, plan: ShiftPlan }

pub ListedShift is fields.Fields

pub data TermShifts { term: ListedTerm, shifts: List<ListedShift> }

pub fn listed(id: Str, shift: Shift) -> ListedShift { ListedShift { id, plan: shift.plan } }

// This is none if the school has no terms.
export query of_term(_: Staff, now: Now, db: State, term_id: Text?) -> TermShifts? {
  term = try terms.chosen_or_current(db, term_id, now)
  TermShifts { shifts: db.shifts_in(term.id).map(((id, shift)) => listed(id, shift)), term }
}

// Returns the new shifts' ids, soonest first.
export mutation post(
  _: Staff,
  edit db: State,
  edit tx: Tx,
  term_id: Text,
  plan: ShiftPlan,
  weekly_until: time.Date?,
) -> List<Text> {
  term = db.open_term(term_id).plan
  (first, last) = (plan.slot.day, weekly_until else plan.slot.day)
  check_in_term(first, term, field: "slot.day")
  check_in_term(last, term, field: "weekly_until")
  if last < first {
    fail calls.invalid("That's before the first shift.", field: "weekly_until")
  }

  var ids = List<Text>(), next = copy plan
  while first <= next.slot.day <= last {
    id = tx.new_id()
    db.shifts.insert(id, Shift { term_id, plan: next })
    ids.push(id)
    next.slot.day = next.slot.day.plus_days(7) else break
  }

  ids
}

fn check_in_term(day: time.Date, term: TermPlan, field: Str) {
  if not (term.first_day <= day <= term.last_day) {
    fail calls.invalid("That day isn't in {term.name}.", field: field)
  }
}
