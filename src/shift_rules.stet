// What each rule about shifts in `State.rules` and `State.invariants` means.
part of state

fn changes_only_own_places(before: State, after: State, user_id: Str, time: Moment) -> Bool {
  home = before.homes.get(user_id)
  after.shifts.all_changes(before.shifts, (_, old_row, new_row) => {
    (some(was), some(now), some(family_id)) = (old_row, new_row, home) else return false
    now.differs_only_in_places_of(was, family_id)
      and not has_ended_everywhere(was.plan.slot.day, time)
  })
}

// Like the rule on gifts, this lets off a row that was wrong before the change.
fn overfills_no_shift(before: State, after: State) -> Bool {
  after.shifts.all_changes(before.shifts, (_, was, now) => is_overfull(was) or not is_overfull(now))
}

fn is_overfull(row: Shift?) -> Bool { row is some(shift) and shift.held() > shift.plan.places }

fn keeps_held_slots(before: State, after: State) -> Bool {
  after.shifts.all_changes(before.shifts, (_, old_row, new_row) => {
    was = old_row else return true
    was.held() <= 0 or new_row?.plan.slot == was.plan.slot
  })
}

fn is_new_shift_in_term(before: State, after: State) -> Bool {
  after.shifts.all_changes(before.shifts, (_, was, now) => {
    shift = now else return true
    was?.plan.slot.day == shift.plan.slot.day
      or (after.terms.get(shift.term_id) is some(term)
        and term.plan.first_day <= shift.plan.slot.day <= term.plan.last_day)
  })
}

fn leaves_out_no_shift(before: State, after: State) -> Bool {
  after.terms.all_changes(before.terms, (id, was, now) => {
    plan = now?.plan else return true
    was is none or was?.plan == plan or after.shift_left_out(id, plan) is none
  })
}

// By this, the other rules needn't allow for a shift that has gone or moved.
fn keeps_every_shift(before: State, after: State) -> Bool {
  after.shifts.all_changes(before.shifts, (_, was, now) => {
    was is none or was?.term_id == now?.term_id
  })
}

fn keeps_attended_shifts(before: State, after: State) -> Bool {
  after.shifts.all_changes(before.shifts, (_, old_row, new_row) => {
    (some(was), some(now)) = (old_row, new_row) else return true
    (was.stage is :planned and now.stage is :planned)
      or (now.stage is not :planned and now.plan == was.plan and now.sign_ups == was.sign_ups)
  })
}

fn keeps_cancelled_shifts(before: State, after: State) -> Bool {
  after.shifts.all_old_rows(before.shifts, was => was.stage is not :cancelled)
}

fn closes_with_attendance_taken(before: State, after: State) -> Bool {
  after.terms.all_changes(before.terms, (id, _, now) => {
    now?.is_closed != true or after.shift_holding_up_closing(id) is none
  })
}

fn keeps_closed_shifts(before: State, after: State) -> Bool {
  after.shifts.all_changes(before.shifts, (_, _, now) => {
    now is some(shift) and not before.is_closed(shift.term_id)
  })
}

// ## Credited hours

fn shift_of(row: Private<Entry>?) -> Text? { inside(try row)?.shift_id }

// Whether a change is to credited hours alone. Some rules on logged hours let those off, since
// `credits_only_by_attendance` covers them.
fn is_credit(old_row: Private<Entry>?, new_row: Private<Entry>?) -> Bool {
  (old_row is none or shift_of(old_row) is not none)
    and (new_row is none or shift_of(new_row) is not none)
}

fn credits_only_by_attendance(before: State, after: State) -> Bool {
  after.entries.all_changes(before.entries, (id, old_row, new_row) => {
    (shift_of(old_row) is none and shift_of(new_row) is none)
      or (is_from_saved_attendance(before, after, id, old_row)
        and is_from_saved_attendance(before, after, id, new_row))
  })
}

// Whether the row, if there is one, is its family's credit for a shift whose attendance was saved
// in this change.
fn is_from_saved_attendance(before: State, after: State, id: Str, row: Private<Entry>?) -> Bool {
  if row is none { return true }
  shift_id = shift_of(row) else return false
  shift = after.shifts.get(shift_id) else return false
  shift.stage is :attended
    and before.shifts.get(shift_id)?.revision != shift.revision
    and is_filed_as_credit(id, row, shift_id, shift)
}

fn is_filed_as_credit(id: Str, row: Private<Entry>?, shift_id: Str, shift: Shift) -> Bool {
  stored = row else return true
  entry = inside(stored) else return false
  id == credit_id(shift_id, stored.owner) and shift.could_credit(shift_id, entry)
}

fn cancels_with_no_credits(before: State, after: State) -> Bool {
  after.shifts.all_changes(before.shifts, (id, _, now) => {
    now?.stage is not some(:cancelled) or not after.has_credits(id)
  })
}

// ## For proofs

// The hours that a shift credits to a family.
pub spec fn State.credited(self, shift_id: Str, family_id: Str) -> HoursWorked? {
  stored = try @entries.row(credit_id(shift_id, family_id))
  entry = try inside(stored)
  if stored.owner == family_id and entry.is_approved() { entry.work.hours } else { none }
}

// The invariant of the loop that saves a shift's attendance. The rules follow from it.
pub spec fn is_crediting(
  before: State,
  after: State,
  shift_id: Str,
  shift: Shift,
  user_id: Str,
) -> Bool {
  edits_ledgers_fairly(before, after)
    and (every id: Text {
      (was, now) = (before.entries.row(id), after.entries.row(id))
      identical(was, now)
        or (is_filed_as_credit(id, was, shift_id, shift)
          and is_filed_as_credit(id, now, shift_id, shift)
          and (now is none or (logger_of(now) == user_id and names_only(status_of(now), user_id))))
    })
}
