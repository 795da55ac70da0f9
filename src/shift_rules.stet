// What each rule about shifts in `State.rules` and `State.invariants` means.
part of state

fn leaves_shifts_alone(before: State, after: State) -> Bool {
  after.shifts.all_changes(before.shifts, (_, _, _) => false)
}

fn is_new_shift_in_term(before: State, after: State) -> Bool {
  after.shifts.all_changes(before.shifts, (_, was, now) => {
    shift = now else return true
    was?.plan.slot.day == shift.plan.slot.day
      or (after.terms.get(shift.term_id) is some(term)
        and term.plan.first_day <= shift.plan.slot.day <= term.plan.last_day)
  })
}

fn leaves_out_no_shift(before: State, after: State) -> Bool {
  after.terms.all_changes(before.terms, (id, was, now) => {
    plan = now?.plan else return true
    was is none or was?.plan == plan or after.shift_left_out(id, plan) is none
  })
}

// By this, the other rules needn't allow for a shift that has gone or moved.
fn keeps_every_shift(before: State, after: State) -> Bool {
  after.shifts.all_changes(before.shifts, (_, was, now) => {
    was is none or was?.term_id == now?.term_id
  })
}

fn keeps_cancelled_shifts(before: State, after: State) -> Bool {
  after.shifts.all_old_rows(before.shifts, was => was.stage is not :cancelled)
}

fn keeps_closed_shifts(before: State, after: State) -> Bool {
  after.shifts.all_changes(before.shifts, (_, _, now) => {
    now is some(shift) and not before.is_closed(shift.term_id)
  })
}
