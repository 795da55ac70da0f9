// What each rule about shifts in `State.rules` and `State.invariants` means.
part of state

fn changes_only_own_places(before: State, after: State, user_id: Str, time: Moment) -> Bool {
  home = before.homes.get(user_id)
  after.shifts.all_changes(before.shifts, (_, old_row, new_row) => {
    (some(was), some(now), some(family_id)) = (old_row, new_row, home) else return false
    now.differs_only_in_places_of(was, family_id)
      and not has_ended_everywhere(was.plan.slot.day, time)
  })
}

// Like the rule on gifts, this lets off a row that was wrong before the change.
fn overfills_no_shift(before: State, after: State) -> Bool {
  after.shifts.all_changes(before.shifts, (_, was, now) => is_overfull(was) or not is_overfull(now))
}

fn is_overfull(row: Shift?) -> Bool { row is some(shift) and shift.held() > shift.plan.places }

fn keeps_held_slots(before: State, after: State) -> Bool {
  after.shifts.all_changes(before.shifts, (_, old_row, new_row) => {
    was = old_row else return true
    was.held() <= 0 or new_row?.plan.slot == was.plan.slot
  })
}

fn is_new_shift_in_term(before: State, after: State) -> Bool {
  after.shifts.all_changes(before.shifts, (_, was, now) => {
    shift = now else return true
    was?.plan.slot.day == shift.plan.slot.day
      or (after.terms.get(shift.term_id) is some(term)
        and term.plan.first_day <= shift.plan.slot.day <= term.plan.last_day)
  })
}

fn leaves_out_no_shift(before: State, after: State) -> Bool {
  after.terms.all_changes(before.terms, (id, was, now) => {
    plan = now?.plan else return true
    was is none or was?.plan == plan or after.shift_left_out(id, plan) is none
  })
}

// By this, the other rules needn't allow for a shift that has gone or moved.
fn keeps_every_shift(before: State, after: State) -> Bool {
  after.shifts.all_changes(before.shifts, (_, was, now) => {
    was is none or was?.term_id == now?.term_id
  })
}

fn keeps_cancelled_shifts(before: State, after: State) -> Bool {
  after.shifts.all_old_rows(before.shifts, was => was.stage is not :cancelled)
}

fn keeps_closed_shifts(before: State, after: State) -> Bool {
  after.shifts.all_changes(before.shifts, (_, _, now) => {
    now is some(shift) and not before.is_closed(shift.term_id)
  })
}
