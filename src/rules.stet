// What each rule in `State.rules` and `State.invariants` means. These look inside every family's
// rows, which main.stet lets no query or mutation do.
part of state

fn inside<T>(stored: Private<T>) -> read T {
  from stored

  stored.read(private_rows.read_as(stored.owner)) else panic("an owner can read their row")
}

fn is_setup_unchanged(before: State, after: State) -> Bool {
  after.families.all_changes(before.families, (_, _, _) => false)
    and after.homes.all_changes(before.homes, (_, _, _) => false)
    and after.terms.all_changes(before.terms, (_, _, _) => false)
}

// Whether the two differ in nothing but their status.
fn is_same_work(old_row: Private<Entry>?, new_row: Private<Entry>?) -> Bool {
  was = old_row else return false
  now = new_row else return false
  was.owner == now.owner and Entry { ..inside(was), status: inside(now).status } == inside(now)
}

fn changes_only_own_work(before: State, after: State, user_id: Str) -> Bool {
  home = before.homes.get(user_id)
  after.entries.all_changes(before.entries, (_, old_row, new_row) => {
    is_same_work(old_row, new_row)
      or ((old_row is none or old_row?.owner == home)
        and (new_row is none or new_row?.owner == home))
  })
}

fn decides_nothing(before: State, after: State) -> Bool {
  after.entries.all_changes(before.entries, (_, old_row, new_row) => {
    if old_row is some(was) and inside(was).is_approved() { return false }
    now = new_row else return true
    inside(now).status is :waiting
  })
}

fn keeps_approved_work(before: State, after: State) -> Bool {
  after.entries.all_changes(before.entries, (_, old_row, new_row) => {
    was = old_row else return true
    not inside(was).is_approved() or is_same_work(old_row, new_row)
  })
}

fn is_new_work_in_term(before: State, after: State) -> Bool {
  after.entries.all_changes(before.entries, (_, old_row, new_row) => {
    entry = inside(new_row else return true)
    is_same_work(old_row, new_row)
      or (after.terms.get(entry.term_id) is some(term)
        and term.plan.first_day <= entry.work.day <= term.plan.last_day)
  })
}
