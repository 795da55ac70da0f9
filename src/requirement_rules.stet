// What each rule about requirements in `State.rules` and `State.invariants` means.
part of state

fn keeps_typed_requirements(before: State, after: State) -> Bool {
  after.ledgers.all_changes(before.ledgers, (_, old_row, new_row) => {
    (was, now) = (ledger_in(old_row), ledger_in(new_row))
    not was.has_own_requirement or (now.has_own_requirement and now.required == was.required)
  })
}

// A change to any of these three tables could leave a requirement behind.
fn requirements_follow_dates(before: State, after: State) -> Bool {
  after.ledgers.all_changes(before.ledgers, ((term_id, family_id), _, _) => {
    after.has_true_requirement(term_id, family_id)
  })
    and after.terms.all_changes(before.terms, (term_id, _, _) => {
      after.families.all().keys().all(family_id => after.has_true_requirement(term_id, family_id))
    })
    and after.families.all_changes(before.families, (family_id, _, _) => {
      after.terms.all().keys().all(term_id => after.has_true_requirement(term_id, family_id))
    })
}

// A closed term's figure may come from dates that have since been changed.
fn State.has_true_requirement(self, term_id: Str, family_id: Str) -> Bool {
  stored = @ledgers.get((term_id, family_id)) else return true
  row = inside(stored) else return false
  term = @terms.get(term_id) else return false
  family = @families.get(family_id) else return false
  row.has_own_requirement
    or (row.required <= term.plan.required
      and (term.is_closed or row.required == term.plan.required_for(family.stay)))
}
