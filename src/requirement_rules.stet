// What each rule about requirements in `State.rules` and `State.invariants` means.
part of state

fn keeps_typed_requirements(before: State, after: State) -> Bool {
  after.ledgers.all_changes(before.ledgers, (_, old_row, new_row) => {
    (was, now) = (ledger_in(old_row), ledger_in(new_row))
    not was.has_typed_requirement or (now.has_typed_requirement and now.required == was.required)
  })
}

// A change to any of these three tables could leave a requirement behind.
fn requirements_follow_dates(before: State, after: State) -> Bool {
  after.ledgers.all_changes(before.ledgers, ((term_id, family_id), _, _) => {
    after.has_true_requirement(term_id, family_id)
  })
    and after.terms.all_changes(before.terms, (term_id, _, _) => {
      after.families.all().keys().all(family_id => after.has_true_requirement(term_id, family_id))
    })
    and after.families.all_changes(before.families, (family_id, _, _) => {
      after.terms.all().keys().all(term_id => after.has_true_requirement(term_id, family_id))
    })
}

// A closed term's figure may come from dates that have since been changed.
pub fn State.has_true_requirement(self, term_id: Str, family_id: Str) -> Bool {
  stored = @ledgers.get((term_id, family_id)) else return true
  row = inside(stored) else return false
  term = @terms.get(term_id) else return false
  family = @families.get(family_id) else return false
  row.has_typed_requirement
    or (row.required <= term.plan.required
      and (term.is_closed or row.required == term.plan.required_for(family.stay)))
}

// ## For proofs

pub spec fn State.has_true_requirements(self) -> Bool {
  every key: (Text, Text) { @has_true_requirement(key.0, key.1) }
}

// `State.rules` has the other half, which is that every change keeps this true.
pub proof fn a_new_server_has_true_requirements() { claim State {}.has_true_requirements() }

// The invariant of each loop that edits ledgers, and not their requirements.
pub spec fn keeps_requirements(before: State, after: State) -> Bool {
  every key: (Text, Text) {
    (old_row, new_row) = (before.ledgers.row(key), after.ledgers.row(key))
    (was, now) = (ledger_in(old_row), ledger_in(new_row))
    (old_row is none) == (new_row is none)
      and now.required == was.required
      and now.has_typed_requirement == was.has_typed_requirement
  }
}

// The invariant of each loop that puts families in terms.
pub spec fn only_starts_ledgers(before: State, after: State) -> Bool {
  every key: (Text, Text) {
    identical(before.ledgers.row(key), after.ledgers.row(key))
      or (before.ledgers.row(key) is none and after.has_true_requirement(key.0, key.1))
  }
}

// The invariant of each loop that brings requirements up to date. Only ones that weren't typed have
// changed, in open terms, and nothing else in their ledgers.
pub spec fn only_follows_dates(before: State, after: State) -> Bool {
  every key: (Text, Text) {
    (old_row, new_row) = (before.ledgers.row(key), after.ledgers.row(key))
    (was, now) = (ledger_in(old_row), ledger_in(new_row))
    identical(old_row, new_row)
      or (old_row is not none
        and new_row?.owner == key.1
        and not was.has_typed_requirement
        and identical(now, Ledger { ..was, required: now.required })
        and not has_given_too_much(now)
        and not after.is_closed(key.0)
        and after.has_true_requirement(key.0, key.1))
  }
}

// The requirement wasn't typed, and the family's dates no longer give it.
pub spec fn State.has_outdated_requirement(self, term_id: Str, family_id: Str) -> Bool {
  stored = @ledgers.row((term_id, family_id)) else return false
  term = @terms.row(term_id) else return false
  family = @families.row(family_id) else return false
  row = ledger_in(stored)
  not row.has_typed_requirement and row.required != term.plan.required_for(family.stay)
}

// The invariant of the loop that reopens a term. Some of its outdated requirements have come to
// count as typed, and nothing else in any ledger has changed.
pub spec fn only_keeps_outdated(before: State, after: State, term_id: Str) -> Bool {
  every key: (Text, Text) {
    (old_row, new_row) = (before.ledgers.row(key), after.ledgers.row(key))
    identical(old_row, new_row)
      or (key.0 == term_id
        and before.has_outdated_requirement(key.0, key.1)
        and new_row?.owner == key.1
        and identical(ledger_in(new_row), Ledger {
          ..ledger_in(old_row),
          has_typed_requirement: true,
        }))
  }
}
