// The words for proving that each family's approved total is the sum of its approved entries. The
// limit on gifts rests on that, and so does every fee. Nothing here ever runs.
part of state

pub spec fn State.has_true_totals(self) -> Bool {
  every key: (Text, Text) {
    ledger_in(@ledgers.row(key)).approved.units == @approved_in_entries(key)
  }
}

// `State.rules` has the other half, which is that every change keeps this true.
pub proof fn a_new_server_has_true_totals() { claim State {}.has_true_totals() }

// The hundredths of an hour in a family's approved entries for a term.
pub spec fn State.approved_in_entries(self, key: (Text, Text)) -> Int {
  @entries.sum(row => approved_for(key, row))
}

spec fn approved_for(key: (Text, Text), row: Private<Entry>) -> Int {
  entry = inside(row) else return 0
  if entry.term_id == key.0 and row.owner == key.1 and entry.status is :approved(_) {
    entry.work.hours.units
  } else {
    0
  }
}

// The invariant of each loop that edits ledgers or entries: a family's approved total has moved by
// just as much as its approved entries have.
pub spec fn totals_follow_entries(before: State, after: State) -> Bool {
  every key: (Text, Text) {
    after.approved_in_entries(key) - before.approved_in_entries(key)
      == ledger_in(after.ledgers.row(key)).approved.units
        - ledger_in(before.ledgers.row(key)).approved.units
  }
}

// Whether the row is that family's, and holds that entry. Or else there's neither.
pub spec fn is_saved_as(row: Private<Entry>?, family_id: Str, entry: Entry?) -> Bool {
  stored = row else return entry is none
  saved = inside(stored) else return false
  stored.owner == family_id and entry is some(expected) and identical(saved, expected)
}
