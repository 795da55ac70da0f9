// A family's own requirement for a term, as for one with a single parent or one that joined late.
import calls { Edit }
import server/backend { Staff }
import ./access
import ./gifts
import ./ledger { Ledger, Requirement }
import ./state { State }

// Setting it to the term's own figure makes it follow the term again.
export mutation set(
  staff: Staff,
  edit db: State,
  term_id: Text,
  family_id: Text,
  change: Edit<Requirement>,
) -> Requirement {
  saved = access.ledger_of(db, access.coordinator(db, staff), term_id, family_id)
  usual = db.open_term(term_id).plan.required
  required = change.over(saved.required)
  changed = Ledger { ..saved, required, has_own_requirement: required != usual }
  gifts.check_still_spare(db, family_id, changed)
  db.put_ledger(term_id, family_id, changed)
  required
}

// For a family that has come back, or that was added after the term's last day.
export mutation add_to_term(staff: Staff, edit db: State, term_id: Text, family_id: Text) {
  _ = access.family_of(db, access.coordinator(db, staff), family_id)
  db.start_ledger(term_id, family_id, db.open_term(term_id).plan.required)
}
