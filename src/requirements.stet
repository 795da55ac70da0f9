// What a family is required to work in a term. That follows the term and the family's dates, unless
// a coordinator types a figure, as for a single parent.
import calls { Edit }
import server/backend { Staff }
import ./access { Viewer }
import ./gifts
import ./ledger { Ledger, Requirement }
import ./state { State }

// Setting it to the figure that the dates give makes it follow them again.
export mutation set(
  staff: Staff,
  edit db: State,
  term_id: Text,
  family_id: Text,
  change: Edit<Requirement>,
) -> Requirement {
  viewer = access.coordinator(db, staff)
  saved = access.ledger_of(db, viewer, term_id, family_id)
  usual = from_dates(db, viewer, term_id, family_id)
  required = change.over(saved.required)
  changed = Ledger { ..saved, required, has_own_requirement: required != usual }
  gifts.check_still_spare(db, family_id, changed)
  db.put_ledger(term_id, family_id, changed)
  required
}

// For a family that has come back, or that was added after the term's last day.
export mutation add_to_term(staff: Staff, edit db: State, term_id: Text, family_id: Text) {
  required = from_dates(db, access.coordinator(db, staff), term_id, family_id)
  db.start_ledger(term_id, family_id, required)
}

fn from_dates(db: State, viewer: Viewer, term_id: Str, family_id: Str) -> Requirement {
  stay = access.family_of(db, viewer, family_id).stay
  db.open_term(term_id).plan.required_for(stay)
}

// Brings a requirement in an open term up to date, unless it was typed. If a gift is in the way,
// the refusal ends with `advice`.
pub fn follow_dates(edit db: State, viewer: Viewer, term_id: Str, family_id: Str, advice: Str) {
  if not db.ledgers.has((term_id, family_id)) { return }
  saved = access.ledger_of(db, viewer, term_id, family_id)
  required = from_dates(db, viewer, term_id, family_id)
  if saved.has_own_requirement or required == saved.required { return }
  changed = Ledger { ..saved, required }
  gifts.check_still_spare(db, family_id, changed, advice)
  db.put_ledger(term_id, family_id, changed)
}

// The same for every family in the term.
pub fn follow_term(edit db: State, viewer: Viewer, term_id: Str, advice: Str) {
  for family_id in db.families.all().keys() {
    follow_dates(edit db, viewer, term_id, family_id, advice)
  }
}
