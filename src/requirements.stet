// What a family is required to work in a term. That follows the term and the family's dates, unless
// it counts as typed: a coordinator typed it, as for a single parent, or reopening kept it.
import calls { Edit }
import server/backend { Staff }
import ./access { Viewer }
import ./gifts
import ./ledger { Ledger, Requirement }
import ./pool
import ./state { State }

// Setting it to the figure that the dates give makes it follow them again.
export mutation set(
  staff: Staff,
  edit db: State,
  term_id: Text,
  family_id: Text,
  change: Edit<Requirement>,
) -> Requirement {
  viewer = access.coordinator(db, staff)
  saved = access.ledger_of(db, viewer, term_id, family_id)
  by_dates = from_dates(db, viewer, term_id, family_id)
  required = change.over(saved.required)
  changed = Ledger { ..saved, required, has_typed_requirement: required != by_dates }
  gifts.check_still_spare(db, family_id, changed)
  db.put_ledger(term_id, family_id, changed)
  prove state.is_bookkeeping(old db, db)
  required
}

// For a family that has come back, or that was added after the term's last day.
export mutation add_to_term(staff: Staff, edit db: State, term_id: Text, family_id: Text) {
  start(edit db, access.coordinator(db, staff), term_id, family_id)
}

// Puts a family in an open term, unless it's there already.
pub fn start(edit db: State, viewer: Viewer, term_id: Str, family_id: Str) {
  claim if succeeds {
    state.is_bookkeeping(old db, db) and state.totals_follow_entries(old db, db)
  }

  claim if succeeds { state.only_starts_ledgers(old db, db) }

  required = from_dates(db, viewer, term_id, family_id)
  db.start_ledger(term_id, family_id, required)
}

fn from_dates(db: State, viewer: Viewer, term_id: Str, family_id: Str) -> Requirement {
  stay = access.family_of(db, viewer, family_id).stay
  db.open_term(term_id).plan.required_for(stay)
}

// ## Following the dates

// Brings every requirement in an open term up to date, after a change to the term.
pub fn follow_term(edit db: State, viewer: Viewer, term_id: Str) {
  claim if succeeds { state.only_follows_dates(old db, db) }
  claim if succeeds {
    every id: Text {
      db.families.row(id) is none or db.has_true_requirement(term_id, id)
    }
  }

  family_ids = db.families.all().keys()
  for done, family_id in family_ids {
    invariant state.only_follows_dates(old db, db)
    invariant every i in 0..done { db.has_true_requirement(term_id, family_ids[i]) }

    if not try_to_follow(edit db, viewer, term_id, family_id) {
      fail gifts.gift_in_the_way(db, family_id)
    }
  }
}

// Brings a family's requirement in every open term up to date, after a change to its dates.
pub fn follow_family(edit db: State, viewer: Viewer, family_id: Str) {
  claim if succeeds { state.only_follows_dates(old db, db) }
  claim if succeeds { keeps_other_ledgers(old db, db, family_id) }
  claim if succeeds {
    every id: Text {
      db.terms.row(id)?.is_closed != false or db.has_true_requirement(id, family_id)
    }
  }

  all_terms = db.terms.all().to_list()
  for done, (term_id, term) in all_terms {
    invariant state.only_follows_dates(old db, db) and keeps_other_ledgers(old db, db, family_id)
    invariant every i in 0..done {
      all_terms[i].1.is_closed or db.has_true_requirement(all_terms[i].0, family_id)
    }

    if term.is_closed { continue }
    if not try_to_follow(edit db, viewer, term_id, family_id) {
      fail gifts.gift_in_the_way(db, family_id, term.plan.name)
    }
  }
}

pub spec fn keeps_other_ledgers(before: State, after: State, family_id: Str) -> Bool {
  every key: (Text, Text) {
    key.1 == family_id or identical(before.ledgers.row(key), after.ledgers.row(key))
  }
}

// Brings one requirement up to date, unless it was typed. Returns false if a gift is in the way.
fn try_to_follow(edit db: State, viewer: Viewer, term_id: Str, family_id: Str) -> Bool {
  claim if succeeds and result { db.has_true_requirement(term_id, family_id) }
  claim if succeeds { state.only_follows_dates(old db, db) }
  claim if succeeds {
    db.ledgers.differs_only_at(old db.ledgers, (term_id, family_id))
  }

  if not db.ledgers.has((term_id, family_id)) { return true }
  saved = access.ledger_of(db, viewer, term_id, family_id)
  required = from_dates(db, viewer, term_id, family_id)
  if saved.has_typed_requirement or required == saved.required { return true }
  changed = Ledger { ..saved, required }
  if changed.needs_its_gifts() { return false }
  db.put_ledger(term_id, family_id, changed)
  spec was = (old db).ledger_at(term_id, family_id)
  prove identical(db.ledger_at(term_id, family_id), Ledger { ..was, required })
  prove db.has_true_requirement(term_id, family_id)
  true
}

// ## Reopening a term

// Whether a requirement that wasn't typed is no longer what the family's dates give. That's only
// ever so in a closed term.
pub fn is_outdated(db: State, term_id: Str, family_id: Str, saved: Ledger) -> Bool {
  term = db.terms.get(term_id) else return false
  family = db.families.get(family_id) else return false
  not saved.has_typed_requirement and saved.required != term.plan.required_for(family.stay)
}

// Makes each of a term's outdated requirements count as typed, so that it's kept once that's open.
pub fn keep_outdated(edit db: State, viewer: Viewer, term_id: Str) {
  proved require viewer.is_coordinator
  claim state.only_keeps_outdated(old db, db, term_id)
  claim every id: Text { not db.has_outdated_requirement(term_id, id) }
  claim pool.have_same_figures((old db).ledgers_in(term_id), db.ledgers_in(term_id))

  family_ids = db.families.all().keys()
  for done, family_id in family_ids {
    invariant state.only_keeps_outdated(old db, db, term_id)
    invariant pool.have_same_figures((old db).ledgers_in(term_id), db.ledgers_in(term_id))
    invariant every i in 0..done { not db.has_outdated_requirement(term_id, family_ids[i]) }

    keep_if_outdated(edit db, viewer, term_id, family_id)
  }
}

fn keep_if_outdated(edit db: State, viewer: Viewer, term_id: Str, family_id: Str) {
  proved require viewer.is_coordinator
  claim state.only_keeps_outdated(old db, db, term_id)
  claim not db.has_outdated_requirement(term_id, family_id)
  claim pool.have_same_figures((old db).ledgers_in(term_id), db.ledgers_in(term_id))
  claim db.ledgers.differs_only_at(old db.ledgers, (term_id, family_id))

  saved = access.find_ledger(db, viewer, term_id, family_id) else return
  if is_outdated(db, term_id, family_id, saved) {
    db.put_ledger(term_id, family_id, Ledger { ..saved, has_typed_requirement: true })
  }
}
