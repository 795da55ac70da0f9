// Who may see and do what. A family's rows are private, so queries and mutations get them from
// these functions, and don't test the user themselves.
import calls
import time
import server/backend { Staff, User }
import server/private_rows { Private }
import /share/units { Hours }
import ./days { has_ended_everywhere }
import ./ledger { Ledger }
import ./pool { Pool }
import ./roles
import ./rows { Entry, Family, credit_id }
import ./schedule { Places, Shift }
import ./state { State }
import ./walks

// Who is asking. Only this module can make one, so an export can't ask as someone else.
pub check Viewer {
  pub readonly id: Text,
  pub readonly family_id: Text?,
  pub readonly is_coordinator: Bool,
}

pub fn viewer(db: State, user: User) -> Viewer {
  Viewer {
    id: user.id,
    family_id: db.homes.get(user.id),
    is_coordinator: roles.is_coordinator(user.role),
  }
}

pub fn coordinator(db: State, staff: Staff) -> Viewer { viewer(db, User.of_staff(staff)) }

pub fn Viewer.is_parent_in(self, family_id: Str) -> Bool { @family_id == family_id }

pub fn Viewer.may_see(self, family_id: Str) -> Bool { @is_coordinator or @is_parent_in(family_id) }

// Returns none if the row is another family's.
pub fn Viewer.open<T>(self, stored: Private<T>) -> read T? {
  from stored
  claim (result is not none) == (@is_coordinator or @family_id == stored.owner)

  if not @may_see(stored.owner) { return none }
  stored.read(private_rows.read_as(stored.owner))
}

pub fn family_of(db: State, who: Viewer, id: Str) -> Family {
  if who.may_see(id) and db.families.get(id) is some(family) { return family }
  fail calls.not_found()
}

// Returns none if the family isn't in the term, or if the viewer may not see it.
pub fn find_ledger(db: State, who: Viewer, term_id: Str, family_id: Str) -> Ledger? {
  claim (result is not none) == has_ledger(db, who, term_id, family_id)
  claim if result is some(found) { identical(found, db.ledger_at(term_id, family_id)) }

  stored = try db.ledgers.get((term_id, family_id))
  who.open(stored)
}

pub fn ledger_of(db: State, who: Viewer, term_id: Str, family_id: Str) -> Ledger {
  claim if succeeds { identical(result, db.ledger_at(term_id, family_id)) }

  find_ledger(db, who, term_id, family_id)
    else fail calls.not_found("That family isn't in this term.")
}

// The id and the ledger of the family that the viewer may act for.
pub fn own_ledger(db: State, who: Viewer, term_id: Str) -> (Text, Ledger) {
  family_id = who.family_id else fail calls.forbidden("You aren't in a family yet.")
  (family_id, ledger_of(db, who, term_id, family_id))
}

// An entry that the viewer may see, after its family's id.
pub fn entry_of(db: State, who: Viewer, id: Str) -> (Text, Entry) {
  if db.entries.get(id) is some(stored) and who.open(stored) is some(entry) {
    return (stored.owner, entry)
  }

  fail calls.not_found("Those hours have been removed.")
}

pub fn own_entry(db: State, who: Viewer, id: Str) -> (Text, Entry) {
  (family_id, entry) = entry_of(db, who, id)
  if not who.is_parent_in(family_id) {
    fail calls.forbidden("Only a family's own parents can change its hours.")
  }

  (family_id, entry)
}

// A family's entries for a term, each after its id.
pub fn entries_of(db: State, who: Viewer, term_id: Str, family_id: Str) -> List<(Text, Entry)> {
  claim identical(result, entries_from(db.entries_in(term_id, family_id), who))

  found = db.entries.all_with_key(it => it.ledger, (term_id, family_id)).to_list()
  proof walks.finds_just(
    found,
    db.entries.entries(),
    (_, row) => state.is_filed_under(row, term_id, family_id),
  )
  found.filter_map(((id, stored)) => (copy id, copy try who.open(stored)))
}

// ## Shifts

pub fn places_of(who: Viewer, shift: Shift, family_id: Str) -> Places {
  claim succeeds == (who.is_coordinator or who.family_id == family_id)

  if not who.may_see(family_id) { fail calls.not_found() }
  shift.places_of(family_id)
}

// Returns none if the shift doesn't credit the family, or if the viewer may not see that.
pub fn credit_of(db: State, who: Viewer, shift_id: Str, family_id: Str) -> Entry? {
  stored = try db.entries.get(credit_id(shift_id, family_id))
  who.open(stored)
}

pub fn Viewer.may_sign_up_for(self, day: time.Date, now: Moment) -> Bool {
  @is_coordinator or not has_ended_everywhere(day, now)
}

// ## The pool

// Every ledger in a term, each after its family's id.
pub fn all_ledgers(db: State, who: Viewer, term_id: Str) -> List<(Text, Ledger)> {
  claim succeeds == who.is_coordinator
  claim if succeeds { identical(result, db.ledgers_in(term_id)) }

  if not who.is_coordinator {
    fail calls.forbidden("Only a coordinator can see every family.")
  }

  unlock_ledgers(db, term_id)
}

// All that the viewer may know of the pool. `covered` is none while the share is hidden from them.
pub data PoolShare { total: Hours, covered: Hours? }

// One family's share depends on every ledger in the term, so this looks inside them all. A parent
// who watched it move could tell who else had asked, so they learn it once the term is closed.
pub fn share_of_pool(db: State, who: Viewer, term_id: Str, family_id: Str) -> PoolShare {
  claim succeeds == (who.is_coordinator or who.family_id == family_id)
  claim if succeeds { result.total.units == given_in(db, term_id) }
  claim if succeeds {
    (result.covered is not none) == shows_shares(db, who.is_coordinator, term_id)
  }

  claim if succeeds and result.covered is some(share) {
    share.units == share_in(db, term_id, family_id)
  }

  // No family gets more than it's short, and one that didn't ask gets nothing.
  claim if succeeds and result.covered is some(share) {
    0 <= share.units <= pool.need(db.ledger_at(term_id, family_id))
  }

  if not who.may_see(family_id) { fail calls.not_found() }
  whole = Pool(unlock_ledgers(db, term_id))
  is_shown = who.is_coordinator or db.terms.get(term_id)?.is_closed == true
  PoolShare { total: whole.given, covered: if is_shown { whole.share_of(family_id) } else { none } }
}

fn unlock_ledgers(db: State, term_id: Str) -> List<(Text, Ledger)> {
  claim identical(result, db.ledgers_in(term_id))

  found = db.ledgers.all().under(term_id).to_list()
  proof walks.finds_just(found, db.ledgers.entries(), (key, _) => key.0 == term_id)
  found.map(((key, stored)) => {
    row = stored.read(private_rows.read_as(stored.owner)) else panic("an owner can read their row")
    (copy key.1, copy row)
  })
}

// ## The words that the claims use, which count in hundredths of an hour

// Whether the family has a ledger in that term which the viewer may see.
pub spec fn has_ledger(db: State, who: Viewer, term_id: Str, family_id: Str) -> Bool {
  db.ledgers.row((term_id, family_id)) is some(stored)
    and (who.is_coordinator or who.family_id == stored.owner)
}

pub spec fn entries_from(saved: [(Text, Private<Entry>)], who: Viewer) -> [(Text, Entry)] {
  saved.filter_map(((id, stored)) => (copy id, copy try who.open(stored)))
}

pub spec fn shows_shares(db: State, is_coordinator: Bool, term_id: Str) -> Bool {
  is_coordinator or (db.terms.row(term_id) is some(term) and term.is_closed)
}

pub spec fn given_in(db: State, term_id: Str) -> Int {
  db.ledgers_in(term_id).sum(((_, row)) => row.gifts.sum(gift => gift.hours.units))
}

// What a family gets from the pool of a term's saved ledgers. shares.stet proves that it's fair.
pub spec fn share_in(db: State, term_id: Str, family_id: Str) -> Int {
  opaque
  if db.ledger_at(term_id, family_id).request is none { return 0 }
  ledgers = db.ledgers_in(term_id)
  if ledgers.size > Size.max_items() { return 0 }  // Only a proof's list can be that long.
  Pool(ledgers).share_of(family_id).units
}
