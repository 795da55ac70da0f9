// Proves that what a parent is sent doesn't give away who else asked for help, gave or signed up.
// Each proof compares two States that differ in what other families did. Nothing calls this code.
import calls { Edit, Seen }
import server/backend { Now, Tx, User }
import server/private_rows { Private }
import ./access { Viewer, given_in, share_in }
import ./account
import ./entries { ShownEntry }
import ./gifts
import ./help
import ./ledger { HoursGiven, Ledger, Request }
import ./pool { Pool }
import ./roles
import ./rows { Note, Work }
import ./schedule { Places, Shift }
import ./sign_ups { SignUp }
import ./state { State }
import ./statements
import ./terms { ListedTerm }

// ## What a parent may know

// Both States have the same setup, and the same ledgers and entries for the user's family. Other
// families' may differ, and so may the shifts.
spec fn agree_on_own_family(a: State, b: State, user_id: Str) -> Bool {
  State { names, families, homes, terms: all_terms, entries: _, ledgers, shifts: _ } = a
  identical(names, b.names)
    and identical(families, b.families)
    and identical(homes, b.homes)
    and identical(all_terms, b.terms)
    and (if homes.row(user_id) is some(home) {
      every term_id: Text {
        identical(ledgers.row((term_id, home)), b.ledgers.row((term_id, home)))
          and identical(a.entries_in(term_id, home), b.entries_in(term_id, home))
      }
    })
}

// Each term's pool holds as much in both, and a closed term's gives this family as much. Its share
// of an open term's may differ.
spec fn pools_look_alike(a: State, b: State, home: Str) -> Bool {
  every term_id: Text {
    given_in(a, term_id) == given_in(b, term_id)
      and (is_open(a, term_id) or share_in(a, term_id, home) == share_in(b, term_id, home))
  }
}

spec fn is_open(db: State, term_id: Str) -> Bool { db.terms.row(term_id)?.is_closed != true }

// A refusal can give a secret away too, so the proofs compare those as well.
type Outcome<T, E> = replied(T) | refused(E)

fn outcome<T, E>(call: fn() -> T fails E) -> Outcome<T, E> {
  :replied(call() catch refusal { return :refused(refusal) })
}

// ## Queries

// Other families' ledgers reach a parent's page only through each pool's total, and their own share
// in a term that's closed. Their entries don't reach it at all.
pub fn a_page_shows_only_the_total_and_the_share(
  a: State,
  b: State,
  user: User,
  now: Now,
  family_id: Text?,
  term_id: Text?,
) -> ProofOnly<Bool> fails nothing {
  proved require not roles.is_coordinator(user.role) and agree_on_own_family(a, b, user.id)
  proved require if a.homes.row(user.id) is some(home) { pools_look_alike(a, b, home) }
  claim result

  // The prover has to be shown that the balances agree one by one.
  viewer = access.viewer(a, user)
  if viewer.family_id is some(home) {
    in_a = statements.balances_of(a, viewer, home) catch _ { return proof_only(false) }
    in_b = statements.balances_of(b, access.viewer(b, user), home) catch _ {
      return proof_only(false)
    }

    prove every term in terms.closed(a) { share_in(a, term.id, home) == share_in(b, term.id, home) }
    prove in_a.size == in_b.size and every i in 0..in_a.size { identical(in_a[i], in_b[i]) }
    prove identical(in_a, in_b)

    // It's also shown that the chosen term's pool looks the same.
    if outcome(() => terms.chosen_or_current(a, term_id, now)) is :replied(some(term)) {
      pool_in_a = outcome(() => access.share_of_pool(a, viewer, term.id, home))
      pool_in_b = outcome(() => access.share_of_pool(b, access.viewer(b, user), term.id, home))
      prove identical(pool_in_a, pool_in_b)
      logged_in_a = access.entries_of(a, viewer, term.id, home)
      logged_in_b = access.entries_of(b, viewer, term.id, home)
      prove identical(logged_in_a, logged_in_b)
      statement_in_a = outcome(() => statements.statement_for(a, viewer, term, home))
      statement_in_b = outcome(() => statements.statement_for(b, viewer, term, home))
      prove identical(statement_in_a, statement_in_b)
    }

    // And that the hours sent back agree.
    back_in_a = statements.sent_back_to(a, viewer, home)
    back_in_b = statements.sent_back_to(b, viewer, home)
    prove back_in_a.size == back_in_b.size
      and every i in 0..back_in_a.size { identical(back_in_a[i], back_in_b[i]) }
    prove identical(back_in_a, back_in_b)
  }

  from_a = outcome(() => statements.of_family(user, now, a, family_id, term_id))
  from_b = outcome(() => statements.of_family(user, now, b, family_id, term_id))
  proof_only(identical(from_a, from_b))
}

// With the list of shifts, below, these are the only other queries that a parent may call.
pub fn other_queries_show_nothing(a: State, b: State, user: User) -> ProofOnly<Bool> fails nothing {
  proved require agree_on_own_family(a, b, user.id) and identical(a.entries, b.entries)
  claim result

  from_a = outcome(() => (account.me(user, a), terms.list(user, a)))
  from_b = outcome(() => (account.me(user, b), terms.list(user, b)))
  proof_only(identical(from_a, from_b))
}

// ## Mutations

// Each mutation by which a parent reaches a ledger or an entry, but for signing up, which is below.
// Add a case for any new one.
pub type ParentCall =
  | log(term_id: Text, work: Work)
  | update(id: Text, change: Edit<Work>)
  | remove(Seen<ShownEntry>)
  | give(term_id: Text, hours: HoursGiven)
  | ask(term_id: Text, note: Note)
  | withdraw(term_id: Text)

type Reply = logged(ShownEntry) | updated(Work) | done

fn reply_to(call: ParentCall, user: User, now: Now, edit db: State, edit tx: Tx) -> Reply {
  match call {
    :log(term_id, work) => return :logged(entries.log(user, now, edit db, edit tx, term_id, work))
    :update(id, change) => return :updated(entries.update(user, now, edit db, id, change))
    :remove(seen) => entries.remove(user, edit db, seen)
    :give(term_id, hours) => gifts.give(user, now, edit db, edit tx, term_id, hours)
    :ask(term_id, note) => help.ask(user, now, edit db, term_id, note)
    :withdraw(term_id) => help.withdraw(user, edit db, term_id)
  }

  :done
}

// No reply to a parent's change depends at all on another family's ledger, or on any shift.
pub fn a_change_shows_nothing(
  edit a: State,
  edit b: State,
  edit tx: Tx,
  user: User,
  now: Now,
  call: ParentCall,
) -> ProofOnly<Bool> fails nothing {
  proved require agree_on_own_family(a, b, user.id) and identical(a.entries, b.entries)
  claim result

  var same_tx = copy tx
  from_a = outcome(() => reply_to(call, user, now, edit a, edit tx))

  // allow(lost-edit): Neither run is saved.
  from_b = outcome(() => reply_to(call, user, now, edit b, edit same_tx))
  proof_only(identical(from_a, from_b))
}

// ## Whether anyone has asked

// While a term is open, a family is sent the same page whether another family asks in it,
// withdraws, or has asked at another time or in other words. If it hasn't asked, that's so after
// closing too.
pub fn a_request_changes_no_page(
  edit db: State,
  user: User,
  now: Now,
  family_id: Text?,
  term_id: Text?,
  key: (Text, Text),
  request: Request?,
) -> ProofOnly<Bool> fails nothing {
  proved require not roles.is_coordinator(user.role)
  proved require if db.homes.row(user.id) is some(home) {
    home != key.1 and (is_open(db, key.0) or db.ledger_at(key.0, home).request is none)
  }

  claim result

  before = copy db
  set_request(edit db, key, request)
  if db.homes.get(user.id) is some(home) {
    prove every id: Text {
      identical(before.ledger_at(id, home), db.ledger_at(id, home))
    }

    prove every id: Text {
      is_open(db, id) or share_in(before, id, home) == share_in(db, id, home)
    }
  }

  a_page_shows_only_the_total_and_the_share(before, db, user, now, family_id, term_id)
}

fn set_request(edit db: State, key: (Text, Text), request: Request?) {
  claim every id: Text {
    id == key.0 or identical((old db).ledgers_in(id), db.ledgers_in(id))
  }

  claim have_same_gifts((old db).ledgers.entries(), db.ledgers.entries())
  claim every id: Text { given_in(old db, id) == given_in(db, id) } by {
    same_gifts_make_the_same_total(old db, db, id)
  }

  stored = db.ledgers.get(key) else return
  saved = stored.read(private_rows.read_as(stored.owner)) else panic("an owner can read their row")
  db.put_ledger(key.0, key.1, Ledger { ..saved, request })
}

type SavedLedger = ((Text, Text), Private<Ledger>)

spec fn have_same_gifts(a: [SavedLedger], b: [SavedLedger]) -> Bool {
  a.size == b.size and every i in 0..a.size {
    a[i].0 == b[i].0 and state.given_from(a[i].1) == state.given_from(b[i].1)
  }
}

spec fn given_to(term_id: Str, row: SavedLedger) -> Int {
  if row.0.0 == term_id { state.given_from(row.1) } else { 0 }
}

proof fn same_gifts_make_the_same_total(a: State, b: State, term_id: Str) {
  require have_same_gifts(a.ledgers.entries(), b.ledgers.entries())
  claim given_in(a, term_id) == given_in(b, term_id)

  prove given_in(a, term_id) == a.ledgers.entries().sum(row => given_to(term_id, row))
  prove given_in(b, term_id) == b.ledgers.entries().sum(row => given_to(term_id, row))
  prove a.ledgers.entries().map(row => given_to(term_id, row))
    == b.ledgers.entries().map(row => given_to(term_id, row))
  prove a.ledgers.entries().map(row => given_to(term_id, row)).sum()
    == b.ledgers.entries().map(row => given_to(term_id, row)).sum()
}

// ## Shifts

// Both States have the same shifts, but for who else holds their places. They may also differ in
// other families' ledgers, and in any entries, and so in any attendance.
spec fn offer_the_same_shifts(a: State, b: State, user_id: Str) -> Bool {
  identical(a.families, b.families)
    and identical(a.homes, b.homes)
    and identical(a.terms, b.terms)
    and (if a.homes.row(user_id) is some(home) {
      (every term_id: Text {
        identical(a.ledgers.row((term_id, home)), b.ledgers.row((term_id, home)))
      }) and all_look_alike(a.shifts.entries(), b.shifts.entries(), home)
    })
}

spec fn all_look_alike(a: [(Text, Shift)], b: [(Text, Shift)], home: Str) -> Bool {
  a.size == b.size
    and every i in 0..a.size { a[i].0 == b[i].0 and look_alike(a[i].1, b[i].1, home) }
}

spec fn look_alike(a: Shift, b: Shift, home: Str) -> Bool {
  a.term_id == b.term_id
    and identical(a.plan, b.plan)
    and a.stage == b.stage
    and a.free() == b.free()
    and a.places_of(home) == b.places_of(home)
}

pub fn the_shifts_show_only_the_places_free(
  a: State,
  b: State,
  user: User,
  now: Now,
  family_id: Text?,
  term_id: Text?,
) -> ProofOnly<Bool> fails nothing {
  proved require not roles.is_coordinator(user.role) and offer_the_same_shifts(a, b, user.id)
  claim result

  // The prover has to be shown that the chosen term's shifts are offered alike.
  viewer = access.viewer(a, user)
  if viewer.family_id is some(home)
      and outcome(() => terms.chosen_or_current(a, term_id, now)) is :replied(some(term)) {
    proof offered_alike(a.shifts.entries(), b.shifts.entries(), viewer, now, term, home)
    in_a = outcome(() => sign_ups.offered_in(a, viewer, now, term, home))
    in_b = outcome(() => sign_ups.offered_in(b, access.viewer(b, user), now, term, home))
    prove identical(in_a, in_b)
  }

  from_a = outcome(() => sign_ups.of_family(user, now, a, family_id, term_id))
  from_b = outcome(() => sign_ups.of_family(user, now, b, family_id, term_id))
  proof_only(identical(from_a, from_b))
}

proof fn offered_alike(
  a: [(Text, Shift)],
  b: [(Text, Shift)],
  viewer: Viewer,
  now: Moment,
  term: ListedTerm,
  home: Str,
) {
  require all_look_alike(a, b, home)
  claim identical(
    sign_ups.offered_from(a, viewer, now, term, home),
    sign_ups.offered_from(b, viewer, now, term, home),
  )

  if a.size > 0 {
    offered_alike(a[..a.size - 1], b[..b.size - 1], viewer, now, term, home)
  }
}

pub fn signing_up_shows_only_the_places_free(
  edit a: State,
  edit b: State,
  user: User,
  now: Now,
  seen: Seen<SignUp>,
  places: Places,
) -> ProofOnly<Bool> fails nothing {
  proved require not roles.is_coordinator(user.role) and offer_the_same_shifts(a, b, user.id)
  claim result

  from_a = outcome(() => sign_ups.set(user, now, edit a, seen, places))
  from_b = outcome(() => sign_ups.set(user, now, edit b, seen, places))
  proof_only(identical(from_a, from_b))
}
