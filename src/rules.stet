// What each rule in `State.rules` and `State.invariants` means. These look inside every family's
// rows, which main.stet lets no query or mutation do.
part of state

// This is never none, though its type can't say so.
fn inside<T>(stored: Private<T>) -> read T? {
  from stored

  stored.read(private_rows.read_as(stored.owner))
}

fn is_setup_unchanged(before: State, after: State) -> Bool {
  after.families.all_changes(before.families, (_, _, _) => false)
    and after.homes.all_changes(before.homes, (_, _, _) => false)
    and after.terms.all_changes(before.terms, (_, _, _) => false)
}

// A term's overview and its fee sheet need the name of each family that was in it.
fn keeps_every_family(before: State, after: State) -> Bool {
  after.families.all_changes(before.families, (_, _, now) => now is not none)
}

// This lets off a term whose dates haven't changed, since an earlier release let terms overlap.
fn keeps_terms_apart(before: State, after: State) -> Bool {
  after.terms.all_changes(before.terms, (id, was, now) => {
    plan = now?.plan else return true
    (was?.plan.first_day == plan.first_day and was?.plan.last_day == plan.last_day)
      or after.term_in_the_way(id, plan) is none
  })
}

// ## Entries

// Whether the two differ in nothing but their status.
fn is_same_work(old_row: Private<Entry>?, new_row: Private<Entry>?) -> Bool {
  was = inside(old_row else return false) else return false
  now = inside(new_row else return false) else return false
  old_row?.owner == new_row?.owner
    and was.term_id == now.term_id
    and was.work == now.work
    and was.logged_by == now.logged_by
    and was.shift_id == now.shift_id
}

fn status_of(row: Private<Entry>?) -> Status? { inside(try row)?.status }

fn changes_only_own_work(before: State, after: State, user_id: Str) -> Bool {
  home = before.homes.get(user_id)
  after.entries.all_changes(before.entries, (_, old_row, new_row) => {
    is_same_work(old_row, new_row)
      or is_credit(old_row, new_row)
      or ((old_row is none or old_row?.owner == home)
        and (new_row is none or new_row?.owner == home))
  })
}

fn decides_nothing(before: State, after: State) -> Bool {
  after.entries.all_changes(before.entries, (_, old_row, new_row) => {
    status_of(old_row) is not some(:approved(_)) and status_of(new_row) is none | some(:waiting)
  })
}

// Only hours that are being sent for approval or credited take a name, so a decision never changes
// one.
fn is_logged_by(before: State, after: State, user_id: Str) -> Bool {
  after.entries.all_changes(before.entries, (_, old_row, new_row) => {
    new_row is none
      or is_same_work(old_row, new_row)
      or (logger_of(new_row) == user_id
        and (status_of(new_row) is some(:waiting) or is_credit(old_row, new_row)))
  })
}

fn logger_of(row: Private<Entry>?) -> Text? { inside(try row)?.logged_by }

fn is_decided_by(before: State, after: State, user_id: Str) -> Bool {
  after.entries.all_changes(before.entries, (_, old_row, new_row) => {
    names_only(status_of(new_row), user_id) or status_of(new_row) == status_of(old_row)
  })
}

fn names_only(status: Status?, user_id: Str) -> Bool {
  match status {
    some(:approved(decider)) | some(:sent_back(decider, _)) => decider == user_id
    some(:waiting) | none => true
  }
}

fn keeps_approved_work(before: State, after: State) -> Bool {
  after.entries.all_changes(before.entries, (_, old_row, new_row) => {
    status_of(old_row) is not some(:approved(_))
      or is_same_work(old_row, new_row)
      or is_credit(old_row, new_row)
  })
}

fn is_new_work_in_term(before: State, after: State) -> Bool {
  after.entries.all_changes(before.entries, (_, old_row, new_row) => {
    if is_same_work(old_row, new_row) { return true }
    entry = inside(new_row else return true) else return false
    after.terms.get(entry.term_id) is some(term)
      and term.plan.first_day <= entry.work.day <= term.plan.last_day
  })
}

fn approved_hours_add_up(before: State, after: State) -> Bool {
  after.entries.totals_match(
    before.entries,
    key: row => (inside(row)?.term_id else "", row.owner),
    amount: row => if inside(row) is some(entry) and entry.status is :approved(_) {
      entry.work.hours.units
    } else {
      0
    },
    totals: after.ledgers,
    totals_before: before.ledgers,
    total: row => inside(row)?.approved.units else 0,
  )
}

// ## Ledgers

const empty_ledger = Ledger { required: 0 }

// A family that isn't in a term counts as having an empty ledger.
fn ledger_in(row: Private<Ledger>?) -> read Ledger {
  if row is some(stored) and inside(stored) is some(found) { found } else { empty_ledger }
}

// The key says whose hours they are, and the owner says who can read them.
fn files_ledgers_under_their_owners(before: State, after: State) -> Bool {
  after.ledgers.all_changes(before.ledgers, ((_, family_id), _, new_row) => {
    new_row is none or new_row?.owner == family_id
  })
}

fn acts_only_for_own_family(before: State, after: State, user_id: Str) -> Bool {
  home = before.homes.get(user_id)
  after.ledgers.all_changes(before.ledgers, ((_, family_id), old_row, new_row) => {
    (was, now) = (ledger_in(old_row), ledger_in(new_row))
    home == family_id or (now.request == was.request and now.gifts.size <= was.gifts.size)
  })
}

fn is_given_by(before: State, after: State, user_id: Str) -> Bool {
  after.ledgers.all_changes(before.ledgers, (_, old_row, new_row) => {
    (was, now) = (ledger_in(old_row), ledger_in(new_row))
    now.gifts.size <= was.gifts.size
      or now.gifts[was.gifts.size..].all(gift => gift.given_by == user_id)
  })
}

// By these two, a change either adds gifts at the end of a ledger or removes some. So the other
// rules can tell which it did from their number.
fn only_adds_gifts(before: State, after: State) -> Bool {
  after.ledgers.all_changes(before.ledgers, (_, old_row, new_row) => {
    (was, now) = (ledger_in(old_row), ledger_in(new_row))
    now.gifts.size < was.gifts.size or now.gifts[..was.gifts.size] == was.gifts
  })
}

fn only_removes_gifts(before: State, after: State) -> Bool {
  after.ledgers.all_changes(before.ledgers, (_, old_row, new_row) => {
    (was, now) = (ledger_in(old_row), ledger_in(new_row))
    now.gifts.size >= was.gifts.size or are_among(now.gifts, was.gifts)
  })
}

// A tie goes to whoever asked first, so an earlier time would jump the queue.
fn dates_requests_truly(before: State, after: State, time: Moment) -> Bool {
  after.ledgers.all_changes(before.ledgers, (_, old_row, new_row) => {
    asked_at = ledger_in(new_row).request?.asked_at else return true
    asked_at == time or asked_at == ledger_in(old_row).request?.asked_at
  })
}

fn keeps_the_books(before: State, after: State) -> Bool {
  after.ledgers.all_changes(before.ledgers, (_, old_row, new_row) => {
    (was, now) = (ledger_in(old_row), ledger_in(new_row))
    (old_row is none) == (new_row is none)
      and now.required == was.required
      and now.has_typed_requirement == was.has_typed_requirement
      and now.approved == was.approved
      and now.paid == was.paid
      and now.gifts.size >= was.gifts.size
  })
}

fn has_given_too_much(row: Ledger) -> Bool {
  row.given() > 0 and row.given() + row.required > row.approved
}

// A proof starts from any rows at all, so this lets off one that was wrong before the change. At a
// start every row is new, so none is let off there.
fn gives_only_spare_hours(before: State, after: State) -> Bool {
  after.ledgers.all_changes(before.ledgers, (_, old_row, new_row) => {
    has_given_too_much(ledger_in(old_row)) or not has_given_too_much(ledger_in(new_row))
  })
}

// ## Closed terms

fn State.is_closed(self, term_id: Str) -> Bool { @terms.get(term_id)?.is_closed == true }

fn State.is_in_closed_term(self, row: Private<Entry>?) -> Bool {
  row is some(stored) and inside(stored) is some(entry) and @is_closed(entry.term_id)
}

fn keeps_closed_terms(before: State, after: State) -> Bool {
  keeps_plans = after.terms.all_changes(before.terms, (_, was, now) => {
    was?.is_closed != true or now?.plan == was?.plan
  })

  keeps_entries = after.entries.all_changes(before.entries, (_, old_row, new_row) => {
    not before.is_in_closed_term(old_row) and not before.is_in_closed_term(new_row)
  })

  keeps_ledgers = after.ledgers.all_changes(before.ledgers, ((term_id, _), old_row, new_row) => {
    (was, now) = (ledger_in(old_row), ledger_in(new_row))

    // The change that reopens a term may also make a requirement count as typed.
    has_typed_requirement =
      was.has_typed_requirement or (now.has_typed_requirement and not after.is_closed(term_id))
    not before.is_closed(term_id)
      or ((old_row is none) == (new_row is none)
        and Ledger { ..was, has_typed_requirement, paid: now.paid } == now)
  })

  keeps_plans and keeps_entries and keeps_ledgers
}

fn closes_with_nothing_waiting(before: State, after: State) -> Bool {
  after.terms.all_changes(before.terms, (id, _, now) => {
    now?.is_closed != true or not after.has_waiting_hours(id)
  })
}

fn pays_only_for_closed_terms(before: State, after: State) -> Bool {
  after.ledgers.all_changes(before.ledgers, ((term_id, _), old_row, new_row) => {
    before.is_closed(term_id) or ledger_in(new_row).paid == ledger_in(old_row).paid
  })
}

// ## For proofs

pub spec fn State.ledger_at(self, term_id: Str, family_id: Str) -> Ledger {
  ledger_in(@ledgers.row((term_id, family_id)))
}

pub spec fn is_waiting_in(row: Private<Entry>?, term_id: Str) -> Bool {
  stored = row else return false
  entry = inside(stored) else return false
  entry.term_id == term_id and entry.status is :waiting
}

pub spec fn given_from(row: Private<Ledger>) -> Int {
  ledger_in(row).gifts.sum(gift => gift.hours.units)
}

// Every ledger that's saved for a term, after the family in its key.
pub spec fn State.ledgers_in(self, term_id: Str) -> [(Text, Ledger)] {
  claim result.all_distinct(((id, _)) => id)
  claim every (id, row) in result { identical(row, @ledger_at(term_id, id)) }

  @ledgers.entries()
    .filter(((key, _)) => key.0 == term_id)
    .map(((key, row)) => (key.1, ledger_in(row)))
}

// Every entry that's saved for a family in a term, after its id.
pub spec fn State.entries_in(self, term_id: Str, family_id: Str) -> [(Text, Private<Entry>)] {
  @entries.entries().filter(((_, row)) => is_filed_under(row, term_id, family_id))
}

pub spec fn is_filed_under(row: Private<Entry>, term_id: Str, family_id: Str) -> Bool {
  row.owner == family_id and inside(row)?.term_id == term_id
}

// The invariant of each loop in which a coordinator edits many rows. The rules follow from it.
pub spec fn is_bookkeeping(before: State, after: State) -> Bool {
  (every id: Text {
    (was, now) = (before.entries.row(id), after.entries.row(id))
    identical(was, now)
      or (is_same_work(was, now) and shift_of(was) is none and not before.is_in_closed_term(was))
  }) and edits_ledgers_fairly(before, after)
}

pub spec fn edits_ledgers_fairly(before: State, after: State) -> Bool {
  every key: (Text, Text) {
    (old_row, new_row) = (before.ledgers.row(key), after.ledgers.row(key))
    (was, now) = (ledger_in(old_row), ledger_in(new_row))
    identical(old_row, new_row)
      or (new_row?.owner == key.1
        and was.paid == now.paid
        and identical(was.gifts, now.gifts)
        and identical(was.request, now.request)
        and not has_given_too_much(now)
        and not before.is_closed(key.0))
  }
}

// Each entry that has changed now has this status.
pub spec fn sets_only_status(before: State, after: State, status: Status) -> Bool {
  every id: Text {
    now = after.entries.row(id)
    identical(before.entries.row(id), now) or identical(status_of(now), some(status))
  }
}

pub spec fn has_one_gift_less(was: Ledger, now: Ledger) -> Bool {
  now.gifts.size == was.gifts.size - 1
    and are_among(now.gifts, was.gifts)
    and (has_given_too_much(was) or not has_given_too_much(now))
}
