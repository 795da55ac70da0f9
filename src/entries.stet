// The hours that parents log for their own family.
import calls { Edit, Seen }
import fields
import time
import server/backend { Now, Tx, User }
import server/private_rows { Private }
import /share/units { Hours }
import ./access { Viewer }
import ./account
import ./days { check_in_term, has_begun_somewhere }
import ./rows { Entry, Status, TermPlan, Work }
import ./state { State }

pub type Verdict = waiting | approved | sent_back

pub data ShownEntry {
  key id: Text,
  work: Work,
  logged_by: Text,
  verdict: Verdict = :waiting,
  decided_by: Text = "",
  reason: Text = "",
  is_credited: Bool = false,
}

pub Verdict is fields.Fields
pub ShownEntry is fields.Fields

pub fn shown(db: State, id: Str, entry: Entry) -> ShownEntry {
  waiting = ShownEntry { id, work: entry.work, logged_by: account.name_of(db, entry.logged_by) }
  match entry.status {
    :waiting => waiting
    :approved(user_id) => ShownEntry {
      ..waiting,
      verdict: :approved,
      decided_by: account.name_of(db, user_id),
      is_credited: entry.is_credited(),
    }
    :sent_back(user_id, reason) => ShownEntry {
      ..waiting,
      verdict: :sent_back,
      decided_by: account.name_of(db, user_id),
      reason,
    }
  }
}

pub fn all_shown(db: State, logged: [(Text, Entry)]) -> List<ShownEntry> {
  logged.map(((id, entry)) => shown(db, id, entry))
}

// Adds up those of a family's entries that have this verdict.
pub fn total(logged: [(Text, Entry)], verdict: Verdict) -> Hours {
  Hours.units(logged.sum(((_, entry)) => {
    if verdict_of(entry.status) == verdict { entry.work.hours.units } else { 0 }
  }))
}

table verdict_of(status: Status) -> Verdict {
  :waiting         => :waiting
  :approved(_)     => :approved
  :sent_back(_, _) => :sent_back
}

export mutation log(
  user: User,
  now: Now,
  edit db: State,
  edit tx: Tx,
  term_id: Text,
  work: Work,
) -> ShownEntry {
  (family_id, _) = access.own_ledger(db, access.viewer(db, user), term_id)
  check_day(work.day, db.open_term(term_id).plan, now)
  (id, entry) = (tx.new_id(), Entry { term_id, work, logged_by: user.id })
  db.entries.insert(id, Private(family_id, entry))
  shown(db, id, entry)
}

// The hours take this parent's name. Any that were sent back go to the coordinator again.
export mutation update(user: User, now: Now, edit db: State, id: Text, change: Edit<Work>) -> Work {
  (family_id, saved) = changeable(db, access.viewer(db, user), id)
  work = change.over(saved.work)
  check_day(work.day, db.open_term(saved.term_id).plan, now)
  db.entries.put(id, Private(family_id, Entry {
    ..saved,
    work,
    logged_by: user.id,
    status: :waiting,
  }))

  work
}

export mutation remove(user: User, edit db: State, seen: Seen<ShownEntry>) {
  id = seen.value.id
  (_, saved) = changeable(db, access.viewer(db, user), id)
  _ = db.open_term(saved.term_id)
  seen.check_unchanged(shown(db, id, saved))
  db.entries.remove(id)
}

fn changeable(db: State, viewer: Viewer, id: Str) -> (Text, Entry) {
  (family_id, entry) = access.own_entry(db, viewer, id)
  check_not_credited(entry)
  if entry.is_approved() {
    fail calls.invalid(
      "Those hours have been approved. To change them, ask the coordinator to undo that."
    )
  }

  (family_id, entry)
}

pub fn check_not_credited(entry: Entry) {
  if entry.is_credited() {
    fail calls.invalid(
      "Those hours were credited from a shift. They change only if its attendance is corrected."
    )
  }
}

fn check_day(day: time.Date, plan: TermPlan, now: Moment) {
  check_in_term(day, plan, field: "day")
  if not has_begun_somewhere(day, now) {
    fail calls.invalid("Log these hours once you've worked them.", field: "day")
  }
}
