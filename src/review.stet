// A coordinator's decisions on the hours that parents have logged.
import calls { Seen }
import fields
import server/backend { Staff, Tx }
import ./access { Viewer }
import ./approved_hours
import ./entries { ShownEntry }
import ./rows { Entry, Reason, Status }
import ./same_work { DayAndJob }
import ./state { State }
import ./terms

pub data QueuedEntry {
  entry: ShownEntry,
  term_id: Text,
  family_id: Text,
  family: Text,
  may_be_duplicate: Bool,
}

pub QueuedEntry is fields.Fields

// The hours that are waiting, in any term.
export query queue(staff: Staff, db: State) -> List<QueuedEntry> {
  all_waiting(db, access.coordinator(db, staff))
}

pub fn all_waiting(db: State, viewer: Viewer) -> List<QueuedEntry> {
  var waiting = List<QueuedEntry>()

  // By family. Its past terms are read once, and only if it has hours waiting.
  var repeated = Map<Text, Set<DayAndJob>>()
  for term in terms.newest_first(db).filter(it => not it.is_closed) {
    for (family_id, family) in db.families.all().to_list() {
      for (id, entry) in access.entries_of(db, viewer, term.id, family_id) {
        if entry.status is not :waiting { continue }
        if not repeated.has(family_id) {
          repeated[family_id] = same_work.repeated(db, viewer, family_id)
        }

        may_be_duplicate = repeated[family_id].has(same_work.day_and_job(entry.work))
        waiting.push(QueuedEntry {
          entry: entries.shown(db, id, entry),
          term_id: term.id,
          family_id,
          family: family.name,
          may_be_duplicate,
        })
      }
    }
  }

  waiting
}

export mutation approve(staff: Staff, edit db: State, edit tx: Tx, seen: Seen<ShownEntry>) {
  decide(edit db, staff, seen, :approved(tx.user_id))
}

// If any of them has changed, none is approved.
export mutation approve_all(
  staff: Staff,
  edit db: State,
  edit tx: Tx,
  seen: Seen<List<ShownEntry>>,
) {
  for entry in seen.value {
    invariant state.is_bookkeeping(old db, db) and identical(db.terms, old db.terms)
    invariant state.totals_follow_entries(old db, db)
    invariant state.keeps_requirements(old db, db)
    invariant identical(db.shifts, old db.shifts)
    invariant state.sets_only_status(old db, db, :approved(tx.user_id))

    decide(edit db, staff, Seen.of(entry), :approved(tx.user_id))
  }
}

export mutation send_back(
  staff: Staff,
  edit db: State,
  edit tx: Tx,
  seen: Seen<ShownEntry>,
  reason: Reason,
) {
  decide(edit db, staff, seen, :sent_back(tx.user_id, reason))
}

// Puts hours back in the queue.
export mutation undo(staff: Staff, edit db: State, seen: Seen<ShownEntry>) {
  decide(edit db, staff, seen, :waiting)
}

fn decide(edit db: State, staff: Staff, seen: Seen<ShownEntry>, status: Status) {
  claim if succeeds { state.is_bookkeeping(old db, db) }
  claim if succeeds { state.sets_only_status(old db, db, status) }
  claim if succeeds { state.totals_follow_entries(old db, db) }
  claim if succeeds { state.keeps_requirements(old db, db) }
  claim identical(db.terms, old db.terms) and identical(db.shifts, old db.shifts)

  viewer = access.coordinator(db, staff)
  id = seen.value.id
  (family_id, saved) = access.entry_of(db, viewer, id)
  _ = db.open_term(saved.term_id)
  entries.check_not_credited(saved)
  seen.check_unchanged(entries.shown(db, id, saved))
  decided = Entry { ..saved, status }
  approved_hours.replace_entry(edit db, viewer, saved.term_id, family_id, id, saved, decided)
}
