// Which of a family's entries may be for the same work. Two parents may each log one morning, or
// log one that a shift has credited. They may also both have worked it, so this only feeds
// warnings.
import time
import /share/jobs { Job }
import ./access { Viewer }
import ./rows { Entry, Work }
import ./schedule { Slot }
import ./state { State }

// Work counts as the same if it has the same day and job.
pub type DayAndJob = (time.Date, Job)

pub fn day_and_job(work: Work) -> DayAndJob { (work.day, work.job) }

// Those for which the family has more than one entry.
pub fn repeated(db: State, viewer: Viewer, family_id: Str) -> Set<DayAndJob> {
  var seen = Set<DayAndJob>(), found = Set<DayAndJob>()
  for_each_entry(db, viewer, family_id, (worked, _) => {
    if seen.has(worked) { found.add(worked) }
    seen.add(worked)
  })

  found
}

// The family's entries for the work that a shift would credit.
pub fn matching_slot(db: State, viewer: Viewer, family_id: Str, slot: Slot) -> List<Entry> {
  var found = List<Entry>()
  for_each_entry(db, viewer, family_id, (worked, entry) => {
    if worked == (slot.day, slot.job) { found.push(entry) }
  })

  found
}

// Hours that were sent back don't count. This looks in every term, since hours stay in theirs when
// its dates change.
fn for_each_entry(db: State, viewer: Viewer, family_id: Str, visit: fn(DayAndJob, Entry)) {
  for term_id in db.terms.all().keys() {
    for (_, entry) in access.entries_of(db, viewer, term_id, family_id) {
      if entry.status is not :sent_back(_, _) { visit(day_and_job(entry.work), entry) }
    }
  }
}
