// Nothing limits how many entries a parent logs, so reading them has to take time in proportion.
import tasks
import server/backend
import server/private_rows { Private }
import /share/units { Hours }
import ./access
import ./overview
import ./review
import ./rows { Entry, Family, Term, Work }
import ./state { State }
import ./statements
import ./test_school { spring, work_of }

const many = 30_000

fn school_with_entries(entry_at: fn(Int) -> Entry) -> State {
  var db = State {}
  db.terms.put("spring", Term { plan: spring() })
  db.families.put("alder", Family { name: "Alder" })
  db.names.put("ann", "Ann")
  db.homes.put("ann", "alder")
  db.start_ledger("spring", "alder", 10)
  for i in 0..many {
    db.entries.insert(i.zero_pad(6), Private("alder", entry_at(i)))
  }

  db
}

fn entry_for(work: Work) -> Entry { Entry { term_id: "spring", work, logged_by: "ann" } }

// A test counts this time in steps, so it's the same on any machine.
fn promptly<T: Copy + Owned>(read_it: concurrent fn() -> T) -> T {
  tasks.isolated(limits: tasks.Limits { cpu: :total(500ms) }, () => read_it())
}

test "one parent's entries don't stall the coordinator's queue" {
  db = school_with_entries(i => entry_for(Work {
    ..work_of(1),
    job: if i < many / 2 { :garden } else { :snacks },
  }))

  queue = promptly(() => review.all_waiting(db, access.a_coordinator()))
  expect queue.count(queued => queued.may_be_duplicate) == many
}

test "nor do entries that are spread over many open terms" {
  term_count = 100
  var db = school_with_entries(i => Entry { ..on_day(i / 2), term_id: "term {i % term_count}" })
  for i in 0..term_count { db.terms.put("term {i}", Term { plan: spring() }) }
  queue = promptly(() => review.all_waiting(db, access.a_coordinator()))
  expect queue.count(queued => queued.may_be_duplicate) == many
}

test "nor do hours that were sent back in many open terms stall the family's page" {
  term_count = 100
  var db = school_with_entries(i => Entry {
    ..on_day(0),
    term_id: "term {i % term_count}",
    status: :sent_back("ann", "No"),
  })

  for i in 0..term_count { db.terms.put("term {i}", Term { plan: spring() }) }
  page = promptly(
    () => statements.of_family(backend.fake_user("ann"), Moment.epoch(), db, none, "spring")
  )
  expect page?.sent_back.map(it => it.hours) == List.filled(term_count, Hours(many / term_count))
}

type Pattern = all_alike | all_different | in_runs | half_sent_back

fn Pattern.entry_at(self, i: Int) -> Entry {
  match self {
    :all_alike => on_day(0)
    :all_different => on_day(i)
    :in_runs => on_day(i / 300)
    :half_sent_back if i < many / 2 => Entry { ..on_day(0), status: :sent_back("ann", "No") }
    :half_sent_back => on_day(0)
  }
}

fn on_day(number: Int) -> Entry {
  day = spring().first_day.plus_days(number) else panic("that's within a century")
  entry_for(Work { ..work_of(1), day })
}

test "every screen that reads entries is prompt, however they fall" {
  (pattern, duplicates) = each(
    (Pattern.all_alike, many),
    (Pattern.all_different, 0),
    (Pattern.in_runs, many),
    (Pattern.half_sent_back, many / 2),
  )

  db = school_with_entries(i => pattern.entry_at(i))
  page =
    promptly(() => statements.of_family(backend.fake_user("ann"), Moment.epoch(), db, none, none))
  expect page?.statement?.entries.size == many
  shown = promptly(() => overview.overview_of(db, access.a_coordinator(), "spring"))
  expect shown.families[0].standing == page?.statement?.standing
  queue = promptly(() => review.all_waiting(db, access.a_coordinator()))
  expect queue.count(queued => queued.may_be_duplicate) == duplicates
}
