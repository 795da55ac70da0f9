// Nothing limits how many entries a parent logs, so reading them has to take time in proportion.
import tasks
import server/private_rows { Private }
import ./access
import ./review
import ./rows { Entry, Family, Term, Work }
import ./state { State }
import ./test_school { spring, work_of }

const many = 30_000

fn school_with_entries(entry_at: fn(Int) -> Entry) -> State {
  var db = State {}
  db.terms.put("spring", Term { plan: spring() })
  db.families.put("alder", Family { name: "Alder" })
  db.names.put("ann", "Ann")
  db.homes.put("ann", "alder")
  db.start_ledger("spring", "alder", 10)
  for i in 0..many {
    db.entries.insert(i.zero_pad(6), Private("alder", entry_at(i)))
  }

  db
}

fn entry_for(work: Work) -> Entry { Entry { term_id: "spring", work, logged_by: "ann" } }

// A test counts this time in steps, so it's the same on any machine.
fn promptly<T: Copy + Owned>(read_it: concurrent fn() -> T) -> T {
  tasks.isolated(limits: tasks.Limits { cpu: :total(500ms) }, () => read_it())
}

test "one parent's entries don't stall the coordinator's queue" {
  db = school_with_entries(i => entry_for(Work {
    ..work_of(1),
    job: if i < many / 2 { :garden } else { :snacks },
  }))

  queue = promptly(() => review.waiting_in(db, access.a_coordinator(), "spring"))
  expect queue.count(queued => queued.may_be_duplicate) == many
}
