// The school's terms, and what each family is required to work in them.
import calls { Edit }
import time
import server/backend { Staff, Tx, User }
import ./access
import ./requirements
import ./rows { Term, TermPlan }
import ./state { State }

pub data ListedTerm { key id: Text, plan: TermPlan, is_closed: Bool }

pub spec fn ListedTerm.is_saved_in(self, db: State) -> Bool {
  db.terms.row(@id) is some(term) and term.plan == @plan and term.is_closed == @is_closed
}

fn listed(id: Str, term: Term) -> ListedTerm {
  ListedTerm { id, plan: term.plan, is_closed: term.is_closed }
}

// Of two that begin on one day, the one that was added first leads, so that adding a term twice by
// mistake doesn't hide everyone's hours.
pub fn newest_first(db: State) -> List<ListedTerm> {
  claim every term in result { term.is_saved_in(db) }

  var all = db.terms.all().to_list().map(((id, term)) => listed(id, term))
  all.sort_with((a, b) => a.plan.first_day > b.plan.first_day)
  all
}

pub fn closed(db: State) -> List<ListedTerm> { newest_first(db).filter(term => term.is_closed) }

pub fn open(db: State) -> List<ListedTerm> { newest_first(db).filter(term => not term.is_closed) }

pub fn with_id(db: State, id: Str) -> ListedTerm {
  listed(id, db.terms.get(id) else fail calls.not_found("There's no such term."))
}

// The current term is the last one to have begun, or else the first that will.
pub fn chosen_or_current(db: State, id: Text?, now: Moment) -> ListedTerm? {
  claim if succeeds and result is some(term) {
    term.is_saved_in(db) and (id is none or id == term.id)
  }

  if id is some(chosen) { return with_id(db, chosen) }
  all = newest_first(db)
  all.first_where(term => term.plan.first_day <= time.date(now))
    else try all.min_by(term => term.plan.first_day)
}

export query list(_: User, db: State) -> List<ListedTerm> { newest_first(db) }

// Every family that's enrolled starts out in the term.
export mutation add(staff: Staff, edit db: State, edit tx: Tx, plan: TermPlan) -> Text {
  check_days(plan)
  id = tx.new_id()
  check_days_are_free(db, id, plan)
  db.terms.insert(id, Term { plan })
  viewer = access.coordinator(db, staff)
  for (family_id, family) in db.families.all().to_list() {
    invariant state.is_bookkeeping(old db, db)
    invariant state.totals_follow_entries(old db, db)
    invariant state.only_starts_ledgers(old db, db)

    if family.is_enrolled { requirements.start(edit db, viewer, id, family_id) }
  }

  id
}

export mutation update(staff: Staff, edit db: State, id: Text, change: Edit<TermPlan>) -> TermPlan {
  claim if succeeds {
    state.is_bookkeeping(old db, db) and state.totals_follow_entries(old db, db)
  }

  viewer = access.coordinator(db, staff)
  was = db.open_term(id).plan
  plan = change.over(was)
  check_days(plan)

  // An earlier release let terms overlap, and those can still be edited in other ways.
  if plan.first_day != was.first_day or plan.last_day != was.last_day {
    check_days_are_free(db, id, plan)
  }

  check_shifts_are_kept(db, id, plan)
  db.terms.put(id, Term { plan })
  requirements.follow_term(edit db, viewer, id)
  plan
}

fn check_days(plan: TermPlan) {
  if plan.last_day < plan.first_day {
    fail calls.invalid("A term can't end before it begins.", field: "last_day")
  }
}

// Otherwise the same work could be logged in two terms, and lower both fees.
fn check_days_are_free(db: State, id: Str, plan: TermPlan) {
  if db.term_in_the_way(id, plan) is some(other) {
    fail calls.invalid("Those dates overlap with {other.name}. Two terms can't share a day.")
  }
}

fn check_shifts_are_kept(db: State, id: Str, plan: TermPlan) {
  if db.shift_left_out(id, plan) is some(shift) {
    fail calls.invalid("Those dates leave out a shift: {shift.name()}.")
  }
}
