// What the server saves, and the rules that it follows. Rows are held in memory, and each change is
// synced to a log on disk before the reply is sent.
part rules
part requirement_rules
part shift_rules
part totals

import calls
import server/members
import server/private_rows { Private }
import server/saved_state
import server/store
import ./days { has_ended_everywhere }
import ./ledger { Ledger, Requirement, are_among }
import ./roles { Role }
import ./rows { Entry, Family, HoursWorked, Status, Term, TermPlan, UserName, credit_id }
import ./schedule { Shift }
import ./walks

pub type State {
  // By user id. Show these to others, and not email addresses.
  pub names: store.Table<Text, UserName> = store.Table(),
  pub families: store.Table<Text, Family> = store.Table(),  // by id
  pub homes: store.Table<Text, Text> = store.Table(),  // the id of each parent's family, by user id
  pub terms: store.Table<Text, Term> = store.Table(),  // by id

  // By term and family. Each family in a term has one, so the keys give nothing away.
  pub ledgers: store.Table<(Text, Text), Private<Ledger>> = store.Table(),

  // By id. Like a ledger, each is owned by its family.
  pub entries: store.Table<Text, Private<Entry>, store.InMemory, EntryIndexes> = store.Table(),
  pub shifts: store.Table<Text, Shift, store.InMemory, ShiftIndexes> = store.Table(),  // by id
}

pub State is store.Tables

pub data EntryIndexes {
  ledger: store.Index<(Text, Text)>,
  waiting: store.Index<Text>,   // by term
  credited: store.Index<Text>,  // by shift
}

pub EntryIndexes is store.Indexes<Text, Private<Entry>> {
  fn add_keys(edit self, _id: Text, stored: Private<Entry>) {
    @ledger.add((stored.read_for_index(@ledger).term_id, stored.owner))
    entry = stored.read_for_index(@waiting)
    if entry.status is :waiting { @waiting.add(entry.term_id) }
    if stored.read_for_index(@credited).shift_id is some(shift_id) { @credited.add(shift_id) }
  }
}

pub data ShiftIndexes { term: store.Index<Text> }

pub ShiftIndexes is store.Indexes<Text, Shift> {
  fn add_keys(edit self, _id: Text, shift: Shift) { @term.add(shift.term_id) }
}

pub const database = saved_state.Database<State>.new()

// Users sign in with an email address that they've shown is theirs. Their session is in a cookie.
pub const store_options: saved_state.Options = saved_state.Options {
  members: members.Options {
    token_transport: :cookie,
    names: :confirmed_emails,
    // So that a coordinator who leaves can be removed by another.
    top_role: Role.coordinator.rank(),
  },
}

pub State is saved_state.Stored {
  keeps_members = true
  keeps_jobs = true
  staff_role = Role.coordinator.rank()  // The lowest rank for an export that takes `Staff`.

  // This runs after every change, and nothing is saved if a rule is broken. Each `proved require`
  // also has the prover show that no mutation breaks that rule.
  fn rules(before: State, after: State, edit tx: saved_state.Tx) {
    // A new table won't compile until it's listed here.
    State { names, families: _, homes: _, terms: _, ledgers: _, entries: _, shifts: _ } = after
    is_coordinator = roles.is_coordinator(tx.role)

    only_own_name = names.all_changes(before.names, (id, _, _) => id == tx.user_id)
    kept_names = tx.keeps_rule(
      "only a coordinator can set someone else's name",
      is_coordinator or only_own_name,
    )
    proved require kept_names

    kept_setup = tx.keeps_rule(
      "only a coordinator sets up the school",
      is_coordinator or is_setup_unchanged(before, after),
    )
    proved require kept_setup

    kept_families = tx.keeps_rule("a family is never removed", keeps_every_family(before, after))
    proved require kept_families

    kept_terms_apart = tx.keeps_rule(
      "no new term or change of dates puts a day in two terms",
      keeps_terms_apart(before, after),
    )
    proved require kept_terms_apart

    kept_own_work = tx.keeps_rule(
      "only a family's own parents log, change or remove its hours, unless a shift credits them",
      changes_only_own_work(before, after, tx.user_id),
    )
    proved require kept_own_work

    kept_decisions = tx.keeps_rule(
      "only a coordinator approves hours, or undoes that",
      is_coordinator or decides_nothing(before, after),
    )
    proved require kept_decisions

    kept_logger = tx.keeps_rule(
      "hours name whoever really logged or last edited them",
      is_logged_by(before, after, tx.user_id),
    )
    proved require kept_logger

    kept_decider = tx.keeps_rule(
      "a decision names whoever really made it",
      is_decided_by(before, after, tx.user_id),
    )
    proved require kept_decider

    kept_approved = tx.keeps_rule(
      "logged hours that are approved can't be changed or removed",
      keeps_approved_work(before, after),
    )
    proved require kept_approved

    kept_days =
      tx.keeps_rule("hours are logged for a day in their term", is_new_work_in_term(before, after))
    proved require kept_days

    kept_own_name = tx.keeps_rule(
      "nobody gives hours or asks for help in another family's name",
      acts_only_for_own_family(before, after, tx.user_id),
    )
    proved require kept_own_name

    kept_giver =
      tx.keeps_rule("a gift names whoever really gave it", is_given_by(before, after, tx.user_id))
    proved require kept_giver

    kept_gifts = tx.keeps_rule("a gift stays as it was made", only_adds_gifts(before, after))
    proved require kept_gifts

    kept_other_gifts =
      tx.keeps_rule("returning a gift alters no other", only_removes_gifts(before, after))
    proved require kept_other_gifts

    kept_line = tx.keeps_rule(
      "a request for help is dated when it's made",
      dates_requests_truly(before, after, tx.now),
    )
    proved require kept_line

    kept_accounts = tx.keeps_rule(
      "only a coordinator changes what a family owes, or returns a gift",
      is_coordinator or keeps_the_books(before, after),
    )
    proved require kept_accounts

    kept_typed = tx.keeps_rule(
      "no change to a family or a term alters a requirement that was typed",
      is_setup_unchanged(before, after) or keeps_typed_requirements(before, after),
    )
    proved require kept_typed

    kept_closed = tx.keeps_rule(
      "while a term is closed, nobody's hours or fee for it can change",
      keeps_closed_terms(before, after),
    )
    proved require kept_closed

    kept_queue = tx.keeps_rule(
      "a term isn't closed while hours are waiting",
      closes_with_nothing_waiting(before, after),
    )
    proved require kept_queue

    kept_payments = tx.keeps_rule(
      "payments are recorded once a term is closed",
      pays_only_for_closed_terms(before, after),
    )
    proved require kept_payments

    kept_own_places = tx.keeps_rule(
      "a parent changes only their own family's places, and only until the day has ended",
      is_coordinator or changes_only_own_places(before, after, tx.user_id, tx.now),
    )
    proved require kept_own_places

    kept_shifts =
      tx.keeps_rule("a shift is never removed from its term", keeps_every_shift(before, after))
    proved require kept_shifts

    kept_shift_days =
      tx.keeps_rule("a shift is on a day in its term", is_new_shift_in_term(before, after))
    proved require kept_shift_days

    kept_term_days = tx.keeps_rule(
      "a term's dates don't leave out a shift that isn't cancelled",
      leaves_out_no_shift(before, after),
    )
    proved require kept_term_days

    kept_slots = tx.keeps_rule(
      "while any place is held, only a shift's note and places can change",
      keeps_held_slots(before, after),
    )
    proved require kept_slots

    kept_attended = tx.keeps_rule(
      "once attendance is taken, a shift and its places stay as they were",
      keeps_attended_shifts(before, after),
    )
    proved require kept_attended

    kept_credits = tx.keeps_rule(
      "credited hours change only as a shift's attendance is saved, and once for each family",
      credits_only_by_attendance(before, after),
    )
    proved require kept_credits

    kept_uncredited = tx.keeps_rule(
      "a shift is cancelled only while it credits nobody",
      cancels_with_no_credits(before, after),
    )
    proved require kept_uncredited

    kept_cancelled =
      tx.keeps_rule("a shift is cancelled for good", keeps_cancelled_shifts(before, after))
    proved require kept_cancelled

    kept_attendance = tx.keeps_rule(
      "a term isn't closed while a shift has places held and no attendance",
      closes_with_attendance_taken(before, after),
    )
    proved require kept_attendance

    kept_closed_shifts = tx.keeps_rule(
      "while a term is closed, nothing about its shifts can change",
      keeps_closed_shifts(before, after),
    )
    proved require kept_closed_shifts

    // `invariants` guards these, and tests them on the rows that a release starts with.
    if not tx.skips_proof {
      proved require if before.has_true_totals() { after.has_true_totals() }
      proved require if before.has_true_requirements() { after.has_true_requirements() }
    }
  }

  // This runs after every change too, and on the rows that a new release starts with.
  fn invariants(before: State, after: State, edit checks: saved_state.Checks) {
    kept_owners = checks.keeps_rule(
      "a ledger is owned by the family in its key",
      files_ledgers_under_their_owners(before, after),
    )
    proved require kept_owners

    kept_spare = checks.keeps_rule(
      "only approved hours above a family's own requirement are given away",
      gives_only_spare_hours(before, after),
    )
    proved require kept_spare

    kept_places = checks.keeps_rule(
      "a shift never has more places held than it offers",
      overfills_no_shift(before, after),
    )
    proved require kept_places

    checks.guard_rule(
      "a family's approved hours are the sum of its approved entries",
      approved_hours_add_up(before, after),
    )

    checks.guard_rule(
      "a requirement that wasn't typed follows the term and the family's own dates",
      requirements_follow_dates(before, after),
    )
  }
}

// Returns a term that can still be changed.
pub fn State.open_term(self, id: Str) -> Term {
  term = @terms.get(id) else fail calls.not_found("There's no such term.")
  if term.is_closed {
    fail calls.invalid("{term.plan.name} has been closed, so its hours are final.")
  }

  term
}

pub fn State.has_waiting_hours(self, term_id: Str) -> Bool {
  // The rule and the mutation both call this, so only this claim would notice a mistake in it.
  claim result or every id: Text { not is_waiting_in(@entries.row(id), term_id) }

  @entries.count_by(it => it.waiting, term_id) > 0
}

// Another term that shares a day with this plan, whether it's open or closed.
pub fn State.term_in_the_way(self, id: Str, plan: TermPlan) -> TermPlan? {
  // The rule and the mutations both call this, so only this claim would notice a mistake in it.
  claim (result is none) == every other_id: Text {
    if other_id != id and @terms.row(other_id) is some(other) {
      not other.plan.shares_a_day_with(plan)
    }
  }

  found = @terms.all()
    .to_list()
    .first_where(((other_id, other)) => { other_id != id and other.plan.shares_a_day_with(plan) })

  found?.1.plan
}

// A term's shifts, each after its id.
pub fn State.shifts_in(self, term_id: Str) -> List<(Text, Shift)> {
  spec wanted = @shifts.entries().filter(((_, shift)) => shift.term_id == term_id)
  claim identical(result, wanted)

  found = @shifts.all_with_key(it => it.term, term_id).to_list()
  proof walks.finds_just(found, @shifts.entries(), (_, shift) => shift.term_id == term_id)
  found
}

pub fn State.shift(self, id: Str) -> Shift {
  @shifts.get(id) else fail calls.not_found("There's no such shift.")
}

// Returns a shift that isn't cancelled, in a term that can still be changed.
pub fn State.open_shift(self, id: Str) -> Shift {
  shift = @shift(id)
  _ = @open_term(shift.term_id)
  if shift.stage is :cancelled { fail calls.invalid("That shift has been cancelled.") }
  shift
}

// Returns a shift whose plan and places can still be changed.
pub fn State.planned_shift(self, id: Str) -> Shift {
  shift = @open_shift(id)
  if shift.stage is :attended {
    fail calls.invalid("Attendance has been taken for that shift.")
  }

  shift
}

pub fn State.has_credits(self, shift_id: Str) -> Bool {
  // The rule and the mutation both call this, so only this claim would notice a mistake in it.
  claim result or every id: Text { shift_of(@entries.row(id)) != shift_id }

  @entries.count_by(it => it.credited, shift_id) > 0
}

// The soonest of a term's shifts that these dates would leave out.
pub fn State.shift_left_out(self, term_id: Str, plan: TermPlan) -> Shift? {
  // The rule and the mutation both call this, so only this claim would notice a mistake in it.
  claim (result is none) == every id: Text {
    if @shifts.row(id) is some(shift) and shift.term_id == term_id {
      shift.stage is :cancelled or plan.first_day <= shift.plan.slot.day <= plan.last_day
    }
  }

  soonest(@shifts_in(term_id).filter(((_, shift)) => shift.is_left_out_of(plan)))
}

// The soonest of the shifts that keep a term from being closed.
pub fn State.shift_holding_up_closing(self, term_id: Str) -> Shift? {
  // The rule and the mutation both call this, so only this claim would notice a mistake in it.
  claim (result is none) == every id: Text {
    if @shifts.row(id) is some(shift) and shift.term_id == term_id {
      shift.stage is :cancelled | :attended or shift.held() <= 0
    }
  }

  soonest(@shifts_in(term_id).filter(((_, shift)) => shift.holds_up_closing()))
}

fn soonest(shifts: [(Text, Shift)]) -> Shift? {
  shifts.min_by(((_, shift)) => shift.plan.slot.when())?.1
}

pub fn State.revise_shift(edit self, id: Str, take changed: Shift) {
  @shifts.put(id, Shift { ..changed, revision: changed.revision + 1 })
}

pub fn State.put_ledger(edit self, term_id: Str, family_id: Str, take row: Ledger) {
  @ledgers.put((term_id, family_id), Private(family_id, row))
}

// Puts a family in a term, unless it's there already.
pub fn State.start_ledger(edit self, term_id: Str, family_id: Str, required: Requirement) {
  if not @ledgers.has((term_id, family_id)) { @put_ledger(term_id, family_id, Ledger { required }) }
}
