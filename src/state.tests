// These tests break each rule on purpose. The mutations never do, so nothing else would notice if
// one were weakened.
import ./ledger { Gift, HoursGiven, Request }
import ./rows { Work }
import ./schedule { Places, Stage }
import ./test_school { day, fall, spring, stay_of, work_of }
import ./test_shifts { gardening }

// Ann and Al are parents in the Alder family, and Bo in the Birch family. Cora is the coordinator.
// The Alders have 12 of their 10 hours approved, and 2 more waiting.
fn sample_state() -> State {
  var db = State {}
  db.families.insert("alder", Family { name: "Alder" })
  db.families.insert("birch", Family { name: "Birch" })
  db.homes.insert("ann", "alder")
  db.homes.insert("al", "alder")
  db.homes.insert("bo", "birch")
  db.terms.insert("spring", Term { plan: spring() })
  db.put_ledger("spring", "alder", alders_ledger())
  put_entry(edit db, "approved", work_of(12), :approved("cora"))
  put_entry(edit db, "waiting", work_of(2))
  db
}

fn alders_ledger() -> Ledger { Ledger { required: 10, approved: 12 } }

fn put_entry(
  edit db: State,
  id: Str,
  work: Work,
  status: Status = :waiting,
  logged_by: Str = "ann",
) {
  db.entries.put(id, Private("alder", Entry { term_id: "spring", work, logged_by, status }))
}

fn is_allowed(user_id: Str, before: State = sample_state(), make_edit: fn(edit State)) -> Bool {
  role: Role = if user_id == "cora" { :coordinator } else { :parent }
  var after = copy before, tx = saved_state.fake_tx(user_id, Moment.epoch(), role.rank())
  make_edit(edit after)
  saved_state.run_rules(before, after, edit tx)
  tx.broken_rule is none
}

test "only a coordinator can set someone else's name" {
  expect is_allowed(each("ann", "cora"), db => db.names.put("ann", "Ann"))
  expect not is_allowed("bo", db => db.names.put("ann", "Ann"))
}

test "only a coordinator sets up the school" {
  (user_id, may) = each(("ann", false), ("cora", true))
  expect is_allowed(user_id, db => db.families.put("alder", Family { name: "Ash" })) == may
  expect is_allowed(user_id, db => db.homes.put("ann", "birch")) == may
  expect is_allowed(user_id, db => db.terms.put("fall", Term { plan: fall() })) == may
}

test "a family that leaves isn't removed" {
  expect is_allowed("cora", db => db.families.put("alder", Family {
    name: "Alder",
    is_enrolled: false,
  }))

  expect not is_allowed("cora", db => db.families.remove("alder"))
}

fn fall_until(last_day: Str) -> Term {
  Term { plan: rows.TermPlan { ..fall(), last_day: day(last_day) } }
}

test "no new term or change of dates puts a day in two terms, open or closed" {
  (last_day, may) = each(("2027-01-03", true), ("2027-01-04", false), ("2027-12-31", false))
  var before = sample_state()
  before.terms.put("spring", Term { plan: spring(), is_closed: each(false, true) })
  expect is_allowed("cora", before, db => db.terms.put("fall", fall_until(last_day))) == may
  before.terms.put("fall", Term { plan: fall() })
  expect is_allowed("cora", before, db => db.terms.put("fall", fall_until(last_day))) == may
}

test "terms that already overlap can change in anything but their dates" {
  var before = sample_state()
  before.terms.put("fall", fall_until("2027-01-31"))
  closed = Term { ..fall_until("2027-01-31"), is_closed: true }
  expect is_allowed("cora", before, db => db.terms.put("fall", closed))
  expect not is_allowed("cora", before, db => db.terms.put("fall", fall_until("2027-01-30")))
  later = Term { plan: rows.TermPlan { ..spring(), first_day: day("2027-01-05") } }
  expect not is_allowed("cora", before, db => db.terms.put("spring", later))
}

test "only a family's own parents log, change or remove its hours" {
  (user_id, may) = each(("ann", true), ("bo", false), ("cora", false))
  expect is_allowed(user_id, db => put_entry(edit db, "new", work_of(3), logged_by: user_id)) == may
  expect is_allowed(user_id, db => put_entry(edit db, "waiting", work_of(3), logged_by: user_id))
    == may
  expect is_allowed(user_id, db => db.entries.remove("waiting")) == may
}

test "only a coordinator approves hours, or undoes that" {
  (user_id, may) = each(("ann", false), ("cora", true))
  expect may == is_allowed(user_id, db => {
    put_entry(edit db, "waiting", work_of(2), :approved(user_id))
    db.put_ledger("spring", "alder", Ledger { ..alders_ledger(), approved: 14 })
  })

  expect may == is_allowed(user_id, db => {
    put_entry(edit db, "approved", work_of(12))
    db.put_ledger("spring", "alder", Ledger { ..alders_ledger(), approved: 0 })
  })
}

test "approved hours can't be changed, even by a coordinator in that family" {
  var before = sample_state()
  before.homes.put("cora", "alder")
  expect not is_allowed(
    "cora",
    before,
    db => put_entry(edit db, "approved", work_of(12, "2027-02-11"), :approved("cora")),
  )

  // No other rule refuses this one.
  expect not is_allowed("cora", before, db => {
    put_entry(edit db, "approved", work_of(11), logged_by: "cora")
    db.put_ledger("spring", "alder", Ledger { ..alders_ledger(), approved: 0 })
  })
}

test "hours are logged for a day in their term" {
  expect not is_allowed(
    "ann",
    db => put_entry(edit db, "new", work_of(1, each("2027-01-03", "2027-05-29"))),
  )
}

test "a family's approved hours are the sum of its approved entries" {
  expect not is_allowed("cora", db => put_entry(edit db, "waiting", work_of(2), :approved("cora")))
  expect not is_allowed("cora", db => db.put_ledger("spring", "alder", Ledger {
    ..alders_ledger(),
    approved: 14,
  }))
}

fn put_gifts(
  edit db: State,
  amounts: [HoursGiven],
  required: Requirement = 10,
  given_by: Str = "ann",
) {
  gifts = amounts.map(hours => Gift { id: "gift", hours, given_by, given_at: Moment.epoch() })
  has_typed_requirement = required != spring().required
  db.put_ledger("spring", "alder", Ledger {
    ..alders_ledger(),
    gifts,
    required,
    has_typed_requirement,
  })
}

fn after_a_gift() -> State {
  var db = sample_state()
  put_gifts(edit db, [1])
  db
}

test "only approved hours above a family's own requirement are given away" {
  expect is_allowed("ann", after_a_gift(), db => put_gifts(edit db, [1, 1]))
  expect not is_allowed("ann", after_a_gift(), db => put_gifts(edit db, [1, 1.25]))
  expect is_allowed("cora", after_a_gift(), db => put_gifts(edit db, [1], required: 11))
  expect not is_allowed("cora", after_a_gift(), db => put_gifts(edit db, [1], required: 11.25))
}

test "nobody gives hours or asks for help in another family's name" {
  outsider = each("bo", "cora")
  expect not is_allowed(outsider, db => put_gifts(edit db, [1], given_by: each("ann", outsider)))

  asking = Ledger { ..alders_ledger(), request: Request { asked_at: Moment.epoch(), note: "" } }
  (user_id, may) = each(("ann", true), ("bo", false), ("cora", false))
  expect is_allowed(user_id, db => db.put_ledger("spring", "alder", asking)) == may
}

test "only a coordinator changes what a family owes, or returns a gift" {
  (user_id, may) = each(("ann", false), ("cora", true))
  var typed = sample_state()
  put_gifts(edit typed, [], required: 7)
  before = each(sample_state(), typed)
  expect is_allowed(user_id, before, db => put_gifts(edit db, [], required: 5)) == may
  expect is_allowed(user_id, after_a_gift(), db => put_gifts(edit db, [])) == may
}

test "while a term is closed, nobody's hours or fee for it can change" {
  var closed = sample_state()
  closed.terms.put("spring", Term { plan: spring(), is_closed: true })
  dearer = Term { plan: rows.TermPlan { ..spring(), rate: 99 }, is_closed: true }
  expect not is_allowed("cora", closed, db => db.terms.put("spring", dearer))
  expect not is_allowed("ann", closed, db => put_entry(edit db, "new", work_of(1)))
  expect not is_allowed("ann", closed, db => put_gifts(edit db, [1]))
  expect not is_allowed("cora", closed, db => db.start_ledger("spring", "birch", each(10, 0)))
  expect is_allowed("cora", closed, db => db.terms.put("spring", Term { plan: spring() }))
}

// The Alders were closed with 10 hours, and their dates now give 6.
test "a closed term's requirement doesn't move, and comes to count as typed only as it's reopened" {
  (is_closed, was_typed, is_typed) = (each(false, true), each(false, true), each(false, true))
  required: Requirement = each(10, 6)
  was = Ledger { ..alders_ledger(), has_typed_requirement: was_typed }
  var closed = with_stay(stay_of("2027-03-01"))
  closed.terms.put("spring", Term { plan: spring(), is_closed: true })
  closed.put_ledger("spring", "alder", was)
  may = required == 10 and (if is_closed { is_typed == was_typed } else { is_typed })
  expect may == is_allowed("cora", closed, db => {
    db.terms.put("spring", Term { plan: spring(), is_closed })
    db.put_ledger("spring", "alder", Ledger { ..was, required, has_typed_requirement: is_typed })
  })
}

fn with_stay(stay: rows.Stay) -> State {
  var db = sample_state()
  db.families.put("alder", Family { name: "Alder", stay })
  db
}

test "a requirement that wasn't typed follows the term and the family's own dates" {
  required: Requirement = each(6, 6.25, 5.75, 10)
  may = required == 6
  changed = Ledger { ..alders_ledger(), required }
  expect may == is_allowed("cora", db => {
    db.families.put("alder", Family { name: "Alder", stay: stay_of("2027-03-01") })
    if required != 10 { db.put_ledger("spring", "alder", changed) }
  })

  expect may == is_allowed("cora", db => {
    db.terms.put("spring", Term { plan: rows.TermPlan { ..spring(), required: 6 } })
    if required != 10 { db.put_ledger("spring", "alder", changed) }
  })
}

test "a family's dates don't change another's requirement, or one that was typed" {
  (dated, has_typed_requirement, may) =
    each(("alder", false, true), ("birch", false, false), ("alder", true, false))
  was = Ledger { ..alders_ledger(), has_typed_requirement }
  var before = sample_state()
  before.put_ledger("spring", "alder", was)
  stays_typed = has_typed_requirement and each(false, true)
  expect may == is_allowed("cora", before, db => {
    db.families.put(dated, Family { name: "Dated", stay: stay_of("2027-03-01") })
    db.put_ledger("spring", "alder", Ledger {
      ..was,
      required: 6,
      has_typed_requirement: stays_typed,
    })
  })
}

test "a ledger is owned by the family in its key" {
  (owner, may) = each(("birch", true), ("alder", false))
  row = Private(owner, Ledger { required: 10 })
  expect is_allowed("cora", db => db.ledgers.put(("spring", "birch"), row)) == may

  handed_over = Private("birch", alders_ledger())
  expect not is_allowed(
    each("ann", "bo", "cora"),
    db => db.ledgers.put(("spring", "alder"), handed_over),
  )
}

test "only a coordinator says whose requirement follows the term's, or who is in a term" {
  (user_id, may) = each(("ann", false), ("bo", false), ("cora", true))
  pinned = Ledger { ..alders_ledger(), has_typed_requirement: true }
  expect is_allowed(user_id, db => db.put_ledger("spring", "alder", pinned)) == may

  // Birch has left, so its ledger is an empty one.
  var before = sample_state()
  before.families.put("birch", Family { name: "Birch", stay: stay_of(last: "2026-12-18") })
  expect is_allowed(user_id, before, db => db.start_ledger("spring", "birch", 0)) == may
}

test "a gift names the parent who gave it, and nobody else can repeat it" {
  (user_id, may) = each(("ann", true), ("al", false), ("bo", false), ("cora", false))
  expect is_allowed(user_id, db => put_gifts(edit db, [1])) == may
  expect is_allowed(user_id, after_a_gift(), db => put_gifts(edit db, [1, 1])) == may
}

test "a parent can't take back one of two gifts that are alike" {
  var before = sample_state()
  put_gifts(edit before, [1, 1])
  (user_id, may) = each(("ann", false), ("cora", true))
  expect is_allowed(user_id, before, db => put_gifts(edit db, [1])) == may
}

test "hours name whoever really logged or last edited them" {
  (name, is_caller) = each(("al", true), ("ann", false))
  expect is_allowed("al", db => put_entry(edit db, "new", work_of(3), logged_by: name)) == is_caller
  expect is_allowed("al", db => put_entry(edit db, "waiting", work_of(3), logged_by: name))
    == is_caller
  expect not is_allowed("ann", db => put_entry(edit db, "waiting", work_of(2), logged_by: "al"))
}

test "a decision leaves the parent's name, even if the coordinator is in that family" {
  var before = sample_state()
  before.homes.put("cora", "alder")
  (name, may) = each(("ann", true), ("cora", false))
  expect may == is_allowed("cora", before, db => {
    put_entry(edit db, "waiting", work_of(2), :sent_back("cora", "No"), logged_by: name)
  })
}

test "a decision names the coordinator who really made it" {
  (name, may) = each(("cora", true), ("dee", false))
  expect may
    == is_allowed("cora", db => put_entry(edit db, "waiting", work_of(2), :sent_back(name, "No")))
  expect may == is_allowed("cora", db => {
    put_entry(edit db, "waiting", work_of(2), :approved(name))
    db.put_ledger("spring", "alder", Ledger { ..alders_ledger(), approved: 14 })
  })
}

test "a request for help is dated when it's made" {
  (asked_at, may) =
    each((Moment.epoch(), true), (Moment.epoch() - 1ms, false), (Moment.epoch() + 1ms, false))
  asking = Ledger { ..alders_ledger(), request: Request { asked_at, note: "" } }
  expect is_allowed("ann", db => db.put_ledger("spring", "alder", asking)) == may
}

test "payments are recorded once a term is closed" {
  is_closed = each(false, true)
  var before = sample_state()
  before.terms.put("spring", Term { plan: spring(), is_closed })
  paying = Ledger { ..alders_ledger(), paid: 5 }
  expect is_allowed("cora", before, db => db.put_ledger("spring", "alder", paying)) == is_closed
  expect not is_allowed("ann", before, db => db.put_ledger("spring", "alder", paying))
}

test "a gift isn't altered, or swapped for another" {
  var before = sample_state()
  put_gifts(edit before, [0.25, 0.5, 0.75])
  user_id = each("ann", "cora")
  expect not is_allowed(user_id, before, db => put_gifts(edit db, [0.25, 0.25]))
  expect not is_allowed(user_id, before, db => put_gifts(edit db, [0.25, 0.5, 0.5]))
  expect not is_allowed(user_id, before, db => put_gifts(edit db, [0.25, 0.5, 0.25, 0.25]))
  expect is_allowed("cora", before, db => put_gifts(edit db, [0.25, 0.75]))
}

test "a term isn't closed while its own hours are waiting" {
  closed = Term { plan: spring(), is_closed: true }
  var before = sample_state()
  before.terms.put("fall", Term { plan: fall() })
  expect not is_allowed("cora", before, db => db.terms.put("spring", closed))
  expect is_allowed("cora", before, db => db.terms.put("fall", Term {
    plan: fall(),
    is_closed: true,
  }))

  put_entry(edit before, "waiting", work_of(2), :sent_back("cora", "No"))
  expect is_allowed("cora", before, db => db.terms.put("spring", closed))
}

// ## Shifts

fn garden_shift(date: Str = "2027-03-06") -> Shift {
  Shift { term_id: "spring", plan: gardening(date) }
}

fn with_shift(shift: Shift = garden_shift()) -> State {
  var db = sample_state()
  db.shifts.put("garden", shift)
  db
}

test "only a coordinator posts or changes a shift" {
  (user_id, may) = each(("ann", false), ("cora", true))
  before = each(sample_state(), with_shift(garden_shift("2027-03-07")))
  expect is_allowed(user_id, before, db => db.shifts.put("garden", garden_shift())) == may
}

test "a shift is never removed from its term" {
  var before = with_shift()
  before.terms.put("fall", Term { plan: fall() })
  expect not is_allowed("cora", before, db => db.shifts.remove("garden"))
  moved = Shift { ..garden_shift("2026-12-05"), term_id: "fall" }
  expect not is_allowed("cora", before, db => db.shifts.put("garden", moved))
}

test "a shift is on a day in its term" {
  (date, may) =
    each(("2027-01-03", false), ("2027-01-04", true), ("2027-05-28", true), ("2027-05-29", false))
  before = each(sample_state(), with_shift())
  expect is_allowed("cora", before, db => db.shifts.put("garden", garden_shift(date))) == may
}

test "a term's dates don't leave out a shift that isn't cancelled" {
  (stage, may) = each((Stage.planned, false), (Stage.cancelled, true))
  shorter = each(
    rows.TermPlan { ..spring(), last_day: day("2027-03-05") },
    rows.TermPlan { ..spring(), first_day: day("2027-03-07") },
  )

  before = with_shift(Shift { ..garden_shift(), stage })
  expect is_allowed("cora", before, db => db.terms.put("spring", Term { plan: shorter })) == may
}

test "a shift is cancelled for good" {
  cancelled = Shift { ..garden_shift(), stage: :cancelled }
  expect is_allowed("cora", with_shift(), db => db.revise_shift("garden", cancelled))
  expect not is_allowed(
    "cora",
    with_shift(cancelled),
    db => db.revise_shift("garden", garden_shift()),
  )
}

test "while a term is closed, nothing about its shifts can change" {
  var closed = with_shift()
  closed.terms.put("spring", Term { plan: spring(), is_closed: true })
  id = each("garden", "new")
  expect not is_allowed("cora", closed, db => db.shifts.put(id, garden_shift("2027-03-07")))
}

fn held_by(family_id: Str, places: Places, shift: Shift = garden_shift()) -> Shift {
  shift.with_places(family_id, places) else panic("there's room")
}

test "a parent changes only their own family's places" {
  (user_id, may) = each(("ann", true), ("bo", false), ("mal", false), ("cora", true))
  (was, now) = each((0, 1), (1, 2), (2, 0))
  before = with_shift(held_by("alder", was))
  expect is_allowed(user_id, before, db => db.revise_shift("garden", held_by("alder", now))) == may
}

test "and only until the day has ended everywhere" {
  (user_id, date, may) =
    each(("ann", "1969-12-31", true), ("ann", "1969-12-30", false), ("cora", "1969-12-30", true))
  shift = garden_shift(date)
  expect may == is_allowed(
    user_id,
    with_shift(shift),
    db => db.revise_shift("garden", held_by("alder", 1, shift)),
  )
}

test "a shift never has more places held than it offers" {
  (offered, may) = each((2, false), (3, true))
  var changed = held_by("birch", 1, held_by("alder", 2))
  changed.plan.places = offered
  expect is_allowed("cora", with_shift(), db => db.revise_shift("garden", changed)) == may
}

test "while any place is held, a shift can't be moved" {
  (places, may) = each((0, true), (1, false))
  moved = held_by("alder", places, garden_shift("2027-03-07"))
  before = with_shift(held_by("alder", places))
  expect is_allowed("cora", before, db => db.revise_shift("garden", moved)) == may
}

fn attended_shift() -> Shift { Shift { ..garden_shift(), stage: :attended } }

test "once attendance is taken, a shift and its places stay as they were" {
  changed = each(garden_shift(), held_by("alder", 1, attended_shift()), Shift {
    ..garden_shift("2027-03-07"),
    stage: :attended,
  })

  expect not is_allowed(
    "cora",
    with_shift(attended_shift()),
    db => db.revise_shift("garden", changed),
  )
}

test "a term isn't closed while a shift has places held and no attendance" {
  (places, stage, may) = each(
    (1, Stage.planned, false),
    (0, Stage.planned, true),
    (1, Stage.attended, true),
    (1, Stage.cancelled, true),
  )

  var before = with_shift(Shift { ..held_by("alder", places), stage })
  before.entries.remove("waiting")
  closed = Term { plan: spring(), is_closed: true }
  expect is_allowed("cora", before, db => db.terms.put("spring", closed)) == may
}

fn garden_credit(hours: rows.HoursWorked = 3, by: Str = "cora") -> Entry {
  work = Work { ..work_of(hours, "2027-03-06"), job: :garden }
  Entry { term_id: "spring", work, logged_by: by, status: :approved(by), shift_id: "garden" }
}

// This keeps the Alders' total true.
fn put_credit(edit db: State, entry: Entry?, id: Str = "garden-alder") {
  if entry is some(kept) {
    db.entries.put(id, Private("alder", kept))
  } else {
    db.entries.remove(id)
  }

  approved = alders_ledger().approved + (entry?.approved_hours() else 0)
  db.put_ledger("spring", "alder", Ledger { ..alders_ledger(), approved })
}

fn after_a_credit() -> State {
  var db = with_shift(attended_shift())
  put_credit(edit db, garden_credit())
  db
}

test "only a coordinator credits hours, in their own name, as the shift's attendance says" {
  credit = garden_credit()
  (user_id, entry, id, may) = each(
    ("cora", copy credit, "garden-alder", true),
    ("ann", garden_credit(by: "ann"), "garden-alder", false),
    ("cora", Entry { ..credit, logged_by: "dee" }, "garden-alder", false),
    ("cora", Entry { ..credit, status: :approved("dee") }, "garden-alder", false),
    ("cora", Entry { ..credit, status: :waiting }, "garden-alder", false),
    ("cora", Entry { ..credit, shift_id: none }, "garden-alder", false),
    ("cora", Entry { ..credit, work: Work { ..credit.work, job: :snacks } }, "garden-alder", false),
    (
      "cora",
      Entry { ..credit, work: Work { ..credit.work, day: day("2027-03-07") } },
      "garden-alder",
      false,
    ),
    ("cora", copy credit, "again", false),
    ("cora", copy credit, "waiting", false),
  )

  expect may == is_allowed(user_id, with_shift(), db => {
    db.revise_shift("garden", attended_shift())
    put_credit(edit db, entry, id)
  })
}

test "credited hours change only by correcting the attendance" {
  (is_corrected, entry) = (each(false, true), each(none, some(garden_credit(2))))
  expect is_corrected == is_allowed("cora", after_a_credit(), db => {
    if is_corrected { db.revise_shift("garden", attended_shift()) }
    put_credit(edit db, entry)
  })

  undone = Entry { ..garden_credit(), status: :waiting }
  expect not is_allowed("cora", after_a_credit(), db => put_credit(edit db, undone))
}

test "a shift is cancelled only while it credits nobody" {
  (before, may) = each((with_shift(attended_shift()), true), (after_a_credit(), false))
  cancelled = Shift { ..garden_shift(), stage: :cancelled }
  expect is_allowed("cora", before, db => db.revise_shift("garden", cancelled)) == may
}
