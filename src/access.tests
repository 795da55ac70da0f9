import calls { Edit, Seen }
import server/access_test { Customer }
import server/request_search
import server/scenarios { TestClient, anonymous }
import server/two_worlds
import ./account { signed_in }
import ./gifts
import ./help
import ./main { play }
import ./people { invited }
import ./rows { Note, TermPlan, Title, Work }
import ./schedule { ShiftPlan }
import ./statements
import ./test_school { School, day, fall, spring, stay_of, summer }
import ./test_shifts { gardening, post_in }
import ./closing
import ./entries
import ./review
import ./families
import ./terms
import ./requirements
import ./shifts

// This finds each export by itself, and fails if one lets a family see or change what's another's,
// or use what's only for coordinators.
test "each route keeps users apart" with scenarios {
  set_time_limit(5m)
  access_test.run(play, set_up_users, [
    :shared("/_calls/account/join"),
    :shared("/_calls/reset/*"),
    // A term belongs to the whole school.
    :shared("/_calls/terms/list"),
    :shared_input("/*", "term_id"),
    // So do its shifts and their places free. A test below checks that nothing else shows.
    :shared_reply("/_calls/sign_ups/of_family"),
    :shared_input("/_calls/sign_ups/set", "shift_id"),
  ])
}

// A seed takes half a minute, so this has four in place of a thorough run's usual 128. The search
// can't replay most of a coordinator's decisions, which have scenes of their own.
test "no request breaks a rule or panics" with scenarios {
  set_time_limit(10m)
  request_search.run(play, each(0, 1, 2, 3), set_up_users)
}

// Each test below plays a scene twice, changing only a secret, and fails if any route then sends an
// outsider something different.
test "only a coordinator can tell what a parent's email address is" with scenarios {
  set_time_limit(5m)
  two_worlds.run(play, worlds => {
    (school, giver) = school_with_a_pool()
    _ = worlds.secretly_either(
      owner: school.cora,
      outsiders: [giver, anonymous()],
      () => school.cora.post_call(Server.people.invite("Ann", "ann@example.com", :parent, none)),
      () => school.cora.post_call(Server.people.invite("Ann", "amy@example.com", :parent, none)),
    )
  })
}

test "a family that hasn't asked for help can't tell whether anyone has" with scenarios {
  set_time_limit(5m)
  two_worlds.run(play, worlds => {
    (school, giver) = school_with_a_pool()
    ((ann, _), (bo, _)) = (school.family("Alder", "ann"), school.family("Birch", "bo"))
    _ = worlds.secretly(
      owner: ann,
      outsiders: [giver, bo, invited("mal").0, anonymous()],
      () => ann.post_call(Server.help.ask(school.term_id, "We have a new baby.")),
    )
  })
}

// Each secret changes Cy's share.
test "while a term is open, a family that has asked can't tell what moves its share"
    with scenarios {
  set_time_limit(5m)
  secret = each(ShareMover.request, ShareMover.hours, ShareMover.withdrawal_after_reopening)
  two_worlds.run(play, worlds => {
    (school, _) = school_with_a_pool()
    ((ann, _), (cy, _)) = (school.family("Alder", "ann"), school.family("Cedar", "cy"))
    school.ask(cy)
    try_to_coordinate(school, cy)
    if secret is not :request { school.ask(ann) }
    if secret is :withdrawal_after_reopening {
      school.approve_queue()
      school.close()
      school.reopen()
    }

    _ = worlds.secretly(owner: ann, outsiders: [cy], () => match secret {
      :request => ann.post_call(Server.help.ask(school.term_id, ""))
      :hours => school.cora.post_call(Server.review.approve(Seen.of(school.log(ann, 4))))
      :withdrawal_after_reopening => ann.post_call(Server.help.withdraw(school.term_id))
    })
  })
}

type ShareMover = request | hours | withdrawal_after_reopening

test "a family that shares the pool can't tell whom with" with scenarios {
  set_time_limit(5m)
  two_worlds.run(play, worlds => {
    (school, giver) = school_with_a_pool()
    ((ann, _), (bo, _)) = (school.family("Alder", "ann"), school.family("Birch", "bo"))
    (cy, _) = school.family("Cedar", "cy")
    school.ask(cy)
    try_to_coordinate(school, cy)
    asking = Server.help.ask(school.term_id, "")
    _ = worlds.secretly_either(
      owner: school.cora,
      outsiders: [cy, giver],
      () => ann.post_call(asking),
      () => bo.post_call(asking),
    )
  })
}

test "a family that's helped can't tell who gave" with scenarios {
  set_time_limit(5m)
  two_worlds.run(play, worlds => {
    (school, giver) = school_with_a_pool()
    ((ann, _), (bo, _)) = (school.family("Alder", "ann"), school.family("Birch", "bo"))
    (cy, _) = school.family("Cedar", "cy")
    school.ask(cy)
    try_to_coordinate(school, cy)
    _ = (school.work(ann, 12), school.work(bo, 12))
    giving = Server.gifts.give(school.term_id, 2)
    _ = worlds.secretly_either(
      owner: school.cora,
      outsiders: [cy, giver],
      () => ann.post_call(giving),
      () => bo.post_call(giving),
    )
  })
}

test "a family that shares the pool can't tell what another wrote in its request" with scenarios {
  set_time_limit(5m)
  two_worlds.run(play, worlds => {
    (school, giver) = school_with_a_pool()
    ((ann, _), (cy, _)) = (school.family("Alder", "ann"), school.family("Cedar", "cy"))
    school.ask(cy)
    try_to_coordinate(school, cy)
    _ = worlds.secretly_either(
      owner: ann,
      outsiders: [cy, giver],
      () => ann.post_call(Server.help.ask(school.term_id, "We have a new baby.")),
      () => ann.post_call(Server.help.ask(school.term_id, "")),
    )
  })
}

test "a family that hasn't asked can't tell that a request was withdrawn" with scenarios {
  set_time_limit(5m)
  two_worlds.run(play, worlds => {
    (school, giver) = school_with_a_pool()
    ((ann, _), (bo, _)) = (school.family("Alder", "ann"), school.family("Birch", "bo"))
    school.ask(ann)
    _ = worlds.secretly(
      owner: ann,
      outsiders: [giver, bo],
      () => ann.post_call(Server.help.withdraw(school.term_id)),
    )
  })
}

test "a family that shares the pool can't tell who withdrew" with scenarios {
  set_time_limit(5m)
  two_worlds.run(play, worlds => {
    (school, giver) = school_with_a_pool()
    ((ann, _), (bo, _)) = (school.family("Alder", "ann"), school.family("Birch", "bo"))
    (cy, _) = school.family("Cedar", "cy")
    for parent in [cy, ann, bo] { school.ask(parent) }
    try_to_coordinate(school, cy)
    withdrawing = Server.help.withdraw(school.term_id)
    _ = worlds.secretly_either(
      owner: school.cora,
      outsiders: [cy, giver],
      () => ann.post_call(withdrawing),
      () => bo.post_call(withdrawing),
    )
  })
}

// Both outsiders are left with a balance. Cy shared the pool, and Di didn't.
test "a closed term's balances don't tell who asked, even in the next term" with scenarios {
  set_time_limit(20m)
  two_worlds.run(play, worlds => {
    (school, giver) = school_with_a_pool()
    ((ann, _), (bo, _)) = (school.family("Alder", "ann"), school.family("Birch", "bo"))
    ((cy, _), (di, _)) = (school.family("Cedar", "cy"), school.family("Dogwood", "di"))
    school.ask(cy)
    asking = Server.help.ask(school.term_id, "")
    _ = worlds.secretly_either(
      owner: school.cora,
      outsiders: [cy, di],
      () => ann.post_call(asking),
      () => bo.post_call(asking),
    )

    move_to_next_term(school, [cy, di])
    ginkgo = giver.send(Server.statements.of_family(none, none))?.family_id else panic("no family")
    gift_id = test_school.statement(giver, school.term_id).gifts[0].id
    for parent in [cy, di] {
      expect parent.send(Server.gifts.give_back(school.term_id, ginkgo, gift_id)) fails e
        and e.kind is :forbidden
    }
  })
}

test "a family that didn't ask can't tell whether anyone did in a closed term" with scenarios {
  set_time_limit(5m)
  two_worlds.run(play, worlds => {
    (school, giver) = school_with_a_pool()
    ((ann, _), (bo, _)) = (school.family("Alder", "ann"), school.family("Birch", "bo"))
    _ = worlds.secretly(
      owner: ann,
      outsiders: [giver, bo],
      () => ann.post_call(Server.help.ask(school.term_id, "We have a new baby.")),
    )

    move_to_next_term(school, [giver, bo])
  })
}

// A payment that's less than the full fee would show that the pool had helped.
test "a family can't tell what another has paid" with scenarios {
  set_time_limit(5m)
  two_worlds.run(play, worlds => {
    (school, giver) = school_with_a_pool()
    ((ann, alder), (cy, _)) = (school.family("Alder", "ann"), school.family("Cedar", "cy"))
    for parent in [ann, cy] { school.ask(parent) }
    move_to_next_term(school, [giver, cy])
    paying = school.paying(alder, 210)
    _ = worlds.secretly(owner: ann, outsiders: [giver, cy], () => school.cora.post_call(paying))
  })
}

test "a family can't tell another's first or last day" with scenarios {
  set_time_limit(5m)
  two_worlds.run(play, worlds => {
    (school, giver) = school_with_a_pool()
    ((ann, alder), (cy, _)) = (school.family("Alder", "ann"), school.family("Cedar", "cy"))
    for parent in [ann, cy] { school.ask(parent) }
    dating = school.dating(alder, stay_of("2027-02-01", "2027-03-17"))
    _ = worlds.secretly(owner: ann, outsiders: [giver, cy], () => school.cora.post_call(dating))
  })
}

// Cedar has a notice of its own, and Birch has none.
test "a family can't tell that another's hours were sent back in an earlier term" with scenarios {
  set_time_limit(5m)
  two_worlds.run(play, worlds => {
    (school, _) = school_with_a_pool()
    ((ann, _), (bo, _)) = (school.family("Alder", "ann"), school.family("Birch", "bo"))
    (cy, _) = school.family("Cedar", "cy")
    earlier = school.add_term(fall())
    earlier.send_back(earlier.log(cy, 2))
    sending_back = Server.review.send_back(Seen.of(earlier.log(ann, 6)), "Which job?")
    _ = worlds.secretly(owner: ann, outsiders: [bo, cy], () => school.cora.post_call(sending_back))
  })
}

// The place is held by Cedar or by Dogwood, and the first world credits that family with 3 hours.
test "a family can't tell who else signed up for a shift, or what it credited them" with scenarios {
  set_time_limit(5m)
  other_world = each(Outcome.no_attendance, Outcome.less, Outcome.nobody, Outcome.both)
  two_worlds.run(play, worlds => {
    (school, giver) = school_with_a_pool()
    ((bo, birch), (cy, cedar)) = (school.family("Birch", "bo"), school.family("Cedar", "cy"))
    dogwood = school.cora.send(Server.families.add("Dogwood"))
    try_to_coordinate(school, bo)
    shift = post_in(school, gardening("2027-03-01"))
    bo.send(shift.signing_up(birch, 1))
    _ = worlds.secretly_either(
      owner: school.cora,
      outsiders: [bo, giver],
      () => {
        reply = cy.post_call(shift.signing_up(cedar, 1))
        if other_world is :no_attendance { return reply }
        school.cora.post_call(shift.crediting([(cedar, 3), (birch, 3)]))
      },
      () => {
        reply = school.cora.post_call(shift.signing_up(dogwood, 1))
        school.cora.post_call(shift.crediting(match other_world {
          :no_attendance => return reply
          :less => [(dogwood, 1), (birch, 3)]
          :nobody => [(birch, 3)]
          :both => [(cedar, 3), (dogwood, 3), (birch, 3)]
        }))
      },
    )
  })
}

type Outcome = no_attendance | less | nobody | both

// Closes Spring, and gives these parents calls to copy in the term after it.
fn move_to_next_term(school: School, parents: [TestClient]) {
  school.approve_queue()
  school.end_on("2027-02-14")
  school.close()
  next = school.add_term(TermPlan { ..spring(), name: "Next", first_day: day("2027-02-15") })
  for parent in parents {
    edit_and_remove_hours(next, parent, "")
    try_to_coordinate(next, parent)
  }
}

// Also returns the parent who gave.
fn school_with_a_pool() -> (School, TestClient) {
  school = School()
  (giver, _) = school.family("Ginkgo", "gil")
  _ = school.work(giver, 20)
  school.give(giver, 5)
  edit_and_remove_hours(school, giver, "")
  try_to_coordinate(school, giver)
  (school, giver)
}

// The tests can't make up these calls, whose arguments have to agree, so they copy them.
fn edit_and_remove_hours(school: School, parent: TestClient, note: Note) {
  parent.send(Server.entries.remove(Seen.of(school.log(parent, 1))))
  entry = school.log(parent, 2)
  _ = parent.send(Server.entries.update(entry.id, Edit.of(entry.work, Work { ..entry.work, note })))
}

fn try_to_coordinate(school: School, parent: TestClient) {
  approving = Server.review.approve_all(Seen.of([school.log(parent, 1)]))
  expect parent.send(approving) fails e and e.kind is :forbidden
  someone = copy school.cora.send(Server.people.list())[0].id
  expect parent.send(Server.people.invite_again(someone)) fails e and e.kind is :forbidden
  expect parent.send(Server.closing.close(Seen.of(school.overview()))) fails e
    and e.kind is :forbidden
  try_a_shift(school, parent)
}

// The shift is cancelled, so that it doesn't stop the term from being moved or closed.
fn try_a_shift(school: School, parent: TestClient) {
  plan = gardening("2027-05-01")
  shift = post_in(school, plan)
  own = parent.send(Server.statements.of_family(none, none))?.family_id else panic("no family")
  parent.send(shift.signing_up(own, 1))
  cancelling = shift.cancelling()
  for reply in [
    parent.post_call(Server.shifts.post(school.term_id, plan, none)),
    parent.post_call(Server.shifts.update(shift.id, Edit.of(plan, plan))),
    parent.post_call(shift.crediting([])),
    parent.post_call(cancelling),
  ] {
    expect reply.status() == 403
  }

  school.cora.send(cancelling)
}

// Each set-up adds a term of its own, since the test may have edited the last one's as a
// coordinator. Both families end up in both terms.
fn set_up_users(name: Str) -> Customer {
  (signed_out, admin) = (invited("old-{name}").0, signed_in("admin"))
  expect signed_out.post("/_calls/sign_out", "").status() == 204
  (leaver, leaver_id) = invited("left-{name}", :coordinator)

  family_id = admin.send(Server.families.add(Title.of(name) else panic("that's short")))
  (user, _) = invited(name, family_id: family_id)

  // Two terms can't share a day. The first hasn't ended, so the second family is put in it too.
  // Each is added on other days and then moved, so that the tests can add it again.
  plan = if name == access_test.names[0] { spring() } else { fall() }
  school = School { ..School.starting_with(summer()), work_day: "{plan.first_day}" }
  _ = admin.send(Server.terms.update(school.term_id, Edit.of(summer(), plan)))

  // That edit only works once, and this one can be repeated.
  _ = admin.send(Server.terms.update(school.term_id, Edit.of(plan, plan)))
  note = Note.of("{name} swept") else panic("that's short")
  user.send(Server.help.ask(school.term_id, note))
  _ = school.work(user, 20)
  school.give(user, 1)
  edit_and_remove_hours(school, user, note)
  correct_the_books(school, user, family_id, name)
  work_shifts(school, user, family_id)
  Customer {
    people: [user],
    staff: [copy admin],
    staff_only: [
      "/_calls/people/*", "/_calls/families/*", "/_calls/review/*", "/_calls/payments/*", "/fees/*",
      "/_calls/closing/*", "/_calls/requirements/*", "/_calls/overview/*", "/_calls/shifts/*",
      "/_calls/attendance/*", "/_calls/gifts/give_back", "/_calls/terms/add",
      "/_calls/terms/update",
    ],
    refused: [(signed_out, "/_calls/account/me")],
    leavers: [(leaver, admin.new_call(Server.people.set_disabled(leaver_id, true)))],
  }
}

// The search seldom finds these calls by itself.
fn correct_the_books(school: School, parent: TestClient, family_id: Str, name: Str) {
  (cora, term_id) = (school.cora, school.term_id)
  school.send_back(school.log(parent, 1))
  cora.send(Server.review.undo(Seen.of(school.work(parent, 1))))
  school.give(parent, 1)
  gift_id = test_school.statement(parent, term_id).gifts[1].id
  cora.send(Server.gifts.give_back(term_id, family_id, gift_id))
  latecomer = cora.send(Server.families.add(Title.of("late {name}") else panic("that's short")))
  cora.send(Server.requirements.add_to_term(term_id, latecomer))
}

// This leaves a shift at each stage, and the family with a place in the one that's coming.
fn work_shifts(school: School, parent: TestClient, family_id: Str) {
  cora = school.cora
  plan = gardening(school.work_day)
  (attended, cancelled) = (post_in(school, plan), post_in(school, plan))
  attended.credit([(Text(family_id), 3)])
  cancelled.cancel()

  // A parent can only sign up in the current term, which both families are in.
  current = cora.send(Server.shifts.of_term(none))?.term else panic("there's a term")
  coming = gardening("{current.plan.last_day}")
  shift = post_in(School { ..school, term_id: current.id }, coming)
  _ = cora.send(Server.shifts.update(shift.id, Edit.of(coming, ShiftPlan { ..coming, places: 2 })))
  parent.send(shift.signing_up(family_id, 1))
}

// For a test that calls a coordinator's code with no server.
pub fn a_coordinator() -> Viewer { Viewer { id: "cora", family_id: none, is_coordinator: true } }
