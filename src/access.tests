import server/access_test { Customer }
import server/scenarios { anonymous }
import server/two_worlds
import ./account { joined, signed_in }
import ./main { play }
import ./people { invited }
import ./rows { Note, Title, Work }
import ./test_school { School, work_of }
import ./entries

// This finds each export by itself, and fails if one lets a family see or change what's another's,
// or use what's only for coordinators.
test "each route keeps users apart" with scenarios {
  set_time_limit(5m)
  access_test.run(play, set_up_users, [
    :shared("/_calls/account/join"),
    :shared("/_calls/reset/*"),
    // A term belongs to the whole school.
    :shared("/_calls/terms/list"),
    :shared_input("/*", "term_id"),
  ])
}

// Each test below plays a scene twice, changing only a secret, and fails if any route then sends an
// outsider something different.
test "only a coordinator can tell what a parent's email address is" with scenarios {
  set_time_limit(5m)
  two_worlds.run(play, worlds => {
    (admin, (bo, _)) = (signed_in("admin"), invited("bo"))
    _ = worlds.secretly_either(
      owner: admin,
      outsiders: [bo, anonymous()],
      () => admin.post_call(Server.people.invite("Ann", "ann@example.com", :parent, none)),
      () => admin.post_call(Server.people.invite("Ann", "amy@example.com", :parent, none)),
    )
  })
}

// Each set-up adds a term of its own, since the test may have edited the last one's as a
// coordinator. Both families end up in both terms.
fn set_up_users(name: Str) -> Customer {
  (signed_out, admin) = (joined("old-{name}"), signed_in("admin"))
  expect signed_out.post("/_calls/sign_out", "").status() == 204
  (leaver, leaver_id) = invited("left-{name}", :coordinator)

  school = School()
  (user, _) = school.family(Title.of(name) else panic("that's short"), name)
  note = Note.of("{name} swept") else panic("that's short")
  _ = user.send(Server.entries.log(school.term_id, Work { ..work_of(2), note }))
  _ = school.work(user, 20)
  school.give(user, 1)
  Customer {
    people: [user],
    staff: [copy admin],
    staff_only: [
      "/_calls/people/*", "/_calls/families/*", "/_calls/review/*", "/_calls/gifts/give_back",
      "/_calls/terms/add", "/_calls/terms/update",
    ],
    refused: [(signed_out, "/_calls/account/me")],
    leavers: [(leaver, admin.new_call(Server.people.set_disabled(leaver_id, true)))],
  }
}
