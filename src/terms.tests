import test_tabs { css }
import server/scenarios
import ./account { signed_in }
import ./help
import ./main { play }
import ./statements
import ./test_school { School, day, fall, race, spring, winter }

with scenarios

test "a coordinator adds a term, is told of their mistakes, and edits it" with test_tabs {
  play(() => {
    tab = signed_in("admin").open_tab("/setup/terms")
    tab.click("New term")
    tab.type("Name", "Spring")
    tab.type("First day", "2027-01-04")
    tab.type("Last day", "2026-05-28")
    tab.type("Hours per family", "10.1")
    tab.type("Fee per hour ($)", "30")
    tab.click("Add term")
    expect tab.is_visible("Enter 0 to 500 hours, to the quarter hour.")
    tab.type("Hours per family", "10.5")
    tab.click("Add term")
    expect tab.is_visible("A term can't end before it begins.")
    tab.type("Last day", "2027-05-28")
    tab.click("Add term")

    tab.click("Edit Spring")
    tab.type("Fee per hour ($)", "22.5")
    tab.click("Save")
    expect tab.texts(css(".list small"))
      == ["Jan 4 to May 28, 2027 · 10.5 hours · $22.50 for each one missed"]
  })
}

test "a parent can't add a term or lower its fee" {
  play(() => {
    school = School()
    (ann, _) = school.family("Alder", "ann")
    for_free = Edit.of(spring(), TermPlan { ..spring(), rate: 0 })
    expect ann.send(Server.terms.add(spring())) fails e and e.kind is :forbidden
    expect ann.send(Server.terms.update(school.term_id, for_free)) fails e and e.kind is :forbidden
  })
}

fn overlap_with(name: Str) -> Text {
  "Those dates overlap with {name}. Two terms can't share a day."
}

test "a term can't be added or moved onto another's days, even a closed one's" {
  play(() => {
    school = School.starting_with(fall())
    for (first, last) in [
      ("2026-09-01", "2026-12-18"), ("2026-10-01", "2026-10-31"), ("2026-08-01", "2027-01-31"),
      ("2026-12-18", "2027-03-12"), ("2026-08-01", "2026-09-01"),
    ] {
      plan = TermPlan { ..winter(), first_day: day(first), last_day: day(last) }
      expect school.add_term(plan) fails e and e.message == overlap_with("Fall")
    }

    next = school.add_term(winter("2026-12-19"))
    expect school.end_on("2026-12-19") fails e and e.message == overlap_with("Winter")
    school.end_on("2026-12-17")
    school.close()
    expect next.begin_on("2026-12-17") fails e and e.message == overlap_with("Fall")
    expect school.cora.send(Server.terms.list()).map(term => term.plan)
      == [winter("2026-12-19"), TermPlan { ..fall(), last_day: day("2026-12-17") }]
  })
}

test "both forms say which term is in the way, and keep what was typed" with test_tabs {
  play(() => {
    tab = School.starting_with(fall()).cora.open_tab("/setup/terms")
    tab.click("New term")
    tab.type("Name", "Winter")
    tab.type("First day", "2026-12-18")
    tab.type("Last day", "2027-03-12")
    tab.type("Hours per family", "20")
    tab.type("Fee per hour ($)", "30")
    tab.click("Add term")
    expect tab.is_visible(overlap_with("Fall"))
    tab.type("First day", "2026-12-19")
    tab.click("Add term")

    tab.click("Edit Fall")
    tab.type("Last day", "2026-12-19")
    tab.click("Save")
    expect tab.is_visible(overlap_with("Winter"))
    expect tab.texts(css(".list strong")) == ["Winter", "Fall"]
  })
}

test "of a new term and a change of dates that want the same day at once, one is refused" {
  play(() => {
    cora = signed_in("admin")
    id = cora.send(Server.terms.add(fall()))
    longer = Edit.of(fall(), TermPlan { ..fall(), last_day: day("2026-12-19") })
    requests = [
      cora.new_call(Server.terms.update(id, longer)),
      cora.new_call(Server.terms.add(winter("2026-12-19"))),
      cora.new_call(Server.terms.add(winter("2026-12-19"))),
    ]

    replies = race(requests)
    expect replies.count(reply => reply.status() == 200) == 1
    expect replies.count(reply => reply.contains("Those dates overlap")) == 2
  })
}

// Only an earlier release could add it twice.
test "a term that was added twice keeps a family's request on its page when it begins" {
  var db = State {}
  db.families.put("alder", rows.Family { name: "Alder" })
  db.names.put("ann", "Ann")
  db.homes.put("ann", "alder")
  for id in ["first", "second"] {
    db.terms.put(id, Term { plan: TermPlan { ..spring(), first_day: time.date(start_of(1)) } })
    db.start_ledger(id, "alder", 10)
  }

  ann = backend.fake_user("ann")
  shown = statements.of_family(ann, start_of(0), db, none, none)?.term else panic("there are two")
  help.ask(ann, start_of(0), edit db, shown.id, "")
  expect statements.of_family(ann, start_of(1), db, none, none)?.statement?.request is not none
}

type DayNumber = Int where 0 <= it <= 4  // There are few, so that terms often begin together.

fn start_of(number: DayNumber) -> Moment { Moment.epoch() + 24h * number }

test "screens open on the nearest term that has begun, or else that will, and the older in a tie" (
  first_days: List<DayNumber>,
  today: DayNumber,
) {
  var db = State {}
  for i, first_day in first_days {
    plan = TermPlan { ..spring(), first_day: time.date(start_of(first_day)) }
    db.terms.put(i.zero_pad(6), Term { plan })
  }

  positions = List.filled_by(first_days.size, i => i)
  nearest = positions.min_by(i => (first_days[i] > today, (first_days[i] - today).abs(), i))
  expect chosen_or_current(db, none, start_of(today))?.id == nearest?.zero_pad(6)
}
