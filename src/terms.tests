import test_tabs { css }
import server/scenarios
import ./account { signed_in }
import ./help
import ./main { play }
import ./statements
import ./test_school { School, spring }

with scenarios

test "a coordinator adds a term, is told of their mistakes, and edits it" with test_tabs {
  play(() => {
    tab = signed_in("admin").open_tab("/setup/terms")
    tab.click("New term")
    tab.type("Name", "Spring")
    tab.type("First day", "2027-01-04")
    tab.type("Last day", "2026-05-28")
    tab.type("Hours per family", "10.1")
    tab.type("Fee per hour ($)", "30")
    tab.click("Add term")
    expect tab.is_visible("Enter 0 to 500 hours, to the quarter hour.")
    tab.type("Hours per family", "10.5")
    tab.click("Add term")
    expect tab.is_visible("A term can't end before it begins.")
    tab.type("Last day", "2027-05-28")
    tab.click("Add term")

    tab.click("Edit Spring")
    tab.type("Fee per hour ($)", "22.5")
    tab.click("Save")
    expect tab.texts(css(".list small"))
      == ["Jan 4 to May 28, 2027 · 10.5 hours · $22.50 for each one missed"]
  })
}

test "a parent can't add a term or lower its fee" {
  play(() => {
    school = School()
    (ann, _) = school.family("Alder", "ann")
    for_free = Edit.of(spring(), TermPlan { ..spring(), rate: 0 })
    expect ann.send(Server.terms.add(spring())) fails e and e.kind is :forbidden
    expect ann.send(Server.terms.update(school.term_id, for_free)) fails e and e.kind is :forbidden
  })
}

// Only an earlier release could add it twice.
test "a term that was added twice keeps a family's request on its page when it begins" {
  var db = State {}
  db.families.put("alder", rows.Family { name: "Alder" })
  db.names.put("ann", "Ann")
  db.homes.put("ann", "alder")
  for id in ["first", "second"] {
    db.terms.put(id, Term { plan: TermPlan { ..spring(), first_day: time.date(start_of(1)) } })
    db.start_ledger(id, "alder", 10)
  }

  ann = backend.fake_user("ann")
  shown = statements.of_family(ann, start_of(0), db, none, none)?.term else panic("there are two")
  help.ask(ann, start_of(0), edit db, shown.id, "")
  expect statements.of_family(ann, start_of(1), db, none, none)?.statement?.request is not none
}

type DayNumber = Int where 0 <= it <= 4  // There are few, so that terms often begin together.

fn start_of(number: DayNumber) -> Moment { Moment.epoch() + 24h * number }

test "screens open on the nearest term that has begun, or else that will, and the older in a tie" (
  first_days: List<DayNumber>,
  today: DayNumber,
) {
  var db = State {}
  for i, first_day in first_days {
    plan = TermPlan { ..spring(), first_day: time.date(start_of(first_day)) }
    db.terms.put(i.zero_pad(6), Term { plan })
  }

  positions = List.filled_by(first_days.size, i => i)
  nearest = positions.min_by(i => (first_days[i] > today, (first_days[i] - today).abs(), i))
  expect chosen_or_current(db, none, start_of(today))?.id == nearest?.zero_pad(6)
}
