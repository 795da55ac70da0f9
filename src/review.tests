import test_tabs { css }
import server/scenarios
import ./main { play }
import ./people { invited }
import ./rows { Work }
import ./test_school {
  School, fall, figures, race, standing, statement, table_rows, winter, work_of,
}

with scenarios

test "hours count once they're approved, and stop counting if that's undone" with test_tabs {
  play(() => {
    school = School()
    (ann, alder) = school.family("Alder", "ann")
    _ = school.log(ann, 2.5)
    office = school.cora.open_tab("/review")
    expect office.is_visible("2.5 hours waiting for approval")
    expect office.texts(css("nav .badge")) == ["1"]
    office.click("Approve 2.5 hours on Feb 10 for Alder")
    expect office.is_visible("You're all caught up.")

    home = ann.open_tab("/")
    expect figures(home) == ["10", "2.5", "7.5", "$225"] and home.is_visible("7.5 hours to go")
    expect table_rows(home) == ["Classroom Feb 10 2.5 ann Approved by Coordinator"]

    office.visit("/families/{alder}")
    office.click("Actions for 2.5 hours on Feb 10")
    office.click("Undo the decision")
    expect figures(office) == ["10", "0", "10", "$300"]
  })
}

test "hours that are sent back say why, and can be fixed and sent again" with test_tabs {
  play(() => {
    school = School()
    (ann, _) = school.family("Alder", "ann")
    _ = school.log(ann, 20)
    office = school.cora.open_tab("/review")
    office.click("Send back 20 hours on Feb 10 for Alder")
    office.type("Tell the family why", "Was it 2?")
    office.click("Send them back")
    expect standing(ann).waiting == 0 and standing(ann).approved == 0

    home = ann.open_tab("/")
    expect home.is_visible("Coordinator: “Was it 2?”")
    home.click("Actions for 20 hours on Feb 10")
    home.click("Fix and send again")
    home.type("Hours worked", "2")
    home.click("Send for approval")
    expect school.cora.send(Server.review.queue()).map(queued => queued.entry.work.hours) == [2]
  })
}

test "a likely duplicate is marked, and only the selected hours are approved" with test_tabs {
  play(() => {
    school = School()
    ((ann, _), (bo, _)) = (school.family("Alder", "ann"), school.family("Birch", "bo"))
    _ = (school.log(ann, 1), school.log(ann, 2), school.log(bo, 4))
    office = school.cora.open_tab("/review")
    expect table_rows(office).map(row => row.contains("Logged twice?")) == [true, true, false]
    office.click(css("tbody tr:nth-child(2) input"))
    office.click(css("tbody tr:nth-child(3) input"))
    office.click("Approve selected")
    expect office.is_visible("Approved 6 hours.")
    expect standing(ann).approved == 2 and standing(bo).approved == 4
  })
}

test "hours that are also in a closed term are marked, and can still be approved" with test_tabs {
  garden = Work { ..work_of(3, "2026-12-05"), job: :garden }
  (was_sent_back, who, work, is_marked) = each(
    (false, "di", copy garden, true),
    (true, "di", copy garden, false),
    (false, "bo", copy garden, false),
    (false, "di", Work { ..garden, job: :snacks }, false),
    (false, "di", Work { ..garden, day: test_school.day("2026-12-06") }, false),
  )

  play(() => {
    school = School.starting_with(fall())
    ((bo, _), (di, _)) = (school.late_family("Birch", "bo"), school.late_family("Dogwood", "di"))
    first = di.send(Server.entries.log(school.term_id, garden))
    if was_sent_back {
      school.send_back(first)
    } else {
      school.cora.send(Server.review.approve(Seen.of(first)))
    }

    school.end_on("2026-11-30")
    school.close()
    next = school.add_term(winter("2026-12-01"))
    parent = if who == "di" { di } else { bo }
    _ = parent.send(Server.entries.log(next.term_id, work))
    office = school.cora.open_tab("/review")
    expect table_rows(office).map(row => row.contains("Logged twice?")) == [is_marked]
    office.click(css("button", text: "Approve"))
    expect statement(parent, next.term_id).standing.approved == 3
  })
}

test "hours that are waiting in two open terms are marked in both" {
  play(() => {
    school = School.starting_with(fall())
    (di, _) = school.late_family("Dogwood", "di")
    _ = di.send(Server.entries.log(school.term_id, work_of(3, "2026-12-05")))
    school.end_on("2026-11-30")
    next = school.add_term(winter("2026-12-01"))
    _ = di.send(Server.entries.log(next.term_id, work_of(2, "2026-12-05")))
    queue = school.cora.send(Server.review.queue())
    expect queue.map(queued => (queued.entry.work.hours, queued.may_be_duplicate))
      == [(2, true), (3, true)]
  })
}

test "a ticked row that's then sent back doesn't hold up the others" with test_tabs {
  play(() => {
    school = School()
    (ann, _) = school.family("Alder", "ann")
    _ = (school.log(ann, 1), school.log(ann, 2))
    office = school.cora.open_tab("/review")
    office.click(css("thead input"))
    office.click("Send back 1 hour on Feb 10 for Alder")
    office.type("Tell the family why", "Logged twice")
    office.click("Send them back")
    office.click("Approve selected")
    expect office.is_visible("Approved 2 hours.") and standing(ann).approved == 2
  })
}

test "hours that have changed since the coordinator saw them aren't approved" {
  play(() => {
    school = School()
    (ann, _) = school.family("Alder", "ann")
    (first, second) = (school.log(ann, 1), school.log(ann, 2))
    _ = ann.send(Server.entries.update(second.id, calls.Edit.of(second.work, work_of(20))))
    expect school.cora.send(Server.review.approve(Seen.of(second))) fails e
      and e.code == "changed_elsewhere"
    expect school.cora.send(Server.review.approve_all(Seen.of([first, second]))) fails e
      and e.code == "changed_elsewhere"
    expect standing(ann).approved == 0
  })
}

test "hours that two coordinators approve at once count once" {
  play(() => {
    school = School()
    (ann, _) = school.family("Alder", "ann")
    coordinators = [school.cora, invited("dee", :coordinator).0]
    seen = Seen.of(school.log(ann, 3))
    replies = race(coordinators.map(one => one.new_call(Server.review.approve(seen))))
    expect replies.count(reply => reply.status() == 200) == 1 and standing(ann).approved == 3
  })
}

test "a parent can't approve hours, or change them once they're approved" {
  play(() => {
    school = School()
    (ann, _) = school.family("Alder", "ann")
    expect ann.send(Server.review.approve(Seen.of(school.log(ann, 1)))) fails e
      and e.kind is :forbidden
    entry = school.work(ann, 2)
    expect ann.send(Server.entries.update(entry.id, calls.Edit.of(entry.work, work_of(20)))) fails e
      and e.message.contains("have been approved")
    expect ann.send(Server.entries.remove(Seen.of(entry))) fails e
      and e.message.contains("have been approved")
  })
}
