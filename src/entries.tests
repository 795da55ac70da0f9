import test_tabs { css }
import server/scenarios { anonymous, wait }
import ./main { play }
import ./people { invited }
import ./test_school { School, day, figures, statement, table_rows, wait_until, work_of }

with scenarios

test "hours are for a day in the term that has come, even if they're logged late" {
  play(() => {
    school = School()
    (ann, _) = school.family("Alder", "ann")
    expect ann.send(Server.entries.log(school.term_id, work_of(1, "2027-01-03"))) fails e
      and e.message == "That day isn't in Spring."
    expect ann.send(Server.entries.log(school.term_id, work_of(1, "2027-03-02"))) fails e
      and e.message == "Log these hours once you've worked them."
    entry =
      ann.send(Server.entries.log(school.term_id, work_of(1, each("2027-01-04", "2027-03-01"))))
    too_late = Edit.of(entry.work, work_of(1, "2027-05-29"))
    expect ann.send(Server.entries.update(entry.id, too_late)) fails e
      and e.message == "That day isn't in Spring."
  })
}

test "a day can be logged from when it begins somewhere, and being outside the term comes first" {
  play(() => {
    school = School()
    (bo, _) = school.family("Birch", "bo")
    tomorrow = Server.entries.log(school.term_id, work_of(2, "2027-03-02"))
    wait_until("2027-03-01T09:59:00Z")
    expect bo.send(tomorrow) fails e
      and e.message == "Log these hours once you've worked them."
      and e.field == "day"
    wait_until("2027-03-01T10:00:00Z")
    expect bo.send(tomorrow).work.hours == 2
    expect bo.send(Server.entries.log(school.term_id, work_of(2, "2027-05-29"))) fails e
      and e.message == "That day isn't in Spring."
      and e.field == "day"
  })
}

test "either parent can change a family's hours, and nobody else can" {
  play(() => {
    school = School()
    ((ann, alder), (bo, _)) = (school.family("Alder", "ann"), school.family("Birch", "bo"))
    (al, _) = invited("al", family_id: alder)
    entry = school.log(ann, 2)
    changing = Server.entries.update(entry.id, Edit.of(entry.work, work_of(3)))
    removing = Server.entries.remove(Seen.of(entry))

    expect bo.send(changing) fails e and e.kind is :not_found
    expect bo.send(removing) fails e and e.kind is :not_found
    expect school.cora.send(changing) fails e and e.kind is :forbidden
    expect school.log(school.cora, 2) fails e and e.message.contains("aren't in a family")
    expect anonymous().send(removing) fails e and e.kind is :signed_out
    expect al.send(changing).hours == 3
    expect ann.send(removing) fails e and e.code == "changed_elsewhere"
  })
}

test "hours name the parent who last saved them, whatever is then decided" with test_tabs {
  play(() => {
    school = School()
    (ann, alder) = school.family("Alder", "ann")
    (al, _) = invited("al", family_id: alder)
    entry = school.log(ann, 2)
    _ = al.send(Server.entries.update(entry.id, Edit.of(entry.work, work_of(20))))
    (office, home) = (school.cora.open_tab("/review"), ann.open_tab("/"))
    expect office.texts(css("tbody small")) == ["al"]
    expect table_rows(home) == ["Classroom Feb 10 20 al Waiting"]

    office.click("Send back 20 hours on Feb 10 for Alder")
    office.type("Tell the family why", "Was it 2?")
    office.click("Send them back")
    wait(5s)
    expect table_rows(home) == ["Classroom Feb 10 20 al Sent back Coordinator: “Was it 2?”"]

    _ = ann.send(Server.entries.update(entry.id, Edit.of(work_of(20), work_of(3))))
    wait(5s)
    expect office.texts(css("tbody small")) == ["ann"]
    expect table_rows(home) == ["Classroom Feb 10 3 ann Waiting"]
    office.click("Approve 3 hours on Feb 10 for Alder")
    wait(5s)
    expect table_rows(home) == ["Classroom Feb 10 3 ann Approved by Coordinator"]
  })
}

test "hours that are sent again unchanged name the parent who sent them" {
  play(() => {
    school = School()
    (ann, alder) = school.family("Alder", "ann")
    (al, _) = invited("al", family_id: alder)
    entry = school.log(ann, 2)
    school.send_back(entry, "Are you sure?")
    _ = al.send(Server.entries.update(entry.id, Edit.of(entry.work, entry.work)))
    expect statement(ann).entries == [ShownEntry { ..entry, logged_by: "al" }]
  })
}

test "a parent logs hours, which don't count yet, and edits and removes them" with test_tabs {
  play(() => {
    tab = School().family("Alder", "ann").0.open_tab("/")
    tab.click("Log hours")
    tab.type("Hours worked", each("0", "1.1", "25"))
    tab.type("Kind of work", "Garden")
    tab.type("Note (optional)", "Weeding")
    tab.click("Send for approval")
    expect tab.is_visible("Enter up to 24 hours, to the quarter hour, such as 1.5.")
    tab.type("Hours worked", "2.5")
    tab.click("Send for approval")
    expect table_rows(tab) == ["Garden Weeding Mar 1 2.5 ann Waiting"]
    expect figures(tab) == ["10", "0", "10", "$300"] and tab.is_visible("2.5 more waiting")

    tab.click("Actions for 2.5 hours on Mar 1")
    tab.click("Edit")
    tab.type("Hours worked", "1")
    tab.click("Send for approval")
    tab.click("Actions for 1 hour on Mar 1")
    tab.click("Remove")
    tab.click("Yes, remove")
    expect tab.is_visible("No hours have been logged in this term.")
  })
}

test "hours are logged once, whatever the network does" with test_tabs {
  play(() => {
    tab = School().family("Alder", "ann").0.open_tab("/")
    tab.click("Log hours")
    tab.type("Hours worked", "3")
    tab.set_network(each(:lost_request(1), :lost_reply(1), :repeat(5s)))
    tab.click("Send for approval")
    wait(45s)
    expect table_rows(tab) == ["Classroom Mar 1 3 ann Waiting"]
  })
}
