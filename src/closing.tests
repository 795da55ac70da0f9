import calls { Edit }
import test_tabs { css }
import server/scenarios
import ./entries
import ./gifts
import ./help
import ./ledger { Requirement }
import ./main { play }
import ./requirements
import ./review
import ./test_coop { Coop }
import ./test_school { School, figures, race, standing, statement, table_rows, wait_until }
import ./test_shifts { gardening, offered_to, post_in }
import ./sign_ups

with scenarios

test "closing a term makes its fees final, until it's reopened" with test_tabs {
  play(() => {
    school = School()
    (_, bo, _, _) = school.fill()
    office = school.cora.open_tab("/families")
    office.click("Close term")
    expect office.screen().contains("$435 in fees becomes final")
    office.click("Yes, close")

    home = bo.open_tab("/")
    expect figures(home) == ["10", "6.5", "1", "2.5", "$75"]
    expect home.is_visible("2.5 hours missed") and home.is_visible("Final fee")
    expect not home.is_visible("Log hours") and not home.is_visible("Withdraw request")

    office.click("Reopen term")
    office.click("Yes, reopen")
    _ = school.work(bo, 4)
    expect standing(bo).fee == 0
  })
}

test "a closed term refuses every change" {
  play(() => {
    school = School()
    ((ann, alder), (bo, _)) = (school.family("Alder", "ann"), school.family("Birch", "bo"))
    (approved, returned) = (school.work(ann, 15), school.log(ann, 1))
    school.send_back(returned)
    school.give(ann, 1)
    school.close()

    (cora, term_id) = (school.cora, school.term_id)
    replies = [
      ann.post_call(Server.entries.log(term_id, returned.work)),
      ann.post_call(Server.entries.update(returned.id, Edit.of(returned.work, returned.work))),
      ann.post_call(Server.entries.remove(Seen.of(returned))),
      ann.post_call(Server.gifts.give(term_id, 1)),
      bo.post_call(Server.help.ask(term_id, "")),
      bo.post_call(Server.help.withdraw(term_id)),
      cora.post_call(Server.review.undo(Seen.of(approved))),
      cora.post_call(Server.gifts.give_back(term_id, alder, statement(ann).gifts[0].id)),
      cora.post_call(Server.requirements.set(term_id, alder, Edit<Requirement>.of(10, 0))),
    ]

    for reply in replies { expect reply.contains("Spring has been closed") }
    expect school.require_of_all(5) fails e and e.message.contains("Spring has been closed")
    expect ann.send(Server.closing.reopen(Seen.of(school.overview()))) fails e
      and e.kind is :forbidden
  })
}

test "a term isn't closed while hours are waiting, or from a screen that's out of date" {
  play(() => {
    school = School()
    (ann, _) = school.family("Alder", "ann")
    earlier = Seen.of(school.overview())
    _ = school.work(ann, 2)
    expect school.cora.send(Server.closing.close(earlier)) fails e and e.code == "changed_elsewhere"
    _ = school.log(ann, 1)
    expect school.close() fails e and e.message.contains("still waiting")
  })
}

// ## Shifts

test "a term isn't closed while shifts await attendance, and the coordinator can find them all"
    with test_tabs {
  play(() => {
    coop = Coop.signed_up()
    _ = coop.post_on("2027-02-13")
    past = coop.post_on("2027-02-20")
    past.set_places(coop.school.cora, coop.dogwood, 1)
    office = coop.school.cora.open_tab("/families")
    office.click("Close term")
    office.click("Yes, close")
    expect office.screen().contains("Garden on February 20, 2027 at 9:00 has places held")

    office.click("Shifts")
    office.click("Holding up closing (2)")
    expect table_rows(office) == [
      "Garden Sat, Feb 20 9:00 AM 3 1 of 3 Awaiting attendance",
      "Garden Sat, Mar 6 9:00 AM 3 3 of 3 Posted",
    ]

    past.credit([])
    expect coop.school.close() fails e and e.message.starts_with("Garden on March 6, 2027 at 9:00")
    coop.garden.cancel()
    coop.school.end_on("2027-03-05")
    coop.school.close()
  })
}

test "a shift whose day hasn't come doesn't read as awaiting attendance, but holds up closing"
    with test_tabs {
  play(() => {
    coop = Coop()
    past = coop.post_on("2027-02-27")
    for shift in [coop.garden, past] { shift.set_places(coop.school.cora, coop.cedar, 1) }
    (overdue, coming) = (
      "Garden Sat, Feb 27 9:00 AM 3 1 of 3 Awaiting attendance",
      "Garden Sat, Mar 6 9:00 AM 3 1 of 3 Posted",
    )

    office = coop.school.cora.open_tab("/shifts")
    expect table_rows(office) == [overdue, coming]
    office.click("Awaiting attendance (1)")
    expect table_rows(office) == [overdue]

    past.credit([(coop.cedar, 3)])
    office.click("Overview")
    office.click("Close term")
    office.click("Yes, close")
    expect office.screen().contains(
      "Garden on March 6, 2027 at 9:00 has places held and no attendance. Take it once the day has come, or cancel the shift. Any others are under Shifts, in “Holding up closing”."
    )

    office.click("Shifts")
    expect office.is_visible("Awaiting attendance (0)")
    office.click("Holding up closing (1)")
    expect table_rows(office) == [coming]
  })
}

test "open screens say that a shift awaits attendance once it can be taken" with test_tabs {
  play(() => {
    coop = Coop.signed_up()
    wait_until("2027-03-05T09:58:00Z")
    cancelling = coop.garden.cancelling()
    tabs = ["/shifts", "/shifts/{coop.garden.id}"].map(path => coop.school.cora.open_tab(path))
    for tab in tabs { expect tab.texts(css("span.status")) == ["Posted"] }
    expect not tabs[1].is_visible("Take attendance")

    wait_until("2027-03-05T10:01:00Z")
    for tab in tabs {
      expect tab.texts(css("span.status")) == ["Awaiting attendance"]
    }

    expect tabs[0].is_visible("Awaiting attendance (1)") and tabs[1].is_visible("Take attendance")
    coop.school.cora.send(cancelling)  // The day's coming isn't a change to the shift.
  })
}

test "nothing about a closed term's shifts can change, until it's reopened" with test_tabs {
  play(() => {
    coop = Coop.attended()
    school = coop.school
    school.give(coop.ann, 3)
    school.ask(coop.bo)
    coop.garden.credit([(coop.alder, 5), (coop.birch, 3), (coop.cedar, 2.5), (coop.dogwood, 3)])
    empty = coop.post_on("2027-03-13")
    school.close()
    expect school.standings().map(it => it.fee) == [0, 0, 225, 210]

    closed = "Spring has been closed, so its hours are final."
    correction: List<(Text, rows.HoursWorked)> = [(coop.alder, 5), (coop.birch, 3), (coop.cedar, 3)]
    expect post_in(school, gardening()) fails e and e.message == closed
    expect coop.garden.credit(correction) fails e and e.message == closed
    expect empty.edit_plan(plan => { plan.places = 4 }) fails e and e.message == closed
    expect empty.cancel() fails e and e.message == closed
    expect empty.sign_up(coop.cy, 1) fails e and e.message == closed
    expect empty.set_places(school.cora, coop.cedar, 1) fails e and e.message == closed
    expect offered_to(coop.cy).shifts.map(shift => shift.may_change) == [false]
    for path in ["/shifts", "/shifts/{coop.garden.id}", "/shifts/{empty.id}"] {
      tab = school.cora.open_tab(path)
      for button in ["Post a shift", "Correct attendance", "Edit", "Give it a place"] {
        expect not tab.is_visible(button)
      }
    }

    school.reopen()
    coop.garden.credit(correction)
    school.close()
    expect school.standings().map(it => it.fee) == [0, 0, 210, 300]
  })
}

test "of closing a term and signing up for one of its shifts at once, one is refused" {
  play(() => {
    coop = Coop()
    requests = [
      coop.school.cora.new_call(Server.closing.close(Seen.of(coop.school.overview()))),
      coop.bo.new_call(Server.sign_ups.set(Seen.of(offered_to(coop.bo).shifts[0].sign_up), 1)),
    ]

    replies = race(requests)
    expect replies.map(reply => reply.status()).sorted() == [200, 400]
  })
}
