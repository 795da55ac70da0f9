import test_tabs { css }
import server/scenarios { anonymous }
import ./closing
import ./main { play }
import ./rows { TermPlan }
import ./test_school { School, day, spring }

with scenarios

test "a family is reminded of a fee in the next term too, until it's paid" with test_tabs {
  play(() => {
    school = School()
    (_, bo, _, _) = school.fill()
    expect bo.open_tab("/").count(css(".alert")) == 0
    school.end_on("2027-02-28")
    school.close()
    _ = school.cora.send(Server.terms.add(TermPlan {
      ..spring(),
      name: "Next",
      first_day: day("2027-03-01"),
    }))

    expect bo.open_tab("/").texts(css(".alert")) == ["$75 is due for Spring."]

    office = school.cora.open_tab("/families?term={school.term_id}")
    office.click("$75 due (Birch)")
    office.type("Total paid, less any refund ($)", "50")
    office.click("Record")
    expect bo.open_tab("/").texts(css(".alert")) == ["$25 is due for Spring."]
    office.click("$25 due (Birch)")
    office.click("Record")
    expect office.is_visible("Paid") and office.is_visible("$360 still due")
    expect bo.open_tab("/").count(css(".alert")) == 0
  })
}

test "a fee that falls after it's paid leaves a refund" with test_tabs {
  play(() => {
    school = School()
    (ann, alder) = school.family("Alder", "ann")
    paying = Server.payments.record(school.term_id, alder, Edit<Paid>.of(0, 300))
    expect school.cora.send(paying) fails e and e.message.contains("until the term is closed")
    school.close()
    expect ann.send(paying) fails e and e.kind is :forbidden
    _ = school.cora.send(paying)

    school.cora.send(Server.closing.reopen(calls.Seen.of(school.overview())))
    _ = school.work(ann, 2)
    school.close()
    office = school.cora.open_tab("/families")
    expect office.is_visible("Refund $60") and office.is_visible("$0 still due")
    expect ann.open_tab("/").texts(css(".alert")) == ["The school owes a refund of $60 for Spring."]
  })
}

test "the treasurer's sheet has the fees, and only a coordinator can download it" with test_tabs {
  play(() => {
    school = School()
    (ann, _, _, _) = school.fill()
    school.close()
    path =
      school.cora.open_tab("/families").attribute("Download fees", "href") else panic("no link")
    expect school.cora.get(path).body.lines()[1..] == [
      "Spring,Alder,0.00,0.00,0.00",
      "Spring,Birch,75.00,0.00,75.00",
      "Spring,Cedar,60.00,0.00,60.00",
      "Spring,Dogwood,300.00,0.00,300.00",
    ]
    expect ann.get(path).status() == 403 and anonymous().get(path).status() == 401
  })
}
