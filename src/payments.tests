import test_tabs { BrowserTab, css }
import server/scenarios { TestClient, anonymous, wait }
import /share/units { Usd }
import ./main { play }
import ./people { invited }
import ./rows { TermPlan }
import ./test_coop { Coop }
import ./test_school { School, day, notices, spring }

with scenarios

test "a family is reminded of a fee in the next term too, until it's paid" with test_tabs {
  play(() => {
    school = School()
    (_, bo, _, _) = school.fill()
    expect notices(bo.open_tab("/")) == []
    school.end_on("2027-02-28")
    school.close()
    _ = school.cora.send(Server.terms.add(TermPlan {
      ..spring(),
      name: "Next",
      first_day: day("2027-03-01"),
    }))

    expect notices(bo.open_tab("/")) == ["$75 is due for Spring."]

    office = school.cora.open_tab("/families?term={school.term_id}")
    office.click("$75 due (Birch)")
    office.type("Total paid, less any refund ($)", "50")
    office.click("Record")
    expect notices(bo.open_tab("/")) == ["$25 is due for Spring."]
    office.click("$25 due (Birch)")
    office.click("Record")
    expect office.is_visible("Paid") and office.is_visible("$360 still due")
    expect notices(bo.open_tab("/")) == []
  })
}

test "a fee that falls after it's paid leaves a refund" with test_tabs {
  play(() => {
    school = School()
    (ann, alder) = school.family("Alder", "ann")
    paying = school.paying(alder, 300)
    expect school.cora.send(paying) fails e and e.message.contains("until the term is closed")
    school.close()
    expect ann.send(paying) fails e and e.kind is :forbidden
    _ = school.cora.send(paying)

    school.reopen()
    _ = school.work(ann, 2)
    school.close()
    office = school.cora.open_tab("/families")
    expect office.is_visible("Refund $60") and office.is_visible("$0 still due")
    expect notices(ann.open_tab("/")) == ["The school owes a refund of $60 for Spring."]
  })
}

test "the treasurer's sheet has the fees, and only a coordinator can download it" with test_tabs {
  play(() => {
    school = School()
    (ann, _, _, _) = school.fill()
    school.close()
    path =
      school.cora.open_tab("/families").attribute("Download fees", "href") else panic("no link")
    expect school.cora.get(path).body.lines()[1..] == [
      "Spring,Alder,0.00,0.00,0.00",
      "Spring,Birch,75.00,0.00,75.00",
      "Spring,Cedar,60.00,0.00,60.00",
      "Spring,Dogwood,300.00,0.00,300.00",
    ]
    expect ann.get(path).status() == 403 and anonymous().get(path).status() == 401
  })
}

// ## Two coordinators

const total_field = "Total paid, less any refund ($)"

// Spring is closed, and Birch owes $180. `tab` is Cora's, and Dee is another coordinator.
data Office { coop: Coop, dee: TestClient, tab: BrowserTab }

fn Office.new() -> Office {
  coop = Coop()
  coop.school.close()
  Office { dee: invited("dee", :coordinator).0, tab: coop.school.cora.open_tab("/families"), coop }
}

fn Office.paid(self) -> Paid { @coop.school.standings()[1].paid }

fn Office.dee_records(self, total: Paid) {
  _ = @dee.send(@coop.school.paying(@coop.birch, total, was: @paid()))
  wait(5s)
}

fn Office.open_dialog(self) { @tab.click(test_tabs.in_row("Birch", css("button.small"))) }

fn Office.is_open(self) -> Bool { @tab.is_visible(css("dialog")) }

fn Office.is_asking(self) -> Bool {
  @tab.is_visible("Keep mine") and @tab.is_visible("Use theirs")
}

test "a total has to be in range, and one above the fee leaves a refund" with test_tabs {
  play(() => {
    office = Office()
    office.open_dialog()
    for typed in ["-5", "500000.01"] {
      office.tab.type(total_field, typed)
      office.tab.click("Record")
      expect office.tab.is_visible("Enter an amount from $0 to $500,000.") and office.paid() == 0
    }

    office.tab.type(total_field, "200.50")
    office.tab.click("Record")
    expect office.tab.is_visible("Refund $20.50")
    expect notices(office.coop.bo.open_tab("/"))
      == ["The school owes a refund of $20.50 for Spring."]
    school = office.coop.school

    // The sheet quotes a line in which a cell begins with a minus sign.
    expect school.cora.get("/fees/{school.term_id}").body.lines()[2]
      == `"Spring","Birch","180.00","200.50","-20.50"`
  })
}

test "a payment that came after the dialog opened is replaced only by choice" with test_tabs {
  (typed, own) = each(("80", Usd(80)), ("", Usd(180)))
  keeps_own = each(false, true)
  play(() => {
    office = Office()
    office.open_dialog()
    office.dee_records(100)
    expect office.tab.is_visible("The fee is $180, and $100 has been recorded so far.")
    if not typed.is_empty() { office.tab.type(total_field, typed) }
    for _ in 0..2 {
      office.tab.click("Record")
      expect office.paid() == 100 and office.is_asking()
    }

    office.tab.press_in(total_field, "enter")
    expect office.paid() == 100 and office.is_asking()
    office.tab.click(if keeps_own { "Keep mine" } else { "Use theirs" })
    expect office.paid() == (if keeps_own { own } else { 100 }) and not office.is_open()
  })
}

test "nor is one that the page hadn't heard of, or that overtakes Cora's" with test_tabs {
  (is_late, own) = (each(false, true), each(Usd(80), Usd(100)))
  play(() => {
    office = Office()
    office.open_dialog()
    office.tab.type(total_field, "{own}")
    office.tab.set_network(if is_late { :late_request(2s) } else { :offline })
    if is_late { office.tab.click("Record") }
    office.dee_records(100)
    office.tab.set_network(:ok)
    if not is_late { office.tab.click("Record") }
    wait(5s)
    expect office.paid() == 100 and office.is_asking() == (own != 100)
    if own != 100 { office.tab.click("Keep mine") }
    expect office.paid() == own and not office.is_open()
  })
}

test "a payment that came before the dialog opened takes one press to replace" with test_tabs {
  play(() => {
    office = Office()
    office.dee_records(100)
    office.open_dialog()
    expect office.tab.value(total_field) == "180.00"
    office.tab.click("Record")
    expect office.paid() == 180 and not office.is_open()
  })
}

test "a payment whose reply is lost is recorded with no question" with test_tabs {
  play(() => {
    office = Office()
    office.open_dialog()
    office.tab.type(total_field, "80")
    office.tab.set_network(:lost_reply(1))
    office.tab.click("Record")
    wait(30s)
    expect office.paid() == 80 and not office.is_open()
  })
}

// There are few, so that two totals are often the same.
table Total | amount: Paid {
  nothing   | 0
  part      | 80
  more      | 100
  in_full   | 180
}

type Move = dee_records(Total) | types(Total) | presses_record | keeps_own | keeps_theirs
type Moves = List<Move> where it.size <= 12

// The dialog is opened again whenever it has closed.
test "in any order, a total that Cora didn't start from is replaced only if she chooses that" (
  first: Total,
  moves: Moves,
) with test_tabs {
  set_time_limit(5m)
  play(() => {
    office = Office()
    office.dee_records(first.amount)
    var saved = first.amount, own: Paid = 180
    var is_open = false, has_changed = false, is_asking = false
    for move in moves + [:presses_record] {
      if not is_open {
        office.open_dialog()
        (is_open, has_changed, is_asking, own) = (true, false, false, 180)
      }

      match move {
        :dee_records(total) => {
          office.dee_records(total.amount)
          if total.amount != saved {
            (saved, has_changed, is_asking) = (total.amount, true, false)
          }
        }
        :types(total) => {
          office.tab.type(total_field, "{total.amount}")
          own = total.amount
        }
        :presses_record => {
          office.tab.click("Record")
          if has_changed and own != saved {
            is_asking = true
          } else {
            (saved, is_open) = (own, false)
          }
        }
        :keeps_own => if is_asking {
          office.tab.click("Keep mine")
          (saved, is_open) = (own, false)
        }
        :keeps_theirs => if is_asking {
          office.tab.click("Use theirs")
          is_open = false
        }
      }

      expect office.paid() == saved and office.is_open() == is_open
      expect office.is_asking() == (is_open and is_asking)
    }
  })
}
