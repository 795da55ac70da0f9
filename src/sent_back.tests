// Hours that were sent back are pointed out before they cost a family a fee.
import calls { Edit, Seen }
import test_tabs { BrowserTab, css }
import server/scenarios { TestClient, wait }
import ./entries { ShownEntry }
import ./main { play }
import ./review
import ./rows { HoursWorked }
import ./test_school { School, fall, statement, table_rows }
import ./test_shifts { Coop }

with scenarios, test_tabs

fn send_back(school: School, parent: TestClient, hours: HoursWorked) -> ShownEntry {
  entry = school.log(parent, hours)
  school.cora.send(Server.review.send_back(Seen.of(entry), "Which job?"))
  entry
}

fn notices(tab: BrowserTab) -> List<Text> { tab.texts(css(".alert")) }

// Opens the dialog for closing, and returns the families that it names.
fn named_on_closing(office: BrowserTab) -> Text? {
  office.click("Close term")
  detail = copy office.texts(css("dialog p"))[0]
  Text(try detail.cut_text("have hours sent back, which won't count: ").1)
}

// Spring has begun, and Bo's 6 hours in Fall have been sent back.
fn with_a_question() -> (Coop, School) {
  coop = Coop()
  earlier = School { ..coop.school.add_term(fall()), work_day: "2026-12-10" }
  _ = send_back(earlier, coop.bo, 6)
  (coop, earlier)
}

const question = "Fall has 6 hours sent back. Go to Fall"

test "a notice leads a family to the hours that were sent back, and goes once they're edited" {
  play(() => {
    (coop, earlier) = with_a_question()
    home = coop.bo.open_tab("/")
    expect home.is_visible("Term: Spring") and notices(home) == [question]
    expect notices(coop.cy.open_tab("/")) == []

    home.click("Go to Fall")
    expect home.is_visible("Term: Fall") and notices(home) == []
    expect table_rows(home) == ["Classroom Dec 10 6 bo Sent back Coordinator: “Which job?”"]
    home.click("Actions for 6 hours on Dec 10")
    home.click("Fix and send again")
    home.click("Send for approval")
    home.back()
    expect home.is_visible("Term: Spring") and notices(home) == []

    entry = copy statement(coop.bo, earlier.term_id).entries[0]
    earlier.cora.send(Server.review.approve(Seen.of(entry)))
    office = earlier.cora.open_tab("/families?term={earlier.term_id}")
    expect named_on_closing(office) is none
    office.click("Yes, close")
    wait(5s)
    expect notices(home) == ["$120 is due for Fall."]
  })
}

test "the dialog for closing names a family with hours sent back, and they don't prevent it" {
  play(() => {
    (coop, earlier) = with_a_question()
    office = earlier.cora.open_tab("/families?term={earlier.term_id}")
    expect named_on_closing(office) == "Birch (6 hours)."
    office.click("Yes, close")
    expect notices(coop.bo.open_tab("/")) == ["$300 is due for Fall."]
  })
}

test "a coordinator who follows a family's notice stays on that family's page" {
  play(() => {
    (coop, _) = with_a_question()
    office = coop.school.cora.open_tab("/families/{coop.birch}")
    expect notices(office) == [question]
    office.click("Go to Fall")
    expect office.is_visible("Birch family") and office.is_visible("Term: Fall")
  })
}
