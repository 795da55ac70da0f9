// Hours that were sent back are pointed out before they cost a family a fee.
import calls { Edit, Seen }
import test_tabs { BrowserTab, css }
import server/scenarios { TestClient, wait }
import /share/units { Hours, in_words }
import ./entries { ShownEntry }
import ./main { play }
import ./review
import ./rows { HoursWorked, TermPlan }
import ./test_coop { Coop }
import ./test_school { School, day, fall, notices, statement, table_rows }

with scenarios, test_tabs

// Opens the dialog for closing, and returns the families that it names.
fn named_on_closing(office: BrowserTab) -> Text? {
  office.click("Close term")
  detail = copy office.texts(css("dialog p"))[0]
  Text(try detail.cut_text("have hours sent back, which won't count: ").1)
}

// Spring has begun, and Bo's 6 hours in Fall have been sent back.
fn with_a_question() -> (Coop, School) {
  coop = Coop()
  earlier = School { ..coop.school.add_term(fall()), work_day: "2026-12-10" }
  earlier.send_back(earlier.log(coop.bo, 6), "Which job?")
  (coop, earlier)
}

const question = "Fall has 6 hours sent back. Go to Fall"

test "a notice leads a family to the hours that were sent back, and goes once they're edited" {
  play(() => {
    (coop, earlier) = with_a_question()
    home = coop.bo.open_tab("/")
    expect home.is_visible("Term: Spring") and notices(home) == [question]
    expect notices(coop.cy.open_tab("/")) == []

    home.click("Go to Fall")
    expect home.is_visible("Term: Fall") and notices(home) == []
    expect table_rows(home) == ["Classroom Dec 10 6 bo Sent back Coordinator: “Which job?”"]
    home.click("Actions for 6 hours on Dec 10")
    home.click("Fix and send again")
    home.click("Send for approval")
    home.back()
    expect home.is_visible("Term: Spring") and notices(home) == []

    entry = copy statement(coop.bo, earlier.term_id).entries[0]
    earlier.cora.send(Server.review.approve(Seen.of(entry)))
    office = earlier.cora.open_tab("/families?term={earlier.term_id}")
    expect named_on_closing(office) is none
    office.click("Yes, close")
    wait(5s)
    expect notices(home) == ["$120 is due for Fall."]
  })
}

test "the dialog for closing names a family with hours sent back, and they don't prevent it" {
  play(() => {
    (coop, earlier) = with_a_question()
    office = earlier.cora.open_tab("/families?term={earlier.term_id}")
    expect named_on_closing(office) == "Birch (6 hours)."
    office.click("Yes, close")
    expect notices(coop.bo.open_tab("/")) == ["$300 is due for Fall."]
  })
}

test "a term isn't closed from a dialog that leaves out some hours sent back" {
  play(() => {
    (coop, earlier) = with_a_question()
    office = earlier.cora.open_tab("/families?term={earlier.term_id}")
    office.click("Close term")
    earlier.send_back(earlier.log(coop.cy, 1))
    wait(5s)
    office.click("Yes, close")
    expect not earlier.overview().term.is_closed
    expect named_on_closing(office) == "Birch (6 hours) and Cedar (1 hour)."
  })
}

test "a coordinator who follows a family's notice stays on that family's page" {
  play(() => {
    (coop, _) = with_a_question()
    office = coop.school.cora.open_tab("/families/{coop.birch}")
    expect notices(office) == [question]
    office.click("Go to Fall")
    expect office.is_visible("Birch family") and office.is_visible("Term: Fall")
  })
}

test "a notice adds up the hours that are still sent back, while their term is open" {
  play(() => {
    coop = Coop()
    earlier = coop.school.add_term(fall())
    for entry in [earlier.log(coop.bo, 2.5), earlier.log(coop.bo, 1.25)] {
      earlier.send_back(entry)
    }

    both = "Fall has 3.75 hours sent back. Go to Fall"
    expect notices(coop.bo.open_tab("/")) == [both]
    earlier.close()
    expect notices(coop.bo.open_tab("/")) == ["$300 is due for Fall."]
    earlier.reopen()
    expect notices(coop.bo.open_tab("/")) == [both]

    earlier.cora.send(Server.review.undo(Seen.of(statement(coop.bo, earlier.term_id).entries[0])))
    expect notices(coop.bo.open_tab("/")) == ["Fall has 1.25 hours sent back. Go to Fall"]
    queue = table_rows(earlier.cora.open_tab("/review"))
    expect queue.map(row => (row.contains(" 2.5 "), row.contains("Logged twice?")))
      == [(true, false)]
  })
}

// ## Any hours, in any term

type WhichTerm = Int where 0 <= it <= 2
type Who = Int where 0 <= it <= 1
type Quarters = Int where 1 <= it <= 96
type Fate = approved | sent_back | sent_back_and_fixed | sent_back_and_removed
data Logged { term: WhichTerm, who: Who, quarters: Quarters, fate: Fate }
type SomeLogged = List<Logged> where it.size <= 10

// These are newest first, as the notices are.
const term_names: [Str] = ["Spring", "Fall", "Last spring"]
const family_names: [Str] = ["Alder", "Birch"]

fn act_out(school: School, parent: TestClient, logged: Logged) {
  hours = Hours.units(logged.quarters * 25)
  if logged.fate is :approved {
    _ = school.work(parent, hours)
    return
  }

  entry = school.log(parent, hours)
  school.send_back(entry)
  if logged.fate is :sent_back_and_fixed {
    _ = parent.send(Server.entries.update(entry.id, Edit.of(entry.work, entry.work)))
  } else if logged.fate is :sent_back_and_removed {
    shown = statement(parent, school.term_id).entries.first_where(it => it.id == entry.id)
    parent.send(Server.entries.remove(Seen.of(shown else panic("it was logged"))))
  }
}

fn still_sent_back(all: [Logged], term: Int, who: Int) -> Text? {
  wanted = all.filter(it => it.term == term and it.who == who and it.fate is :sent_back)
  if wanted.is_empty() { none } else { in_words(Hours.units(wanted.sum(it => it.quarters * 25))) }
}

test "a family is told of just its own hours sent back in each other open term, and closing names all" (
  drawn: SomeLogged,
  closed: WhichTerm?,
) {
  set_time_limit(5m)
  play(() => {
    school = School()
    parents = [school.family("Alder", "ann").0, school.family("Birch", "bo").0]
    last_spring = TermPlan {
      ..fall(),
      name: "Last spring",
      first_day: day("2026-01-05"),
      last_day: day("2026-05-29"),
    }

    schools = [copy school, school.add_term(fall()), school.add_term(last_spring)]

    // Each run has one that's still sent back, and the rest are drawn.
    all = [Logged { term: 1, who: 1, quarters: 3, fate: :sent_back }] + drawn
    for logged in all { act_out(schools[logged.term], parents[logged.who], logged) }
    if closed is some(term) {
      school.approve_queue()
      schools[term].close()
    }

    for shown, it in schools {
      for who, parent in parents {
        expected = [0, 1, 2].filter(term => term != shown and term != closed).filter_map(term => {
          "{term_names[term]} has {try still_sent_back(all, term, who)} sent back. Go to {term_names[term]}"
        })

        home = parent.open_tab("/?term={it.term_id}")
        expect notices(home).filter(notice => not notice.contains("is due")) == expected
        home.close()
      }

      if shown == closed { continue }
      named =
        [0, 1].filter_map(who => "{family_names[who]} ({try still_sent_back(all, shown, who)})")
      office = school.cora.open_tab("/families?term={it.term_id}")
      expect named_on_closing(office)
        == if named.is_empty() { none } else { some("{named.join(" and ")}.") }
      office.close()
    }
  })
}
