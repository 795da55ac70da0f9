// A family is charged only for its part of a term.
// Spring has 145 days, and requires 10 hours at $30.
import calls { Edit, Seen }
import test_tabs { BrowserTab, css }
import server/scenarios { wait }
import ./entries
import ./families { FamilyDetails }
import ./gifts
import ./main { play }
import ./people { invited }
import ./requirements
import ./rows { TermPlan }
import ./test_coop { Coop }
import ./test_school {
  School, day, fall, figures, race, spring, standing, statement, stay_of, summer, work_of,
}

with scenarios

test "a family that's added with a first day owes for the days from then on" {
  play(() => {
    school = School()
    first_days = [
      "2027-03-01", "2027-05-08", "2027-05-28", "2027-01-05", "2027-01-04", "2020-09-01",
    ]
    for i, first in first_days {
      _ = school.cora.send(Server.families.add("Elm {i}", stay_of(first)))
    }

    expect school.standings().map(it => (it.required, it.fee))
      == [(6, 180), (1.25, 37.5), (0, 0), (9.75, 292.5), (10, 300), (10, 300)]
  })
}

test "a last day lowers the requirement in every open term, until it's cleared" {
  play(() => {
    coop = Coop()
    later = coop.school.add_term(TermPlan { ..summer(), required: 8 })
    coop.school.set_days(coop.birch, last: "2027-03-17")
    expect coop.school.required() == [10, 5, 10, 10] and later.required() == [8, 0, 8, 8]
    expect (standing(coop.bo).remaining, standing(coop.bo).fee) == (1, 30)
    expect statement(coop.bo, later.term_id).standing.fee == 0

    coop.school.set_days(coop.birch, last: "2027-03-16")
    expect (standing(coop.bo).required, standing(coop.bo).fee) == (4.75, 22.5)
    coop.school.set_days(coop.birch)
    expect coop.school.required() == [10, 10, 10, 10] and later.required() == [8, 8, 8, 8]
  })
}

test "a family can work outside its days, and they can be as few as one" {
  play(() => {
    coop = Coop()
    school = coop.school
    school.set_days(coop.birch, "2027-02-01", "2027-03-01")
    expect (standing(coop.bo).required, standing(coop.bo).spare) == (2, 2)
    _ = coop.bo.send(Server.entries.log(school.term_id, work_of(1, "2027-01-20")))
    coop.garden.sign_up(coop.bo, 1)

    expect school.set_days(coop.birch, "2027-02-01", "2027-01-31") fails e
      and e.message == "The last day can't be before the first."
    expect standing(coop.bo).required == 2
    school.set_days(coop.birch, "2027-02-01", "2027-02-01")
    expect standing(coop.bo).required == 0
  })
}

test "the requirement follows the term's hours and days" {
  play(() => {
    coop = Coop()
    coop.school.set_days(coop.cedar, first: "2027-03-01")
    coop.school.require_of_all(20)
    expect coop.school.required() == [20, 20, 12.25, 20]
    coop.school.end_on("2027-04-30")
    expect coop.school.required() == [20, 20, 10.25, 20]
  })
}

test "a typed requirement wins, until the figure that the dates give is typed" {
  play(() => {
    coop = Coop()
    school = coop.school
    school.set_days(coop.cedar, first: "2027-03-01")
    school.require_of(coop.cedar, 10)
    school.set_days(coop.cedar, first: "2027-04-01")
    expect standing(coop.cy).required == 10
    school.require_of(coop.cedar, 4)
    school.set_days(coop.cedar, first: "2027-03-01")
    expect standing(coop.cy).required == 6

    // Dates that merely pass through the typed figure don't pick it up.
    school.require_of(coop.cedar, 4)
    for first in ["2027-04-01", "2027-03-01"] { school.set_days(coop.cedar, first) }
    expect standing(coop.cy).required == 4
  })
}

test "the pool is shared by the gaps that the dates leave" {
  play(() => {
    coop = Coop()
    school = coop.school
    _ = school.work(coop.ann, 6)
    school.give(coop.ann, 4)
    school.ask(coop.bo)
    wait(1s)
    school.ask(coop.cy)
    expect school.standings().map(it => it.covered) == [0, 0, 4, 0]
    school.set_days(coop.cedar, first: "2027-03-01")
    expect school.standings().map(it => it.covered) == [0, 2, 2, 0]
    school.close()
    expect [standing(coop.bo).fee, standing(coop.cy).fee] == [120, 120]
  })
}

test "the dates don't affect which terms take a family in, and count however it's put in one" {
  play(() => {
    school = School()
    earlier = school.add_term(fall())
    elm = school.cora.send(Server.families.add("Elm", stay_of("2026-10-01", "2026-10-31")))
    expect school.required() == [0] and earlier.required() == []
    expect school.add_term(summer()).required() == [0]
    school.cora.send(Server.requirements.add_to_term(earlier.term_id, elm))
    expect earlier.required() == [2.75]  // 31 of 109 days
  })
}

test "no change of dates raises a requirement that a gift rests on, and none of it is saved" {
  play(() => {
    coop = Coop()
    school = coop.school
    earlier = school.add_term(fall())
    school.set_days(coop.alder, first: "2027-03-01")
    school.give(coop.ann, 2)
    expect school.set_days(coop.alder) fails e
      and e.message
        == "The Alder family has given away hours that it would then need. Return its gift in Spring first."
    expect school.begin_on("2027-02-01") fails e and e.message.starts_with("The Alder family")
    expect school.details_of(coop.alder).stay == stay_of("2027-03-01")
    expect school.required()[0] == 6 and earlier.required()[0] == 0

    gift_id = statement(coop.ann).gifts[0].id
    school.cora.send(Server.gifts.give_back(school.term_id, coop.alder, gift_id))
    school.set_days(coop.alder)
    expect school.required()[0] == 10 and earlier.required()[0] == 10
  })
}

test "of a gift and a change of dates that would need those hours, at once, one is refused" {
  play(() => {
    coop = Coop()
    school = coop.school
    school.set_days(coop.alder, first: "2027-03-01")
    requests = [
      coop.ann.new_call(Server.gifts.give(school.term_id, 2)),
      school.cora.new_call(school.dating(coop.alder, stay_of())),
    ]

    replies = race(requests)
    expect replies.map(reply => reply.status()).sorted() == [200, 400]
    expect (standing(coop.ann).required, standing(coop.ann).given)
      == if replies[0].status() == 200 { (6, 2) } else { (10, 0) }
  })
}

test "a closed term keeps its figures, even once it's reopened" {
  play(() => {
    coop = Coop()
    school = coop.school
    school.set_days(coop.birch, last: "2027-03-17")
    school.require_of(coop.dogwood, 7)
    school.close()
    final = school.standings()
    school.set_days(coop.birch)
    for family_id in [coop.cedar, coop.dogwood] { school.set_days(family_id, "2027-03-01") }
    expect school.standings() == final and school.required() == [10, 5, 10, 7]
    school.reopen()
    expect school.standings() == final
  })
}

test "the longest term and the furthest dates are counted exactly" {
  plan = TermPlan {
    ..spring(),
    first_day: day("0000-01-01"),
    last_day: day("9999-12-31"),
    required: 500,
  }

  expect plan.required_for(stay_of("0000-01-01", "9999-12-31")) == 500
  expect plan.required_for(stay_of("0000-01-02")) == 499.75
  expect spring().required_for(stay_of("9999-12-31")) == 0
  expect spring().required_for(stay_of(last: "0000-01-01")) == 0
}

// ## The family's page

fn reasons(tab: BrowserTab) -> List<Text> { tab.texts(css(".reduced")) }

const reduced = "This family's dates reduced its requirement from 10 hours."

test "a family's page says when its dates have reduced its requirement" with test_tabs {
  play(() => {
    school = School()
    elm = school.cora.send(Server.families.add("Elm", stay_of("2027-03-01")))
    tab = invited("el", family_id: elm).0.open_tab("/")
    expect figures(tab) == ["6", "0", "6", "$180"]
    expect reasons(tab) == ["{reduced} It's at the school for 89 of Spring's 145 days."]

    school.set_days(elm, first: "2027-05-29")
    wait(5s)
    expect figures(tab) == ["0", "0", "0", "$0"]
    expect reasons(tab) == ["{reduced} It's at the school for 0 of Spring's 145 days."]

    for first in ["2027-01-04", "2026-09-01"] {
      school.set_days(elm, first)
      wait(5s)
      expect figures(tab) == ["10", "0", "10", "$300"] and not tab.screen().contains("dates")
    }
  })
}

test "it doesn't say so of a typed requirement, and the dialog has the dates' figure"
    with test_tabs {
  play(() => {
    coop = Coop()
    coop.school.set_days(coop.cedar, first: "2027-04-01")
    office = coop.school.cora.open_tab("/families/{coop.cedar}")
    for (typed, is_reduced) in [("10", false), ("3", false), ("4", true)] {
      office.click("Change requirement")
      expect office.is_visible("Its dates give 4 hours. Enter that to have it follow them.")
      office.type("Hours required", typed)
      office.click("Save")
      expect figures(office)[0] == typed and reasons(office).is_empty() == not is_reduced
    }
  })
}

test "saving a typed figure that the dates have come to give makes it follow them" with test_tabs {
  play(() => {
    coop = Coop()
    coop.school.require_of(coop.cedar, 6)
    coop.school.set_days(coop.cedar, first: "2027-03-01")
    office = coop.school.cora.open_tab("/families/{coop.cedar}")
    expect reasons(office) == []
    office.click("Change requirement")
    office.click("Save")
    expect reasons(office) == ["{reduced} It's at the school for 89 of Spring's 145 days."]
  })
}

test "a closed term's page goes by the dates that it was closed with" with test_tabs {
  play(() => {
    coop = Coop()
    coop.school.set_days(coop.birch, last: "2027-03-17")
    coop.school.close()
    coop.school.set_days(coop.birch)
    coop.school.set_days(coop.cedar, first: "2027-03-01")
    expect reasons(coop.bo.open_tab("/")) == [reduced] and reasons(coop.cy.open_tab("/")) == []
  })
}

test "once it's reopened, only a requirement that still follows the dates says so" with test_tabs {
  play(() => {
    coop = Coop()
    coop.school.set_days(coop.birch, last: "2027-03-17")
    coop.school.set_days(coop.cedar, first: "2027-03-01")
    coop.school.close()
    coop.school.set_days(coop.birch)
    for parent in [coop.bo, coop.cy] { expect reasons(parent.open_tab("/")) == [reduced] }

    coop.school.reopen()
    (kept, following) = (coop.bo.open_tab("/"), coop.cy.open_tab("/"))
    expect figures(kept)[0] == "5" and reasons(kept) == []
    expect figures(following)[0] == "6"
    expect reasons(following) == ["{reduced} It's at the school for 89 of Spring's 145 days."]
  })
}
