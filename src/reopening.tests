// Reopening a term changes no requirement, share or fee, whatever the families' dates have become.
// Spring has 145 days, and requires 10 hours at $30.
import calls { Edit }
import test_tabs { css }
import server/scenarios { wait }
import /share/units { Hours, Usd }
import ./gifts
import ./main { play }
import ./test_coop { Coop }
import ./test_school { School, figures, notices, standing, statement }

with scenarios, test_tabs

// These are in the order of the families' names.
fn fees(school: School) -> List<Usd> { school.standings().map(it => it.fee) }

// Returns the families that the dialog named.
fn reopen_from_page(school: School) -> Text? {
  office = school.cora.open_tab("/families")
  office.click("Reopen term")
  detail = copy office.texts(css("dialog p"))[0]
  office.click("Yes, reopen")
  expect office.is_visible("Close term")
  office.close()
  Text(try detail.cut_text("their dates no longer give, as if it had been typed: ").1)
}

type Return = no_date | before_reopening | after_reopening

test "a family that left and came back isn't billed for the months when it was away" {
  first_day = each(Return.no_date, Return.before_reopening, Return.after_reopening)
  play(() => {
    coop = Coop()
    school = coop.school
    school.set_days(coop.birch, last: "2027-03-17")
    school.close()
    school.record_payment(coop.birch, 30)
    school.set_days(
      coop.birch,
      first: if first_day is :before_reopening { "2027-09-01" } else { "" },
    )
    named = reopen_from_page(school)
    if first_day is :after_reopening { school.set_days(coop.birch, first: "2027-09-01") }
    expect school.required() == [10, 5, 10, 10]
    expect named == "Birch."

    school.close()
    home = coop.bo.open_tab("/")
    expect figures(home) == ["5", "4", "1", "$30", "$30"] and notices(home) == []
  })
}

test "the dialog names nobody whose requirement was typed, or whose new dates give the same" {
  play(() => {
    coop = Coop()
    school = coop.school
    school.require_of(coop.alder, 7)
    school.set_days(coop.birch, last: "2027-03-17")
    school.close()
    school.set_days(coop.alder, first: "2027-03-01")
    school.set_days(coop.birch, last: "2027-03-18")
    expect reopen_from_page(school) is none

    school.close()
    for family_id in [coop.birch, coop.dogwood] { school.set_days(family_id, "2027-03-01") }
    expect reopen_from_page(school) == "Birch and Dogwood."
  })
}

test "a term isn't reopened from a dialog that names the wrong families" {
  play(() => {
    coop = Coop()
    coop.school.close()
    office = coop.school.cora.open_tab("/families")
    office.click("Reopen term")
    coop.school.set_days(coop.birch, last: "2027-03-17")
    wait(5s)
    office.click("Yes, reopen")
    expect coop.school.overview().term.is_closed
  })
}

test "one family's dates don't move another's share" {
  play(() => {
    coop = Coop()
    school = coop.school
    _ = school.work(coop.ann, 6)
    school.give(coop.ann, 4)
    school.ask(coop.bo)
    wait(1s)
    school.ask(coop.cy)
    school.set_days(coop.cedar, last: "2027-01-10")
    school.close()
    expect standing(coop.bo).covered == 4 and fees(school) == [0, 60, 7.5, 300]

    school.set_days(coop.cedar)
    school.reopen()
    school.close()
    expect standing(coop.bo).covered == 4 and fees(school) == [0, 60, 7.5, 300]
  })
}

test "a gift doesn't block reopening, and the requirement that it rests on counts as typed" {
  play(() => {
    coop = Coop()
    school = coop.school
    school.set_days(coop.alder, first: "2027-03-01")
    school.give(coop.ann, 2)
    school.close()
    school.set_days(coop.alder)
    school.reopen()
    expect (standing(coop.ann).required, standing(coop.ann).given) == (6, 2)

    expect school.require_of(coop.alder, 10) fails e
      and e.message.ends_with("Return its gift first.")
    gift_id = statement(coop.ann).gifts[0].id
    school.cora.send(Server.gifts.give_back(school.term_id, coop.alder, gift_id))
    school.require_of(coop.alder, 10)
    expect standing(coop.ann).fee == 60
    school.set_days(coop.alder, first: "2027-03-01")
    expect standing(coop.ann).required == 6
  })
}

test "only a requirement that the dates no longer give is kept, and the rest follow as before" {
  play(() => {
    coop = Coop()
    school = coop.school
    school.set_days(coop.cedar, first: "2027-03-01")
    school.close()
    school.set_days(coop.birch, last: "2027-03-17")
    named = reopen_from_page(school)
    expect school.required() == [10, 10, 6, 10]
    expect named == "Birch."
    school.require_of_all(20)
    expect school.required() == [20, 10, 12.25, 20]

    school.edit_plan(plan => { plan.required = 10 })
    office = school.cora.open_tab("/families/{coop.birch}")
    office.click("Change requirement")
    expect office.is_visible("Its dates give 5 hours. Enter that to have it follow them.")
    office.type("Hours required", "5")
    office.click("Save")
    school.set_days(coop.birch, last: "2027-03-16")
    expect standing(coop.bo).required == 4.75
  })
}
