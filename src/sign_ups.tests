import calls { Seen }
import test_tabs { BrowserTab, css }
import server/scenarios { wait }
import ./main { play }
import ./people { invited }
import ./test_coop { Coop }
import ./test_school { School, day, fall, figures, race, standing, table_rows, wait_until }
import ./test_shifts { gardening, offered_to, post_in, post_weekly }
import ./families

with scenarios

test "either parent can take, change or give up a family's places, which count toward nothing" {
  play(() => {
    coop = Coop()
    coop.garden.sign_up(coop.ann, 2)
    expect offered_to(coop.al).shifts[0].sign_up.places == 2 and offered_to(coop.al).signed_up == 6
    expect standing(coop.al).remaining == 2 and standing(coop.al).fee == 60
    coop.garden.sign_up(coop.al, 1)
    expect offered_to(coop.ann).signed_up == 3 and offered_to(coop.bo).shifts[0].free == 2
    coop.garden.sign_up(coop.ann, 0)
    expect offered_to(coop.al).signed_up == 0 and offered_to(coop.bo).shifts[0].free == 3
  })
}

test "of two families that try for the last place at once, one is told that it's full" {
  play(() => {
    coop = Coop()
    coop.garden.sign_up(coop.ann, 2)
    expect coop.garden.sign_up(coop.bo, 2) fails e
      and e.message == "That shift has only 1 place free."
    requests = [coop.bo, coop.cy].map(parent => {
      parent.new_call(Server.sign_ups.set(Seen.of(offered_to(parent).shifts[0].sign_up), 1))
    })

    replies = race(requests)
    expect replies.count(reply => reply.status() == 200) == 1
    expect replies.count(reply => reply.contains("That shift is full.")) == 1
    expect [coop.bo, coop.cy].map(parent => offered_to(parent).signed_up == 3)
      == replies.map(reply => reply.status() == 200)
  })
}

test "places aren't changed if the other parent has changed them, or the shift has moved" {
  play(() => {
    coop = Coop()
    seen = Seen.of(offered_to(coop.al).shifts[0].sign_up)
    if each(true, false) {
      coop.garden.sign_up(coop.ann, 2)
    } else {
      coop.garden.edit_plan(plan => { plan = gardening("2027-03-07") })
    }

    expect coop.al.send(Server.sign_ups.set(seen, 1)) fails e and e.code == "changed_elsewhere"
  })
}

test "while a place is held, only the note and places can change, and never to fewer than are held" {
  play(() => {
    coop = Coop()
    coop.garden.sign_up(coop.ann, 2)
    coop.garden.sign_up(coop.bo, 1)
    expect coop.garden.edit_plan(plan => { plan.places = 2 }) fails e
      and e.message == "Families already hold 3 places."
    slot = gardening().slot
    for changed in [
      gardening("2027-03-07").slot,
      Slot { ..slot, start: test_shifts.clock("10:00") },
      Slot { ..slot, length: 2 },
      Slot { ..slot, job: :repairs },
    ] {
      expect coop.garden.edit_plan(plan => { plan.slot = changed }) fails e
        and e.message.contains("only its note and places can change")
    }

    coop.garden.edit_plan(plan => { (plan.note, plan.places) = ("Bring gloves", 4) })
    expect offered_to(coop.cy).shifts.map(shift => (shift.note, shift.free))
      == [("Bring gloves", 1)]
    coop.garden.edit_plan(plan => { plan.places = 3 })
  })
}

test "a parent's say ends once the day has ended everywhere, and a coordinator's doesn't" {
  play(() => {
    coop = Coop()
    wait_until("2027-03-07T11:59:00Z")
    coop.garden.sign_up(coop.bo, 1)
    wait_until("2027-03-07T12:00:00Z")
    expect coop.garden.set_places(coop.bo, coop.birch, 0) fails e and e.message.contains("is over")
    expect coop.garden.set_places(coop.cy, coop.cedar, 1) fails e and e.message.contains("is over")
    coop.garden.set_places(coop.school.cora, coop.dogwood, 1)
    expect offered_to(coop.cy).shifts.is_empty()
    expect offered_to(coop.bo).shifts.map(shift => (shift.free, shift.may_change)) == [(1, false)]
  })
}

test "a cancelled shift is shown only to the families that held places, and takes no more" {
  play(() => {
    coop = Coop()
    coop.garden.sign_up(coop.bo, 1)
    coop.garden.cancel()
    expect offered_to(coop.bo).shifts.map(shift => shift.stage) == [:cancelled]
    expect offered_to(coop.bo).signed_up == 0 and offered_to(coop.cy).shifts.is_empty()
    expect coop.garden.set_places(coop.cy, coop.cedar, 1) fails e
      and e.message.contains("cancelled")
  })
}

test "nobody else can see or change a family's places, and a family has to be in the term" {
  play(() => {
    coop = Coop()
    for outsider in [coop.bo, invited("mal").0] {
      expect coop.garden.set_places(outsider, coop.alder, 1) fails e and e.kind is :not_found
      expect outsider.send(Server.sign_ups.of_family(coop.alder, none)) fails e
        and e.kind is :not_found
    }

    earlier = coop.school.add_term(fall())
    elm = earlier.cora.send(Server.families.add("Elm"))
    plan = gardening("2026-12-05")
    wanted = SignUp {
      shift_id: post_in(earlier, plan).id,
      family_id: elm,
      slot: plan.slot,
      places: 0,
    }

    expect earlier.cora.send(Server.sign_ups.set(Seen.of(wanted), 1)) fails e
      and e.message == "That family isn't in this term."
  })
}

// ## The family's page

const garden = "Garden on Sat, Mar 6 at 9:00 AM"

fn names_on(tab: BrowserTab) -> List<Text> { tab.texts(css(".shifts li strong")) }

test "a parent sees the coming shifts soonest first, and their own however far off" with test_tabs {
  play(() => {
    coop = Coop()
    tab = coop.bo.open_tab("/")
    var weekly = gardening("2027-02-23")
    weekly.slot.job = :classroom
    post_weekly(coop.school, weekly, day("2027-03-30"))[3].cancel()
    wait(5s)
    soonest: List<Text> = [
      "Classroom on Tue, Mar 2",
      "Garden on Sat, Mar 6",
      "Classroom on Tue, Mar 9",
      "Classroom on Tue, Mar 23",
    ]

    expect names_on(tab) == soonest
    tab.click("Show all 5 coming shifts")
    tab.click("1 place for Classroom on Tue, Mar 30 at 9:00 AM")
    tab.reload()
    expect names_on(tab) == soonest + ["Classroom on Tue, Mar 30"]
  })
}

fn more_button(tab: BrowserTab) -> List<Text> {
  tab.texts(css(".shifts button")).filter(text => text.starts_with("Show all"))
}

test "cancelled shifts don't hide the ones that a family can take" with test_tabs {
  play(() => {
    coop = Coop()
    later = post_weekly(coop.school, gardening("2027-03-13"), day("2027-04-24"))
    for shift in [copy coop.garden] + later[..3] {
      shift.sign_up(coop.bo, 1)
      shift.cancel()
    }

    tab = coop.bo.open_tab("/")
    days = ["Mar 6", "Mar 13", "Mar 20", "Mar 27", "Apr 3", "Apr 10", "Apr 17", "Apr 24"]
    expect names_on(tab) == days.map(date => "Garden on Sat, {date}")
    expect tab.texts(css(".shifts li")).map(row => row.ends_with("Cancelled"))
      == days.map(date => date.starts_with("Mar"))
    expect more_button(tab) == []

    _ = coop.post_on("2027-05-01")
    for parent in [coop.bo, coop.cy] {
      expect more_button(parent.open_tab("/")) == ["Show all 5 coming shifts"]
    }
  })
}

data Posted { is_held: Bool, is_cancelled: Bool }
type SomePosted = List<Posted> where it.size <= 12

// There's a shift a day from March 1, each of which Birch may hold a place in.
test "a family's page starts with the first four coming shifts and its own, whichever are cancelled" (
  all: SomePosted,
) with test_tabs {
  set_time_limit(5m)
  play(() => {
    school = School()
    (bo, birch) = school.family("Birch", "bo")
    var at_first = List<Int>(), in_full = List<Int>(), coming = 0
    for i, posted in all {
      date = i + 1
      shift = post_in(school, gardening("2027-03-{date.zero_pad(2)}"))
      if posted.is_held { shift.set_places(bo, birch, 1) }
      if posted.is_cancelled { shift.cancel() } else { coming += 1 }

      if posted.is_held or not posted.is_cancelled { in_full.push(date) }
      if posted.is_held or (not posted.is_cancelled and coming <= 4) { at_first.push(date) }
    }

    tab = bo.open_tab("/")
    expect dates_on(tab) == at_first
    expect tab.is_visible("No shifts are coming up.") == (coming == 0)
    if at_first != in_full { tab.click("Show all {coming} coming shifts") }
    expect dates_on(tab) == in_full and more_button(tab) == []
  })
}

fn dates_on(tab: BrowserTab) -> List<Int> {
  names_on(tab).map(name => name.cut_last(' ').1?.to_int() else panic("a name ends with its date"))
}

test "a parent signs up with one tap, and another family sees only the places free" with test_tabs {
  play(() => {
    coop = Coop()
    coop.ann.open_tab("/").click("2 places for {garden}")
    (home, other) = (coop.al.open_tab("/"), coop.bo.open_tab("/"))
    expect home.is_visible("6 hours signed up for.")
    expect home.texts(css(".places [aria-pressed=true]")) == ["2 places"]
    expect home.is_visible("2 hours to go") and figures(home) == ["10", "8", "2", "$60"]
    expect other.is_visible("9:00 AM · 3 hours · 1 place free")
    expect other.is_disabled("2 places for {garden}") and not other.screen().contains("Alder")

    other.click("1 place for {garden}")
    expect other.is_visible("9:00 AM · 3 hours · Full")
    home.click("None for {garden}")
    expect home.is_visible("9:00 AM · 3 hours · 2 places free")
    expect home.is_visible("0 hours signed up for.")
  })
}

test "a parent who is beaten to the last place is told on their page" with test_tabs {
  play(() => {
    coop = Coop()
    coop.garden.sign_up(coop.ann, 2)
    tab = coop.cy.open_tab("/")
    tab.set_network(:late_request(2s))
    tab.click("1 place for {garden}")
    coop.garden.sign_up(coop.bo, 1)
    tab.set_network(:ok)
    wait(5s)
    expect tab.screen().contains("That shift is full.") and offered_to(coop.cy).signed_up == 0
  })
}

test "a family still sees its shift once the day is over, and that it was cancelled"
    with test_tabs {
  play(() => {
    coop = Coop()
    coop.garden.sign_up(coop.bo, 1)
    wait_until("2027-03-07T12:00:00Z")
    tab = coop.bo.open_tab("/")
    expect tab.is_visible("No shifts are coming up.") and tab.is_visible("3 hours signed up for.")
    expect tab.texts(css(".shifts li"))
      == ["Garden on Sat, Mar 6 9:00 AM · 3 hours Signed up for 1 place"]
    coop.garden.cancel()
    wait(5s)
    expect tab.texts(css(".shifts li")) == ["Garden on Sat, Mar 6 9:00 AM · 3 hours Cancelled"]
    expect tab.is_visible("0 hours signed up for.")
  })
}

test "a family's earlier shifts start with the latest four, and a cancelled one counts"
    with test_tabs {
  play(() => {
    coop = Coop()
    saturdays = post_weekly(coop.school, gardening("2027-01-23"), day("2027-02-27"))
    for shift in saturdays { shift.set_places(coop.school.cora, coop.birch, 1) }
    saturdays[4].cancel()
    saturdays[5].credit([(coop.birch, 3)])

    tab = coop.bo.open_tab("/")
    expect tab.is_visible("12 hours signed up for.") and figures(tab)[1] == "7"
    days = ["Feb 27", "Feb 20", "Feb 13", "Feb 6", "Jan 30", "Jan 23"]
    earlier = days.map(date => "Garden on Sat, {date}")
    expect tab.is_visible("Earlier") and tab.texts(css(".shifts h3 + ul strong")) == earlier[..4]
    tab.click("Show all 6 earlier shifts")
    expect tab.texts(css(".shifts h3 + ul strong")) == earlier and more_button(tab) == []
    expect not coop.cy.open_tab("/").is_visible("Earlier")
  })
}

test "a shift is an earlier one once its attendance is taken, even on its own day" with test_tabs {
  play(() => {
    coop = Coop()
    today = coop.post_on("2027-03-01")
    today.sign_up(coop.bo, 1)
    today.credit([(coop.birch, 3)])
    expect coop.bo.open_tab("/").texts(css(".shifts h3 + ul li"))
      == ["Garden on Mon, Mar 1 9:00 AM · 3 hours Attendance taken"]
    expect names_on(coop.cy.open_tab("/")) == ["Garden on Sat, Mar 6"]
  })
}

// ## A coordinator's screens

test "the overview has each family's hours signed up for, in that term" with test_tabs {
  play(() => {
    coop = Coop()
    coop.garden.sign_up(coop.ann, 2)
    coop.garden.sign_up(coop.bo, 1)
    expect table_rows(coop.school.cora.open_tab("/families")) == [
      "Alder 10 8 – – 2 $60 6",
      "Birch 10 4 – – 6 $180 3",
      "Cedar 10 0 – – 10 $300 –",
      "Dogwood 10 0 – – 10 $300 –",
    ]

    expect coop.school.add_term(fall()).overview().families.all(line => line.signed_up == 0)
  })
}

test "a coordinator sees who signed up, and does so for a family with no account" with test_tabs {
  play(() => {
    coop = Coop()
    coop.garden.sign_up(coop.ann, 2)
    tab = coop.school.cora.open_tab("/shifts/{coop.garden.id}")
    tab.type("Sign up a family", "Dogwood")
    tab.click("Give it a place")
    expect tab.texts(css(".sign-ups a")) == ["Alder", "Dogwood"]
    expect tab.is_visible("3 of 3 places held") and not tab.is_visible("Give it a place")
    tab.click("None for Alder")
    tab.click("2 places for Dogwood")
    expect coop.school.overview().families.map(line => line.signed_up) == [0, 0, 0, 6]
    tab.click("Dogwood")
    expect tab.is_visible("6 hours signed up for.")
  })
}
