import test_tabs { BrowserTab }
import server/scenarios
import ./main { play }
import ./test_coop { Coop }
import ./test_school { day, table_rows }
import ./test_shifts { clock, gardening, listed_in, post_in }

with scenarios, test_tabs

// Fills in a classroom shift, and doesn't send it.
fn begin_posting(coop: Coop) -> BrowserTab {
  tab = coop.school.cora.open_tab("/shifts")
  tab.click("Post a shift")
  tab.type("Day", "2027-03-02")
  tab.type("Start time", "08:30")
  tab.type("Length in hours", "2.5")
  tab.type("Places", "2")
  tab
}

test "a weekly shift makes a separate one for each week, up to and including the chosen day" {
  play(() => {
    tab = begin_posting(Coop())
    tab.type("Repeat weekly up to (optional)", each("2027-03-30", "2027-04-05"))
    tab.click("Post")
    expect tab.is_visible("Posted 5 shifts.")
    expect table_rows(tab) == [
      "Classroom Tue, Mar 2 8:30 AM 2.5 0 of 2 Posted",
      "Garden Sat, Mar 6 9:00 AM 3 0 of 3 Posted",
      "Classroom Tue, Mar 9 8:30 AM 2.5 0 of 2 Posted",
      "Classroom Tue, Mar 16 8:30 AM 2.5 0 of 2 Posted",
      "Classroom Tue, Mar 23 8:30 AM 2.5 0 of 2 Posted",
      "Classroom Tue, Mar 30 8:30 AM 2.5 0 of 2 Posted",
    ]

    tab.click("Classroom on Tue, Mar 16")
    tab.click("Cancel shift")
    tab.click("Yes, cancel it")
    expect not tab.is_visible("Edit") and not tab.is_visible("Cancel shift")
    tab.click("All shifts in Spring")
    expect table_rows(tab).map(row => row.ends_with("Cancelled"))
      == [false, false, false, true, false, false]
  })
}

test "a shift that's outside its term or its limits is refused, and makes none" {
  too_long = "Enter up to 12 hours, to the quarter hour, such as 2.5."
  (label, typed, message) = each(
    ("Repeat weekly up to (optional)", "2027-06-01", "That day isn't in Spring."),
    ("Repeat weekly up to (optional)", "2027-05-29", "That day isn't in Spring."),
    ("Repeat weekly up to (optional)", "2027-03-01", "That's before the first shift."),
    ("Day", "2027-05-29", "That day isn't in Spring."),
    ("Day", "2027-01-03", "That day isn't in Spring."),
    ("Places", "0", "Enter 1 to 100 places."),
    ("Places", "101", "Enter 1 to 100 places."),
    ("Length in hours", "12.25", too_long),
    ("Length in hours", "1.1", too_long),
    ("Length in hours", "0", too_long),
  )

  play(() => {
    coop = Coop()
    tab = begin_posting(coop)
    tab.type(label, typed)
    tab.click("Post")
    expect tab.is_visible(message) and tab.attribute(label, "aria-invalid") == "true"
    expect listed_in(coop.school).size == 1
  })
}

test "any day in the term will do, and shifts are listed by day and then by time" {
  play(() => {
    coop = Coop()
    var early = ShiftPlan { ..gardening(), places: 100 }
    (early.slot.start, early.slot.length) = (clock("07:00"), 12)
    plans = [gardening("2027-05-28"), early, gardening("2027-01-04")]
    for plan in plans { _ = post_in(coop.school, plan) }
    expect listed_in(coop.school).map(shift => shift.plan)
      == [plans[2], plans[1], gardening(), plans[0]]
  })
}

test "a weekly shift can run to the last day that there is" {
  play(() => {
    coop = Coop()
    coop.school.end_on("9999-12-31")
    posting = Server.shifts.post(coop.school.term_id, gardening("9999-12-24"), day("9999-12-31"))
    expect coop.school.cora.send(posting).size == 2
  })
}

test "a parent can't post, edit or cancel a shift" {
  play(() => {
    coop = Coop()
    expect coop.ann.send(Server.shifts.post(coop.school.term_id, gardening(), none)) fails e
      and e.kind is :forbidden
    moving = Edit.of(gardening(), gardening("2027-03-07"))
    expect coop.ann.send(Server.shifts.update(coop.garden.id, moving)) fails e
      and e.kind is :forbidden
    expect coop.ann.send(coop.garden.cancelling()) fails e and e.kind is :forbidden
  })
}

test "a shift can be moved to another day in its term" {
  play(() => {
    coop = Coop()
    tab = coop.school.cora.open_tab("/shifts/{coop.garden.id}")
    tab.click("Edit")
    tab.type("Day", "2027-05-29")
    tab.click("Save")
    expect tab.is_visible("That day isn't in Spring.")
    tab.type("Day", "2027-03-07")
    tab.type("Note (optional)", "Bring gloves")
    tab.click("Save")
    expect tab.is_visible("Garden on Sun, Mar 7") and tab.is_visible("Bring gloves")
  })
}

test "a shift is cancelled for good, and not from a screen that's out of date" {
  play(() => {
    coop = Coop()
    stale = coop.garden.cancelling()
    coop.garden.edit_plan(plan => { plan.places = 5 })
    expect coop.school.cora.send(stale) fails e and e.code == "changed_elsewhere"
    coop.garden.cancel()
    expect coop.garden.edit_plan(plan => { plan.places = 6 }) fails e
      and e.message == "That shift has been cancelled."
  })
}

test "a term's dates can't leave out a shift until it's cancelled" {
  play(() => {
    coop = Coop()
    refusal = "Those dates leave out a shift: Garden on March 6, 2027 at 9:00."
    expect coop.school.end_on("2027-03-05") fails e and e.message == refusal
    expect coop.school.begin_on("2027-03-07") fails e and e.message == refusal
    coop.school.end_on("2027-03-06")
    coop.school.begin_on("2027-03-06")
    coop.school.begin_on("2027-01-04")
    coop.garden.cancel()
    coop.school.end_on("2027-03-05")
  })
}
