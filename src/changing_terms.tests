// A screen whose address names no term follows the current one, which can change while it's open.
import calls { Edit }
import test_tabs { BrowserTab, css }
import server/scenarios { wait }
import ./account
import ./entries
import ./main { play }
import ./people { invited }
import ./review
import ./rows { TermPlan }
import ./test_school { School, day, spring, statement }

with scenarios, test_tabs

// Adds the next term, and waits until two minutes before it begins.
fn eve_of_next_term(school: School) -> School {
  school.end_on("2027-03-01")
  next = school.add_term(TermPlan { ..spring(), name: "Next", first_day: day("2027-03-02") })
  wait(14h + 58m)
  next
}

test "a request for help that was begun in one term isn't sent for the next" {
  play(() => {
    school = School()
    (ann, _) = school.family("Alder", "ann")
    next = eve_of_next_term(school)
    tab = ann.open_tab("/")
    tab.click("Ask for help")
    tab.type("Note for the coordinator (optional)", "We have a new baby.")
    expect tab.is_visible("Term: Spring")

    wait(3m)
    expect tab.is_visible("Term: Next")
    if tab.is_visible(css("button", text: "Ask")) { tab.click("Ask") }
    expect statement(ann, next.term_id).request is none
    expect tab.screen().contains("We have a new baby.")
  })
}

// Each line is a screen with one of its dialogs. The two terms are alike, so the button is still
// there afterwards, and nothing but the change of term could close its dialog.
test "no dialog outlasts the term that it was opened for" {
  (who, path, is_closed, button) = each(
    ("ann", "/", false, "Log hours"),
    ("ann", "/", false, "Give to the pool"),
    ("bo", "/", false, "Withdraw request"),
    ("di", "/", false, "Ask for help"),
    ("admin", "/families/ALDER", false, "Change requirement"),
    ("admin", "/families/ALDER", false, "Return 5 hours"),
    ("admin", "/families", false, "Close term"),
    ("admin", "/shifts", false, "Post a shift"),
    ("admin", "/families", true, "Reopen term"),
    ("admin", "/families", true, "$300 due (Dogwood)"),
  )

  play(() => {
    school = School()
    (ann, bo, _, _) = school.fill()
    next = eve_of_next_term(school)
    entry = ann.send(Server.entries.log(next.term_id, test_school.work_of(16, "2027-03-02")))
    school.cora.send(Server.review.approve(calls.Seen.of(entry)))
    next.give(ann, 5)
    next.ask(bo)
    if is_closed {
      school.close()
      next.close()
    }

    tab = account.signed_in(who).open_tab(path.replace("ALDER", school.overview().families[0].id))
    tab.click(button)
    expect tab.is_visible("Term: Spring") and has_dialog(tab)
    wait(3m)
    expect tab.is_visible("Term: Next") and not has_dialog(tab)
  })
}

test "nor does one outlast a parent's place in their family" {
  play(() => {
    school = School()
    ((_, alder), (_, birch)) = (school.family("Alder", "ann"), school.family("Birch", "bo"))
    (al, al_id) = invited("al", family_id: alder)
    tab = al.open_tab("/")
    tab.click(each("Log hours", "Ask for help"))
    expect has_dialog(tab)
    _ = school.cora.send(Server.people.set_family(al_id, Edit.of(alder, birch)))
    wait(5s)
    expect tab.is_visible("Birch family") and not has_dialog(tab)
  })
}

fn has_dialog(tab: BrowserTab) -> Bool { tab.is_visible(css("dialog")) }
