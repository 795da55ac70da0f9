// A screen whose address names no term follows the current one, which can change while it's open.
import test_tabs
import server/scenarios { wait }
import ./main { play }
import ./rows { TermPlan }
import ./test_school { School, day, spring, statement }

with scenarios, test_tabs

fn next_term(first_day: Str) -> TermPlan {
  TermPlan { ..spring(), name: "Next", first_day: day(first_day) }
}

test "a request for help that was begun in one term isn't sent for the next" {
  play(() => {
    school = School()
    (ann, _) = school.family("Alder", "ann")
    next = school.add_term(next_term("2027-03-02"))
    wait(14h + 58m)
    tab = ann.open_tab("/")
    tab.click("Ask for help")
    tab.type("Note for the coordinator (optional)", "We have a new baby.")
    expect tab.is_visible("Term: Spring")

    wait(3m)
    expect tab.is_visible("Term: Next")
    if tab.is_visible("Ask") { tab.click("Ask") }
    expect statement(ann, next.term_id).request is none
    expect tab.screen().contains("We have a new baby.")
  })
}
