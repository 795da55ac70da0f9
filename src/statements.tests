import test_tabs { css }
import server/scenarios
import ./main { play }
import ./people { invited }
import ./rows { TermPlan }
import ./test_school { School, fall, figures, summer }

with scenarios

test "a parent sees only their own family, and a coordinator sees any" {
  play(() => {
    school = School()
    ((ann, alder), (bo, _)) = (school.family("Alder", "ann"), school.family("Birch", "bo"))
    reading = Server.statements.of_family(alder, none)
    expect ann.send(reading)?.is_own == true and school.cora.send(reading)?.is_own == false
    expect bo.send(reading) fails e and e.kind is :not_found
    expect invited("mal").0.send(reading) fails e and e.kind is :not_found
  })
}

test "the page opens on the term that has begun, and a new family isn't in one that has ended"
    with test_tabs {
  play(() => {
    school = School()
    lighter = TermPlan { ..summer(), required: 4, rate: 25 }
    for plan in [lighter, fall()] { _ = school.cora.send(Server.terms.add(plan)) }
    tab = school.family("Alder", "ann").0.open_tab("/")
    expect figures(tab) == ["10", "0", "10", "$300"]
    tab.click("Term: Spring")
    tab.click("Summer")
    expect figures(tab) == ["4", "0", "4", "$100"]
    tab.click("Term: Summer")
    tab.click("Fall")
    expect tab.is_visible("This family isn't in Fall.") and not tab.is_visible("Log hours")
  })
}

test "the bar shows each of a family's hours once" with test_tabs {
  play(() => {
    school = School()
    (ann, bo, _, _) = school.fill()
    expect bo.open_tab("/").texts(css(".legend li"))
      == ["6.5 toward the requirement", "3.5 remaining"]
    school.close()
    (ahead, behind) = (ann.open_tab("/"), bo.open_tab("/"))
    expect ahead.texts(css(".legend li")) == ["10 toward the requirement", "5 given", "1 to spare"]
    expect behind.texts(css(".legend li"))
      == ["6.5 toward the requirement", "1 from the pool", "2.5 remaining"]
    expect ahead.attribute(css(".hours-bar .part-given"), "style") == "width: 31.25%;"
    expect behind.attribute(css(".hours-bar .part-worked"), "style") == "width: 65%;"
  })
}

test "someone with no family is told whom to ask" with test_tabs {
  play(() => {
    expect invited("ann").0.open_tab("/").has_text(css("main"), "Ask the coordinator to add you")
  })
}
