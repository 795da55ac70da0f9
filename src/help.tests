import test_tabs { css }
import server/scenarios { wait }
import ./main { play }
import ./people { invited }
import ./test_school { School, figures }

with scenarios

test "a family asks, is told when it will learn its share, and withdraws" with test_tabs {
  play(() => {
    school = School()
    ((ann, _), (bo, birch)) = (school.family("Alder", "ann"), school.family("Birch", "bo"))
    _ = (school.work(ann, 15), school.work(bo, 2.5))
    tab = bo.open_tab("/")
    tab.click("Ask for help")
    expect tab.has_text(css("dialog"), "You'll learn your share when the term is closed.")
    tab.click("Ask")
    office = school.cora.open_tab("/families/{birch}")
    expect office.is_visible("No hours have come from the pool.")
    expect tab.is_visible("Your request is in.") and not tab.screen().contains("No hours have come")

    school.give(ann, 4)
    wait(15s)
    expect figures(office) == ["10", "2.5", "4", "3.5", "$105"]
    expect office.is_visible("The pool covers 4 hours.")
    expect figures(tab) == ["10", "2.5", "7.5", "$225"] and tab.is_visible("Fee before any help")
    expect tab.has_text(css(".help"), "You'll learn your share when the term is closed.")
    expect tab.is_visible("4 hours given to the pool this term")

    tab.click("Withdraw request")
    tab.click("Yes, withdraw")
    expect figures(tab) == ["10", "2.5", "7.5", "$225"] and tab.is_visible("Fee as things stand")
    wait(15s)
    expect figures(office) == ["10", "2.5", "7.5", "$225"]
  })
}

test "a parent who is a coordinator sees their share at once, and the other parent doesn't"
    with test_tabs {
  play(() => {
    school = School()
    ((ann, _), (bo, birch)) = (school.family("Alder", "ann"), school.family("Birch", "bo"))
    _ = school.work(ann, 14)
    school.give(ann, 4)
    tab = invited("bea", :coordinator, family_id: birch).0.open_tab("/")
    tab.click("Ask for help")
    expect tab.has_text(css("dialog"), "you'll see your share at once")
    tab.click("Ask")
    expect figures(tab) == ["10", "0", "4", "6", "$180"] and tab.is_visible("Fee as things stand")
    expect figures(bo.open_tab("/")) == ["10", "0", "10", "$300"]
  })
}

test "the pool goes by the gaps of those who asked, and follows them as they change" {
  play(() => {
    school = School()
    ((ann, _), (bo, _)) = (school.family("Alder", "ann"), school.family("Birch", "bo"))
    ((cy, _), _) = (school.family("Cedar", "cy"), school.family("Dogwood", "di"))
    _ = (school.work(ann, 20), school.work(bo, 4), school.work(cy, 6))
    school.give(ann, 5)
    school.ask(cy)
    expect school.standings().map(it => it.covered) == [0, 0, 4, 0]

    // Bo takes two hours to draw level, and then Cy wins each tie for having asked first.
    wait(1m)
    school.ask(bo)
    expect school.standings().map(it => it.covered) == [0, 3, 2, 0]
    expect school.standings().map(it => it.fee) == [0, 90, 60, 300]

    _ = school.work(bo, 7)
    expect school.standings().map(it => it.covered) == [0, 0, 4, 0]
  })
}

test "hours from the pool can't be given again, and only a family that's short can ask, once" {
  play(() => {
    school = School()
    ((ann, _), (bo, _)) = (school.family("Alder", "ann"), school.family("Birch", "bo"))
    _ = (school.work(ann, 24), school.work(bo, 9))
    school.give(ann, 14)
    school.ask(bo)
    expect school.standings().map(it => it.covered) == [0, 1]
    expect school.give(bo, 1) fails e and e.message.contains("no hours to spare")
    expect school.ask(bo) fails e and e.message.contains("already asked")
    expect school.ask(ann) fails e and e.message.contains("all the hours that it needs")
  })
}
