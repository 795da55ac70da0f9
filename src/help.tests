import test_tabs
import server/scenarios { wait }
import ./main { play }
import ./test_school { School, figures, standing }

with scenarios

test "a family asks, sees its remaining hours and fee fall, and withdraws" with test_tabs {
  play(() => {
    school = School()
    ((ann, _), (bo, _)) = (school.family("Alder", "ann"), school.family("Birch", "bo"))
    _ = (school.work(ann, 15), school.work(bo, 2.5))
    tab = bo.open_tab("/")
    tab.click("Ask for help")
    tab.click("Ask")
    expect tab.is_visible("No hours have come from the pool.")

    school.give(ann, 4)
    wait(15s)
    expect figures(tab) == ["10", "2.5", "4", "3.5", "$105"]
    expect tab.is_visible("The pool covers 4 hours.")
    expect tab.is_visible("4 hours given to the pool this term")

    tab.click("Withdraw request")
    tab.click("Yes, withdraw")
    expect figures(tab) == ["10", "2.5", "7.5", "$225"]
  })
}

test "the pool goes by the gaps of those who asked, and follows them as they change" {
  play(() => {
    school = School()
    ((ann, _), (bo, _)) = (school.family("Alder", "ann"), school.family("Birch", "bo"))
    ((cy, _), (di, _)) = (school.family("Cedar", "cy"), school.family("Dogwood", "di"))
    _ = (school.work(ann, 20), school.work(bo, 4), school.work(cy, 6))
    school.give(ann, 5)
    school.ask(cy)
    expect standing(cy).covered == 4

    // Bo takes two hours to draw level, and then Cy wins each tie for having asked first.
    wait(1m)
    school.ask(bo)
    expect [bo, cy, di].map(parent => standing(parent).covered) == [3, 2, 0]
    expect [bo, cy, di].map(parent => standing(parent).fee) == [90, 60, 300]

    _ = school.work(bo, 7)
    expect [bo, cy].map(parent => standing(parent).covered) == [0, 4]
  })
}

test "hours from the pool can't be given again, and only a family that's short can ask, once" {
  play(() => {
    school = School()
    ((ann, _), (bo, _)) = (school.family("Alder", "ann"), school.family("Birch", "bo"))
    _ = (school.work(ann, 24), school.work(bo, 9))
    school.give(ann, 14)
    school.ask(bo)
    expect standing(bo).covered == 1
    expect school.give(bo, 1) fails e and e.message.contains("no hours to spare")
    expect school.ask(bo) fails e and e.message.contains("already asked")
    expect school.ask(ann) fails e and e.message.contains("all the hours that it needs")
  })
}
