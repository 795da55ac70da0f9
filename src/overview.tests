import test_tabs { css }
import server/scenarios
import ./account { signed_in }
import ./main { play }
import ./test_coop { Coop }
import ./test_school { School, figures, table_rows }

with scenarios

test "the overview has each family's hours and fee, and their totals" with test_tabs {
  play(() => {
    school = School()
    _ = school.fill()
    tab = school.cora.open_tab("/")
    expect figures(tab) == ["1 of 4", "26.5", "5", "14.5", "$435"]
    expect table_rows(tab) == [
      "Alder 10 16 5 – – –",
      "Birch Asked 10 6.5 – 1 2.5 $75",
      "Cedar Asked 10 4 – 4 2 $60",
      "Dogwood 10 0 – – 10 $300",
    ]

    // The pool now covers both of the families who asked.
    school.require_of_all(7)
    tab.reload()
    expect figures(tab) == ["3 of 4", "26.5", "3.5", "7", "$210"]
  })
}

test "the pool's screen shows where each hour goes" with test_tabs {
  play(() => {
    school = School()
    _ = school.fill()
    tab = school.cora.open_tab("/pool")
    expect figures(tab) == ["5", "5", "0", "4.5"]
    expect tab.texts(css(".askers a")) == ["Cedar", "Birch"]
    expect tab.texts(css(".askers .sum"))
      == ["6 short − 4 covered = 2 remaining", "3.5 short − 1 covered = 2.5 remaining"]
    expect tab.texts(css(".blocks .pooled")) == ["1", "2", "3", "5", "4"]
    expect tab.count(css(".blocks span")) == 5 + 2 + 3
    expect tab.texts(css(".giving li")) == ["Alder 5 hours"]

    school.require_of_all(7)
    tab.reload()
    expect figures(tab) == ["5", "3.5", "1.5", "0"]
  })
}

test "each of a coordinator's screens links to a family's page for that term" with test_tabs {
  play(() => {
    coop = Coop()
    (school, past) = (coop.school, coop.post_on("2027-02-27"))
    past.set_places(school.cora, coop.birch, 1)
    past.credit([(coop.alder, 3)])
    school.give(coop.ann, 1)
    school.ask(coop.bo)
    _ = school.log(coop.cy, 1)
    for (path, name, id) in [
      (Text("/families"), "Dogwood", coop.dogwood),
      (Text("/review"), "Cedar", coop.cedar),
      (Text("/pool"), "Alder", coop.alder),
      (Text("/pool"), "Birch", coop.birch),
      ("/shifts/{past.id}", "Alder", coop.alder),
      ("/shifts/{past.id}", "Birch", coop.birch),
    ] {
      expect school.cora.open_tab(path).attribute(css("a", text: name), "href")
        == "/families/{id}?term={school.term_id}"
    }
  })
}

test "a parent can't open either screen" {
  play(() => {
    (ann, _) = School().family("Alder", "ann")
    expect ann.send(Server.overview.of_term(none)) fails e and e.kind is :forbidden
    expect ann.send(Server.overview.of_pool(none)) fails e and e.kind is :forbidden
  })
}

test "a new school's coordinator is shown what to do first" with test_tabs {
  play(() => {
    expect signed_in("admin").open_tab(each("/", "/pool")).is_visible("Let's set up your school")
  })
}
