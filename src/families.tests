import test_tabs { css }
import server/scenarios { wait }
import ./account { signed_in }
import ./main { play }
import ./people { invited }
import ./terms
import ./test_school { School, fall, spring, stay_of, summer }

with scenarios

test "a coordinator adds families, renames one and marks that it has left" with test_tabs {
  play(() => {
    tab = signed_in("admin").open_tab("/setup/families")
    for name in ["Birch", "alder"] {
      tab.type("New family", name)
      tab.click("Add family")
    }

    expect tab.texts(css(".list strong")) == ["alder", "Birch"]
    tab.click("Edit alder")
    tab.type("Family name", "Cedar")
    tab.click("Enrolled")
    tab.click("Save")
    expect tab.texts(css(".list strong")) == ["Birch", "Cedar"]
    expect tab.texts(css(".list .badge")) == ["Has left"]
  })
}

test "two families can't share a name, and a parent can't add one" {
  play(() => {
    cora = signed_in("admin")
    _ = cora.send(Server.families.add("Alder"))
    expect cora.send(Server.families.add(" ALDER ")) fails e and e.message.contains("has that name")
    expect invited("ann").0.send(Server.families.add("Birch")) fails e and e.kind is :forbidden
  })
}

test "Setup links to every family's page, whichever terms it's in" with test_tabs {
  (terms_before, terms_after, is_enrolled) = (each(0, 1, 2), each(0, 1), each(false, true))
  play(() => {
    cora = signed_in("admin")
    for plan in [fall(), spring()][..terms_before] { _ = cora.send(Server.terms.add(plan)) }
    (id, details) = (
      cora.send(Server.families.add("Alder")),
      FamilyDetails { name: "Alder", is_enrolled: true, stay: Stay {} },
    )
    change = Edit.of(details, FamilyDetails { ..details, is_enrolled })
    _ = cora.send(Server.families.update(id, change))
    for plan in [summer()][..terms_after] { _ = cora.send(Server.terms.add(plan)) }

    tab = cora.open_tab("/setup/families")
    tab.click(css("a", text: "Alder"))
    expect tab.is_visible("Alder family")
  })
}

// ## First and last days

const backwards = "The last day can't be before the first."

test "a coordinator gives a family its days, and changes and clears them" with test_tabs {
  play(() => {
    tab = signed_in("admin").open_tab("/setup/families")
    tab.type("New family", "Elm")
    tab.type("First day (optional)", "2027-03-01")
    tab.type("Last day (optional)", "2027-02-28")
    tab.click("Add family")
    expect tab.texts(css(".field-error")) == [backwards]
    tab.type("Last day (optional)", "")
    tab.click("Add family")
    expect tab.texts(css(".list small")) == ["No parents yet", "First day Mar 1, 2027"]
    expect tab.value("First day (optional)") == ""

    tab.click("Edit Elm")
    tab.type("Last day", "2027-02-28")
    tab.click("Save")
    expect tab.texts(css(".field-error")) == [backwards]
    tab.type("First day", "")
    tab.click("Save")
    expect tab.texts(css(".list small")) == ["No parents yet", "Last day Feb 28, 2027"]

    tab.click("Edit Elm")
    tab.type("Last day", "")
    tab.click("Save")
    expect tab.texts(css(".list small")) == ["No parents yet"]
  })
}

test "an edit is stopped once if someone else has changed the family, and then saves both"
    with test_tabs {
  play(() => {
    school = School()
    (_, birch) = school.family("Birch", "bo")
    tab = school.cora.open_tab("/setup/families")
    tab.click("Edit Birch")
    tab.type("Family name", "Beech")
    school.set_days(birch, last: "2027-03-17")
    wait(5s)
    tab.click("Save")
    expect school.details_of(birch).name == "Birch"
    expect tab.value("Family name") == "Beech" and tab.value("Last day") == "2027-03-17"

    tab.click("Save")
    saved = school.details_of(birch)
    expect saved.name == "Beech" and saved.stay == stay_of(last: "2027-03-17")
  })
}

test "a parent can't set either day" {
  play(() => {
    school = School()
    (bo, birch) = school.family("Birch", "bo")
    for stay in [stay_of(first: "2027-03-01"), stay_of(last: "2027-03-01")] {
      expect bo.send(school.dating(birch, stay)) fails e and e.kind is :forbidden
    }

    expect school.details_of(birch).stay == Stay {}
  })
}

test "a call that leaves out a family's dates is refused, and doesn't clear them" {
  play(() => {
    cora = signed_in("admin")
    id = cora.send(Server.families.add("Alder", stay_of(last: "2027-03-17")))
    was = `{"name":"Alder","is_enrolled":true,"stay":{"last_day":"2027-03-17"}}`
    now = `{"name":"Ash","is_enrolled":true}`
    body = "\{\"id\":\"{id}\",\"change\":\{\"was\":{was},\"now\":{now}}}"
    expect cora.post("/_calls/families/update", body).contains("change.now.stay: is needed")
    expect cora.send(Server.families.list())[0].details.stay == stay_of(last: "2027-03-17")
  })
}
