import test_tabs { css }
import server/scenarios
import ./account
import ./families { FamilyDetails }
import ./main { play }
import ./rows { Stay, TermPlan }
import ./terms
import ./test_school { School, fall, figures, spring, standing }

with scenarios

test "a typed requirement stays when the term's changes" with test_tabs {
  play(() => {
    school = School()
    ((ann, alder), (bo, _)) = (school.family("Alder", "ann"), school.family("Birch", "bo"))
    office = school.cora.open_tab("/families/{alder}")
    office.click("Change requirement")
    office.type("Hours required", "5")
    office.click("Save")
    expect figures(office) == ["5", "0", "5", "$150"]

    school.require_of_all(12)
    _ = (school.work(ann, 7), school.work(bo, 7))
    expect standing(ann).spare == 2 and standing(bo).remaining == 5
  })
}

test "a parent can't lower a requirement, and nobody can raise one over a gift" {
  play(() => {
    school = School()
    (ann, alder) = school.family("Alder", "ann")
    _ = school.work(ann, 12)
    school.give(ann, 2)
    expect ann.send(
      Server.requirements.set(school.term_id, alder, Edit<Requirement>.of(10, 0))
    ) fails e and e.kind is :forbidden
    expect school.cora.send(
      Server.requirements.set(school.term_id, alder, Edit<Requirement>.of(10, 11))
    ) fails e and e.message.contains("Return its gift first")
  })
}

test "a family that has left isn't in a new term until it's added" with test_tabs {
  play(() => {
    cora = School().cora
    (alder, details) = (
      cora.send(Server.families.add("Alder")),
      FamilyDetails { name: "Alder", is_enrolled: true, stay: Stay {} },
    )
    _ = cora.send(Server.families.update(alder, Edit.of(details, FamilyDetails {
      ..details,
      is_enrolled: false,
    })))

    office = cora.open_tab("/families/{alder}?term={cora.send(Server.terms.add(fall()))}")
    expect office.is_visible("This family isn't in Fall.")
    office.click("Add it to Fall")
    expect figures(office) == ["10", "0", "10", "$300"]
  })
}

test "a family that's in no term can be found under Setup, and put in one" with test_tabs {
  play(() => {
    cora = account.signed_in("admin")
    mistyped = TermPlan { ..fall(), name: "Spring" }
    term_id = cora.send(Server.terms.add(mistyped))
    _ = cora.send(Server.families.add("Alder"))
    _ = cora.send(Server.terms.update(term_id, Edit.of(mistyped, spring())))

    office = cora.open_tab("/families")
    expect office.is_visible("No families are in this term. Add them under Setup.")
    office.click("Setup")
    office.click(css("a", text: "Alder"))
    office.click("Add it to Spring")
    expect figures(office) == ["10", "0", "10", "$300"]
  })
}
