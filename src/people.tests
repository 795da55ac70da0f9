import test_tabs { css }
import server/scenarios { TestClient, anonymous, checkpoint, wait }
import ./account { mailed_code, signed_in }
import ./main { play }
import ./people
import ./reset
import ./roles { Role }
import ./families
import ./statements

// Returns someone whom the coordinator has invited, and their account's id.
pub fn invited(name: Str, role: Role = :parent, family_id: Text? = none) -> (TestClient, Text) {
  (admin, since) = (signed_in("admin"), checkpoint())
  admin.send(Server.people.invite(name, "{name}@example.com", role, family_id))
  anonymous().send(Server.reset.set_password(mailed_code(name, since), "a-password"))
  (signed_in(name), id_of(admin, name))
}

fn id_of(staff: TestClient, name: Str) -> Text {
  everyone = staff.send(Server.people.list())
  copy (everyone.first_where(it => it.email == "{name}@example.com") else panic("not listed")).id
}

test "a coordinator invites another, demotes them, and disables them" with scenarios, test_tabs {
  play(() => {
    (office, since) = (signed_in("admin").open_tab("/setup/people"), checkpoint())
    office.click("Invite someone")
    office.type("Their name", "ann")
    office.type("Their email", "ann@example.com")
    office.type("Their role", "coordinator")
    office.click("Send invitation")
    anonymous().send(Server.reset.set_password(mailed_code("ann", since), "a-password"))

    ann = signed_in("ann")
    expect ann.send(Server.people.list()).size == 2
    office.click("Actions for ann")
    office.click("Make just a parent")
    expect ann.send(Server.people.list()) fails e and e.kind is :forbidden
    office.click("Actions for ann")
    office.click("Disable")
    expect ann.send(Server.people.list()) fails e and e.kind is :signed_out
  })
}

test "a coordinator can disable another, even the first, but not themselves" with scenarios {
  play(() => {
    ((ann, ann_id), first) = (invited("ann", :coordinator), signed_in("admin"))
    ann.send(Server.people.set_disabled(id_of(ann, "admin"), true))
    expect first.send(Server.people.list()) fails e and e.kind is :signed_out
    expect ann.send(Server.people.set_disabled(ann_id, true)) fails e and e.kind is :forbidden
  })
}

test "a parent is invited to a family, moved to another, and withdrawn" with scenarios, test_tabs {
  play(() => {
    cora = signed_in("admin")
    _ = cora.send(Server.families.add("Alder"))
    _ = cora.send(Server.families.add("Birch"))
    tab = cora.open_tab("/setup/families")
    tab.click("Invite a parent to Birch")
    tab.type("Their name", "Bo")
    tab.type("Their email", "bo@example.com")
    tab.click("Send invitation")
    expect tab.texts(css(".list small")) == ["No parents yet", "Bo"]

    tab.click("People")
    tab.click("Change Bo's family")
    tab.type("Their family", "Alder")
    tab.click("Save")
    tab.click("Actions for Bo")
    tab.click("Invite again")
    expect tab.is_visible("A new invitation is on its way.")
    expect cora.send(Server.families.list()).map(family => family.parents.size) == [1, 0]

    tab.click("Actions for Bo")
    tab.click("Withdraw invitation")
    expect cora.send(Server.families.list()).all(family => family.parents.is_empty())
  })
}

test "a parent can't put themselves in a family, or make themselves a coordinator" with scenarios {
  play(() => {
    (alder, (bo, bo_id)) = (signed_in("admin").send(Server.families.add("Alder")), invited("bo"))
    expect bo.send(Server.people.set_family(bo_id, Edit.of("", alder))) fails e
      and e.kind is :forbidden
    expect bo.send(Server.people.set_role(bo_id, :coordinator)) fails e and e.kind is :forbidden
  })
}

test "inviting someone who has already joined changes nothing" with scenarios {
  play(() => {
    ((bo, id), cora) = (invited("bo"), signed_in("admin"))
    expect cora.send(Server.people.invite("Al", "bo@example.com", :coordinator, none)) fails e
      and e.message.contains("already has an account")
    expect cora.send(Server.people.invite_again(id)) fails e
      and e.message.contains("already has an account")
    expect bo.send(Server.account.me()).name == "bo"
  })
}

test "inviting someone again doesn't put them back in the wrong family" with scenarios, test_tabs {
  play(() => {
    cora = signed_in("admin")
    alder = cora.send(Server.families.add("Alder"))
    birch = cora.send(Server.families.add("Birch"))
    cora.send(Server.people.invite("Bo", "bo@example.com", :parent, alder))
    tab = cora.open_tab("/setup/people")
    tab.click("Actions for Bo")
    tab.set_network(:late_request(2s))
    tab.click("Invite again")
    _ = cora.send(Server.people.set_family(id_of(cora, "bo"), Edit.of(alder, birch)))

    since = checkpoint()
    tab.set_network(:ok)
    wait(15s)
    anonymous().send(Server.reset.set_password(mailed_code("bo", since), "a-password"))
    expect signed_in("bo").send(Server.statements.of_family(none, none))?.name == "Birch"
  })
}

type Meanwhile = moved | demoted | renamed | disabled | withdrawn

test "a late press in someone's menu undoes nothing that was done to them"
    with scenarios, test_tabs {
  (item, meanwhile) = (each("Invite again", "Make just a parent", "Disable"), each(Meanwhile.all))
  play(() => {
    cora = signed_in("admin")
    alder = cora.send(Server.families.add("Alder"))
    cora.send(Server.people.invite("Bo", "bo@example.com", :coordinator, alder))
    (id, tab) = (id_of(cora, "bo"), cora.open_tab("/setup/people"))
    tab.click("Actions for Bo")
    tab.set_network(:late_request(2s))
    tab.click(item)
    match meanwhile {
      :moved => _ = cora.send(Server.people.set_family(id, Edit.of(alder, "")))
      :demoted => cora.send(Server.people.set_role(id, :parent))
      :renamed => cora.send(Server.people.invite("Beau", "bo@example.com", :coordinator, alder))
      :disabled => cora.send(Server.people.set_disabled(id, true))
      :withdrawn => cora.send(Server.people.withdraw(id))
    }

    var expected = cora.send(Server.people.list())
    for edit person in expected {
      if person.id == id and item == "Make just a parent" { person.role = :parent }
      if person.id == id and item == "Disable" { person.is_disabled = true }
    }

    tab.set_network(:ok)
    wait(15s)
    expect cora.send(Server.people.list()) == expected
  })
}
