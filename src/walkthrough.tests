// The term that README.md walks through, press for press. If this changes, change that too.
import test_tabs { BrowserTab, css, open_tab }
import server/scenarios { checkpoint, wait }
import ./account { mailed_code, sign_in_by_form }
import ./main { play }
import ./test_school { figures, notices, table_rows }

with scenarios, test_tabs

// Returns the parent's own browser, once they've followed their link and signed in.
fn invite(office: BrowserTab, family: Str, parent: Str) -> BrowserTab {
  (name, since) = (parent.lower_ascii(), checkpoint())
  office.click("Invite a parent to {family}")
  office.type("Their name", parent)
  office.type("Their email", "{name}@example.com")
  office.click("Send invitation")

  home = open_tab("/reset#{mailed_code(name, since)}", browser: name)
  home.type("Password", "a-long-password")
  home.click("Set password")
  home.click("Sign in with it")
  sign_in_by_form(home, name, "a-long-password")
  home
}

test "README.md's term goes from an empty school to a gift, a share and a final fee" {
  set_time_limit(2m)
  play(() => {
    office = open_tab("/")
    sign_in_by_form(office, "admin", "a-password")
    office.click("Setup")
    for family in ["Alder", "Birch", "Cedar"] {
      office.type("New family", family)
      office.click("Add family")
    }

    office.click("Terms")
    office.click("New term")
    office.type("Name", "Fall")
    office.type("First day", "2026-09-01")
    office.type("Last day", "2026-12-18")
    office.type("Hours per family", "10")
    office.type("Fee per hour ($)", "30")
    office.click("Add term")

    office.click("Families")
    ann = invite(office, "Alder", "Ann")
    bo = invite(office, "Birch", "Bo")
    cy = invite(office, "Cedar", "Cy")
    for (home, hours) in [(copy ann, "14"), (copy bo, "7"), (copy cy, "4")] {
      home.click("Log hours")
      home.type("Hours worked", hours)
      home.click("Send for approval")
    }

    office.click(css("nav a[href^='/review']"))
    office.click(css("thead input"))
    office.click("Approve selected")
    wait(5s)
    expect ann.is_visible("4 hours to spare.")
    ann.click("Give to the pool")
    ann.type("Hours to give", "4")
    ann.click("Give")

    for home in [copy bo, copy cy] {
      home.click("Ask for help")
      home.click("Ask")
      wait(5s)
    }

    expect bo.is_visible("Fee before any help") and figures(bo) == ["10", "7", "3", "$90"]
    office.click("Pool")
    expect office.texts(css(".askers a")) == ["Cedar", "Birch"]
    expect office.texts(css(".blocks .pooled")) == ["1", "2", "3", "4"]

    office.click("Overview")
    office.click("Close term")
    office.click("Yes, close")
    expect table_rows(office) == [
      "Alder 10 14 4 – – – –",
      "Birch Asked 10 7 – 1 2 $60 $60 due (Birch)",
      "Cedar Asked 10 4 – 3 3 $90 $90 due (Cedar)",
    ]

    wait(5s)
    expect bo.is_visible("The pool covers 1 hour.") and notices(bo) == ["$60 is due for Fall."]
    office.click("$60 due (Birch)")
    office.click("Record")
    wait(5s)
    expect office.is_visible("Download fees") and notices(bo) == []
  })
}
