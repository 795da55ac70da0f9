import calls { Edit, Seen }
import test_tabs { BrowserTab, css }
import server/scenarios { kill, start, wait }
import /share/units { Hours, figure }
import ./entries
import ./families
import ./main { play }
import ./people { invited }
import ./review
import ./rows { Work }
import ./sign_ups { SignUp }
import ./test_coop { Coop }
import ./test_school {
  School, fall, figures, race, standing, statement, table_rows, wait_until, winter, work_of,
}
import ./test_shifts { PostedShift, gardening, post_in }
import ./statements
import ./terms
import ./account

with scenarios

fn approved(school: School) -> List<Hours> { school.standings().map(it => it.approved) }

test "attendance can be taken once the day has begun somewhere, and credits who came" {
  play(() => {
    coop = Coop.signed_up()
    wait_until("2027-03-05T09:59:00Z")
    expect coop.garden.credit([]) fails e
      and e.message == "Take attendance once the shift's day has come."
    wait_until("2027-03-05T10:00:00Z")
    saving = coop.garden.crediting([(coop.alder, 6), (coop.cedar, 2.5), (coop.dogwood, 3)])
    coop.school.cora.send(saving)
    expect coop.school.cora.send(saving) fails e and e.code == "changed_elsewhere"

    expect coop.school.standings().map(it => (it.approved, it.spare, it.fee))
      == [(14, 4, 0), (4, 0, 180), (2.5, 0, 225), (3, 0, 210)]
    expect coop.school.overview().families.all(line => line.signed_up == 0)
    expect coop.school.cora.send(Server.review.queue()).is_empty()
    expect coop.garden.sheet().families.map(line => line.sign_up.places) == [2, 1, 0, 0]
    expect statement(coop.cy).entries.map(it => (it.work.day, it.work.job, it.is_credited))
      == [(gardening().slot.day, :garden, true)]
  })
}

test "after attendance, nothing but a correction changes the hours, the places or the shift" {
  play(() => {
    coop = Coop.attended()
    cora = coop.school.cora
    entry = statement(coop.ann).entries.first_where(it => it.is_credited) else panic("it was")
    for reply in [
      coop.ann.post_call(Server.entries.update(entry.id, Edit.of(entry.work, entry.work))),
      coop.ann.post_call(Server.entries.remove(Seen.of(entry))),
      cora.post_call(Server.review.undo(Seen.of(entry))),
      cora.post_call(Server.review.send_back(Seen.of(entry), "No")),
      cora.post_call(Server.review.approve(Seen.of(entry))),
      cora.post_call(Server.review.approve_all(Seen.of([entry]))),
    ] {
      expect reply.contains("Those hours were credited from a shift")
    }

    taken = "Attendance has been taken for that shift."
    expect coop.garden.sign_up(coop.ann, 0) fails e and e.message == taken
    expect coop.garden.set_places(cora, coop.alder, 0) fails e and e.message == taken
    expect coop.garden.edit_plan(plan => { plan.note = "Thanks" }) fails e and e.message == taken
    expect coop.garden.cancel() fails e and e.message.contains("has credited hours")
    expect coop.ann.send(coop.garden.crediting([])) fails e and e.kind is :forbidden

    coop.garden.credit([])
    coop.garden.cancel()
    expect coop.garden.credit([(coop.alder, 6)]) fails e and e.message.contains("cancelled")
    expect approved(coop.school) == [8, 4, 0, 0]
  })
}

test "a correction that takes away hours which a gift rests on saves nothing" {
  play(() => {
    coop = Coop.attended()
    coop.school.give(coop.ann, 3)
    coop.school.ask(coop.bo)
    (dee, _) = invited("dee", :coordinator)
    stale = coop.garden.crediting([(coop.alder, 6)])
    others: List<(Text, HoursWorked)> = [(coop.birch, 3), (coop.cedar, 2.5), (coop.dogwood, 3)]
    expect coop.garden.credit(others + [(coop.alder, 4.75)]) fails e and e.message.contains("Alder")
    expect coop.garden.credit(others) fails e and e.message.contains("Alder")
    expect approved(coop.school) == [14, 4, 2.5, 3]

    coop.garden.credit(others + [(coop.alder, 5)])
    expect coop.school.standings()[..2].map(it => (it.approved, it.spare, it.covered, it.fee))
      == [(13, 0, 0, 0), (7, 0, 3, 0)]
    expect standing(coop.bo).fee == 90 and statement(coop.bo).is_share_hidden
    expect dee.send(stale) fails e and e.code == "changed_elsewhere"
  })
}

test "a gift rests on credited and logged hours alike, so either can go while the other covers it" {
  play(() => {
    coop = Coop()
    (school, past) = (coop.school, coop.post_on("2027-02-27"))
    past.credit([(coop.alder, 3)])
    undoing = Server.review.undo(Seen.of(school.work(coop.ann, 2)))
    school.give(coop.ann, 1)
    school.cora.send(undoing)
    expect (standing(coop.ann).approved, standing(coop.ann).waiting) == (11, 2)

    refusal =
      "The Alder family has given away hours that it would then need. Return its gift first."
    expect past.credit([(coop.alder, 2.75)]) fails e and e.message == refusal
    school.approve_queue()
    past.credit([(coop.alder, 1)])
    expect standing(coop.ann).approved == 11
    expect school.cora.send(undoing) fails e and e.message == refusal
  })
}

type Change = note | places_swapped | places_and_back

test "a save is refused if the shift or its sign-ups have changed, even if they were changed back" {
  change = each(Change.note, Change.places_swapped, Change.places_and_back)
  play(() => {
    coop = Coop.signed_up()
    wait_until("2027-03-06T12:00:00Z")
    stale = coop.garden.crediting([(coop.alder, 6)])
    if change is :note {
      coop.garden.edit_plan(plan => { plan.note = "Rain" })
    } else {
      coop.garden.sign_up(coop.bo, 0)
      coop.garden.sign_up(if change is :places_swapped { coop.cy } else { coop.bo }, 1)
    }

    expect coop.school.cora.send(stale) fails e and e.code == "changed_elsewhere"
  })
}

test "a list can't have a family twice, or one that isn't in the term" {
  play(() => {
    coop = Coop()
    earlier = coop.school.add_term(fall())
    shift = post_in(earlier, gardening("2026-12-05"))
    elm = earlier.cora.send(Server.families.add("Elm"))
    expect shift.credit([(coop.alder, 1), (coop.alder, 2)]) fails e
      and e.message == "A family can only be listed once."
    expect shift.credit([(coop.alder, 1), (each(elm, "nobody"), 2)]) fails e
      and e.message == "That family isn't in this term."
    expect approved(earlier) == [0, 0, 0, 0]
  })
}

test "a shift that's posted for a past day can credit a family with no account at once" {
  play(() => {
    coop = Coop()
    past = coop.post_on("2027-02-20")
    past.credit([(coop.dogwood, 3)])
    expect approved(coop.school) == [8, 4, 0, 3]
  })
}

test "credited hours name the coordinator who last set them" {
  play(() => {
    coop = Coop.attended()
    invited("dee", :coordinator).0.send(coop.garden.crediting([(coop.alder, 6), (coop.cedar, 3)]))
    for (parent, name) in [(coop.ann, "Coordinator"), (coop.cy, "dee")] {
      expect statement(parent).entries.filter(it => it.is_credited).map(it => it.decided_by)
        == [name]
    }
  })
}

test "of two coordinators who save at once, one is refused, and the other's list stands" {
  play(() => {
    coop = Coop.attended()
    requests = [
      coop.school.cora.new_call(coop.garden.crediting([(coop.alder, 1), (coop.birch, 1)])),
      invited("dee", :coordinator).0
        .new_call(coop.garden.crediting([(coop.birch, 2), (coop.cedar, 2)])),
    ]

    replies = race(requests)
    expect replies.count(reply => reply.status() == 200) == 1
    expected: List<Hours> = if replies[0].status() == 200 { [9, 5, 0, 0] } else { [8, 6, 2, 0] }
    expect approved(coop.school) == expected
  })
}

test "a save credits once, even if the server crashes or its disk fails" {
  play(() => {
    coop = Coop()
    past = coop.post_on("2027-02-20")
    same_call = coop.school.cora.with_header("idempotency-key", "attendance")
    saving = past.crediting([(coop.alder, 6), (coop.dogwood, 3)])
    _ = simulate(() => same_call.post_call(saving))
    same_call.send(saving)
    kill()
    start([])
    expect approved(coop.school) == [14, 4, 0, 3]
  })
}

// The replies to each query that Bo may call, and to a change of places that's refused.
fn sent_to_bo(coop: Coop) -> List<Text> {
  seen = SignUp {
    shift_id: coop.garden.id,
    family_id: coop.birch,
    slot: gardening("2027-03-07").slot,
    places: 0,
  }

  [
    coop.bo.post_call(Server.sign_ups.of_family(none, none)).body,
    coop.bo.post_call(Server.statements.of_family(none, none)).body,
    coop.bo.post_call(Server.terms.list()).body,
    coop.bo.post_call(Server.account.me()).body,
    coop.bo.post_call(Server.sign_ups.set(Seen.of(seen), 2)).body,
  ]
}

test "a parent is sent the same, byte for byte, whoever else signed up or was credited" {
  takes_part = each(false, true)
  play(() => {
    coop = Coop()
    (cora, (dee, _)) = (coop.school.cora, invited("dee", :coordinator))
    if takes_part { coop.garden.sign_up(coop.bo, 1) }
    coop.garden.sign_up(coop.cy, 1)
    before = sent_to_bo(coop)
    coop.garden.sign_up(coop.cy, 0)
    coop.garden.set_places(cora, coop.dogwood, 1)
    expect sent_to_bo(coop) == before

    wait_until("2027-03-06T18:00:00Z")
    own: List<(Text, HoursWorked)> = if takes_part { [(coop.birch, 3)] } else { [] }
    coop.garden.credit(own + [(coop.dogwood, 3)])
    after = sent_to_bo(coop)
    lists: List<List<(Text, HoursWorked)>> = [
      [(coop.dogwood, 1)],
      [],
      [(coop.cedar, 3)],
      [(coop.cedar, 3), (coop.dogwood, 3)],
    ]
    for others in lists {
      dee.send(coop.garden.crediting(others + own))
      expect sent_to_bo(coop) == after
    }
  })
}

// ## The list

fn open_list(shift: PostedShift, button: Str = "Take attendance") -> BrowserTab {
  tab = shift.cora.open_tab("/shifts/{shift.id}")
  tab.click(button)
  tab
}

// Each row, as in "[x] Alder 6".
fn list_on(tab: BrowserTab) -> List<Text> {
  tab.texts(css(".attendee label")).map(label => {
    name = label.cut(' ').0
    "[{if tab.is_checked(name) { "x" } else { " " }}] {label} {tab.value("Hours for {name}")}"
  })
}

fn add_to_list(tab: BrowserTab, name: Str) {
  tab.type("Add a family", name)
  tab.click("Add")
}

test "the list starts with who signed up, and a correction with what was saved" with test_tabs {
  play(() => {
    coop = Coop.signed_up()
    early = coop.school.cora.open_tab("/shifts/{coop.garden.id}")
    expect not early.is_visible("Take attendance")
    early.close()  // A scene takes any tab that's open for days to be stuck in a loop.
    wait_until("2027-03-06T18:00:00Z")
    tab = open_list(coop.garden)
    expect list_on(tab) == ["[x] Alder 6", "[x] Birch 3"]
    tab.click("Birch")
    for name in ["Cedar", "Dogwood"] { add_to_list(tab, name) }
    for typed in ["24.25", "0", "1.1"] {
      tab.type("Hours for Cedar", typed)
      tab.click("Save attendance")
      expect tab.is_visible("Enter up to 24 hours, to the quarter hour, such as 1.5.")
    }

    tab.type("Hours for Cedar", "2.5")
    tab.click("Save attendance")
    expect tab.texts(css(".attendance li"))
      == ["Alder 6 hours", "Cedar 2.5 hours", "Dogwood 3 hours"]
    expect tab.texts(css(".sign-ups li")) == ["Alder 2 places", "Birch 1 place"]
    expect not tab.is_visible("Cancel shift") and not tab.is_visible("Edit")

    tab.click("Correct attendance")
    expect list_on(tab) == ["[x] Alder 6", "[ ] Birch 3", "[x] Cedar 2.5", "[x] Dogwood 3"]
    for name in ["Alder", "Cedar", "Dogwood"] { tab.click(name) }
    tab.click("Save attendance")
    expect tab.is_visible("Nobody was credited.") and tab.is_visible("Cancel shift")
    expect approved(coop.school) == [8, 4, 0, 0]
  })
}

fn not_added(name: Str) -> Text {
  "{name} is chosen but not added. Press Add, or clear the choice."
}

test "a save is refused while a family is chosen but not added, and the list stays" with test_tabs {
  is_added = each(true, false)
  play(() => {
    coop = Coop()
    past = coop.post_on("2027-02-27")
    past.set_places(coop.school.cora, coop.birch, 1)
    tab = open_list(past)
    tab.type("Hours for Birch", "2.5")
    tab.type("Add a family", "Cedar")
    tab.click("Save attendance")
    expect approved(coop.school) == [8, 4, 0, 0] and past.sheet().shift.stage is :planned
    expect tab.is_visible(not_added("Cedar")) and list_on(tab) == ["[x] Birch 2.5"]

    if is_added { tab.click("Add") } else { tab.type("Add a family", "Add a family…") }
    expect not tab.is_visible(not_added("Cedar"))
    tab.click("Save attendance")
    expect approved(coop.school) == [8, 6.5, if is_added { 3 } else { 0 }, 0]
  })
}

type Who = alder | birch | cedar | dogwood
type Quarters = Int where 1 <= it <= 96
type ListMove = choose(Who?) | add | tick(Who) | set_hours(Who, Quarters) | save | press_enter
type ListMoves = List<ListMove> where it.size <= 12
data ModelRow { who: Who, hours: Hours = 3, is_ticked: Bool = true }

const names: [Str] = ["Alder", "Birch", "Cedar", "Dogwood"]

fn Who.label(self) -> Str { names[Int(self)] }

test "however the list is filled in, a save credits all that the dialog shows, or is refused" (
  moves: ListMoves,
) with test_tabs {
  set_time_limit(5m)
  play(() => {
    coop = Coop()
    past = coop.post_on("2027-02-27")
    past.set_places(coop.school.cora, coop.birch, 1)
    (tab, before) = (open_list(past), approved(coop.school))
    var listed: List<ModelRow> = [ModelRow { who: :birch }], chosen: Who? = none
    for move in moves + [:save] {
      match move {
        :choose(who) => if listed.size < names.size and not listed.any(row => row.who == who) {
          tab.type("Add a family", who?.label() else "Add a family…")
          chosen = who
        }
        :add => if chosen is some(who) {
          tab.click("Add")
          chosen = none
          listed.push(ModelRow { who })
        }
        :tick(who) => for edit row in listed {
          if row.who != who { continue }
          tab.click(who.label())
          row.is_ticked = not row.is_ticked
        }
        :set_hours(who, quarters) => for edit row in listed {
          if row.who != who or not row.is_ticked { continue }
          row.hours = Hours.units(quarters * 25)
          tab.type("Hours for {who.label()}", figure(row.hours))
        }
        :save | :press_enter => {
          if move is :save { tab.click("Save attendance") } else { tab.press_in("Birch", "enter") }
          who = chosen else {
            credits = Who.all.map(
              it => listed.filter(row => row.who == it and row.is_ticked).sum(row => row.hours)
            )
            expect approved(coop.school) == List.filled_by(4, i => before[i] + credits[i])
            return
          }

          expect approved(coop.school) == before and tab.is_visible(not_added(who.label()))
        }
      }

      expect list_on(tab) == listed.map(row => {
        "[{if row.is_ticked { "x" } else { " " }}] {row.who.label()} {figure(row.hours)}"
      })
    }
  })
}

test "credited hours say so on the family's page, and have no menu" with test_tabs {
  play(() => {
    coop = Coop.attended()
    tab = each(coop.ann, coop.school.cora).open_tab("/families/{coop.alder}")
    expect table_rows(tab)[0] == "Garden Mar 6 6 – Credited from a shift, by Coordinator"
    expect figures(tab) == ["10", "14", "0", "$0"] and tab.is_visible("0 hours signed up for.")
    expect not tab.is_visible("Actions for 6 hours on Mar 6") and tab.count(css(".places")) == 0
    expect tab.is_visible("No shifts are coming up.") and tab.is_visible("Attendance taken")
  })
}

test "a list that's out of date is refused however often it's saved, until it's started again"
    with test_tabs {
  play(() => {
    coop = Coop.attended()
    tab = open_list(coop.garden, "Correct attendance")
    invited("dee", :coordinator).0.send(coop.garden.crediting([(coop.alder, 5), (coop.birch, 3)]))
    wait(5s)
    for _ in 0..2 { tab.click("Save attendance") }
    expect tab.screen().contains("so nothing was saved") and approved(coop.school) == [13, 7, 0, 0]
    tab.click("Start again")
    expect list_on(tab) == ["[x] Alder 5", "[x] Birch 3"]
    tab.type("Hours for Birch", "2")
    tab.click("Save attendance")
    expect approved(coop.school) == [13, 6, 0, 0]
  })
}

fn garden_work(date: Str = "2027-03-06") -> Work { Work { ..work_of(3, date), job: :garden } }

test "a family that has logged that day and job is flagged and unticked, and can still be credited"
    with test_tabs {
  (work, verdict, row) = each(
    (garden_work(), entries.Verdict.waiting, "[ ] Birch Already logged 3"),
    (garden_work(), entries.Verdict.approved, "[ ] Birch Already logged 3"),
    (garden_work(), entries.Verdict.sent_back, "[x] Birch 3"),
    (garden_work("2027-03-05"), entries.Verdict.waiting, "[x] Birch 3"),
    (work_of(3, "2027-03-06"), entries.Verdict.waiting, "[x] Birch 3"),
  )

  play(() => {
    coop = Coop.signed_up()
    wait_until("2027-03-06T18:00:00Z")
    logged = coop.bo.send(Server.entries.log(coop.school.term_id, work))
    if verdict is :approved {
      coop.school.cora.send(Server.review.approve(Seen.of(logged)))
    }

    if verdict is :sent_back { coop.school.send_back(logged) }
    tab = open_list(coop.garden)
    expect list_on(tab) == ["[x] Alder 6", row]
    if not tab.is_checked("Birch") { tab.click("Birch") }
    tab.click("Save attendance")
    expect standing(coop.bo).approved == if verdict is :approved { 10 } else { 7 }
    tab.click("Correct attendance")
    expect list_on(tab) == ["[x] Alder 6", row.replace("[ ]", "[x]")]
  })
}

test "so is one that logged it in a closed term, and is added by hand" with test_tabs {
  play(() => {
    coop = Coop()
    earlier = coop.school.add_term(fall())
    logged = coop.cy.send(Server.entries.log(earlier.term_id, garden_work("2026-12-05")))
    earlier.cora.send(Server.review.approve(Seen.of(logged)))
    earlier.end_on("2026-11-30")
    earlier.close()
    school = earlier.add_term(rows.TermPlan {
      ..winter("2026-12-01"),
      last_day: test_school.day("2026-12-31"),
    })

    tab = open_list(post_in(school, gardening("2026-12-05")))
    for name in ["Cedar", "Dogwood"] { add_to_list(tab, name) }
    expect list_on(tab) == ["[ ] Cedar Already logged 3", "[x] Dogwood 3"]
  })
}

test "a family that another shift credited is flagged, and stays ticked" with test_tabs {
  play(() => {
    coop = Coop()
    (first, second) = (coop.post_on("2027-02-27"), coop.post_on("2027-02-27"))
    for shift in [first, second] { shift.set_places(coop.school.cora, coop.birch, 1) }
    first.credit([(coop.birch, 3), (coop.cedar, 3)])
    expect list_on(open_list(first, "Correct attendance")) == ["[x] Birch 3", "[x] Cedar 3"]

    tab = open_list(second)
    expect list_on(tab) == ["[x] Birch Already credited 3"]
    tab.click("Save attendance")
    expect approved(coop.school) == [8, 10, 3, 0]
    tab.click("Correct attendance")
    add_to_list(tab, "Cedar")
    expect list_on(tab) == ["[x] Birch Already credited 3", "[x] Cedar Already credited 3"]

    invited("dee", :coordinator).0.send(first.crediting([(coop.birch, 3), (coop.cedar, 2)]))
    expect statement(coop.bo).entries.filter(it => it.is_credited).map(it => it.decided_by)
      == ["Coordinator", "Coordinator"]
    expect statement(coop.cy).entries.map(it => it.decided_by) == ["dee"]
  })
}

test "that flag needs the same day and job, and goes when the credit does" with test_tabs {
  play(() => {
    coop = Coop()
    var snacks = gardening("2027-02-27")
    snacks.slot.job = :snacks
    post_in(coop.school, snacks).credit([(coop.alder, 3)])
    coop.post_on("2027-02-26").credit([(coop.birch, 3)])
    twin = coop.post_on("2027-02-27")
    twin.credit([(coop.cedar, 3), (coop.dogwood, 3)])
    _ = coop.cy.send(Server.entries.log(coop.school.term_id, garden_work("2027-02-27")))

    tab = open_list(coop.post_on("2027-02-27"))
    for name in ["Alder", "Birch", "Cedar", "Dogwood"] { add_to_list(tab, name) }
    expect list_on(tab) == [
      "[x] Alder 3",
      "[x] Birch 3",
      "[ ] Cedar Already logged Already credited 3",
      "[x] Dogwood Already credited 3",
    ]

    twin.credit([])
    wait(5s)
    expect list_on(tab)[2..] == ["[ ] Cedar Already logged 3", "[x] Dogwood 3"]
  })
}

test "the queue warns of hours that are logged after they were credited" {
  play(() => {
    coop = Coop.signed_up()
    wait_until("2027-03-06T18:00:00Z")
    coop.garden.credit([(coop.birch, 3)])
    for parent in [coop.bo, coop.cy] {
      _ = parent.send(Server.entries.log(coop.school.term_id, garden_work()))
    }

    expect coop.school.cora.send(Server.review.queue()).map(it => (it.family, it.may_be_duplicate))
      == [("Birch", true), ("Cedar", false)]
  })
}
