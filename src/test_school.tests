// A small school for the scenes to play in. A scene starts on March 1, 2027.
import calls { Edit, ExportCall, Seen }
import tasks
import test_tabs { BrowserTab, css }
import time
import server/scenarios { Call, Reply, TestClient, wait }
import ./account { signed_in }
import ./closing
import ./entries { ShownEntry }
import ./families { FamilyDetails }
import ./gifts
import ./help
import ./ledger { HoursGiven, Paid, Requirement }
import ./overview { TermOverview }
import ./payments
import ./people { invited }
import ./requirements
import ./review
import ./rows { HoursWorked, Reason, Stay, TermPlan, Title, Work }
import ./statements { Standing, Statement }
import ./terms

// Cora is the coordinator. `log` and `work` are for `work_day`.
pub data School { cora: TestClient, term_id: Text, work_day: Text }

pub fn day(text: Str) -> time.Date { time.Date.parse(text) else panic("that isn't a date") }

pub fn wait_until(moment: Str) {
  wait((time.parse(moment) else panic("that isn't a moment")) - Clock.now())
}

pub fn spring() -> TermPlan {
  TermPlan {
    name: "Spring",
    first_day: day("2027-01-04"),
    last_day: day("2027-05-28"),
    required: 10,
    rate: 30,
  }
}

pub fn fall() -> TermPlan {
  TermPlan { ..spring(), name: "Fall", first_day: day("2026-09-01"), last_day: day("2026-12-18") }
}

pub fn summer() -> TermPlan {
  TermPlan { ..spring(), name: "Summer", first_day: day("2027-06-07"), last_day: day("2027-08-06") }
}

// This follows `fall`, and clashes with `spring`.
pub fn winter(first_day: Str = "2026-12-19") -> TermPlan {
  TermPlan { ..spring(), name: "Winter", first_day: day(first_day), last_day: day("2027-03-12") }
}

pub fn School.new() -> School {
  School { ..School.starting_with(spring()), work_day: "2027-02-10" }
}

pub fn School.starting_with(plan: TermPlan) -> School {
  cora = signed_in("admin")
  School { term_id: cora.send(Server.terms.add(plan)), cora, work_day: "{plan.first_day}" }
}

// Returns the same school, working in a new term.
pub fn School.add_term(self, plan: TermPlan) -> School {
  School { cora: @cora, term_id: @cora.send(Server.terms.add(plan)), work_day: "{plan.first_day}" }
}

// Adds a family, and returns its first parent and its id.
pub fn School.family(self, name: Title, parent: Str) -> (TestClient, Text) {
  id = @cora.send(Server.families.add(name))
  (invited(parent, family_id: id).0, id)
}

// The same for a term that has ended, which a new family isn't put in by itself.
pub fn School.late_family(self, name: Title, parent: Str) -> (TestClient, Text) {
  (client, id) = @family(name, parent)
  @cora.send(Server.requirements.add_to_term(@term_id, id))
  (client, id)
}

// A blank day is left open.
pub fn stay_of(first: Str = "", last: Str = "") -> Stay {
  Stay {
    first_day: if first.is_empty() { none } else { day(first) },
    last_day: if last.is_empty() { none } else { day(last) },
  }
}

pub fn School.details_of(self, family_id: Str) -> FamilyDetails {
  listed = @cora.send(Server.families.list())
  listed.first_where(family => family.id == family_id)?.details else panic("there's no such family")
}

pub fn School.dating(self, family_id: Str, stay: Stay) -> ExportCall<FamilyDetails> {
  was = @details_of(family_id)
  Server.families.update(family_id, Edit.of(was, FamilyDetails { ..was, stay }))
}

// This sets both days, so one that's left out is cleared.
pub fn School.set_days(self, family_id: Str, first: Str = "", last: Str = "") {
  _ = @cora.send(@dating(family_id, stay_of(first, last)))
}

pub fn work_of(hours: HoursWorked, date: Str = "2027-02-10") -> Work {
  Work { day: day(date), hours, note: "" }
}

pub fn School.log(self, parent: TestClient, hours: HoursWorked) -> ShownEntry {
  parent.send(Server.entries.log(@term_id, work_of(hours, @work_day)))
}

// Logs hours, and has them approved.
pub fn School.work(self, parent: TestClient, hours: HoursWorked) -> ShownEntry {
  entry = @log(parent, hours)
  @cora.send(Server.review.approve(Seen.of(entry)))
  ShownEntry { ..entry, verdict: :approved, decided_by: "Coordinator" }
}

pub fn School.send_back(self, entry: ShownEntry, reason: Reason = "No") {
  @cora.send(Server.review.send_back(Seen.of(entry), reason))
}

// This approves what's waiting in every term.
pub fn School.approve_queue(self) {
  queue = @cora.send(Server.review.queue())
  @cora.send(Server.review.approve_all(Seen.of(queue.map(queued => queued.entry))))
}

pub fn School.give(self, parent: TestClient, hours: HoursGiven) {
  parent.send(Server.gifts.give(@term_id, hours))
}

pub fn School.ask(self, parent: TestClient) { parent.send(Server.help.ask(@term_id, "")) }

pub fn School.require_of_all(self, required: Requirement) {
  _ = @cora.send(Server.terms.update(@term_id, Edit.of(spring(), TermPlan {
    ..spring(),
    required,
  })))
}

pub fn School.require_of(self, family_id: Str, required: Requirement) {
  line = @overview().families.first_where(it => it.id == family_id) else panic("not in the term")
  change = Edit.of(line.standing.required, required)
  _ = @cora.send(Server.requirements.set(@term_id, family_id, change))
}

pub fn School.edit_plan(self, make_edit: fn(edit TermPlan)) {
  was = @overview().term.plan
  var plan = copy was
  make_edit(edit plan)
  _ = @cora.send(Server.terms.update(@term_id, Edit.of(was, plan)))
}

pub fn School.begin_on(self, date: Str) {
  @edit_plan(plan => { plan.first_day = day(date) })
}

pub fn School.end_on(self, date: Str) {
  @edit_plan(plan => { plan.last_day = day(date) })
}

pub fn School.overview(self) -> TermOverview {
  @cora.send(Server.overview.of_term(@term_id)) else panic("there's a term")
}

pub fn School.close(self) { @cora.send(Server.closing.close(Seen.of(@overview()))) }

pub fn School.reopen(self) { @cora.send(Server.closing.reopen(Seen.of(@overview()))) }

// `total` replaces `was` as all that the family has paid.
pub fn School.paying(self, family_id: Str, total: Paid, was: Paid = 0) -> ExportCall<Paid> {
  Server.payments.record(@term_id, family_id, Edit.of(was, total))
}

pub fn School.record_payment(self, family_id: Str, total: Paid, was: Paid = 0) {
  _ = @cora.send(@paying(family_id, total, was))
}

// Each family's standing as the coordinator sees it, in the order of their names.
pub fn School.standings(self) -> List<Standing> { @overview().families.map(line => line.standing) }

pub fn School.required(self) -> List<Requirement> { @standings().map(it => it.required) }

pub fn School.overview_rows(self) -> List<Text> {
  table_rows(@cora.open_tab("/families?term={@term_id}"))
}

// Adds four families, and returns their parents. The Alders give 5 of their 6 spare hours. The
// Birches and the Cedars ask, and are 3.5 and 6 short. The Dogwoods do nothing.
pub fn School.fill(self) -> (TestClient, TestClient, TestClient, TestClient) {
  ((ann, _), (bo, _)) = (@family("Alder", "ann"), @family("Birch", "bo"))
  ((cy, _), (di, _)) = (@family("Cedar", "cy"), @family("Dogwood", "di"))
  _ = (@work(ann, 16), @work(bo, 6.5), @work(cy, 4))
  @give(ann, 5)
  @ask(bo)
  @ask(cy)
  (ann, bo, cy, di)
}

pub fn statement(parent: TestClient, term_id: Text? = none) -> Statement {
  parent.send(Server.statements.of_family(none, term_id))?.statement else panic("not in the term")
}

pub fn standing(parent: TestClient) -> Standing { statement(parent).standing }

// The large numbers on a screen, in order.
pub fn figures(tab: BrowserTab) -> List<Text> { tab.texts(css(".stats .figure")) }

pub fn table_rows(tab: BrowserTab) -> List<Text> { tab.texts(css("tbody tr")) }

pub fn notices(tab: BrowserTab) -> List<Text> { tab.texts(css(".alert")) }

// Sends the requests at once, with no faults, and returns their replies in the same order.
pub fn race(requests: [Call]) -> List<Reply> {
  simulate(only: [], () => tasks.map_index(requests.size, i => requests[i].send()))
}
