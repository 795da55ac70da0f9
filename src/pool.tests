// Plays random terms through the real server, two side by side, and compares each family's figures
// with a plain model of the brief. The model counts in quarter hours and cents, and shares no code
// with the app.
import calls { Edit, Seen }
import time
import server/scenarios { TestClient, kill, start, wait }
import ./entries { Verdict }
import ./gifts
import ./help
import ./ledger { Paid, Requirement }
import ./main { play }
import ./requirements
import ./review
import ./rows { Stay, TermPlan }
import ./statements { Standing }
import ./test_school { School, fall, statement }
import /share/units { Usd }

with scenarios

type Quarters = Int where 1 <= it <= 64
type Cents = Int where 0 <= it <= 100_000
type Who = Int where 0 <= it <= 3
type WhichTerm = Int where 0 <= it <= 1
type Length = Int where 40 <= it <= 120  // so that a term keeps its work day, and overlaps no other

// Fall begins on day 0, and Spring on day 125.
type SchoolDay = Int where -10 <= it <= 280

type Deed =
  | log(Quarters)
  | work(Quarters)
  | undo
  | approve_queue
  | send_back
  | give(Quarters)
  | return_gift(is_first: Bool)
  | ask
  | withdraw
  | owe(Quarters)
  | require_of_all(Quarters)
  | set_days(first: SchoolDay?, last: SchoolDay?)
  | last_for(Length)
  | charge(Cents)
  | close
  | reopen
  | pay(Cents)

type Step = (WhichTerm, Who, Deed)

// ## The model

data ModelEntry { quarters: Int, verdict: Verdict }

data ModelFamily {
  own_requirement: Int? = none,
  first_day: Int? = none,
  last_day: Int? = none,
  entries: List<ModelEntry> = [],
  gifts: List<Int> = [],
  paid: Int = 0,
}

data Model {
  first_day: Int,
  length: Int,
  required: Int,
  rate: Int,
  families: List<ModelFamily> = List.filled(4, ModelFamily {}),
  askers: List<Int> = [],
  is_closed: Bool = false,
  closed_with: List<Int> = [],  // each family's requirement
}

fn ModelFamily.total(self, verdict: Verdict) -> Int {
  @entries.sum(entry => if entry.verdict == verdict { entry.quarters } else { 0 })
}

fn Model.required_of(self, who: Int) -> Int {
  if @is_closed { return @closed_with[who] }
  @families[who].own_requirement else @from_dates(who)
}

fn Model.from_dates(self, who: Int) -> Int {
  family = @families[who]
  days = List.filled_by(@length, i => @first_day + i)
  own_days = days.count(day => (family.first_day else day) <= day <= (family.last_day else day))
  @required * own_days / @length
}

// This is negative if the family is short.
fn Model.ahead(self, who: Int) -> Int { @families[who].total(:approved) - @required_of(who) }

fn Model.pooled(self) -> Int { @families.sum(family => family.gifts.sum()) }

// Whether there's anything to do the deed to.
fn Model.can_try(self, who: Who, deed: Deed) -> Bool {
  match deed {
    :undo => @families[who].total(:approved) > 0
    :send_back => @families[who].total(:waiting) > 0
    :approve_queue => @families.any(family => family.total(:waiting) > 0)
    :return_gift(_) => not @families[who].gifts.is_empty()
    else => true
  }
}

// Returns none if the deed should be refused.
fn Model.after(self, who: Who, deed: Deed) -> Model? {
  if deed is not :reopen | :set_days(_, _) and @is_closed != (deed is :pay(_)) { return none }
  var next = copy self
  match deed {
    :log(quarters) => next.families[who].entries.push(ModelEntry { quarters, verdict: :waiting })
    :work(quarters) => next.families[who].entries.push(ModelEntry { quarters, verdict: :approved })
    :undo => next.families[who].move_last(:approved, :waiting)
    :send_back => next.families[who].move_last(:waiting, :sent_back)
    :approve_queue => for edit family in next.families {
      while family.total(:waiting) > 0 { family.move_last(:waiting, :approved) }
    }
    :give(quarters) => next.families[who].gifts.push(quarters)
    :return_gift(true) => _ = next.families[who].gifts.remove(0)
    :return_gift(false) => _ = next.families[who].gifts.pop()
    :ask if @ahead(who) >= 0 or @askers.has(who) => return none
    :ask => next.askers.push(who)
    :withdraw => next.askers.retain(asker => asker != who)
    :owe(quarters) if quarters == @from_dates(who) => next.families[who].own_requirement = none
    :owe(quarters) => next.families[who].own_requirement = quarters
    :require_of_all(quarters) => next.required = quarters
    :set_days(some(first), some(last)) if last < first => return none
    :set_days(first, last) => {
      next.families[who].first_day = first
      next.families[who].last_day = last
    }
    :last_for(length) => next.length = length
    :charge(cents) => next.rate = cents
    :close if @families.any(family => family.total(:waiting) > 0) => return none
    :close => {
      next.closed_with = List.filled_by(4, other => @required_of(other))
      next.is_closed = true
    }
    :reopen => {
      for other in 0..4 {
        if @required_of(other) != @from_dates(other) {
          next.families[other].own_requirement = @required_of(other)
        }
      }

      next.is_closed = false
    }
    :pay(cents) => next.families[who].paid = cents
  }

  for giver, family in next.families {
    if family.gifts.sum() > max(0, next.ahead(giver)) { return none }
  }

  next
}

// A family's days are the same in both terms, and either can refuse them.
fn models_after(models: [Model], step: Step) -> List<Model>? {
  (term, who, deed) = step
  var next = models.list()
  for i, model in models {
    if i == term or deed is :set_days(_, _) { next[i] = try model.after(who, deed) }
  }

  next
}

fn ModelFamily.move_last(edit self, was: Verdict, now: Verdict) {
  position = @entries.find_last_where(entry => entry.verdict == was) else panic("can_try said so")
  @entries[position].verdict = now
}

fn Model.remaining(self) -> List<Int> {
  var gaps = List.filled_by(4, who => max(0, -@ahead(who))), left = @pooled()
  while left > 0 and @askers.any(asker => gaps[asker] > 0) {
    neediest = @askers.sorted_by(asker => -gaps[asker])[0]
    quarters = min(4, min(left, gaps[neediest]))
    gaps[neediest] -= quarters
    left -= quarters
  }

  gaps
}

// This is what a coordinator sees.
fn Model.standing(self, who: Int) -> Standing { @standing_with(who, @remaining()[who]) }

fn Model.standing_for_parents(self, who: Int) -> Standing {
  if @is_closed { @standing(who) } else { @standing_with(who, max(0, -@ahead(who))) }
}

fn Model.standing_with(self, who: Int, remaining: Int) -> Standing {
  family = @families[who]
  Standing {
    required: in_hours(@required_of(who)),
    approved: in_hours(family.total(:approved)),
    waiting: in_hours(family.total(:waiting)),
    given: in_hours(family.gifts.sum()),
    spare: in_hours(max(0, @ahead(who)) - family.gifts.sum()),
    covered: in_hours(max(0, -@ahead(who)) - remaining),
    remaining: in_hours(remaining),
    fee: Usd.units(remaining * @rate / 4),
    paid: Usd.units(family.paid),
  }
}

fn in_hours(quarters: Int) -> Hours { Hours.units(quarters * 25) }

// ## The server

fn date_of(day: Int) -> time.Date { fall().first_day.plus_days(day) else panic("that's near") }

fn perform(school: School, parent: TestClient, family_id: Str, deed: Deed) {
  (cora, term_id) = (school.cora, school.term_id)
  shown = statement(parent, term_id)
  match deed {
    :log(quarters) => _ = school.log(parent, in_hours(quarters))
    :work(quarters) => _ = school.work(parent, in_hours(quarters))
    :undo => {
      latest =
        shown.entries.last_where(entry => entry.verdict is :approved) else panic("none shown")
      cora.send(Server.review.undo(Seen.of(latest)))
    }
    :send_back => {
      latest = shown.entries.last_where(entry => entry.verdict is :waiting) else panic("none shown")
      school.send_back(latest)
    }
    :approve_queue => {
      queue = cora.send(Server.review.queue()).filter(queued => queued.term_id == term_id)
      cora.send(Server.review.approve_all(Seen.of(queue.map(queued => queued.entry))))
    }
    :give(quarters) => school.give(parent, in_hours(quarters))
    :return_gift(is_first) => {
      gift = shown.gifts[if is_first { 0 } else { shown.gifts.size - 1 }]
      cora.send(Server.gifts.give_back(term_id, family_id, gift.id))
    }
    :ask => school.ask(parent)
    :withdraw => parent.send(Server.help.withdraw(term_id))
    :owe(quarters) => {
      change = Edit<Requirement>.of(shown.standing.required, in_hours(quarters))
      _ = cora.send(Server.requirements.set(term_id, family_id, change))
    }
    :require_of_all(quarters) => school.edit_plan(plan => { plan.required = in_hours(quarters) })
    :set_days(first, last) => {
      stay = Stay {
        first_day: first.map(day => date_of(day)),
        last_day: last.map(day => date_of(day)),
      }

      _ = cora.send(school.dating(family_id, stay))
    }
    :last_for(length) => school.edit_plan(plan => {
      plan.last_day = plan.first_day.plus_days(length - 1) else panic("that's near")
    })
    :charge(cents) => school.edit_plan(plan => { plan.rate = Usd.units(cents) })
    :close => school.close()
    :reopen => school.reopen()
    :pay(cents) => school.record_payment(family_id, Usd.units(cents), was: shown.standing.paid)
  }
}

// ## Comparing them

// Returns the deeds that were refused.
fn compare(steps: [Step]) -> List<Deed> {
  school = School()
  homes = [
    school.family("Alder", "ann"), school.family("Birch", "bo"), school.family("Cedar", "cy"),
    school.family("Dogwood", "di"),
  ]

  schools = [copy school, school.add_term(TermPlan { ..fall(), required: 4, rate: 12.35 })]
  var models: List<Model> = [
    Model { first_day: 125, length: 145, required: 40, rate: 3000 },
    Model { first_day: 0, length: 109, required: 16, rate: 1235 },
  ]

  var refused = List<Deed>()
  for (term, who, deed) in steps {
    (parent, family_id) = homes[who]
    if not models[term].can_try(who, deed) { continue }
    if models_after(models, (term, who, deed)) is some(next) {
      perform(schools[term], parent, family_id, deed)
      models = next
    } else {
      expect perform(schools[term], parent, family_id, deed) fails e and e.kind is :invalid
      refused.push(deed)
    }

    expect schools[term].overview().families.map(line => line.standing)
      == List.filled_by(4, other => models[term].standing(other))
    wait(1s)
  }

  kill()
  start([])
  for who, (parent, _) in homes { compare_pages(schools, models, who, parent) }
  refused
}

fn compare_pages(schools: [School], models: [Model], who: Int, parent: TestClient) {
  var dues = List<(Text, Usd)>()
  for term, model in models {
    (shown, expected) = (statement(parent, schools[term].term_id), model.standing_for_parents(who))
    expect shown.standing == expected and shown.pool_total == in_hours(model.pooled())
    expect shown.is_share_hidden == not model.is_closed
    expect shown.is_reduced_by_dates
      == (model.families[who].own_requirement is none and model.required_of(who) < model.required)
    expect shown.gifts.map(gift => gift.hours) == model.families[who].gifts.map(in_hours)
    expect (shown.request is not none) == model.askers.has(who)
    if model.is_closed and expected.fee != expected.paid {
      dues.push((schools[term].term_id, expected.fee - expected.paid))
    }
  }

  page = parent.send(Server.statements.of_family(none, none)) else panic("they have a family")
  expect page.balances.map(balance => (balance.term_id, balance.due)) == dues
}

// Each term starts with two families sharing a pool, which random deeds would seldom reach.
const opening: List<Step> = [
  (0, 0, :work(64)), (0, 0, :give(21)), (0, 2, :ask), (0, 1, :ask),
  (1, 1, :work(40)), (1, 1, :give(5)), (1, 1, :give(6)), (1, 0, :ask), (1, 2, :ask),
]

test "each family's remaining hours and fee agree with a plain model" (steps: List<Step>) {
  set_time_limit(5m)
  play(() => { _ = compare(opening + steps) })
}

// Random deeds seldom line up to make such a story.
test "they agree through a term that's changed, closed, paid for, reopened and closed again" {
  story: List<Step> = [
    (1, 3, :owe(8)), (1, 0, :require_of_all(30)), (1, 1, :return_gift(true)),
    (1, 0, :require_of_all(30)), (1, 0, :charge(1999)), (1, 2, :log(3)), (1, 2, :log(5)),
    (1, 3, :log(1)), (0, 3, :log(7)), (1, 0, :close), (1, 2, :send_back), (1, 0, :approve_queue),
    (1, 0, :pay(100)), (1, 0, :close), (1, 0, :pay(12_993)), (1, 0, :charge(1)),
    (1, 1, :return_gift(false)), (0, 1, :work(2)), (0, 2, :withdraw), (1, 0, :reopen),
    (1, 2, :withdraw), (1, 3, :undo), (1, 3, :send_back), (1, 3, :owe(30)),
    (1, 0, :require_of_all(20)), (1, 0, :close),
  ]

  play(() => {
    expect compare(opening + story)
      == [:require_of_all(30), :close, :pay(100), :charge(1), :return_gift(false)]
  })
}

test "they agree as families' days change around gifts, typed figures and closing" {
  story: List<Step> = [
    (0, 0, :set_days(181, none)), (0, 0, :give(15)), (1, 0, :set_days(none, none)),
    (0, 2, :set_days(30, 200)), (0, 3, :set_days(60, 59)), (0, 3, :set_days(none, 60)),
    (1, 3, :owe(16)), (1, 2, :owe(11)), (1, 0, :last_for(80)), (0, 0, :last_for(100)),
    (0, 0, :close), (1, 0, :set_days(none, none)), (0, 2, :set_days(50, 150)), (0, 0, :reopen),
    (0, 0, :set_days(170, none)), (0, 0, :reopen), (1, 0, :close), (0, 2, :set_days(none, none)),
  ]

  play(() => {
    expect compare(opening + story) == [:set_days(none, none), :set_days(60, 59)]
  })
}

type Days = (Who, SchoolDay?, SchoolDay?)

// Random deeds seldom change a family's days between closing a term and reopening it.
test "reopening and closing again changes no figure, whatever the days were and have become" (
  while_open: List<Days>,
  while_closed: List<Days>,
) {
  set_time_limit(5m)
  play(() => {
    closing: List<Step> = [(0, 0, :close), (1, 0, :close)]
    reopening: List<Step> = [(0, 0, :reopen), (1, 0, :reopen)]
    steps = opening + dating(while_open) + closing + dating(while_closed) + reopening + closing
    expect compare(steps).all(refused => refused is :set_days(_, _))
  })
}

fn dating(changes: [Days]) -> List<Step> {
  changes.map(((who, first, last)) => (0, who, :set_days(first, last)))
}

// The scenes ask a second apart, so they never meet the last of these.
test "a tie goes to the first to ask, or if they asked at the same moment, to the older family" {
  (birch_asked, shares) = each((1ms, [0, 1]), (3ms, [1, 0]), (2ms, [1, 0]))
  gift = ledger.Gift { id: "gift", hours: 1, given_by: "cy", given_at: Moment.epoch() }
  whole = Pool([
    ("alder", asking_after(2ms)),
    ("birch", asking_after(birch_asked)),
    ("cedar", Ledger { required: 0, approved: 1, gifts: [gift] }),
  ])

  expect [whole.share_of("alder"), whole.share_of("birch")] == shares.map(hours => Hours(hours))
}

fn asking_after(delay: Duration) -> Ledger {
  Ledger { required: 10, request: Request { asked_at: Moment.epoch() + delay, note: "" } }
}
