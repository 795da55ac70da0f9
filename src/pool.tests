// Plays random terms through the real server, and compares each family's figures with a plain model
// of the brief. The model counts in quarter hours, and shares no code with the app.
import calls { Edit, Seen }
import server/scenarios { TestClient, wait }
import ./entries { Verdict }
import ./help
import ./ledger { Requirement }
import ./main { play }
import ./requirements
import ./review
import ./test_school { School, standing, statement }

with scenarios

type Quarters = Int where 1 <= it <= 64
type Who = Int where 0 <= it <= 3
type Deed = log(Quarters) | work(Quarters) | undo | give(Quarters) | ask | withdraw | owe(Quarters)

data ModelFamily { required: Int = 40, approved: List<Int> = [], given: Int = 0 }
data Model { families: List<ModelFamily>, askers: List<Int> = [] }

fn ModelFamily.gap(self) -> Int { max(0, @required - @approved.sum()) }

// Returns false if the deed should be refused.
fn Model.apply(edit self, who: Who, deed: Deed) -> Bool {
  var family = copy @families[who]
  match deed {
    :log(_) => {}
    :work(quarters) => family.approved.push(quarters)
    :undo => _ = family.approved.pop()
    :give(quarters) => family.given += quarters
    :owe(quarters) => family.required = quarters
    :ask if family.gap() == 0 or @askers.has(who) => return false
    :ask => @askers.push(who)
    :withdraw => @askers.retain(asker => asker != who)
  }

  if family.given > max(0, family.approved.sum() - family.required) { return false }
  @families[who] = family
  true
}

fn Model.remaining(self) -> List<Int> {
  var gaps = @families.map(family => family.gap()), left = @families.sum(family => family.given)
  while left > 0 and @askers.any(asker => gaps[asker] > 0) {
    neediest = @askers.sorted_by(asker => -gaps[asker])[0]
    quarters = min(4, min(left, gaps[neediest]))
    gaps[neediest] -= quarters
    left -= quarters
  }

  gaps
}

fn in_hours(quarters: Int) -> Hours { Hours.units(quarters * 25) }

fn perform(school: School, parent: TestClient, family_id: Str, deed: Deed) {
  match deed {
    :log(quarters) => _ = school.log(parent, in_hours(quarters))
    :work(quarters) => _ = school.work(parent, in_hours(quarters))
    :give(quarters) => school.give(parent, in_hours(quarters))
    :ask => school.ask(parent)
    :withdraw => parent.send(Server.help.withdraw(school.term_id))
    :undo => {
      logged = statement(parent).entries
      latest = logged.last_where(entry => entry.verdict == Verdict.approved) else return
      school.cora.send(Server.review.undo(Seen.of(latest)))
    }
    :owe(quarters) => {
      change = Edit<Requirement>.of(standing(parent).required, in_hours(quarters))
      _ = school.cora.send(Server.requirements.set(school.term_id, family_id, change))
    }
  }
}

// Every term starts with two families sharing a pool, which random deeds would seldom reach.
const opening: List<(Who, Deed)> = [(0, :work(64)), (0, :give(21)), (2, :ask), (1, :ask)]

test "each family's remaining hours and fee agree with a plain model" (deeds: List<(Who, Deed)>) {
  set_time_limit(2m)
  play(() => {
    school = School()
    homes = [
      school.family("Alder", "ann"), school.family("Birch", "bo"), school.family("Cedar", "cy"),
      school.family("Dogwood", "di"),
    ]
    var model = Model { families: List.filled(4, ModelFamily {}) }
    for (who, deed) in opening + deeds {
      (parent, family_id) = homes[who]
      if model.apply(who, deed) {
        perform(school, parent, family_id, deed)
      } else {
        expect perform(school, parent, family_id, deed) fails e and e.kind is :invalid
      }

      wait(1s)
    }

    for who, quarters in model.remaining() {
      shown = standing(homes[who].0)
      expect shown.remaining == in_hours(quarters) and shown.fee.units == quarters * 750
    }
  })
}

// The scenes ask a second apart, so they never meet the last of these.
test "a tie goes to the first to ask, or if they asked at the same moment, to the older family" {
  (birch_asked, shares) = each((1ms, [0, 1]), (3ms, [1, 0]), (2ms, [1, 0]))
  gift = ledger.Gift { id: "gift", hours: 1, given_by: "cy", given_at: Moment.epoch() }
  whole = Pool([
    ("alder", asking_after(2ms)),
    ("birch", asking_after(birch_asked)),
    ("cedar", Ledger { required: 0, approved: 1, gifts: [gift] }),
  ])

  expect [whole.share_of("alder"), whole.share_of("birch")] == shares.map(hours => Hours(hours))
}

fn asking_after(delay: Duration) -> Ledger {
  Ledger { required: 10, request: Request { asked_at: Moment.epoch() + delay, note: "" } }
}
