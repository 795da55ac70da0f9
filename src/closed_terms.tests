// Shares and fees aren't saved, so new code works them out again for terms that are already closed.
// These tests save a closed term's rows as the first release did, and hold the queries to the
// figures that it gave.
//
// Families have been billed by those figures, so if a change fails here, don't edit the answers.
// Give Term a field that says which sums it goes by, with a default that means these.
import server/backend
import ./access
import ./ledger { Gift, Ledger, Request }
import ./overview
import ./rows { Family, Term, TermPlan }
import ./state { State }
import ./statements
import ./test_school { spring }
import /share/units { Hours, Usd }

type Quarters = Int where 0 <= it <= 2000
type Cents = Int where 0 <= it <= 100_000
type Minute = Int where 0 <= it <= 2  // There are few, so that requests often tie.

// The family gave as much of `offered` as it could spare.
data Past {
  required: Quarters,
  approved: Quarters,
  offered: Quarters = 0,
  asked_at: Minute? = none,
}

fn Past.given(self) -> Int { min(@offered, max(0, @approved - @required)) }

fn closed_term(families: [Past], rate: Cents) -> State {
  var db = State {}
  db.terms.put("spring", Term {
    plan: TermPlan { ..spring(), rate: Usd.units(rate) },
    is_closed: true,
  })

  for i, family in families {
    id = i.zero_pad(4)
    var row = Ledger { required: in_hours(family.required), approved: in_hours(family.approved) }
    if family.given() > 0 {
      row.gifts.push(Gift {
        id,
        hours: in_hours(family.given()),
        given_by: id,
        given_at: Moment.epoch(),
      })
    }

    row.request =
      family.asked_at.map(minute => Request { asked_at: Moment.epoch() + 1m * minute, note: "" })
    db.names.put(id, "Parent")
    db.homes.put(id, id)
    db.families.put(id, Family { name: "Family" })
    db.put_ledger("spring", id, row)
  }

  db
}

fn in_hours(quarters: Int) -> Hours { Hours.units(quarters * 25) }

// Each family's remaining quarter hours and its fee in cents, on which its page, its reminder and
// the coordinator's overview have to agree.
fn shown_today(families: [Past], rate: Cents) -> List<(Int, Int)> {
  db = closed_term(families, rate)
  var figures = List<(Int, Int)>()
  for line in overview.overview_of(db, access.a_coordinator(), "spring").families {
    page = statements.of_family(backend.fake_user(line.id), Moment.epoch(), db, none, "spring")
      else panic("they have a family")
    expect page.statement?.standing == line.standing
    expect page.balances.sum(balance => balance.due) == line.standing.fee
    expect line.standing.remaining.units % 25 == 0
    figures.push((line.standing.remaining.units / 25, line.standing.fee.units))
  }

  figures
}

// This is kept apart from the model in pool.tests, which should follow the rules when they change.
fn shown_by_first_release(families: [Past], rate: Cents) -> List<(Int, Int)> {
  var gaps = families.map(family => max(0, family.required - family.approved))
  var left = families.sum(family => family.given())
  askers = List.filled_by(families.size, i => i).filter(i => families[i].asked_at is not none)
  loop {
    next = copy askers.min_by(i => (-gaps[i], families[i].asked_at else 0, i)) else break
    quarters = min(4, min(left, gaps[next]))
    if quarters == 0 { break }
    gaps[next] -= quarters
    left -= quarters
  }

  gaps.map(gap => (gap, gap * rate / 4))
}

// The pool has 5.25 hours. The third family takes two to draw level, and then the last, which asked
// first, leads the ties. Each fee that has a fraction of a cent would be a cent more if rounded.
test "a term that's already closed keeps the figures that were worked out for it by hand" {
  families = [
    Past { required: 40, approved: 64, offered: 21 },
    Past { required: 40, approved: 25, asked_at: 1 },
    Past { required: 40, approved: 17, asked_at: 1 },
    Past { required: 40, approved: 1 },
    Past { required: 20, approved: 5, asked_at: 0 },
  ]

  billed = [(0, 0), (11, 5505), (11, 5505), (39, 19_519), (10, 5005)]
  expect shown_today(families, 2002) == billed
  expect shown_by_first_release(families, 2002) == billed
}

test "any term that's already closed keeps its figures" (
  others: List<Past>,
  pool: Quarters,
  rate: Cents,
) {
  families = [Past { required: 0, approved: pool, offered: pool }] + others
  expect shown_today(families, rate) == shown_by_first_release(families, rate)
}
