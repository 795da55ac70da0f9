// What a family sees of its own term, and what a coordinator sees of any family's.
import fields
import server/backend { Now, User }
import /share/units { Hours, Usd }
import ./access { Viewer }
import ./entries { ShownEntry }
import ./families
import ./gifts { ShownGift }
import ./ledger { Ledger, Paid, Rate, Request, Requirement, fee_for }
import ./roles
import ./rows { Entry, Stay }
import ./state { State }
import ./terms { ListedTerm }

// Where a family stands in a term. `remaining` is what the fee is charged on.
pub data Standing {
  required: Requirement,
  approved: Hours,
  waiting: Hours,
  given: Hours,
  spare: Hours,
  covered: Hours,
  remaining: Hours,
  fee: Usd,
  paid: Paid,
}

pub Standing is fields.Fields

// While the share is hidden, `standing` is the family's before any help from the pool.
pub data Statement {
  standing: Standing,
  is_share_hidden: Bool,
  is_reduced_by_dates: Bool,
  entries: List<ShownEntry>,
  gifts: List<ShownGift>,
  request: Request?,
  pool_total: Hours,
}

// What a family still owes for a closed term. It's negative if they've paid too much.
pub data Balance { key term_id: Text, term_name: Text, due: Usd }

// The hours that a family has had sent back in an open term.
pub data SentBack { key term_id: Text, term_name: Text, hours: Hours }

// How many of a term's days fall within a family's own, and the requirement that those give.
pub data PartOfTerm { days: Int, term_days: Int, required: Requirement }

// `term` is none if the school has no terms, and `statement` if the family isn't in that one. A
// closed term has no `part`, since its figures may come from dates that have since been changed.
pub data FamilyTerm {
  family_id: Text,
  name: Text,
  parents: List<Text>,
  is_own: Bool,
  may_manage: Bool,
  term: ListedTerm?,
  statement: Statement?,
  part: PartOfTerm?,
  balances: List<Balance>,
  sent_back: List<SentBack>,  // in other terms
}

// With no ids, this is the user's own family in the current term. It's none if they have no family.
export query of_family(
  user: User,
  now: Now,
  db: State,
  family_id: Text?,
  term_id: Text?,
) -> FamilyTerm? {
  // A parent is only ever shown their own family.
  claim if succeeds and result is some(page) {
    roles.is_coordinator(user.role) or db.homes.row(user.id) == page.family_id
  }

  // It's for the family and the term that were asked for.
  claim if succeeds and result is some(page) {
    (family_id is none or family_id == page.family_id)
      and (term_id is none or term_id == page.term?.id)
  }

  // Its figures follow from what's saved for that family and that term.
  claim if succeeds and result is some(page) and page.statement is some(statement) {
    page.term is some(listed)
      and statement.is_share_hidden == not (listed.is_closed or roles.is_coordinator(user.role))
      and (if statement.is_share_hidden {
        statement.standing.follows_from(
          db.ledger_at(listed.id, page.family_id),
          listed.plan.rate,
          0,
        )
      } else {
        statement.standing.is_true_of(db, listed.id, page.family_id)
      })
      and statement.pool_total.units == access.given_in(db, listed.id)
  }

  // A parent who asks for a term that their family is in isn't refused.
  claim if family_id is none and term_id is some(chosen) and db.homes.row(user.id) is some(home) {
    if db.terms.row(chosen) is not none
        and db.families.row(home) is not none
        and db.ledgers.row((chosen, home))?.owner == home {
      succeeds and result?.statement is not none
    }
  }

  viewer = access.viewer(db, user)
  id = family_id else try viewer.family_id
  family = access.family_of(db, viewer, id)
  term = terms.chosen_or_current(db, term_id, now)
  FamilyTerm {
    family_id: id,
    name: family.name,
    parents: families.parents_of(db, id),
    is_own: viewer.is_parent_in(id),
    may_manage: viewer.is_coordinator,
    statement: if term is some(shown) { statement_for(db, viewer, shown, id) } else { none },
    part: if term is some(shown) { part_of(shown, family.stay) } else { none },
    term,
    balances: balances_of(db, viewer, id).filter(balance => balance.due != 0),
    sent_back: sent_back_to(db, viewer, id).filter(it => it.hours > 0 and it.term_id != term?.id),
  }
}

// One for each open term, even if nothing was sent back.
pub fn sent_back_to(db: State, viewer: Viewer, family_id: Str) -> List<SentBack> {
  spec open = terms.open(db)
  claim result.size == open.size and every i in 0..open.size {
    result[i].term_id == open[i].id
      and result[i].term_name == open[i].plan.name
      and result[i].hours.units == sent_back_in(db, viewer, open[i].id, family_id)
  }

  terms.open(db).map(term => sent_back_for(db, viewer, term, family_id))
}

fn sent_back_for(db: State, viewer: Viewer, term: ListedTerm, family_id: Str) -> SentBack {
  claim result.term_id == term.id and result.term_name == term.plan.name
  claim result.hours.units == sent_back_in(db, viewer, term.id, family_id)

  hours = entries.total(access.entries_of(db, viewer, term.id, family_id), :sent_back)
  SentBack { term_id: term.id, term_name: term.plan.name, hours }
}

fn part_of(term: ListedTerm, stay: Stay) -> PartOfTerm? {
  if term.is_closed { return none }
  plan = term.plan
  PartOfTerm {
    days: plan.days_within(stay),
    term_days: plan.days(),
    required: plan.required_for(stay),
  }
}

// One for each closed term, even if nothing is due.
pub fn balances_of(db: State, viewer: Viewer, family_id: Str) -> List<Balance> {
  spec closed = terms.closed(db)
  claim if viewer.may_see(family_id) { succeeds }
  claim if succeeds {
    result.size == closed.size and every i in 0..closed.size {
      result[i].term_id == closed[i].id
        and result[i].term_name == closed[i].plan.name
        and result[i].due.units == due_in(db, viewer, closed[i], family_id)
    }
  }

  terms.closed(db).map(term => balance_for(db, viewer, term, family_id))
}

fn balance_for(db: State, viewer: Viewer, term: ListedTerm, family_id: Str) -> Balance {
  proved require term.is_saved_in(db) and term.is_closed
  claim if viewer.may_see(family_id) { succeeds }
  claim if succeeds {
    result.term_id == term.id and result.term_name == term.plan.name
  }

  claim if succeeds { result.due.units == due_in(db, viewer, term, family_id) }

  standing = statement_for(db, viewer, term, family_id)?.standing
  due = standing.map(it => it.fee - it.paid) else 0
  Balance { term_id: term.id, term_name: term.plan.name, due }
}

pub fn statement_for(db: State, viewer: Viewer, term: ListedTerm, family_id: Str) -> Statement? {
  claim if viewer.may_see(family_id) { succeeds }
  claim if succeeds {
    (result is not none) == access.has_ledger(db, viewer, term.id, family_id)
  }

  claim if succeeds and result is some(statement) {
    is_shown = access.shows_shares(db, viewer.is_coordinator, term.id)
    share = if is_shown { access.share_in(db, term.id, family_id) } else { 0 }
    statement.standing.follows_from(db.ledger_at(term.id, family_id), term.plan.rate, share)
      and statement.is_share_hidden == not is_shown
      and statement.pool_total.units == access.given_in(db, term.id)
  }

  saved = try access.find_ledger(db, viewer, term.id, family_id)
  logged = access.entries_of(db, viewer, term.id, family_id)
  share = access.share_of_pool(db, viewer, term.id, family_id)
  Statement {
    standing: standing_of(term, saved, logged, share.covered else 0),
    is_share_hidden: share.covered is none,
    is_reduced_by_dates: not saved.has_typed_requirement and saved.required < term.plan.required,
    entries: entries.all_shown(db, logged),
    gifts: saved.gifts.map(gift => gifts.shown(db, gift)),
    request: saved.request,
    pool_total: share.total,
  }
}

pub fn standing_of(
  term: ListedTerm,
  saved: Ledger,
  logged: [(Text, Entry)],
  covered: Hours,
) -> Standing {
  claim result.follows_from(saved, term.plan.rate, covered.units)

  remaining = saved.gap() - covered
  Standing {
    required: saved.required,
    approved: saved.approved,
    waiting: entries.total(logged, :waiting),
    given: saved.given(),
    spare: saved.spare(),
    covered,
    remaining,
    fee: fee_for(remaining, term.plan.rate),
    paid: saved.paid,
  }
}

// ## The words that the claims use, which count in hundredths of an hour and in cents

pub spec fn Standing.is_true_of(self, db: State, term_id: Str, family_id: Str) -> Bool {
  term = db.terms.row(term_id) else return false
  share = access.share_in(db, term_id, family_id)
  @follows_from(db.ledger_at(term_id, family_id), term.plan.rate, share)
}

// A family pays for just the hours that are neither approved nor covered by the pool.
pub spec fn Standing.follows_from(self, saved: Ledger, rate: Rate, share: Int) -> Bool {
  ahead = saved.approved.units - saved.required.units
  (@required, @approved, @paid) == (saved.required, saved.approved, saved.paid)
    and @given.units == saved.gifts.sum(gift => gift.hours.units)
    and @spare.units == max(0, ahead) - @given.units
    and @covered.units == share
    and @remaining.units == max(0, -ahead) - share
    and @remaining >= 0
    and 0 <= @remaining.units * rate.units - @fee.units * 100 < 100
}

spec fn due_in(db: State, viewer: Viewer, term: ListedTerm, family_id: Str) -> Int {
  if not access.has_ledger(db, viewer, term.id, family_id) { return 0 }
  saved = db.ledger_at(term.id, family_id)
  short = max(0, saved.required.units - saved.approved.units)
  (short - access.share_in(db, term.id, family_id)) * term.plan.rate.units / 100 - saved.paid.units
}

spec fn sent_back_in(db: State, viewer: Viewer, term_id: Str, family_id: Str) -> Int {
  access.entries_from(db.entries_in(term_id, family_id), viewer).sum(((_, entry)) => {
    if entry.status is :sent_back(_, _) { entry.work.hours.units } else { 0 }
  })
}
