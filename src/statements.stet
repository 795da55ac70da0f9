// What a family sees of its own term, and what a coordinator sees of any family's.
import fields
import server/backend { Now, User }
import /share/units { Hours, Usd }
import ./access { Viewer }
import ./entries { ShownEntry }
import ./families
import ./gifts { ShownGift }
import ./ledger { Ledger, Paid, Request, Requirement, fee_for }
import ./state { State }
import ./terms { ListedTerm }

// Where a family stands in a term. `remaining` is what the fee is charged on.
pub data Standing {
  required: Requirement,
  approved: Hours,
  waiting: Hours,
  given: Hours,
  spare: Hours,
  covered: Hours,
  remaining: Hours,
  fee: Usd,
  paid: Paid,
}

pub Standing is fields.Fields

pub data Statement {
  standing: Standing,
  entries: List<ShownEntry>,
  gifts: List<ShownGift>,
  request: Request?,
  pool_total: Hours,
}

// What a family still owes for a closed term. It's negative if they've paid too much.
pub data Balance { key term_id: Text, term_name: Text, due: Usd }

// `term` is none if the school has no terms, and `statement` if the family isn't in that one.
pub data FamilyTerm {
  family_id: Text,
  name: Text,
  parents: List<Text>,
  is_own: Bool,
  may_manage: Bool,
  term: ListedTerm?,
  statement: Statement?,
  balances: List<Balance>,
}

// With no ids, this is the user's own family in the current term. It's none if they have no family.
export query of_family(
  user: User,
  now: Now,
  db: State,
  family_id: Text?,
  term_id: Text?,
) -> FamilyTerm? {
  viewer = access.viewer(db, user)
  id = family_id else try viewer.family_id
  family = access.family_of(db, viewer, id)
  term = terms.chosen_or_current(db, term_id, now)
  FamilyTerm {
    family_id: id,
    name: family.name,
    parents: families.parents_of(db, id),
    is_own: viewer.is_parent_in(id),
    may_manage: viewer.is_coordinator,
    statement: if term is some(shown) { statement_for(db, viewer, shown, id) } else { none },
    term,
    balances: balances_of(db, viewer, id),
  }
}

fn balances_of(db: State, viewer: Viewer, family_id: Str) -> List<Balance> {
  var balances = List<Balance>()
  for term in terms.newest_first(db).filter(it => it.is_closed) {
    statement = statement_for(db, viewer, term, family_id) else continue
    due = statement.standing.fee - statement.standing.paid
    if due != 0 {
      balances.push(Balance { term_id: term.id, term_name: term.plan.name, due })
    }
  }

  balances
}

fn statement_for(db: State, viewer: Viewer, term: ListedTerm, family_id: Str) -> Statement? {
  saved = try access.find_ledger(db, viewer, term.id, family_id)
  logged = entries.of_family(db, viewer, term.id, family_id)
  share = access.share_of_pool(db, viewer, term.id, family_id)
  Statement {
    standing: standing_of(term, saved, logged, share.covered),
    entries: logged,
    gifts: saved.gifts.map(gift => gifts.shown(db, gift)),
    request: saved.request,
    pool_total: share.total,
  }
}

pub fn standing_of(
  term: ListedTerm,
  saved: Ledger,
  logged: [ShownEntry],
  covered: Hours,
) -> Standing {
  remaining = saved.gap() - covered
  Standing {
    required: saved.required,
    approved: saved.approved,
    waiting: logged.filter(entry => entry.verdict is :waiting).sum(entry => entry.work.hours),
    given: saved.given(),
    spare: saved.spare(),
    covered,
    remaining,
    fee: fee_for(remaining, term.plan.rate),
    paid: saved.paid,
  }
}
