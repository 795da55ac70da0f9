// A term's pool. It isn't saved, but worked out from the term's ledgers whenever it's needed, so it
// can't disagree with them.
import /share/units { Hours }
import ./ledger { Ledger, Request }
import ./spreading { Spread }

pub data Asker { family_id: Text, gap: Hours, request: Request }

// `spread` knows each family by its position in `askers`.
pub type Pool {
  pub readonly given: Hours,
  pub readonly askers: List<Asker>,
  pub readonly spread: Spread,
}

// Takes every ledger in a term, each after its family's id.
pub fn Pool.new(ledgers: [(Text, Ledger)]) -> Pool {
  // The pool holds just what was given.
  claim result.given.units == ledgers.sum(((_, row)) => row.gifts.sum(gift => gift.hours.units))

  // Only the families who asked are in line for it, each with its own gap, and none is left out.
  claim every asker in result.askers {
    any (id, row) in ledgers {
      id == asker.family_id and row.request is not none and row.gap() == asker.gap
    }
  }

  claim result.askers.size == ledgers.count(((_, row)) => row.request is not none)

  var given: Hours = 0, askers = List<Asker>()
  for (family_id, row) in ledgers {
    given += row.given()
    if row.request is some(request) { askers.push(Asker { family_id, gap: row.gap(), request }) }
  }

  // A tie goes to whoever is first in the list.
  askers.sort_by(asker => asker.request.asked_at)
  spread = spreading.spread(given, askers.map(asker => asker.gap))
  Pool { given, askers, spread }
}

// The hours that go to a family.
pub fn Pool.share_of(self, family_id: Str) -> Hours {
  position = @askers.find_where(asker => asker.family_id == family_id) else return 0
  @askers[position].gap - @spread.remaining[position]
}
