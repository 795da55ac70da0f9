// A term's pool. It isn't saved, but worked out from the term's ledgers whenever it's needed, so it
// can't disagree with them.
part shares

import /share/units { Hours }
import ./ledger { Ledger, Request }
import ./spreading { Spread }

pub data Asker { family_id: Text, gap: Hours, request: Request }

// `spread` knows each family by its position in `askers`.
pub type Pool {
  pub readonly given: Hours,
  pub readonly askers: List<Asker>,
  pub readonly spread: Spread,
}
  claim @spread.remaining.size == @askers.size
  claim every i in 0..@askers.size { 0 <= @spread.remaining[i] <= @askers[i].gap }
  // What's handed out is what was given, or else all that's needed.
  claim @askers.sum(asker => asker.gap.units) - @spread.remaining.sum(hours => hours.units)
    == min(@given.units, @askers.sum(asker => asker.gap.units))
  claim every i in 0..@askers.size {
    every j in 0..@askers.size { is_even_handed(@askers, @spread.remaining, i, j) }
  }

// Takes every ledger in a term, each after its family's id.
pub fn Pool.new(ledgers: [(Text, Ledger)]) -> Pool {
  // The pool holds just what was given, and those who asked are in line for it.
  claim result.given.units == ledgers.sum(((_, row)) => row.gifts.sum(gift => gift.hours.units))
  claim has_just_those_who_asked(result.askers, ledgers)
  claim is_in_order_of_asking(result.askers, ledgers)

  // What's spread is that pool, over those gaps.
  claim result.spread == spreading.spread(result.given, result.askers.map(asker => asker.gap))

  var given: Hours = 0, askers = List<Asker>()
  for at, (family_id, row) in ledgers {
    invariant identical(askers, in_line(ledgers[..at]))
    invariant has_each_asker_once(askers, ledgers[..at])
    invariant askers.map(asker => asker.family_id) == who_asked(ledgers[..at])
    invariant askers.sum(asker => asker.gap.units) == ledgers[..at].sum(((_, it)) => need(it))

    given += row.given()
    if row.request is some(request) { askers.push(Asker { family_id, gap: row.gap(), request }) }
  }

  // A tie goes to whoever is first in the list.
  prove identical(askers, in_line(ledgers))
  askers.sort_by(asker => asker.request.asked_at)
  spread = spreading.spread(given, askers.map(asker => asker.gap))
  Pool { given, askers, spread }
}

// The hours that go to a family.
pub fn Pool.share_of(self, family_id: Str) -> Hours {
  claim if @askers.all(asker => asker.family_id != family_id) { result == 0 }
  claim if @askers.all_distinct(asker => asker.family_id) {
    every i in 0..@askers.size {
      if @askers[i].family_id == family_id {
        result.units == @askers[i].gap.units - @spread.remaining[i].units
      }
    }
  }

  position = @askers.find_where(asker => asker.family_id == family_id) else return 0
  @askers[position].gap - @spread.remaining[position]
}

// ## The words that the claims use

// Only the families who asked are in line, each once and with its own gap, and none is left out.
// This doesn't go by `in_line`, which mirrors the loop in `Pool.new` and could share its slip.
spec fn has_just_those_who_asked(askers: [Asker], ledgers: [(Text, Ledger)]) -> Bool {
  has_each_asker_once(askers, ledgers)
    and askers.size == ledgers.count(((_, row)) => row.request is not none)
    and is_permutation(askers.map(asker => asker.family_id), who_asked(ledgers))
    and askers.sum(asker => asker.gap.units) == ledgers.sum(((_, row)) => need(row))
}

spec fn has_each_asker_once(askers: [Asker], ledgers: [(Text, Ledger)]) -> Bool {
  (every asker in askers {
    any (id, row) in ledgers {
      id == asker.family_id and row.request is not none and row.gap() == asker.gap
    }
  })
    and (every (id, row) in ledgers { is_in_line_if_asked(askers, id, row) })
    and (if ledgers.all_distinct(((id, _)) => id) { askers.all_distinct(asker => asker.family_id) })
}

// Any that asked at the same moment stand in the order of their ledgers.
spec fn is_in_order_of_asking(askers: [Asker], ledgers: [(Text, Ledger)]) -> Bool {
  (every later in 0..askers.size {
    every first in 0..later {
      askers[first].request.asked_at <= askers[later].request.asked_at
    }
  }) and keeps_ties(askers, in_line(ledgers), (a, b) => a.request.asked_at < b.request.asked_at)
}

spec fn in_line(ledgers: [(Text, Ledger)]) -> [Asker] {
  (family_id, row) = ledgers.last() else return []
  earlier = in_line(ledgers[..ledgers.size - 1])
  request = row.request else return earlier
  earlier + [Asker { family_id, gap: row.gap(), request }]
}

spec fn who_asked(ledgers: [(Text, Ledger)]) -> [Text] {
  ledgers.filter(((_, row)) => row.request is not none).map(((id, _)) => id)
}

spec fn is_in_line_if_asked(askers: [Asker], id: Str, row: Ledger) -> Bool {
  request = row.request else return true
  any asker in askers {
    asker.family_id == id and identical(asker.request, request) and asker.gap.units == need(row)
  }
}

// Whether the family in place `us` has no complaint about what the one in place `them` got.
spec fn is_even_handed(askers: [Asker], remaining: [Hours], us: Int, them: Int) -> Bool {
  require 0 <= us < askers.size and 0 <= them < askers.size and remaining.size == askers.size

  (if remaining[them] < askers[them].gap { remaining[us].units <= remaining[them].units + 100 })
    and (if us < them and askers[us].gap == askers[them].gap { remaining[us] <= remaining[them] })
}
