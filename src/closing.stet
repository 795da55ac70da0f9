// Closing a term, which makes its shares and fees final.
part kept_figures

import calls { Seen }
import server/backend { Staff }
import ./access
import ./overview { TermOverview }
import ./pool { Pool }
import ./requirements
import ./rows { Term }
import ./state { State }

// The fees that become final are the ones that the coordinator was looking at.
export mutation close(staff: Staff, edit db: State, seen: Seen<TermOverview>) {
  claim if succeeds { keeps_figures(old db, db, seen.value.term.id) }

  id = seen.value.term.id
  term = db.open_term(id)
  if db.has_waiting_hours(id) {
    fail calls.invalid("Some hours are still waiting. Approve them or send them back first.")
  }

  if db.shift_holding_up_closing(id) is some(shift) {
    fail calls.invalid(
      "{shift.name()} has places held and no attendance. Take it once the day has come, or cancel the shift. Any others are under Shifts, in “Holding up closing”."
    )
  }

  seen.check_unchanged(overview.overview_of(db, access.coordinator(db, staff), id))
  db.terms.put(id, Term { ..term, is_closed: true })
  proof same_figures_give_the_same_shares(old db, db, id)
}

// Its figures stay as they were closed, whatever the families' dates have become.
export mutation reopen(staff: Staff, edit db: State, seen: Seen<TermOverview>) {
  claim if succeeds { keeps_figures(old db, db, seen.value.term.id) }

  // Nothing blocks reopening a term from a screen that's up to date.
  claim if overview.overview_of never failed and calls.Seen.check_unchanged never failed {
    succeeds
  }

  claim if succeeds { db.terms.row(seen.value.term.id)?.is_closed == false }

  // The requirements that come to count as typed are just those that the dates no longer gave.
  claim if succeeds { types_just_the_outdated(old db, db, seen.value.term.id) }

  viewer = access.coordinator(db, staff)
  id = seen.value.term.id
  current = overview.overview_of(db, viewer, id)
  seen.check_unchanged(current)
  requirements.keep_outdated(edit db, viewer, id)
  _ = db.terms.update(id, term => { term.is_closed = false })
  proof same_figures_give_the_same_shares(old db, db, id)
}

spec fn types_just_the_outdated(before: State, after: State, term_id: Str) -> Bool {
  every family_id: Text {
    after.ledger_at(term_id, family_id).has_typed_requirement
      == (before.ledger_at(term_id, family_id).has_typed_requirement
        or before.has_outdated_requirement(term_id, family_id))
  }
}
