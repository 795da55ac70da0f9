// A ledger keeps the total of its family's approved entries. Deciding on hours and crediting them
// both come through here, so the total moves with the entry, and never from under a gift.
import server/private_rows { Private }
import /share/units { Hours }
import ./access { Viewer }
import ./gifts
import ./rows { Entry }
import ./state { State }

// Saves one of a family's entries in place of `was`. Either is none if there's no such entry.
pub fn replace_entry(
  edit db: State,
  viewer: Viewer,
  term_id: Str,
  family_id: Str,
  id: Str,
  was: Entry?,
  take now: Entry?,
) {
  proved require state.is_saved_as(db.entries.row(id), family_id, was)
  proved require (was is none or was?.term_id == term_id)
    and (now is none or now?.term_id == term_id)
  proved require db.terms.row(term_id)?.is_closed == false
  claim if succeeds {
    state.edits_ledgers_fairly(old db, db) and state.keeps_requirements(old db, db)
  }

  claim if succeeds { state.totals_follow_entries(old db, db) }

  var changed = access.ledger_of(db, viewer, term_id, family_id)
  moved = approved_in(now) - approved_in(was)
  changed.approved += moved
  gifts.check_still_spare(db, family_id, changed)
  match take now {
    some(entry) => db.entries.put(id, Private(family_id, entry))
    none => db.entries.remove(id)
  }

  prove every key: (Text, Text) {
    db.approved_in_entries(key) - (old db).approved_in_entries(key)
      == if key.0 == term_id and key.1 == family_id { moved.units } else { 0 }
  }

  db.put_ledger(term_id, family_id, changed)
}

fn approved_in(entry: Entry?) -> Hours { entry?.approved_hours() else 0 }
