// Asking for hours from the pool. No answer here depends on any other family.
import calls
import server/backend { Now, User }
import ./access
import ./ledger { Ledger, Request }
import ./rows { Note }
import ./state { State }

export mutation ask(user: User, now: Now, edit db: State, term_id: Text, note: Note) {
  (family_id, saved) = access.own_ledger(db, access.viewer(db, user), term_id)
  _ = db.open_term(term_id)
  if saved.request is not none {
    fail calls.invalid("Your family has already asked for help.")
  }

  if saved.gap() == 0 {
    fail calls.invalid("Your family has all the hours that it needs.")
  }

  db.put_ledger(term_id, family_id, Ledger { ..saved, request: Request { asked_at: now, note } })
}

export mutation withdraw(user: User, edit db: State, term_id: Text) {
  (family_id, saved) = access.own_ledger(db, access.viewer(db, user), term_id)
  _ = db.open_term(term_id)
  db.put_ledger(term_id, family_id, Ledger { ..saved, request: none })
}
