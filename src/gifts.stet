// The spare hours that families give to the pool.
import calls { CallError }
import server/backend { Now, Staff, Tx, User }
import /share/units { Hours, in_words }
import ./access
import ./account
import ./ledger { Gift, HoursGiven, Ledger }
import ./state { State }

pub data ShownGift { key id: Text, hours: Hours, given_by: Text, given_at: Moment }

pub fn shown(db: State, gift: Gift) -> ShownGift {
  ShownGift {
    id: gift.id,
    hours: gift.hours,
    given_by: account.name_of(db, gift.given_by),
    given_at: gift.given_at,
  }
}

// Changes are made one at a time, so if both parents give at once, the second finds the first's
// gift.
export mutation give(
  user: User,
  now: Now,
  edit db: State,
  edit tx: Tx,
  term_id: Text,
  hours: HoursGiven,
) {
  (family_id, saved) = access.own_ledger(db, access.viewer(db, user), term_id)
  _ = db.open_term(term_id)
  gift = Gift { id: tx.new_id(), hours, given_by: tx.user_id, given_at: now }
  changed = saved.with_gift(gift) else fail calls.invalid(too_much(saved.spare(), saved.given()))
  db.put_ledger(term_id, family_id, changed)
}

fn too_much(spare: Hours, given: Hours) -> Text {
  left = if spare > 0 { "only {in_words(spare)}" } else { "no hours" }
  if given > 0 {
    return "Your family has already given {in_words(given)}, and has {left} to spare."
  }

  "Your family has {left} to spare. Only approved hours above your requirement can be given."
}

// For a gift that was a mistake, or that rests on an approval that was.
export mutation give_back(
  staff: Staff,
  edit db: State,
  term_id: Text,
  family_id: Text,
  gift_id: Text,
) {
  claim if succeeds {
    state.has_one_gift_less(
      (old db).ledger_at(term_id, family_id),
      db.ledger_at(term_id, family_id),
    )
  }

  saved = access.ledger_of(db, access.coordinator(db, staff), term_id, family_id)
  _ = db.open_term(term_id)
  position = saved.gifts.find_where(gift => gift.id == gift_id)
    else fail calls.not_found("That gift has already been returned.")
  db.put_ledger(term_id, family_id, saved.without_gift(position))
}

// Refuses a coordinator's change that would leave a family having given more than it could spare.
pub fn check_still_spare(db: State, family_id: Str, changed: Ledger) {
  if changed.needs_its_gifts() { fail gift_in_the_way(db, family_id) }
}

// That refusal. A change that reaches several terms has to say which has the gift.
pub fn gift_in_the_way(db: State, family_id: Str, term_name: Str? = none) -> CallError {
  name = db.families.get(family_id)?.name else return calls.not_found()
  gift: Text = if term_name is some(term) { "its gift in {term}" } else { "its gift" }
  calls.invalid(
    "The {name} family has given away hours that it would then need. Return {gift} first."
  )
}
