// Who came to a shift. The hours that it credits are entries like any others, and they're the only
// record of its attendance, so the two can't disagree.
import calls { Seen }
import server/backend { Now, Staff, Tx }
import ./access { Viewer }
import ./approved_hours
import ./days { has_begun_somewhere }
import ./rows { Entry, HoursWorked, Work, credit_id }
import ./schedule { Shift }
import ./shifts { ListedShift }
import ./state { State }

pub data Credit { family_id: Text, hours: HoursWorked }

// Takes attendance, or replaces the saved list with this one.
export mutation save(
  staff: Staff,
  now: Now,
  edit db: State,
  edit tx: Tx,
  seen: Seen<ListedShift>,
  credits: List<Credit>,
) {
  // The shift then credits each family on the list with just those hours, and no other family.
  spec shift_id = seen.value.id
  claim if succeeds {
    every credit in credits { db.credited(shift_id, credit.family_id) == credit.hours }
  }

  claim if succeeds {
    every family_id: Text {
      if db.families.row(family_id) is not none
          and not credits.any(it => it.family_id == family_id) {
        db.entries.row(credit_id(shift_id, family_id)) is none
      }
    }
  }

  viewer = access.coordinator(db, staff)
  id = seen.value.id
  shift = db.open_shift(id)
  if shift.is_left_out_of(db.open_term(shift.term_id).plan) { panic("a shift is in its term") }
  if not has_begun_somewhere(shift.plan.slot.day, now) {
    fail calls.invalid("Take attendance once the shift's day has come.")
  }

  seen.check_unchanged(
    shifts.listed(id, shift),
    "This shift has changed since you opened the list, so nothing was saved.",
  )

  wanted = by_family(db, viewer, shift.term_id, credits)
  family_ids = db.families.all().keys()
  for done, family_id in family_ids {
    invariant state.is_crediting(old db, db, id, shift, tx.user_id)
    invariant state.totals_follow_entries(old db, db)
    invariant state.keeps_requirements(old db, db)
    invariant every i in 0..done { is_set_to(db, id, family_ids[i], wanted.get(family_ids[i])) }

    set_credit(edit db, viewer, tx.user_id, id, shift, family_id, wanted.get(family_id))
  }

  db.revise_shift(id, Shift { ..shift, stage: :attended })
}

fn by_family(db: State, viewer: Viewer, term_id: Str, credits: [Credit]) -> Map<Text, HoursWorked> {
  claim if succeeds {
    every credit in credits {
      result.get(credit.family_id) == credit.hours and db.families.row(credit.family_id) is not none
    }
  }

  claim if succeeds {
    every family_id, _ in result { credits.any(it => it.family_id == family_id) }
  }

  var wanted = Map<Text, HoursWorked>()
  for credit in credits {
    _ = access.ledger_of(db, viewer, term_id, credit.family_id)
    _ = access.family_of(db, viewer, credit.family_id)
    if wanted.has(credit.family_id) { fail calls.invalid("A family can only be listed once.") }
    wanted[credit.family_id] = credit.hours
  }

  wanted
}

// Hours that stay the same keep their name. Otherwise a parent could tell that another family's had
// been corrected.
fn set_credit(
  edit db: State,
  viewer: Viewer,
  user_id: Str,
  shift_id: Str,
  shift: Shift,
  family_id: Str,
  hours: HoursWorked?,
) {
  proved require db.terms.row(shift.term_id)?.is_closed == false
  claim if succeeds { is_set_to(db, shift_id, family_id, hours) }
  claim if succeeds {
    db.entries.differs_only_at(old db.entries, credit_id(shift_id, family_id))
  }

  claim if succeeds { state.is_crediting(old db, db, shift_id, shift, user_id) }
  claim if succeeds { state.totals_follow_entries(old db, db) }
  claim if succeeds { state.keeps_requirements(old db, db) }

  id = credit_id(shift_id, family_id)
  var was: Entry? = none
  if db.entries.has(id) {
    (owner, saved) = access.entry_of(db, viewer, id)
    if owner != family_id or not shift.could_credit(shift_id, saved) {
      panic("only a credit is saved under a credit's id")
    }

    was = saved
  }

  if hours == was?.work.hours { return }
  credit = hours.map(worked => Entry {
    term_id: shift.term_id,
    work: Work { day: shift.plan.slot.day, hours: worked, job: shift.plan.slot.job, note: "" },
    logged_by: user_id,
    status: :approved(user_id),
    shift_id: Text(shift_id),
  })

  approved_hours.replace_entry(edit db, viewer, shift.term_id, family_id, id, was, credit)
}

spec fn is_set_to(db: State, shift_id: Str, family_id: Str, hours: HoursWorked?) -> Bool {
  if hours is none {
    return db.entries.row(credit_id(shift_id, family_id)) is none
  }

  db.credited(shift_id, family_id) == hours
}
