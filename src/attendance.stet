// Who came to a shift. The hours that it credits are entries like any others, and they're the only
// record of its attendance, so the two can't disagree.
import calls { Seen }
import server/backend { Now, Staff, Tx }
import server/private_rows { Private }
import /share/units { Hours }
import ./access { Viewer }
import ./entries
import ./gifts
import ./rows { Entry, HoursWorked, Work, credit_id }
import ./schedule { Shift, Slot }
import ./shifts { ListedShift }
import ./state { State }

pub data Credit { family_id: Text, hours: HoursWorked }

// Takes attendance, or replaces the saved list with this one.
export mutation save(
  staff: Staff,
  now: Now,
  edit db: State,
  edit tx: Tx,
  seen: Seen<ListedShift>,
  credits: List<Credit>,
) {
  viewer = access.coordinator(db, staff)
  id = seen.value.id
  shift = db.open_shift(id)
  if not entries.has_begun_somewhere(shift.plan.slot.day, now) {
    fail calls.invalid("Take attendance once the shift's day has come.")
  }

  seen.check_unchanged(
    shifts.listed(id, shift),
    "This shift has changed since you opened the list, so nothing was saved.",
  )

  var wanted = Map<Text, HoursWorked>()
  for credit in credits {
    _ = access.ledger_of(db, viewer, shift.term_id, credit.family_id)
    if wanted.has(credit.family_id) { fail calls.invalid("A family can only be listed once.") }
    wanted[credit.family_id] = credit.hours
  }

  db.revise_shift(id, Shift { ..shift, stage: :attended })
  for family_id in db.families.all().keys() {
    set_credit(edit db, viewer, tx.user_id, id, shift, family_id, wanted.get(family_id))
  }
}

// Hours that stay the same keep their name. Otherwise a parent could tell that another family's had
// been corrected.
fn set_credit(
  edit db: State,
  viewer: Viewer,
  user_id: Str,
  shift_id: Str,
  shift: Shift,
  family_id: Str,
  hours: HoursWorked?,
) {
  was = access.credit_of(db, viewer, shift_id, family_id)?.work.hours
  if hours == was { return }

  var changed = access.ledger_of(db, viewer, shift.term_id, family_id)
  changed.approved += Hours(hours else 0) - Hours(was else 0)
  gifts.check_still_spare(db, family_id, changed)
  db.put_ledger(shift.term_id, family_id, changed)
  id = credit_id(shift_id, family_id)
  if hours is some(worked) {
    Slot { day, job, .. } = shift.plan.slot
    db.entries.put(id, Private(family_id, Entry {
      term_id: shift.term_id,
      work: Work { day, hours: worked, job, note: "" },
      logged_by: user_id,
      status: :approved(user_id),
      shift_id: Text(shift_id),
    }))
  } else {
    db.entries.remove(id)
  }
}
