// The school's families, which a coordinator keeps.
import calls { Edit }
import time
import unicode
import server/backend { Now, Staff, Tx }
import ./access
import ./account
import ./requirements
import ./rows { Family, Stay, Title }
import ./state { State }

// A Family as the page sees and edits it. It's a type of its own because the saved row has
// defaults, by which a call that left out the dates would clear them.
pub data FamilyDetails { name: Title, is_enrolled: Bool, stay: Stay }

fn details_of(family: Family) -> FamilyDetails {
  Family { name, is_enrolled, stay } = family  // A new field won't compile until it's listed here.
  FamilyDetails { name, is_enrolled, stay }
}

fn FamilyDetails.as_row(self) -> Family {
  FamilyDetails { name, is_enrolled, stay } = self
  Family { name, is_enrolled, stay }
}

pub data ListedFamily { key id: Text, details: FamilyDetails, parents: List<Text> }

pub fn parents_of(db: State, family_id: Str) -> List<Text> {
  homes = db.homes.all().to_list().filter(((_, home)) => home == family_id)
  homes.map(((user_id, _)) => Text(account.name_of(db, user_id))).sorted()
}

export query list(_: Staff, db: State) -> List<ListedFamily> {
  listed = db.families.all().map(row => ListedFamily {
    id: row.key(),
    details: details_of(row.value()),
    parents: parents_of(db, row.key()),
  })

  listed.sorted_by(family => unicode.name_key(family.details.name))
}

// A new family owes nothing for a term that ended before it came.
export mutation add(
  staff: Staff,
  now: Now,
  edit db: State,
  edit tx: Tx,
  name: Title,
  stay: Stay = Stay {},
) -> Text {
  id = tx.new_id()
  check_name_is_free(db, id, name)
  check_days(stay)
  db.families.insert(id, Family { name, stay })
  viewer = access.coordinator(db, staff)
  for (term_id, term) in db.terms.all().to_list() {
    invariant state.is_bookkeeping(old db, db)
    invariant state.totals_follow_entries(old db, db)
    invariant state.only_starts_ledgers(old db, db)

    if term.is_closed or term.plan.last_day < time.date(now) { continue }
    requirements.start(edit db, viewer, term_id, id)
  }

  id
}

// A closed term keeps its figures, whatever the dates become.
export mutation update(
  staff: Staff,
  edit db: State,
  id: Text,
  change: Edit<FamilyDetails>,
) -> FamilyDetails {
  // The dates are saved, and no other family's ledger changes.
  claim if succeeds { db.families.row(id)?.stay == result.stay }
  claim if succeeds { requirements.keeps_other_ledgers(old db, db, id) }

  saved = db.families.get(id) else fail calls.not_found()
  details = change.over(details_of(saved))
  check_name_is_free(db, id, details.name)
  check_days(details.stay)
  db.families.put(id, details.as_row())
  requirements.follow_family(edit db, access.coordinator(db, staff), id)
  details
}

fn check_days(stay: Stay) {
  if stay.first_day is some(first) and stay.last_day is some(last) and last < first {
    fail calls.invalid("The last day can't be before the first.", field: "stay.last_day")
  }
}

// A coordinator picks families by name, so two that were alike could put a parent in the wrong one.
fn check_name_is_free(db: State, id: Str, name: Str) {
  for row in db.families.all() {
    if row.key() != id and unicode.name_key(row.value().name) == unicode.name_key(name) {
      fail calls.invalid(
        "Another family has that name. Add a first name to tell them apart.",
        field: "name",
      )
    }
  }
}
